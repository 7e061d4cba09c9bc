// Why the extremes are still somebody's scores once another part has joined.
part of roster

spec fn has_added_extremes(before: ScoreColumn, after: ScoreColumn, stored: Stored) -> Bool {
  after.continues(before)
    and every i in before.units.size..after.units.size { stored.has(after.units[i], after.places) }
}

spec fn have_added_extremes(before: [ScoreColumn], after: [ScoreColumn], added: [Stored]) -> Bool {
  after.size == before.size and every i, column in after {
    if added.get(i) is some(stored) {
      has_added_extremes(before[i], column, stored)
    } else {
      column == before[i]
    }
  }
}

proof fn extremes_stay_real(
  before: [ScoreColumn],
  parts_before: [[Stored]],
  after: [ScoreColumn],
  parts: [[Stored]],
) {
  require are_real(before, parts_before)
  require parts.size == parts_before.size + 1, every i, own in parts_before { parts[i] == own }
  require have_added_extremes(before, after, parts[parts_before.size])
  claim are_real(after, parts)

  prove every column, earlier in before {
    every i, units in earlier.units {
      has_score(parts, column, after[column].units[i], after[column].places)
    }
  } by {
    more_places = after[column].places - earlier.places
    if parts_before.find_where(
      own => own.get(column) is some(stored) and stored.has(units, earlier.places)
    ) is some(at) {
      scores.finer_units_are_still_had(parts[at][column], units, earlier.places, more_places)
    }
  }
}
