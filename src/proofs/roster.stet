// Why the extremes are still somebody's scores once another part has joined.
part of roster

spec fn has_added_extremes(before: ScoreColumn, after: ScoreColumn, stored: Stored) -> Bool {
  after.continues(before)
    and every i in before.units.size..after.units.size { stored.has(after.units[i], after.places) }
}

proof fn extremes_stay_real(before: Roster, after: Roster) {
  require before.has_real_extremes(), after.extremes.size == before.extremes.size
  require after.parts.size == before.parts.size + 1,
    every i, part in before.parts { after.parts[i].scores == part.scores }
  require every rule, column in after.extremes {
    if after.parts[before.parts.size].scores.get(rule) is some(stored) {
      has_added_extremes(before.extremes[rule], column, stored)
    } else {
      column == before.extremes[rule]
    }
  }

  claim after.has_real_extremes()

  prove every rule, earlier in before.extremes {
    every i, units in earlier.units {
      after.has_score(rule, after.extremes[rule].units[i], after.extremes[rule].places)
    }
  } by {
    more_places = after.extremes[rule].places - earlier.places
    if before.parts.find_where(
      part => part.scores.get(rule) is some(stored) and stored.has(units, earlier.places)
    ) is some(at) {
      scores.finer_units_are_still_had(
        after.parts[at].scores[rule],
        units,
        earlier.places,
        more_places,
      )
    }
  }
}
