// Joins the batches that a sheet's pieces were read into. The roster has every candidate, with only
// the columns that the ranking needs.
part proofs/roster

import ./batch { Batch, Part }
import ./dictionary { Dictionary }
import ./excluded { Excluded }
import ./ids { BatchIds, Numbers }
import ./layout { Layout, ScoreLayout }
import ./narrow { Narrow }
import ./problem { Problem }
import ./scores { ScoreColumn, Stored }
import ./slips { Confirmed, Slips }
import ./texts { Texts }

// A part that has joined the roster. It has no `ids` once the roster has them as text, and
// `renumbered` turns its cell numbers into the roster's.
pub data JoinedPart {
  count: Size,
  ids: Numbers?,
  scores: List<Stored>,
  marked_scores: List<Stored>,
  cell_numbers: List<Narrow>,
  renumbered: Frozen<List<List<u32>>>,
}

// Each candidate has a number of 32 bits, and so has each rank.
pub const max_candidates = 4_294_967_295

// The whole sheet. `extremes` has a column for each rule, with the ends of each part's range, and
// `marked_extremes` has the same for each column that has marks. `dictionaries` has one for each
// category column. `count` leaves out the excluded.
pub data Roster {
  count: Size = 0,
  id_texts: Texts? = none,
  parts: List<JoinedPart> = [],
  excluded: Excluded,
  slips: Slips,
  confirmed: Confirmed = Set(),
  extremes: List<ScoreColumn>,
  marked_extremes: List<ScoreColumn>,
  dictionaries: List<Dictionary>,
}

pub spec fn Roster.has_real_extremes(self) -> Bool {
  are_real(@extremes, @scores_by_part()) and are_real(@marked_extremes, @marked_scores_by_part())
}

pub spec fn Roster.scores_by_part(self) -> [[Stored]] { @parts.map(part => part.scores) }

pub spec fn Roster.marked_scores_by_part(self) -> [[Stored]] {
  @parts.map(part => part.marked_scores)
}

// Every one of a column's extremes is somebody's score.
pub spec fn are_real(extremes: [ScoreColumn], by_part: [[Stored]]) -> Bool {
  every i, column in extremes {
    every units in column.units { has_score(by_part, i, units, column.places) }
  }
}

// Somebody has this score in a column, in units of `places`.
pub spec fn has_score(by_part: [[Stored]], column: Int, units: Int, places: Int) -> Bool {
  any own in by_part {
    own.get(column) is some(stored) and stored.has(units, places)
  }
}

// It starts with the parts of `earlier`, and their cells have the same numbers.
pub spec fn Roster.continues(self, earlier: Roster) -> Bool {
  keep_numbers(earlier.dictionaries, @dictionaries)
    and @parts.size >= earlier.parts.size
    and every i, part in earlier.parts {
      @parts[i].count == part.count
        and @parts[i].scores == part.scores
        and @parts[i].marked_scores == part.marked_scores
        and @parts[i].cell_numbers == part.cell_numbers
        and @parts[i].renumbered == part.renumbered
    }
}

spec fn keep_numbers(before: [Dictionary], after: [Dictionary]) -> Bool {
  after.size == before.size
    and every i, dictionary in before { dictionary.cells().is_prefix_of(after[i].cells()) }
}

// In each column, a cell's new number is that of the same text in `merged`.
spec fn renumbers(renumbered: [List<u32>], batch: [Dictionary], merged: [Dictionary]) -> Bool {
  renumbered.size == merged.size
    and merged.size <= batch.size
    and every column, numbers in renumbered {
      numbers.size == batch[column].cells().size and every i, number in numbers {
        merged[column].cells().get(number) == batch[column].cells()[i]
      }
    }
}

spec fn JoinedPart.is_of(self, part: Part) -> Bool {
  @count == part.count
    and @scores == part.scores
    and @marked_scores == part.marked_scores
    and @cell_numbers == part.cell_numbers
}

pub fn Roster.new(layout: Layout) -> Roster {
  claim result.has_real_extremes()

  Roster {
    excluded: Excluded { options: layout.exclusions.options },
    slips: layout.slips,
    extremes: List.filled(layout.rules.size, ScoreColumn.new()),
    marked_extremes: List.filled(layout.marked_columns.size, ScoreColumn.new()),
    dictionaries: List.filled(layout.categories_at.size, Dictionary.new(layout.dictionary_room)),
  }
}

pub fn Roster.add(edit self, layout: Layout, take batch: Batch) fails Problem {
  spec total = old @count + (old batch).parts.sum(part => part.count)
  claim if succeeds and (old self).has_real_extremes() { @has_real_extremes() }

  // A sheet is refused for its size only if some candidate would have no number.
  claim if succeeds {
    @count == total and (batch.parts.is_empty() or total <= max_candidates)
  }

  claim if fails :too_many_candidates { total > max_candidates }

  // The batch's parts join in order, with their own scores and cells, and earlier ones keep theirs.
  claim if succeeds {
    @continues(old self)
      and @parts.size == old @parts.size + (old batch).parts.size
      and every i, part in (old batch).parts {
        joined = @parts[old @parts.size + i]
        joined.is_of(part) and renumbers(joined.renumbered, (old batch).dictionaries, @dictionaries)
      }
  }

  renumbered = Frozen.of(merge(edit @dictionaries, batch.dictionaries))
  if batch.excluded.take() is some(group) { @excluded.add(group, renumbered) }
  @confirmed.add_all(batch.confirmed)
  spec parts = batch.parts
  for done, part in take batch.parts {
    invariant @count == old @count + parts[..done].sum(each_part => each_part.count)
    invariant @parts.size == old @parts.size + done and every i in 0..done {
      joined = @parts[old @parts.size + i]
      joined.is_of(parts[i]) and joined.renumbered == renumbered
    }

    if @count + part.count > max_candidates { fail :too_many_candidates }
    @add_part(layout, part, renumbered)
  }
}

// Takes in a batch's cells, and returns each column's new numbers for them.
fn merge(edit dictionaries: [Dictionary], batch: [Dictionary]) -> List<List<u32>> {
  claim keep_numbers(old dictionaries, dictionaries) and renumbers(result, batch, dictionaries)

  var renumbered = List<List<u32>>()
  for done in 0..dictionaries.size { renumbered.push(dictionaries[done].merge(batch[done])) }

  renumbered
}

fn Roster.add_part(
  edit self,
  layout: Layout,
  take part: Part,
  take renumbered: Frozen<List<List<u32>>>,
) fails Problem {
  claim never fails :too_many_candidates
  claim if succeeds { @count == old @count + part.count }
  claim if succeeds {
    @dictionaries == old @dictionaries
      and @continues(old self)
      and @parts.size == old @parts.size + 1
      and @parts[old @parts.size].is_of(old part)
      and @parts[old @parts.size].renumbered == old renumbered
  }

  claim if succeeds and (old self).has_real_extremes() { @has_real_extremes() }

  Part { count, ids, scores, marked_scores, cell_numbers } = take part
  @count += count
  add_extremes(edit @extremes, layout.rules, scores)
  add_extremes(edit @marked_extremes, layout.marked_columns, marked_scores)
  numbers = @add_ids(ids)
  @parts.push(JoinedPart { count, ids: numbers, scores, marked_scores, cell_numbers, renumbered })
  proof if (old self).has_real_extremes() {
    extremes_stay_real(old @extremes, (old self).scores_by_part(), @extremes, @scores_by_part())
    extremes_stay_real(
      old @marked_extremes,
      (old self).marked_scores_by_part(),
      @marked_extremes,
      @marked_scores_by_part(),
    )
  }
}

fn add_extremes(edit extremes: [ScoreColumn], layouts: [ScoreLayout], added: [Stored])
    fails Problem {
  claim never fails :too_many_candidates
  claim if succeeds { have_added_extremes(old extremes, extremes, added) }

  for i, stored in added {
    extremes[i].push_extremes(stored) catch _ { fail :column_too_wide(layouts[i].name) }
  }
}

// Returns a part's ids if they stay as numbers. One id that isn't a number turns them all to text.
fn Roster.add_ids(edit self, take ids: BatchIds) -> Numbers? {
  claim @parts.size == old @parts.size and @continues(old self)

  if @id_texts is none and ids is :numbered(numbers) { return numbers }
  var texts = @id_texts.take() else @take_numbered_ids()
  texts.append(ids.into_texts())
  @id_texts = texts
  none
}

fn Roster.take_numbered_ids(edit self) -> Texts {
  var texts = Texts.new()
  for edit part in @parts {
    texts.append(BatchIds.numbered(part.ids.take() else panic("no id was text yet")).into_texts())
  }

  texts
}
