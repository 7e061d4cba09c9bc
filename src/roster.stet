// Joins the batches that a sheet's pieces were read into. The roster has every candidate, with only
// the columns that the ranking needs.
part proofs/roster

import ./batch { Batch, Part }
import ./dictionary { Dictionary }
import ./excluded { Excluded }
import ./ids { BatchIds, Numbers }
import ./layout { Layout }
import ./narrow { Narrow }
import ./problem { Problem }
import ./scores { ScoreColumn, Stored }
import ./texts { Texts }

// A part that has joined the roster. It has no `ids` once the roster has them as text, and
// `renumbered` turns its cell numbers into the roster's.
pub data JoinedPart {
  count: Size,
  ids: Numbers?,
  scores: List<Stored>,
  cell_numbers: List<Narrow>,
  renumbered: Frozen<List<List<u32>>>,
}

// Each candidate has a number of 32 bits, and so has each rank.
pub const max_candidates = 4_294_967_295

// The whole sheet. `extremes` has a column for each rule, with the ends of each part's range, and
// `dictionaries` has one for each category column. `count` leaves out the excluded.
pub data Roster {
  count: Size = 0,
  id_texts: Texts? = none,
  parts: List<JoinedPart> = [],
  excluded: Excluded,
  extremes: List<ScoreColumn>,
  dictionaries: List<Dictionary>,
}

// Every one of a rule's extremes is somebody's score.
pub spec fn Roster.has_real_extremes(self) -> Bool {
  every rule, column in @extremes {
    every units in column.units { @has_score(rule, units, column.places) }
  }
}

// Somebody has this score under a rule, in units of `places`.
pub spec fn Roster.has_score(self, rule: Int, units: Int, places: Int) -> Bool {
  any part in @parts {
    part.scores.get(rule) is some(stored) and stored.has(units, places)
  }
}

// It starts with the parts of `earlier`, and their cells have the same numbers.
pub spec fn Roster.continues(self, earlier: Roster) -> Bool {
  keep_numbers(earlier.dictionaries, @dictionaries)
    and @parts.size >= earlier.parts.size
    and every i, part in earlier.parts {
      @parts[i].count == part.count
        and @parts[i].scores == part.scores
        and @parts[i].cell_numbers == part.cell_numbers
        and @parts[i].renumbered == part.renumbered
    }
}

spec fn keep_numbers(before: [Dictionary], after: [Dictionary]) -> Bool {
  after.size == before.size
    and every i, dictionary in before { dictionary.cells().is_prefix_of(after[i].cells()) }
}

// In each column, a cell's new number is that of the same text in `merged`.
spec fn renumbers(renumbered: [List<u32>], batch: [Dictionary], merged: [Dictionary]) -> Bool {
  renumbered.size == merged.size
    and merged.size <= batch.size
    and every column, numbers in renumbered {
      numbers.size == batch[column].cells().size and every i, number in numbers {
        merged[column].cells().get(number) == batch[column].cells()[i]
      }
    }
}

spec fn JoinedPart.is_of(self, part: Part) -> Bool {
  @count == part.count and @scores == part.scores and @cell_numbers == part.cell_numbers
}

pub fn Roster.new(layout: Layout) -> Roster {
  claim result.has_real_extremes()

  Roster {
    excluded: Excluded { options: layout.exclusions.options },
    extremes: List.filled(layout.rules.size, ScoreColumn.new()),
    dictionaries: List.filled(layout.categories_at.size, Dictionary.new(layout.dictionary_room)),
  }
}

pub fn Roster.add(edit self, layout: Layout, take batch: Batch) fails Problem {
  spec total = old @count + (old batch).parts.sum(part => part.count)
  claim if succeeds and (old self).has_real_extremes() { @has_real_extremes() }

  // A sheet is refused for its size only if some candidate would have no number.
  claim if succeeds {
    @count == total and (batch.parts.is_empty() or total <= max_candidates)
  }

  claim if fails :too_many_candidates { total > max_candidates }

  // The batch's parts join in order, with their own scores and cells, and earlier ones keep theirs.
  claim if succeeds {
    @continues(old self)
      and @parts.size == old @parts.size + (old batch).parts.size
      and every i, part in (old batch).parts {
        joined = @parts[old @parts.size + i]
        joined.is_of(part) and renumbers(joined.renumbered, (old batch).dictionaries, @dictionaries)
      }
  }

  renumbered = Frozen.of(merge(edit @dictionaries, batch.dictionaries))
  if batch.excluded.take() is some(group) { @excluded.add(group, renumbered) }
  spec parts = batch.parts
  for done, part in take batch.parts {
    invariant @count == old @count + parts[..done].sum(each_part => each_part.count)
    invariant done == 0 or @count <= max_candidates
    invariant @parts.size == old @parts.size + done and every i in 0..done {
      joined = @parts[old @parts.size + i]
      joined.is_of(parts[i]) and joined.renumbered == renumbered
    }

    if @count + part.count > max_candidates { fail :too_many_candidates }
    @add_part(layout, part, renumbered)
  }
}

// Takes in a batch's cells, and returns each column's new numbers for them.
fn merge(edit dictionaries: [Dictionary], batch: [Dictionary]) -> List<List<u32>> {
  claim keep_numbers(old dictionaries, dictionaries) and renumbers(result, batch, dictionaries)

  var renumbered = List<List<u32>>()
  for done in 0..dictionaries.size { renumbered.push(dictionaries[done].merge(batch[done])) }

  renumbered
}

fn Roster.add_part(
  edit self,
  layout: Layout,
  take part: Part,
  take renumbered: Frozen<List<List<u32>>>,
) fails Problem {
  claim never fails :too_many_candidates
  claim if succeeds { @count == old @count + part.count }
  claim if succeeds {
    @dictionaries == old @dictionaries
      and @continues(old self)
      and @parts.size == old @parts.size + 1
      and @parts[old @parts.size].is_of(old part)
      and @parts[old @parts.size].renumbered == old renumbered
  }

  claim if succeeds and (old self).has_real_extremes() { @has_real_extremes() }

  Part { count, ids, scores, cell_numbers } = take part
  @count += count
  for i, stored in scores {
    @extremes[i].push_extremes(stored) catch _ { fail :column_too_wide(layout.rules[i].1.name) }
  }

  numbers = @add_ids(ids)
  @parts.push(JoinedPart { count, ids: numbers, scores, cell_numbers, renumbered })
  proof if (old self).has_real_extremes() { extremes_stay_real(old self, self) }
}

// Returns a part's ids if they stay as numbers. One id that isn't a number turns them all to text.
fn Roster.add_ids(edit self, take ids: BatchIds) -> Numbers? {
  claim @parts.size == old @parts.size and @continues(old self)

  if @id_texts is none and ids is :numbered(numbers) { return numbers }
  var texts = @id_texts.take() else @take_numbered_ids()
  texts.append(ids.into_texts())
  @id_texts = texts
  none
}

fn Roster.take_numbered_ids(edit self) -> Texts {
  var texts = Texts.new()
  for edit part in @parts {
    texts.append(BatchIds.numbered(part.ids.take() else panic("no id was text yet")).into_texts())
  }

  texts
}
