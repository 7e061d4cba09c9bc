// Reads the rows of a CSV score sheet into columns, keeping only those that the ranking needs.
//
// A large sheet is read in pieces, each into a batch of its own, and the batches make up the
// roster.
part proofs/roster

import unicode
import ./dictionary { Dictionary }
import ./excluded { Aside, Excluded, Group }
import ./ids { BatchIds, Numbers }
import ./layout { Layout, Source }
import ./narrow { Narrow }
import ./piece { Piece }
import ./problem { Problem, RowProblem }
import ./rule { Rule }
import ./scores { Column, Score, Stored }
import ./texts { Texts }
import ./total

// Some candidates in a row. `scores` has a column for each rule, and `cell_numbers` one for each
// category column.
pub data Part { count: Size, ids: BatchIds, scores: List<Stored>, cell_numbers: List<Narrow> }

// The candidates of one piece, with a dictionary of its own for each category column. Those who
// are excluded are in no part.
pub data Batch { parts: List<Part>, excluded: Group?, dictionaries: List<Dictionary> }

// The plain reader, which takes any valid CSV and says what's wrong with the rest.
pub fn Batch.read(layout: Layout, piece: Piece) -> Batch fails Problem {
  var columns = Columns {
    ids: Texts.new(),
    scores: List.filled(layout.rules.size, Column.new()),
    dictionaries: List.filled(layout.categories_at.size, Dictionary.new(layout.dictionary_room)),
    cell_numbers: List.filled(layout.categories_at.size, List<u64>()),
    aside: Aside.new(layout.exclusions.options.size, layout.categories_at.size),
  }

  swallowing_line = piece.swallowing_line(layout.cell_count)
  piece.each_row((line, row) => {
    if line == swallowing_line { fail Problem.in_row(line, :swallows_rows) }
    if line > 1 { columns.add_row(layout, line, row) }
  })

  count = columns.ids.count()
  excluded = columns.aside.group()
  if count == 0 {
    return Batch { parts: [], excluded, dictionaries: columns.dictionaries }
  }

  part = Part {
    count,
    ids: BatchIds.of_texts(columns.ids),
    scores: columns.scores.map(column => column.stored()),
    cell_numbers: columns.cell_numbers.map(numbers => Narrow.of(numbers)),
  }

  Batch { parts: [part], excluded, dictionaries: columns.dictionaries }
}

// A part that has joined the roster. It has no `ids` once the roster has them as text, and
// `renumbered` turns its cell numbers into the roster's.
pub data JoinedPart {
  count: Size,
  ids: Numbers?,
  scores: List<Stored>,
  cell_numbers: List<Narrow>,
  renumbered: Frozen<List<List<u32>>>,
}

// Each candidate has a number of 32 bits, and so has each rank.
pub const max_candidates = 4_294_967_295

// The whole sheet. `extremes` has a column for each rule, with the ends of each part's range, and
// `dictionaries` has one for each category column. `count` leaves out the excluded.
pub data Roster {
  count: Size = 0,
  id_texts: Texts? = none,
  parts: List<JoinedPart> = [],
  excluded: Excluded,
  extremes: List<Column>,
  dictionaries: List<Dictionary>,
}

// Every one of a rule's extremes is somebody's score.
pub spec fn Roster.has_real_extremes(self) -> Bool {
  every rule, column in @extremes {
    every units in column.units { @has_score(rule, units, column.places) }
  }
}

// Somebody has this score under a rule, in units of `places`.
pub spec fn Roster.has_score(self, rule: Int, units: Int, places: Int) -> Bool {
  any part in @parts {
    part.scores.get(rule) is some(stored) and stored.has(units, places)
  }
}

// It starts with the parts of `earlier`, and their cells have the same numbers.
pub spec fn Roster.continues(self, earlier: Roster) -> Bool {
  keep_numbers(earlier.dictionaries, @dictionaries)
    and @parts.size >= earlier.parts.size
    and every i, part in earlier.parts {
      @parts[i].count == part.count
        and @parts[i].scores == part.scores
        and @parts[i].cell_numbers == part.cell_numbers
        and @parts[i].renumbered == part.renumbered
    }
}

spec fn keep_numbers(before: [Dictionary], after: [Dictionary]) -> Bool {
  after.size == before.size
    and every i, dictionary in before { dictionary.cells().is_prefix_of(after[i].cells()) }
}

// In each column, a cell's new number is that of the same text in `merged`.
spec fn renumbers(renumbered: [List<u32>], batch: [Dictionary], merged: [Dictionary]) -> Bool {
  renumbered.size == merged.size
    and merged.size <= batch.size
    and every column, numbers in renumbered {
      numbers.size == batch[column].cells().size and every i, number in numbers {
        merged[column].cells().get(number) == batch[column].cells()[i]
      }
    }
}

spec fn JoinedPart.is_of(self, part: Part) -> Bool {
  @count == part.count and @scores == part.scores and @cell_numbers == part.cell_numbers
}

pub fn Roster.new(layout: Layout) -> Roster {
  claim result.has_real_extremes()

  Roster {
    excluded: Excluded { options: layout.exclusions.options },
    extremes: List.filled(layout.rules.size, Column.new()),
    dictionaries: List.filled(layout.categories_at.size, Dictionary.new(layout.dictionary_room)),
  }
}

pub fn Roster.add(edit self, layout: Layout, take batch: Batch) fails Problem {
  spec total = old @count + (old batch).parts.sum(part => part.count)
  claim if succeeds and (old self).has_real_extremes() { @has_real_extremes() }

  // A sheet is refused for its size only if some candidate would have no number.
  claim if succeeds {
    @count == total and (batch.parts.is_empty() or total <= max_candidates)
  }

  claim if fails :too_many_candidates { total > max_candidates }

  // The batch's parts join in order, with their own scores and cells, and earlier ones keep theirs.
  claim if succeeds {
    @continues(old self)
      and @parts.size == old @parts.size + (old batch).parts.size
      and every i, part in (old batch).parts {
        joined = @parts[old @parts.size + i]
        joined.is_of(part) and renumbers(joined.renumbered, (old batch).dictionaries, @dictionaries)
      }
  }

  renumbered = Frozen.of(merge(edit @dictionaries, batch.dictionaries))
  if batch.excluded.take() is some(group) { @excluded.add(group, renumbered) }
  spec parts = batch.parts
  for done, part in take batch.parts {
    invariant @count == old @count + parts[..done].sum(each_part => each_part.count)
    invariant done == 0 or @count <= max_candidates
    invariant @parts.size == old @parts.size + done and every i in 0..done {
      joined = @parts[old @parts.size + i]
      joined.is_of(parts[i]) and joined.renumbered == renumbered
    }

    if @count + part.count > max_candidates { fail :too_many_candidates }
    @add_part(layout, part, renumbered)
  }
}

// Takes in a batch's cells, and returns each column's new numbers for them.
fn merge(edit dictionaries: [Dictionary], batch: [Dictionary]) -> List<List<u32>> {
  claim keep_numbers(old dictionaries, dictionaries) and renumbers(result, batch, dictionaries)

  var renumbered = List<List<u32>>()
  for done in 0..dictionaries.size { renumbered.push(dictionaries[done].merge(batch[done])) }

  renumbered
}

fn Roster.add_part(
  edit self,
  layout: Layout,
  take part: Part,
  take renumbered: Frozen<List<List<u32>>>,
) fails Problem {
  claim never fails :too_many_candidates
  claim if succeeds { @count == old @count + part.count }
  claim if succeeds {
    @dictionaries == old @dictionaries
      and @continues(old self)
      and @parts.size == old @parts.size + 1
      and @parts[old @parts.size].is_of(old part)
      and @parts[old @parts.size].renumbered == old renumbered
  }

  claim if succeeds and (old self).has_real_extremes() { @has_real_extremes() }

  Part { count, ids, scores, cell_numbers } = take part
  @count += count
  for i, stored in scores {
    @extremes[i].push_extremes(stored) catch _ { fail :column_too_wide(layout.rules[i].1.column) }
  }

  numbers = @add_ids(ids)
  @parts.push(JoinedPart { count, ids: numbers, scores, cell_numbers, renumbered })
  proof if (old self).has_real_extremes() { extremes_stay_real(old self, self) }
}

// Returns a part's ids if they stay as numbers. One id that isn't a number turns them all to text.
fn Roster.add_ids(edit self, take ids: BatchIds) -> Numbers? {
  claim @parts.size == old @parts.size and @continues(old self)

  if @id_texts is none and ids is :numbered(numbers) { return numbers }
  var texts = @id_texts.take() else @take_numbered_ids()
  texts.append(ids.into_texts())
  @id_texts = texts
  none
}

fn Roster.take_numbered_ids(edit self) -> Texts {
  var texts = Texts.new()
  for edit part in @parts {
    texts.append(BatchIds.numbered(part.ids.take() else panic("no id was text yet")).into_texts())
  }

  texts
}

type Columns {
  ids: Texts,
  scores: List<Column>,
  dictionaries: List<Dictionary>,
  cell_numbers: List<List<u64>>,
  aside: Aside,
}

fn Columns.add_row(edit self, layout: Layout, line: Size, row: [Text]) fails Problem {
  if row.size != layout.cell_count {
    fail :in_row(line, :wrong_cell_count(row.size, layout.cell_count))
  }

  id = unicode.trim(row[layout.id_at])
  if id.is_empty() { fail :in_row(line, :blank_id) }
  if layout.exclusions.first_match(
    column => column.first_match(row[column.at], edit @aside.are_matched)
  ) is some(option) {
    return @aside.push(id, option, i => @dictionaries[i].number_of(row[layout.categories_at[i]]))
  }

  for (at, spellings) in layout.spellings { spellings.check(row[at]) }
  @ids.push(id)

  for i, (source, rule) in layout.rules {
    score = score_in(row, source, rule) catch problem { fail :in_row(line, problem) }
    @scores[i].push(score) catch _ { fail :column_too_wide(rule.column) }
  }

  for i, at in layout.categories_at { @cell_numbers[i].push(@dictionaries[i].number_of(row[at])) }
}

inline fn score_in(row: [Text], source: Source, rule: Rule) -> Score? fails RowProblem {
  match source {
    :column(at) => read_cell(row[at], rule.column, rule)
    :sum(terms) => {
      parts = terms.map(term => read_cell(row[term.at], term.name, rule))
      total.of(parts) catch _ { fail :total_too_long(rule.column) }
    }
  }
}

inline fn read_cell(cell: Str, column: Str, rule: Rule) -> Score? fails RowProblem {
  score = scores.parse(unicode.trim(cell), rule.order.kind) catch reason {
    fail :unreadable(column, cell, reason)
  }

  if score is none and rule.missing is none { fail :unplaced_missing_score(column, rule) }
  score
}
