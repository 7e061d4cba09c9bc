// Reads the rows of a CSV score sheet into columns, keeping only those that the ranking needs.
//
// A large sheet is read in pieces, each into a batch of its own, and the batches make up the
// roster.
part proofs/roster

import csv
import unicode
import ./cuts
import ./dictionary { Dictionary, default_room }
import ./excluded { Aside, Excluded, Group }
import ./exclusion { Exclusion, Exclusions }
import ./ids { BatchIds, Numbers }
import ./list_name { Reading }
import ./mark { Mark }
import ./narrow { Narrow }
import ./problem { Problem, RowProblem }
import ./rule { Order, Rule }
import ./scores { Column, Score, Stored }
import ./spellings { Spellings }
import ./texts { Texts }
import ./total

// What to read from the sheet. The ids are in the first column unless another is named. Only
// tests set `dictionary_room`, so that a small sheet's cells are split.
pub data Request {
  id_column: Text? = none,
  rules: List<Rule>,
  category_columns: List<Text> = [],
  marks: List<Mark> = [],
  exclusions: List<Exclusion> = [],
  dictionary_room: Size = default_room,
}

// Each column that has a mark, once. It's read and packed as if for a rule that allows blanks.
pub fn Request.marked_columns(self) -> List<Rule> {
  var columns = List<Rule>()
  for mark in @marks {
    order: Order = if mark.kind is :date { :earliest } else { :lowest }
    columns.push_unique(Rule { column: mark.column, order, missing: :last })
  }

  columns
}

// The labels whose lists have marks of their own.
pub fn Request.marked_labels(self) -> List<Reading> {
  @marks.filter_map(mark => mark.list?.among(@category_columns))
}

// Some whole rows of the sheet. The piece that starts at line 1 starts with the header.
pub data Piece { first_line: Size, bytes: List<u8> }

// Where a rule's scores come from: the column at a position, or the total of several.
pub type Source = column(Size) | sum(List<Term>)

// One of a sum's columns.
pub data Term { at: Size, name: Text }

// Where in a row to find each thing that was requested. `rules` ends with the marked columns, and
// `spellings` has each column that an exclusion is on.
pub data Layout {
  cell_count: Size,
  id_at: Size,
  rules: List<(Source, Rule)>,
  categories_at: List<Size>,
  exclusions: Exclusions,
  spellings: List<(Size, Spellings)> = [],
  dictionary_room: Size,
}

pub fn Layout.new(request: Request, first: Piece) -> Layout fails Problem {
  var rows = csv.reader_with_blank_lines(first.text(), ',')
  if not (rows.next() catch e { fail first.bad_csv(rows.line, e.kind) }) { fail :no_header }
  header = rows.row
  if first.swallowing_line(header.size) == 1 { fail :in_row(1, :swallows_rows) }
  var layout = Layout {
    cell_count: header.size,
    id_at: if request.id_column is some(name) { position_in(header, name) } else { 0 },
    rules: request.rules.map(rule => (source_in(header, rule), rule))
      + request.marked_columns()
        .map(rule => (Source.column(position_in(header, rule.column)), rule)),
    categories_at: request.category_columns.map(name => position_in(header, name)),
    exclusions: exclusions_in(header, request.exclusions),
    dictionary_room: request.dictionary_room,
  }

  for mark in request.marks {
    if mark.kind is :date and layout.is_summed(mark.column) { fail :date_mark_on_summed(mark) }
  }

  named = layout.exclusions.options + request.marked_labels()
  layout.spellings = layout.exclusions.columns.map(
    column => (column.at, Spellings.new(unicode.trim(header[column.at]), named))
  )
  layout
}

fn Layout.is_summed(self, column: Str) -> Bool {
  @rules.any(((source, _)) => source is :sum(terms) and terms.any(term => term.name == column))
}

// A name is only a sum if it can't be anything else.
fn source_in(header: [Text], rule: Rule) -> Source fails Problem {
  name = rule.column
  if rule.order.kind is :date
      or not name.has('+')
      or header.any(heading => unicode.trim(heading) == name) {
    return :column(position_in(header, name))
  }

  parts = name.split('+').map(part => unicode.trim(part))
  if parts.any(part => part.is_empty()) { fail :empty_term(name) }
  :sum(parts.map(part => Term { at: position_in(header, part), name: part }))
}

fn exclusions_in(header: [Text], options: [Exclusion]) -> Exclusions fails Problem {
  headings = header.map(heading => "{unicode.trim(heading)}")
  var exclusions = Exclusions.new()
  for option in options {
    reading = option.name.among(headings) else fail :no_such_column(option.name.readings[0].column)
    exclusions.add(position_in(header, reading.column), reading)
  }

  exclusions
}

fn position_in(header: [Text], name: Str) -> Size fails Problem {
  if header.count(heading => unicode.trim(heading) == name) > 1 { fail :ambiguous_column(name) }
  header.find_where(heading => unicode.trim(heading) == name) else fail :no_such_column(name)
}

// Some candidates in a row. `scores` has a column for each rule, and `cell_numbers` one for each
// category column.
pub data Part { count: Size, ids: BatchIds, scores: List<Stored>, cell_numbers: List<Narrow> }

// The candidates of one piece, with a dictionary of its own for each category column. Those who
// are excluded are in no part.
pub data Batch { parts: List<Part>, excluded: Group?, dictionaries: List<Dictionary> }

// The plain reader, which takes any valid CSV and says what's wrong with the rest.
pub fn Batch.read(layout: Layout, piece: Piece) -> Batch fails Problem {
  var columns = Columns {
    ids: Texts.new(),
    scores: List.filled(layout.rules.size, Column.new()),
    dictionaries: List.filled(layout.categories_at.size, Dictionary.new(layout.dictionary_room)),
    cell_numbers: List.filled(layout.categories_at.size, List<u64>()),
    aside: Aside.new(layout.exclusions.options.size, layout.categories_at.size),
  }

  swallowing_line = piece.swallowing_line(layout.cell_count)
  piece.each_row((line, row) => {
    if line == swallowing_line { fail Problem.in_row(line, :swallows_rows) }
    if line > 1 { columns.add_row(layout, line, row) }
  })

  count = columns.ids.count()
  excluded = columns.aside.group()
  if count == 0 {
    return Batch { parts: [], excluded, dictionaries: columns.dictionaries }
  }

  part = Part {
    count,
    ids: BatchIds.of_texts(columns.ids),
    scores: columns.scores.map(column => column.stored()),
    cell_numbers: columns.cell_numbers.map(numbers => Narrow.of(numbers)),
  }

  Batch { parts: [part], excluded, dictionaries: columns.dictionaries }
}

// A part that has joined the roster. It has no `ids` once the roster has them as text, and
// `renumbered` turns its cell numbers into the roster's.
pub data JoinedPart {
  count: Size,
  ids: Numbers?,
  scores: List<Stored>,
  cell_numbers: List<Narrow>,
  renumbered: Frozen<List<List<u32>>>,
}

// Each candidate has a number of 32 bits, and so has each rank.
pub const max_candidates = 4_294_967_295

// The whole sheet. `extremes` has a column for each rule, with the ends of each part's range, and
// `dictionaries` has one for each category column. `count` leaves out the excluded.
pub data Roster {
  count: Size = 0,
  id_texts: Texts? = none,
  parts: List<JoinedPart> = [],
  excluded: Excluded,
  extremes: List<Column>,
  dictionaries: List<Dictionary>,
}

// Every one of a rule's extremes is somebody's score.
pub spec fn Roster.has_real_extremes(self) -> Bool {
  every rule, column in @extremes {
    every units in column.units { @has_score(rule, units, column.places) }
  }
}

// Somebody has this score under a rule, in units of `places`.
pub spec fn Roster.has_score(self, rule: Int, units: Int, places: Int) -> Bool {
  any part in @parts {
    part.scores.get(rule) is some(stored) and stored.has(units, places)
  }
}

// It starts with the parts of `earlier`, and their cells have the same numbers.
pub spec fn Roster.continues(self, earlier: Roster) -> Bool {
  keep_numbers(earlier.dictionaries, @dictionaries)
    and @parts.size >= earlier.parts.size
    and every i, part in earlier.parts {
      @parts[i].count == part.count
        and @parts[i].scores == part.scores
        and @parts[i].cell_numbers == part.cell_numbers
        and @parts[i].renumbered == part.renumbered
    }
}

spec fn keep_numbers(before: [Dictionary], after: [Dictionary]) -> Bool {
  after.size == before.size
    and every i, dictionary in before { dictionary.cells().is_prefix_of(after[i].cells()) }
}

// In each column, a cell's new number is that of the same text in `merged`.
spec fn renumbers(renumbered: [List<u32>], batch: [Dictionary], merged: [Dictionary]) -> Bool {
  renumbered.size == merged.size
    and merged.size <= batch.size
    and every column, numbers in renumbered {
      numbers.size == batch[column].cells().size and every i, number in numbers {
        merged[column].cells().get(number) == batch[column].cells()[i]
      }
    }
}

spec fn JoinedPart.is_of(self, part: Part) -> Bool {
  @count == part.count and @scores == part.scores and @cell_numbers == part.cell_numbers
}

pub fn Roster.new(layout: Layout) -> Roster {
  claim result.has_real_extremes()

  Roster {
    excluded: Excluded { options: layout.exclusions.options },
    extremes: List.filled(layout.rules.size, Column.new()),
    dictionaries: List.filled(layout.categories_at.size, Dictionary.new(layout.dictionary_room)),
  }
}

pub fn Roster.add(edit self, layout: Layout, take batch: Batch) fails Problem {
  spec total = old @count + (old batch).parts.sum(part => part.count)
  claim if succeeds and (old self).has_real_extremes() { @has_real_extremes() }

  // A sheet is refused for its size only if some candidate would have no number.
  claim if succeeds {
    @count == total and (batch.parts.is_empty() or total <= max_candidates)
  }

  claim if fails :too_many_candidates { total > max_candidates }

  // The batch's parts join in order, with their own scores and cells, and earlier ones keep theirs.
  claim if succeeds {
    @continues(old self)
      and @parts.size == old @parts.size + (old batch).parts.size
      and every i, part in (old batch).parts {
        joined = @parts[old @parts.size + i]
        joined.is_of(part) and renumbers(joined.renumbered, (old batch).dictionaries, @dictionaries)
      }
  }

  renumbered = Frozen.of(merge(edit @dictionaries, batch.dictionaries))
  if batch.excluded.take() is some(group) { @excluded.add(group, renumbered) }
  spec parts = batch.parts
  for done, part in take batch.parts {
    invariant @count == old @count + parts[..done].sum(each_part => each_part.count)
    invariant done == 0 or @count <= max_candidates
    invariant @parts.size == old @parts.size + done and every i in 0..done {
      joined = @parts[old @parts.size + i]
      joined.is_of(parts[i]) and joined.renumbered == renumbered
    }

    if @count + part.count > max_candidates { fail :too_many_candidates }
    @add_part(layout, part, renumbered)
  }
}

// Takes in a batch's cells, and returns each column's new numbers for them.
fn merge(edit dictionaries: [Dictionary], batch: [Dictionary]) -> List<List<u32>> {
  claim keep_numbers(old dictionaries, dictionaries) and renumbers(result, batch, dictionaries)

  var renumbered = List<List<u32>>()
  for done in 0..dictionaries.size { renumbered.push(dictionaries[done].merge(batch[done])) }

  renumbered
}

fn Roster.add_part(
  edit self,
  layout: Layout,
  take part: Part,
  take renumbered: Frozen<List<List<u32>>>,
) fails Problem {
  claim never fails :too_many_candidates
  claim if succeeds { @count == old @count + part.count }
  claim if succeeds {
    @dictionaries == old @dictionaries
      and @continues(old self)
      and @parts.size == old @parts.size + 1
      and @parts[old @parts.size].is_of(old part)
      and @parts[old @parts.size].renumbered == old renumbered
  }

  claim if succeeds and (old self).has_real_extremes() { @has_real_extremes() }

  Part { count, ids, scores, cell_numbers } = take part
  @count += count
  for i, stored in scores {
    @extremes[i].push_extremes(stored) catch _ { fail :column_too_wide(layout.rules[i].1.column) }
  }

  numbers = @add_ids(ids)
  @parts.push(JoinedPart { count, ids: numbers, scores, cell_numbers, renumbered })
  proof if (old self).has_real_extremes() { extremes_stay_real(old self, self) }
}

// Returns a part's ids if they stay as numbers. One id that isn't a number turns them all to text.
fn Roster.add_ids(edit self, take ids: BatchIds) -> Numbers? {
  claim @parts.size == old @parts.size and @continues(old self)

  if @id_texts is none and ids is :numbered(numbers) { return numbers }
  var texts = @id_texts.take() else @take_numbered_ids()
  texts.append(ids.into_texts())
  @id_texts = texts
  none
}

fn Roster.take_numbered_ids(edit self) -> Texts {
  var texts = Texts.new()
  for edit part in @parts {
    texts.append(BatchIds.numbered(part.ids.take() else panic("no id was text yet")).into_texts())
  }

  texts
}

type Columns {
  ids: Texts,
  scores: List<Column>,
  dictionaries: List<Dictionary>,
  cell_numbers: List<List<u64>>,
  aside: Aside,
}

fn Columns.add_row(edit self, layout: Layout, line: Size, row: [Text]) fails Problem {
  if row.size != layout.cell_count {
    fail :in_row(line, :wrong_cell_count(row.size, layout.cell_count))
  }

  id = unicode.trim(row[layout.id_at])
  if id.is_empty() { fail :in_row(line, :blank_id) }
  if layout.exclusions.first_match(
    column => column.first_match(row[column.at], edit @aside.are_matched)
  ) is some(option) {
    return @aside.push(id, option, i => @dictionaries[i].number_of(row[layout.categories_at[i]]))
  }

  for (at, spellings) in layout.spellings { spellings.check(row[at]) }
  @ids.push(id)

  for i, (source, rule) in layout.rules {
    score = score_in(row, source, rule) catch problem { fail :in_row(line, problem) }
    @scores[i].push(score) catch _ { fail :column_too_wide(rule.column) }
  }

  for i, at in layout.categories_at { @cell_numbers[i].push(@dictionaries[i].number_of(row[at])) }
}

inline fn score_in(row: [Text], source: Source, rule: Rule) -> Score? fails RowProblem {
  match source {
    :column(at) => read_cell(row[at], rule.column, rule)
    :sum(terms) => {
      parts = terms.map(term => read_cell(row[term.at], term.name, rule))
      total.of(parts) catch _ { fail :total_too_long(rule.column) }
    }
  }
}

inline fn read_cell(cell: Str, column: Str, rule: Rule) -> Score? fails RowProblem {
  score = scores.parse(unicode.trim(cell), rule.order.kind) catch reason {
    fail :unreadable(column, cell, reason)
  }

  if score is none and rule.missing is none { fail :unplaced_missing_score(column, rule) }
  score
}

// Fails if a row that starts with these bytes is bad CSV, whatever follows them.
pub fn check_row_start(line: Size, bytes: [u8]) fails Problem {
  whole_chars = bytes.trim_partial_char()
  start = whole_chars.strip_suffix("\r") else whole_chars  // Its LF may come next.
  Piece { first_line: line, bytes: start.list() }.each_row((_, _) => {}) catch problem {
    if problem is not :in_row(_, :bad_csv(:unclosed_quote)) { fail problem }
  }
}

// Calls `visit` with each row that isn't a blank line, and the number of the line where it starts.
inline fn Piece.each_row(self, visit: fn(Size, [Text]) fails Problem) fails Problem {
  // An ordinary reader would drop a byte-order mark from the start of every piece.
  var rows = csv.reader_with_blank_lines(@text(), ',')
  while rows.next() catch e { fail @bad_csv(rows.line, e.kind) } {
    if rows.row != [""] { visit(@first_line + rows.line - 1, rows.row) }
  }
}

// Returns the line where a row first seems to have swallowed others, by a stray quote.
fn Piece.swallowing_line(self, cell_count: Size) -> Size? {
  start = try cuts.first_swallowing_row(@bytes, cell_count)
  @first_line + @bytes[..start].count(byte => byte == '\n')
}

fn Piece.text(self) -> Str fails Problem {
  text = @bytes.utf8() else {
    valid = @bytes[..@bytes.find_invalid_utf8() else panic("the bytes aren't UTF-8")]
    fail :in_row(@first_line + valid.count(byte => byte == '\n'), :not_utf8)
  }

  if @first_line == 1 { text.trim_prefix("\u{feff}") } else { text }
}

// It blames the line where the row starts, since a quote that's left open only shows at the next.
fn Piece.bad_csv(self, row_line: Size, kind: csv.ErrorKind) -> Problem {
  :in_row(@first_line + row_line - 1, :bad_csv(kind))
}
