// The fast way to read a piece of the sheet: a window of rows at a time, and in it a column at a
// time.
//
// It finds the same candidates as `plain.read` would, or else returns none. It never says what's
// wrong with a sheet.
import unicode
import ./batch { Batch, Part }
import ./excluded { Aside }
import ./ids { BatchIds }
import ./labels { Labels }
import ./layout { Layout, ScoreLayout, Term }
import ./rule { Kind }
import ./scores { ScoreColumn, Stored, TooWide, is_read_as }
import ./slips { Confirmed }
import ./texts { Texts }
import ./total
import ./window { Cell, Window }
import ./words

// A part's numbers are narrowed while they're still in the cache. A power of two wastes no memory
// in the allocator.
const default_part_rows = 4096

// `rows` has whole rows, and no header.
pub fn read(layout: Layout, rows: [u8], part_rows: Size = default_part_rows) -> Batch? {
  read_from(layout, rows.size, (at, edit to) => to.copy_from(rows[at..at + to.size]), part_rows)
}

// The same for `size` bytes that `fetch` supplies. It's given a position, and a buffer to fill.
pub inline fn read_from<E>(
  layout: Layout,
  size: Size,
  fetch: fn(Size, edit [u8]) fails E,
  part_rows: Size = default_part_rows,
) -> Batch? fails E {
  require part_rows > 0

  var window = Window.new(layout.cell_count), columns = Columns.new(layout)
  var parts = List<Part>(), at = 0
  while at < size {
    at += try window.load(size - at, part_rows - columns.count, (edit to) => fetch(at, edit to))
    columns.add(layout, edit window) catch _ { return none }
    if columns.count == part_rows or (at == size and columns.count > 0) {
      parts.push(try columns.take_part(layout))
    }
  }

  Batch {
    parts,
    excluded: columns.aside.group(),
    confirmed: columns.confirmed,
    dictionaries: columns.labels.map(labels => labels.dictionary),
  }
}

// The part that's being read. Its lists keep their memory from one part to the next.
type Columns {
  count: Size = 0,
  ids: IdColumn = IdColumn {},
  scores: List<ScoreColumn>,
  marked_scores: List<ScoreColumn>,
  labels: List<Labels>,
  aside: Aside,
  confirmed: Confirmed = Set(),
}

fn Columns.new(layout: Layout) -> Columns {
  Columns {
    scores: List.filled(layout.rules.size, ScoreColumn.new()),
    marked_scores: List.filled(layout.marked_columns.size, ScoreColumn.new()),
    labels: List.filled_by(layout.categories_at.size, _ => Labels.new(layout.dictionary_room)),
    aside: Aside.new(layout.categories_at.size),
  }
}

fn Columns.add(edit self, layout: Layout, edit window: Window) {
  if not layout.exclusions.options.is_empty() {
    window.retain_rows((rows, row) => not @set_aside(layout, rows, row))
    if window.row_count == 0 { return }
  }

  @count += window.row_count
  @ids.add(window, layout.id_at)
  add_to_each(edit @scores, layout.rules, window)
  add_to_each(edit @marked_scores, layout.marked_columns, window)
  for i, at in layout.categories_at { @labels[i].add(window, at) }
}

fn add_to_each(edit columns: [ScoreColumn], layouts: [ScoreLayout], window: Window) {
  for i, layout in layouts {
    match layout.source {
      :column(at) => add_scores(edit columns[i], window, at, layout.kind)
      :sum(terms) => add_totals(edit columns[i], window, terms)
    }
  }
}

// Returns false if the row isn't excluded.
inline fn Columns.set_aside(edit self, layout: Layout, window: Window, row: Size) -> Bool {
  option = layout.screen(edit @confirmed, (at, visit) => {
    window.with_text(window.cell(row, at), cell => visit(text_of(cell)))
  }) else return false

  window.with_text(window.cell(row, layout.id_at), cell => {
    @aside.push(
      id_in(cell),
      option,
      i => @labels[i].search(window, window.cell(row, layout.categories_at[i])),
    )
  })

  true
}

inline fn text_of(cell: [u8]) -> Str { cell.utf8() else panic("a window is UTF-8") }

inline fn id_in(cell: [u8]) -> Str {
  id = unicode.trim(text_of(cell))
  if id.is_empty() { fail BlankId {} }
  id
}

// Returns none if a score is missing that its rule doesn't place.
fn Columns.take_part(edit self, layout: Layout) -> Part? {
  Part {
    count: replace(edit @count, 0),
    ids: @ids.take_all(),
    scores: try take_scores(edit @scores, layout.rules),
    marked_scores: try take_scores(edit @marked_scores, layout.marked_columns),
    cell_numbers: List.filled_by(@labels.size, i => @labels[i].take_numbers()),
  }
}

fn take_scores(edit columns: [ScoreColumn], layouts: [ScoreLayout]) -> List<Stored>? {
  var stored = List<Stored>()
  for i, edit column in columns {
    stored.push(column.stored())
    if stored[i].has_missing and layouts[i].needed_by is not none { return none }
    column.clear()
  }

  stored
}

// The ids are numbers until a window has one of another kind, and text from there on.
type IdColumn { numbers: List<u64> = [], texts: Texts = Texts.new() }

type BlankId {}

fn IdColumn.add(edit self, window: Window, at: Size) {
  if @texts.count() == 0 and words.id_numbers(window, at) is some(numbers) {
    return @numbers.extend(numbers)
  }

  window.each_text(at, cell => @texts.push(id_in(cell)))
}

fn IdColumn.take_all(edit self) -> BatchIds {
  if @numbers.is_empty() { return BatchIds.of_texts(replace(edit @texts, Texts.new())) }
  numbered = BatchIds.of_numbers(@numbers)
  @numbers.clear()
  if @texts.count() == 0 { return numbered }
  var texts = numbered.into_texts()
  texts.append(replace(edit @texts, Texts.new()))
  BatchIds.of_texts(texts)
}

fn add_totals(edit column: ScoreColumn, window: Window, terms: [Term]) {
  var summed = List.filled(terms.size, ScoreColumn.new())
  for i, term in terms {
    add_scores(edit summed[i], window, term.at, :number) catch TooWide(_) {
      return add_totals_by_row(edit column, window, terms)
    }
  }

  total.push_each(edit column, summed, window.row_count)
}

// The totals may fit in one unit even if a summed column's scores don't.
fn add_totals_by_row(edit column: ScoreColumn, window: Window, terms: [Term]) {
  for row in 0..window.row_count {
    parts = terms.map(term => {
      window.with_text(window.cell(row, term.at), text => scores.parse(text, :number))
    })

    column.push(total.of(parts))
  }
}

// Tries the quickest way that could suit the column, and ends with the plain parser.
fn add_scores(edit column: ScoreColumn, window: Window, at: Size, kind: Kind) {
  claim if succeeds {
    column.continues(old column) and column.units.size == old column.units.size + window.row_count
  }

  claim if succeeds and (kind is :number or old column.places == 0) {
    are_read(column.units[old column.units.size..], column.places, window, window.column(at), kind)
  }

  if kind is :date {
    if words.dates(window, at) is some(days) { return column.extend(days, 0) }
  } else if column.places == 0 and words.small_numbers(window, at) is some(units) {
    return column.extend(units, 0)
  } else if column.places <= words.max_places
      and words.decimals(window, at, column.places) is some((units, places)) {
    return column.extend(units, places)
  }

  spec before = column
  cells = window.column(at)
  for row, cell in cells[..window.row_count] {
    invariant column.continues(before) and column.units.size == before.units.size + row
    invariant if kind is :number or before.places == 0 {
      (kind is :number or column.places == 0)
        and are_read(column.units[before.units.size..], column.places, window, cells, kind)
    }

    spec last = column
    score = window.with_text(cell, text => scores.parse(text, kind))
    column.push(score)
    proof scores.continuing_twice(before, last, column)
    prove if kind is :number or before.places == 0 {
      are_read(
        column.units[before.units.size..before.units.size + row],
        column.places,
        window,
        cells,
        kind,
      )
    }

    proof if score is some(known) {
      scores.rescaling_keeps_the_reading(
        window.written(cell).trim(),
        kind,
        known.units,
        known.places,
        column.places - known.places,
      )
    }
  }
}

spec fn are_read(units: [Int], places: Int, window: Window, cells: [Cell], kind: Kind) -> Bool {
  units.size <= cells.size
    and every row, score in units { is_read(score, places, window, cells[row], kind) }
}

// A cell that isn't in quotes has the score that it says, apart from any spaces around it.
spec fn is_read(units: Int, places: Int, window: Window, cell: Cell, kind: Kind) -> Bool {
  written = window.written(cell)
  not window.is_cell(cell)
    or written.starts_with("\"")
    or is_read_as(written.trim(), kind, units, places)
}
