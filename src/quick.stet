// The fast way to read a piece of the sheet: a window of rows at a time, and in it a column at a
// time.
//
// It returns just what `Batch.read` would, or else none. It never says what's wrong with a sheet.
import ./categories { Cells }
import ./ids { BatchIds }
import ./labels { Labels }
import ./roster { Batch, Layout }
import ./rule { Kind }
import ./scores { Column }
import ./texts { Texts }
import ./window { Window }
import ./words

// `rows` has whole rows, and no header.
pub fn read(layout: Layout, rows: [u8]) -> Batch? {
  var window = Window.new(layout.cell_count), rest = rows
  var ids = IdColumn {}, columns = List.filled(layout.rules.size, Column.new())
  var labels = List.filled(layout.categories_at.size, Labels.new())
  while not rest.is_empty() {
    rest = rest[try window.load(rest)..]
    ids.add(window, layout.id_at) catch _ { return none }
    for i, (at, rule) in layout.rules {
      add_scores(edit columns[i], window, at, rule.order.kind) catch _ { return none }
    }

    for i, at in layout.categories_at { labels[i].add(window, at) }
  }

  stored = columns.map(column => column.stored())
  for i, (_, rule) in layout.rules {
    if stored[i].has_missing and rule.missing is none { return none }
  }

  var categories = List<Cells>()
  for column in take labels { categories.push(column.into_cells()) }
  Batch { ids: ids.finish(), scores: stored, categories }
}

// The ids are numbers until a window has one of another kind, and text from there on.
type IdColumn { numbers: List<u64> = [], texts: Texts = Texts.new() }

type BlankId {}

fn IdColumn.add(edit self, window: Window, at: Size) {
  if @texts.count() == 0 and words.id_numbers(window, at) is some(numbers) {
    return @numbers.extend(numbers)
  }

  window.each_text(at, cell => {
    id = cell.trim()
    if id.is_empty() { fail BlankId {} }
    @texts.push(id)
  })
}

fn IdColumn.finish(take self) -> BatchIds {
  if @numbers.is_empty() { return BatchIds.of_texts(take @texts) }
  numbered = BatchIds.of_numbers(@numbers)
  if @texts.count() == 0 { return numbered }
  var texts = numbered.into_texts()
  texts.append(@texts)
  BatchIds.of_texts(texts)
}

// Tries the quickest way that could suit the column, and ends with the plain parser.
fn add_scores(edit column: Column, window: Window, at: Size, kind: Kind) {
  if kind is :date {
    if words.dates(window, at) is some(days) { return column.extend(days, 0) }
  } else if column.places == 0 and words.small_numbers(window, at) is some(units) {
    return column.extend(units, 0)
  } else if column.places <= words.max_places
      and words.decimals(window, at, column.places) is some((units, places)) {
    return column.extend(units, places)
  }

  window.each_text(at, cell => column.push(scores.parse(cell, kind)))
}
