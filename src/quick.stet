// The fast way to read a piece of the sheet: a window of rows at a time, and in it a column at a
// time.
//
// It returns just what `Batch.read` would, or else none. It never says what's wrong with a sheet.
import ./categories { Cells, Dictionary }
import ./ids { BatchIds }
import ./narrow { Narrow }
import ./roster { Batch, Layout }
import ./rule { Rule }
import ./scores { Column }
import ./texts { Texts }
import ./window { Window }

// `rows` has whole rows, and no header.
pub fn read(layout: Layout, rows: [u8]) -> Batch? {
  var window = Window.new(layout.cell_count), rest = rows
  var ids = Texts.new(), columns = List.filled(layout.rules.size, Column.new())
  var labels = List.filled(layout.categories_at.size, Labels {})
  while not rest.is_empty() {
    rest = rest[try window.load(rest)..]
    add_ids(edit ids, window, layout.id_at) catch _ { return none }
    for i, (at, rule) in layout.rules {
      add_scores(edit columns[i], window, at, rule) catch _ { return none }
    }

    for i, at in layout.categories_at { labels[i].add(window, at) }
  }

  stored = columns.map(column => column.stored())
  for i, (_, rule) in layout.rules {
    if stored[i].has_missing and rule.missing is none { return none }
  }

  var categories = List<Cells>()
  for column in take labels {
    categories.push(Cells {
      numbers: Narrow.of(column.numbers),
      dictionary: take column.dictionary,
    })
  }

  Batch { ids: BatchIds.of_texts(ids), scores: stored, categories }
}

type BlankId {}

fn add_ids(edit ids: Texts, window: Window, at: Size) {
  window.each_cell(at, (_, start, end) => window.with_text(start, end, cell => {
    if cell.trim().is_empty() { fail BlankId {} }
    ids.push(cell.trim())
  }))
}

fn add_scores(edit column: Column, window: Window, at: Size, rule: Rule) {
  window.each_cell(at, (_, start, end) => {
    column.push(window.with_text(start, end, cell => scores.parse(cell, rule.order.kind)))
  })
}

type Labels { dictionary: Dictionary = Dictionary.new(), numbers: List<u64> = [] }

fn Labels.add(edit self, window: Window, at: Size) {
  window.each_cell(at, (_, start, end) => window.with_text(start, end, cell => {
    @numbers.push(@dictionary.number_of(cell.utf8() else panic("a window is UTF-8")))
  }))
}
