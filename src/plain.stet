// The plain way to read a piece of the sheet: a row at a time. It takes any valid CSV, and says
// what's wrong with the rest. The quick reader is tested against it, so keep the two apart.
import unicode
import ./batch { Batch, Part }
import ./dictionary { Dictionary }
import ./excluded { Aside }
import ./ids { BatchIds }
import ./layout { Layout, ScoreLayout }
import ./narrow { Narrow }
import ./piece { Piece }
import ./problem { Problem, RowProblem }
import ./scores { ScoreColumn, Score }
import ./slips { Confirmed }
import ./texts { Texts }
import ./total

pub fn read(layout: Layout, piece: Piece) -> Batch fails Problem {
  var columns = Columns {
    ids: Texts.new(),
    scores: List.filled(layout.rules.size, ScoreColumn.new()),
    marked_scores: List.filled(layout.marked_columns.size, ScoreColumn.new()),
    dictionaries: List.filled(layout.categories_at.size, Dictionary.new(layout.dictionary_room)),
    cell_numbers: List.filled(layout.categories_at.size, List<u64>()),
    aside: Aside.new(layout.categories_at.size),
  }

  swallowing_line = piece.swallowing_line(layout.cell_count)
  piece.each_row((line, row) => {
    if line == swallowing_line { fail Problem.in_row(line, :swallows_rows) }
    if line > 1 { columns.add_row(layout, line, row) }
  })

  Batch {
    parts: if columns.ids.count() == 0 { [] } else { [columns.take_part()] },
    excluded: columns.aside.group(),
    confirmed: columns.confirmed,
    dictionaries: columns.dictionaries,
  }
}

type Columns {
  ids: Texts,
  scores: List<ScoreColumn>,
  marked_scores: List<ScoreColumn>,
  dictionaries: List<Dictionary>,
  cell_numbers: List<List<u64>>,
  aside: Aside,
  confirmed: Confirmed = Set(),
}

inline fn Columns.add_row(edit self, layout: Layout, line: Size, row: [Text]) fails Problem {
  if row.size != layout.cell_count {
    fail :in_row(line, :wrong_cell_count(row.size, layout.cell_count))
  }

  id = unicode.trim(row[layout.id_at])
  if id.is_empty() { fail :in_row(line, :blank_id) }
  if layout.screen(edit @confirmed, (at, visit) => visit(row[at])) is some(option) {
    return @aside.push(id, option, i => @dictionaries[i].number_of(row[layout.categories_at[i]]))
  }

  @ids.push(id)
  add_scores(edit @scores, layout.rules, line, row)
  add_scores(edit @marked_scores, layout.marked_columns, line, row)
  for i, at in layout.categories_at { @cell_numbers[i].push(@dictionaries[i].number_of(row[at])) }
}

fn Columns.take_part(edit self) -> Part {
  Part {
    count: @ids.count(),
    ids: BatchIds.of_texts(replace(edit @ids, Texts.new())),
    scores: @scores.map(column => column.stored()),
    marked_scores: @marked_scores.map(column => column.stored()),
    cell_numbers: @cell_numbers.map(numbers => Narrow.of(numbers)),
  }
}

inline fn add_scores(edit columns: [ScoreColumn], layouts: [ScoreLayout], line: Size, row: [Text])
    fails Problem {
  for i, layout in layouts {
    score = score_in(row, layout) catch problem { fail :in_row(line, problem) }
    columns[i].push(score) catch _ { fail :column_too_wide(layout.name) }
  }
}

inline fn score_in(row: [Text], layout: ScoreLayout) -> Score? fails RowProblem {
  match layout.source {
    :column(at) => read_cell(row[at], layout.name, layout)
    :sum(terms) => {
      parts = terms.map(term => read_cell(row[term.at], term.name, layout))
      total.of(parts) catch _ { fail :total_too_long(layout.name) }
    }
  }
}

inline fn read_cell(cell: Str, column: Str, layout: ScoreLayout) -> Score? fails RowProblem {
  score = scores.parse(unicode.trim(cell), layout.kind) catch reason {
    fail :unreadable(column, cell, reason)
  }

  if score is none and layout.needed_by is some(rule) { fail :unplaced_missing_score(column, rule) }
  score
}
