// The plain way to read a piece of the sheet: a row at a time. It takes any valid CSV, and says
// what's wrong with the rest. The quick reader is tested against it, so keep the two apart.
import unicode
import ./batch { Batch, Part }
import ./dictionary { Dictionary }
import ./excluded { Aside }
import ./ids { BatchIds }
import ./layout { Layout, Source }
import ./narrow { Narrow }
import ./piece { Piece }
import ./problem { Problem, RowProblem }
import ./rule { Rule }
import ./scores { ScoreColumn, Score }
import ./texts { Texts }
import ./total

pub fn read(layout: Layout, piece: Piece) -> Batch fails Problem {
  var columns = Columns {
    ids: Texts.new(),
    scores: List.filled(layout.rules.size, ScoreColumn.new()),
    dictionaries: List.filled(layout.categories_at.size, Dictionary.new(layout.dictionary_room)),
    cell_numbers: List.filled(layout.categories_at.size, List<u64>()),
    aside: Aside.new(layout.exclusions.options.size, layout.categories_at.size),
  }

  swallowing_line = piece.swallowing_line(layout.cell_count)
  piece.each_row((line, row) => {
    if line == swallowing_line { fail Problem.in_row(line, :swallows_rows) }
    if line > 1 { columns.add_row(layout, line, row) }
  })

  count = columns.ids.count()
  excluded = columns.aside.group()
  if count == 0 {
    return Batch { parts: [], excluded, dictionaries: columns.dictionaries }
  }

  part = Part {
    count,
    ids: BatchIds.of_texts(columns.ids),
    scores: columns.scores.map(column => column.stored()),
    cell_numbers: columns.cell_numbers.map(numbers => Narrow.of(numbers)),
  }

  Batch { parts: [part], excluded, dictionaries: columns.dictionaries }
}

type Columns {
  ids: Texts,
  scores: List<ScoreColumn>,
  dictionaries: List<Dictionary>,
  cell_numbers: List<List<u64>>,
  aside: Aside,
}

fn Columns.add_row(edit self, layout: Layout, line: Size, row: [Text]) fails Problem {
  if row.size != layout.cell_count {
    fail :in_row(line, :wrong_cell_count(row.size, layout.cell_count))
  }

  id = unicode.trim(row[layout.id_at])
  if id.is_empty() { fail :in_row(line, :blank_id) }
  if layout.exclusions.first_match(
    column => column.first_match(row[column.at], edit @aside.are_matched)
  ) is some(option) {
    return @aside.push(id, option, i => @dictionaries[i].number_of(row[layout.categories_at[i]]))
  }

  for (at, spellings) in layout.spellings { spellings.check(row[at]) }
  @ids.push(id)

  for i, (source, rule) in layout.rules {
    score = score_in(row, source, rule) catch problem { fail :in_row(line, problem) }
    @scores[i].push(score) catch _ { fail :column_too_wide(rule.name) }
  }

  for i, at in layout.categories_at { @cell_numbers[i].push(@dictionaries[i].number_of(row[at])) }
}

inline fn score_in(row: [Text], source: Source, rule: Rule) -> Score? fails RowProblem {
  match source {
    :column(at) => read_cell(row[at], rule.name, rule)
    :sum(terms) => {
      parts = terms.map(term => read_cell(row[term.at], term.name, rule))
      total.of(parts) catch _ { fail :total_too_long(rule.name) }
    }
  }
}

inline fn read_cell(cell: Str, column: Str, rule: Rule) -> Score? fails RowProblem {
  score = scores.parse(unicode.trim(cell), rule.order.kind) catch reason {
    fail :unreadable(column, cell, reason)
  }

  if score is none and rule.missing is none { fail :unplaced_missing_score(column, rule) }
  score
}
