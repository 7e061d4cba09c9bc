// Finds the columns of a request in the sheet's header.
import unicode
import ./exclusion { Exclusion, Exclusions }
import ./piece { Piece }
import ./problem { Problem }
import ./request { MarkedColumn, Request }
import ./rule { Kind, Rule }
import ./slips { Confirmed, Slips }

// How to read the scores of a rule, or of a column that has marks. Only a rule that doesn't place a
// missing score refuses a blank, and then it's in `needed_by`.
pub data ScoreLayout { name: Text, kind: Kind, source: Source, needed_by: Rule? }

// Where scores come from: the column at a position, or the total of several.
pub type Source = column(Size) | sum(List<Term>)

// One of a sum's columns.
pub data Term { at: Size, name: Text }

// Where in a row to find each thing that was requested.
pub data Layout {
  cell_count: Size,
  id_at: Size,
  rules: List<ScoreLayout>,
  marked_columns: List<ScoreLayout>,
  categories_at: List<Size>,
  exclusions: Exclusions,
  slips: Slips,
  dictionary_room: Size,
}

pub fn Layout.new(request: Request, first: Piece) -> Layout fails Problem {
  header = first.header()
  id_at = if request.id_column is some(name) { position_in(header, name) } else { 0 }
  rules = request.rules.map(rule => rule_in(header, rule))
  marked_columns = request.marked_columns().map(column => marked_column_in(header, column))
  categories_at = request.category_columns.map(name => position_in(header, name))
  exclusions = exclusions_in(header, request.exclusions)
  layout = Layout {
    cell_count: header.size,
    id_at,
    rules,
    marked_columns,
    categories_at,
    slips: Slips.new(exclusions, request.marked_labels()),
    exclusions,
    dictionary_room: request.dictionary_room,
  }

  for mark in request.marks {
    if mark.kind is :date and layout.is_summed(mark.column) { fail :date_mark_on_summed(mark) }
  }

  layout
}

// Checks a row for slips, and returns the first option that excludes it. `with_cell` calls a
// function with the row's cell at a position.
pub inline fn Layout.screen(
  self,
  edit confirmed: Confirmed,
  with_cell: fn(Size, fn(Str) fails Problem) fails Problem,
) -> Size? fails Problem {
  option = @exclusions.first_match(with_cell)
  @slips.check_row(option is not none, edit confirmed, with_cell)
  option
}

fn Layout.is_summed(self, column: Str) -> Bool {
  @rules.any(rule => rule.source is :sum(terms) and terms.any(term => term.name == column))
}

fn rule_in(header: [Text], rule: Rule) -> ScoreLayout fails Problem {
  ScoreLayout {
    name: rule.name,
    kind: rule.order.kind,
    source: source_in(header, rule),
    needed_by: if rule.missing is none { rule } else { none },
  }
}

fn marked_column_in(header: [Text], column: MarkedColumn) -> ScoreLayout fails Problem {
  at = position_in(header, column.name)
  ScoreLayout { name: column.name, kind: column.kind, source: :column(at), needed_by: none }
}

// A name is only a sum if it can't be anything else.
fn source_in(header: [Text], rule: Rule) -> Source fails Problem {
  name = rule.name
  if rule.order.kind is :date
      or not name.has('+')
      or header.any(heading => unicode.trim(heading) == name) {
    return :column(position_in(header, name))
  }

  parts = name.split('+').map(part => unicode.trim(part))
  if parts.any(part => part.is_empty()) { fail :empty_term(name) }
  :sum(parts.map(part => Term { at: position_in(header, part), name: part }))
}

fn exclusions_in(header: [Text], options: [Exclusion]) -> Exclusions fails Problem {
  headings = header.map(heading => "{unicode.trim(heading)}")
  var exclusions = Exclusions.new()
  for option in options {
    reading = option.name.among(headings) else fail :no_such_column(option.name.readings[0].column)
    exclusions.add(position_in(header, reading.column), reading)
  }

  exclusions
}

fn position_in(header: [Text], name: Str) -> Size fails Problem {
  if header.count(heading => unicode.trim(heading) == name) > 1 { fail :ambiguous_column(name) }
  header.find_where(heading => unicode.trim(heading) == name) else fail :no_such_column(name)
}
