// Refuses the two slips in naming a label that would rank the wrong people.
//
// - A candidate who isn't excluded has a label that an option names, but in other capitals.
// - An exclusion is *doubtful*, since its label has a comma or an `=`, and no row *confirms* it by
//   having that very label.
//
// The columns that exclusions are on aren't kept, so `check_row` sees them as they're read.
// `check_sheet` does the rest, once the whole sheet is known.
import ./categories { Categories, CategoryColumn, CellReader }
import ./cell_labels { labels_of }
import ./exclusion { Exclusions }
import ./list_name { Reading }
import ./problem { Problem }
import ./roster { Roster }

// `in_rows` has the columns that exclusions are on, with their positions in a row. `in_categories`
// has the other columns where a mark names a label.
pub type Slips {
  doubtful: List<Reading>,
  in_rows: List<(Size, NamedLabels)>,
  in_categories: Map<Text, NamedLabels>,
}

// The doubtful exclusions that some rows have confirmed, by their positions in `Slips.doubtful`.
pub type Confirmed = Set<Size>

// The labels that options name in one column. `by_lower_case` has the first of each that are alike,
// and `doubtful` has positions in `Slips.doubtful`.
type NamedLabels {
  column: Text,
  labels: Set<Text> = Set(),
  by_lower_case: Map<Text, Text> = Map(),
  doubtful: Map<Text, Size> = Map(),
}

pub fn Slips.new(exclusions: Exclusions, marked_labels: [Reading]) -> Slips {
  var by_column = Map<Text, NamedLabels>(), doubtful = List<Reading>()
  for option in exclusions.options {
    edit named = by_column.get_or_insert(option.column, NamedLabels { column: option.column })
    if is_doubtful(option.label) and not named.labels.has(option.label) {
      named.doubtful[option.label] = doubtful.size
      doubtful.push(option)
    }

    named.add(option.label)
  }

  for list in marked_labels {
    by_column.get_or_insert(list.column, NamedLabels { column: list.column }).add(list.label)
  }

  in_rows = exclusions.columns.map(column => {
    (column.at, by_column.swap_remove(column.name) else panic("an exclusion is on it"))
  })

  Slips { doubtful, in_rows, in_categories: by_column }
}

fn is_doubtful(label: Str) -> Bool { label.bytes.any(byte => byte is ',' | '=') }

fn NamedLabels.add(edit self, label: Str) {
  @labels.add(label)
  _ = @by_lower_case.get_or_insert(label.lower_ascii(), label)
}

// `with_cell` calls a function with the row's cell at a position.
pub inline fn Slips.check_row(
  self,
  is_excluded: Bool,
  edit confirmed: Confirmed,
  with_cell: fn(Size, fn(Str) fails Problem) fails Problem,
) fails Problem {
  for (at, named) in @in_rows {
    if not is_excluded {
      with_cell(at, cell => named.check_capitals(cell))
    } else if confirmed.size < @doubtful.size {
      with_cell(at, cell => named.confirm(cell, edit confirmed))
    }
  }
}

fn NamedLabels.confirm(self, cell: Str, edit confirmed: Confirmed) {
  if not is_doubtful(cell) { return }  // Most cells needn't be cut.
  for label in labels_of(cell) {
    if @doubtful.get(label) is some(position) { confirmed.add(position) }
  }
}

fn NamedLabels.check_capitals(self, cell: Str) fails Problem {
  if cell.is_empty() { return }
  for label in labels_of(cell) {
    if @problem_with(label) is some(problem) { fail problem }
  }
}

// Returns what's wrong if a candidate who isn't excluded has this label.
fn NamedLabels.problem_with(self, label: Str) -> Problem? {
  alike = try @by_lower_case.get(label.lower_ascii())
  if @labels.has(label) { none } else { :other_capitals(@column, label, alike) }
}

pub fn check_sheet(roster: Roster, categories: Categories) fails Problem {
  for position, option in roster.slips.doubtful {
    if not roster.confirmed.has(position) { fail :excludes_nobody(option.column, option.label) }
  }

  for i, column in categories.columns {
    named = roster.slips.in_categories.get(column.name) else continue
    named.check_category(roster, i, column)
  }
}

// The labels of the roster's `i`th category column are known by now, so its candidates are only
// looked at if one of those is in other capitals.
fn NamedLabels.check_category(self, roster: Roster, i: Size, column: CategoryColumn) fails Problem {
  are_wrong = column.labels.map(label => @problem_with(label) is not none)
  if not are_wrong.has(true) { return }
  var cell = CellReader.new()
  for part in roster.parts {
    cell_numbers = part.cell_numbers[i].list().map(number => part.renumbered[i][Int(number)])
    for row in 0..part.count {
      cell.read(column, cell_numbers, row)
      for list in cell.lists {
        label = list - column.first_list
        if are_wrong[label] { @check_capitals(column.labels[label]) }
      }
    }
  }
}
