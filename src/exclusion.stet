// The labels that take a candidate out of every list, and which of them a row has.
import ./cell_labels { has_label, labels_of, sorted_labels }
import ./list_name { ListName, Reading }

// One `--exclude` option. It's known by its position among them.
pub data Exclusion { written: Text, name: ListName }

pub Exclusion is Shown {
  fn text(self) -> Text { @written }
}

pub Exclusion is FromText {
  misfit = "must be COLUMN=LABEL, with one label"

  // No label has a `;`, so one that does would exclude nobody.
  fn read(text: Str) -> Exclusion? {
    readings = (try ListName.parse(text)).readings.filter(reading => not reading.label.has(';'))
    if readings.is_empty() {
      none
    } else {
      Exclusion { written: text, name: ListName { readings } }
    }
  }
}

// The options, in order and by column, so that a cell is read once however many there are.
pub type Exclusions {
  pub readonly options: List<Reading> = [],
  pub readonly columns: List<LabelColumn> = [],
}

// A column's name, its position in a row, and the first option for each label that has one.
pub type LabelColumn {
  pub readonly name: Text,
  pub readonly at: Size,
  options: Map<Text, Size> = Map(),
}

pub fn Exclusions.new() -> Exclusions { Exclusions {} }

pub fn Exclusions.add(edit self, at: Size, option: Reading) {
  i = @columns.find_where(column => column.at == at) else @columns.size
  if i == @columns.size { @columns.push(LabelColumn { name: option.column, at }) }
  _ = @columns[i].options.get_or_insert(option.label, @options.size)
  @options.push(option)
}

// Returns the first option that matches a row. `with_cell` calls a function with the row's cell at
// a position.
pub inline fn Exclusions.first_match<E>(self, with_cell: fn(Size, fn(Str) fails E) fails E) -> Size?
    fails E {
  var least: Size? = none
  for column in @columns {
    with_cell(column.at, cell => {
      if column.first_match(cell) is some(option) { least = min(least else option, option) }
    })
  }

  least
}

fn LabelColumn.first_match(self, cell: Str) -> Size? {
  claim (result is none) == every label in sorted_labels(cell) { not @options.has(label) }
  claim if result is some(first) {
    (any label in sorted_labels(cell) { @options.get(label) == first })
      and every label in sorted_labels(cell) {
        if @options.get(label) is some(option) { first <= option }
      }
  }

  if cell.is_empty() { return none }
  var least: Size? = none
  for label in labels_of(cell) {
    invariant every own: Text {
      if _rest.has_left(own) { has_label(cell, own) }
    }

    invariant every own: Text {
      if has_label(cell, own) and not _rest.has_left(own) and @options.get(own) is some(other) {
        least is some(known) and known <= other
      }
    }

    if @options.get(label) is some(option) { least = min(least else option, option) }
  }

  least
}

test "an option has a column and one label" {
  expect Exclusion.read("a;b=absent") is not none
  expect Exclusion.read(each("status", "status=", "=absent", "status=absent;withheld")) is none
}

test "the first option that matches is found, whatever the order of the columns and the labels" {
  var exclusions = Exclusions.new()
  for (at, label) in [(1, "x"), (0, "z"), (1, "y"), (0, "y"), (1, "x")] {
    exclusions.add(at, Reading { column: "c", label })
  }

  rows: List<List<Str>> = [["", ""], ["x", "z;X;xy"], ["y", ""], ["y; z", "y"], ["z", "y;\u{a0}x"]]
  expect rows.map(row => exclusions.first_match((at, visit) => visit(row[at])))
    == [none, none, 3, 1, 0]
}
