// The labels that take a candidate out of every list, and which of them a row has.
import ./categories { labels_in }
import ./list_name { ListName }

// One `--exclude` option. It's known by its position among them.
pub data Exclusion { written: Text, name: ListName }

pub Exclusion is Shown {
  fn text(self) -> Text { @written }
}

pub Exclusion is FromText {
  misfit = "must be COLUMN=LABEL, with one label"

  // No label has a `;`, so one that does would exclude nobody.
  fn read(text: Str) -> Exclusion? {
    readings = (try ListName.parse(text)).readings.filter(reading => not reading.label.has(';'))
    if readings.is_empty() {
      none
    } else {
      Exclusion { written: text, name: ListName { readings } }
    }
  }
}

// The options, by column, so that a cell is read once however many there are. `names` has each as
// COLUMN=LABEL.
pub type Exclusions { pub readonly names: List<Text> = [], columns: List<LabelColumn> = [] }

// A column's position in a row, and the first option for each label that has one.
pub type LabelColumn { pub readonly at: Size, options: Map<Text, Size> = Map() }

pub fn Exclusions.new() -> Exclusions { Exclusions {} }

pub fn Exclusions.add(edit self, at: Size, column_name: Str, label: Str) {
  i = @columns.find_where(column => column.at == at) else @columns.size
  if i == @columns.size { @columns.push(LabelColumn { at }) }
  _ = @columns[i].options.get_or_insert(label, @names.size)
  @names.push("{column_name}={label}")
}

// Returns the first option that matches a row. `match_in` gives `first_match` of its cell in a
// column.
pub inline fn Exclusions.first_match(self, match_in: fn(LabelColumn) -> Size?) -> Size? {
  @columns.filter_map(match_in).min()
}

pub fn LabelColumn.first_match(self, cell: Str) -> Size? {
  claim (result is none) == every label in labels_in(cell) { not @options.has(label) }
  claim if result is some(first) {
    (any label in labels_in(cell) { @options.get(label) == first })
      and every label in labels_in(cell) {
        if @options.get(label) is some(option) { first <= option }
      }
  }

  if cell.is_empty() { return none }
  labels_in(cell).filter_map(label => @options.get(label)).min()
}

test "an option has a column and one label" {
  expect Exclusion.read("a;b=absent") is not none
  expect Exclusion.read(each("status", "status=", "=absent", "status=absent;withheld")) is none
}

test "the first option that matches is found, whatever the order of the columns and the labels" {
  var exclusions = Exclusions.new()
  for (at, label) in [(1, "x"), (0, "z"), (1, "y"), (0, "y"), (1, "x")] {
    exclusions.add(at, "c", label)
  }

  rows: List<List<Str>> = [["", ""], ["x", "z;X;xy"], ["y", ""], ["y; z", "y"], ["z", "y;\u{a0}x"]]
  expect rows.map(row => exclusions.first_match(column => column.first_match(row[column.at])))
    == [none, none, 3, 1, 0]
}
