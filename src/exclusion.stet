// The labels that take a candidate out of every list, and which of them a row has.
import ./cell_labels { has_label, labels_of, sorted_labels }
import ./list_name { ListName, Reading }
import ./problem { Problem }

// One `--exclude` option. It's known by its position among them.
pub data Exclusion { written: Text, name: ListName }

pub Exclusion is Shown {
  fn text(self) -> Text { @written }
}

pub Exclusion is FromText {
  misfit = "must be COLUMN=LABEL, with one label"

  // No label has a `;`, so one that does would exclude nobody.
  fn read(text: Str) -> Exclusion? {
    readings = (try ListName.parse(text)).readings.filter(reading => not reading.label.has(';'))
    if readings.is_empty() {
      none
    } else {
      Exclusion { written: text, name: ListName { readings } }
    }
  }
}

// The options, in order and by column, so that a cell is read once however many there are.
pub type Exclusions {
  pub readonly options: List<Reading> = [],
  pub readonly columns: List<LabelColumn> = [],
}

// A column's position in a row, and the first option for each label that has one.
pub type LabelColumn { pub readonly at: Size, options: Map<Text, Size> = Map() }

pub fn Exclusions.new() -> Exclusions { Exclusions {} }

pub fn Exclusions.add(edit self, at: Size, option: Reading) {
  i = @columns.find_where(column => column.at == at) else @columns.size
  if i == @columns.size { @columns.push(LabelColumn { at }) }
  _ = @columns[i].options.get_or_insert(option.label, @options.size)
  @options.push(option)
}

// A label with a comma or an `=` is taken for a slip, unless some row has it. `are_matched` says of
// each option whether `first_match` came across its label.
pub fn check_for_slips(options: [Reading], are_matched: [Bool]) fails Problem {
  var matched = Set<Reading>()  // Of options that are the same, only the first is ever matched.
  for i, option in options {
    if are_matched[i] { matched.add(option) }
    if (option.label.has(',') or option.label.has('=')) and not matched.has(option) {
      fail :excludes_nobody(option.column, option.label)
    }
  }
}

// Returns the first option that matches a row. `match_in` gives `first_match` of its cell in a
// column.
pub inline fn Exclusions.first_match(self, match_in: fn(LabelColumn) -> Size?) -> Size? {
  @columns.filter_map(match_in).min()
}

// It also notes every option that matches in `are_matched`.
pub fn LabelColumn.first_match(self, cell: Str, edit are_matched: [Bool]) -> Size? {
  claim (result is none) == every label in sorted_labels(cell) { not @options.has(label) }
  claim if result is some(first) {
    (any label in sorted_labels(cell) { @options.get(label) == first })
      and every label in sorted_labels(cell) {
        if @options.get(label) is some(option) { first <= option }
      }
  }

  if cell.is_empty() { return none }
  var least: Size? = none
  for label in labels_of(cell) {
    invariant every own: Text {
      if _rest.has_left(own) { has_label(cell, own) }
    }

    invariant every own: Text {
      if has_label(cell, own) and not _rest.has_left(own) and @options.get(own) is some(other) {
        least is some(known) and known <= other
      }
    }

    if @options.get(label) is some(option) {
      are_matched[option] = true
      least = min(least else option, option)
    }
  }

  least
}

test "an option has a column and one label" {
  expect Exclusion.read("a;b=absent") is not none
  expect Exclusion.read(each("status", "status=", "=absent", "status=absent;withheld")) is none
}

test "the first option that matches is found, whatever the order of the columns and the labels" {
  var exclusions = Exclusions.new(), are_matched = [false; 5]
  for (at, label) in [(1, "x"), (0, "z"), (1, "y"), (0, "y"), (1, "x")] {
    exclusions.add(at, Reading { column: "c", label })
  }

  rows: List<List<Str>> = [["", ""], ["x", "z;X;xy"], ["y", ""], ["y; z", "y"], ["z", "y;\u{a0}x"]]
  expect rows.map(
    row => exclusions.first_match(column => column.first_match(row[column.at], edit are_matched))
  ) == [none, none, 3, 1, 0]
  expect are_matched == [true, true, true, true, false]
}
