// Notices a label that would escape an exclusion or a mark only because of its capitals.
import ./cell_labels { labels_of }
import ./list_name { Reading }
import ./problem { Problem }

// The labels that options name in one column. `by_lower_case` has the first of each that are alike.
pub type Spellings {
  column: Text,
  named: Set<Text> = Set(),
  by_lower_case: Map<Text, Text> = Map(),
}

// `named` may have labels of other columns too.
pub fn Spellings.new(column: Str, named: [Reading]) -> Spellings {
  var spellings = Spellings { column }
  for reading in named {
    if reading.column != column { continue }
    spellings.named.add(reading.label)
    _ = spellings.by_lower_case.get_or_insert(reading.label.lower_ascii(), reading.label)
  }

  spellings
}

// Returns what's wrong if a candidate who isn't excluded has this label.
pub fn Spellings.problem_with(self, label: Str) -> Problem? {
  if @named.is_empty() { return none }
  alike = try @by_lower_case.get(label.lower_ascii())
  if @named.has(label) { none } else { :other_capitals(@column, label, alike) }
}

// Checks the cell of a candidate who isn't excluded.
pub fn Spellings.check(self, cell: Str) fails Problem {
  if cell.is_empty() { return }
  for label in labels_of(cell) {
    if @problem_with(label) is some(problem) { fail problem }
  }
}
