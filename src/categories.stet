// Which lists each candidate is in, apart from the overall one.
//
// A category column's cell has any number of labels, with `;` between them, and each label in each
// column is a list. Millions of candidates share a few different cells, so a candidate stores only
// the number of theirs.

// A list's position in `Categories.list_names`.
pub type ListNumber = Size

pub const overall: ListNumber = 0

// A category column as it's being read.
pub type Cells { numbers: Map<Text, u32> = Map(), of_candidate: List<u32> = [] }

pub fn Cells.new() -> Cells { Cells {} }

pub fn Cells.push(edit self, cell: Str) { @of_candidate.push(@number_of(cell)) }

pub fn Cells.append(edit self, later: Cells) {
  renumbered = later.numbers.map((cell, _) => @number_of(cell))
  @of_candidate.append(later.of_candidate.map(number => renumbered[number]))
}

fn Cells.number_of(edit self, cell: Str) -> u32 {
  unused = u32(@numbers.size)
  @numbers.get_or_insert(cell, unused)
}

// One of a column's different cells. `labels` has them sorted, with `;` between them, and `lists`
// has the list for each.
pub data Cell { labels: Text, lists: List<ListNumber> }

// A candidate's cell is `cells[cell_numbers[candidate]]`.
pub data Column { name: Text, cells: List<Cell>, cell_numbers: List<u32> }

// After "overall", the lists are named COLUMN=LABEL, in order of column and then of label.
pub type Categories {
  pub readonly list_names: List<Text> = ["overall"],
  pub readonly columns: List<Column> = [],
}

pub fn Categories.new() -> Categories { Categories {} }

pub fn Categories.add_column(edit self, name: Str, take column: Cells) {
  labels_by_cell = column.numbers.map((cell, _) => labels_in(cell))
  var lists = Map<Text, ListNumber>()
  for label in sorted_set(labels_by_cell.flatten()) {
    lists[label] = @list_names.size
    @list_names.push("{name}={label}")
  }

  cells = labels_by_cell.map(labels => Cell {
    labels: labels.join(";"),
    lists: labels.map(label => lists.get(label) else panic("every label has a list")),
  })

  @columns.push(Column { name, cells, cell_numbers: take column.of_candidate })
}

fn labels_in(cell: Str) -> List<Text> {
  var labels = List<Text>()
  for label in cell.split(';') {
    if not label.trim().is_empty() { labels.push(label.trim()) }
  }

  sorted_set(labels)
}

fn sorted_set(take labels: List<Text>) -> List<Text> {
  labels.sort()
  labels.dedup()
  labels
}
