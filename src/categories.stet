// Which lists each candidate is in, apart from the overall one.
//
// A category column's cell has any number of labels, with `;` between them, and each label in each
// column is a list. Millions of candidates share a few different cells, so a candidate stores only
// the number of theirs.
import ./narrow { Narrow }
import ./records { Rows, Slot }

// A list's position in `Categories.list_names`.
pub type ListNumber = Size

pub const overall: ListNumber = 0

// A category column's different cells, numbered in the order that they were first seen.
pub type Dictionary { numbers: Map<Text, u32> = Map() }

pub fn Dictionary.new() -> Dictionary { Dictionary {} }

pub fn Dictionary.number_of(edit self, cell: Str) -> u32 {
  unused = u32(@numbers.size)
  @numbers.get_or_insert(cell, unused)
}

// Takes in a batch's cells, and returns the number here for each of its numbers.
pub fn Dictionary.merge(edit self, batch: Dictionary) -> List<u32> {
  batch.numbers.map((cell, _) => @number_of(cell))
}

// One of a column's different cells. `labels` has them sorted, with `;` between them, and `lists`
// has the list for each.
pub data Cell { labels: Text, lists: List<ListNumber> }

// A candidate's record has the number of their cell in `slot`. For each cell, `list_bits` says
// which of the column's first 64 lists it's in.
pub data Column {
  name: Text,
  cells: List<Cell>,
  slot: Slot,
  first_list: ListNumber,
  list_count: Size,
  list_bits: List<u64>,
}

// After "overall", the lists are named COLUMN=LABEL, in order of column and then of label.
pub type Categories {
  pub readonly list_names: List<Text> = ["overall"],
  pub readonly columns: List<Column> = [],
}

pub fn Categories.new() -> Categories { Categories {} }

// The column's slot in the records starts at `low_bit`.
pub fn Categories.add_column(edit self, name: Str, column: Dictionary, low_bit: Size) {
  labels_by_cell = column.numbers.map((cell, _) => labels_in(cell))
  first = @list_names.size
  var lists = Map<Text, ListNumber>()
  for label in sorted_set(labels_by_cell.flatten()) {
    lists[label] = @list_names.size
    @list_names.push("{name}={label}")
  }

  cells = labels_by_cell.map(labels => Cell {
    labels: labels.join(";"),
    lists: labels.map(label => lists.get(label) else panic("every label has a list")),
  })

  slot = Slot { low_bit, width: u64(max(cells.size - 1, 0)).bit_width() }
  list_bits = cells.map(cell => {
    cell.lists.sum(list => if list - first < 64 { u64(1) << (list - first) } else { 0 })
  })

  @columns.push(Column { name, cells, slot, first_list: first, list_count: lists.size, list_bits })
}

// Gives `rows` the cell numbers of a part's candidates, from position `from` on. Each column has
// its batch's own numbers in `cell_numbers`, and what `Dictionary.merge` made of them in
// `renumbered`.
pub fn Categories.pack(
  self,
  cell_numbers: [Narrow],
  renumbered: [List<u32>],
  from: Size,
  edit rows: Rows,
) {
  var numbers = List.filled(rows.count, u64(0))
  for i, column in @columns {
    cell_numbers[i].widen(from, edit numbers)
    merged = renumbered[i][..]
    for edit number in numbers { number = merged[Int(number)] }
    rows.put(column.slot, numbers)
  }
}

// Returns each row's cell number, by column.
pub fn Categories.cell_numbers(self, rows: Rows) -> List<List<u32>> {
  @columns.map(column => rows.small_numbers(column.slot))
}

fn labels_in(cell: Str) -> List<Text> {
  var labels = List<Text>()
  for label in cell.split(';') {
    if not label.trim().is_empty() { labels.push(label.trim()) }
  }

  sorted_set(labels)
}

fn sorted_set(take labels: List<Text>) -> List<Text> {
  labels.sort()
  labels.dedup()
  labels
}
