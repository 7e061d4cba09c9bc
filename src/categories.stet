// Which lists each candidate is in, apart from the overall one.
//
// A category column's cell has any number of labels, with `;` between them, and each label in each
// column is a list. A candidate stores only the number that the column's dictionary gave their
// cell.
import ./cell_labels { has_label, is_sorted_set, sorted_labels, sorted_set }
import ./dictionary { Dictionary, SplitCells }
import ./jagged { Jagged }
import ./narrow { Narrow }
import ./records { Rows, Slot }

// A list's position in `Categories.list_names`.
pub type ListNumber = Size

pub const overall: ListNumber = 0

// A cell that's kept whole. `labels` has its labels sorted, with `;` between them, and `lists` has
// the list for each.
pub data WholeCell { labels: Text, lists: List<ListNumber> }

// A column's cells, as its dictionary left them. For each whole cell, `list_bits` says which of the
// column's first 64 lists it's in. Split ones have their labels' numbers, and a list for each
// label.
pub type Cells =
  | whole(cells: List<WholeCell>, list_bits: List<u64>)
  | split(label_numbers: Jagged, list_by_label: List<ListNumber>)

// A candidate's record has the number of their cell in `slot`. Each of `labels` has a list, from
// `first_list` on.
pub type CategoryColumn {
  pub readonly name: Text,
  pub readonly labels: List<Text>,
  pub readonly cells: Cells,
  pub readonly slot: Slot,
  pub readonly first_list: ListNumber,
  pub readonly list_count: Size,
}
  claim is_sorted_set(@labels) and @list_count == @labels.size
  claim @cells.are_within(@first_list, @list_count)

spec fn Cells.are_within(self, first_list: Int, list_count: Int) -> Bool {
  match self {
    :whole(cells, list_bits) => list_bits.size == cells.size and every i, cell in cells {
      is_rising(cell.lists)
        and are_bits_of(list_bits[i], cell.lists, first_list)
        and every list in cell.lists { first_list <= list < first_list + list_count }
    }
    :split(_, list_by_label) => every list in list_by_label {
      first_list <= list < first_list + list_count
    }
  }
}

// The cell with this number is in a list.
pub spec fn Cells.is_in(self, number: Int, list: Int) -> Bool {
  match self {
    :whole(cells, _) => cells.get(number) is some(cell) and any own in cell.lists { own == list }
    :split(label_numbers, list_by_label) => label_numbers.lists.get(number) is some(own)
      and any label in own { list_by_label.get(label) == list }
  }
}

pub spec fn is_rising(numbers: [Int]) -> Bool {
  every j in 0..numbers.size {
    every i in 0..j { numbers[i] < numbers[j] }
  }
}

pub spec fn are_bits_of(bits: u64, lists: [ListNumber], first_list: Int) -> Bool {
  every k in 0..64 {
    has_bit(bits, k) == any list in lists { list == first_list + k }
  }
}

// After "overall", the lists are named COLUMN=LABEL, in order of column and then of label.
pub type Categories {
  pub readonly list_names: List<Text> = ["overall"],
  pub readonly columns: List<CategoryColumn> = [],
}
  // No list belongs to two columns, and the overall one belongs to none.
  claim @list_names.size > overall and every j, column in @columns {
    overall < column.first_list
      and column.first_list + column.list_count <= @list_names.size
      and every i in 0..j {
        @columns[i].first_list + @columns[i].list_count <= column.first_list
      }
  }

pub fn Categories.new() -> Categories { Categories {} }

// The columns' slots in the records start at `low_bit`.
pub fn Categories.of(names: [Text], dictionaries: [Dictionary], low_bit: Size) -> Categories {
  require names.size == dictionaries.size
  claim result.columns.size == names.size and result.start_at(low_bit)
  claim every i, column in result.columns { result.is_column_of(column, names[i], dictionaries[i]) }

  var lists = Categories.new()
  for done, dictionary in dictionaries {
    invariant lists.columns.size == done and lists.start_at(low_bit)

    lists.add_column(names[done], dictionary, lists.end(low_bit))
  }

  lists
}

// Each of the dictionary's cells is in the lists that are named after its labels, and in no others.
spec fn Categories.is_column_of(
  self,
  column: CategoryColumn,
  name: Str,
  dictionary: Dictionary,
) -> Bool {
  column.cells.are_those_of(dictionary.cells(), column.labels, column.first_list)
    and every k, label in column.labels {
      @list_names.get(column.first_list + k) == "{name}={label}"
    }
}

// Every label of these texts is among `labels`, and each text is in the lists of just its own.
spec fn Cells.are_those_of(self, texts: [Text], labels: [Text], first_list: Int) -> Bool {
  every i, text in texts {
    (every label: Text {
      if has_label(text, label) { labels.has(label) }
    }) and every k, label in labels { @is_in(i, first_list + k) == has_label(text, label) }
  }
}

// The column's slot in the records starts at `low_bit`.
pub fn Categories.add_column(edit self, name: Str, column: Dictionary, low_bit: Size) {
  claim @columns.size == old @columns.size + 1 and (old @columns).is_prefix_of(@columns)
  claim @columns[@columns.size - 1].slot.low_bit == low_bit
  claim (old @list_names).is_prefix_of(@list_names)
  claim @columns.last() is some(added) and @is_column_of(added, name, column)

  added = CategoryColumn.new(name, column, @list_names.size, low_bit)
  @list_names.append(added.labels.map(label => "{name}={label}"))
  @columns.push(added)
}

fn CategoryColumn.new(
  name: Str,
  dictionary: Dictionary,
  first_list: ListNumber,
  low_bit: Size,
) -> CategoryColumn {
  claim result.first_list == first_list and result.slot.low_bit == low_bit
  claim result.cells.are_those_of(dictionary.cells(), result.labels, first_list)

  (labels, cells) = match dictionary {
    :whole(whole) => whole_cells(whole.cells.map(cell => sorted_labels(cell)), first_list)
    :split(split) => split_cells(split, first_list)
  }

  slot = Slot { low_bit, width: u64(max(cells.count() - 1, 0)).bit_width() }
  CategoryColumn { name, list_count: labels.size, labels, cells, slot, first_list }
}

fn Cells.count(self) -> Size {
  match self {
    :whole(cells, _) => cells.size
    :split(label_numbers, _) => label_numbers.count()
  }
}

// Returns all the labels, and the cells.
fn whole_cells(labels_by_cell: [List<Text>], first_list: ListNumber) -> (List<Text>, Cells) {
  proved require every own in labels_by_cell { is_sorted_set(own) }
  claim is_sorted_set(result.0) and result.1.are_within(first_list, result.0.size)
  claim every i, own in labels_by_cell {
    (every label in own { result.0.has(label) })
      and every k, label in result.0 { result.1.is_in(i, first_list + k) == own.has(label) }
  }

  labels = sorted_set(labels_by_cell.flatten())
  lists = lists_by_label(labels, first_list)
  var cells = List<WholeCell>()
  for done, own in labels_by_cell {
    invariant cells.size == done and every i, cell in cells {
      are_lists_of(cell.lists, labels_by_cell[i], labels, first_list)
    }

    cells.push(WholeCell { labels: own.join(";"), lists: lists_for(own, lists) })
  }

  list_bits = cells.map(cell => bits_of(cell.lists, first_list))
  (labels, :whole(cells, list_bits))
}

fn split_cells(split: SplitCells, first_list: ListNumber) -> (List<Text>, Cells) {
  claim is_sorted_set(result.0) and result.1.are_within(first_list, result.0.size)
  claim result.1.are_those_of(split.cells, result.0, first_list)

  by_number = split.labels.map(label => label)
  labels = sorted_set(by_number)
  list_by_label = lists_for(by_number, lists_by_label(labels, first_list))
  (labels, :split(split.label_numbers, list_by_label))
}

fn lists_by_label(labels: [Text], first_list: ListNumber) -> Map<Text, ListNumber> {
  claim every label, list in result { labels.get(list - first_list) == label }

  var lists = Map<Text, ListNumber>()
  for position, label in labels { lists[label] = first_list + position }

  lists
}

fn lists_for(labels: [Text], lists: Map<Text, ListNumber>) -> List<ListNumber> {
  labels.map(label => lists.get(label) else panic("every label has a list"))
}

spec fn are_lists_of(lists: [ListNumber], own: [Text], labels: [Text], first_list: Int) -> Bool {
  lists.size == own.size and every k, list in lists { labels.get(list - first_list) == own[k] }
}

fn bits_of(lists: [ListNumber], first_list: ListNumber) -> u64 {
  claim are_bits_of(result, lists, first_list)

  var bits = u64(0)
  for list in lists {
    if 0 <= list - first_list < 64 { bits |= u64(1) << (list - first_list) }
  }

  bits
}

// Works out one cell's `lists` at a time, and keeps its memory for the next.
pub type CellReader { pub readonly lists: List<ListNumber> = [], labels: List<u64> = [] }

pub fn CellReader.new() -> CellReader { CellReader {} }

// Reads a row's cell. It's quickest if the rows are read in order.
pub inline fn CellReader.read(edit self, column: CategoryColumn, cell_numbers: [u32], row: Size) {
  claim row < cell_numbers.size and is_rising(@lists)
  claim every list: Int {
    column.cells.is_in(cell_numbers[row], list) == any own in @lists { own == list }
  }

  @lists.clear()
  match column.cells {
    :whole(cells, _) => for list in cells[cell_numbers[row]].lists { @lists.push(list) }
    :split(label_numbers, list_by_label) => {
      label_numbers.look_ahead(cell_numbers, row)
      label_numbers.read(cell_numbers[row], edit @labels)
      for done, label in @labels {
        invariant @lists.size == done
          and every i in 0..done { list_by_label.get(@labels[i]) == @lists[i] }

        @lists.push(list_by_label[Int(label)])
      }

      prove every list: ListNumber {
        column.cells.is_in(cell_numbers[row], list) == @lists.has(list)
      }

      if @lists.size <= max_few_lists { sort_few(edit @lists) } else { @lists.sort() }
      @lists.dedup()
      prove every list: ListNumber {
        column.cells.is_in(cell_numbers[row], list) == @lists.has(list)
      }
    }
  }
}

const max_few_lists = 16

// An insertion sort that never branches on the order, which can't be predicted.
inline fn sort_few(edit lists: [ListNumber]) {
  claim every j in 0..lists.size {
    every i in 0..j { lists[i] <= lists[j] }
  }

  claim every list: ListNumber { lists.has(list) == (old lists).has(list) }

  for done in 1..lists.size {
    var carried = lists[done]
    for i in 0..done {
      (lists[i], carried) = (min(lists[i], carried), max(lists[i], carried))
    }

    lists[done] = carried
  }
}

// No cell has more labels than this.
pub fn CategoryColumn.most_labels(self) -> Size {
  match @cells {
    :whole(cells, _) => cells.map(cell => cell.lists.size).max() else 0
    :split(label_numbers, _) => label_numbers.longest
  }
}

// Adds some groups of candidates to the counts of their lists in this column. `cell_numbers` gives
// a group's cells.
pub inline fn CategoryColumn.count_belonging<Group>(
  self,
  edit by_list: [Size],
  groups: [Group],
  cell_numbers: fn(Group) -> List<u32>,
) {
  match @cells {
    :whole(cells, _) => {
      var by_cell = List<Size>.filled(cells.size, 0)
      for group in groups {
        for number in cell_numbers(group) { by_cell[number] += 1 }
      }

      for number, cell in cells {
        for list in cell.lists { by_list[list] += by_cell[number] }
      }
    }
    :split(_, _) => {
      var cell = CellReader.new()
      for group in groups {
        numbers = cell_numbers(group)
        for row in 0..numbers.size {
          cell.read(self, numbers, row)
          for list in cell.lists { by_list[list] += 1 }
        }
      }
    }
  }
}

// Returns which of the column's first 64 lists each of these cells is in.
pub fn CategoryColumn.list_bits(self, cell_numbers: [u32]) -> List<u64> {
  claim result.size == cell_numbers.size and every row, bits in result {
    every k in 0..64 {
      has_bit(bits, k) == @cells.is_in(cell_numbers[row], @first_list + k)
    }
  }

  match @cells {
    :whole(_, list_bits) => cell_numbers.map(number => list_bits[number])
    :split(label_numbers, list_by_label) => {
      label_bits = list_by_label.map(list => bits_of([list], @first_list))
      var by_row = List<u64>(), labels = List<u64>()
      for row, number in cell_numbers {
        label_numbers.look_ahead(cell_numbers, row)
        label_numbers.read(number, edit labels)
        by_row.push(union_of(labels, label_bits))
      }

      by_row
    }
  }
}

inline fn union_of(labels: [u64], label_bits: [u64]) -> u64 {
  claim every k in 0..64 {
    has_bit(result, k)
      == any label in labels { label_bits.get(label) is some(own) and has_bit(own, k) }
  }

  var bits = u64(0)
  for label in labels { bits |= label_bits[Int(label)] }
  bits
}

// Gives `rows` the cell numbers of a part's candidates, from position `from` on. Each column has
// its batch's own numbers in `cell_numbers`, and what `Dictionary.merge` made of them in
// `renumbered`.
pub fn Categories.pack(
  self,
  cell_numbers: [Narrow],
  renumbered: [List<u32>],
  from: Size,
  edit rows: Rows,
) {
  claim rows.count == old rows.count
  claim every low_bit: Size {
    if @start_at(low_bit) and (old rows).are_blank_from(low_bit) {
      rows.keep_below(old rows, low_bit)
        and @are_packed(cell_numbers, renumbered, from, rows, @columns.size)
    }
  }

  var numbers = List.filled(rows.count, u64(0))
  for i, column in @columns {
    invariant every low_bit: Size {
      if @start_at(low_bit) and (old rows).are_blank_from(low_bit) {
        rows.keep_below(old rows, low_bit)
          and @are_packed(cell_numbers, renumbered, from, rows, i)
          and every later in i..@columns.size {
            every row in 0..rows.count { rows.number(@columns[later].slot, row) == 0 }
          }
      }
    }

    cell_numbers[i].widen(from, edit numbers)
    merged = renumbered[i][..]
    for row, edit number in numbers {
      invariant every done in 0..row {
        is_cell_number(numbers[done], cell_numbers, renumbered, i, from + done)
      }

      number = merged[Int(number)]
    }

    rows.put(column.slot, numbers)
  }
}

// In each of the first `count` columns, every row has the number of its candidate's cell.
pub spec fn Categories.are_packed(
  self,
  cell_numbers: [Narrow],
  renumbered: [List<u32>],
  from: Int,
  rows: Rows,
  count: Int,
) -> Bool {
  count <= @columns.size and every i in 0..count {
    every row in 0..rows.count {
      is_cell_number(rows.number(@columns[i].slot, row), cell_numbers, renumbered, i, from + row)
    }
  }
}

// It's the roster's number for the cell that a part has in a column, at a position.
pub spec fn is_cell_number(
  number: u64,
  cell_numbers: [Narrow],
  renumbered: [List<u32>],
  column: Int,
  position: Int,
) -> Bool {
  cell_numbers.get(column) is some(own)
    and renumbered.get(column) is some(merged)
    and merged.get(own.at(position)) is some(found)
    and found == number
}

// Returns the list of a label in a column, if any cell there has it.
pub fn Categories.find(self, column_name: Str, label: Str) -> ListNumber? {
  column = try @columns.first_where(each_column => each_column.name == column_name)
  names = @list_names[column.first_list..column.first_list + column.list_count]
  column.first_list + (try names.find("{column_name}={label}"))
}

// Returns the bit after the columns' slots, which start at `low_bit`.
pub fn Categories.end(self, low_bit: Size) -> Size { @columns.last()?.slot.end() else low_bit }

// The columns' slots lie one above another, from `low_bit` up.
pub spec fn Categories.start_at(self, low_bit: Int) -> Bool {
  every j, column in @columns {
    low_bit <= column.slot.low_bit and every i in 0..j {
      @columns[i].slot.low_bit + @columns[i].slot.width <= column.slot.low_bit
    }
  }
}

// Returns each row's cell number, by column.
pub fn Categories.cell_numbers(self, rows: Rows) -> List<List<u32>> {
  claim result.size == @columns.size and every i, column in @columns {
    result[i].size == rows.count
      and every row, number in result[i] { number == rows.number(column.slot, row) }
  }

  @columns.map(column => rows.small_numbers(column.slot))
}
