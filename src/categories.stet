// Which lists each candidate is in, apart from the overall one.
//
// A category column's cell has any number of labels, with `;` between them, and each label in each
// column is a list. A candidate stores only the number that the column's dictionary gave their
// cell.
import ./dictionary { Dictionary, is_sorted_set, labels_in, sorted_set }
import ./narrow { Narrow }
import ./records { Rows, Slot }

// A list's position in `Categories.list_names`.
pub type ListNumber = Size

pub const overall: ListNumber = 0

// One of a column's different cells. `labels` has them sorted, with `;` between them, and `lists`
// has the list for each.
pub data Cell { labels: Text, lists: List<ListNumber> }

// A candidate's record has the number of their cell in `slot`. For each cell, `list_bits` says
// which of the column's first 64 lists it's in.
pub type Column {
  pub readonly name: Text,
  pub readonly cells: List<Cell>,
  pub readonly slot: Slot,
  pub readonly first_list: ListNumber,
  pub readonly list_count: Size,
  pub readonly list_bits: List<u64>,
}
  claim every cell in @cells {
    is_rising(cell.lists)
      and every list in cell.lists { @first_list <= list < @first_list + @list_count }
  }

  claim @list_bits.size == @cells.size
    and every i, cell in @cells { are_bits_of(@list_bits[i], cell.lists, @first_list) }

pub spec fn is_rising(numbers: [Int]) -> Bool {
  every j in 0..numbers.size {
    every i in 0..j { numbers[i] < numbers[j] }
  }
}

pub spec fn are_bits_of(bits: u64, lists: [ListNumber], first_list: Int) -> Bool {
  every k in 0..64 {
    has_bit(bits, k) == any list in lists { list == first_list + k }
  }
}

// After "overall", the lists are named COLUMN=LABEL, in order of column and then of label.
pub type Categories {
  pub readonly list_names: List<Text> = ["overall"],
  pub readonly columns: List<Column> = [],
}
  // No list belongs to two columns, and the overall one belongs to none.
  claim @list_names.size > overall and every j, column in @columns {
    overall < column.first_list
      and column.first_list + column.list_count <= @list_names.size
      and every i in 0..j {
        @columns[i].first_list + @columns[i].list_count <= column.first_list
      }
  }

pub fn Categories.new() -> Categories { Categories {} }

// The columns' slots in the records start at `low_bit`.
pub fn Categories.of(names: [Text], dictionaries: [Dictionary], low_bit: Size) -> Categories {
  require names.size == dictionaries.size
  claim result.columns.size == names.size and result.start_at(low_bit)

  // In every column, each cell is in the lists that are named after its labels, and in no others.
  claim every number, column in result.columns {
    column.cells.size == dictionaries[number].cells().size and every i, cell in column.cells {
      result.are_named(cell.lists, names[number], labels_in(dictionaries[number].cells()[i]))
    }
  }

  var lists = Categories.new()
  for done, dictionary in dictionaries {
    invariant lists.columns.size == done and lists.start_at(low_bit)

    lists.add_column(names[done], dictionary, lists.end(low_bit))
  }

  lists
}

spec fn Categories.are_named(self, lists: [ListNumber], column: Str, labels: [Text]) -> Bool {
  lists.size == labels.size
    and every k, list in lists { @list_names.get(list) == "{column}={labels[k]}" }
}

// The column's slot in the records starts at `low_bit`.
pub fn Categories.add_column(edit self, name: Str, column: Dictionary, low_bit: Size) {
  claim @columns.size == old @columns.size + 1 and (old @columns).is_prefix_of(@columns)
  claim @columns[@columns.size - 1].slot.low_bit == low_bit
  claim (old @list_names).is_prefix_of(@list_names)

  // Each cell is in the lists that are named after its labels, and in no others.
  claim @columns.last() is some(added)
    and added.cells.size == column.cells().size
    and every i, cell in added.cells {
      own = labels_in(column.cells()[i])
      cell.lists.size == own.size
        and every k, list in cell.lists { @list_names[list] == "{name}={own[k]}" }
    }

  labels_by_cell = column.numbers.map((cell, _) => labels_in(cell))
  labels = sorted_set(labels_by_cell.flatten())
  added = Column.new(name, labels_by_cell, labels, @list_names.size, low_bit)
  @list_names.append(labels.map(label => "{name}={label}"))
  @columns.push(added)
}

// Each of `labels` gets a list, from `first_list` on.
fn Column.new(
  name: Str,
  labels_by_cell: [List<Text>],
  labels: [Text],
  first_list: ListNumber,
  low_bit: Size,
) -> Column {
  proved require is_sorted_set(labels), every own in labels_by_cell { is_sorted_set(own) }
  claim result.first_list == first_list and result.list_count == labels.size
  claim result.cells.size == labels_by_cell.size and result.slot.low_bit == low_bit

  // A cell is in the list of each of its labels, and in no other.
  claim every i, cell in result.cells {
    cell.lists.size == labels_by_cell[i].size
      and every k, list in cell.lists { labels[list - first_list] == labels_by_cell[i][k] }
  }

  var positions = Map<Text, Size>()
  for position, label in labels {
    invariant every known, at in positions { labels.get(at) == known }

    positions[label] = position
  }

  var cells = List<Cell>()
  for done, own in labels_by_cell {
    invariant cells.size == done and every i, cell in cells {
      are_lists_of(cell.lists, labels_by_cell[i], labels, first_list)
    }

    lists = own.map(
      label => ListNumber(first_list + (positions.get(label) else panic("every label has a list")))
    )
    cells.push(Cell { labels: own.join(";"), lists })
  }

  slot = Slot { low_bit, width: u64(max(cells.size - 1, 0)).bit_width() }
  list_bits = cells.map(cell => bits_of(cell.lists, first_list))
  Column { name, cells, slot, first_list, list_count: labels.size, list_bits }
}

spec fn are_lists_of(lists: [ListNumber], own: [Text], labels: [Text], first_list: Int) -> Bool {
  lists.size == own.size and every k, list in lists { labels.get(list - first_list) == own[k] }
}

fn bits_of(lists: [ListNumber], first_list: ListNumber) -> u64 {
  claim are_bits_of(result, lists, first_list)

  var bits = u64(0)
  for list in lists {
    if 0 <= list - first_list < 64 { bits |= u64(1) << (list - first_list) }
  }

  bits
}

// Gives `rows` the cell numbers of a part's candidates, from position `from` on. Each column has
// its batch's own numbers in `cell_numbers`, and what `Dictionary.merge` made of them in
// `renumbered`.
pub fn Categories.pack(
  self,
  cell_numbers: [Narrow],
  renumbered: [List<u32>],
  from: Size,
  edit rows: Rows,
) {
  claim rows.count == old rows.count
  claim every low_bit: Size {
    if @start_at(low_bit) and (old rows).are_blank_from(low_bit) {
      rows.keep_below(old rows, low_bit)
        and @are_packed(cell_numbers, renumbered, from, rows, @columns.size)
    }
  }

  var numbers = List.filled(rows.count, u64(0))
  for i, column in @columns {
    invariant every low_bit: Size {
      if @start_at(low_bit) and (old rows).are_blank_from(low_bit) {
        rows.keep_below(old rows, low_bit)
          and @are_packed(cell_numbers, renumbered, from, rows, i)
          and every later in i..@columns.size {
            every row in 0..rows.count { rows.number(@columns[later].slot, row) == 0 }
          }
      }
    }

    cell_numbers[i].widen(from, edit numbers)
    merged = renumbered[i][..]
    for row, edit number in numbers {
      invariant every done in 0..row {
        is_cell_number(numbers[done], cell_numbers, renumbered, i, from + done)
      }

      number = merged[Int(number)]
    }

    rows.put(column.slot, numbers)
  }
}

// In each of the first `count` columns, every row has the number of its candidate's cell.
pub spec fn Categories.are_packed(
  self,
  cell_numbers: [Narrow],
  renumbered: [List<u32>],
  from: Int,
  rows: Rows,
  count: Int,
) -> Bool {
  count <= @columns.size and every i in 0..count {
    every row in 0..rows.count {
      is_cell_number(rows.number(@columns[i].slot, row), cell_numbers, renumbered, i, from + row)
    }
  }
}

// It's the roster's number for the cell that a part has in a column, at a position.
pub spec fn is_cell_number(
  number: u64,
  cell_numbers: [Narrow],
  renumbered: [List<u32>],
  column: Int,
  position: Int,
) -> Bool {
  cell_numbers.get(column) is some(own)
    and renumbered.get(column) is some(merged)
    and merged.get(own.at(position)) is some(found)
    and found == number
}

// Returns the list of a label in a column, if any cell there has it.
pub fn Categories.find(self, column_name: Str, label: Str) -> ListNumber? {
  column = try @columns.first_where(each_column => each_column.name == column_name)
  names = @list_names[column.first_list..column.first_list + column.list_count]
  column.first_list + (try names.find("{column_name}={label}"))
}

// Returns the bit after the columns' slots, which start at `low_bit`.
pub fn Categories.end(self, low_bit: Size) -> Size { @columns.last()?.slot.end() else low_bit }

// The columns' slots lie one above another, from `low_bit` up.
pub spec fn Categories.start_at(self, low_bit: Int) -> Bool {
  every j, column in @columns {
    low_bit <= column.slot.low_bit and every i in 0..j {
      @columns[i].slot.low_bit + @columns[i].slot.width <= column.slot.low_bit
    }
  }
}

// Returns each row's cell number, by column.
pub fn Categories.cell_numbers(self, rows: Rows) -> List<List<u32>> {
  claim result.size == @columns.size and every i, column in @columns {
    result[i].size == rows.count
      and every row, number in result[i] { number == rows.number(column.slot, row) }
  }

  @columns.map(column => rows.small_numbers(column.slot))
}
