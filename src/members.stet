// Sorts a page's rows into the lists that they're in.
import masks
import cpu/filters
import cpu/simd512
import sorted/numbers
import ./categories { Categories, Column, ListNumber }

// A candidate's position in a page.
pub type Row = u16

// `lists` has the categories' lists that have members here, in order. The members of one are the
// `rows` from its bound up to the next, in order.
pub type Members {
  pub readonly lists: List<ListNumber> = [],
  pub readonly bounds: List<Size> = [0],
  pub readonly rows: List<Row> = [],
}

// Rows are tested for a list this many at a time.
const lanes = 32

// Up to about here, a vector scan for each of a column's lists is quicker than a sort.
const max_scanned_lists = 64

// `cell_numbers` gives each row's cell in one of the categories' columns.
pub inline fn Members.of(categories: Categories, cell_numbers: fn(Size) -> List<u32>) -> Members {
  var members = Members {}
  for i, column in categories.columns {
    cells = cell_numbers(i)
    if i == 0 { members.rows.reserve(cells.size * categories.columns.size) }
    if column.list_count <= max_scanned_lists {
      members.scan(column, cells)
    } else {
      members.sort(column, cells)
    }
  }

  members
}

simd fn Members.scan(edit self, column: Column, cell_numbers: [u32]) {
  require column.list_count <= max_scanned_lists

  simd512.enable()
  var marks = List.filled(cell_numbers.size.round_up(lanes), u16(0))
  var found = List.filled(marks.size + lanes, Row(0))

  // A row's mark has a bit for each of 16 lists.
  for first in 0..column.list_count by 16 {
    list_bits = column.list_bits[..]
    for row, cell in cell_numbers { marks[row] = u16.wrap(list_bits[cell] >> first) }
    for bit in 0..min(column.list_count - first, 16) {
      wanted = u16(1) << bit
      var count = 0, rows = [Row(0); lanes]
      for k in 0..lanes { rows[k] = Row(k) }
      for group in 0..marks.size / lanes {
        are_members = masks.bitmask_x32(k => marks[lanes * group + k] & wanted != 0)
        count = filters.append_selected_u16(rows, are_members, edit found, count)

        // It wraps only after the last group of a page that's as large as can be.
        for k in 0..lanes { rows[k] = rows[k] +% lanes }
      }

      if count == 0 { continue }
      @lists.push(column.first_list + first + bit)
      @rows.extend(found[..count])
      @bounds.push(@rows.size)
    }
  }
}

// It takes no longer for a million lists than for a hundred.
fn Members.sort(edit self, column: Column, cell_numbers: [u32]) {
  var pairs = List<u64>()
  for row, cell in cell_numbers {
    for list in column.cells[cell].lists { pairs.push((u64(list) << 16) | u64(Row(row))) }
  }

  numbers.sort_u64s(edit pairs)
  for i, pair in pairs {
    @rows.push(Row.wrap(pair))
    if i + 1 < pairs.size and pairs[i + 1] >> 16 == pair >> 16 { continue }
    @lists.push(Int(pair >> 16))
    @bounds.push(@rows.size)
  }
}

// Returns where a row is in `rows`, as a member of one of its lists.
pub fn Members.position(self, list: ListNumber, row: Row) -> Size {
  i = @lists.partition_point(other => other < list)
  @bounds[i] + @rows[@bounds[i]..@bounds[i + 1]].partition_point(other => other < row)
}
