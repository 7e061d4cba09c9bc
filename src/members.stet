// Sorts a page's rows into the lists that they're in.
import masks
import cpu/filters
import cpu/simd512
import ./categories { Categories, Column, ListNumber }

// A candidate's position in a page.
pub type Row = u16

// A list's members are the `rows` from its bound up to the next, in order. The overall list has
// none here, since it has every row.
pub type Members { pub readonly bounds: List<Size>, pub readonly rows: List<Row> }

// Rows are tested for a list this many at a time.
const lanes = 32

// Up to about here, a vector scan for each of a column's lists is quicker than counting.
const max_scanned_lists = 64

// `cell_numbers` gives each row's cell in one of the categories' columns.
pub inline fn Members.of(categories: Categories, cell_numbers: fn(Size) -> List<u32>) -> Members {
  var members = Members { bounds: [0, 0], rows: [] }
  for i, column in categories.columns {
    cells = cell_numbers(i)
    if i == 0 { members.rows.reserve(cells.size * categories.columns.size) }
    if column.list_count <= max_scanned_lists {
      members.scan(column, cells)
    } else {
      members.count_and_place(column, cells)
    }
  }

  members
}

simd fn Members.scan(edit self, column: Column, cell_numbers: [u32]) {
  require column.list_count <= max_scanned_lists

  simd512.enable()
  var marks = List.filled(cell_numbers.size.round_up(lanes), u16(0))
  var found = List.filled(marks.size + lanes, Row(0))

  // A row's mark has a bit for each of 16 lists.
  for first in 0..column.list_count by 16 {
    list_bits = column.list_bits[..]
    for row, cell in cell_numbers { marks[row] = u16.wrap(list_bits[cell] >> first) }
    for bit in 0..min(column.list_count - first, 16) {
      wanted = u16(1) << bit
      var count = 0, rows = [Row(0); lanes]
      for k in 0..lanes { rows[k] = Row(k) }
      for group in 0..marks.size / lanes {
        are_members = masks.bitmask_x32(k => marks[lanes * group + k] & wanted != 0)
        count = filters.append_selected_u16(rows, are_members, edit found, count)
        for k in 0..lanes { rows[k] = rows[k] +% lanes }
      }

      @rows.extend(found[..count])
      @bounds.push(@rows.size)
    }
  }
}

fn Members.count_and_place(edit self, column: Column, cell_numbers: [u32]) {
  first: ListNumber = @bounds.size - 1
  @bounds.grow_by(column.list_count, 0)

  // Each size becomes the start of its list, and moves up to the end as the list is filled.
  edit next = @bounds[1..]
  for cell in cell_numbers {
    for list in column.cells[cell].lists { next[list] += 1 }
  }

  var end = @rows.size
  for edit size in next[first..] { end += replace(edit size, end) }
  @rows.grow_to(end, 0)
  for row, cell in cell_numbers {
    for list in column.cells[cell].lists {
      @rows[next[list]] = Row(row)
      next[list] += 1
    }
  }
}
