// Sorts a page's rows into the lists that they're in.
part proofs/members

import masks
import cpu/filters
import cpu/simd512
import sorted/numbers
import ./categories { Categories, CellReader, CategoryColumn, ListNumber, overall }

// A candidate's position in a page.
pub type Row = u16

// Every row is below this.
pub const row_limit = 65_536

// `lists` has the lists that have members here, in order. The members of one are the `rows` from
// its bound up to the next, in order. `owners` has the list for each of `rows`. The overall list is
// among them only if there are marks, since it otherwise has every row.
pub type Members {
  pub readonly lists: List<ListNumber> = [],
  pub readonly bounds: List<Size> = [0],
  pub readonly rows: List<Row> = [],
  pub readonly owners: ProofOnly<List<ListNumber>> = proof_only([]),
}
  // No list comes twice, and no row comes twice in a list.
  claim are_in_order(@owners, @rows)
  claim are_cut(@owners, @lists, @bounds) and @bounds[@lists.size] == @rows.size

pub fn Members.new() -> Members { Members {} }

pub spec fn Members.has(self, list: Int, row: Int) -> Bool {
  any at, owner in @owners { owner == list and @rows.get(at) == row }
}

// Each of the column's lists has just the rows whose cells are in it.
pub spec fn Members.has_column(self, column: CategoryColumn, cell_numbers: [u32]) -> Bool {
  every list in column.first_list..column.first_list + column.list_count {
    every row in 0..row_limit {
      @has(list, row) == is_member(column, cell_numbers, list, row)
    }
  }
}

pub spec fn is_member(column: CategoryColumn, cell_numbers: [u32], list: Int, row: Int) -> Bool {
  cell_numbers.get(row) is some(number) and column.cells.is_in(number, list)
}

// Rows are tested for a list this many at a time.
const lanes = 32

// Up to about here, a vector scan for each of a column's lists is quicker than a sort.
const max_scanned_lists = 64

// `cell_numbers` has each row's cell, by column.
pub fn Members.of(categories: Categories, cell_numbers: [List<u32>]) -> Members {
  require cell_numbers.size == categories.columns.size
  claim every i, column in categories.columns { result.has_column(column, cell_numbers[i]) }
  claim every list in result.lists { overall < list < categories.list_names.size }

  var members = Members {}
  for i, column in categories.columns {
    invariant every list in members.owners {
      i > 0
        and overall
          < list
          < categories.columns[i - 1].first_list + categories.columns[i - 1].list_count
    }

    spec before = members
    cells = cell_numbers[i]
    if i == 0 { members.rows.reserve(cells.size * categories.columns.size) }
    if column.list_count <= max_scanned_lists {
      members.scan(column, cells)
    } else {
      members.sort(column, cells)
    }

    prove every done in 0..i {
      members.has_column(categories.columns[done], cell_numbers[done])
    } by {
      earlier_columns_stay(before, members, column, categories.columns[done], cell_numbers[done])
    }
  }

  members
}

simd fn Members.scan(edit self, column: CategoryColumn, cell_numbers: [u32]) {
  require column.list_count <= max_scanned_lists, cell_numbers.size <= row_limit
  proved require every list in @owners { list < column.first_list }
  claim @adds_lists(old self, column.first_list, column.first_list + column.list_count)
  claim @has_column(column, cell_numbers)

  simd512.enable()
  list_bits = column.list_bits(cell_numbers)
  var flags = List.filled(cell_numbers.size.round_up(lanes), u16(0))
  var found = List.filled(flags.size + lanes, Row(0))

  // A row's flags have a bit for each of 16 lists.
  for first in 0..column.list_count by 16 {
    invariant every row in cell_numbers.size..flags.size { flags[row] == 0 }

    for row, bits in list_bits {
      invariant every done in 0..row { flags[done] == u16.wrap(list_bits[done] >> first) }

      flags[row] = u16.wrap(bits >> first)
    }

    for bit in 0..min(column.list_count - first, 16) {
      list = ListNumber(column.first_list + first + bit)
      count = find_flagged(flags, u16(1) << bit, edit found)

      spec before = self
      @add_list(list, found[..count])
      proof one_more_list(
        old self,
        before,
        self,
        column,
        cell_numbers,
        first + bit,
        list,
        found[..count],
      )
    }
  }
}

// Starts `found` with the rows whose flags have the `wanted` bit, and returns how many there are.
inline fn find_flagged(flags: [u16], wanted: u16, edit found: [Row]) -> Size {
  proved require flags.size % lanes == 0, flags.size <= row_limit
  claim result <= found.size and are_flagged(found[..result], flags, wanted, flags.size)

  var count = 0, rows = [Row(0); lanes]
  for k in 0..lanes { rows[k] = Row(k) }
  for group in 0..flags.size / lanes {
    invariant every k in 0..lanes { rows[k] == (lanes * group + k) % row_limit }
    invariant 0 <= count <= found.size and are_flagged(found[..count], flags, wanted, lanes * group)

    are_members = masks.bitmask_x32(k => flags[lanes * group + k] & wanted != 0)
    spec (earlier, start) = (found[..count], count)
    count = filters.append_selected_u16(rows, are_members, edit found, count)
    prove start <= count <= found.size and found[..start] == earlier
    prove every k in 0..lanes {
      has_bit(are_members, k) == is_flagged(flags, wanted, lanes * group + k)
    }

    prove every k in 0..lanes {
      if has_bit(are_members, k) {
        any at in start..count { found[at] == rows[k] }
      }
    }

    prove every at in start..count {
      any k in 0..lanes { has_bit(are_members, k) and found[at] == rows[k] }
    }

    proof one_more_group(earlier, found[..count], flags, wanted, lanes * group, rows, are_members)

    // It wraps only after the last group of a page that's as large as can be.
    for k in 0..lanes { rows[k] = rows[k] +% lanes }
  }

  count
}

// A list with no rows is left out.
pub inline fn Members.add_list(edit self, list: ListNumber, rows: [Row]) {
  proved require every earlier in @owners { earlier < list }
  claim @rows == old @rows + rows and @owners == old @owners + rows.map(_ => list)

  if rows.is_empty() { return }

  // std's vector filter keeps its lanes in order, but that isn't proved here.
  if not check_rising(rows) { panic("a list's rows are out of order") }
  @lists.push(list)
  @rows.extend(rows)
  @bounds.push(@rows.size)
  @owners = proof_only(@owners + rows.map(_ => list))
}

inline fn check_rising(rows: [Row]) -> Bool {
  claim result == are_rising(rows)

  var has_fallen = false
  for i in 1..rows.size { has_fallen |= rows[i - 1] >= rows[i] }

  not has_fallen
}

// It takes no longer for a million lists than for a hundred.
fn Members.sort(edit self, column: CategoryColumn, cell_numbers: [u32]) {
  proved require every list in @owners { list < column.first_list }
  claim @adds_lists(old self, column.first_list, column.first_list + column.list_count)
  claim @has_column(column, cell_numbers)

  pairs = sorted_pairs(column, cell_numbers)
  for i, pair in pairs {
    invariant @rows == old @rows + pairs[..i].map(each_pair => row_of(each_pair))
    invariant @owners == old @owners + pairs[..i].map(each_pair => list_of(each_pair))
    invariant are_cut(@owners, @lists, @bounds)
    invariant @bounds[@lists.size] == @rows.size
      or (0 < i < pairs.size
        and old @rows.size <= @bounds[@lists.size]
        and every at in @bounds[@lists.size]..@rows.size { @owners[at] == list_of(pairs[i]) })
    invariant i == pairs.size or every list in @lists { list < list_of(pairs[i]) }

    @rows.push(row_of(pair))
    @owners = proof_only(@owners + [list_of(pair)])
    if i + 1 < pairs.size and list_of(pairs[i + 1]) == list_of(pair) { continue }
    @lists.push(list_of(pair))
    @bounds.push(@rows.size)
  }

  prove every list in column.first_list..column.first_list + column.list_count {
    every row in 0..row_limit {
      @has(list, row) == is_member(column, cell_numbers, list, row)
    }
  } by {
    if pairs.find_where(pair => pair == list * row_limit + row) is some(i) {
      prove @owners[old @rows.size + i] == list and @rows[old @rows.size + i] == row
    }
  }
}

inline fn list_of(pair: u64) -> ListNumber { Int(pair >> 16) }

inline fn row_of(pair: u64) -> Row { Row.wrap(pair) }

// Returns a *pair* for each row in each of its lists, with the list above the row's 16 bits.
fn sorted_pairs(column: CategoryColumn, cell_numbers: [u32]) -> List<u64> {
  claim every j in 0..result.size {
    every i in 0..j { result[i] < result[j] }
  }

  claim every pair in result { is_member(column, cell_numbers, list_of(pair), row_of(pair)) }
  claim every list in column.first_list..column.first_list + column.list_count {
    every row in 0..cell_numbers.size {
      if is_member(column, cell_numbers, list, row) {
        row < row_limit and any pair in result { pair == list * row_limit + row }
      }
    }
  }

  var pairs = List<u64>(), cell = CellReader.new()
  pairs.reserve(cell_numbers.size)
  for row in 0..cell_numbers.size {
    cell.read(column, cell_numbers, row)
    lists = cell.lists[..]
    for done, list in lists {
      invariant are_pairs_of(
        pairs,
        column,
        cell_numbers,
        row,
        if done == 0 { 0 } else { lists[done - 1] + 1 },
      )

      pairs.push(u64(list) * row_limit + u64(Row(row)))
    }
  }

  numbers.sort_u64s(edit pairs)
  pairs
}

// Returns where a row is in `rows`, if it's a member of this list.
pub fn Members.position(self, list: ListNumber, row: Row) -> Size? {
  i = @lists.partition_point(other => other < list)
  if @lists.get(i) != list { return none }
  at = @bounds[i] + @rows[@bounds[i]..@bounds[i + 1]].partition_point(other => other < row)
  if at < @bounds[i + 1] and @rows[at] == row { at } else { none }
}

// The overall list's members, who are the first in `rows`.
pub fn Members.overall_rows(self) -> [Row] {
  claim result.is_prefix_of(@rows)
    and every at, owner in @owners { (owner == overall) == (at < result.size) }

  @rows[..if @lists.first() == overall { @bounds[1] } else { 0 }]
}
