// The terms for the proofs that a page's rows go in the right lists.
part of members

spec fn are_in_order(owners: [ListNumber], rows: [Row]) -> Bool {
  owners.size == rows.size and every j in 0..rows.size {
    every i in 0..j {
      owners[i] < owners[j] or (owners[i] == owners[j] and rows[i] < rows[j])
    }
  }
}

// From each bound up to the next, there's at least one member, and they're all that list's.
spec fn are_cut(owners: [ListNumber], lists: [ListNumber], bounds: [Size]) -> Bool {
  bounds.size == lists.size + 1
    and bounds[0] == 0
    and categories.is_rising(lists)
    and categories.is_rising(bounds)
    and bounds[lists.size] <= owners.size
    and every i, list in lists {
      owners[bounds[i]] == list and every at in bounds[i]..bounds[i + 1] { owners[at] == list }
    }
}

spec fn are_rising(rows: [Row]) -> Bool {
  every j in 0..rows.size {
    every i in 0..j { rows[i] < rows[j] }
  }
}

// It has all that `before` had, and then only members of the lists `from..to`.
spec fn Members.adds_lists(self, before: Members, from: Int, to: Int) -> Bool {
  before.rows.is_prefix_of(@rows)
    and before.owners.is_prefix_of(@owners)
    and every at in before.owners.size..@owners.size { from <= @owners[at] < to }
}

proof fn earlier_columns_stay(
  before: Members,
  after: Members,
  added: CategoryColumn,
  earlier: CategoryColumn,
  cell_numbers: [u32],
) {
  require after.adds_lists(before, added.first_list, added.first_list + added.list_count)
  require earlier.first_list + earlier.list_count <= added.first_list
  require before.has_column(earlier, cell_numbers)
  claim after.has_column(earlier, cell_numbers)
}

// It has added the first `count` of a column's lists to `before`.
spec fn Members.is_scanned(
  self,
  before: Members,
  column: CategoryColumn,
  cell_numbers: [u32],
  count: Int,
) -> Bool {
  @adds_lists(before, column.first_list, column.first_list + count)
    and every list in column.first_list..column.first_list + count {
      every row in 0..row_limit {
        @has(list, row) == is_member(column, cell_numbers, list, row)
      }
    }
}

proof fn one_more_list(
  start: Members,
  before: Members,
  after: Members,
  column: CategoryColumn,
  cell_numbers: [u32],
  count: Int,
  list: ListNumber,
  rows: [Row],
) {
  require list == column.first_list + count

  require count >= 0,
    before.is_scanned(start, column, cell_numbers, count),
    every earlier in start.owners { earlier < column.first_list }
  require after.rows == before.rows + rows, after.owners == before.owners + rows.map(_ => list)
  require every row in 0..row_limit {
    is_member(column, cell_numbers, list, row) == any found in rows { found == row }
  }

  claim after.is_scanned(start, column, cell_numbers, count + 1)
}

spec fn is_flagged(flags: [u16], wanted: u16, row: Int) -> Bool {
  flags.get(row) is some(own) and own & wanted != 0
}

// `found` has just the rows below `end` that are flagged.
spec fn are_flagged(found: [Row], flags: [u16], wanted: u16, end: Int) -> Bool {
  (every row in found { row < end and is_flagged(flags, wanted, row) }) and every row in 0..end {
    if is_flagged(flags, wanted, row) {
      any other in found { other == row }
    }
  }
}

proof fn one_more_group(
  earlier: [Row],
  found: [Row],
  flags: [u16],
  wanted: u16,
  first: Int,
  rows: [Row; lanes],
  mask: u32,
) {
  require first >= 0, are_flagged(earlier, flags, wanted, first), earlier.is_prefix_of(found)
  require every k in 0..lanes {
    rows[k] == first + k and has_bit(mask, k) == is_flagged(flags, wanted, first + k)
  }

  require every k in 0..lanes {
    if has_bit(mask, k) {
      any at in earlier.size..found.size { found[at] == rows[k] }
    }
  }

  require every at in earlier.size..found.size {
    any k in 0..lanes { has_bit(mask, k) and found[at] == rows[k] }
  }

  claim are_flagged(found, flags, wanted, first + lanes)
}

// `pairs` has, once each, those of the rows before `row`, and that row's for the lists below
// `list`.
spec fn are_pairs_of(
  pairs: [u64],
  column: CategoryColumn,
  cell_numbers: [u32],
  row: Int,
  list: Int,
) -> Bool {
  pairs.all_distinct(pair => pair)
    and (every pair in pairs {
      is_member(column, cell_numbers, pair / row_limit, pair % row_limit)
        and (pair % row_limit < row or (pair % row_limit == row and pair / row_limit < list))
    })
    and every own in column.first_list..column.first_list + column.list_count {
      every done in 0..row + 1 {
        if (done < row or own < list) and is_member(column, cell_numbers, own, done) {
          done < row_limit and any pair in pairs { pair == own * row_limit + done }
        }
      }
    }
}
