// Counts each list's candidates, and how many of them are excluded, unqualified and ranked.
import ./categories { Categories, CellReader, CategoryColumn, overall }
import ./output
import ./results { Results }
import ./sweep { Sweep }

pub fn table_of(results: Results) -> List<u8> {
  (merit, categories) = (results.merit, results.merit.categories)
  var excluded = Heads.new(categories)
  for group in results.excluded.groups {
    cell_numbers = group.cell_numbers.map(numbers => numbers.list().map(number => u32(number)))
    excluded.add(group.count(), counters_of(categories, cell_numbers))
  }

  swept = merit.fold(
    Swept { sweep: Sweep.new(merit), heads: Heads.new(categories) },
    (take page, rows) => {
      // With no marks, the sweep counts everyone who isn't excluded.
      if merit.marks.is_empty() { return (page, List<List<u32>>()) }
      (page, counters_of(categories, categories.cell_numbers(rows)))
    },
    (edit so_far, take found) => {
      _ = so_far.sweep.rank(found.0)
      so_far.heads.add(found.0.candidates.size, found.1)
    },
  )

  (excluded_counts, other_counts) = (excluded.by_list(categories), swept.heads.by_list(categories))
  var out = "list,candidates,excluded,unqualified,ranked\n".bytes.list()
  for list, name in categories.list_names {
    (left_out, ranked) = (excluded_counts[list], swept.sweep.size_of(merit, list))
    others = if merit.marks.is_empty() { Int(ranked) } else { other_counts[list] }
    out.extend(output.quoted(name))
    out.extend(",{left_out + others},{left_out},{others - ranked},{ranked}\n")
  }

  out
}

type Swept { sweep: Sweep, heads: Heads }

// A count of some candidates. Each category column has a counter for each whole cell, or if its
// cells are split, for each of its lists.
type Heads { count: Size = 0, by_column: List<List<Size>> }

fn Heads.new(categories: Categories) -> Heads {
  Heads {
    by_column: categories.columns.map(column => {
      List<Size>.filled(
        if column.cells is :whole(cells, _) { cells.size } else { column.list_count },
        0,
      )
    }),
  }
}

// Returns the counters that these cells add to, by column.
fn counters_of(categories: Categories, take cell_numbers: List<List<u32>>) -> List<List<u32>> {
  for i, column in categories.columns {
    if column.cells is :split(_, _) { cell_numbers[i] = list_counters(column, cell_numbers[i]) }
  }

  cell_numbers
}

fn list_counters(column: CategoryColumn, cell_numbers: [u32]) -> List<u32> {
  var counters = List<u32>(), cell = CellReader.new()
  for row in 0..cell_numbers.size {
    cell.read(column, cell_numbers, row)
    for list in cell.lists { counters.push(u32(list - column.first_list)) }
  }

  counters
}

fn Heads.add(edit self, count: Size, counters: [List<u32>]) {
  @count += count
  for i, in_column in counters {
    edit counts = @by_column[i]
    for counter in in_column { counts[counter] += 1 }
  }
}

fn Heads.by_list(self, categories: Categories) -> List<Size> {
  var counts = List<Size>.filled(categories.list_names.size, 0)
  counts[overall] = @count
  for i, column in categories.columns {
    for counter, count in @by_column[i] {
      match column.cells {
        :whole(cells, _) => for list in cells[counter].lists { counts[list] += count }
        :split(_, _) => counts[column.first_list + counter] = count
      }
    }
  }

  counts
}
