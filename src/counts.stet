// Counts each list's candidates, and how many of them are excluded, unqualified and ranked.
import ./categories { Categories, overall }
import ./output
import ./results { Results }
import ./sweep { Sweep }

pub fn table_of(results: Results) -> List<u8> {
  (merit, categories) = (results.merit, results.merit.categories)
  var excluded = Heads.new(categories)
  for group in results.excluded.groups {
    excluded.add(
      group.count(),
      group.cell_numbers.map(numbers => numbers.list().map(number => u32(number))),
    )
  }

  swept = merit.fold(
    Swept { sweep: Sweep.new(merit), heads: Heads.new(categories) },
    (take page, rows) => (page, categories.cell_numbers(rows)),
    (edit so_far, take found) => {
      _ = so_far.sweep.rank(found.0)
      so_far.heads.add(found.0.candidates.size, found.1)
    },
  )

  (excluded_counts, other_counts) = (excluded.by_list(categories), swept.heads.by_list(categories))
  var out = "list,candidates,excluded,unqualified,ranked\n".bytes.list()
  for list, name in categories.list_names {
    (left_out, others, ranked) =
      (excluded_counts[list], other_counts[list], swept.sweep.size_of(merit, list))
    out.extend(output.quoted(name))
    out.extend(",{left_out + others},{left_out},{others - ranked},{ranked}\n")
  }

  out
}

type Swept { sweep: Sweep, heads: Heads }

// A count of some candidates, and of those who have each cell of each category column.
type Heads { count: Size = 0, by_cell: List<List<Size>> }

fn Heads.new(categories: Categories) -> Heads {
  Heads { by_cell: categories.columns.map(column => List<Size>.filled(column.cells.size, 0)) }
}

fn Heads.add(edit self, count: Size, cell_numbers: [List<u32>]) {
  @count += count
  for i, edit counts in @by_cell {
    for cell in cell_numbers[i] { counts[cell] += 1 }
  }
}

fn Heads.by_list(self, categories: Categories) -> List<Size> {
  var counts = List<Size>.filled(categories.list_names.size, 0)
  counts[overall] = @count
  for i, column in categories.columns {
    for number, cell in column.cells {
      for list in cell.lists { counts[list] += @by_cell[i][number] }
    }
  }

  counts
}
