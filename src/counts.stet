// Counts each list's candidates, and how many of them are excluded, unqualified and ranked.
import ./categories { Categories, overall }
import ./excluded { Group }
import ./output
import ./results { Results }
import ./sweep { Sweep }

pub fn table_of(results: Results) -> List<u8> {
  (merit, categories) = (results.merit, results.merit.categories)
  excluded = count_excluded(categories, results.excluded.groups)
  swept = merit.fold(
    Swept { sweep: Sweep.new(merit), belonging: List.filled(categories.list_names.size, 0) },
    (take page, _) => page,
    (edit so_far, take page) => {
      _ = so_far.sweep.rank(page)
      page.count_belonging(edit so_far.belonging)
    },
  )

  var out = "list,candidates,excluded,unqualified,ranked\n".bytes.list()
  for list, name in categories.list_names {
    (left_out, others) = (excluded[list], swept.belonging[list])
    ranked = swept.sweep.size_of(list)
    out.extend(output.quoted(name))
    out.extend(",{left_out + others},{left_out},{others - ranked},{ranked}\n")
  }

  out
}

// `belonging` counts, by list, those who aren't excluded.
type Swept { sweep: Sweep, belonging: List<Size> }

// Returns a count for each list.
fn count_excluded(categories: Categories, groups: [Group]) -> List<Size> {
  var by_list = List<Size>.filled(categories.list_names.size, 0)
  by_list[overall] = groups.sum(group => group.count())
  for i, column in categories.columns {
    column.count_belonging(edit by_list, groups, group => group.cell_numbers_in(i))
  }

  by_list
}
