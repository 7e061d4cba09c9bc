// The candidates in merit order, and the one sweep that ranks them in every list.
import parallel
import ./categories { Categories, ListNumber, overall }
import ./keys { Digit, Keys }
import ./records { Candidate, Records }
import ./sort
import ./tally { Rank, Tally }

// A position in the merit order, from 0. Unlike a rank, it's never shared.
pub type Place = u32

pub type Merit {
  pub readonly keys: Keys,
  pub readonly records: Records,
  pub readonly categories: Categories,
  pub readonly order: List<Candidate>,
}

pub fn Merit.sort(
  take keys: Keys,
  take records: Records,
  passes: [Digit],
  take categories: Categories,
) -> Merit {
  order = sort.merit_order(records, passes)
  Merit { keys, records, categories, order }
}

// Calls `visit` for each candidate from best to worst: first with their overall rank, and then with
// their rank in each of their other lists, in order of list number.
pub inline fn Merit.sweep(self, visit: fn(Place, ListNumber, Rank)) {
  // The lookups that miss the cache are done first, on all cores. The sweep then reads in order.
  var is_below_previous = List.filled(@order.size, false)
  is_below_previous.parallel_chunks(4096, (first, edit block) => {
    rows = @records.select(@order[max(first - 1, 0)..first + block.size])
    for i, rule in @keys.deciders(rows).last_items(block.size) { block[i] = rule != @keys.tie() }
  })

  cell_numbers = @categories.columns.map(column => {
    parallel.map(@order, candidate => column.cell_numbers[candidate])
  })

  var tallies = List.filled(@categories.list_names.size, Tally.new()), standing = u32(0)
  for place in 0..@order.size {
    standing += u32(is_below_previous[place])
    visit(u32(place), overall, tallies[overall].admit(standing))
    for i, column in @categories.columns {
      for list in column.cells[cell_numbers[i][place]].lists {
        visit(u32(place), list, tallies[list].admit(standing))
      }
    }
  }
}

pub data Entry { place: Place, rank: Rank }

// Returns every list's entries from best to worst, by list number.
pub fn Merit.lists(self) -> List<List<Entry>> {
  var lists = List.filled(@categories.list_names.size, List<Entry>())
  @sweep((place, list, rank) => lists[list].push(Entry { place, rank }))
  lists
}
