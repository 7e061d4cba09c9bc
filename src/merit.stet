// The candidates in merit order, and the one sweep that ranks them in every list.
import parallel
import ./categories { Categories, ListNumber, overall }
import ./keys { Digit, Keys }
import ./passes { Memory }
import ./records { Candidate, Records }
import ./sort { Sort }
import ./tally { Rank, Tally }

// A position in the merit order, from 0. Unlike a rank, it's never shared.
pub type Place = u32

const block_places = 8192

pub type Merit {
  pub readonly keys: Keys,
  pub readonly records: Records,
  pub readonly categories: Categories,
  pub readonly order: List<Candidate>,
}

pub fn Merit.sort(
  take keys: Keys,
  take records: Records,
  digits: [Digit],
  memory: Memory,
  take categories: Categories,
) -> Merit {
  order = Sort.new(records, digits, memory, sort.default_page_size).fold(
    records,
    List<Candidate>(),
    (_, take page) => take page.candidates,
    (edit all, take candidates) => all.append(candidates),
  )
  Merit { keys, records, categories, order }
}

// Calls `visit` for each candidate from best to worst: first with their overall rank, and then with
// their rank in each of their other lists, in order of list number.
pub inline fn Merit.sweep(self, visit: fn(Place, ListNumber, Rank)) {
  var tallies = List.filled(@categories.list_names.size, Tally.new()), standing = u32(0)
  for wave in 0..@order.size by 16 * block_places {
    // The lookups that miss the cache are done first, on all cores. The sweep then reads in order.
    blocks = parallel.filled_by(min(16, (@order.size - wave).ceil_div(block_places)), block => {
      first = wave + block * block_places
      rows = @records.select(@order[max(first - 1, 0)..min(first + block_places, @order.size)])
      (@keys.deciders(rows), @categories.cell_numbers(rows))
    })

    var place = u32(wave)
    for (deciders, cell_numbers) in blocks {
      for row in Int(place > 0)..deciders.size {
        standing += u32(deciders[row] != @keys.tie())
        visit(place, overall, tallies[overall].admit(standing))
        for i, column in @categories.columns {
          for list in column.cells[cell_numbers[i][row]].lists {
            visit(place, list, tallies[list].admit(standing))
          }
        }

        place += 1
      }
    }
  }
}

pub data Entry { place: Place, rank: Rank }

// Returns every list's entries from best to worst, by list number.
pub fn Merit.lists(self) -> List<List<Entry>> {
  var lists = List.filled(@categories.list_names.size, List<Entry>())
  @sweep((place, list, rank) => lists[list].push(Entry { place, rank }))
  lists
}
