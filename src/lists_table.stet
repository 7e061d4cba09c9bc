// Writes the category lists as CSV, in pages so that all cores can share the work.
import ./categories { ListNumber, overall }
import ./merit { Entry }
import ./output { Snippets, number_room, put_byte, put_number }
import ./records { Candidate }
import ./results { Results }

const page_rows = 4096

pub const lists_header = "list,rank,id,placed_by,overall_rank\n"

// The entries `from..to` of one list.
pub data Stretch { list: ListNumber, from: Size, to: Size }

// Deals the categories' lists into pages. A page may have part of a long list, or many short ones.
pub fn list_pages(lists: [List<Entry>]) -> List<List<Stretch>> {
  var pages = List<List<Stretch>>(), room = 0
  for list in overall + 1..lists.size {
    var from = 0
    while from < lists[list].size {
      if room == 0 {
        pages.push([])
        room = page_rows
      }

      to = min(from + room, lists[list].size)
      pages[pages.size - 1].push(Stretch { list, from, to })
      room -= to - from
      from = to
    }
  }

  pages
}

pub simd fn list_rows(
  results: Results,
  order: [Candidate],
  lists: [List<Entry>],
  page: [Stretch],
) -> List<u8> {
  reasons = results.reasons()
  var out = List<u8>()
  for stretch in page {
    entries = lists[stretch.list][stretch.from..stretch.to]
    above = lists[stretch.list].get(stretch.from - 1).map(entry => order[entry.place])
    candidates = entries.map(entry => order[entry.place])
    overall_ranks = entries.map(entry => lists[overall][entry.place].rank)
    rows = results.merit.records.select(candidates)
    ids = results.ids.cells(candidates, rows)
    var deciders = results.merit.keys.deciders(rows)
    deciders[0] = results.reason_below(above, candidates[0])
    name = Snippets.of("", [results.merit.categories.list_names[stretch.list]], ",")

    room = name.room + ids.room() + reasons.room + 2 * number_room
    output.add_rows(edit out, entries.size, room, (row, edit buffer, start) => {
      var at = name.put(edit buffer, start, 0)
      at = put_number(edit buffer, at, entries[row].rank)
      at = ids.put(edit buffer, at, row)
      at = reasons.put(edit buffer, at, deciders[row])
      at = put_byte(edit buffer, at, ',')
      at = put_number(edit buffer, at, overall_ranks[row])
      put_byte(edit buffer, at, '\n')
    })
  }

  out
}
