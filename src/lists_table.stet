// Writes the category lists as CSV, in pages so that all cores can share the work.
import cores
import ./lists { Lists, Stretch, default_stretch_bytes }
import ./output { Snippets, number_room, put_byte, put_number }
import ./results { Results }

pub inline fn write<E: Copy>(
  results: Results,
  print: concurrent fn([u8]) fails E,
  stretch_bytes: Size = default_stretch_bytes,
) fails E {
  swept = Lists.sweep(results.merit, stretch_bytes)
  reasons = results.reasons()
  names = Snippets.of("", results.merit.categories.list_names, ",")
  print("list,rank,id,placed_by,overall_rank\n")
  cores.fold(
    pages(swept.stretches.map(stretch => stretch.steps.size), stretch_bytes),
    :in_order,
    (),
    ((from, to)) => {
      var out = List<u8>()
      for stretch in swept.stretches[from..to] {
        add_stretch(edit out, results, swept, names, reasons, stretch)
      }

      out
    },
    (edit _, take bytes) => print(bytes),
  )
}

// Returns each page's first stretch, and the one after its last. A page may have part of a long
// list, or many short ones.
fn pages(sizes: [Int], page_size: Size) -> List<(Size, Size)> {
  var ranges = List<(Size, Size)>(), room = 0
  for i, size in sizes {
    if size > room {
      ranges.push((i, i))
      room = page_size
    }

    ranges[ranges.size - 1].1 = i + 1
    room -= size
  }

  ranges
}

// A list visits the records at random. So all that its rows need is looked up first, in short loops
// whose cache misses overlap.
simd fn add_stretch(
  edit out: List<u8>,
  results: Results,
  swept: Lists,
  names: Snippets,
  reasons: Snippets,
  stretch: Stretch,
) {
  entries = stretch.entries()
  candidates = entries.map(entry => swept.candidate_at(entry.place))
  overall_ranks = entries.map(entry => swept.overall_rank(entry.place))
  rows = results.merit.records.select(candidates)
  ids = results.ids.cells(candidates, rows)
  var deciders = results.merit.keys.deciders(rows)
  deciders[0] =
    results.reason_below(stretch.above.map(entry => swept.candidate_at(entry.place)), candidates[0])

  room = names.room + ids.room() + reasons.room + 2 * number_room
  output.add_rows(edit out, entries.size, room, (row, edit buffer, start) => {
    var at = names.put(edit buffer, start, stretch.list)
    at = put_number(edit buffer, at, entries[row].rank)
    at = ids.put(edit buffer, at, row)
    at = reasons.put(edit buffer, at, deciders[row])
    at = put_byte(edit buffer, at, ',')
    at = put_number(edit buffer, at, overall_ranks[row])
    put_byte(edit buffer, at, '\n')
  })
}
