// Writes the category lists as CSV, in pieces so that all cores can share the work.
import cores
import ./lists { Lists, StretchAt }
import ./output { RankWriter, Snippets, number_room, put_byte }
import ./results { Results }
import ./sweep { max_run }

// The system takes large writes faster, but they have to stay in the cache until then.
const piece_rows_wanted = 3 * max_run

pub inline fn write<E: Copy>(results: Results, print: concurrent fn([u8]) fails E) fails E {
  swept = Lists.sweep(results)
  reasons = results.reasons()
  names = Snippets.of("", results.merit.categories.list_names, ",")
  print("list,rank,id,placed_by,overall_rank\n")
  cores.fold(
    pieces(swept.stretches.map(stretch => stretch.size), piece_rows_wanted),
    :in_order,
    (),
    ((from, to)) => piece_rows(results, swept, names, reasons, swept.stretches[from..to]),
    (edit _, take bytes) => print(bytes),
  )
}

// Returns each piece's first stretch, and the one after its last. A piece may have part of a long
// list, or many short ones.
fn pieces(sizes: [u16], piece_size: Size) -> List<(Size, Size)> {
  var ranges = List<(Size, Size)>(), room = 0
  for i, size in sizes {
    if size > room {
      ranges.push((i, i))
      room = piece_size
    }

    ranges[ranges.size - 1].1 = i + 1
    room -= size
  }

  ranges
}

simd fn piece_rows(
  results: Results,
  swept: Lists,
  names: Snippets,
  reasons: Snippets,
  stretches: [StretchAt],
) -> List<u8> {
  (entries, tags) = swept.entries(results, stretches)
  ids = results.ids.cells(tags)
  var out = List<u8>(), ranks = RankWriter.new(), overall_ranks = RankWriter.new()
  room = names.room + ids.room() + reasons.room + 2 * number_room
  output.add_rows(edit out, entries.size, room, (row, edit buffer, start) => {
    entry = entries[row]
    var at = names.put(edit buffer, start, entry.list)
    at = ranks.put(edit buffer, at, entry.rank)
    at = ids.put(edit buffer, at, row)
    at = reasons.put(edit buffer, at, entry.reason)
    at = put_byte(edit buffer, at, ',')
    at = overall_ranks.put_or_dash(edit buffer, at, entry.overall_rank)
    put_byte(edit buffer, at, '\n')
  })

  out
}
