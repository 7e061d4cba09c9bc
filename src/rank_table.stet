// Writes the merit list as CSV. Each core sorts a page, takes its turn at the sweep, and writes the
// page's rows while they're still in its cache.
import tasks
import ./merit { Merit, Page, Sweep }
import ./output { Snippets, number_room, put_byte, put_number }
import ./records { Candidate, Rows }
import ./results { Results }
import ./tally { Rank }

pub inline fn write<E: Copy>(results: Results, print: concurrent fn([u8]) fails E) fails E {
  print(header(results))
  reasons = results.reasons()
  labels = results.merit.categories.columns.map(
    column => Snippets.of(",", column.cells.map(cell => cell.labels), ",")
  )
  with Turns = SharedSweep { sweep: Sweep.new(results.merit) } {
    results.merit.fold(
      (),
      (take page, rows) => {
        ranks = wait_for_ranks(results.merit, page)
        page_rows(results, reasons, labels, page, rows, ranks)
      },
      (edit _, take bytes) => print(bytes),
    )
  }
}

fn header(results: Results) -> List<u8> {
  var out = "rank,id,placed_by".bytes.list()
  for column in results.merit.categories.columns {
    out.extend(concat([",", output.quoted(column.name), ",", output.quoted("{column.name}_rank")]))
  }

  out.push('\n')
  out
}

// A page's ranks. `above` is the candidate before its first, and a column's ranks are in row order.
data Ranks { above: Candidate?, overall: List<Rank>, by_column: List<List<Rank>> }

locked port Turns = SharedSweep { rank_if_next }

const page_swept = tasks.Notify.new()

type SharedSweep { sweep: Sweep }

simd fn SharedSweep.rank_if_next(edit self, merit: Merit, page: Page) -> Ranks? {
  if page.number != @sweep.pages { return none }
  above = @sweep.last
  var by_column = List.filled(page.cell_numbers.size, List<Rank>())
  for edit ranks in by_column { ranks.reserve(page.candidates.size) }
  overall = @sweep.rank(merit, page, (column, _, _, rank) => by_column[column].push(rank))
  page_swept.wake_all()
  Ranks { above, overall, by_column }
}

// Pages are started in order and each is finished, so the turn always comes.
fn wait_for_ranks(merit: Merit, page: Page) -> Ranks {
  match take tasks.uncanceled(
    forever,
    () => page_swept.wait_for_item(() => Turns.rank_if_next(merit, page)),
  ) {
    :ok(ranks) => ranks
    else => panic("only a cancel ends this wait")
  }
}

// One category column of a page.
type ColumnCells { labels: read Snippets, list_counts: [u32], cell_numbers: [u32], ranks: [Rank] }

simd fn page_rows(
  results: Results,
  reasons: Snippets,
  labels: [Snippets],
  take page: Page,
  rows: Rows,
  ranks: Ranks,
) -> List<u8> {
  ids = results.ids.cells(page.candidates, rows)
  page.deciders[0] = results.reason_below(ranks.above, page.candidates[0])
  var columns = List<ColumnCells>(), room = number_room + ids.room() + reasons.room
  for i, column in results.merit.categories.columns {
    columns.push(ColumnCells {
      labels: labels[i],
      list_counts: column.list_counts,
      cell_numbers: page.cell_numbers[i],
      ranks: ranks.by_column[i],
    })

    room += labels[i].room + number_room * column.most_lists
  }

  var out = List<u8>(), ranks_written = List<Size>.filled(columns.size, 0)
  output.add_rows(edit out, page.candidates.size, room, (row, edit buffer, start) => {
    var at = put_number(edit buffer, start, ranks.overall[row])
    at = ids.put(edit buffer, at, row)
    at = reasons.put(edit buffer, at, page.deciders[row])
    for i, column in columns {
      cell = column.cell_numbers[row]
      at = column.labels.put(edit buffer, at, cell)
      count = column.list_counts[cell]
      if count == 0 { continue }
      first = ranks_written[i]
      ranks_written[i] = first + count
      at = put_number(edit buffer, at, column.ranks[first])
      for later in first + 1..first + count {
        at = put_byte(edit buffer, at, ';')
        at = put_number(edit buffer, at, column.ranks[later])
      }
    }

    put_byte(edit buffer, at, '\n')
  })

  out
}
