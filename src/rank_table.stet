// Writes the merit list as CSV. Each core sorts a page, takes its turn at the sweep, and writes the
// page's rows while they're still in its cache.
import cores
import tasks
import ./categories { Categories, ListNumber }
import ./cell_writer { CellWriter, RowCells }
import ./excluded { Group }
import ./keys { Decider }
import ./members { Members }
import ./output { RankWriter, Snippets, number_room, put_byte }
import ./page { Page }
import ./records { Rows }
import ./results { Results }
import ./sweep { Ranks, Sweep }
import ./tally { Rank, no_rank }

pub inline fn write<E: Copy>(results: Results, print: concurrent fn([u8]) fails E) fails E {
  print(header(results))
  reasons = results.reasons()
  writer = CellWriter.new(results.merit.categories)
  with Turns = SharedSweep { sweep: Sweep.new(results.merit) } {
    results.merit.fold(
      (),
      (take page, rows) => {
        ranks = wait_for_ranks(page)
        page_rows(results, reasons, writer, page, rows, ranks)
      },
      (edit _, take bytes) => print(bytes),
    )
  }

  groups = results.excluded.groups
  cores.fold(
    List.filled_by(groups.size, number => number),
    :in_order,
    (),
    number => excluded_rows(results.merit.categories, writer, groups[number]),
    (edit _, take bytes) => print(bytes),
  )
}

fn header(results: Results) -> List<u8> {
  var out = "rank,id,placed_by".bytes.list()
  for column in results.merit.categories.columns {
    out.extend(concat([",", output.quoted(column.name), ",", output.quoted("{column.name}_rank")]))
  }

  out.push('\n')
  out
}

locked port Turns = SharedSweep { rank_if_next }

const page_swept = tasks.Notify.new()

type SharedSweep { sweep: Sweep }

fn SharedSweep.rank_if_next(edit self, page: Page) -> Ranks? {
  if page.number != @sweep.everyone.pages { return none }
  ranks = @sweep.rank(page)
  page_swept.wake_all()
  ranks
}

// Pages are started in order and each is finished, so the turn always comes.
fn wait_for_ranks(page: Page) -> Ranks {
  match take tasks.uncanceled(
    forever,
    () => page_swept.wait_for_item(() => Turns.rank_if_next(page)),
  ) {
    :ok(ranks) => ranks
    else => panic("only a cancel ends this wait")
  }
}

// Where a list's next member is among the page's, where its members end, and how its last rank was
// written.
data ListCursor { next: Size = 0, end: Size = 0, writer: RankWriter = RankWriter.new() }

// There may be far more lists than a page has rows, so only the first are looked up by position.
type Cursors { first: List<ListCursor> = [], later: Map<ListNumber, ListCursor> = Map() }

const max_first_lists = 8192

fn Cursors.new(members: Members) -> Cursors {
  var cursors = Cursors {}
  for i, list in members.lists {
    cursor = ListCursor { next: members.bounds[i], end: members.bounds[i + 1] }
    if list < max_first_lists {
      cursors.first.grow_to(list, ListCursor {})
      cursors.first.push(cursor)
    } else {
      cursors.later[list] = cursor
    }
  }

  cursors
}

// Returns what placed each row in the overall list.
fn overall_reasons(results: Results, page: Page, rows: Rows, ranks: Ranks) -> List<Decider> {
  var by_row = page.overall_deciders(results.merit.keys, rows, results.unqualified())
  if ranks.overall.find_where(rank => rank != no_rank) is some(first) {
    by_row[first] = results.reason_below(ranks.above, page.candidates[first])
  }

  by_row
}

simd fn page_rows(
  results: Results,
  reasons: Snippets,
  writer: CellWriter,
  page: Page,
  rows: Rows,
  ranks: Ranks,
) -> List<u8> {
  // Each case gets a loop of its own, so that a run with no marks never asks who is ranked.
  if page.is_everyone_ranked() {
    return ranked_rows(results, reasons, writer, page, rows, ranks, (_, _) => true)
  }

  ranked_rows(results, reasons, writer, page, rows, ranks, (cursor, row) => {
    cursor.next < cursor.end and page.members.rows[cursor.next] == row
  })
}

// `is_next` says whether a row is a category's next member.
inline fn ranked_rows(
  results: Results,
  reasons: Snippets,
  writer: CellWriter,
  page: Page,
  rows: Rows,
  ranks: Ranks,
  is_next: fn(ListCursor, Size) -> Bool,
) -> List<u8> {
  ids = results.ids.cells(results.ids.tags(page.candidates, rows))
  placed_by = overall_reasons(results, page, rows, ranks)
  var cursors = Cursors.new(page.members)
  var overall_writer = RankWriter.new()
  categories = results.merit.categories
  var cells = RowCells.new(categories.cell_numbers(rows))

  var out = List<u8>()
  room = number_room + ids.room() + reasons.room + writer.room
  output.add_rows(edit out, page.candidates.size, room, (row, edit buffer, start) => {
    var at = overall_writer.put_or_dash(edit buffer, start, ranks.overall[row])
    at = ids.put(edit buffer, at, row)
    at = reasons.put(edit buffer, at, placed_by[row])
    at = writer.put(edit buffer, at, categories, edit cells, row, (edit to, rank_at, list) => {
      cursors.put_next(edit to, rank_at, list, ranks.members, cursor => is_next(cursor, row))
    })

    put_byte(edit buffer, at, '\n')
  })

  out
}

// Writes a row's rank in one of its lists, or a dash if it isn't ranked there.
inline fn Cursors.put_next(
  edit self,
  edit buffer: [u8],
  at: Size,
  list: ListNumber,
  ranks: [Rank],
  is_ranked: fn(ListCursor) -> Bool,
) -> Size {
  edit cursor = if list < @first.size {
    @first[list]
  } else {
    @later.get(list) else return put_byte(edit buffer, at, '-')
  }

  if not is_ranked(cursor) { return put_byte(edit buffer, at, '-') }
  rank = ranks[cursor.next]
  cursor.next += 1
  cursor.writer.put(edit buffer, at, rank)
}

fn excluded_rows(categories: Categories, writer: CellWriter, group: Group) -> List<u8> {
  ids = group.ids.cells()
  reason = Snippets.of(",", ["(excluded)"], "")
  var cells = RowCells.new(List.filled_by(categories.columns.size, i => group.cell_numbers_in(i)))
  var out = List<u8>()
  room = number_room + ids.room() + reason.room + writer.room
  output.add_rows(edit out, group.count(), room, (row, edit buffer, start) => {
    var at = put_byte(edit buffer, start, '-')
    at = ids.put(edit buffer, at, row)
    at = reason.put(edit buffer, at, 0)
    at = writer.put(edit buffer, at, categories, edit cells, row, (edit to, rank_at, _) => {
      put_byte(edit to, rank_at, '-')
    })

    put_byte(edit buffer, at, '\n')
  })

  out
}
