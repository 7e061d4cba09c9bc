// Writes the merit list and the category lists as CSV, in pages so that all cores can share the
// work.
//
// The merit order visits the candidates at random. So a page looks up all that it needs in short
// loops, whose cache misses overlap, before it writes any row.
import ./categories { ListNumber, overall }
import ./merit { Entry }
import ./records { Candidate }
import ./results { Results }
import ./tally { Rank }

const page_rows = 4096
const needs_quotes = ascii_set(",\"\r\n")

// `ranks` has those of the candidates from `first_place` on, in the order that the sweep gave them.
pub data MeritPage { first_place: Size, ranks: List<Rank> }

pub fn merit_header(results: Results) -> List<u8> {
  var out = "rank,id,placed_by".bytes.list()
  for column in results.merit.categories.columns {
    add_cell(edit out, column.name)
    add_cell(edit out, "{column.name}_rank")
  }

  out.push('\n')
  out
}

pub fn merit_pages(results: Results) -> List<MeritPage> {
  var pages = List<MeritPage>()
  results.merit.sweep((place, list, rank) => {
    if list == overall and place % page_rows == 0 {
      pages.push(MeritPage { first_place: place, ranks: [] })
    }

    pages[pages.size - 1].ranks.push(rank)
  })

  pages
}

pub fn merit_rows(results: Results, page: MeritPage) -> List<u8> {
  order = results.merit.order
  columns = results.merit.categories.columns
  candidates = order[page.first_place..].first_items(page_rows)
  rows = results.merit.records.select(candidates)
  ids = results.ids.select(candidates, rows)
  reasons = placed_by(results, order.get(page.first_place - 1), candidates)
  cell_numbers = results.merit.categories.cell_numbers(rows)

  var out = List<u8>(), ranks = page.ranks[..]
  for row, reason in reasons {
    out.extend_number(ranks[0], 10)
    ranks = ranks[1..]
    add_cell(edit out, ids.at(row))
    add_cell(edit out, reason)
    for i, column in columns {
      cell = column.cells[cell_numbers[i][row]]
      add_cell(edit out, cell.labels)
      add_ranks(edit out, ranks[..cell.lists.size])
      ranks = ranks[cell.lists.size..]
    }

    out.push('\n')
  }

  out
}

pub const lists_header = "list,rank,id,placed_by,overall_rank\n"

// The entries `from..to` of one list.
pub data Stretch { list: ListNumber, from: Size, to: Size }

// Deals the categories' lists into pages. A page may have part of a long list, or many short ones.
pub fn list_pages(lists: [List<Entry>]) -> List<List<Stretch>> {
  var pages = List<List<Stretch>>(), room = 0
  for list in overall + 1..lists.size {
    var from = 0
    while from < lists[list].size {
      if room == 0 {
        pages.push([])
        room = page_rows
      }

      to = min(from + room, lists[list].size)
      pages[pages.size - 1].push(Stretch { list, from, to })
      room -= to - from
      from = to
    }
  }

  pages
}

pub fn list_rows(results: Results, lists: [List<Entry>], page: [Stretch]) -> List<u8> {
  order = results.merit.order
  var out = List<u8>()
  for stretch in page {
    entries = lists[stretch.list][stretch.from..stretch.to]
    above = lists[stretch.list].get(stretch.from - 1).map(entry => order[entry.place])
    candidates = entries.map(entry => order[entry.place])
    ids = results.ids.select(candidates, results.merit.records.select(candidates))
    reasons = placed_by(results, above, candidates)
    overall_ranks = entries.map(entry => lists[overall][entry.place].rank)

    for row, entry in entries {
      add_first_cell(edit out, results.merit.categories.list_names[stretch.list])
      add_ranks(edit out, [entry.rank])
      add_cell(edit out, ids.at(row))
      add_cell(edit out, reasons[row])
      add_ranks(edit out, [overall_ranks[row]])
      out.push('\n')
    }
  }

  out
}

// Names the rule that put each of a list's candidates below the one before. `above` is the
// candidate before the first, if there is one.
fn placed_by(results: Results, above: Candidate?, candidates: [Candidate]) -> List<Str> {
  from results

  keys = results.merit.keys
  with_above = if above is some(one) { [one][..] + candidates } else { candidates.list() }
  deciders = keys.deciders(results.merit.records.select(with_above)).last_items(candidates.size)
  List.filled_by(candidates.size, i => {
    if i == 0 and above is none { return "(top)" }
    if deciders[i] == keys.tie() { "(tie)" } else { results.rules[deciders[i]].column[..] }
  })
}

fn add_cell(edit out: List<u8>, cell: [u8]) {
  out.push(',')
  add_first_cell(edit out, cell)
}

fn add_first_cell(edit out: List<u8>, cell: [u8]) {
  if not cell.any(byte => needs_quotes.has(byte)) {
    out.extend(cell)
  } else {
    out.extend(concat(["\"", cell.replace("\"", "\"\""), "\""]))
  }
}

fn add_ranks(edit out: List<u8>, ranks: [Rank]) {
  out.push(',')
  for i, rank in ranks {
    if i > 0 { out.push(';') }
    out.extend_number(rank, 10)
  }
}
