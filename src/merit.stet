// The candidates in merit order, and the one sweep that ranks them in every list.
import ./categories { Categories, ListNumber, overall }
import ./keys { Decider, Keys }
import ./members { Members }
import ./page { Entrant, Page }
import ./records { Candidate, Records, Rows }
import ./sort { Sort, Sorted }
import ./tally { Rank, Tally }

pub data Merit { keys: Keys, records: Records, categories: Categories, sort: Sort }

// Calls `f` on all cores with each page and its records, and passes the results to `add` in order.
pub inline fn Merit.fold<State: Owned, R: Copy + Owned, E: Copy>(
  self,
  take initial: State,
  f: concurrent fn(take Page, Rows) -> R fails E,
  add: concurrent fn(edit State, take R) fails E,
) -> State fails E {
  @sort.fold(@records, initial, (number, take sorted) => {
    Sorted { candidates, rows } = take sorted
    members =
      Members.of(@categories, column => rows.small_numbers(@categories.columns[column].slot))
    f(Page.new(number, @keys, candidates, rows, members), rows)
  }, add)
}

pub fn Merit.decider(self, a: Candidate, b: Candidate) -> Decider {
  @keys.deciders(@records.select([a, b]))[1]
}

// How far the sweep has come. `tallies` and `last_members` are by list number.
pub type Sweep {
  pub readonly pages: Size = 0,
  page_count: Size,
  candidate_count: Size,
  last: Entrant? = none,
  standing: u32 = 0,
  tallies: List<Tally>,
  last_members: List<Candidate?>,
}

pub fn Sweep.new(merit: Merit) -> Sweep {
  (page_count, candidate_count) = (merit.sort.page_count(), merit.records.count)
  if page_count == 0 and candidate_count > 0 { panic("the sort lost a candidate") }
  list_count = merit.categories.list_names.size
  Sweep {
    page_count,
    candidate_count,
    tallies: List.filled(list_count, Tally.new()),
    last_members: List.filled(list_count, none),
  }
}

// What the sweep found in a page. `overall` is by row, `members` goes with the page's members, and
// `above` is the candidate before the first row.
pub data Ranks { above: Candidate?, overall: List<Rank>, members: List<Rank>, runs: List<Run> }

// The page's members `from..to`, who are all in one list. `above` is the member before them, and
// `tally` is the list's before they joined it.
pub data Run { list: ListNumber, from: Size, to: Size, above: Candidate?, tally: Tally }

// A run is written out whole, so it's kept short enough for the cache.
pub const max_run = 4096

// Ranks the next page.
pub simd fn Sweep.rank(edit self, page: Page) -> Ranks {
  require page.number == @pages

  var standing = @standing, everyone = @tallies[overall]
  if @last is some(last) {
    if not last.comes_before(page.first) { panic("two pages are out of order") }
    standing += u32(last.codes != page.first.codes)
  }

  tie = u32(page.first.codes.size)
  overall_ranks = page.deciders.map(decider => {
    standing += u32(decider != tie)
    everyone.admit(standing)
  })

  (@pages, @standing, @tallies[overall]) = (@pages + 1, standing, everyone)
  above = replace(edit @last, page.last)?.candidate
  if @pages == @page_count and everyone.size != @candidate_count {
    panic("the sort lost a candidate")
  }

  var members = List<Rank>(), runs = List<Run>()
  members.reserve_exact(page.members.rows.size)
  for i, list in page.members.lists {
    edit tally = @tallies[list]
    for from in page.members.bounds[i]..page.members.bounds[i + 1] by max_run {
      rows = page.members.rows[from..page.members.bounds[i + 1]].first_items(max_run)
      last = replace(edit @last_members[list], page.candidates[rows[rows.size - 1]])
      runs.push(Run { list, from, to: from + rows.size, above: last, tally })

      // An overall rank serves as the standing in the other lists.
      var running = tally
      for row in rows { members.push(running.admit(overall_ranks[row])) }
      tally = running
    }
  }

  Ranks { above, overall: overall_ranks, members, runs }
}

pub fn Sweep.size_of(self, list: ListNumber) -> u32 { @tallies[list].size }
