// The candidates in merit order, and the one sweep that ranks them in every list.
import ./categories { Categories, ListNumber, overall }
import ./keys { Decider, Keys }
import ./members { Members }
import ./merit_list { MeritList }
import ./page { Page }
import ./records { Candidate, Records, Rows }
import ./sort { Sort, Sorted }
import ./tally { Rank, Tally }

pub data Merit { keys: Keys, records: Records, categories: Categories, sort: Sort }

// Calls `f` on all cores with each page and its records, and passes the results to `add` in order.
pub inline fn Merit.fold<State: Owned, R: Copy + Owned, E: Copy>(
  self,
  take initial: State,
  f: concurrent fn(take Page, Rows) -> R fails E,
  add: concurrent fn(edit State, take R) fails E,
) -> State fails E {
  @sort.fold(@records, initial, (number, take sorted) => {
    Sorted { candidates, rows } = take sorted
    members =
      Members.of(@categories, column => rows.small_numbers(@categories.columns[column].slot))
    f(Page.new(number, @keys, candidates, rows, members), rows)
  }, add)
}

pub fn Merit.decider(self, a: Candidate, b: Candidate) -> Decider {
  @keys.deciders(@records.select([a, b]))[1]
}

// How far the sweep has come. `tallies` and `last_members` are by list number, and the first of
// each is unused.
pub type Sweep {
  pub readonly everyone: MeritList,
  tallies: List<Tally>,
  last_members: List<Candidate?>,
}

pub fn Sweep.new(merit: Merit) -> Sweep {
  list_count = merit.categories.list_names.size
  Sweep {
    everyone: MeritList.new(merit.sort.page_count(), merit.records.count),
    tallies: List.filled(list_count, Tally.new()),
    last_members: List.filled(list_count, none),
  }
}

// What the sweep found in a page. `overall` is by row, `members` goes with the page's members, and
// `above` is the candidate before the first row.
pub data Ranks { above: Candidate?, overall: List<Rank>, members: List<Rank>, runs: List<Run> }

// The page's members `from..to`, who are all in one list. `above` is the member before them, and
// `tally` is the list's before they joined it.
pub data Run { list: ListNumber, from: Size, to: Size, above: Candidate?, tally: Tally }

// A run is written out whole, so it's kept short enough for the cache.
pub const max_run = 4096

// Ranks the next page.
pub simd fn Sweep.rank(edit self, page: Page) -> Ranks {
  above = @everyone.last?.candidate
  overall_ranks = @everyone.rank(page)

  var members = List<Rank>(), runs = List<Run>()
  members.reserve_exact(page.members.rows.size)
  for i, list in page.members.lists {
    edit tally = @tallies[list]
    for from in page.members.bounds[i]..page.members.bounds[i + 1] by max_run {
      rows = page.members.rows[from..page.members.bounds[i + 1]].first_items(max_run)
      last = replace(edit @last_members[list], page.candidates[rows[rows.size - 1]])
      runs.push(Run { list, from, to: from + rows.size, above: last, tally })

      // An overall rank serves as the standing in the other lists.
      var running = tally
      for row in rows { members.push(running.admit(overall_ranks[row])) }
      tally = running
    }
  }

  Ranks { above, overall: overall_ranks, members, runs }
}

pub fn Sweep.size_of(self, list: ListNumber) -> u32 {
  if list == overall { @everyone.tally.size } else { @tallies[list].size }
}
