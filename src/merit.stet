// The candidates in merit order, and the one sweep that ranks them in every list.
import ./categories { Categories, ListNumber, overall }
import ./keys { Decider, Keys }
import ./records { Candidate, Records, Rows }
import ./sort { Sort, Sorted }
import ./tally { Rank, Tally }

// A position in the merit order, from 0. Unlike a rank, it's never shared.
pub type Place = u32

pub data Merit { keys: Keys, records: Records, categories: Categories, sort: Sort }

// A stretch of the merit order, with all that the sweep reads already looked up. A
// candidate's *row* is their position in it.
// - `deciders` has the rule that put each below the one before. For the first it only says whether
//   they're tied, since the page before may not have been sorted yet.
// - `cell_numbers` has a list for each category column.
pub data Page {
  number: Size,
  candidates: List<Candidate>,
  deciders: List<Decider>,
  cell_numbers: List<List<u32>>,
}

// Calls `f` on all cores with each page and its records, and passes the results to `add` in order.
pub inline fn Merit.fold<State: Owned, R: Copy + Owned, E: Copy>(
  self,
  take initial: State,
  f: concurrent fn(take Page, Rows) -> R fails E,
  add: concurrent fn(edit State, take R) fails E,
) -> State fails E {
  @sort.fold(@records, initial, (number, take sorted) => {
    Sorted { above, candidates, rows } = take sorted
    var deciders = @keys.deciders(rows)
    deciders[0] = if above is some(one) { @decider(one, candidates[0]) } else { 0 }
    f(Page { number, candidates, deciders, cell_numbers: @categories.cell_numbers(rows) }, rows)
  }, add)
}

pub fn Merit.decider(self, a: Candidate, b: Candidate) -> Decider {
  @keys.deciders(@records.select([a, b]))[1]
}

// How far the sweep has come. `last` is the last candidate so far, and `tallies` is by list number.
pub type Sweep {
  pub readonly pages: Size = 0,
  pub readonly places: Place = 0,
  pub readonly last: Candidate? = none,
  standing: u32 = 0,
  tallies: List<Tally>,
}

pub fn Sweep.new(merit: Merit) -> Sweep {
  Sweep { tallies: List.filled(merit.categories.list_names.size, Tally.new()) }
}

// Ranks the next page, and returns its candidates' overall ranks. Then, a category column at a
// time, it calls `visit` with that column, and with each row's lists in it and their ranks there.
pub inline fn Sweep.rank(
  edit self,
  merit: Merit,
  page: Page,
  visit: fn(Size, Size, ListNumber, Rank),
) -> List<Rank> {
  require page.number == @pages

  tie = merit.keys.tie()
  var standing = @standing, everyone = @tallies[overall]
  ranks = page.deciders.map(decider => {
    standing += u32(decider != tie)
    everyone.admit(standing)
  })

  // An overall rank serves as the standing in the other lists.
  edit tallies = @tallies[..]
  for i, column in merit.categories.columns {
    cell_numbers = page.cell_numbers[i][..ranks.size]
    if column.only_lists is some(only_lists) {
      for row, cell in cell_numbers {
        list = only_lists[cell]
        visit(i, row, list, tallies[list].admit(ranks[row]))
      }
    } else {
      for row, cell in cell_numbers {
        for list in column.cells[cell].lists {
          visit(i, row, list, tallies[list].admit(ranks[row]))
        }
      }
    }
  }

  (@standing, @tallies[overall]) = (standing, everyone)
  (@pages, @places, @last) = (@pages + 1, @places + u32(ranks.size), page.candidates.last())
  ranks
}

pub fn Sweep.size_of(self, list: ListNumber) -> u32 { @tallies[list].size }
