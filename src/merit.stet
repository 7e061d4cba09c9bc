// The candidates in merit order, a checked page at a time.
import ./categories { Categories }
import ./keys { Decider, Keys }
import ./members { Members }
import ./page { Page }
import ./records { Candidate, Records, Rows }
import ./sort { Sort, Sorted }

pub data Merit { keys: Keys, records: Records, categories: Categories, sort: Sort }

// Calls `f` on all cores with each page and its records, and passes the results to `add` in order.
pub inline fn Merit.fold<State: Owned, R: Copy + Owned, E: Copy>(
  self,
  take initial: State,
  f: concurrent fn(take Page, Rows) -> R fails E,
  add: concurrent fn(edit State, take R) fails E,
) -> State fails E {
  @sort.fold(@records, initial, (number, take sorted) => {
    Sorted { candidates, rows } = take sorted
    members =
      Members.of(@categories, column => rows.small_numbers(@categories.columns[column].slot))
    f(Page.new(number, @keys, candidates, rows, members), rows)
  }, add)
}

pub fn Merit.decider(self, a: Candidate, b: Candidate) -> Decider {
  @keys.deciders(@records.select([a, b]))[1]
}
