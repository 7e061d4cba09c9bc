// The candidates in merit order, a checked page at a time.
import ./categories { Categories, CategoryColumn, overall }
import ./keys { Decider, Keys, is_decider }
import ./marks { Marks }
import ./members { Members, row_limit }
import ./page { Page }
import ./records { Candidate, Records, Rows }
import ./sort { Sort, Sorted }

pub data Merit { keys: Keys, records: Records, categories: Categories, marks: Marks, sort: Sort }

// Calls `f` on all cores with each page and its records, and passes the results to `add` in order.
pub inline fn Merit.fold<State: Owned, R: Copy + Owned, E: Copy>(
  self,
  take initial: State,
  f: concurrent fn(take Page, Rows) -> R fails E,
  add: concurrent fn(edit State, take R) fails E,
) -> State fails E {
  @sort.fold(@records, initial, (number, take sorted) => {
    Sorted { candidates, rows } = take sorted
    f(@page(number, candidates, rows), rows)
  }, add)
}

// The sweep gets the candidates' own codes, and their own lists.
pub fn Merit.page(self, number: Size, take candidates: List<Candidate>, rows: Rows) -> Page {
  proved require rows.are_of(@records, candidates)
  claim result.number == number and result.candidates == old candidates
  claim every row, candidate in result.candidates {
    candidate < @records.count and result.codes[row] == @keys.codes_of(@records, candidate)
  }

  // A list has just those who belong to it and meet its marks.
  claim every column in @categories.columns {
    every list in column.first_list..column.first_list + column.list_count {
      every row in 0..row_limit {
        result.members.has(list, row)
          == (result.candidates.get(row) is some(candidate)
            and @is_in(candidate, column, list)
            and @marks.qualifies(candidate, list))
      }
    }
  }

  claim if not @marks.bars.is_empty() {
    every row in 0..row_limit {
      result.members.has(overall, row)
        == (result.candidates.get(row) is some(candidate) and @marks.qualifies(candidate, overall))
    }
  }

  cell_numbers = @categories.cell_numbers(rows)
  belonging = Members.of(@categories, cell_numbers)
  if @marks.is_empty() { return Page.new(number, @keys, candidates, rows, belonging) }
  qualified = @marks.qualified(candidates, belonging)
  Page.new(number, @keys, candidates, rows, qualified, before_marks: belonging)
}

// The cell that a candidate's record has in a column is in this list.
spec fn Merit.is_in(self, candidate: Candidate, column: CategoryColumn, list: Int) -> Bool {
  column.cells.is_in(@records.number(column.slot, candidate), list)
}

pub fn Merit.decider(self, a: Candidate, b: Candidate) -> Decider {
  claim is_decider(result, @keys.codes_of(@records, a), @keys.codes_of(@records, b))

  @keys.deciders(@records.select([a, b]))[1]
}
