// A stretch of the merit order that has been checked, with all that the sweep reads already looked
// up. A candidate's *row* is their position in it.
//
// The sort is only trusted to propose an order. The sweep takes nothing but pages, and a page can't
// be made from candidates who are out of order.
import cpu/simd512
import ./keys { Decider, Keys }
import ./members { Members }
import ./records { Candidate, Rows }

// A candidate, and their code under each rule. Lists compare by their first difference, so one
// candidate beats another just when their `codes` are less.
pub data Entrant { candidate: Candidate, codes: List<u64> }

// Tied candidates are listed in the order of the input, so nobody comes before themselves.
pub fn Entrant.comes_before(self, other: Entrant) -> Bool {
  @codes < other.codes or (@codes == other.codes and @candidate < other.candidate)
}

// `deciders` has the rule that put each row below the one before. The first row's says nothing,
// since the page before may not have been sorted yet.
pub type Page {
  pub readonly number: Size,
  pub readonly candidates: List<Candidate>,
  pub readonly deciders: List<Decider>,
  pub readonly members: Members,
  pub readonly first: Entrant,
  pub readonly last: Entrant,
}

// `rows` has the candidates' records.
pub fn Page.new(
  number: Size,
  keys: Keys,
  take candidates: List<Candidate>,
  rows: Rows,
  take members: Members,
) -> Page {
  require candidates.size == rows.count, rows.count > 0

  deciders = keys.deciders(rows)
  if not is_in_order(keys, candidates, rows, deciders) { panic("a page is out of order") }
  last_row = rows.count - 1
  first = Entrant { candidate: candidates[0], codes: keys.codes(rows, 0) }
  last = Entrant { candidate: candidates[last_row], codes: keys.codes(rows, last_row) }
  Page { number, candidates, deciders, members, first, last }
}

simd fn is_in_order(keys: Keys, candidates: [Candidate], rows: Rows, deciders: [Decider]) -> Bool {
  simd512.enable()
  for rule, slot in keys.slots {
    if not rises_where_it_decides(rows.numbers(slot), deciders, u32(rule)) { return false }
  }

  rises_where_it_decides(candidates, deciders, keys.tie())
}

inline fn rises_where_it_decides<Number: Ordered + Plain>(
  numbers: [Number],
  deciders: [Decider],
  rule: Decider,
) -> Bool {
  require numbers.size == deciders.size

  var has_fallen = false
  for row in 1..numbers.size {
    has_fallen |= (deciders[row] == rule) & (numbers[row - 1] >= numbers[row])
  }

  not has_fallen
}
