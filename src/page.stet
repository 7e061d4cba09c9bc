// A stretch of the merit order that has been checked, with all that the sweep reads already looked
// up. A candidate's *row* is their position in it.
//
// The sort is only trusted to propose an order. The sweep takes nothing but pages, and a page can't
// be made from candidates who are out of order.
import cpu/simd512
import ./categories { overall }
import ./keys { Decider, Keys, is_decider }
import ./members { Members }
import ./records { Candidate, Rows }

// A candidate, and their code under each rule. Lists compare by their first difference, so one
// candidate beats another just when their `codes` are less.
pub data Entrant { candidate: Candidate, codes: List<u64> }

// Tied candidates are listed in the order of the input, so nobody comes before themselves.
pub fn Entrant.comes_before(self, other: Entrant) -> Bool {
  @codes < other.codes or (@codes == other.codes and @candidate < other.candidate)
}

// Each candidate comes before all those after them.
pub spec fn is_merit_order(candidates: [Candidate], codes: [[u64]]) -> Bool {
  candidates.size == codes.size and every j in 0..codes.size {
    every i in 0..j { is_listed_before(candidates, codes, i, j) }
  }
}

spec fn is_listed_before(candidates: [Candidate], codes: [[u64]], i: Int, j: Int) -> Bool {
  require 0 <= i < codes.size, 0 <= j < codes.size, candidates.size == codes.size

  codes[i] < codes[j] or (codes[i] == codes[j] and candidates[i] < candidates[j])
}

// `deciders` has the rule that put each row below the one before. The first row's says nothing,
// since the page before may not have been sorted yet. `members` has those who are ranked in each
// list, and if marks were applied, `before_marks` has all who belong to it.
pub type Page {
  pub readonly number: Size,
  pub readonly candidates: List<Candidate>,
  pub readonly deciders: List<Decider>,
  pub readonly members: Members,
  before_marks: Members?,
  pub readonly first: Entrant,
  pub readonly last: Entrant,
  pub readonly codes: ProofOnly<List<List<u64>>>,
}
  claim is_merit_order(@candidates, @codes)
  claim @deciders.size == @codes.size
    and every row, rule in @deciders { is_decider(rule, @codes[max(row - 1, 0)], @codes[row]) }

  claim @candidates.first() == @first.candidate and @codes.first() == @first.codes
  claim @candidates.last() == @last.candidate and @codes.last() == @last.codes
  claim every codes in @codes { codes.size == @first.codes.size }

// `rows` has the candidates' records.
pub fn Page.new(
  number: Size,
  keys: Keys,
  take candidates: List<Candidate>,
  rows: Rows,
  take members: Members,
  take before_marks: Members? = none,
) -> Page {
  require candidates.size == rows.count, rows.count > 0
  claim result.number == number and result.candidates == candidates and result.members == members
  claim every row in 0..rows.count { result.codes[row] == keys.codes_at(rows, row) }

  deciders = keys.deciders(rows)
  if not is_in_order(keys, candidates, rows, deciders) { panic("a page is out of order") }
  last_row = rows.count - 1
  first = Entrant { candidate: candidates[0], codes: keys.codes(rows, 0) }
  last = Entrant { candidate: candidates[last_row], codes: keys.codes(rows, last_row) }
  codes: ProofOnly<List<List<u64>>> =
    proof_only(range_list(0, rows.count).map(row => keys.codes_at(rows, row)))
  prove every row in 1..rows.count { is_listed_before(candidates, codes, row - 1, row) } by {
    decider_gives_the_order(deciders[row], codes[row - 1], codes[row])
  }

  proof neighbours_give_the_order(candidates, codes)
  Page { number, candidates, deciders, members, before_marks, first, last, codes }
}

// No marks were applied, so every row is ranked in all of its lists.
pub fn Page.is_everyone_ranked(self) -> Bool { @before_marks is none }

// Returns `deciders` as the overall list has them, with `unranked` for a row that isn't in it.
pub fn Page.overall_deciders(self, keys: Keys, rows: Rows, unranked: Decider) -> List<Decider> {
  if @is_everyone_ranked() { return @deciders }
  var by_row = List.filled(rows.count, unranked)
  ranked = @members.overall_rows()
  if ranked.is_empty() { return by_row }
  for at, decider in keys.deciders(rows.select(ranked)) { by_row[ranked[at]] = decider }
  by_row
}

// Adds the page's candidates to the counts of their lists, whether they're ranked there or not.
pub fn Page.count_belonging(self, edit by_list: [Size]) {
  by_list[overall] += @candidates.size
  belonging = @before_marks else @members
  for i, list in belonging.lists {
    by_list[list] += belonging.bounds[i + 1] - belonging.bounds[i]
  }
}

simd fn is_in_order(keys: Keys, candidates: [Candidate], rows: Rows, deciders: [Decider]) -> Bool {
  claim result == every row in 1..deciders.size {
    if keys.slots.get(deciders[row]) is some(slot) {
      rows.number(slot, row - 1) < rows.number(slot, row)
    } else {
      deciders[row] > keys.slots.size
        or (row < candidates.size and candidates[row - 1] < candidates[row])
    }
  }

  simd512.enable()
  for rule, slot in keys.slots {
    invariant every row in 1..deciders.size {
      if deciders[row] < rule {
        rows.number(keys.slots[deciders[row]], row - 1)
          < rows.number(keys.slots[deciders[row]], row)
      }
    }

    if not rises_where_it_decides(rows.numbers(slot), deciders, u32(rule)) { return false }
  }

  rises_where_it_decides(candidates, deciders, keys.tie())
}

inline fn rises_where_it_decides<Number: Ordered + Plain>(
  numbers: [Number],
  deciders: [Decider],
  rule: Decider,
) -> Bool {
  require numbers.size == deciders.size
  claim result == every row in 1..numbers.size {
    if deciders[row] == rule { numbers[row - 1] < numbers[row] }
  }

  var has_fallen = false
  for row in 1..numbers.size {
    has_fallen |= (deciders[row] == rule) & (numbers[row - 1] >= numbers[row])
  }

  not has_fallen
}

// One candidate's codes are less than another's just when they win on the first rule that tells the
// two apart.
pub proof fn decider_gives_the_order(rule: Int, a: [u64], b: [u64]) {
  require is_decider(rule, a, b)
  claim (a < b) == (rule < a.size and a[rule] < b[rule])
  claim (a == b) == (rule == a.size)
}

proof fn neighbours_give_the_order(candidates: [Candidate], codes: [[u64]]) {
  require candidates.size == codes.size
  require every i in 1..codes.size { is_listed_before(candidates, codes, i - 1, i) }
  claim is_merit_order(candidates, codes)
}

pub proof fn joined_in_order(
  earlier: [Candidate],
  earlier_codes: [[u64]],
  later: [Candidate],
  later_codes: [[u64]],
) {
  require is_merit_order(earlier, earlier_codes), is_merit_order(later, later_codes)
  require earlier.is_empty()
    or later.is_empty()
    or is_listed_before(
      earlier + later,
      earlier_codes + later_codes,
      earlier.size - 1,
      earlier.size,
    )
  claim is_merit_order(earlier + later, earlier_codes + later_codes)

  // So comparing the two candidates where the pages meet is enough.
  neighbours_give_the_order(earlier + later, earlier_codes + later_codes)
}
