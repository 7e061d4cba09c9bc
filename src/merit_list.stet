// Everyone who was sorted, as far as the sweep has come. It takes pages only in merit order.
//
// A *merit rank* is a rank among all of these. It's the overall rank, unless there are marks.
import ./page { Entrant, Page, is_merit_order, joined_in_order }
import ./records { Candidate }
import ./tally { Rank, Tally }

// `order` has the candidates so far, and `codes` has each one's code under every rule.
pub type MeritList {
  pub readonly pages: Size = 0,
  pub readonly page_count: Size,
  pub readonly candidate_count: Size,
  pub readonly tally: Tally = Tally.new(),
  pub readonly last: Entrant? = none,
  pub readonly order: ProofOnly<List<Candidate>> = proof_only([]),
  pub readonly codes: ProofOnly<List<List<u64>>> = proof_only([]),
}
  // Nobody is listed below a candidate whom they beat.
  claim is_merit_order(@order, @codes)

  // With the last page, the list has as many members as there are candidates.
  claim if @pages == @page_count { @order.size == @candidate_count }

  claim are_standings_of(@tally.standings, @codes)
  claim if @last is some(last) {
    @order.last() == last.candidate
      and @codes.last() == last.codes
      and @tally.standings.last() == @tally.last_standing
  } else {
    @order.is_empty()
  }

pub fn MeritList.new(page_count: Size, candidate_count: Size) -> MeritList {
  claim result.order.is_empty() and result.pages == 0
  claim result.page_count == page_count and result.candidate_count == candidate_count

  if page_count == 0 and candidate_count > 0 { panic("the sort lost a candidate") }
  MeritList { page_count, candidate_count }
}

// Adds the next page, and returns each row's rank.
pub simd fn MeritList.rank(edit self, page: Page) -> List<Rank> {
  require page.number == @pages
  claim @pages == old @pages + 1
    and @page_count == old @page_count
    and @candidate_count == old @candidate_count
  claim @order == old @order + page.candidates and @codes == old @codes + page.codes
  claim @tally.ranks == old @tally.ranks + result

  // A row has the rank of the one before, or else one more than its place.
  claim every row in 1..result.size {
    result[row] == result[row - 1] or result[row] == old @order.size + row + 1
  }

  var tally = @tally, standing = @tally.last_standing
  if @last is some(last) {
    if not last.comes_before(page.first) { panic("two pages are out of order") }
    standing += u32(last.codes != page.first.codes)
  }

  tie = u32(page.first.codes.size)
  var ranks = List<Rank>()
  ranks.reserve_exact(page.deciders.size)
  for row, decider in page.deciders {
    invariant are_standings_of(tally.standings, @codes + page.codes[..row])

    invariant if row > 0 {
      tally.standings.last() == standing and tally.last_standing == standing
    } else {
      tally.standings == @tally.standings
        and (@last is none
          or standing == @tally.last_standing + Int(@codes.last() != page.codes[0]))
    }

    standing += u32(decider != tie)
    ranks.push(tally.admit(standing))
  }

  if @pages + 1 == @page_count and tally.size != @candidate_count {
    panic("the sort lost a candidate")
  }

  proof joined_in_order(@order, @codes, page.candidates, page.codes)
  (@pages, @tally, @last) = (@pages + 1, tally, page.last)
  @order = proof_only(@order + page.candidates)
  @codes = proof_only(@codes + page.codes)
  ranks
}

// The standing rises by one wherever the codes change.
spec fn are_standings_of(standings: [u32], codes: [[u64]]) -> Bool {
  standings.size == codes.size and every i in 1..codes.size {
    standings[i] == standings[i - 1] + Int(codes[i - 1] != codes[i])
  }
}

// A rank is one more than the number of candidates who are ahead.
pub proof fn ranks_count_who_is_ahead(list: MeritList, place: Size) {
  require place < list.order.size
  claim list.tally.ranks[place] == 1 + list.codes.count(other => other < list.codes[place])

  prove every i in 0..list.order.size {
    (list.tally.standings[i] < list.tally.standings[place]) == (list.codes[i] < list.codes[place])
  } by {
    standings_follow_codes(list, i, place)
    standings_follow_codes(list, place, i)
  }

  prove every n in 0..=list.order.size {
    list.tally.standings[..n].count(other => other < list.tally.standings[place])
      == list.codes[..n].count(other => other < list.codes[place])
  }
}

// The harm: the better of two candidates has the better rank, and equal ones have the same.
pub proof fn ranks_follow_merit(list: MeritList, a: Size, b: Size) {
  require a < list.order.size, b < list.order.size
  claim (list.tally.ranks[a] < list.tally.ranks[b]) == (list.codes[a] < list.codes[b])
  claim (list.tally.ranks[a] == list.tally.ranks[b]) == (list.codes[a] == list.codes[b])

  standings_follow_codes(list, a, b)
  standings_follow_codes(list, b, a)
}

// A finished list has every candidate once. `codes_of` has each candidate's own codes.
pub proof fn everyone_is_listed_once(list: MeritList, codes_of: [[u64]]) {
  require list.pages == list.page_count, codes_of.size == list.candidate_count
  require every place, candidate in list.order { codes_of.get(candidate) == list.codes[place] }
  claim list.order.all_distinct(candidate => candidate)
  claim every candidate in 0..list.candidate_count {
    any listed in list.order { listed == candidate }
  }

  pigeonhole_in_range(list.order, candidate => Int(candidate), 0, list.candidate_count)
}

proof fn standings_follow_codes(list: MeritList, a: Int, b: Int) {
  require 0 <= a < list.order.size, 0 <= b < list.order.size
  decreases b

  spec standings = list.tally.standings
  claim if a <= b {
    standings[a] <= standings[b]
      and (standings[a] == standings[b]) == (list.codes[a] == list.codes[b])
  }

  if a < b { standings_follow_codes(list, a, b - 1) }
}
