// The one sweep that ranks the candidates in every list.
part proofs/sweep

import ./categories { ListNumber, is_rising, overall }
import ./members { Members, Row }
import ./merit { Merit }
import ./merit_list { MeritList }
import ./page { Page }
import ./records { Candidate }
import ./tally { Rank, Tally, no_rank }

// How far the sweep has come. `lists` is by list number. With no marks, the overall list is
// `everyone`, which isn't swept twice, so its place in `lists` stays empty. Callers get its ranks
// and its size in the same way in both cases.
pub type Sweep {
  pub readonly everyone: MeritList,
  lists: List<CategoryList>,
  is_everyone_ranked: Bool,
}
  claim every list in @lists { list.is_part_of(@everyone) }

pub fn Sweep.new(merit: Merit) -> Sweep {
  claim result.everyone.order.is_empty() and result.everyone.candidate_count == merit.records.count
  claim every list in result.lists { list.places.is_empty() }
  claim result.is_everyone_ranked == merit.marks.bars.is_empty()

  Sweep {
    everyone: MeritList.new(merit.sort.page_count(), merit.records.count),
    lists: List.filled(merit.categories.list_names.size, CategoryList {}),
    is_everyone_ranked: merit.marks.is_empty(),
  }
}

// A category's list so far. `places` has each member's position in the merit list.
data CategoryList {
  tally: Tally = Tally.new(),
  last: Candidate? = none,
  places: ProofOnly<List<Int>> = proof_only([]),
}

// Its members are in merit order, none twice, and their merit ranks are their standings.
spec fn CategoryList.is_part_of(self, everyone: MeritList) -> Bool {
  is_rising(@places)
    and @tally.size == @places.size
    and (every i, place in @places { everyone.tally.ranks.get(place) == @tally.standings[i] })
    and @last == @member_before(@places.size, everyone)
}

spec fn CategoryList.member_before(self, position: Int, everyone: MeritList) -> Candidate? {
  place = @places.get(position - 1) else return none
  everyone.order.get(place)
}

// What the sweep found in a page. `merit` and `overall` are by row, and `overall` has `no_rank` for
// the unqualified. `above` is the overall list's last member before the page, and `members` goes
// with the page's members.
pub data Ranks {
  above: Candidate?,
  merit: List<Rank>,
  overall: List<Rank>,
  members: List<Rank>,
  runs: List<Run>,
}

// The page's members `from..to`, who are all in one list. `above` is the member before them, and
// `tally` is the list's before they joined it.
pub data Run { list: ListNumber, from: Size, to: Size, above: Candidate?, tally: Tally }

// A run is written out whole, so it's kept short enough for the cache.
pub const max_run = 4096

// Ranks the next page.
pub simd fn Sweep.rank(edit self, page: Page) -> Ranks {
  spec members = page.members
  claim @everyone.order == old @everyone.order + page.candidates
  claim @everyone.codes == old @everyone.codes + page.codes
  claim @everyone.tally.ranks == old @everyone.tally.ranks + result.merit
  claim every row in 1..result.merit.size {
    result.merit[row] == result.merit[row - 1]
      or result.merit[row] == old @everyone.order.size + row + 1
  }

  claim if @is_everyone_ranked {
    result.above == (old @everyone.order).last() and result.overall == result.merit
  } else {
    result.above == (old @lists).get(overall)?.last
      and result.overall.size == result.merit.size
      and are_overall_ranks(result.overall, members, result.members)
  }

  // Each list gains its own members and no others, and the ranks that are returned are theirs.
  claim have_gained(
    old @lists,
    @lists,
    members,
    members.lists.size,
    old @everyone.order.size,
    result.members,
  )
  claim every run in result.runs { run.gives(members, result.merit, result.members) }

  // The runs have every member once.
  claim are_end_to_end(result.runs, members.rows.size)

  spec first_place = @everyone.order.size
  (_, above) = @size_and_last(overall)
  merit_ranks = @everyone.rank(page)

  var member_ranks = List<Rank>(), runs = List<Run>()
  member_ranks.reserve_exact(page.members.rows.size)
  for i, list in page.members.lists {
    invariant member_ranks.size == members.bounds[i] and are_end_to_end(runs, member_ranks.size)
    invariant have_gained(old @lists, @lists, members, i, first_place, member_ranks)
    invariant every each_list in @lists { each_list.is_part_of(@everyone) }
    invariant every run in runs { run.gives(members, merit_ranks, member_ranks) }

    spec (lists_before, ranks_before) = (@lists, member_ranks)
    @lists[list].add(page, i, merit_ranks, edit member_ranks, edit runs, proof_only(@everyone))
    proof one_more_gain(
      old @lists,
      lists_before,
      @lists,
      members,
      i,
      first_place,
      ranks_before,
      member_ranks,
    )
  }

  overall_ranks = if @is_everyone_ranked {
    copy merit_ranks
  } else {
    overall_by_row(page.members, member_ranks, merit_ranks.size)
  }

  Ranks { above, merit: merit_ranks, overall: overall_ranks, members: member_ranks, runs }
}

// Adds the page's members of its `i`th list. The page has just joined `everyone`.
inline fn CategoryList.add(
  edit self,
  page: Page,
  i: Size,
  merit_ranks: [Rank],
  edit ranks: List<Rank>,
  edit runs: List<Run>,
  everyone: ProofOnly<MeritList>,
) {
  spec members = page.members
  spec first_place = everyone.order.size - page.candidates.size
  proved require i < members.lists.size and ranks.size == members.bounds[i]
  proved require first_place >= 0
    and everyone.order[first_place..] == page.candidates
    and everyone.tally.ranks[first_place..] == merit_ranks
  proved require @is_part_of(everyone) and every place in @places { place < first_place }
  proved require every run in runs { run.gives(members, merit_ranks, ranks) }
  claim (old ranks).is_prefix_of(ranks)
    and has_gained(
      old self,
      self,
      members,
      members.bounds[i],
      members.bounds[i + 1],
      first_place,
      ranks,
    )
  claim ranks.size == members.bounds[i + 1] and @is_part_of(everyone)
  claim if are_end_to_end(old runs, old ranks.size) { are_end_to_end(runs, ranks.size) }
  claim every run in runs { run.gives(members, merit_ranks, ranks) }

  // A run's `above` is the member just above its first.
  claim (old runs).is_prefix_of(runs) and every run in runs[old runs.size..] {
    run.list == members.lists[i]
      and run.tally.size == old @places.size + run.from - members.bounds[i]
      and run.above == @member_before(run.tally.size, everyone)
  }

  (start, end) = (page.members.bounds[i], page.members.bounds[i + 1])
  for from in start..end by max_run {
    invariant ranks.size == min(from, end)
      and (old ranks).is_prefix_of(ranks)
      and @is_part_of(everyone)
    invariant if are_end_to_end(old runs, old ranks.size) { are_end_to_end(runs, ranks.size) }
    invariant has_gained(old self, self, members, start, min(from, end), first_place, ranks)
    invariant every run in runs { run.gives(members, merit_ranks, ranks) }
    invariant (old runs).is_prefix_of(runs) and every run in runs[old runs.size..] {
      run.list == members.lists[i]
        and run.tally.size == old @places.size + run.from - start
        and run.tally.size <= @places.size
        and run.above == @member_before(run.tally.size, everyone)
    }

    rows = page.members.rows[from..end].first_items(max_run)
    above = replace(edit @last, page.candidates[rows[rows.size - 1]])
    runs.push(Run { list: page.members.lists[i], from, to: from + rows.size, above, tally: @tally })
    @tally = admit_all(@tally, rows, merit_ranks, edit ranks)
    @places = proof_only(@places + rows.map(row => first_place + row))
  }
}

// A merit rank serves as the standing in every list.
inline fn admit_all(
  take tally: Tally,
  rows: [Row],
  merit_ranks: [Rank],
  edit ranks: List<Rank>,
) -> Tally {
  claim (old ranks).is_prefix_of(ranks) and ranks.size == old ranks.size + rows.size
  claim result.ranks == old tally.ranks + ranks[old ranks.size..]
  claim (every row in rows { row < merit_ranks.size })
    and result.standings == old tally.standings + standings_of(rows, merit_ranks)
  claim (old tally).would_give(standings_of(rows, merit_ranks), ranks[old ranks.size..])

  for done, row in rows {
    invariant (every earlier in rows[..done] { earlier < merit_ranks.size })
      and tally.standings == old tally.standings + standings_of(rows, merit_ranks)[..done]
    invariant (old tally).would_give(
      standings_of(rows, merit_ranks)[..done],
      ranks[old ranks.size..],
    )

    ranks.push(tally.admit(merit_ranks[row]))
  }

  tally
}

pub spec fn standings_of(rows: [Row], merit_ranks: [Rank]) -> [Rank] {
  rows.map(row => merit_ranks.get(row) else 0)
}

spec fn are_end_to_end(runs: [Run], end: Int) -> Bool {
  (runs.last()?.to else 0) == end
    and every i, run in runs { run.from == (runs.get(i - 1)?.to else 0) }
}

// Carrying on with the run's tally gives its members the ranks that they have in `ranks`.
pub spec fn Run.gives(self, members: Members, merit_ranks: [Rank], ranks: [Rank]) -> Bool {
  @from < @to <= ranks.size
    and @to <= members.rows.size
    and (every at in @from..@to {
      members.owners[at] == @list and members.rows[at] < merit_ranks.size
    })
    and @tally.would_give(standings_of(members.rows[@from..@to], merit_ranks), ranks[@from..@to])
}

fn overall_by_row(members: Members, member_ranks: [Rank], row_count: Size) -> List<Rank> {
  claim result.size == row_count and are_overall_ranks(result, members, member_ranks)

  var by_row = List.filled(row_count, no_rank)
  for at, row in members.overall_rows() { by_row[row] = member_ranks[at] }
  by_row
}

// Each of the overall list's members has their own rank, and nobody else has one.
spec fn are_overall_ranks(by_row: [Rank], members: Members, member_ranks: [Rank]) -> Bool {
  (every at, owner in members.owners {
    if owner == overall { by_row.get(members.rows[at]) == member_ranks.get(at) }
  }) and every row, rank in by_row { rank == no_rank or members.has(overall, row) }
}

// A candidate's rank in one list. `above` is the member just above.
pub data Placing { list: ListNumber, rank: Rank, above: Candidate? }

// Returns none if the row isn't ranked in this list.
pub inline fn Ranks.placing(self, page: Page, list: ListNumber, row: Size) -> Placing? {
  if list == categories.overall {
    if @overall[row] == no_rank { return none }
    row_above = @overall[..row].find_last_where(rank => rank != no_rank)
    above = row_above.map(earlier => page.candidates[earlier]) else @above
    return Placing { list, rank: @overall[row], above }
  }

  at = try page.members.position(list, Row(row))
  run = @runs[@runs.partition_point(each_run => each_run.to <= at)]
  above = if at == run.from { run.above } else { some(page.candidates[page.members.rows[at - 1]]) }
  Placing { list, rank: @members[at], above }
}

// The number who are ranked in a list so far.
pub fn Sweep.size_of(self, list: ListNumber) -> u32 { @size_and_last(list).0 }

inline fn Sweep.size_and_last(self, list: ListNumber) -> (u32, Candidate?) {
  if list == overall and @is_everyone_ranked {
    (@everyone.tally.size, @everyone.last?.candidate)
  } else {
    (@lists[list].tally.size, @lists[list].last)
  }
}

// In a category's list, a rank is one more than the number of its members who are ahead.
pub proof fn category_ranks_count_who_is_ahead(sweep: Sweep, number: Size, member: Size) {
  spec (list, codes) = (sweep.lists[number], sweep.everyone.codes)

  require number < sweep.lists.size, member < list.places.size

  claim list.tally.ranks[member]
    == 1 + list.places.count(place => codes[place] < codes[list.places[member]])

  prove every i in 0..list.places.size {
    (list.tally.standings[i] < list.tally.standings[member])
      == (codes[list.places[i]] < codes[list.places[member]])
  } by {
    merit_list.ranks_follow_merit(sweep.everyone, list.places[i], list.places[member])
  }
}

// The harm: a category's list never reverses two candidates, and never makes or breaks a tie.
pub proof fn categories_keep_the_merit_order(sweep: Sweep, number: Size, a: Size, b: Size) {
  spec (list, merit_ranks) = (sweep.lists[number], sweep.everyone.tally.ranks)

  require number < sweep.lists.size, a < list.places.size, b < list.places.size

  claim (a < b) == (list.places[a] < list.places[b])
  claim (list.tally.ranks[a] < list.tally.ranks[b])
    == (merit_ranks[list.places[a]] < merit_ranks[list.places[b]])
  claim (list.tally.ranks[a] == list.tally.ranks[b])
    == (merit_ranks[list.places[a]] == merit_ranks[list.places[b]])
}

// The harm: two candidates who are in two lists stand in the same order in both, and tie in both or
// neither. They're members `a` and `b` of one list, and `other_a` and `other_b` of the other.
pub proof fn two_lists_agree(
  sweep: Sweep,
  number: Size,
  a: Size,
  b: Size,
  other_number: Size,
  other_a: Size,
  other_b: Size,
) {
  spec (list, other) = (sweep.lists[number], sweep.lists[other_number])

  require number < sweep.lists.size, a < list.places.size, b < list.places.size
  require other_number < sweep.lists.size
  require other.places.get(other_a) == list.places[a], other.places.get(other_b) == list.places[b]

  claim (a < b) == (other_a < other_b)
  claim (list.tally.ranks[a] < list.tally.ranks[b])
    == (other.tally.ranks[other_a] < other.tally.ranks[other_b])
  claim (list.tally.ranks[a] == list.tally.ranks[b])
    == (other.tally.ranks[other_a] == other.tally.ranks[other_b])
}

// The list has gained the page's members `from..to`, with the ranks that they have in `ranks`.
spec fn has_gained(
  before: CategoryList,
  after: CategoryList,
  members: Members,
  from: Int,
  to: Int,
  first_place: Int,
  ranks: [Rank],
) -> Bool {
  0 <= from <= to <= ranks.size
    and to <= members.rows.size
    and after.places == before.places + members.rows[from..to].map(row => first_place + row)
    and after.tally.ranks == before.tally.ranks + ranks[from..to]
}

// The first `count` of the page's lists have gained their members, and the rest are as they were.
spec fn have_gained(
  before: [CategoryList],
  after: [CategoryList],
  members: Members,
  count: Int,
  first_place: Int,
  ranks: [Rank],
) -> Bool {
  after.size == before.size
    and 0 <= count <= members.lists.size
    and (every i, list in members.lists[..count] {
      list < after.size
        and has_gained(
          before[list],
          after[list],
          members,
          members.bounds[i],
          members.bounds[i + 1],
          first_place,
          ranks,
        )
    })
    and every list in 0..after.size {
      after[list] == before[list] or any i in 0..count { members.lists[i] == list }
    }
}
