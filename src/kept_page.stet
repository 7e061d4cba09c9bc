// What `lists` keeps of a page once it has been swept, and how it gets the sweep's ranks back.
import ./categories { ListNumber }
import ./keys { Decider, Keys }
import ./members { Row }
import ./page { Page }
import ./page_ranks { PageRanks, are_ranks_from }
import ./records { Rows }
import ./steps { Steps, gap_in, reason_in }
import ./sweep { Ranks, standings_of }
import ./tally { Rank, Tally }

// A page that's waiting for the sweep, with its members' steps.
pub type SteppedPage { pub readonly page: Page, pub readonly steps: Steps }
  claim @steps.lead_through(@page.members)

pub fn SteppedPage.new(keys: Keys, take page: Page, rows: Rows) -> SteppedPage {
  steps = Steps.of(keys, page.members, rows)
  SteppedPage { page, steps }
}

// Some members of a list in a row, all from one page. The first is at `first_row` there, and their
// steps are from `from` on. `tally` is the list's before they joined it.
pub data Stretch {
  list: ListNumber,
  from: Size,
  size: u16,
  first_row: Row,
  first_reason: Decider,
  tally: Tally,
}

// `rows` has each member's row in the page, and `ranks` has the rank that the sweep gave them.
// `overall` has each row's overall rank, unless those are the merit ranks, which take less room.
pub type KeptPage {
  pub readonly stretches: List<Stretch>,
  steps: Steps,
  merit: PageRanks,
  overall: List<Rank>?,
  rows: ProofOnly<List<Row>>,
  ranks: ProofOnly<List<Rank>>,
}
  claim every stretch in @stretches { stretch.leads_to(@steps, @rows, @merit.ranks, @ranks) }

spec fn KeptPage.overall_ranks(self) -> [Rank] {
  if @overall is some(by_row) { by_row } else { @merit.ranks }
}

// Its steps lead to its members' rows, and its tally gives them their ranks.
spec fn Stretch.leads_to(
  self,
  steps: Steps,
  rows: [Row],
  merit_ranks: [Rank],
  ranks: [Rank],
) -> Bool {
  to = @from + @size
  @size > 0
    and to <= rows.size
    and to <= ranks.size
    and @first_row == rows[@from]
    and (every at in @from..to { rows[at] < merit_ranks.size })
    and (every at in @from + 1..to {
      rows[at - 1] + gap_in(steps.at(at), steps.reason_bits) == rows[at]
    })
    and @tally.would_give(standings_of(rows[@from..to], merit_ranks), ranks[@from..to])
}

// `first_place` is the number of candidates before the page, and `first_reasons` says why each
// run's first member is below the member above.
pub fn KeptPage.new(
  stepped: SteppedPage,
  ranks: Ranks,
  first_place: Size,
  first_reasons: [Decider],
) -> KeptPage {
  spec members = stepped.page.members
  proved require are_ranks_from(first_place, ranks.merit)
  proved require every run in ranks.runs { run.gives(members, ranks.merit, ranks.members) }
  claim result.rows == members.rows and result.steps == stepped.steps
  claim result.ranks == ranks.members and result.merit.ranks == ranks.merit
  claim result.overall_ranks() == ranks.overall
  claim result.stretches.size == ranks.runs.size and every i, run in ranks.runs {
    stretch = result.stretches[i]
    stretch.list == run.list
      and stretch.from == run.from
      and stretch.from + stretch.size == run.to
      and stretch.first_reason == first_reasons[i]
  }

  stretches = List.filled_by(ranks.runs.size, i => {
    run = ranks.runs[i]
    Stretch {
      list: run.list,
      from: run.from,
      size: u16(run.to - run.from),
      first_row: stepped.page.members.rows[run.from],
      first_reason: first_reasons[i],
      tally: run.tally,
    }
  })

  KeptPage {
    stretches,
    steps: stepped.steps,
    merit: PageRanks.of(ranks.merit, first_place),
    overall: if ranks.overall == ranks.merit { none } else { ranks.overall },
    rows: proof_only(members.rows),
    ranks: proof_only(ranks.members),
  }
}

// A row of a list, but for its id. `reason` is a position in `Results.reasons`.
pub data Entry { list: ListNumber, rank: Rank, reason: Decider, overall_rank: Rank }

// Adds the entries of one of the stretches, and replaces `rows` with their rows. `on_row` is told
// of each row as soon as it's known.
pub inline fn KeptPage.add_entries(
  self,
  index: Size,
  edit entries: List<Entry>,
  edit rows: List<u64>,
  on_row: fn(Row),
) {
  claim index < @stretches.size and rows.size == @stretches[index].size
  claim (old entries).is_prefix_of(entries) and entries.size == old entries.size + rows.size
  claim @are_entries(@stretches[index], entries[old entries.size..], rows)

  // Each case gets a loop of its own, since choosing for each row makes `lists` measurably slower.
  match @overall {
    some(by_row) => @add_entries_with(index, edit entries, edit rows, on_row, by_row[..])
    none => @add_entries_with(index, edit entries, edit rows, on_row, none)
  }
}

// With no `overall_ranks`, they're the merit ranks.
inline fn KeptPage.add_entries_with(
  self,
  index: Size,
  edit entries: List<Entry>,
  edit rows: List<u64>,
  on_row: fn(Row),
  overall_ranks: [Rank]?,
) {
  proved require (overall_ranks else @merit.ranks) == @overall_ranks()

  stretch = @stretches[index]
  rows.clear()
  rows.grow_to(stretch.size, 0)
  @steps.read(stretch.from, edit rows)
  rows[0] = 0

  // The sweep's tally carries on from where it was, and so gives the same ranks again.
  spec standings = standings_of(@rows[stretch.from..stretch.from + stretch.size], @merit.ranks)
  var row = stretch.first_row, tally = stretch.tally
  for k, edit step in rows {
    invariant rows.size == stretch.size and (k > 0 or rows[0] == 0)
    invariant every later in max(k, 1)..rows.size { rows[later] == @steps.at(stretch.from + later) }
    invariant row == @rows[stretch.from + max(k - 1, 0)]
    invariant tally.standings == stretch.tally.standings + standings[..k]
    invariant (old entries).is_prefix_of(entries) and entries.size == old entries.size + k
    invariant @are_entries(stretch, entries[old entries.size..], rows[..k])

    row += u16(gap_in(step, @steps.reason_bits))
    on_row(row)
    merit_rank = @merit.at(row)
    reason = if k == 0 { stretch.first_reason } else { u32(reason_in(step, @steps.reason_bits)) }
    entries.push(Entry {
      list: stretch.list,
      rank: tally.admit(merit_rank),
      reason,
      overall_rank: if overall_ranks is some(by_row) { by_row[row] } else { merit_rank },
    })

    step = row
  }
}

// Each entry has the ranks that the sweep gave that member, and the rule that was kept for them.
spec fn KeptPage.are_entries(self, stretch: Stretch, entries: [Entry], rows: [u64]) -> Bool {
  rows.size == entries.size and every k, entry in entries {
    at = stretch.from + k
    @rows.get(at) is some(row)
      and rows[k] == row
      and entry.list == stretch.list
      and @ranks.get(at) == entry.rank
      and @overall_ranks().get(row) == entry.overall_rank
      and entry.reason
        == if k == 0 { stretch.first_reason } else { reason_in(@steps.at(at), @steps.reason_bits) }
  }
}
