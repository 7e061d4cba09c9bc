// Every category's list, as the sweep leaves it. All that a row of a list needs is kept in merit
// order, so that writing the lists never has to look a record up.
import ./categories { ListNumber }
import ./keys { Decider }
import ./members { Row }
import ./page { Page }
import ./page_ranks { PageRanks }
import ./records { Candidate, Rows }
import ./results { Results }
import ./steps { Steps }
import ./sweep { Ranks, Sweep }
import ./tally { Rank, Tally }

// `stretches` has the lists one after another.
pub type Lists { pages: List<KeptPage>, pub readonly stretches: List<StretchAt> }

// One of a page's stretches.
pub data StretchAt { page: u32 = 0, index: u32 = 0, size: u16 = 0 }

// Some members of a list in a row, all from one page. The first is at `first_row` there, and their
// steps are from `from` on. `tally` is the list's before they joined it.
data Stretch {
  list: ListNumber,
  from: Size,
  size: u16,
  first_row: Row,
  first_reason: Decider,
  tally: Tally,
}

// `tags` has each row's id tag, `tag_bytes` apart, with room at the end to load the last as a word.
type KeptPage {
  tags: List<u8>,
  steps: Steps,
  overall: PageRanks = PageRanks.of([], 0),
  stretches: List<Stretch> = [],
}

pub fn Lists.sweep(results: Results) -> Lists {
  merit = results.merit
  var swept = merit.fold(
    Sweeping { sweep: Sweep.new(merit) },
    (take page, rows) => {
      kept = KeptPage {
        tags: packed_tags(results, page, rows),
        steps: Steps.of(merit.keys, page.members, rows),
      }

      (page, kept)
    },
    (edit sweeping, take found) => sweeping.add(results, found.0, take found.1),
  )

  stretches = in_list_order(swept.pages, merit.categories.list_names.size)
  Lists { pages: take swept.pages, stretches }
}

fn in_list_order(pages: [KeptPage], list_count: Size) -> List<StretchAt> {
  var next = List<Size>.filled(list_count, 0), count = 0
  for page in pages {
    for stretch in page.stretches { next[stretch.list] += 1 }
  }

  for edit size in next { count += replace(edit size, count) }
  var ordered = List.filled(count, StretchAt {})
  for number, page in pages {
    for index, stretch in page.stretches {
      ordered[next[stretch.list]] = StretchAt {
        page: u32(number),
        index: u32(index),
        size: stretch.size,
      }

      next[stretch.list] += 1
    }
  }

  ordered
}

fn packed_tags(results: Results, page: Page, rows: Rows) -> List<u8> {
  width = results.ids.tag_bytes()
  var bytes = List.filled(rows.count * width + 8, u8(0))
  for row, tag in results.ids.tags(page.candidates, rows) { bytes.store_le64(row * width, tag) }
  bytes
}

type Sweeping { sweep: Sweep, pages: List<KeptPage> = [] }

fn Sweeping.add(edit self, results: Results, page: Page, take kept: KeptPage) {
  first_place = @sweep.everyone.tally.size
  ranks = @sweep.rank(page)
  kept.overall = PageRanks.of(ranks.overall, first_place)
  reasons = first_reasons(results, page, ranks)
  kept.stretches.reserve_exact(ranks.runs.size)
  for i, run in ranks.runs {
    kept.stretches.push(Stretch {
      list: run.list,
      from: run.from,
      size: u16(run.to - run.from),
      first_row: page.members.rows[run.from],
      first_reason: reasons[i],
      tally: run.tally,
    })
  }

  @pages.push(kept)
}

// Returns why each run's first member is below the member above.
fn first_reasons(results: Results, page: Page, ranks: Ranks) -> List<Decider> {
  var pairs = List<Candidate>()
  for run in ranks.runs {
    first = page.candidates[page.members.rows[run.from]]
    pairs.extend([run.above else first, first])
  }

  deciders = results.merit.keys.deciders(results.merit.records.select(pairs))
  List.filled_by(ranks.runs.size, i => if ranks.runs[i].above is none {
    results.top()
  } else {
    deciders[2 * i + 1]
  })
}

// A row of a list, but for its id. `reason` is a position in `Results.reasons`.
pub data Entry { list: ListNumber, rank: Rank, reason: Decider, overall_rank: Rank }

// Returns the entries of these stretches, and their ids' tags.
pub simd fn Lists.entries(
  self,
  results: Results,
  stretches: [StretchAt],
) -> (List<Entry>, List<u64>) {
  var entries = List<Entry>(), tags = List<u64>(), steps = List<u64>()
  count = stretches.sum(stretch => Int(stretch.size))
  entries.reserve_exact(count)
  tags.reserve_exact(count)
  width = results.ids.tag_bytes()
  for at in stretches {
    page = @pages[at.page]
    stretch = page.stretches[at.index]
    steps.clear()
    steps.grow_to(stretch.size, 0)
    page.steps.read(stretch.from, edit steps)
    steps[0] = stretch.first_reason
    shift = page.steps.reason_bits

    // The sweep's tally carries on from where it was, and so gives the same ranks again.
    var row = stretch.first_row, tally = stretch.tally
    for edit step in steps {
      row += u16(step >> shift)
      page.tags.prefetch(Int(row) * width)
      overall_rank = page.overall.at(row)
      reason = u32(step & ((u64(1) << shift) - 1))
      entries.push(Entry {
        list: stretch.list,
        rank: tally.admit(overall_rank),
        reason,
        overall_rank,
      })

      step = row
    }

    mask = (u64(1) << (8 * width)) - 1
    for each_row in steps { tags.push(page.tags.load_le64(Int(each_row) * width) & mask) }
  }

  (entries, tags)
}
