// Every category's list, as the sweep leaves it. All that a row of a list needs is kept in merit
// order, so that writing the lists never has to look a record up.
import ./categories { overall }
import ./kept_page { Entry, KeptPage, SteppedPage }
import ./keys { Decider, is_decider }
import ./page { Page }
import ./records { Candidate, Rows }
import ./results { Results }
import ./sweep { Ranks, Sweep }

// `stretches` has the lists one after another. For each page, `tags` has each row's id tag,
// `tag_bytes` apart, with room at the end to load the last as a word.
pub type Lists {
  pages: List<KeptPage>,
  tags: List<List<u8>>,
  pub readonly stretches: List<StretchAt>,
}

// One of a page's stretches.
pub data StretchAt { page: u32 = 0, index: u32 = 0, size: u16 = 0 }

pub fn Lists.sweep(results: Results) -> Lists {
  merit = results.merit
  var swept = merit.fold(
    Sweeping { sweep: Sweep.new(merit) },
    (take page, rows) => {
      tags = packed_tags(results, page, rows)
      (SteppedPage.new(merit.keys, page, rows), tags)
    },
    (edit sweeping, take found) => sweeping.add(results, found.0, take found.1),
  )

  stretches = in_list_order(swept.pages, merit.categories.list_names.size)
  Lists { pages: take swept.pages, tags: take swept.tags, stretches }
}

// The overall list is left out.
fn in_list_order(pages: [KeptPage], list_count: Size) -> List<StretchAt> {
  var next = List<Size>.filled(list_count, 0), count = 0
  for page in pages {
    for stretch in page.stretches { next[stretch.list] += Int(stretch.list != overall) }
  }

  for edit size in next { count += replace(edit size, count) }
  var ordered = List.filled(count, StretchAt {})
  for number, page in pages {
    for index, stretch in page.stretches {
      if stretch.list == overall { continue }
      ordered[next[stretch.list]] = StretchAt {
        page: u32(number),
        index: u32(index),
        size: stretch.size,
      }

      next[stretch.list] += 1
    }
  }

  ordered
}

fn packed_tags(results: Results, page: Page, rows: Rows) -> List<u8> {
  width = results.ids.tag_bytes()
  var bytes = List.filled(rows.count * width + 8, u8(0))
  for row, tag in results.ids.tags(page.candidates, rows) { bytes.store_le64(row * width, tag) }
  bytes
}

type Sweeping { sweep: Sweep, pages: List<KeptPage> = [], tags: List<List<u8>> = [] }

fn Sweeping.add(edit self, results: Results, stepped: SteppedPage, take tags: List<u8>) {
  first_place = @sweep.everyone.tally.size
  ranks = @sweep.rank(stepped.page)
  @pages.push(
    KeptPage.new(stepped, ranks, first_place, first_reasons(results, stepped.page, ranks))
  )
  @tags.push(tags)
}

// Returns why each run's first member is below the member above.
fn first_reasons(results: Results, page: Page, ranks: Ranks) -> List<Decider> {
  spec keys = results.merit.keys
  spec records = results.merit.records
  claim result.size == ranks.runs.size and every i, run in ranks.runs {
    page.members.rows.get(run.from) is some(row)
      and page.candidates.get(row) is some(first)
      and if run.above is some(above) {
        is_decider(result[i], keys.codes_of(records, above), keys.codes_of(records, first))
      } else {
        result[i] == keys.fields.size + 1
      }
  }

  var pairs = List<Candidate>()
  for done, run in ranks.runs {
    invariant pairs.size == 2 * done and every i, earlier in ranks.runs[..done] {
      page.members.rows.get(earlier.from) is some(row)
        and page.candidates.get(row) == pairs[2 * i + 1]
        and pairs[2 * i] == (earlier.above else pairs[2 * i + 1])
    }

    first = page.candidates[page.members.rows[run.from]]
    pairs.extend([run.above else first, first])
  }

  deciders = results.merit.keys.deciders(results.merit.records.select(pairs))
  List.filled_by(ranks.runs.size, i => if ranks.runs[i].above is none {
    results.top()
  } else {
    deciders[2 * i + 1]
  })
}

// Returns the entries of these stretches, and their ids' tags.
pub simd fn Lists.entries(
  self,
  results: Results,
  stretches: [StretchAt],
) -> (List<Entry>, List<u64>) {
  var entries = List<Entry>(), tags = List<u64>(), rows = List<u64>()
  count = stretches.sum(stretch => Int(stretch.size))
  entries.reserve_exact(count)
  tags.reserve_exact(count)
  width = results.ids.tag_bytes()
  mask = (u64(1) << (8 * width)) - 1
  for at in stretches {
    page_tags = @tags[at.page][..]
    @pages[at.page].add_entries(
      at.index,
      edit entries,
      edit rows,
      row => page_tags.prefetch(Int(row) * width),
    )
    for row in rows { tags.push(page_tags.load_le64(Int(row) * width) & mask) }
  }

  (entries, tags)
}
