// Every list, as the sweep leaves it, in about a byte for each member.
import ./categories { ListNumber }
import ./merit { Merit, Page, Place, Sweep }
import ./records { Candidate }
import ./tally { Rank }

pub data Entry { place: Place, rank: Rank }

// Some members of a list in a row. `above` is the one before them, and `members_above` counts all
// those before.
//
// A member's *step* is twice the places since the member before, plus 1 if they share a rank. It's
// written 7 bits to a byte from the lowest, and each byte but its last has the top bit set.
pub type Stretch {
  pub readonly list: ListNumber,
  pub readonly above: Entry? = none,
  members_above: Size = 0,
  pub readonly steps: List<u8> = [],
}

// The most that a step takes, since a place has 32 bits.
const max_step_bytes = 5

pub const default_stretch_bytes = 4096

pub fn Stretch.entries(self) -> List<Entry> {
  var entries = List<Entry>(), last = @above else Entry { place: 0, rank: 0 }, step = 0, shift = 0
  entries.reserve_exact(@steps.size)
  for byte in @steps {
    step |= Int(byte & 127) << shift
    if byte >= 128 {
      shift += 7
      continue
    }

    rank = if step & 1 == 1 { last.rank } else { Rank(@members_above + entries.size + 1) }
    last = Entry { place: last.place + Place(step >> 1), rank }
    entries.push(last)
    (step, shift) = (0, 0)
  }

  entries
}

// A list that's being swept. Before its first member, `last` has the rank 0.
type OpenList {
  last: Entry = Entry { place: 0, rank: 0 },
  stretch: Stretch,
  full: List<Stretch> = [],
}

inline fn OpenList.add(edit self, entry: Entry, stretch_bytes: Size) {
  if @stretch.steps.size + max_step_bytes > stretch_bytes { @start_stretch(stretch_bytes) }
  var step = 2 * u64(entry.place - @last.place) + u64(entry.rank == @last.rank)
  while step >= 128 {
    @stretch.steps.push(u8(step & 127) | 128)
    step >>= 7
  }

  @stretch.steps.push(u8(step))
  @last = entry
}

simd fn OpenList.start_stretch(edit self, stretch_bytes: Size) {
  members_above = @stretch.members_above + @stretch.steps.count(byte => byte < 128)
  next = Stretch { list: @stretch.list, above: @last, members_above }
  @full.push(replace(edit @stretch, next))
  @stretch.steps.reserve_exact(stretch_bytes)
}

// The overall ranks of 64 places in a row. `untied` has a bit for each whose rank is its own, which
// is one more than the place. The others have the rank of the place before.
data RankBlock { first_rank: Rank, untied: u64 }

// Lists are long, so they're kept in blocks that never have to be moved.
const order_block_places = 1 << 16

// `stretches` has the categories' lists, in order.
pub type Lists {
  order: List<List<Candidate>> = [],
  rank_blocks: List<RankBlock> = [],
  pub readonly stretches: List<Stretch> = [],
}

pub fn Lists.sweep(merit: Merit, stretch_bytes: Size = default_stretch_bytes) -> Lists {
  require stretch_bytes >= max_step_bytes

  open =
    List.filled_by(merit.categories.list_names.size, list => OpenList { stretch: Stretch { list } })
  var swept = merit.fold(
    Sweeping { sweep: Sweep.new(merit), open, lists: Lists {} },
    (take page, _) => page,
    (edit sweeping, take page) => sweeping.add(merit, page, stretch_bytes),
  )

  for list in take swept.open {
    swept.lists.stretches.append(take list.full)
    if not list.stretch.steps.is_empty() { swept.lists.stretches.push(take list.stretch) }
  }

  take swept.lists
}

type Sweeping { sweep: Sweep, open: List<OpenList>, lists: Lists }

simd fn Sweeping.add(edit self, merit: Merit, page: Page, stretch_bytes: Size) {
  first = @sweep.places
  edit open = @open[..]
  ranks = @sweep.rank(merit, page, (_, row, list, rank) => {
    open[list].add(Entry { place: first + Place(row), rank }, stretch_bytes)
  })

  var row = 0
  while row < ranks.size {
    place = first + row
    if place % order_block_places == 0 {
      @lists.order.push([])
      @lists.order[place / order_block_places].reserve_exact(
        min(merit.records.count - place, order_block_places)
      )
    }

    if place % 64 == 0 {
      @lists.rank_blocks.push(RankBlock { first_rank: ranks[row], untied: 0 })
    }

    count = min(64 - place % 64, ranks.size - row)
    var untied = u64(0)
    for i, rank in ranks[row..row + count] { untied |= u64(rank == place + i + 1) << (i & 63) }
    @lists.rank_blocks[place / 64].untied |= untied << (place % 64)
    @lists.order[place / order_block_places].extend(page.candidates[row..row + count])
    row += count
  }
}

pub inline fn Lists.candidate_at(self, place: Place) -> Candidate {
  @order[place / order_block_places][place % order_block_places]
}

pub inline fn Lists.overall_rank(self, place: Place) -> Rank {
  block = @rank_blocks[place / 64]
  untied_so_far = block.untied <<% (63 - place % 64)
  if untied_so_far == 0 { block.first_rank } else { place - u32(untied_so_far.leading_zeros()) + 1 }
}
