// A page's merit ranks, in two bits a row.
import ./members { Row }
import ./tally { Rank }

// `first_place` is the number of candidates before the page.
pub type PageRanks {
  first_place: Size,
  blocks: List<Block>,
  pub readonly ranks: ProofOnly<List<Rank>>,
}
  claim are_ranks_from(@first_place, @ranks)
  claim @blocks.size == @ranks.size.ceil_div(64) and every number, block in @blocks {
    block.first_rank == @ranks[64 * number]
      and are_untied(block.untied, @ranks, @first_place, 64 * number, 64)
  }

// The ranks of 64 rows. `untied` has a bit for each whose rank is its own, which is one more than
// its place. The others have the rank of the row before.
data Block { first_rank: Rank, untied: u64 }

pub spec fn are_ranks_from(first_place: Int, ranks: [Rank]) -> Bool {
  every row in 1..ranks.size {
    ranks[row] == ranks[row - 1] or ranks[row] == first_place + row + 1
  }
}

// `bits` has a bit for each of `count` rows from `first` on whose rank is its own.
spec fn are_untied(bits: u64, ranks: [Rank], first_place: Int, first: Int, count: Int) -> Bool {
  every i in 0..64 {
    has_bit(bits, i)
      == (i < count and ranks.get(first + i) is some(rank) and rank == first_place + first + i + 1)
  }
}

pub simd fn PageRanks.of(ranks: [Rank], first_place: Size) -> PageRanks {
  proved require are_ranks_from(first_place, ranks)
  claim result.ranks == ranks

  blocks =
    List.filled_by(ranks.size.ceil_div(64), block => Block.of(ranks, first_place, 64 * block))
  PageRanks { first_place, blocks, ranks: proof_only(ranks) }
}

inline fn Block.of(ranks: [Rank], first_place: Size, first: Size) -> Block {
  claim ranks.get(first) == result.first_rank
    and are_untied(result.untied, ranks, first_place, first, 64)

  var untied = u64(0)
  for i, rank in ranks[first..].first_items(64) {
    untied |= u64(rank == first_place + first + i + 1) << (i & 63)
  }

  Block { first_rank: ranks[first], untied }
}

pub inline fn PageRanks.at(self, row: Row) -> Rank {
  claim if row < @ranks.size { result == @ranks[row] }

  block = @blocks[row / 64]
  untied_so_far = block.untied <<% (63 - row % 64)
  proof if row < @ranks.size {
    last_set_bit(block.untied, row % 64)
    ties_run_back(self, row, min(untied_so_far.leading_zeros(), row % 64))
  }

  if untied_so_far == 0 { return block.first_rank }
  Rank(@first_place + row - untied_so_far.leading_zeros() + 1)
}

proof fn last_set_bit(bits: u64, last: Int) {
  require 0 <= last < 64

  spec gap = (bits <<% (63 - last)).leading_zeros()
  claim (bits <<% (63 - last) == 0 and gap == 64)
    or (gap <= last and has_bit(bits, last - gap)) by bits
  claim every i in 0..64 { not (last - gap < i <= last and has_bit(bits, i)) } by bits
}

proof fn ties_run_back(page: PageRanks, row: Int, count: Int) {
  require 0 <= row < page.ranks.size, 0 <= count <= row % 64
  require every i in row % 64 - count + 1..=row % 64 {
    not has_bit(page.blocks[row / 64].untied, i)
  }

  decreases count
  claim page.ranks[row] == page.ranks[row - count]

  if count > 0 {
    ties_run_back(page, row, count - 1)
    prove not has_bit(page.blocks[row / 64].untied, row % 64 - count + 1)
  }
}
