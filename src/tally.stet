// Gives out the ranks of one list, to members who come in merit order.
//
// A member's *standing* is any number that's smaller for a better candidate, and the same for tied
// ones. The merit list counts the different keys that are better, and the other lists use merit
// ranks.

pub type Rank = u32

// Stands for a rank that a candidate doesn't hold.
pub const no_rank: Rank = 0

// `standings` and `ranks` are those of the members so far.
pub type Tally {
  pub readonly size: u32 = 0,
  pub readonly last_standing: u32 = 0,
  last_rank: Rank = 1,
  pub readonly standings: ProofOnly<List<u32>> = proof_only([]),
  pub readonly ranks: ProofOnly<List<Rank>> = proof_only([]),
}
  claim @standings.size == @size and @ranks.size == @size
  claim every standing in @standings { standing <= @last_standing }
  claim @last_rank == 1 + @standings.count(standing => standing < @last_standing)
  claim every i in 0..@size {
    if @standings[i] == @last_standing { @ranks[i] == @last_rank } else { @ranks[i] < @last_rank }
  }

  // Each member's rank is one more than the number who are ahead, whoever joins later.
  claim every i in 0..@size {
    @ranks[i] == 1 + @standings.count(standing => standing < @standings[i])
  }

  // The harm: the ranks never reverse two members, and never make or break a tie.
  claim every i in 0..@size {
    every j in 0..@size { (@ranks[i] < @ranks[j]) == (@standings[i] < @standings[j]) }
  }

pub fn Tally.new() -> Tally { Tally {} }

pub fn Tally.admit(edit self, standing: u32) -> Rank {
  require standing >= @last_standing
  claim @standings == old @standings + [standing] and @ranks == old @ranks + [result]
  claim @last_standing == standing

  // A rank is one more than the number of members who are ahead.
  claim result == 1 + (old @standings).count(earlier => earlier < standing)

  // The harm: nobody passes or catches up with a better member, and nobody falls behind an equal.
  claim every i in 0..old @size {
    if @standings[i] < standing { @ranks[i] < result } else { @ranks[i] == result }
  }

  @size += 1
  if standing > @last_standing { @last_rank = @size }
  @last_standing = standing
  @standings = proof_only(@standings + [standing])
  @ranks = proof_only(@ranks + [@last_rank])
  @last_rank
}

// These are the ranks of members who join next, with these standings.
pub spec fn Tally.would_give(self, standings: [u32], ranks: [Rank]) -> Bool {
  ranks.size == standings.size and every i, rank in ranks {
    rank == 1 + (@standings + standings[..i]).count(earlier => earlier < standings[i])
  }
}

test "tied members share a rank, and the next rank skips" {
  var tally = Tally.new()
  standings: List<u32> = [3, 3, 4, 9, 9, 9, 10]
  expect standings.map(standing => tally.admit(standing)) == [1, 1, 3, 4, 4, 4, 7]
}
