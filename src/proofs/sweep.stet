// Why adding to one category's list leaves the others alone.
part of sweep

proof fn one_more_gain(
  start: [CategoryList],
  before: [CategoryList],
  after: [CategoryList],
  members: Members,
  i: Int,
  first_place: Int,
  ranks_before: [Rank],
  ranks: [Rank],
) {
  spec list = members.lists[i]

  require have_gained(start, before, members, i, first_place, ranks_before),
    i < members.lists.size,
    ranks_before.is_prefix_of(ranks)
  require list < before.size,
    after.size == before.size,
    every other in 0..after.size { other == list or after[other] == before[other] }
  require has_gained(
    before[list],
    after[list],
    members,
    members.bounds[i],
    members.bounds[i + 1],
    first_place,
    ranks,
  )

  claim have_gained(start, after, members, i + 1, first_place, ranks)
}
