// Millions of short lists of numbers, which take a byte or two each if they're small.
import ./narrow { Narrow }
import ./records { prefetch_distance }

const block_lists = 4096

// Each full block is narrowed, and shared between copies. The lists since the last are end to end
// in `numbers`, each up to its place in `ends`. `longest` is the size of the longest list.
pub type Jagged {
  pub readonly longest: Size = 0,
  blocks: List<Frozen<Block>> = [],
  ends: List<Size> = [],
  numbers: List<u64> = [],
  pub readonly lists: ProofOnly<List<List<u64>>> = proof_only([]),
}
  claim @ends.size < block_lists and @lists.size == @blocks.size * block_lists + @ends.size
  claim (@ends.last() else 0) == @numbers.size
  claim every i in 0..@ends.size {
    list = @lists[@blocks.size * block_lists + i]
    start_of(@ends, i) + list.size == @ends[i]
      and @ends[i] <= @numbers.size
      and every k, number in list { @numbers[start_of(@ends, i) + k] == number }
  }

  claim every number, block in @blocks {
    every i in 0..block_lists { block.has(i, @lists[number * block_lists + i]) }
  }

data Block { ends: List<Size>, numbers: Narrow }

spec fn Block.has(self, i: Int, list: [u64]) -> Bool {
  start = @ends.get(i - 1) else 0
  @ends.get(i) == start + list.size and every k, number in list { @numbers.at(start + k) == number }
}

pub fn Jagged.new() -> Jagged { Jagged {} }

pub fn Jagged.count(self) -> Size { @blocks.size * block_lists + @ends.size }

pub inline fn Jagged.push(edit self, list: [u64]) {
  claim @lists == old @lists + [list]

  @longest = max(@longest, list.size)
  @lists = proof_only(@lists + [list])
  @numbers.extend(list)
  @ends.push(@numbers.size)
  if @ends.size == block_lists {
    @blocks.push(Frozen.of(Block { ends: @ends, numbers: Narrow.of(@numbers) }))
    @ends.clear()
    @numbers.clear()
  }
}

// Adds the lists of `later`, with each number replaced by the one at that position in `renumbered`.
pub fn Jagged.append(edit self, later: Jagged, renumbered: [u32]) {
  claim (old @lists).is_prefix_of(@lists) and @lists.size == old @lists.size + later.lists.size
  claim every i, own in later.lists { is_renumbered(@lists[old @lists.size + i], own, renumbered) }

  var list = List<u64>()
  for position in 0..later.count() {
    invariant (old @lists).is_prefix_of(@lists) and @lists.size == old @lists.size + position
    invariant every i in 0..position {
      is_renumbered(@lists[old @lists.size + i], later.lists[i], renumbered)
    }

    later.read(position, edit list)
    for edit number in list { number = renumbered[Int(number)] }
    @push(list)
  }
}

spec fn is_renumbered(after: [u64], before: [u64], renumbered: [u32]) -> Bool {
  after.size == before.size
    and every k, number in before { renumbered.get(number) is some(new) and new == after[k] }
}

// Replaces `list` with the one at a position.
pub inline fn Jagged.read(self, position: Size, edit list: List<u64>) {
  require position < @count()
  claim list == @lists[position]

  i = position % block_lists
  list.clear()
  block = @blocks.get(position / block_lists)
    else return list.extend(@numbers[start_of(@ends, i)..@ends[i]])
  for at in start_of(block.ends, i)..block.ends[i] { list.push(block.numbers.get(at)) }
}

inline fn start_of(ends: [Size], i: Size) -> Size {
  if i == 0 { 0 } else { ends[i - 1] }
}

// In a loop that reads the lists at scattered `positions`, asks for the memory of later ones. It
// does a group at once, so that the waits overlap.
pub inline fn Jagged.look_ahead(self, positions: [u32], done: Size) {
  if done % prefetch_distance != 0 { return }
  near = positions[min(done + prefetch_distance, positions.size)..]
  far = near[min(prefetch_distance, near.size)..]
  for position in far.first_items(prefetch_distance) {
    block = @blocks.get(position / block_lists) else continue
    block.ends.prefetch(position % block_lists)
  }

  for position in near.first_items(prefetch_distance) {
    block = @blocks.get(position / block_lists) else continue
    block.numbers.prefetch(start_of(block.ends, position % block_lists))
    block.numbers.prefetch(block.ends[position % block_lists])
  }
}

test "lists come back as they were, from full blocks and from the last" (lists: [List<u64>; 3]) {
  var jagged = Jagged.new(), found: List<u64> = [7]
  count = each(2, block_lists, block_lists + 2)
  for i in 0..count { jagged.push(lists[i % 3]) }
  expect jagged.count() == count
  for i in [0, 1, count - 2, count - 1] {
    jagged.read(i, edit found)
    expect found == lists[i % 3] and found.size <= jagged.longest
  }
}
