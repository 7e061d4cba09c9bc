// Deals items into piles, so that each pile can be worked on by one core, inside its cache.
//
// Cores can't write to the same list, so each block of items is dealt by itself. A whole pile is
// then collected from all the blocks.

// Asking for a block's share this many blocks early hides the wait for it.
const prefetch_blocks = 6

// A pile's items are from its bound up to the next, in the order that they came.
pub type Dealt<Item> { bounds: List<u32>, items: List<Item> }

// Puts `item(i)` in the pile `pile_of(i)`, for each `i` below `count`.
pub inline fn deal<Item: Plain>(
  count: Size,
  pile_count: Size,
  pile_of: fn(Size) -> Size,
  item: fn(Size) -> Item,
) -> Dealt<Item> {
  require count > 0
  claim result.bounds.size == pile_count + 1  // These are its only counters.

  // Each size becomes the start of its pile, and moves up to the end as the pile is filled.
  var bounds = List.filled(pile_count + 1, u32(0)), start = u32(0)
  edit next = bounds[1..]
  for i in 0..count { next[pile_of(i)] += 1 }
  for edit size in next { start += replace(edit size, start) }

  var items = List.filled(count, item(0))
  for i in 0..count {
    edit at = next[pile_of(i)]
    items[at] = item(i)
    at += 1
  }

  Dealt { bounds, items }
}

// One pile needs no counting.
pub fn single<Item>(take items: List<Item>) -> Dealt<Item> {
  Dealt { bounds: [0, u32(items.size)], items }
}

pub fn sizes<Item>(blocks: [Dealt<Item>], pile_count: Size) -> List<Size> {
  var totals = List<Size>.filled(pile_count, 0)
  for block in blocks {
    for pile, edit total in totals { total += block.bounds[pile + 1] - block.bounds[pile] }
  }

  totals
}

// Returns `f(block, item)` for each of a pile's items, in the order that they came.
pub inline fn collect<Item: Plain, T>(
  blocks: [Dealt<Item>],
  pile: Size,
  f: fn(Size, Item) -> T,
) -> List<T> {
  ranges = blocks.map(block => (block.bounds[pile], block.bounds[pile + 1]))
  var collected = List<T>()
  collected.reserve_exact(ranges.sum(((from, to)) => Int(to - from)))
  for block, (from, to) in ranges {
    later = block + prefetch_blocks
    if ranges.get(later) is some((later_from, later_to)) {
      for at in later_from..later_to by 16 { blocks[later].items.prefetch(at) }
    }

    for item in blocks[block].items[from..to] { collected.push(f(block, item)) }
  }

  collected
}

test "a pile has its own items from every block, in order" (blocks: List<List<u8>>) {
  filled = blocks.filter(items => not items.is_empty())
  dealt = filled.map(items => deal(items.size, 3, i => items[i] % 3, i => items[i]))
  for pile in 0..3 {
    expect sizes(dealt, 3)[pile] == filled.flatten().count(item => item % 3 == pile)
    expect collect(dealt, pile, (_, item) => item)
      == filled.flatten().filter(item => item % 3 == pile)
  }
}
