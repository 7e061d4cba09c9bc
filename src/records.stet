// Every candidate's record: a few 64-bit words, least significant first, with numbers packed side
// by side in them. A record never moves, and looking one up at random misses the cache just once.
part proofs/records

import parallel
import cpu/simd512
import ./field { Width }

// A candidate's position in the input, from 0.
pub type Candidate = u32

// Where a number is in a record. It may straddle two words.
pub data Slot { low_bit: Size, width: Width }

pub fn Slot.end(self) -> Size { @low_bit + @width }

inline fn Slot.mask(self) -> u64 { (u64(1) << @width) - 1 }

// Returns the bits that a slot has in one of a record's words.
pub fn Slot.bits_in(self, word: Int) -> u64 {
  shift = @low_bit % 64
  if word == @low_bit / 64 { return @mask() <<% shift }
  if word == @low_bit / 64 + 1 and shift + @width > 64 { @mask() >> (64 - shift) } else { 0 }
}

// The number in a slot, given the word where it starts and the next.
pub spec fn Slot.read(self, low: u64, high: u64) -> u64 {
  opaque

  bits_at(low, high, @low_bit % 64, @width)
}

pub spec fn Slot.number_in(self, record: [u64]) -> u64 {
  @read(record.get(@low_bit / 64) else 0, record.get(@low_bit / 64 + 1) else 0)
}

spec fn bits_at(low: u64, high: u64, shift: Shift, width: Width) -> u64 {
  mask = (u64(1) <<% width) -% 1
  if shift + width <= 64 { return (low >> shift) & mask }
  ((low >> shift) | (high <<% (64 - shift))) & mask
}

type Shift = Int where 0 <= it < 64

pub spec fn Slot.is_apart_from(self, other: Slot) -> Bool {
  @low_bit + @width <= other.low_bit or other.low_bit + other.width <= @low_bit
}

pub const block_candidates = 1 << 16

// In a loop over scattered candidates, how far ahead to ask for their memory.
pub const prefetch_distance = 24

// This many records stay in the cache while each slot in turn is filled.
const packed_at_once = 2048

// What these blocks were made from is freed before the next are made, so they can have its memory.
const blocks_at_once = 16

pub type Records {
  pub readonly count: Size,
  words_each: Size where it > 0,
  blocks: List<List<u64>>,
}
  claim every number, block in @blocks {
    block.size == min(@count - number * block_candidates, block_candidates) * @words_each
  }

// Makes records of `bits` bits from batches that have `sizes` candidates. `fill` is given a batch,
// a position in it, and empty rows for the candidates from there on.
//
// `is_right` is only for proofs. It says what `fill` makes true of the record for a position.
pub inline fn Records.pack<Batch: Owned>(
  take batches: List<Batch>,
  sizes: [Size],
  bits: Size,
  fill: pure fn(Batch, Size, edit Rows),
  is_right: pure fn(Batch, Size, ProofOnly<List<u64>>) -> ProofOnly<Bool> = anything,
) -> Records {
  require batches.size == sizes.size
  claim result.count == sizes.sum()
  claim every batch, size in sizes {
    every i in 0..size {
      is_right((old batches)[batch], i, result.record(sizes[..batch].sum() + i))
    }
  }

  words_each = max(bits.ceil_div(64), 1)
  var starts: List<Size> = [0]
  for done, size in sizes {
    invariant starts.size == done + 1
      and every batch, start in starts { start == sizes[..batch].sum() }
    invariant is_sorted(starts)

    starts.push(starts[starts.size - 1] + size)
  }

  count = starts[sizes.size]
  spec (all, all_starts) = (batches, starts)
  spec var freed = 0

  var blocks = List<List<u64>>(), left = batches
  while blocks.size * block_candidates < count {
    invariant 0 <= freed <= sizes.size and left == all[freed..] and starts == all_starts[freed..]
    invariant starts[0] <= blocks.size * block_candidates
    invariant every block, words in blocks {
      is_block(words, all, all_starts, block * block_candidates, count, words_each, is_right)
    }

    done = blocks.size * block_candidates
    used_up = starts.partition_point(start => start <= done) - 1
    left.remove_range(0, used_up)
    starts.remove_range(0, used_up)
    spec freed += used_up

    wave = min((count - done).ceil_div(block_candidates), blocks_at_once)
    made = parallel.filled_by(wave, block => {
      pack_block(left, starts, done + block * block_candidates, count, words_each, fill, is_right)
    })

    prove every block, words in made {
      is_block(words, all, all_starts, done + block * block_candidates, count, words_each, is_right)
    } by {
      freed_batches_are_behind(
        words,
        all,
        all_starts,
        freed,
        done + block * block_candidates,
        count,
        words_each,
        is_right,
      )
    }

    blocks.append(made)
  }

  Records { count, words_each, blocks }
}

pub fn anything<Batch>(
  _batch: Batch,
  _position: Size,
  _record: ProofOnly<List<u64>>,
) -> ProofOnly<Bool> {
  proof_only(true)
}

// Makes the records of one block, from candidate `first` on. `starts` has each batch's first.
inline fn pack_block<Batch>(
  batches: [Batch],
  starts: [Size],
  first: Size,
  count: Size,
  words_each: Size,
  fill: pure fn(Batch, Size, edit Rows),
  is_right: pure fn(Batch, Size, ProofOnly<List<u64>>) -> ProofOnly<Bool>,
) -> List<u64> {
  proved require is_sorted(starts),
    starts.size == batches.size + 1,
    starts[0] <= first <= count,
    starts[batches.size] == count,
    words_each > 0
  claim is_block(result, batches, starts, first, count, words_each, is_right)

  end = min(first + block_candidates, count)
  var words = List<u64>(), at = first
  words.reserve_exact((end - first) * words_each)
  while at < end {
    invariant first <= at <= end
      and is_block(words, batches, starts, first, at, words_each, is_right)

    batch = starts.partition_point(start => start <= at) - 1
    size = min(min(end, starts[batch + 1]) - at, packed_at_once)
    var rows = Rows.blank(size, words_each)
    fill(batches[batch], at - starts[batch], edit rows)
    if rows.count != size or rows.words.size != words_each { panic("rows keep their size") }
    prove every row in 0..size {
      is_right(batches[batch], at - starts[batch] + row, rows.record(row))
    }

    spec before = words
    rows.append_to(edit words)
    prove every earlier in 0..at - first {
      record_in(words, words_each, earlier) == record_in(before, words_each, earlier)
    }

    prove every candidate in at..at + size {
      record_in(words, words_each, candidate - first) == rows.record(candidate - at)
    }

    at += size
  }

  words
}

fn Rows.blank(count: Size, words_each: Size) -> Rows {
  claim result.count == count and result.words.size == words_each
  claim result.are_blank_from(0)

  Rows { count, words: List.filled_by(words_each, _ => List.filled(count, u64(0))) }
}

pub spec fn Records.record(self, candidate: Int) -> [u64] {
  block = @blocks.get(candidate / block_candidates) else return []
  record_in(block, @words_each, candidate % block_candidates)
}

// One of a candidate's words. Those past the end of a record count as 0.
pub spec fn Records.word_at(self, word: Int, candidate: Int) -> u64 {
  if not (0 <= word < @words_each) { return 0 }
  block = @blocks.get(candidate / block_candidates) else return 0
  block.get(candidate % block_candidates * @words_each + word) else 0
}

pub spec fn Records.number(self, slot: Slot, candidate: Int) -> u64 {
  slot.read(@word_at(slot.low_bit / 64, candidate), @word_at(slot.low_bit / 64 + 1, candidate))
}

pub fn Records.block_count(self) -> Size { @blocks.size }

// Returns a block's first candidate, and the one after its last.
pub fn Records.block_range(self, block: Size) -> (Size, Size) {
  (block * block_candidates, min((block + 1) * block_candidates, @count))
}

// Returns `f` of the number that each of a block's records has in a slot.
pub inline fn Records.map_block<T>(self, block: Size, slot: Slot, f: fn(u64) -> T) -> List<T> {
  (words, stride) = (@blocks[block][..], @words_each)
  count = words.size / stride
  if slot.width == 0 { return List.filled_by(count, _ => f(0)) }
  (word, shift, mask) = (slot.low_bit / 64, slot.low_bit % 64, slot.mask())
  if shift + slot.width <= 64 {
    return List.filled_by(count, i => f((words[i * stride + word] >> shift) & mask))
  }

  List.filled_by(count, i => {
    at = i * stride + word
    f(((words[at] >> shift) | (words[at + 1] <<% (64 - shift))) & mask)
  })
}

// Copies these candidates' records, in this order.
pub simd fn Records.select(self, candidates: [Candidate]) -> Rows {
  claim result.are_of(self, candidates)

  var words = List.filled(@words_each, List<u64>())
  for edit word in words { word.reserve_exact(candidates.size) }
  (blocks, stride) = (@blocks[..], @words_each)

  // A group's records are asked for while the group before is copied.
  for first in 0..candidates.size by prefetch_distance {
    for later in candidates[first..].first_items(2 * prefetch_distance)[
      min(prefetch_distance, candidates.size - first)..
    ] {
      blocks[later / block_candidates].prefetch(Int(later % block_candidates) * stride)
    }

    group = candidates[first..].first_items(prefetch_distance)
    for i, edit word in words {
      invariant every w in 0..words.size {
        @is_copied(words[w], w, candidates, if w < i { first + prefetch_distance } else { first })
      }

      for done, candidate in group {
        invariant @is_copied(word, i, candidates, first + done)

        word.push(
          blocks[candidate / block_candidates][Int(candidate % block_candidates) * stride + i]
        )
      }
    }
  }

  Rows { count: candidates.size, words }
}

// Copies of some records. All their first words are in one list, all their second in the next, and
// so on, so that a slot is read or written by a vector loop.
pub type Rows { pub readonly count: Size, words: List<List<u64>> }
  claim every word in @words { word.size == @count }

// One of a row's words. Those past the end of a record count as 0.
pub spec fn Rows.word_at(self, word: Int, row: Int) -> u64 {
  if 0 <= word < @words.size and 0 <= row < @words[word].size { @words[word][row] } else { 0 }
}

pub spec fn Rows.record(self, row: Int) -> [u64] {
  range_list(0, @words.size).map(word => @word_at(word, row))
}

pub spec fn Rows.number(self, slot: Slot, row: Int) -> u64 {
  slot.read(@word_at(slot.low_bit / 64, row), @word_at(slot.low_bit / 64 + 1, row))
}

// Nothing has been put in any slot from `low_bit` up.
pub spec fn Rows.are_blank_from(self, low_bit: Int) -> Bool {
  every slot: Slot {
    if slot.low_bit >= low_bit {
      every row in 0..@count { @number(slot, row) == 0 }
    }
  }
}

// Its slots that end by `end_bit` are as they were in `before`.
pub spec fn Rows.keep_below(self, before: Rows, end_bit: Int) -> Bool {
  @count == before.count and every slot: Slot {
    if slot.low_bit + slot.width <= end_bit {
      every row in 0..@count { @number(slot, row) == before.number(slot, row) }
    }
  }
}

// Each is a real candidate, and their row is a copy of their record.
pub spec fn Rows.are_of(self, records: Records, candidates: [Candidate]) -> Bool {
  @count == candidates.size
    and (every candidate in candidates { candidate < records.count })
    and every row in 0..@count {
      every word: Int {
        @word_at(word, row) == records.word_at(word, candidates[row])
      }
    }
}

// Returns one word of each row.
pub inline fn Rows.word(self, word: Size) -> [u64] {
  claim result.size == @count and every row in 0..@count { result[row] == @word_at(word, row) }

  @words[word][..@count]
}

// Copies the rows at these positions, in this order.
pub fn Rows.select(self, positions: [u16]) -> Rows {
  claim result.count == positions.size
  claim every row in 0..positions.size {
    every word: Int { result.word_at(word, row) == @word_at(word, positions[row]) }
  }

  Rows {
    count: positions.size,
    words: @words.map(word => positions.map(position => word[position])),
  }
}

// Fills an empty slot with a number for each row.
pub simd fn Rows.put(edit self, slot: Slot, numbers: [u64]) {
  require numbers.size == @count
  claim @count == old @count
  claim every row in 0..@count {
    if (old self).number(slot, row) == 0 { @number(slot, row) == numbers[row] }
  }

  // The harm: a number never spills into another slot.
  claim every other: Slot {
    if other.is_apart_from(slot) {
      every row in 0..@count { @number(other, row) == (old self).number(other, row) }
    }
  }

  simd512.enable()
  var all_bits = u64(0)
  for done, number in numbers {
    invariant every row in 0..done { numbers[row] <= all_bits }

    all_bits |= number
  }

  if all_bits > slot.mask() { panic("a number doesn't fit its slot") }
  spec before = self
  if slot.width > 0 { @add_bits(slot, numbers) }
  proof added_bits_stay_in_their_slot(before, self, slot, numbers)
}

inline fn Rows.add_bits(edit self, slot: Slot, numbers: [u64]) {
  proved require numbers.size == @count
  claim has_added(old self, self, slot, numbers)

  shift = slot.low_bit % 64
  edit low = @words[slot.low_bit / 64][..numbers.size]
  spec low_before = low
  for i, number in numbers {
    invariant every row in 0..numbers.size {
      low[row] == if row < i { low_before[row] | (numbers[row] <<% shift) } else { low_before[row] }
    }

    low[i] |= number <<% shift
  }

  if shift + slot.width > 64 {
    edit high = @words[slot.low_bit / 64 + 1][..numbers.size]
    spec high_before = high
    for i, number in numbers {
      invariant every row in 0..numbers.size {
        high[row]
          == if row < i {
            high_before[row] | (numbers[row] >> (64 - shift))
          } else {
            high_before[row]
          }
      }

      high[i] |= number >> (64 - shift)
    }
  }
}

// Returns the number that each row has in a slot.
pub simd fn Rows.numbers(self, slot: Slot) -> List<u64> {
  claim result.size == @count and every row in 0..@count { result[row] == @number(slot, row) }

  simd512.enable()
  @unpack(slot, number => number)
}

// The same in half the memory, for a slot of up to 32 bits.
pub simd fn Rows.small_numbers(self, slot: Slot) -> List<u32> {
  require slot.width <= 32
  claim result.size == @count and every row in 0..@count { result[row] == @number(slot, row) }

  simd512.enable()
  @unpack(slot, number => u32.wrap(number))
}

inline fn Rows.unpack<Number>(self, slot: Slot, convert: fn(u64) -> Number) -> List<Number> {
  if slot.width == 0 { return List.filled_by(@count, _ => convert(0)) }
  (shift, mask) = (slot.low_bit % 64, slot.mask())
  low = @word(slot.low_bit / 64)
  if shift + slot.width <= 64 { return low.map(word => convert((word >> shift) & mask)) }
  high = @word(slot.low_bit / 64 + 1)
  List.filled_by(low.size, i => convert(((low[i] >> shift) | (high[i] <<% (64 - shift))) & mask))
}

// Appends the rows as records, each with its words together.
simd fn Rows.append_to(self, edit block: List<u64>) {
  claim (old block).is_prefix_of(block) and @is_copied_to(block[old block.size..], @count)

  simd512.enable()
  match @words {
    [only] => block.extend(only)
    [low, high] => for row, word in low[..high.size] {  // The usual size gets a vector loop.
      block.push(word)
      block.push(high[row])
    }
    else => for row in 0..@count {
      for word in @words { block.push(word[row]) }
    }
  }
}
