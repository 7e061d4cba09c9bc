// Every candidate's record: a few 64-bit words, least significant first, with numbers packed side
// by side in them. A record never moves, and looking one up at random misses the cache just once.
import parallel
import cpu/simd512
import ./field { Width }

// A candidate's position in the input, from 0.
pub type Candidate = u32

// Where a number is in a record. It may straddle two words.
pub data Slot { low_bit: Size, width: Width }

pub fn Slot.end(self) -> Size { @low_bit + @width }

inline fn Slot.mask(self) -> u64 { (u64(1) << @width) - 1 }

pub const block_candidates = 1 << 16

// In a loop over scattered candidates, how far ahead to ask for their memory.
pub const prefetch_distance = 24

// This many records stay in the nearest cache while each slot in turn is filled.
const packed_at_once = 1024

// What these blocks were made from is freed before the next are made, so they can have its memory.
const blocks_at_once = 24

pub type Records {
  pub readonly count: Size,
  words_each: Size where it > 0,
  blocks: List<List<u64>>,
}

// Makes records of `bits` bits from batches that have `sizes` candidates. `fill` is given a batch,
// a position in it, and empty rows for the candidates from there on.
pub inline fn Records.pack<Batch: Owned>(
  take batches: List<Batch>,
  sizes: [Size],
  bits: Size,
  fill: pure fn(Batch, Size, edit Rows),
) -> Records {
  words_each = max(bits.ceil_div(64), 1)
  var starts: List<Size> = [0]
  for size in sizes { starts.push(starts[starts.size - 1] + size) }
  count = starts[sizes.size]

  var blocks = List<List<u64>>(), left = batches
  while blocks.size * block_candidates < count {
    done = blocks.size * block_candidates
    used_up = starts.partition_point(start => start <= done) - 1
    left.remove_range(0, used_up)
    starts.remove_range(0, used_up)

    wave = min((count - done).ceil_div(block_candidates), blocks_at_once)
    blocks.append(parallel.filled_by(wave, block => {
      first = done + block * block_candidates
      end = min(first + block_candidates, count)
      var words = List.filled((end - first) * words_each, u64(0)), at = first
      while at < end {
        batch = starts.partition_point(start => start <= at) - 1
        var rows = Rows.new(min(min(end, starts[batch + 1]) - at, packed_at_once), words_each)
        fill(left[batch], at - starts[batch], edit rows)
        rows.interleave(edit words[(at - first) * words_each..])
        at += rows.count
      }

      words
    }))
  }

  Records { count, words_each, blocks }
}

pub fn Records.block_count(self) -> Size { @blocks.size }

// Returns a block's first candidate, and the one after its last.
pub fn Records.block_range(self, block: Size) -> (Size, Size) {
  (block * block_candidates, min((block + 1) * block_candidates, @count))
}

// Returns `f` of the number that each of a block's records has in a slot.
pub inline fn Records.map_block<T>(self, block: Size, slot: Slot, f: fn(u64) -> T) -> List<T> {
  (words, stride) = (@blocks[block][..], @words_each)
  count = words.size / stride
  if slot.width == 0 { return List.filled_by(count, _ => f(0)) }
  (word, shift, mask) = (slot.low_bit / 64, slot.low_bit % 64, slot.mask())
  if shift + slot.width <= 64 {
    return List.filled_by(count, i => f((words[i * stride + word] >> shift) & mask))
  }

  List.filled_by(count, i => {
    at = i * stride + word
    f(((words[at] >> shift) | (words[at + 1] <<% (64 - shift))) & mask)
  })
}

// Copies these candidates' records, in this order.
pub fn Records.select(self, candidates: [Candidate]) -> Rows {
  var rows = Rows.new(candidates.size, @words_each)
  match @words_each {  // The usual sizes get loops of their own, which are unrolled.
    1 => gather(@blocks, 1, candidates, edit rows.words)
    2 => gather(@blocks, 2, candidates, edit rows.words)
    else => gather(@blocks, @words_each, candidates, edit rows.words)
  }

  rows
}

inline fn gather(blocks: [List<u64>], words_each: Size, candidates: [Candidate], edit to: [u64]) {
  for row, candidate in candidates {
    if candidates.get(row + prefetch_distance) is some(later) {
      blocks[later / block_candidates].prefetch(Int(later % block_candidates) * words_each)
    }

    record = blocks[candidate / block_candidates].chunk(candidate % block_candidates, words_each)
    for word in 0..words_each { to[word * candidates.size + row] = record[word] }
  }
}

// Copies of some records. All their first words come first, then all their second, so that a slot
// is read or written by a vector loop.
pub type Rows { pub readonly count: Size, words_each: Size, words: List<u64> }

fn Rows.new(count: Size, words_each: Size) -> Rows {
  Rows { count, words_each, words: List.filled(count * words_each, u64(0)) }
}

// Returns one word of each row.
pub inline fn Rows.word(self, word: Size) -> [u64] { @words.chunk(word, @count) }

// Copies the rows at these positions, in this order.
pub fn Rows.select(self, positions: [u16]) -> Rows {
  var rows = Rows.new(positions.size, @words_each)
  for word in 0..@words_each {
    from = @word(word)
    edit to = rows.words.chunk(word, positions.size)
    for row, position in positions { to[row] = from[position] }
  }

  rows
}

// Fills an empty slot with a number for each row.
pub simd fn Rows.put(edit self, slot: Slot, numbers: [u64]) {
  require numbers.size == @count

  simd512.enable()
  var all_bits = u64(0)
  for number in numbers { all_bits |= number }
  if all_bits > slot.mask() { panic("a number doesn't fit its slot") }
  if slot.width == 0 { return }

  shift = slot.low_bit % 64
  edit low = @words.chunk(slot.low_bit / 64, numbers.size)
  for i, number in numbers { low[i] |= number <<% shift }
  if shift + slot.width > 64 {
    edit high = @words.chunk(slot.low_bit / 64 + 1, numbers.size)
    for i, number in numbers { high[i] |= number >> (64 - shift) }
  }
}

// Returns the number that each row has in a slot.
pub simd fn Rows.numbers(self, slot: Slot) -> List<u64> {
  simd512.enable()
  @unpack(slot, number => number)
}

// The same in half the memory, for a slot of up to 32 bits.
pub simd fn Rows.small_numbers(self, slot: Slot) -> List<u32> {
  require slot.width <= 32

  simd512.enable()
  @unpack(slot, number => u32.wrap(number))
}

inline fn Rows.unpack<Number>(self, slot: Slot, convert: fn(u64) -> Number) -> List<Number> {
  if slot.width == 0 { return List.filled_by(@count, _ => convert(0)) }
  (shift, mask) = (slot.low_bit % 64, slot.mask())
  low = @word(slot.low_bit / 64)
  if shift + slot.width <= 64 { return low.map(word => convert((word >> shift) & mask)) }
  high = @word(slot.low_bit / 64 + 1)
  List.filled_by(low.size, i => convert(((low[i] >> shift) | (high[i] <<% (64 - shift))) & mask))
}

fn Rows.interleave(self, edit to: [u64]) {
  for word in 0..@words_each {
    for row, bits in @word(word) { to[row * @words_each + word] = bits }
  }
}
