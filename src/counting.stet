// The counting sort, one digit at a time from the least significant.
//
// It moves only the numbers of candidates, and never their keys. Each pass is stable, so it keeps
// what the earlier passes decided among candidates with the same digit, and tied candidates stay in
// the order that they came.
import ./keys { Digit }
import ./records { Candidate, Records, Rows }

// Counters of two bytes are enough for this many candidates, so twice as many cores can count.
pub const max_few = 65_535

// One core's counters for `sort_few`. They're kept as bytes so that four can be summed as one word.
pub unique type Table { bytes: List<u8> }

pub fn Table.bytes_for(passes: [Digit]) -> Size {
  max(2 << (passes.map(pass => pass.width).max() else 0), 8)
}

pub fn Table.new(passes: [Digit]) -> Table {
  claim result.bytes.size == Table.bytes_for(passes)

  Table { bytes: List.filled(Table.bytes_for(passes), u8(0)) }
}

// Returns the positions in `rows`, from best to worst. It's for rows that fit in the cache.
pub simd fn sort_few(rows: Rows, passes: [Digit], edit table: Table) -> List<u16> {
  require rows.count <= max_few

  var order = List.filled_by(rows.count, row => u16(row))
  var next_order = List.filled(rows.count, u16(0))
  for pass in passes {
    // A band's top digits are close together, and only the counters between them are used.
    digits = rows.small_numbers(pass.slot())
    var lowest = u32.max_value(), highest = u32(0)
    for digit in digits {
      (lowest, highest) = (min(lowest, digit), max(highest, digit))
    }

    if lowest >= highest { continue }

    edit counters = table.bytes[..(2 * Int(highest - lowest + 1)).round_up(8)]
    counters.fill(0)
    for digit in digits {
      at = 2 * (Int(digit) - lowest)
      counters.store_le16(at, counters.load_le16(at) + 1)
    }

    counts_to_places(edit counters)
    for row in order {
      at = 2 * (Int(digits[row]) - lowest)
      place = counters.load_le16(at)
      next_order[place] = row
      counters.store_le16(at, place + 1)
    }

    swap(edit order, edit next_order)
  }

  order
}

// Replaces each count with the sum of those before it. Multiplying a word by `ones` adds each of
// its four counts to the later ones, and lets what would pass the last fall off the end.
inline fn counts_to_places(edit counters: [u8]) {
  ones: u64 = 0x0001_0001_0001_0001
  var before = u64(0)
  for word in 0..counters.size / 8 {
    sums = counters.load_le64(8 * word) *% ones
    counters.store_le64(8 * word, (sums <<% 16) +% before)
    before = before +% (sums >> 48) *% ones
  }
}

const block_candidates = 4096

// Returns any number of candidates from best to worst, with one table of counters.
pub fn sort_many(
  records: Records,
  take candidates: List<Candidate>,
  passes: [Digit],
) -> List<Candidate> {
  var order = candidates
  var next_order = List.filled(order.size, u32(0)), digits = List.filled(order.size, u32(0))
  for pass in passes {
    // Looking up the keys misses the cache, so it's done once, and on all cores.
    digits.parallel_chunks(block_candidates, (first, edit block) => {
      block.copy_from(records.select(order[first..first + block.size]).small_numbers(pass.slot()))
    })

    distribute(order, digits, pass.width, edit next_order)
    swap(edit order, edit next_order)
  }

  order
}

// Copies `from` to `to` in order of their digits, where `digits[i]` belongs to `from[i]`.
fn distribute(from: [Candidate], digits: [u32], width: Int, edit to: [Candidate]) {
  require digits.size == from.size, to.size == from.size

  var counters = List.filled(1 << width, u32(0))
  for digit in digits { counters[digit] += 1 }

  // Each count becomes the place of the next candidate with that digit.
  var place = u32(0)
  for edit counter in counters { place += replace(edit counter, place) }

  for i, digit in digits {
    to[counters[digit]] = from[i]
    counters[digit] += 1
  }
}
