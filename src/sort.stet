// A counting sort of candidate numbers, one digit at a time from the least significant.
//
// The keys never move. Each pass is stable, so it keeps what the earlier passes decided among
// candidates with the same digit, and tied candidates stay in the order of the input.
import ./keys { Digit }
import ./records { Candidate, Records }

const block_candidates = 16_384

// Returns the candidates from best to worst. `passes` has to cover the keys, as a plan's digits do.
pub fn merit_order(records: Records, passes: [Digit]) -> List<Candidate> {
  var order = List.filled_by(records.count, candidate => u32(candidate))
  var next_order = List.filled(records.count, u32(0)), digits = List.filled(records.count, u32(0))
  for pass in passes {
    // Looking up the keys misses the cache, so it's done once, and on all cores.
    digits.parallel_chunks(block_candidates, (first, edit block) => {
      block.copy_from(records.select(order[first..first + block.size]).small_numbers(pass.slot()))
    })

    distribute(order, digits, pass.width, edit next_order)
    swap(edit order, edit next_order)
  }

  order
}

// Copies `from` to `to` in order of their digits, where `digits[i]` belongs to `from[i]`.
fn distribute(from: [Candidate], digits: [u32], width: Int, edit to: [Candidate]) {
  require digits.size == from.size, to.size == from.size

  var counters = List.filled(1 << width, u32(0))
  for digit in digits { counters[digit] += 1 }

  // Each count becomes the place of the next candidate with that digit.
  var place = u32(0)
  for edit counter in counters { place += replace(edit counter, place) }

  for i, digit in digits {
    to[counters[digit]] = from[i]
    counters[digit] += 1
  }
}
