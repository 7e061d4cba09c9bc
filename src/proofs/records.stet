// Lemmas about the bits of a slot.
part of records

// `copied` has this word of the first `count` candidates' records, or of all if there are fewer.
spec fn Records.is_copied(
  self,
  copied: [u64],
  word: Int,
  candidates: [Candidate],
  count: Int,
) -> Bool {
  copied.size == min(count, candidates.size) and every row in 0..copied.size {
    candidates[row] < @count and copied[row] == @word_at(word, candidates[row])
  }
}

// The bits that a number adds to a word, which is `distance` words after the one where it starts.
spec fn spread(number: u64, shift: Shift, width: Width, distance: Int) -> u64 {
  if distance == 0 { return number <<% shift }
  if distance == 1 and shift + width > 64 { number >> (64 - shift) } else { 0 }
}

spec fn has_added(before: Rows, after: Rows, slot: Slot, numbers: [u64]) -> Bool {
  after.count == before.count and every row in 0..numbers.size {
    every word: Int {
      after.word_at(word, row)
        == before.word_at(word, row)
          | spread(numbers[row], slot.low_bit % 64, slot.width, word - slot.low_bit / 64)
    }
  }
}

proof fn same_bits_are_equal(a: u64, b: u64) {
  require every k in 0..64 { has_bit(a, k) == has_bit(b, k) }
  claim a == b by bits
}

proof fn bit_of_spread(
  word: u64,
  number: u64,
  shift: Shift,
  width: Width,
  distance: Int,
  k: Shift,
) {
  require number < 1 << width, -1 <= distance <= 2
  claim if not (shift <= 64 * distance + k < shift + width) {
    has_bit(word | spread(number, shift, width, distance), k) == has_bit(word, k)
  } by bits
}

proof fn spread_reads_back(number: u64, shift: Shift, width: Width, low: u64, high: u64) {
  require number < 1 << width, bits_at(low, high, shift, width) == 0
  claim bits_at(
    low | spread(number, shift, width, 0),
    high | spread(number, shift, width, 1),
    shift,
    width,
  ) == number by bits
}

proof fn spread_misses(
  number: u64,
  shift: Shift,
  width: Width,
  distance: Int,
  other_shift: Shift,
  other_width: Width,
  low: u64,
  high: u64,
) {
  require number < 1 << width, -1 <= distance <= 1
  require shift + width <= 64 * distance + other_shift
    or 64 * distance + other_shift + other_width <= shift
  claim bits_at(
    low | spread(number, shift, width, distance),
    high | spread(number, shift, width, distance + 1),
    other_shift,
    other_width,
  ) == bits_at(low, high, other_shift, other_width) by {
    (added_low, added_high) =
      (spread(number, shift, width, distance), spread(number, shift, width, distance + 1))
    with_added = bits_at(low | added_low, high | added_high, other_shift, other_width)
    without = bits_at(low, high, other_shift, other_width)
    prove every k in 0..64 { has_bit(with_added, k) == has_bit(without, k) } by {
      at = (other_shift + k) % 64
      bit_of_spread(low, number, shift, width, distance, at)
    }

    same_bits_are_equal(with_added, without)
  }
}

proof fn added_bits_stay_in_their_slot(before: Rows, after: Rows, slot: Slot, numbers: [u64]) {
  require has_added(before, after, slot, numbers), every number in numbers { number <= slot.mask() }
  claim every row in 0..numbers.size {
    if before.number(slot, row) == 0 { after.number(slot, row) == numbers[row] }
  } by {
    word = slot.low_bit / 64
    spread_reads_back(
      numbers[row],
      slot.low_bit % 64,
      slot.width,
      before.word_at(word, row),
      before.word_at(word + 1, row),
    )
  }

  claim every other: Slot {
    if other.is_apart_from(slot) {
      every row in 0..numbers.size { after.number(other, row) == before.number(other, row) }
    }
  } by {
    prove every row in 0..numbers.size {
      after.number(other, row) == before.number(other, row)
    } by {
      word = other.low_bit / 64
      distance = word - slot.low_bit / 64
      if -1 <= distance <= 1 {
        spread_misses(
          numbers[row],
          slot.low_bit % 64,
          slot.width,
          distance,
          other.low_bit % 64,
          other.width,
          before.word_at(word, row),
          before.word_at(word + 1, row),
        )
      }
    }
  }
}

proof fn masks_tell_apart(
  shift: Shift,
  width: Width,
  a_low: u64,
  a_high: u64,
  b_low: u64,
  b_high: u64,
) {
  spec mask = (u64(1) <<% width) -% 1
  claim (bits_at(a_low, a_high, shift, width) == bits_at(b_low, b_high, shift, width))
    == ((a_low ^ b_low) & spread(mask, shift, width, 0) == 0
      and (a_high ^ b_high) & spread(mask, shift, width, 1) == 0) by bits
}

// Two rows have the same number in a slot just when their words agree in its bits.
pub proof fn bits_tell_rows_apart(rows: Rows, slot: Slot, a: Int, b: Int) {
  spec word = slot.low_bit / 64
  claim (rows.number(slot, a) == rows.number(slot, b))
    == ((rows.word_at(word, a) ^ rows.word_at(word, b)) & slot.bits_in(word) == 0
      and (rows.word_at(word + 1, a) ^ rows.word_at(word + 1, b)) & slot.bits_in(word + 1) == 0)

  masks_tell_apart(
    slot.low_bit % 64,
    slot.width,
    rows.word_at(word, a),
    rows.word_at(word + 1, a),
    rows.word_at(word, b),
    rows.word_at(word + 1, b),
  )
}

// `block` has the first `count` rows, each with its words together.
spec fn Rows.is_copied_to(self, block: [u64], count: Int) -> Bool {
  block.size == count * @words.size and every row in 0..count {
    every word in 0..@words.size { block.get(row * @words.size + word) == @word_at(word, row) }
  }
}

spec fn record_in(block: [u64], words_each: Int, position: Int) -> [u64] {
  claim result.size == max(words_each, 0)
    and every word, found in result { found == (block.get(position * words_each + word) else 0) }

  range_list(0, max(words_each, 0)).map(word => block.get(position * words_each + word) else 0)
}

spec fn is_sorted(starts: [Size]) -> Bool {
  every j in 0..starts.size {
    every i in 0..j { starts[i] <= starts[j] }
  }
}

// `words` has a right record for each candidate from `first` on, up to a block of them.
spec fn is_block<Batch>(
  words: [u64],
  batches: [Batch],
  starts: [Size],
  first: Int,
  count: Int,
  words_each: Size,
  is_right: fn(Batch, Size, ProofOnly<List<u64>>) -> ProofOnly<Bool>,
) -> Bool {
  end = min(first + block_candidates, count)
  starts.size == batches.size + 1
    and words.size == (end - first) * words_each
    and every batch in 0..batches.size {
      every candidate in max(first, starts[batch])..min(end, starts[batch + 1]) {
        is_right(
          batches[batch],
          candidate - starts[batch],
          record_in(words, words_each, candidate - first),
        )
      }
    }
}

proof fn freed_batches_are_behind<Batch>(
  words: [u64],
  batches: [Batch],
  starts: [Size],
  freed: Int,
  first: Int,
  count: Int,
  words_each: Size,
  is_right: fn(Batch, Size, ProofOnly<List<u64>>) -> ProofOnly<Bool>,
) {
  require is_sorted(starts),
    starts.size == batches.size + 1,
    0 <= freed <= batches.size,
    starts[freed] <= first
  require is_block(words, batches[freed..], starts[freed..], first, count, words_each, is_right)
  claim is_block(words, batches, starts, first, count, words_each, is_right)
}

// A slot has the same number however its record is looked at.
pub proof fn numbers_are_in_rows(rows: Rows, slot: Slot, row: Int) {
  about slot.number_in(rows.record(row))
  claim slot.number_in(rows.record(row)) == rows.number(slot, row)
}

pub proof fn numbers_are_in_records(records: Records, slot: Slot, candidate: Int) {
  about slot.number_in(records.record(candidate))
  claim slot.number_in(records.record(candidate)) == records.number(slot, candidate)
}
