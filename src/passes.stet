// Cuts a key into the fewest digits whose counters fit in the memory allowed.
import ./keys { Digit, max_digit_bits }

pub const counter_bytes = 4

// The memory for one pass's counters, in bytes. The narrowest digit needs two of them.
pub type Memory = Int where it >= 2 * counter_bytes

// Returns the digits from the least significant up, which is the order of the passes. They're about
// equally wide, since a smaller table is faster. A digit may span several fields, or part of one.
pub fn plan(key_bits: Size, memory: Memory) -> List<Digit> {
  // Each bit of the key is in exactly one digit.
  claim result.is_empty() == (key_bits == 0)
  claim every i in 0..result.size {
    result[i].low_bit == if i == 0 { 0 } else { end_of(result[i - 1]) }
  }

  claim if result.last() is some(last) { end_of(last) == key_bits }

  claim every digit in result { table_bytes(digit.width) <= memory }

  // With one pass fewer, no width that fits would cover the key.
  claim every width in 1..=max_digit_bits {
    if table_bytes(width) <= memory { (result.size - 1) * width < key_bits }
  }

  widest = widest_digit(memory)
  count = key_bits.ceil_div(widest)
  var digits = List<Digit>(), low_bit = 0
  for done in 0..count {
    invariant digits.size == done
    invariant count - done <= key_bits - low_bit <= (count - done) * widest

    width = (key_bits - low_bit).ceil_div(count - done)
    digits.push(Digit { low_bit, width })
    low_bit += width
  }

  digits
}

pub fn table_bytes(width: Int) -> Int {
  require 1 <= width <= max_digit_bits

  counter_bytes * (1 << width)
}

fn widest_digit(memory: Memory) -> Int {
  claim 1 <= result <= max_digit_bits
  claim every width in 1..=max_digit_bits { (table_bytes(width) <= memory) == (width <= result) }

  min(u64(memory / counter_bytes).bit_width() - 1, max_digit_bits)
}

spec fn end_of(digit: Digit) -> Int { digit.low_bit + digit.width }
