// A list of numbers that each take only as many bytes as the largest of them needs.
import cpu/simd512

// All the lowest bytes come first, then all the next, so each loop here is a simple vector one.
pub type Narrow { pub readonly count: Size, width: Int where 0 <= it <= 8, bytes: List<u8> }

pub simd fn Narrow.of(numbers: [u64]) -> Narrow {
  simd512.enable()
  var all_bits = u64(0)
  for number in numbers { all_bits |= number }
  Narrow.map(numbers, all_bits, number => number)
}

// Keeps `f` of each item. None of those may have more bytes than `largest`.
pub inline fn Narrow.map<T: Plain>(items: [T], largest: u64, f: fn(T) -> u64) -> Narrow {
  width = largest.bit_width().ceil_div(8)
  var bytes = List<u8>()
  bytes.reserve_exact(items.size * width)
  for byte in 0..width {
    for item in items { bytes.push(u8.wrap(f(item) >> (8 * byte))) }
  }

  Narrow { count: items.size, width, bytes }
}

// Fills `numbers` with those from position `from` on.
pub simd fn Narrow.widen(self, from: Size, edit numbers: [u64]) {
  require from + numbers.size <= @count

  simd512.enable()
  if @width == 0 { return numbers.fill(0) }
  for i, lowest in @bytes[from..][..numbers.size] { numbers[i] = lowest }
  for byte in 1..@width {
    plane = @bytes[byte * @count + from..][..numbers.size]
    for i, part in plane { numbers[i] |= u64(part) << (8 * byte) }
  }
}

pub fn Narrow.list(self) -> List<u64> {
  var numbers = List.filled(@count, u64(0))
  @widen(0, edit numbers)
  numbers
}

test "numbers come back as they were, from any position" (numbers: List<u64>, skipped: u8) {
  from = min(Int(skipped), numbers.size)
  var rest = List.filled(numbers.size - from, u64(7))
  Narrow.of(numbers).widen(from, edit rest)
  expect rest == numbers[from..]
}

test "the largest number sets the width" {
  expect Narrow.of([0, 0]).bytes.size == 0
  expect Narrow.of([3, 255]).bytes.size == 2 and Narrow.of([3, 256]).bytes.size == 4
}
