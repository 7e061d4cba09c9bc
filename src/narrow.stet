// A list of numbers that each take only as many bytes as the largest of them needs.
part proofs/narrow

import cpu/simd512

// All the lowest bytes come first, then all the next, so each loop here is a simple vector one.
pub type Narrow { pub readonly count: Size, width: Planes, bytes: List<u8> }

type Planes = Int where 0 <= it <= 8

// The number at a position.
pub spec fn Narrow.at(self, i: Int) -> u64 {
  opaque

  joined(@bytes, @count, i, @width)
}

pub simd fn Narrow.of(numbers: [u64]) -> Narrow {
  claim result.count == numbers.size and every i, number in numbers { result.at(i) == number }

  simd512.enable()
  var all_bits = u64(0)
  for done, number in numbers {
    invariant every i in 0..done { numbers[i] <= all_bits }

    all_bits |= number
  }

  Narrow.map(numbers, all_bits, number => number)
}

// Keeps `f` of each item. None of those may have more bytes than `largest`.
pub inline fn Narrow.map<T: Plain>(items: [T], largest: u64, f: fn(T) -> u64) -> Narrow {
  claim result.count == items.size
  claim every i, item in items {
    if f(item) returns _ and f(item) <= largest { result.at(i) == f(item) }
  }

  width = largest.bit_width().ceil_div(8)
  var bytes = List<u8>()
  bytes.reserve_exact(items.size * width)
  for byte in 0..width {
    invariant bytes.size == byte * items.size
    invariant every i, item in items {
      byte == 0 or joined(bytes, items.size, i, byte) == low_bytes(f(item), byte)
    }

    spec lower_planes = bytes
    for done, item in items {
      invariant bytes.size == lower_planes.size + done and lower_planes.is_prefix_of(bytes)
      invariant every i in 0..done { bytes[lower_planes.size + i] == byte_of(f(items[i]), byte) }

      bytes.push(u8.wrap(f(item) >> (8 * byte)))
    }

    prove every i, item in items {
      joined(bytes, items.size, i, byte + 1) == low_bytes(f(item), byte + 1)
    } by {
      later_planes_are_ignored(lower_planes, bytes, items.size, i, byte)
      one_more_byte(f(item), byte)
    }
  }

  prove every item in items {
    if f(item) returns _ and f(item) <= largest { low_bytes(f(item), width) == f(item) }
  } by {
    fits_in_bytes(f(item), largest)
  }

  Narrow { count: items.size, width, bytes }
}

// Fills `numbers` with those from position `from` on.
pub simd fn Narrow.widen(self, from: Size, edit numbers: [u64]) {
  require from + numbers.size <= @count
  claim every i, number in numbers { number == @at(from + i) }

  simd512.enable()
  if @width == 0 { return numbers.fill(0) }
  for i, lowest in @bytes[from..][..numbers.size] { numbers[i] = lowest }
  for byte in 1..@width {
    invariant every i, number in numbers { number == joined(@bytes, @count, from + i, byte) }

    plane = @bytes[byte * @count + from..][..numbers.size]
    for i, part in plane { numbers[i] |= u64(part) << (8 * byte) }
  }
}

// For a few numbers, this is quicker than `widen`.
pub inline fn Narrow.get(self, i: Size) -> u64 {
  require i < @count
  claim result == @at(i)

  if @width == 1 { return @bytes[i] }
  var number = u64(0)
  for byte in 0..@width { number |= u64(@bytes[byte * @count + i]) << (8 * byte) }

  number
}

pub inline fn Narrow.prefetch(self, i: Size) {
  for byte in 0..@width { @bytes.prefetch(byte * @count + i) }
}

pub fn Narrow.list(self) -> List<u64> {
  claim result.size == @count and every i, number in result { number == @at(i) }

  var numbers = List.filled(@count, u64(0))
  @widen(0, edit numbers)
  numbers
}

test "numbers come back as they were, from any position" (numbers: List<u64>, skipped: u8) {
  from = min(Int(skipped), numbers.size)
  var rest = List.filled(numbers.size - from, u64(7))
  Narrow.of(numbers).widen(from, edit rest)
  expect rest == numbers[from..]
}

test "the largest number sets the width" {
  expect Narrow.of([0, 0]).bytes.size == 0
  expect Narrow.of([3, 255]).bytes.size == 2 and Narrow.of([3, 256]).bytes.size == 4
}
