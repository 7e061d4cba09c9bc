// Why numbers that are cut into planes of bytes join up again.
part of narrow

type Plane = Int where 0 <= it < 8

// What the first `planes` planes say of the number at position `i`.
spec fn joined(bytes: [u8], count: Int, i: Int, planes: Planes) -> u64 {
  decreases planes

  if planes == 0 { return 0 }
  top = bytes.get((planes - 1) * count + i) else 0
  joined(bytes, count, i, planes - 1) | (u64(top) <<% (8 * (planes - 1)))
}

spec fn byte_of(number: u64, byte: Plane) -> u8 { u8.wrap(number >> (8 * byte)) }

spec fn low_bytes(number: u64, count: Planes) -> u64 {
  if count == 8 { number } else { number & ((u64(1) <<% (8 * count)) -% 1) }
}

proof fn later_planes_are_ignored(bytes: [u8], longer: [u8], count: Int, i: Int, planes: Planes) {
  require bytes.is_prefix_of(longer), planes * count <= bytes.size, 0 <= i < count
  decreases planes
  claim joined(longer, count, i, planes) == joined(bytes, count, i, planes)

  if planes > 0 {
    later_planes_are_ignored(bytes, longer, count, i, planes - 1)
  }
}

proof fn one_more_byte(number: u64, byte: Plane) {
  claim low_bytes(number, byte + 1)
    == low_bytes(number, byte) | (u64(byte_of(number, byte)) <<% (8 * byte)) by bits
}

proof fn fits_in_bytes(number: u64, largest: u64) {
  require number <= largest
  claim low_bytes(number, largest.bit_width().ceil_div(8)) == number
}
