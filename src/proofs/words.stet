// Why arithmetic on a whole word of text reads the number that its digits spell.
part of words

type Byte = Int where 0 <= it < 8
type ByteCount = Int where 0 <= it <= 8

// The number that a word's first `count` digits spell.
spec fn spelled(digits: u64, count: Int) -> Int {
  decreases count

  if count <= 0 { 0 } else { 10 * spelled(digits, count - 1) + byte_of(digits, count - 1) }
}

spec fn has_digits(word: u64, count: Int) -> Bool {
  every k in 0..8 { k >= count or byte_of(word, k) <= 9 }
}

// The word has the first of these bytes, as many as fit in `size`.
spec fn starts_word(written: [u8], word: u64, size: Int) -> Bool {
  every k in 0..min(written.size, size) { byte_of(word, k) == written[k] }
}

// A word of text as digits, with a 0 in place of a minus sign.
spec fn without_sign(text: u64) -> u64 {
  word = text ^ zeros
  if word & 0xff == minus { word & ~0xff } else { word }
}

proof fn byte_without_sign(text: u64, k: Byte) {
  claim byte_of(without_sign(text), k)
    == if k == 0 and byte_of(text, 0) == '-' { 0 } else { byte_of(text, k) ^ '0' } by bits
}

proof fn digit_bytes(byte: u8) {
  claim ((byte ^ '0') <= 9) == numeral.is_digit(byte) by bits
  claim if numeral.is_digit(byte) { (byte ^ '0') + '0' == byte } by bits
}

// A word that has `skipped` zeros and then some digits spells what they do.
proof fn spells_digits(word: u64, count: Int, skipped: Int, digits: [u8]) {
  require skipped >= 0
  require every k in 0..count {
    byte_of(word, k) == digit_of(digits.get(k - skipped) else '0')
  }

  decreases count
  claim spelled(word, count) == shifted(0, digits, count - skipped)

  if count > 0 { spells_digits(word, count - 1, skipped, digits) }
}

// If a cell's first `count` bytes are a sign or none and then digits, its word spells those.
proof fn spells_whole_part(written: [u8], text: u64, count: ByteCount) {
  spec sign = Int(written.starts_with("-"))

  require sign <= count <= written.size,
    written.size > 0,
    starts_word(written, text, 8) or (count > 0 and starts_word(written, text, count))
  require has_digits(without_sign(text), count)

  claim are_digits(written[sign..count])
  claim spelled(without_sign(text), count) == value_of_digits(written[sign..count], 10)

  prove every k in 0..count {
    if k < sign {
      byte_of(without_sign(text), k) == 0
    } else {
      numeral.is_digit(written[k]) and byte_of(without_sign(text), k) + '0' == written[k]
    }
  } by {
    byte_without_sign(text, k)
  }
}

// Zeros in front change nothing.
proof fn moved_digits_spell(word: u64, moved: u64, by_bytes: Int, count: Int) {
  require by_bytes >= 0, every k in 0..count { byte_of(moved, k) == byte_of(word, k - by_bytes) }
  decreases count
  claim spelled(moved, count) == spelled(word, count - by_bytes)

  if count > 0 { moved_digits_spell(word, moved, by_bytes, count - 1) }
}

proof fn value_of_4_spells(digits: u32) {
  require non_digits_of_4(digits) == 0
  claim value_of_4(digits)
    == 1000 * byte_of(digits, 0)
      + 100 * byte_of(digits, 1)
      + 10 * byte_of(digits, 2)
      + byte_of(digits, 3) by bits
  claim has_digits(digits, 4) by bits
}

proof fn small_number_spells(text: u32, size: u32) {
  spec (score, fault) = (small_number(text, size).0, small_number(text, size).1)
  spec magnitude = spelled(without_sign(text), size)

  require size > 0

  claim if fault == 0 {
    size <= 4
      and has_digits(without_sign(text), size)
      and 0 <= magnitude <= 9999
      and if byte_of(text, 0) == '-' {
        size > 1 and score == -magnitude
      } else {
        score == magnitude
      }
  }

  if fault == 0 {
    word = text ^ u32.wrap(zeros)
    unsigned = if word & 0xff == minus { word & ~0xff } else { word }
    prove (word & 0xff == minus) == (byte_of(text, 0) == '-') by bits
    digits = unsigned <<% ((32 -% 8 *% size) & 31)
    value_of_4_spells(digits)

    moved_digits_spell(without_sign(text), digits, 4 - size, 4)
    prove spelled(digits, 4) == value_of_4(digits)
  }
}

proof fn small_number_is_read(written: [u8], text: u32) {
  require written.size < 65_536, starts_word(written, text, 4)

  spec (score, fault) =
    (small_number(text, u32(written.size)).0, small_number(text, u32(written.size)).1)
  claim if fault == 0 { is_read_as(written, :number, score, 0) }

  if fault == 0 and written.size > 0 {
    small_number_spells(text, u32(written.size))
    spells_whole_part(written, text, written.size)
  }
}
