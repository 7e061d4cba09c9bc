// Why `decimals` reads what a cell says.
part of words

// `front` has a cell's first bytes, and then the one that ends it. `back` has its last bytes.
spec fn are_ends(written: [u8], front: u64, back: u64) -> Bool {
  starts_word(written, front, 8)
    and (written.size >= 8 or byte_of(front, written.size) is ',' | '\r' | '\n')
    and every k in 0..8 {
      written.size + k < 8 or byte_of(back, k) == written[written.size + k - 8]
    }
}

proof fn words_are_the_ends(window: Window, cell: Cell, front: u64, back: u64) {
  require window.is_cell(cell)
  require window.has_word(cell & 0xffff, front, 8),
    window.has_word(before_end(cell, 0) & 0xffff, back, 8)
  claim are_ends(window.written(cell), front, back) and window.written(cell).size == size_of(cell)
}

spec fn has_parts(written: [u8], whole: u64, fraction: u64, sign: Int) -> Bool {
  opaque

  if written.is_empty() { return sign == 0 }
  digits = numeral.fraction_part(written)
  numeral.is_number(written)
    and sign == (if written.starts_with("-") { -1 } else { 1 })
    and value_of(whole) == value_of_digits(numeral.whole_part(written), 10)
    and value_of(whole) < 100_000_000
    and digits.size <= 8
    and every k in 0..8 { byte_of(fraction, k) == digit_of(digits.get(k) else '0') }
}

proof fn value_of_spells(digits: u64) {
  require has_digits(digits, 8)
  claim value_of(digits) == spelled(digits, 8) and value_of(digits) < 100_000_000

  prove value_of(digits)
    == 10_000_000 * byte_of(digits, 0)
      + 1_000_000 * byte_of(digits, 1)
      + 100_000 * byte_of(digits, 2)
      + 10_000 * byte_of(digits, 3)
      + 1000 * byte_of(digits, 4)
      + 100 * byte_of(digits, 5)
      + 10 * byte_of(digits, 6)
      + byte_of(digits, 7)
}

// A word's first `count` bytes, moved to its end.
spec fn first_bytes(word: u64, count: ByteCount) -> u64 {
  if count == 0 { 0 } else { word <<% (64 - 8 * count) }
}

// A word's last `count` bytes, moved to its start.
spec fn last_bytes(word: u64, count: ByteCount) -> u64 {
  if count == 0 { 0 } else { word >> (64 - 8 * count) }
}

proof fn value_of_first_bytes(word: u64, count: ByteCount) {
  require has_digits(word, count)
  claim value_of(first_bytes(word, count)) == spelled(word, count)
    and spelled(word, count) < 100_000_000

  prove every k in 0..8 {
    byte_of(first_bytes(word, count), k) == byte_of(word, k + count - 8)
  } by bits

  value_of_spells(first_bytes(word, count))
  moved_digits_spell(word, first_bytes(word, count), 8 - count, 8)
}

proof fn digits_end_at_the_first_flag(word: u64) {
  spec count = first_flagged_byte(non_digits(word))
  claim 0 <= count <= 8
    and has_digits(word, count)
    and (count == 8 or byte_of(word, count) > 9) by bits
}

proof fn spells_fraction(written: [u8], back: u64, places: ByteCount) {
  spec fraction = last_bytes(back ^ zeros, places)
  spec digits = written[written.size - places..]

  require places <= written.size, non_digits(fraction) == 0
  require every k in 0..8 {
    written.size + k < 8 or byte_of(back, k) == written[written.size + k - 8]
  }

  claim are_digits(digits)
    and every k in 0..8 { byte_of(fraction, k) == digit_of(digits.get(k) else '0') }

  prove has_digits(fraction, 8) by bits
  prove every k in 0..8 {
    byte_of(fraction, k) == if k < places { byte_of(back, k + 8 - places) ^ '0' } else { 0 }
  } by bits

  prove every k in 0..places {
    numeral.is_digit(digits[k]) and byte_of(fraction, k) + '0' == digits[k]
  } by {
    digit_bytes(digits[k])
  }
}

proof fn parts_by_size(front: u64, back: u64, size: u64, whole_size: ByteCount) {
  spec parts = decimal_parts(front, back, size)
  spec places = max(size - whole_size - 1, 0)
  spec is_negative = byte_of(front, 0) == '-'

  require 0 < size < 65_536, whole_size == first_flagged_byte(non_digits(without_sign(front)))

  claim if parts.fault == 0 {
    places <= 8
      and whole_size + places != Int(is_negative)
      and (whole_size >= size
        or (whole_size < 8 and byte_of(without_sign(front), whole_size) == '.' ^ '0'))
      and parts.whole == first_bytes(without_sign(front), whole_size)
      and parts.fraction == last_bytes(back ^ zeros, places)
      and non_digits(parts.fraction) == 0
      and parts.sign == if is_negative { -1 } else { 1 }
  }

  unsigned = without_sign(front)
  prove ((front ^ zeros) & 0xff == minus) == is_negative by bits
  prove every k in 0..8 {
    (((unsigned ^ zeros) >> ((8 *% u64(k)) & 63)) & 0xff == '.')
      == (byte_of(unsigned, k) == '.' ^ '0')
  } by bits

  shifts_by_bytes(whole_size)
  if places <= 8 { shifts_by_bytes(places) }
}

proof fn shifts_by_bytes(count: ByteCount) {
  claim count == 0 or (64 -% 8 *% u64(count)) & 63 == 64 - 8 * count
}

proof fn point_byte(byte: u8) { claim (byte ^ '0' == '.' ^ '0') == (byte == '.') by bits }

proof fn parts_are_read(written: [u8], front: u64, back: u64) {
  require written.size < 65_536, are_ends(written, front, back)

  spec parts = decimal_parts(front, back, u64(written.size))
  claim if parts.fault == 0 { has_parts(written, parts.whole, parts.fraction, parts.sign) }

  if parts.fault == 0 and written.size > 0 {
    whole_size = first_flagged_byte(non_digits(without_sign(front)))
    sign = Int(written.starts_with("-"))
    digits_end_at_the_first_flag(without_sign(front))
    parts_by_size(front, back, u64(written.size), whole_size)
    if written.size < 8 { byte_without_sign(front, written.size) }
    if whole_size < written.size {
      byte_without_sign(front, whole_size)
      point_byte(written[whole_size])
      prove written[whole_size] == '.'
    }

    spells_whole_part(written, front, whole_size)
    value_of_first_bytes(without_sign(front), whole_size)
    spells_fraction(written, back, max(written.size - whole_size - 1, 0))
    prove numeral.unsigned(written) == written[sign..]
    numeral.parts_are(written, whole_size - sign)
  }
}

proof fn parts_join(
  written: [u8],
  whole: u64,
  fraction: u64,
  sign: Int,
  all_fractions: u64,
  places: FewPlaces,
) {
  spec magnitude =
    value_of(whole) * 10.pow(places) + value_of(fraction <<% ((64 - 8 * places) % 64))

  require has_parts(written, whole, fraction, sign)
  require fraction <= all_fractions, all_fractions.bit_width() <= 8 * places

  claim sign == 0 or 0 <= magnitude < 100_000_000_000_000_000
  claim is_read_as(
    written,
    :number,
    if sign == 0 { no_score } else if sign < 0 { -magnitude } else { magnitude },
    places,
  )

  if sign != 0 {
    digits = numeral.fraction_part(written)
    prove every k in 0..8 { k < places or byte_of(fraction, k) == 0 } by bits
    prove fraction <<% ((64 - 8 * places) % 64) == first_bytes(fraction, places) by bits
    value_of_first_bytes(fraction, places)
    spells_digits(fraction, places, 0, digits)
    numeral.shifting_scales(value_of(whole), digits, places)
  }
}
