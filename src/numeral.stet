// What a written number means, for the claims of every reader of scores. None of this is run.

// A number is a sign or none, digits, and perhaps a point and more digits. It has at least one.
pub spec fn is_number(written: [u8]) -> Bool {
  digits = unsigned(written)
  whole = whole_part(written)
  (whole.size == digits.size or digits[whole.size] == '.')
    and are_digits(fraction_part(written))
    and whole.size + fraction_part(written).size > 0
}

// It's exactly the number units / 10^places, so any digits after that many places are zeros.
pub spec fn says(written: [u8], units: Int, places: Int) -> Bool {
  fraction = fraction_part(written)
  magnitude = shifted(value_of_digits(whole_part(written), 10), fraction, places)
  is_number(written)
    and places >= 0
    and (every i in places..fraction.size { fraction[i] == '0' })
    and units == if written.starts_with("-") { -magnitude } else { magnitude }
}

// Moves the point `places` to the right, past a fraction's digits and then past zeros.
pub spec fn shifted(whole: Int, fraction: [u8], places: Int) -> Int {
  decreases places

  if places <= 0 { return whole }
  10 * shifted(whole, fraction, places - 1) + digit_of(fraction.get(places - 1) else '0')
}

pub spec fn unsigned(written: [u8]) -> [u8] {
  written[Int(written.starts_with("-") or written.starts_with("+"))..]
}

pub spec fn whole_part(written: [u8]) -> [u8] {
  digits = unsigned(written)
  digits[..digits.find_where(byte => not is_digit(byte)) else digits.size]
}

pub spec fn fraction_part(written: [u8]) -> [u8] {
  digits = unsigned(written)
  digits[min(whole_part(written).size + 1, digits.size)..]
}

pub spec fn are_digits(bytes: [u8]) -> Bool {
  every byte in bytes { is_digit(byte) }
}

pub spec fn is_digit(byte: u8) -> Bool { '0' <= byte <= '9' }

// The whole part ends at the first byte after the sign that isn't a digit.
pub proof fn parts_are(written: [u8], whole_size: Int) {
  spec digits = unsigned(written)

  require 0 <= whole_size <= digits.size, are_digits(digits[..whole_size])
  require whole_size == digits.size or not is_digit(digits[whole_size])

  claim whole_part(written) == digits[..whole_size]
  claim fraction_part(written) == digits[min(whole_size + 1, digits.size)..]
}

pub proof fn shifting_scales(whole: Int, fraction: [u8], places: Int) {
  require places >= 0
  decreases places
  claim shifted(whole, fraction, places) == whole * 10.power(places) + shifted(0, fraction, places)

  if places > 0 { shifting_scales(whole, fraction, places - 1) }
}

pub proof fn later_digits_are_ignored(whole: Int, fraction: [u8], longer: [u8], places: Int) {
  require fraction.is_prefix_of(longer), places <= fraction.size
  decreases places
  claim shifted(whole, fraction, places) == shifted(whole, longer, places)

  if places > 0 {
    later_digits_are_ignored(whole, fraction, longer, places - 1)
  }
}

pub proof fn digits_shift_in(digits: [u8], count: Int) {
  require 0 <= count <= digits.size
  decreases count
  claim shifted(0, digits, count) == value_of_digits(digits[..count], 10)

  if count > 0 { digits_shift_in(digits, count - 1) }
}
