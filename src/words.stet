// Reads a window's column of numbers, dates or ids from whole words of text, many cells at once.
//
// Each function first loads a word or two for every cell, and then works on all of them in a loop
// with no branches. It returns none unless every cell has the plain shape that it knows. A word's
// lowest byte is its first, and arithmetic on a word is meant to wrap: its bytes are separate
// lanes.
part proofs/words, proofs/decimals, proofs/dates

import time
import cpu/simd
import cpu/simd512
import ./ids { max_id_digits }
import ./numeral { are_digits, shifted }
import ./rule { Kind }
import ./scores { is_read_as, no_score }
import ./window { Cell, Window, byte_of, size_of, start_of }

// A word of text becomes a word of digits by an XOR with this.
const zeros: u64 = 0x3030_3030_3030_3030

// What a minus sign is in a word of digits.
const minus: u8 = 0x1d

// Sets the top bit of the first byte that's above 9, and of no byte before it.
inline fn non_digits(digits: u64) -> u64 {
  ((digits +% 0x7676_7676_7676_7676) | digits) & 0x8080_8080_8080_8080
}

inline fn non_digits_of_4(digits: u32) -> u32 { ((digits +% 0x7676_7676) | digits) & 0x8080_8080 }

// Joins 8 digits into pairs, the pairs into fours, and the fours into a number.
inline fn value_of(digits: u64) -> u64 {
  pairs = ((digits *% 0xa01) >> 8) & 0x00ff_00ff_00ff_00ff
  fours = ((pairs *% 0x64_0001) >> 16) & 0x0000_ffff_0000_ffff
  (fours *% 0x2710_0000_0001) >> 32
}

inline fn pairs_of_4(digits: u32) -> u32 { ((digits *% 0xa01) >> 8) & 0x00ff_00ff }

inline fn value_of_4(digits: u32) -> u32 { (pairs_of_4(digits) *% 0x64_0001) >> 16 }

// Where the word starts that ends `gap` bytes before the end of a cell.
inline fn before_end(cell: Cell, gap: u32) -> u32 { cell +% size_of(cell) -% gap -% 8 }

// Each row has the score that its cell says, and `no_score` only if that's blank.
pub spec fn is_column(
  scores: [Int],
  window: Window,
  cells: [Cell],
  kind: Kind,
  places: Int,
) -> Bool {
  scores.size <= cells.size and every row, score in scores {
    if window.is_cell(cells[row]) { is_read_as(window.written(cells[row]), kind, score, places) }
  }
}

// Reads cells that are blank, or whole numbers of up to 4 bytes such as 100 and -25.
pub simd fn small_numbers(window: Window, column: Size) -> List<Int>? {
  claim if result is some(scores) {
    scores.size == window.row_count and is_column(scores, window, window.column(column), :number, 0)
  }

  simd512.enable()
  simd.enable_gathers()
  cells = window.column(column)
  words = window.short_words(cells)[..cells.size]
  var scores = List.filled(cells.size, 0), faults = u32(0)
  for row, cell in cells {
    invariant if faults == 0 { is_column(scores[..row], window, cells, :number, 0) }

    (score, fault) = small_number(words[row], size_of(cell))
    proof if fault == 0 and window.is_cell(cell) {
      small_number_is_read(window.written(cell), words[row])
    }

    scores[row] = score
    faults |= fault
  }

  scores.truncate(window.row_count)
  if faults == 0 { scores } else { none }
}

// Returns the score of a cell that starts with `text`, and then 0 if it has the right shape.
inline fn small_number(text: u32, size: u32) -> (Int, u32) {
  word = text ^ u32.wrap(zeros)
  is_negative = word & 0xff == minus
  unsigned = if is_negative { word & ~0xff } else { word }
  digits = if size == 0 { 0 } else { unsigned <<% ((32 -% 8 *% size) & 31) }
  fault = non_digits_of_4(digits) | u32(size > 4) | u32(is_negative & (size == 1))
  magnitude = Int(value_of_4(digits))
  (if size == 0 { no_score } else if is_negative { -magnitude } else { magnitude }, fault)
}

pub const max_places = 8

pub type FewPlaces = Int where 0 <= it <= max_places

// Reads cells that are blank, or numbers such as -12.25 with up to 7 bytes before the point and 8
// after it. They're returned in units of at least `least_places`, and of more if one needs them.
pub simd fn decimals(
  window: Window,
  column: Size,
  least_places: FewPlaces,
) -> (List<Int>, FewPlaces)? {
  claim if result is some((scores, places)) {
    places >= least_places
      and scores.size == window.row_count
      and is_column(scores, window, window.column(column), :number, places)
  }

  simd512.enable()
  simd.enable_gathers()
  cells = window.column(column)
  count = cells.size
  var wholes = window.words(cells, cell => cell), signs = List.filled(count, 0)
  var fractions = window.words(cells, cell => before_end(cell, 0))

  var faults = u64(0), all_fractions = u64(0)
  for row in 0..count {
    invariant every done in 0..row {
      fractions[done] <= all_fractions
        and if faults == 0 and window.is_cell(cells[done]) {
          has_parts(window.written(cells[done]), wholes[done], fractions[done], signs[done])
        }
    }

    parts = decimal_parts(wholes[row], fractions[row], u64(size_of(cells[row])))
    proof if parts.fault == 0 and window.is_cell(cells[row]) {
      words_are_the_ends(window, cells[row], wholes[row], fractions[row])
      parts_are_read(window.written(cells[row]), wholes[row], fractions[row])
    }

    faults |= parts.fault
    all_fractions |= parts.fraction
    (wholes[row], fractions[row], signs[row]) = (parts.whole, parts.fraction, parts.sign)
  }

  if faults != 0 { return none }
  places: FewPlaces = max(all_fractions.bit_width().ceil_div(8), least_places)
  (scale, shift) = (u32(10.pow(places)), (64 - 8 * places) % 64)
  for row, edit sign in signs {
    invariant is_column(signs[..row], window, cells, :number, places)

    proof if window.is_cell(cells[row]) {
      parts_join(
        window.written(cells[row]),
        wholes[row],
        fractions[row],
        sign,
        all_fractions,
        places,
      )
    }

    magnitude = Int.wrap(value_of(wholes[row]) * u64(scale) +% value_of(fractions[row] <<% shift))
    sign = if sign == 0 { no_score } else if sign < 0 { 0 -% magnitude } else { magnitude }
  }

  signs.truncate(window.row_count)
  (signs, places)
}

// The whole part's digits are at the end of their word, and the fraction's at the start of theirs.
// `sign` is 0 for a blank cell, and `fault` is 0 if the cell has the right shape.
data DecimalParts { whole: u64, fraction: u64, sign: Int, fault: u64 }

// Takes apart a cell that starts with `front` and ends with `back`.
inline fn decimal_parts(front: u64, back: u64, size: u64) -> DecimalParts {
  word = front ^ zeros
  is_negative = word & 0xff == minus
  unsigned = if is_negative { word & ~0xff } else { word }
  whole_size = u64(first_flagged_byte(non_digits(unsigned)))
  has_point = whole_size < size
  places = if has_point { size -% whole_size -% 1 } else { 0 }
  whole = if whole_size == 0 { 0 } else { unsigned <<% ((64 -% 8 *% whole_size) & 63) }
  fraction = if places == 0 { 0 } else { (back ^ zeros) >> ((64 -% 8 *% places) & 63) }

  is_point = (whole_size < 8) & (((unsigned ^ zeros) >> ((8 *% whole_size) & 63)) & 0xff == '.')
  has_no_digits = (size > 0) & (whole_size +% places == u64(is_negative))
  fault = non_digits(fraction) | u64((has_point & (not is_point)) | has_no_digits | (places > 8))
  sign = if size == 0 { 0 } else if is_negative { -1 } else { 1 }
  DecimalParts { whole, fraction, sign, fault }
}

// Returns 8 if no byte has its top bit set.
inline fn first_flagged_byte(flags: u64) -> Int {
  before = ((flags -% 1) & ~flags) >> 7
  Int(((before & 0x0101_0101_0101_0101) *% 0x0101_0101_0101_0101) >> 56)
}

// Reads cells that are blank, or dates such as 2008-02-29 from the year 1 on, as day numbers.
pub simd fn dates(window: Window, column: Size) -> List<Int>? {
  claim if result is some(scores) {
    scores.size == window.row_count and is_column(scores, window, window.column(column), :date, 0)
  }

  simd512.enable()
  simd.enable_gathers()
  cells = window.column(column)
  count = cells.size
  fronts = window.words(cells, cell => cell)[..count]
  backs = window.words(cells, cell => before_end(cell, 0))[..count]
  var scores = List.filled(count, 0), faults = u32(0)
  for row in 0..count {
    invariant if faults == 0 { is_column(scores[..row], window, cells, :date, 0) }

    size = size_of(cells[row])
    date = date_parts(fronts[row], backs[row])
    is_date = (size == 10) & date.is_real()
    proof if is_date and window.is_cell(cells[row]) {
      words_are_the_ends(window, cells[row], fronts[row], backs[row])
      date_is_read(window.written(cells[row]), fronts[row], backs[row])
    }

    faults |= u32((size != 0) & (not is_date))
    scores[row] = if size == 0 { no_score } else { day_number(date.year, date.month, date.day) }
  }

  scores.truncate(window.row_count)
  if faults == 0 { scores } else { none }
}

// `has_shape` is true if the digits and dashes are where they should be.
data DateParts { year: u32, month: u32, day: u32, has_shape: Bool }

// Takes apart a cell of 10 bytes that starts with `front` and ends with `back`.
inline fn date_parts(front: u64, back: u64) -> DateParts {
  dashed_month = u32(front >> 32)
  year_digits = u32.wrap(front ^ zeros)
  other_digits = (((dashed_month >> 8) & 0xffff) | (u32(back >> 48) << 16)) ^ u32.wrap(zeros)
  DateParts {
    year: value_of_4(year_digits),
    month: pairs_of_4(other_digits) & 0xff,
    day: pairs_of_4(other_digits) >> 16,
    has_shape: (dashed_month & 0xff00_00ff == 0x2d00_002d)
      & (non_digits_of_4(year_digits) | non_digits_of_4(other_digits) == 0),
  }
}

inline fn DateParts.is_real(self) -> Bool {
  @has_shape
    & (@year >= 1)
    & (1 <= @month)
    & (@month <= 12)
    & (1 <= @day)
    & (@day <= days_in(@year, @month))
}

// Exact for every year of four digits.
inline fn centuries(year: u32) -> u32 { (year *% 5243) >> 19 }

inline fn days_in(year: u32, month: u32) -> u32 {
  is_leap = (if year == 100 *% centuries(year) { centuries(year) } else { year }) & 3 == 0
  if month == 2 { 28 + u32(is_leap) } else { 30 + ((month ^ (month >> 3)) & 1) }
}

// Counts in years that start in March, so that a leap day is the last of its year.
inline fn day_number(year: u32, month: u32, day: u32) -> Int {
  (years, months) = if month <= 2 { (year -% 1, month +% 9) } else { (year, month -% 3) }
  leap_days = (years >> 2) -% centuries(years) +% (centuries(years) >> 2)
  Int(365 *% years +% leap_days +% ((979 *% months +% 15) >> 5) +% day) - 719_469
}

// Reads ids that are all digits, as `ids.number_of` does.
pub simd fn id_numbers(window: Window, column: Size) -> List<u64>? {
  simd512.enable()
  simd.enable_gathers()
  cells = window.column(column)
  count = cells.size
  highs = window.words(cells, cell => before_end(cell, 8))[..count]
  var lows = window.words(cells, cell => before_end(cell, 0))
  var faults = u64(0)
  for row in 0..count {
    size = u64(size_of(cells[row]))
    high = if size < 8 { 0 } else { last_digits_after_a_1(highs[row], size & 7) }
    low = if size < 8 { last_digits_after_a_1(lows[row], size & 7) } else { lows[row] ^ zeros }
    faults |= non_digits(high) | non_digits(low) | u64((size == 0) | (size > max_id_digits))
    lows[row] = value_of(high) * 100_000_000 +% value_of(low)
  }

  lows.truncate(window.row_count)
  if faults == 0 { lows } else { none }
}

inline fn last_digits_after_a_1(word: u64, count: u64) -> u64 {
  dropped = (56 -% 8 *% count) & 63
  ((((word ^ zeros) >> dropped) & ~0xff) | 1) <<% dropped
}
