// Exact scores, and the column that holds one rule's score for every candidate.
//
// Nothing here rounds. A score is a whole number of units, and all the scores in a column are
// counted in the same unit: that of the one with the most decimal places. A date is its day number.
import time
import ./rule { Kind }

pub const max_digits = 18
const max_units = 999_999_999_999_999_999
const powers_of_ten: List<Int> = List.filled_by(max_digits + 1, exponent => 10.pow(exponent))

pub type Units = Int where -max_units <= it <= max_units
pub type Places = Int where 0 <= it <= max_digits

// The number units / 10^places.
pub data Score { units: Units, places: Places = 0 }

pub type Unreadable = not_a_number | not_a_date | too_many_digits

// A blank cell is a missing score, and is the only way to write one.
pub fn parse(cell: [u8], kind: Kind) -> Score? fails Unreadable {
  claim (succeeds and result is none) == cell.trim().is_empty()

  written = cell.trim()
  if written.is_empty() { return none }
  match kind {
    :number => parse_number(written)
    :date => Score { units: (time.Date.parse(written) else fail :not_a_date).day_number() }
  }
}

fn parse_number(written: [u8]) -> Score fails Unreadable {
  is_negative = written.starts_with("-")
  unsigned = if is_negative or written.starts_with("+") { written[1..] } else { written }
  (whole, after_point) = unsigned.cut('.')
  fraction = after_point else unsigned[..0]
  if whole.is_empty() and fraction.is_empty() { fail :not_a_number }
  if not whole.all(u8.is_digit) or not fraction.all(u8.is_digit) { fail :not_a_number }

  // Zeros at the end would widen the column's range, and tell nobody apart.
  significant = fraction.trim_end_chars("0")
  places = Places.of(significant.size) else fail :too_many_digits
  magnitude = with_digits(with_digits(0, whole), significant)
  Score { units: if is_negative { -magnitude } else { magnitude }, places }
}

// Returns the number that has these digits after those of `leading`.
fn with_digits(leading: Units, digits: [u8]) -> Units fails Unreadable {
  var number = leading
  for digit in digits {
    if number > max_units / 10 { fail :too_many_digits }
    number = number * 10 + Int(digit - '0')
  }

  number
}

// Writes a score that `parse` returned, in its shortest form.
pub fn Score.written(self, kind: Kind) -> Text {
  if kind is :date { return "{time.Date.from_day_number(@units)}" }
  sign = if @units < 0 { "-" } else { "" }
  scale = powers_of_ten[@places]
  whole = @units.abs() / scale
  fraction = @units.abs() % scale
  if fraction == 0 { return "{sign}{whole}" }
  "{sign}{whole}.{fraction.zero_pad(@places).trim_end_chars("0")}"
}

// The column's largest score doesn't fit in `max_digits` digits, in the unit of its finest one.
pub type TooWide {}

pub type Column { pub readonly units: List<Units?> = [], pub readonly places: Places = 0 }

pub fn Column.new() -> Column { Column {} }

pub fn Column.push(edit self, score: Score?) fails TooWide {
  some(known) = score else return @units.push(none)
  @refine(known.places)
  @units.push(scaled(known.units, @places - known.places))
}

pub fn Column.append(edit self, take later: Column) fails TooWide {
  @refine(later.places)
  later.refine(@places)
  @units.extend(later.units)
}

// Gives the column at least this many decimal places.
fn Column.refine(edit self, places: Places) fails TooWide {
  if places <= @places { return }
  for edit units in @units {
    if units is some(known) { units = scaled(known, places - @places) }
  }

  @places = places
}

fn scaled(units: Units, more_places: Places) -> Units fails TooWide {
  Units.of(units.checked_mul(powers_of_ten[more_places]) else fail TooWide {}) else fail TooWide {}
}
