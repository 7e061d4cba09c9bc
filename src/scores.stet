// Exact scores, and the column that holds one rule's score for every candidate.
//
// Nothing here rounds. A score is a whole number of units, and all the scores in a column are
// counted in the same unit: that of the one with the most decimal places. A date is its day number.
part proofs/scores

import time
import cpu/simd512
import ./narrow { Narrow }
import ./numeral { are_digits, is_digit, is_number, says, shifted }
import ./rule { Kind }

pub const max_digits = 18
const max_units = 999_999_999_999_999_999
pub const powers_of_ten: List<Int> = List.filled_by(max_digits + 1, exponent => 10.pow(exponent))

pub type Units = Int where -max_units <= it <= max_units
pub type Places = Int where 0 <= it <= max_digits

pub data Span { lowest: Units, highest: Units } where lowest <= highest

// The number units / 10^places.
pub data Score { units: Units, places: Places = 0 }

// It's exact, whatever places the two have.
pub inline fn Score.is_at_most(self, other: Score) -> Bool {
  claim result == (@units * 10.power(other.places) <= other.units * 10.power(@places))

  i128(@units) * powers_of_ten[other.places] <= i128(other.units) * powers_of_ten[@places]
}

pub type Unreadable = not_a_number | not_a_date | too_many_digits

// A blank cell is a missing score, and is the only way to write one.
pub fn parse(cell: [u8], kind: Kind) -> Score? fails Unreadable {
  claim (succeeds and result is none) == cell.trim().is_empty()
  claim if succeeds and result is some(score) {
    is_written_as(cell.trim(), kind, score.units, score.places)
  }

  // Nothing that's a number or a date is refused, unless it's too long to be held exactly.
  claim if kind is :number and is_number(cell.trim()) and cell.trim().size <= max_digits {
    succeeds
  }

  claim if kind is :date and time.parsed_date(cell.trim()) is not none { succeeds }

  written = cell.trim()
  if written.is_empty() { return none }
  match kind {
    :number => parse_number(written)
    :date => Score { units: (time.Date.parse(written) else fail :not_a_date).day_number() }
  }
}

pub spec fn is_written_as(written: [u8], kind: Kind, units: Int, places: Int) -> Bool {
  match kind {
    :number => says(written, units, places)
    :date =>
      time.parsed_date(written) is some(date) and units == time.epoch_day(date) and places == 0
  }
}

inline fn parse_number(written: [u8]) -> Score fails Unreadable {
  claim if succeeds { says(written, result.units, result.places) }
  claim if is_number(written) and written.size <= max_digits { succeeds }

  is_negative = written[0] == '-'
  unsigned = written[Int(is_negative | (written[0] == '+'))..]
  if unsigned == "".bytes or unsigned == ".".bytes { fail :not_a_number }
  sign = 1 - 2 * Int(is_negative)  // Signs are too hard to predict for a branch.

  (whole, rest) = read_digits(0, unsigned)
  prove unsigned == numeral.unsigned(written)
  proof numeral.parts_are(written, unsigned.size - rest.size)
  proof numeral.digits_shift_in(unsigned, unsigned.size - rest.size)
  if rest.is_empty() { return Score { units: sign * whole } }

  // Zeros at the end would widen the column's range, and tell nobody apart.
  fraction = (rest.strip_prefix(".") else fail :not_a_number).trim_end_chars("0")
  proof numeral.later_digits_are_ignored(whole, fraction, rest[1..], fraction.size)
  (magnitude, unread) = read_digits(whole, fraction)
  if not unread.is_empty() { fail :not_a_number }
  Score { units: sign * magnitude, places: Places.of(fraction.size) else fail :too_many_digits }
}

// Returns `leading` followed by the digits at the start of `bytes`, and the bytes after those.
inline fn read_digits(leading: Units, bytes: [u8]) -> (Units, [u8]) fails Unreadable {
  claim if succeeds {
    count = bytes.size - result.1.size
    count >= 0
      and result.1 == bytes[count..]
      and are_digits(bytes[..count])
      and (count == bytes.size or not is_digit(bytes[count]))
      and result.0 == shifted(leading, bytes, count)
  }

  claim every digits_so_far in 0..=max_digits - bytes.size {
    if 0 <= leading < 10.power(digits_so_far) {
      succeeds and 0 <= result.0 < 10.power(digits_so_far + bytes.size - result.1.size)
    }
  }

  var number = leading
  for at, byte in bytes {
    invariant are_digits(bytes[..at]) and number == shifted(leading, bytes, at)
    invariant every digits_so_far in 0..=max_digits - bytes.size {
      if 0 <= leading < 10.power(digits_so_far) { 0 <= number < 10.power(digits_so_far + at) }
    }

    if not byte.is_digit() { return (number, bytes[at..]) }
    if number > max_units / 10 { fail :too_many_digits }
    number = number * 10 + Int(byte - '0')
  }

  (number, bytes[bytes.size..])
}

// Writes a score that `parse` returned, in its shortest form.
pub fn Score.written(self, kind: Kind) -> Text {
  if kind is :date { return "{time.Date.from_day_number(@units)}" }
  sign = if @units < 0 { "-" } else { "" }
  scale = powers_of_ten[@places]
  whole = @units.abs() / scale
  fraction = @units.abs() % scale
  if fraction == 0 { return "{sign}{whole}" }
  "{sign}{whole}.{fraction.zero_pad(@places).trim_end_chars("0")}"
}

// The column's largest score doesn't fit in `max_digits` digits, in the unit of its finest one.
pub type TooWide {}

// Stands for a missing score in a list of plain Ints. It's outside the range of Units.
pub const no_score = Int.min_value()

// A blank cell is `no_score`, and any other is exactly what it says.
pub spec fn is_read_as(written: [u8], kind: Kind, units: Int, places: Int) -> Bool {
  if written.is_empty() { return units == no_score }
  -max_units <= units <= max_units and is_written_as(written, kind, units, places)
}

pub spec fn score_in(units: Int) -> Int? {
  if units == no_score { none } else { units }
}

pub type ScoreColumn { pub readonly units: List<Int> = [], pub readonly places: Places = 0 }

// It starts with the scores of `earlier`, exactly, though perhaps in a finer unit.
pub spec fn ScoreColumn.continues(self, earlier: ScoreColumn) -> Bool {
  @places >= earlier.places
    and @units.size >= earlier.units.size
    and every i, units in earlier.units {
      @units[i] == rescaled(units, @places - earlier.places)
        and (is_score(@units[i]) or @units[i] == units)
    }
}

pub spec fn rescaled(units: Int, more_places: Int) -> Int {
  if units == no_score { no_score } else { units * 10.power(max(more_places, 0)) }
}

pub spec fn is_score(units: Int) -> Bool { -max_units <= units <= max_units }

pub fn ScoreColumn.new() -> ScoreColumn { ScoreColumn {} }

pub fn ScoreColumn.clear(edit self) {
  @units.clear()
  @places = 0
}

pub fn ScoreColumn.scores(self) -> List<Units?> { @units.map(units => Units.of(units)) }

pub inline fn ScoreColumn.score(self, row: Size) -> Score? {
  Units.of(@units[row]).map(units => Score { units, places: @places })
}

pub fn ScoreColumn.push(edit self, score: Score?) fails TooWide {
  claim if succeeds { @continues(old self) and @units.size == old @units.size + 1 }
  claim if succeeds {
    last = @units[@units.size - 1]
    if score is some(known) {
      @places == max(old @places, known.places)
        and is_score(last)
        and last == rescaled(known.units, @places - known.places)
    } else {
      @places == old @places and last == no_score
    }
  }

  some(known) = score else return @units.push(no_score)
  @refine(known.places)
  @units.push(scaled(known.units, @places - known.places))
}

// Adds scores, or `no_score`, that have at least the column's places.
pub fn ScoreColumn.extend(edit self, units: [Int], places: Places) fails TooWide {
  require places >= @places
  claim if succeeds {
    @continues(old self) and @places == places and @units[old @units.size..] == units
  }

  @refine(places)
  @units.extend(units)
}

// Adds a batch's lowest and highest scores, and a missing one if it has any. A column of just those
// has the same range and the same places as the whole one.
pub fn ScoreColumn.push_extremes(edit self, stored: Stored) fails TooWide {
  claim if succeeds { @continues(old self) }
  claim if succeeds {
    every i in old @units.size..@units.size { stored.has(@units[i], @places) }
  }

  // Every score of the batch's is between two that it adds, or is missing as one of them is.
  claim if succeeds {
    added = @units[old @units.size..]
    every i in 0..stored.offsets.count {
      if stored.score_with(@places, i) is some(units) {
        added.size >= 2 and added[added.size - 2] <= units <= added[added.size - 1]
      } else {
        added.first() == no_score
      }
    }
  }

  if stored.has_missing { @push(none) }
  span = stored.span else return
  @push(Score { units: span.lowest, places: stored.places })
  @push(Score { units: span.highest, places: stored.places })
}

pub fn ScoreColumn.stored(self) -> Stored {
  claim result.places == @places and result.offsets.count == @units.size
  claim every i, units in @units { result.score(i) == score_in(units) }

  Stored.of(@units, @places)
}

// Gives the column at least this many decimal places.
fn ScoreColumn.refine(edit self, places: Places) fails TooWide {
  claim if succeeds {
    @continues(old self) and @units.size == old @units.size and @places == max(old @places, places)
  }

  if places <= @places { return }
  for edit units in @units {
    if units != no_score { units = scaled(units, places - @places) }
  }

  @places = places
}

fn scaled(units: Units, more_places: Places) -> Units fails TooWide {
  claim if is_score(units * 10.power(more_places)) {
    succeeds and result == units * 10.power(more_places)
  } else {
    fails
  }

  Units.of(units.checked_mul(powers_of_ten[more_places]) else fail TooWide {}) else fail TooWide {}
}

// One rule's scores for a batch of candidates, in few bytes. An offset is 0 for a missing score, 1
// for the span's lowest, and so on up. `span` is none if nobody has a score.
pub type Stored {
  pub readonly places: Places,
  pub readonly span: Span?,
  pub readonly has_missing: Bool,
  pub readonly offsets: Narrow,
}
  claim every i in 0..@offsets.count {
    @offsets.at(i) <= if @span is some(span) { span.highest - span.lowest + 1 } else { 0 }
  }

  claim @has_missing == any i in 0..@offsets.count { @score(i) is none }

  // The span is the real one: both of its ends are somebody's score.
  claim if @span is some(span) {
    (any i in 0..@offsets.count { @score(i) == span.lowest })
      and any i in 0..@offsets.count { @score(i) == span.highest }
  }

// The score at a position, in units of the batch's own places.
pub spec fn Stored.score(self, i: Int) -> Int? {
  span = @span else return none
  if @offsets.at(i) == 0 { none } else { span.lowest + @offsets.at(i) - 1 }
}

// The same in units of `places`, which is at least the batch's own.
pub spec fn Stored.score_with(self, places: Int, i: Int) -> Int? {
  units = @score(i) else return none
  units * 10.power(max(places - @places, 0))
}

// Somebody in the batch has this score, in units of `places`.
pub spec fn Stored.has(self, units: Int, places: Int) -> Bool {
  (units == no_score or (is_score(units) and places >= @places))
    and any i in 0..@offsets.count { @score_with(places, i) == score_in(units) }
}

simd fn Stored.of(scores: [Int], places: Places) -> Stored {
  claim result.places == places and result.offsets.count == scores.size
  claim every i, units in scores { result.score(i) == score_in(units) }

  simd512.enable()
  var lowest = Int.max_value(), highest = no_score, least = 0
  for done, score in scores {
    invariant (least == no_score) == scores[..done].has(no_score)
    invariant every earlier in scores[..done] {
      earlier == no_score or lowest <= earlier <= highest
    }

    invariant if highest == no_score {
      lowest == Int.max_value()
    } else {
      lowest != no_score and scores[..done].has(lowest) and scores[..done].has(highest)
    }

    lowest = min(lowest, if score == no_score { Int.max_value() } else { score })
    highest = max(highest, score)
    least = min(least, score)
  }

  span: Span? = if highest == no_score { none } else { Span { lowest, highest } }
  largest = if highest == no_score { 0 } else { u64(highest - lowest + 1) }

  below_lowest = lowest - 1
  offsets = Narrow.map(scores, largest, score => u64(max(score, below_lowest) - below_lowest))
  Stored { places, span, has_missing: least == no_score, offsets }
}
