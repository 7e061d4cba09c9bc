// Packs each candidate's codes into one key, so that the better candidate has the smaller key.
//
// The key is the lowest bits of the candidate's record. Its fields lie side by side with no
// padding, the first rule's highest, and take as many words as they need.
import cpu/simd512
import ./field { Field }
import ./records { Candidate, Records, Rows, Slot }
import ./scores { Places, Stored, Units }

pub const max_digit_bits = 32

// Some adjacent bits of a key, which one counting pass sorts by.
pub data Digit { low_bit: Size, width: Int where 1 <= it <= max_digit_bits }

pub fn Digit.slot(self) -> Slot { Slot { low_bit: @low_bit, width: @width } }

// `fields` has each rule's measurements, and `places` the decimal places that they're counted in.
pub type Keys {
  pub readonly bits: Size,
  pub readonly fields: List<Field>,
  pub readonly places: List<Places>,
  slots: List<Slot>,
  rule_at_bit: List<Size>,
}

pub fn Keys.new(take fields: List<Field>, take places: List<Places>) -> Keys {
  var slots = List<Slot>(), rule_at_bit = List<Size>()
  for rule, field in reverse fields {
    slots.push(Slot { low_bit: rule_at_bit.size, width: field.width() })
    rule_at_bit.grow_by(field.width(), rule)
  }

  Keys { bits: rule_at_bit.size, fields, places, slots: slots.reversed(), rule_at_bit }
}

// Gives `rows` the keys of a batch's candidates, from position `from` on.
pub fn Keys.pack(self, scores: [Stored], from: Size, edit rows: Rows) {
  var numbers = List.filled(rows.count, u64(0))
  for rule, stored in scores {
    stored.offsets.widen(from, edit numbers)
    offsets_to_codes(@fields[rule], @places[rule], stored, edit numbers)
    rows.put(@slots[rule], numbers)
  }
}

// A field's codes are evenly spaced, so those of a batch's lowest and highest scores give the rest.
simd fn offsets_to_codes(field: Field, places: Places, stored: Stored, edit numbers: [u64]) {
  simd512.enable()
  missing = if stored.has_missing { field.code(none) } else { 0 }
  span = stored.span else return numbers.fill(missing)
  scale = 10.pow(places - stored.places)
  lowest = field.code(span.lowest * scale)
  is_rising = field.code(span.highest * scale) > lowest

  // A falling code adds a negative step, in two's complement.
  step = u64.wrap(if is_rising { scale } else { -scale })
  for edit number in numbers {
    number = if number == 0 { missing } else { lowest +% (number -% 1) *% step }
  }
}

// Unpacks a candidate's score under one rule.
pub fn Keys.score(self, records: Records, candidate: Candidate, rule: Size) -> Units? {
  @fields[rule].score(records.select([candidate]).numbers(@slots[rule])[0])
}

// A rule's position, or `Keys.tie()`.
pub type Decider = u32

pub fn Keys.tie(self) -> Decider { u32(@fields.size) }

// Returns, for each row, the first rule that tells it from the row before. That rule owns the
// highest bit in which their keys differ. The first row has nothing to differ from.
pub fn Keys.deciders(self, rows: Rows) -> List<Decider> {
  var deciders = List.filled(rows.count, @tie())
  for word in 0..@bits.ceil_div(64) {
    rule_at_bit = @rule_at_bit[64 * word..].first_items(64)
    key_bits = u64.max_value() >> (64 - rule_at_bit.size)
    words = rows.word(word)
    for row in 1..words.size {
      difference = (words[row - 1] ^ words[row]) & key_bits
      if difference != 0 { deciders[row] = u32(rule_at_bit[difference.bit_width() - 1]) }
    }
  }

  deciders
}
