// Packs each candidate's codes into one key, so that the better candidate has the smaller key.
//
// The key is the lowest bits of the candidate's record. Its fields lie side by side with no
// padding, the first rule's highest, and take as many words as they need.
part proofs/keys

import cpu/simd512
import ./field { Field }
import ./records { Candidate, Records, Rows, Slot }
import ./scores { Places, Stored, Units }

pub const max_digit_bits = 32

// Some adjacent bits of a key, which one counting pass sorts by.
pub data Digit { low_bit: Size, width: Int where 1 <= it <= max_digit_bits }

pub fn Digit.slot(self) -> Slot { Slot { low_bit: @low_bit, width: @width } }

// `fields` has each rule's measurements, and `places` the decimal places that they're counted in.
pub type Keys {
  pub readonly bits: Size,
  pub readonly fields: List<Field>,
  pub readonly places: List<Places>,
  pub readonly slots: List<Slot>,
  pieces: List<FieldPiece>,
}
  claim are_side_by_side(@fields, @slots, @bits, 0)
  claim are_pieces_of(@pieces, @slots, 0)

// The bits that one rule's field has in one word of a key. They're listed from the last rule's up.
data FieldPiece { rule: Decider, word: Size, bits: u64 }

// From `first_rule` on, each field has a slot of its own width, just above the next rule's.
spec fn are_side_by_side(fields: [Field], slots: [Slot], bits: Int, first_rule: Int) -> Bool {
  0 <= first_rule <= fields.size
    and slots.size == fields.size
    and bits == fields[first_rule..].sum(field => field.width())
    and every rule in first_rule..slots.size {
      slots[rule].width == fields[rule].width()
        and slots[rule].low_bit + slots[rule].width <= bits
        and every later in rule + 1..slots.size {
          slots[later].low_bit + slots[later].width <= slots[rule].low_bit
        }
    }
}

pub fn Keys.new(take fields: List<Field>, take places: List<Places>) -> Keys {
  claim result.fields == fields and result.places == places

  var slots = List.filled(fields.size, Slot { low_bit: 0, width: 0 }), bits = 0
  for rule, field in reverse fields {
    slots[rule] = Slot { low_bit: bits, width: field.width() }
    bits += field.width()
  }

  pieces = pieces_of(slots)
  Keys { bits, fields, places, slots, pieces }
}

fn pieces_of(slots: [Slot]) -> List<FieldPiece> {
  claim are_pieces_of(result, slots, 0)

  var pieces = List<FieldPiece>()
  for rule, slot in reverse slots {
    for word in [slot.low_bit / 64, slot.low_bit / 64 + 1] {
      bits = slot.bits_in(word)
      if bits != 0 { pieces.push(FieldPiece { rule: u32(rule), word, bits }) }
    }
  }

  pieces
}

// Gives `rows` the keys of a batch's candidates, from position `from` on.
pub fn Keys.pack(self, scores: [Stored], from: Size, edit rows: Rows) {
  require scores.size == @fields.size
  claim rows.count == old rows.count
  claim if (old rows).are_blank_from(0) {
    @are_packed(scores, from, rows, scores.size) and rows.are_blank_from(@bits)
  }

  var numbers = List.filled(rows.count, u64(0))
  for rule, stored in scores {
    invariant if (old rows).are_blank_from(0) {
      @are_packed(scores, from, rows, rule)
        and rows.are_blank_from(@bits)
        and every later in rule..scores.size {
          every row in 0..rows.count { rows.number(@slots[later], row) == 0 }
        }
    }

    fill_with_codes(@fields[rule], @places[rule], stored, from, edit numbers)
    rows.put(@slots[rule], numbers)
  }
}

// Under each of the first `count` rules, every row has the code of its candidate's score.
pub spec fn Keys.are_packed(self, scores: [Stored], from: Int, rows: Rows, count: Int) -> Bool {
  count <= scores.size
    and count <= @fields.size
    and count <= @places.size
    and every rule in 0..count {
      every row in 0..rows.count {
        @fields[rule].has_code(
          scores[rule].score_with(@places[rule], from + row),
          rows.number(@slots[rule], row),
        )
      }
    }
}

// A field's codes are evenly spaced, so those of a batch's lowest and highest scores give the rest.
simd fn fill_with_codes(
  field: Field,
  places: Places,
  stored: Stored,
  from: Size,
  edit numbers: [u64],
) {
  claim every i, code in numbers { field.has_code(stored.score_with(places, from + i), code) }

  simd512.enable()
  stored.offsets.widen(from, edit numbers)
  missing = if stored.has_missing { field.code(none) } else { 0 }
  span = stored.span else return numbers.fill(missing)
  scale = 10.pow(places - stored.places)
  lowest = field.code(span.lowest * scale)
  spec offsets = numbers
  if scale > 1 {
    for edit number in numbers {
      number = if number == 0 { 0 } else { (number - 1) * u64(scale) + 1 }
    }
  }

  prove every i, number in numbers {
    if offsets[i] == 0 {
      number == 0 and stored.has_missing and stored.score_with(places, from + i) is none
    } else {
      1 <= number <= span.highest * scale - span.lowest * scale + 1
        and stored.score_with(places, from + i) == span.lowest * scale + number - 1
    }
  } by {
    if offsets[i] > 0 {
      scaling_keeps_order(offsets[i] - 1, span.highest - span.lowest, scale)
    }
  }

  if field.code(span.highest * scale) > lowest {
    for edit number in numbers {
      number = if number == 0 { missing } else { lowest + number - 1 }
    }
  } else {
    for edit number in numbers {
      number = if number == 0 { missing } else { lowest + 1 - number }
    }
  }
}

// Unpacks a candidate's score under one rule.
pub fn Keys.score(self, records: Records, candidate: Candidate, rule: Size) -> Units? {
  @fields[rule].score(records.select([candidate]).numbers(@slots[rule])[0])
}

// A row's code under each rule.
pub spec fn Keys.codes_at(self, rows: Rows, row: Int) -> [u64] {
  @slots.map(slot => rows.number(slot, row))
}

// The same for a candidate.
pub spec fn Keys.codes_of(self, records: Records, candidate: Int) -> [u64] {
  @slots.map(slot => records.number(slot, candidate))
}

pub fn Keys.codes(self, rows: Rows, row: Size) -> List<u64> {
  claim result == @codes_at(rows, row)

  one = rows.select([u16(row)])
  @slots.map(slot => one.numbers(slot)[0])
}

// What placed a candidate: a rule's position, or `Keys.tie()`. The reports add two more after
// those, `Results.top()` and `Results.unqualified()`.
pub type Decider = u32

pub fn Keys.tie(self) -> Decider { u32(@fields.size) }

// `rule` is the first under which two candidates' codes differ, or one past the last if none is.
pub spec fn is_decider(rule: Int, a: [u64], b: [u64]) -> Bool {
  0 <= rule <= a.size
    and a.size == b.size
    and (every earlier in 0..rule { a[earlier] == b[earlier] })
    and (rule == a.size or a[rule] != b[rule])
}

// Rows are compared this many at a time.
const lanes = 16

// Returns, for each row, the first rule that tells it from the row before. The first row has
// nothing to differ from.
pub simd fn Keys.deciders(self, rows: Rows) -> List<Decider> {
  claim result.size == rows.count
  claim every row, rule in result {
    is_decider(rule, @codes_at(rows, max(row - 1, 0)), @codes_at(rows, row))
  } by {
    last_piece_decides(self, rows, row)
  }

  simd512.enable()
  var deciders = List<Decider>()
  deciders.reserve_exact(rows.count)
  if rows.count > 0 { deciders.push(@tie()) }
  while deciders.size + lanes <= rows.count {
    var found = [u64(@tie()); lanes], narrowed = [Decider(0); lanes]
    for done, piece in @pieces {
      invariant every k in 0..lanes { found[k] == @last_to_differ(done, rows, deciders.size + k) }

      words = rows.word(piece.word)[deciders.size - 1..][..lanes + 1]
      for k in 0..lanes {
        found[k] = if (words[k] ^ words[k + 1]) & piece.bits != 0 {
          u64(piece.rule)
        } else {
          found[k]
        }
      }
    }

    for k in 0..lanes { narrowed[k] = u32(found[k]) }
    deciders.extend(narrowed)
  }

  for row in deciders.size..rows.count {
    invariant deciders.size == row
    invariant every earlier, rule in deciders {
      rule == @last_to_differ(@pieces.size, rows, earlier)
    }

    differing = @pieces.last_where(
      piece => (rows.word(piece.word)[row - 1] ^ rows.word(piece.word)[row]) & piece.bits != 0
    )
    deciders.push(differing?.rule else @tie())
  }

  deciders
}
