// Packs each candidate's codes into one key, so that the better candidate has the smaller key.
//
// The fields lie side by side with no padding, the first rule's in the highest bits. A key takes as
// many 64-bit words as it needs, least significant first, and a field may straddle two of them.
import ./field { Field, Width }
import ./scores { Column, Units }

// A candidate's position in the input, from 0.
pub type Candidate = u32

// In a loop over candidates in merit order, how far ahead to ask for their memory.
pub const prefetch_distance = 24

pub const max_digit_bits = 32

// Some adjacent bits of a key, which one counting pass sorts by.
pub data Digit { low_bit: Size, width: Int where 1 <= it <= max_digit_bits }

// A block's keys stay in the cache while each field in turn is added to them.
const block_candidates = 2048

pub type Keys {
  pub readonly count: Size,
  pub readonly bits: Size,
  pub readonly fields: List<Field>,
  words_per_key: Size where it > 0,
  words: List<u64>,
  rule_at_bit: List<Size>,
}

// `fields` has the measurements of `columns`, each of which has `count` scores.
pub fn Keys.pack(count: Size, fields: [Field], columns: [Column]) -> Keys {
  require fields.size == columns.size, columns.all(column => column.units.size == count)

  var rule_at_bit = List<Size>()
  for rule, field in reverse fields { rule_at_bit.grow_by(field.width(), rule) }
  bits = rule_at_bit.size
  words_per_key = max(bits.ceil_div(64), 1)

  var words = List.filled(count * words_per_key, u64(0))
  words.parallel_chunks(block_candidates * words_per_key, (first_word, edit block) => {
    first = first_word / words_per_key
    end = first + block.size / words_per_key
    var low_bit = bits
    for rule, field in fields {
      low_bit -= field.width()
      add_field(edit block, words_per_key, low_bit, field, columns[rule].units[first..end])
    }
  })

  Keys { count, bits, fields: fields.list(), words_per_key, words, rule_at_bit }
}

fn add_field(
  edit block: [u64],
  words_per_key: Size,
  low_bit: Size,
  field: Field,
  scores: [Units?],
) {
  if field.width() == 0 { return }
  shift = low_bit % 64
  straddles = shift + field.width() > 64
  for i, score in scores {
    code = field.code(score)
    at = i * words_per_key + low_bit / 64
    block[at] |= code <<% shift
    if straddles { block[at + 1] |= code >> (64 - shift) }
  }
}

pub inline fn Keys.digit(self, candidate: Candidate, digit: Digit) -> u32 {
  u32(@bits_at(candidate, digit.low_bit, digit.width))
}

pub inline fn Keys.prefetch(self, candidate: Candidate) {
  @words.prefetch(Int(candidate) * @words_per_key)
}

// Unpacks a candidate's score under one rule.
pub fn Keys.score(self, candidate: Candidate, rule: Size) -> Units? {
  field = @fields[rule]
  if field.width() == 0 { return field.score(0) }
  low_bit = @fields[rule + 1..].sum(later => Int(later.width()))
  field.score(@bits_at(candidate, low_bit, field.width()))
}

inline fn Keys.bits_at(self, candidate: Candidate, low_bit: Size, width: Width) -> u64 {
  at = Int(candidate) * @words_per_key + low_bit / 64
  shift = low_bit % 64
  var bits = @words[at] >> shift
  if shift + width > 64 { bits |= @words[at + 1] <<% (64 - shift) }
  bits & ((u64(1) << width) - 1)
}

// Returns the position of the first rule that tells two candidates apart, or none if they're tied.
// That rule owns the highest bit in which their keys differ.
pub inline fn Keys.deciding_rule(self, a: Candidate, b: Candidate) -> Size? {
  for word in reverse 0..@words_per_key {
    difference = @words[Int(a) * @words_per_key + word] ^ @words[Int(b) * @words_per_key + word]
    if difference != 0 { return @rule_at_bit[64 * word + difference.bit_width() - 1] }
  }

  none
}
