import ./rule { Rule }
import ./samples { SampleRule, plain_keys, sample_keys, sample_scores }
import ./scores { Score }

type Count = Int where 0 <= it <= 12

fn Keys.bits_from_top(self, candidate: Int) -> List<u32> {
  List.filled_by(@bits, i => @digit(u32(candidate), Digit { low_bit: @bits - 1 - i, width: 1 }))
}

test "a key, worked by hand" {
  var total = Column.new(), age = Column.new()
  for units in [300, 295, 298] { total.push(Score { units }) }
  for units in [18, 17, 19] { age.push(Score { units }) }
  fields = [
    Field.measure(Rule { column: "total", order: :highest }, total.units),
    Field.measure(Rule { column: "age", order: :lowest }, age.units),
  ]

  keys = Keys.pack(3, fields, [total, age])
  expect keys.bits == 5 and keys.words == [0b000_01, 0b101_00, 0b010_10]
}

test "keys compare as the rules do, and name the first that differs" (
  rules: List<SampleRule>,
  count: Count,
) {
  keys = sample_keys(rules, count)
  plain = plain_keys(rules, count)
  packed = List.filled_by(count, candidate => keys.bits_from_top(candidate))
  for a in 0..count {
    for b in 0..count {
      first_difference =
        List.filled_by(rules.size, rule => plain[a][rule] != plain[b][rule]).find(true)
      expect keys.deciding_rule(u32(a), u32(b)) == first_difference
      expect (packed[a] < packed[b]) == (plain[a] < plain[b])
    }
  }
}

test "every score can be unpacked from its key" (rules: List<SampleRule>, count: Count) {
  keys = sample_keys(rules, count)
  for i, rule in rules {
    expect List.filled_by(count, candidate => keys.score(u32(candidate), i))
      == sample_scores(rule, count)
  }
}

test "a digit can start at any bit, and straddle two words" {
  rule = SampleRule { is_larger_better: true, missing: :last, low_bits: 50, high_bits: 41, seed: 0 }
  keys = sample_keys([rule, SampleRule { ..rule, seed: 2 }, SampleRule { ..rule, seed: 4 }], 8)
  expect keys.words_per_key == 3
  width = each(2, 13, 32)
  for candidate in 0..8 {
    bits = keys.bits_from_top(candidate).reversed()
    for low_bit in 0..=keys.bits - width {
      var expected = u32(0)
      for i in 0..width { expected |= bits[low_bit + i] << i }
      expect keys.digit(u32(candidate), Digit { low_bit, width }) == expected
    }
  }
}
