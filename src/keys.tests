import ./rule { Placement, Rule }
import ./samples { SampleRule, keys_of, plain_keys, sample_keys, sample_scores }
import ./scores { ScoreColumn, Score }

type Count = Int where 0 <= it <= 12

fn digit_of(records: Records, candidate: Int, digit: Digit) -> u32 {
  records.select([u32(candidate)]).small_numbers(digit.slot())[0]
}

fn Keys.bits_from_top(self, records: Records, candidate: Int) -> List<u32> {
  List.filled_by(@bits, i => digit_of(records, candidate, Digit {
    low_bit: @bits - 1 - i,
    width: 1,
  }))
}

test "a key, worked by hand" {
  var total = ScoreColumn.new(), age = ScoreColumn.new()
  for units in [300, 295, 298] { total.push(Score { units }) }
  for units in [18, 17, 19] { age.push(Score { units }) }
  (keys, records) = keys_of(
    [(Rule { name: "total", order: :highest }, total), (Rule { name: "age", order: :lowest }, age)],
    3,
  )

  expect keys.bits == 5 and records.select([0, 1, 2]).word(0) == [0b000_01, 0b101_00, 0b010_10]
}

test "a batch with fewer places gets the codes that the field gives its scores" {
  rule = Rule { name: "x", order: each(:highest, :lowest), missing: each(Placement.all) }
  var coarse = ScoreColumn.new()
  for units in [7, -3, 0] { coarse.push(Score { units }) }
  coarse.push(none)
  field = Field.measure(rule, [-425, none, 900])
  keys = Keys.new([field], [2])
  batches: List<List<Stored>> = [[coarse.stored()]]
  records = Records.pack(batches, [4], keys.bits, (batch, from, edit rows) => {
    keys.pack(batch, from, edit rows)
  })

  scores: List<Units?> = [700, -300, 0, none]
  expect records.select([0, 1, 2, 3]).word(0) == scores.map(score => field.code(score))
}

test "keys compare as the rules do, and name the first that differs" (
  rules: List<SampleRule>,
  count: Count,
) {
  (keys, records) = sample_keys(rules, count)
  plain = plain_keys(rules, count)
  packed = List.filled_by(count, candidate => keys.bits_from_top(records, candidate))
  for a in 0..count {
    for b in 0..count {
      first_difference =
        List.filled_by(rules.size, rule => plain[a][rule] != plain[b][rule]).find(true)
      expect keys.deciders(records.select([u32(a), u32(b)]))[1]
        == (first_difference else rules.size)
      expect (packed[a] < packed[b]) == (plain[a] < plain[b])
    }
  }
}

test "many rows at once get the deciders that they get in pairs" (rules: List<SampleRule>) {
  (keys, records) = sample_keys(rules, 40)
  everyone = List.filled_by(40, candidate => u32(candidate))
  expect keys.deciders(records.select(everyone))[1..]
    == List.filled_by(39, i => keys.deciders(records.select(everyone[i..i + 2]))[1])
}

test "every score can be unpacked from its key" (rules: List<SampleRule>, count: Count) {
  (keys, records) = sample_keys(rules, count)
  for i, rule in rules {
    expect List.filled_by(count, candidate => keys.score(records, u32(candidate), i))
      == sample_scores(rule, count)
  }
}

test "a digit can start at any bit, and straddle two words" {
  rule = SampleRule { is_larger_better: true, missing: :last, low_bits: 50, high_bits: 41, seed: 0 }
  (keys, records) =
    sample_keys([rule, SampleRule { ..rule, seed: 2 }, SampleRule { ..rule, seed: 4 }], 8)
  expect keys.bits > 128
  width = each(2, 13, 32)
  for candidate in 0..8 {
    bits = keys.bits_from_top(records, candidate).reversed()
    for low_bit in 0..=keys.bits - width {
      var expected = u32(0)
      for i in 0..width { expected |= bits[low_bit + i] << i }
      expect digit_of(records, candidate, Digit { low_bit, width }) == expected
    }
  }
}
