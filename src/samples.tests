// Generated score sheets, and the plain versions that the packed keys are compared with.
import random
import ./field { Field }
import ./keys { Keys }
import ./rule { Order, Placement, Rule }
import ./scores { Column, Score, Units }

// A column has at most four scores, so that later rules often have ties to break. They can be far
// apart, so that keys take several words.
pub data SampleRule {
  is_larger_better: Bool,
  missing: Placement,
  low_bits: Bits,
  high_bits: Bits,
  seed: u8,
}

pub type Bits = Int where 0 <= it <= 59

// Returns a rule's score for each of `count` candidates.
pub fn sample_scores(rule: SampleRule, count: Size) -> List<Units?> {
  var rng = random.new(rule.seed)
  var choices: List<Units?> = [0, 1 - (1 << rule.low_bits), (1 << rule.high_bits) - 1, none]
  if rule.seed % 2 == 1 { choices.pop() }
  List.filled_by(count, _ => choices[rng.below(choices.size)])
}

pub fn sample_keys(rules: [SampleRule], count: Size) -> Keys {
  var fields = List<Field>(), columns = List<Column>()
  for sample in rules {
    var column = Column.new()
    for score in sample_scores(sample, count) { column.push(score.map(units => Score { units })) }
    order: Order = if sample.is_larger_better { :highest } else { :lowest }
    fields.push(Field.measure(Rule { column: "x", order, missing: sample.missing }, column.units))
    columns.push(column)
  }

  Keys.pack(count, fields, columns)
}

// Returns, for each candidate, what a comparison sort would compare: a pair for each rule.
pub fn plain_keys(rules: [SampleRule], count: Size) -> List<List<(Int, Int)>> {
  var rows = List.filled(count, List<(Int, Int)>())
  for rule in rules {
    for candidate, score in sample_scores(rule, count) {
      rows[candidate].push(match score {
        some(units) => (0, if rule.is_larger_better { -units } else { units })
        none => (if rule.missing is :first { -1 } else { 1 }, 0)
      })
    }
  }

  rows
}
