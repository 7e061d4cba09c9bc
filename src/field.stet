// Turns one rule's scores into codes: small numbers from 0 up, where smaller is better.
//
// A field is as narrow as the scores that really occur allow. Scores from -75 to 300 take 9 bits,
// and a column in which everyone has the same score takes none.
import ./rule { Placement, Rule }
import ./scores { Span, Units }

// `span` is none if nobody has a score, and `missing` is none if nobody lacks one.
pub type Field {
  pub readonly span: Span?,
  pub readonly missing: Placement?,
  is_larger_better: Bool,
}

pub type Width = Int where 0 <= it <= 61

pub fn Field.measure(rule: Rule, column: [Units?]) -> Field {
  claim if accepts(rule, column) {
    every score in column { result.covers(score) }
  }

  claim result.is_larger_better == rule.order.is_larger_better
  claim result.missing == if column.has(none) { rule.missing } else { none }

  // The range is the real one: both of its ends are somebody's score.
  claim if result.span is some(span) { column.has(span.lowest) and column.has(span.highest) }

  Field.of(column, rule.order.is_larger_better, rule.missing)
}

// A mark is compared with the score that a code reads back as, so the codes may be in any order.
pub fn Field.measure_for_marks(column: [Units?]) -> Field {
  claim every score in column { result.covers(score) }
  claim (result.missing is not none) == column.has(none)
  claim if result.span is some(span) { column.has(span.lowest) and column.has(span.highest) }

  Field.of(column, false, :last)
}

fn Field.of(column: [Units?], is_larger_better: Bool, placement: Placement?) -> Field {
  var span: Span? = none, has_missing = false
  for score in column {
    if score is some(units) {
      so_far = span else Span { lowest: units, highest: units }
      span = Span { lowest: min(so_far.lowest, units), highest: max(so_far.highest, units) }
    } else {
      has_missing = true
    }
  }

  Field { span, missing: if has_missing { placement } else { none }, is_larger_better }
}

pub fn Field.covers(self, score: Units?) -> Bool {
  units = score else return @missing is not none
  @span is some(span) and span.lowest <= units <= span.highest
}

// A missing score has a code of its own, just before or just after all the others.
pub fn Field.code_count(self) -> Int {
  score_count = if @span is some(span) { span.highest - span.lowest + 1 } else { 0 }
  score_count + Int(@missing is not none)
}

pub fn Field.width(self) -> Width {
  claim @code_count() <= 1 << result
  claim result == 0 or @code_count() > 1 << (result - 1)

  if @code_count() == 0 { 0 } else { u64(@code_count() - 1).bit_width() }
}

pub inline fn Field.code(self, score: Units?) -> u64 {
  require @covers(score)
  claim result < @code_count()

  units = score else return if @missing == :first { 0 } else { u64(@code_count() - 1) }
  span = @span else panic("a field that covers a score has a span")
  from_best = if @is_larger_better { span.highest - units } else { units - span.lowest }
  u64(from_best + Int(@missing == :first))
}

// The reverse of `code`.
pub fn Field.score(self, code: u64) -> Units? {
  require code < @code_count()
  claim @covers(result) and @code(result) == code

  span = try @span
  from_best = Int(code) - Int(@missing == :first)
  if not (0 <= from_best <= span.highest - span.lowest) { return none }
  if @is_larger_better { span.highest - from_best } else { span.lowest + from_best }
}

// `code` is the code of this score, and of no other.
pub spec fn Field.has_code(self, score: Int?, code: u64) -> Bool {
  code < @code_count() and match (@score(code), score) {
    (some(decoded), some(units)) => decoded == units
    (none, none) => true
    else => false
  }
}

// The field has this rule's direction, and its place for any missing score.
pub spec fn Field.follows(self, rule: Rule) -> Bool {
  @is_larger_better == rule.order.is_larger_better
    and (@missing is none or @missing == rule.missing)
}

spec fn accepts(rule: Rule, column: [Units?]) -> Bool {
  rule.missing is not none or not column.has(none)
}

// What a rule means, in the spec's terms.
pub spec fn is_ahead(rule: Rule, a: Int?, b: Int?) -> Bool {
  match (a, b) {
    (some(x), some(y)) => if rule.order is :highest | :latest { x > y } else { x < y }
    (none, some(_)) => rule.missing == :first
    (some(_), none) => rule.missing == :last
    (none, none) => false
  }
}

// For any two candidates, the smaller code belongs to the one whom the rule puts ahead.
pub proof fn codes_follow_the_rule(rule: Rule, column: [Units?], a: Size, b: Size) {
  require accepts(rule, column), a < column.size, b < column.size
  claim (Field.measure(rule, column).code(column[a]) < Field.measure(rule, column).code(column[b]))
    == is_ahead(rule, column[a], column[b])
}

// The same for the codes that are packed into the keys, however they were worked out. It assumes
// that each code reads back as its score, so it doesn't cover the lemmas above and below, which are
// about `Field.code`. If a missing score shared the worst score's code, only they would be false.
pub proof fn packed_codes_follow_the_rule(
  rule: Rule,
  field: Field,
  a: Int?,
  a_code: u64,
  b: Int?,
  b_code: u64,
) {
  require field.follows(rule), field.has_code(a, a_code), field.has_code(b, b_code)
  claim (a_code < b_code) == is_ahead(rule, a, b)
  claim (a_code == b_code) == (a == b)
}

// The harm: two different scores, such as a missing one and a zero, never get the same code.
pub proof fn codes_hide_no_difference(field: Field, a: Units?, b: Units?) {
  require field.covers(a), field.covers(b)
  claim (field.code(a) == field.code(b)) == (a == b)
}
