// Adds up a candidate's scores exactly, for a rule on the sum of several columns.
part proofs/total

import ./scores { ScoreColumn, Places, Score, Units, is_score, max_digits, no_score, powers_of_ten }

// Every score is a whole number of the finest unit, and this many of those make 1.
const one = 1_000_000_000_000_000_000

// The total has more than `max_digits` digits.
pub type TooLong {}

// The number units / 10^places, in the finest unit.
spec fn finest(units: Int, places: Int) -> Int { units * 10.power(max(max_digits - places, 0)) }

spec fn exact_sum(scores: [Score?]) -> Int {
  scores.sum(score => if score is some(known) { finest(known.units, known.places) } else { 0 })
}

spec fn is_shortest(score: Score) -> Bool { score.places == 0 or score.units % 10 != 0 }

// The total is missing if any of the scores is. It has no more places than it needs, like a score
// that's read from a cell. Only the total has to fit in a Score, so the order doesn't matter.
pub fn of(scores: [Score?]) -> Score? fails TooLong {
  claim (succeeds and result is none) == scores.has(none)
  claim if succeeds and result is some(total) {
    finest(total.units, total.places) == exact_sum(scores) and is_shortest(total)
  }

  claim if fails {
    every score: Score { finest(score.units, score.places) != exact_sum(scores) }
  }

  // Many scores in the finest unit could overflow even an i128, so whole numbers are kept apart.
  var wholes = i128(0), fractions = i128(0)
  for done, given in scores {
    invariant wholes * one + fractions == exact_sum(scores[..done])

    score = try given
    scale = powers_of_ten[score.places]
    wholes += score.units / scale
    fractions += score.units % scale * powers_of_ten[max_digits - score.places]
  }

  whole = Int.of(wholes + fractions / one) else fail TooLong {}
  shortest(whole, Int(fractions % one))
}

// Adds to `totals` the total of each of the first `count` rows of the `summed` columns.
pub fn push_each(edit totals: ScoreColumn, summed: [ScoreColumn], count: Size) {
  spec start = old totals.units.size
  claim if succeeds {
    totals.continues(old totals) and totals.units.size == start + count and every row in 0..count {
      is_total(totals.units[start + row], totals.places, summed, row)
    }
  }

  spec before = totals
  var cells = List<Score?>.filled(summed.size, none)
  for row in 0..count {
    invariant totals.continues(before)
      and totals.units.size == start + row
      and cells.size == summed.size
    invariant every done in 0..row {
      is_total(totals.units[start + done], totals.places, summed, done)
    }

    for i, column in summed {
      invariant cells[..i].has(none) == summed[..i].any(earlier => not has_score(earlier, row))
      invariant if not cells[..i].has(none) { exact_sum(cells[..i]) == row_sum(summed[..i], row) }

      cells[i] = column.score(row)
    }

    spec last = totals
    total = of(cells)
    totals.push(total)
    proof scores.continuing_twice(before, last, totals)
    prove every done in 0..row {
      is_total(totals.units[start + done], totals.places, summed, done)
    } by {
      finer_units_say_the_same(last.units[start + done], last.places, totals.places)
    }

    proof if total is some(known) {
      finer_units_say_the_same(known.units, known.places, totals.places)
    }
  }
}

// It's `no_score` if a column has no score in that row, and otherwise exactly their sum.
spec fn is_total(units: Int, places: Int, summed: [ScoreColumn], row: Int) -> Bool {
  if summed.any(column => not has_score(column, row)) { return units == no_score }
  is_score(units) and finest(units, places) == row_sum(summed, row)
}

spec fn has_score(column: ScoreColumn, row: Int) -> Bool {
  column.units.get(row) is some(units) and is_score(units)
}

spec fn row_sum(summed: [ScoreColumn], row: Int) -> Int {
  summed.sum(column => finest(column.units.get(row) else 0, column.places))
}

// Returns whole + fraction / one. The two may differ in sign.
fn shortest(whole: Int, fraction: Int) -> Score fails TooLong {
  claim if succeeds {
    finest(result.units, result.places) == whole * one + fraction and is_shortest(result)
  }

  claim if fails {
    every score: Score { finest(score.units, score.places) != whole * one + fraction }
  }

  var places: Places = 0
  while fraction % powers_of_ten[max_digits - places] != 0 {
    invariant every fewer in 0..places { fraction % powers_of_ten[max_digits - fewer] != 0 }

    places += 1
  }

  units = i128(whole) * powers_of_ten[places] + fraction / powers_of_ten[max_digits - places]
  prove finest(units, places) == whole * one + fraction
  prove places == 0 or units % 10 != 0
  prove every score: Score {
    if finest(score.units, score.places) == finest(units, places) { is_score(units) }
  } by {
    shortest_is_smallest(units, places, score.units, score.places)
  }

  Score { units: Units.of(units) else fail TooLong {}, places }
}

// Scores that add up to the same number have the very same total, or are both refused.
pub proof fn equal_sums_tie(first: [Score?], second: [Score?]) {
  require first.has(none) == second.has(none), exact_sum(first) == exact_sum(second)
  claim if of(first) returns total and of(second) returns other { total == other }
  claim not (of(first) succeeds and of(second) fails)

  prove every a: Score {
    every b: Score {
      if is_shortest(a)
          and is_shortest(b)
          and finest(a.units, a.places) == finest(b.units, b.places) {
        a == b
      }
    }
  } by {
    shortest_is_smallest(a.units, a.places, b.units, b.places)
    shortest_is_smallest(b.units, b.places, a.units, a.places)
  }
}

pub proof fn order_is_ignored(first: [Score?], second: [Score?]) {
  require is_permutation(first, second)
  claim if of(first) returns total and of(second) returns other { total == other }
  claim not (of(first) succeeds and of(second) fails)

  equal_sums_tie(first, second)
}
