// Adds up a candidate's scores exactly, for a rule on the sum of several columns.
import ./scores { Column, Places, Score, Units, max_digits, powers_of_ten }

// Every score is a whole number of the finest unit, and this many of those make 1.
const one = 1_000_000_000_000_000_000

// The total has more than `max_digits` digits.
pub type TooLong {}

// The total is missing if any of the scores is. It has no more places than it needs, like a score
// that's read from a cell. Only the total has to fit in a Score, so the order doesn't matter.
pub fn of(scores: [Score?]) -> Score? fails TooLong {
  // Many scores in the finest unit could overflow even an i128, so whole numbers are kept apart.
  var wholes = i128(0), fractions = i128(0)
  for given in scores {
    score = try given
    scale = powers_of_ten[score.places]
    wholes += score.units / scale
    fractions += score.units % scale * powers_of_ten[max_digits - score.places]
  }

  whole = Int.of(wholes + fractions / one) else fail TooLong {}
  shortest(whole, Int(fractions % one))
}

// Adds to `totals` the total of each of the first `count` rows of the `summed` columns.
pub fn push_each(edit totals: Column, summed: [Column], count: Size) {
  var scores = List<Score?>.filled(summed.size, none)
  for row in 0..count {
    for i, column in summed { scores[i] = column.score(row) }
    totals.push(of(scores))
  }
}

// Returns whole + fraction / one. The two may differ in sign.
fn shortest(whole: Int, fraction: Int) -> Score fails TooLong {
  var places: Places = 0
  while fraction % powers_of_ten[max_digits - places] != 0 { places += 1 }
  units = i128(whole) * powers_of_ten[places] + fraction / powers_of_ten[max_digits - places]
  Score { units: Units.of(units) else fail TooLong {}, places }
}
