fn total_of(cells: [Str]) -> Score? { of(cells.map(cell => scores.parse(cell, :number))) }

const largest = "999999999999999999"
const finest = "0.000000000000000001"

test "a total is exact, and has no more places than it needs" {
  expect total_of(["0.1", "0.2"]) == Score { units: 3, places: 1 }
  expect total_of(["-0.7", "1"]) == Score { units: 3, places: 1 }
  expect total_of(["65.25", "64.75"]) == Score { units: 130 }
  expect total_of(["-3", "1.5", "-0.75", "-0.75"]) == Score { units: -3 }
  expect total_of([finest, "-1"]) == Score { units: -999_999_999_999_999_999, places: 18 }
}

test "one blank makes the total missing" {
  expect total_of(each<List<Str>>(["", "5"], ["5", ""], ["", ""], [largest, largest, ""])) is none
}

test "only the total has to fit in 18 digits, in any order" {
  var cells: List<Str> = [largest, largest, "-{largest}", "-{largest}", finest]
  cells.swap(each(0..5), each(0..5))
  expect total_of(cells) == Score { units: 1, places: 18 }
  expect total_of(["999999999999999998", "0.5", "0.5"]) == scores.parse(largest, :number)
  expect total_of([largest, each("1", "0.5", "-0.5")]) fails TooLong {}
  expect total_of(["-{largest}", "-1"]) fails TooLong {}
  expect total_of([finest, "1"]) fails TooLong {}
}

test "a sum may have any number of columns" {
  highs = List.filled(500, largest)
  expect total_of(highs) fails TooLong {}
  expect total_of(highs + [finest] + List.filled(500, "-999999999999999999"))
    == Score { units: 1, places: 18 }
}

test "two scores add up as they do in the finest unit" (a: Score, b: Score) {
  var units = i128(0), places = max_digits
  for score in [a, b] {
    units += i128(score.units) * 10.pow(max_digits - score.places)
  }

  while places > 0 and units % 10 == 0 { (units, places) = (units / 10, places - 1) }
  if Units.of(units) is some(fitting) {
    expect of([a, b]) == Score { units: fitting, places }
  } else {
    expect of([a, b]) fails TooLong {}
  }
}
