import ./rule { Kind }

fn window_of(cells: [Text]) -> Window {
  var window = Window.new(2)
  text = cells.map(cell => "9,{cell}\n").join("")
  _ = window.load(text.size, cells.size, (edit to) => to.copy_from(text))
    else panic("those are rows")
  window
}

// Returns the plain parser's score in units of `places`, or none if it refuses the cell.
fn plain_units(cell: Str, kind: Kind, places: Int) -> Int? {
  score = (scores.parse(cell, kind) catch _ { return none }) else return no_score
  score.units * 10.pow(places - score.places)
}

test "each takes the shapes that it's for" {
  expect small_numbers(window_of(["100", "-25", "", "0", "9999"]), 1)
    == [100, -25, no_score, 0, 9999]
  expect decimals(window_of(["-12.50", "", "7", ".25"]), 1, 1) == ([-1250, no_score, 700, 25], 2)
  expect decimals(window_of(["1234567.12345678", "12345678"]), 1, 0)
    == ([123456712345678, 1234567800000000], 8)
  expect dates(window_of(["2008-02-29", ""]), 1) == [13_938, no_score]
  expect id_numbers(window_of(["7", "00000007", "999999999999999"]), 1)
    == [17, 100_000_007, 1_999_999_999_999_999]
}

test "every short cell is left alone, or read as the plain parsers read it" {
  (before, after) = each(("", ""), ("123456", ""), ("", "123450"), ("1234567.", "12345"))
  var middles: List<Text> = [""]
  for _ in 0..=4 {
    for cell in middles.map(middle => before + middle + after) {
      window = window_of([cell])
      if small_numbers(window, 1) is some([units]) { expect units == plain_units(cell, :number, 0) }
      if decimals(window, 1, 0) is some(([units], places)) {
        expect units == plain_units(cell, :number, places)
        expect places == (scores.parse(cell, :number)?.places else 0)
      }

      expect id_numbers(window, 1).map(numbers => numbers[0]) == ids.number_of(cell)
    }

    middles = middles.flat_map(middle => ["0", "9", "-", ".", ":"].map(next => middle + next))
  }
}

test "every day and month is a date just when the calendar says so" {
  year = each(1, 4, 100, 400, 1900, 1969, 2000, 2007, 2008, 2100, 9999)
  for month in 0..=13 {
    for day in 0..=32 {
      cell = "{year.zero_pad(4)}-{month.zero_pad(2)}-{day.zero_pad(2)}"
      expect dates(window_of([cell]), 1).map(days => days[0]) == plain_units(cell, :date, 0)
    }
  }
}

test "every year starts on the right day" {
  for first in 1..10_000 by 1000 {
    cells = List.filled_by(min(1000, 10_000 - first), i => "{(first + i).zero_pad(4)}-03-01")
    expect dates(window_of(cells), 1) == cells.filter_map(cell => plain_units(cell, :date, 0))
  }
}

test "a date with any one byte changed isn't misread" {
  var cell = "2008-12-19".bytes.list()
  cell[each(0..10)] = each('/', ':', '-', ' ', '0', 'a')
  text = cell.utf8_lossy()
  expect dates(window_of([text]), 1).map(days => days[0]) == plain_units(text, :date, 0)
}
