fn column_of(cells: [Str]) -> ScoreColumn {
  var column = ScoreColumn.new()
  for cell in cells { column.push(parse(cell, :number)) }
  column
}

test "numbers are read exactly" {
  expect parse("87", :number) == Score { units: 87 }
  expect parse(" -12.25 ", :number) == Score { units: -1225, places: 2 }
  expect parse("+.5", :number) == Score { units: 5, places: 1 }
  expect parse("099.9999990", :number) == Score { units: 99_999_999, places: 6 }
  expect parse(each("0", "-0", "0.", "-0.000", ".0"), :number) == Score { units: 0 }
}

test "only a blank cell is a missing score" {
  expect parse(each("", "  "), each(Kind.all)) is none
  expect parse(
    each("NA", "-", ".", "1e3", "1,5", "1.2.3", "--1", "1 2", "1.-2", "５"),
    :number,
  ) fails :not_a_number
}

test "a number has up to 18 digits, apart from zeros that say nothing" {
  expect parse("-999999999999999999", :number) == Score { units: -max_units }
  expect parse("0.000000000000000001", :number) == Score { units: 1, places: 18 }
  expect parse("00000000000000000007.00000000000000000000", :number) == Score { units: 7 }
  expect parse(
    each("1000000000000000000", "0.0000000000000000001", "1.000000000000000001"),
    :number,
  ) fails :too_many_digits
}

test "a date is its day number" {
  expect parse("1970-01-02", :date) == Score { units: 1 }
  expect parse("1969-12-31", :date) == Score { units: -1 }
  expect Score { units: 13_938 }.written(:date) == "2008-02-29"
  expect parse(each("2009-02-29", "29/02/2008", "2008-2-9", "20080229"), :date) fails :not_a_date
}

test "a score reads back as it's written" (score: Score) {
  again = parse(score.written(:number), :number) else panic("it isn't blank")
  expect again.units * 10.pow(score.places - again.places) == score.units
}

test "a column counts in the unit of its finest score" {
  column = column_of(["7", "", "-0.5", "1.25", "3"])
  expect column.places == 2 and column.scores() == [700, none, -50, 125, 300]
}

test "a column has the same range and places wherever it was joined" {
  cells: List<Str> = ["7", "", "-0.5", "1.25", "3"]
  cut = each(0..=5)
  var joined = ScoreColumn.new()
  for part in [cells[..cut], cells[cut..]] { joined.push_extremes(column_of(part).stored()) }
  stored = joined.stored()
  expect stored.span == Span { lowest: -50, highest: 700 }
  expect stored.places == 2 and stored.has_missing
}

test "stored scores count up from the lowest, and a missing one stays apart" {
  expect column_of(["7", "", "-0.5", "0"]).stored().offsets.list() == [76, 0, 1, 6]
  expect column_of([""]).stored().span is none and not column_of(["0"]).stored().has_missing
}

test "a column that can't be exact is refused" {
  expect column_of(["99999999999999999", "0.5"]).scores() == [999_999_999_999_999_990, 5]
  expect column_of(["100000000000000000", "0.5"]) fails TooWide {}
  expect column_of(["0.000000000000000001", "-100"]) fails TooWide {}
}
