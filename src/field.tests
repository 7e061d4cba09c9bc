fn codes(rule: Str, column: [Units?]) -> List<u64> {
  field = Field.measure(Rule.read(rule) else panic("that's a rule"), column)
  column.map(score => field.code(score))
}

fn width_of(column: [Units?]) -> Int {
  Field.measure(Rule { name: "x", order: :highest, missing: :last }, column).width()
}

test "the best score has the code 0" {
  expect codes("x:highest", [1000, 1003, 998]) == [3, 0, 5]
  expect codes("x:lowest", [1000, 1003, 998]) == [2, 5, 0]
}

test "a missing score isn't a zero" {
  expect codes("x:highest:missing-last", [0, none, -2, 1]) == [1, 4, 3, 0]
  expect codes("x:highest:missing-first", [0, none, -2, 1]) == [2, 0, 4, 1]
  expect codes("x:lowest:missing-last", [0, none, -2, 1]) == [2, 4, 0, 3]
}

test "a field is only as wide as its real range" {
  expect width_of([]) == 0 and width_of([none, none]) == 0 and width_of([70, 70]) == 0
  expect width_of([1000, 1255]) == 8 and width_of([1000, 1256]) == 9
  expect width_of([1000, 1255, none]) == 9
  expect width_of([-999_999_999_999_999_999, none, 999_999_999_999_999_999]) == 61
}
