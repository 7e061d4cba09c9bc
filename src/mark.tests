import ./list_name { Reading }
import ./samples { mark_of }

fn meets(cell: Str, text: Str) -> Bool {
  mark = mark_of(text)
  mark.is_met_by(scores.parse(cell, mark.kind))
}

test "a mark names its column, its bound, its value and perhaps a list" {
  expect mark_of(" total :min: 99.50") == Mark {
    written: " total :min: 99.50",
    column: "total",
    bound: :min,
    kind: :number,
    value: Score { units: 995, places: 1 },
    list: none,
  }

  dated = mark_of("born:max:1970-01-03:category=SC")
  expect dated.bound == :max and dated.kind == :date and dated.value == Score { units: 2 }
  expect dated.list?.readings == [Reading { column: "category", label: "SC" }]
}

test "a column or a label may have colons" {
  mark = mark_of("time:min:max:5:a:b=c:min:7")
  expect mark.column == "time:min" and mark.bound == :max and mark.value == Score { units: 5 }
  expect mark.list?.readings == [Reading { column: "a:b", label: "c:min:7" }]
}

test "nothing in a mark is guessed" {
  text = each(
    "",
    "total",
    "total:min",
    "total:min:",
    "total:min: ",
    "min:5",
    " :min:5",
    "total:least:5",
    "total:min:AB",
    "total:min:1e3",
    "total:min:1000000000000000000",
    "born:min:2009-02-29",
    "total:min:5:",
    "total:min:5:overall",
    "total:min:5:category=",
    "total:min:5:=SC",
  )
  expect Mark.read(text) is none
}

test "a score that equals the value meets a mark, and a blank meets none" {
  bound = each("min", "max")
  expect meets("100.0", "x:{bound}:100") and meets("2008-02-29", "x:{bound}:2008-02-29")
  expect not meets("", "x:{bound}:{each("0", "-999999999999999999", "999999999999999999")}")
}

test "nothing is rounded to compare a score with a mark" {
  expect meets("93.24", "x:min:93.2362") and not meets("93.23", "x:min:93.2362")
  expect meets("93.23", "x:max:93.2362") and not meets("93.24", "x:max:93.2362")
  expect meets("-1", "x:min:-1.5") and not meets("-2", "x:min:-1.5")
  expect meets("999999999999999999", "x:min:0.000000000000000001")
  expect not meets("0", "x:min:0.000000000000000001")
  expect not meets("-0.999999999999999999", "x:max:-999999999999999999")
}
