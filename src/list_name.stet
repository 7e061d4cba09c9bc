// COLUMN=LABEL, as an option writes it.
import unicode

// A column's name or a label may have an `=` of its own, so there's a reading for each one.
pub data ListName { readings: List<Reading> } where readings.size > 0

pub data Reading { column: Text, label: Text }

pub fn Reading.name(self) -> Text { "{@column}={@label}" }

pub fn ListName.parse(text: Str) -> ListName? {
  var readings = List<Reading>()
  for at, byte in text.bytes {
    if byte != '=' { continue }
    (column, label) = (unicode.trim(text[..at]), unicode.trim(text[at + 1..]))
    if not column.is_empty() and not label.is_empty() { readings.push(Reading { column, label }) }
  }

  if readings.is_empty() { none } else { ListName { readings } }
}

// Returns the first reading whose column is one of these.
pub fn ListName.among(self, columns: [Text]) -> Reading? {
  @readings.first_where(reading => columns.has(reading.column))
}

test "a name is cut at the first = that leaves one of the columns" {
  name = ListName.parse(" a=b = c ") else panic("it's a name")
  expect name.among(["a=b", "a"]) == Reading { column: "a", label: "b = c" }
  expect name.among(["a=b"]) == Reading { column: "a=b", label: "c" }
  expect name.among(["b"]) is none
}

test "a name needs a column and a label" {
  expect ListName.parse(each("", "a", "=", "a=", "a= ", "=b", " =b")) is none
}
