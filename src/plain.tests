import tasks
import ./request { Request }
import ./samples { exclusion_of, first_piece, stored_scores, written_scores }
import ./rule { Rule }

fn batch_of(request: Request, sheet: [u8]) -> Batch {
  piece = first_piece(sheet)
  read(Layout.new(request, piece), piece)
}

fn read_sheet(sheet: [u8], id_column: Text? = none) -> List<Part> {
  rules: List<Rule> = [
    Rule { name: "total", order: :highest, missing: :last },
    Rule { name: "born", order: :earliest },
  ]

  batch_of(Request { id_column, rules, category_columns: ["quota"] }, sheet).parts
}

fn refusal(sheet: [u8]) -> Text {
  _ = read_sheet(sheet) catch e { return e.message() }
  "accepted"
}

const header = "roll,total,born,quota\n"

test "columns are found by name, and others are ignored" {
  [part] = read_sheet(
    "name, born ,total,roll,quota\nAsha,1970-01-03,9.5, R1 ,\nBen,1970-01-02,,R2,",
    "roll",
  ) else panic("a piece is one part")
  expect part.count == 2 and part.ids.into_texts().at(0) == "R1".bytes
  expect part.scores.map(stored_scores) == [[95, none], [2, 1]]
}

test "a spreadsheet's CSV is read" {
  [part] = read_sheet(
    "\u{feff}\"roll\",total,born,quota\r\n\r\n\"A,\"\"1\"\"\nx\",\"7\",1970-01-01,\r\n",
    "roll",
  ) else panic("a piece is one part")
  expect part.count == 1 and part.ids.into_texts().at(0) == "A,\"1\"\nx".bytes
  expect stored_scores(part.scores[0]) == [7]
}

test "a header has each requested column once" {
  expect refusal("") == "the input is empty, and needs a header that names its columns"
  expect refusal("roll,total,quota\n") == "the header has no column named 'born'"
  expect refusal("roll,total,born,quota,total\n")
    == "the header has more than one column named 'total'"
  expect refusal("roll,total,born,quota,note,note\n") == "accepted"
}

test "a bad row is refused, with its line" {
  before = header + "\"A\n1\",5,2008-01-01,\n\n"
  expect refusal(before + "B,5,2008-01-01\n") == "line 5: it has 3 cells, and the header has 4"
  expect refusal(before + " ,5,2008-01-01,\n") == "line 5: the id is blank"
  expect refusal(before + "B,AB,2008-01-01,\n")
    == "line 5: total is 'AB', which isn't a number such as 87 or -12.25"
  expect refusal(before + "B,5,1/1/08,\n")
    == "line 5: born is '1/1/08', which isn't a date such as 2008-02-29"
  expect refusal(before + "\"B,5,2008-01-01,\n") == "line 5: a quote isn't closed"
  expect refusal(concat([before, [0xff], ",5,2008-01-01,\n"])) == "line 5: it isn't UTF-8"
}

test "a quote that's left open is blamed on its own row, and not on the next to have one" {
  expect refusal(header + "A,5,2008-01-01,\"x\nB,5,2008-01-01,\nC,5,2008-01-01,\"y,z\"\n")
    == "line 2: there's text after a cell's closing quote"
}

test "a missing score is refused unless its rule places it" {
  expect refusal(header + "A,,2008-01-01,\n") == "accepted"
  expect refusal(header + "A,5,,\n")
    == "line 2: born is missing. Say where it goes, with born:earliest:missing-last or :missing-first"
}

fn read_excluding(option: Str, sheet: Str) -> Batch {
  request = Request {
    rules: [Rule { name: "total", order: :highest }],
    exclusions: [exclusion_of(option)],
  }

  batch_of(request, sheet)
}

test "an excluded row's scores aren't read, but its id and its cells are checked" {
  start = "roll,total,status (1=out)\nA,5,\n"
  option = "status (1=out)=1"
  batch = read_excluding(option, start + "B,{each("AB", "", "0.125")},x; 1\n")
  expect batch.parts == read_excluding(option, start).parts and batch.excluded?.count() == 1
  expect read_excluding(option, start + " ,AB,1\n") fails :in_row(3, :blank_id)
  expect read_excluding(option, start + "B,AB,1,\n") fails :in_row(3, :wrong_cell_count(4, 3))
  expect read_excluding("state=1", start) fails :no_such_column("state")
}

test "scores are never rounded to fit" {
  expect refusal(header + "A,1000000000000000000,2008-01-01,\n")
    == "line 2: total is '1000000000000000000', which has more than 18 digits"
  expect refusal(header + "A,100,2008-01-01,\nB,0.0000000000000001,2008-01-01,\n")
    == "the scores in total need more than 18 digits to be compared exactly"
}

// Returns the totals, or else what's wrong.
fn totals(sum: Str, sheet: Str) -> Text {
  request = Request { rules: [Rule { name: sum, order: :highest, missing: :last }] }
  batch = batch_of(request, sheet) catch e { return e.message() }
  written_scores(batch.parts[0].scores[0]).join(" ")
}

test "each part of a sum is one heading" {
  sheet = "id, a ,b,,C++,twice,twice\nA,1,2,4,8,16,32\n"
  expect totals(each("a+b", "b \t+\u{a0}a"), sheet) == "3"
  expect totals("a+twice", sheet) == "the header has more than one column named 'twice'"
  expect totals("a+b", "id,a,b,a+b, a+b\n") == "the header has more than one column named 'a+b'"
  sum = each("a+", "+a", "a+ +b", "+", "a+C++")
  expect totals(sum, sheet)
    == "the header has no column named '{sum}', and as a sum it has an empty part"
}

test "every cell of a sum is read, even beside a blank" {
  expect totals(each("a+b", "b+a"), "id,a,b\nA,,AB\n")
    == "line 2: b is 'AB', which isn't a number such as 87 or -12.25"
}

test "a sum's totals are under the limit on digits, and its columns aren't" {
  start = "id,a,b\nA,999999999999999999,-1\n"
  expect totals("a+b", start + "B,0.25,0.75\n") == "999999999999999998 1"
  expect totals("a+b", start + "B,0.25,0.25\n")
    == "the scores in a+b need more than 18 digits to be compared exactly"
  expect totals("a+b", start + "B,999999999999999999,1\n")
    == "line 3: the total of a+b has more than 18 digits"
  expect totals("a+b", start + "B,1000000000000000000,-1\n")
    == "line 3: a is '1000000000000000000', which has more than 18 digits"
}

test "a damaged sheet is read or refused, without a panic" (position: u16, new_byte: u8?) {
  var sheet = concat([header, "\"A\",-5.25,2008-01-01,x;y\r\nB,,2007-12-31,\n"])
  index = Int(position) % sheet.size
  if new_byte is some(byte) { sheet[index] = byte } else { sheet.truncate(index) }
  _ = tasks.isolated(
    limits: tasks.Limits { cpu: :total(1s), memory: 1 << 28 },
    () => refusal(sheet),
  )
}
