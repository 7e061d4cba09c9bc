import sim
import ./piece { Piece }
import ./plain
import ./request { Request }
import ./rule { Rule }
import ./samples { batch_rows, exclusion_of, first_piece, whole_cells }

const header = "roll,name,total,born,quota\n"

const by_total_and_age = Request {
  rules: [
    Rule { name: "total", order: :highest, missing: :last },
    Rule { name: "born", order: :earliest },
  ],
  category_columns: ["quota"],
}

// The quick reader has to agree with the plain one, on whether the rows are good too.
fn expect_same_as_plain(rows: Str, wanted: Request = by_total_and_age) {
  layout = Layout.new(wanted, first_piece(header))
  piece = Piece { first_line: 2, bytes: rows.bytes.list() }
  expected = plain.read(layout, piece) catch _ { return expect_refused(layout, rows) }
  at_once = read(layout, rows) else panic("the rows are good")
  expect at_once.parts == expected.parts and at_once.excluded == expected.excluded
  expect whole_cells(at_once.dictionaries) == whole_cells(expected.dictionaries)

  in_parts = read(layout, rows, 37) else panic("the rows are good")
  expect batch_rows(in_parts) == batch_rows(expected)
  expect whole_cells(in_parts.dictionaries) == whole_cells(expected.dictionaries)
}

fn expect_refused(layout: Layout, rows: Str) { expect read(layout, rows) is none }

fn any_digits(count: Int) -> Text {
  var digits = ""
  for _ in 0..count { digits.add_int(sim.one_of([0, 9, Sim.below(10)])) }
  digits
}

// Each column has one style for most of a sheet, as in a real one, with now and then an odd cell.
fn any_row(style: Int, odd_in: Int) -> Text {
  sign = sim.one_of(["", "", "-"])
  var cells: List<Text> = [
    if style % 5 == 0 { "R{any_digits(4)}" } else { any_digits(1 + Sim.below(15)) },
    sim.one_of(["Asha", "", "\"Rao, P\"", "\"Zoë \"\"Z\"\"\nx\""]),
    match style % 4 {
      0 => sim.one_of(["", "{sign}{any_digits(1 + Sim.below(3))}"])
      1 => "{sign}{any_digits(Sim.below(3))}.{any_digits(1 + Sim.below(2))}0"
      2 => sim.one_of(["", "{sign}{any_digits(1 + Sim.below(6))}.{any_digits(Sim.below(9))}"])
      else => "{sign}{any_digits(1 + Sim.below(10))}"
    },
    "{any_digits(4)}-{(1 + Sim.below(12)).zero_pad(2)}-{(1 + Sim.below(28)).zero_pad(2)}",
    sim.one_of([
      "",
      "a",
      "\"a\"",
      "sports;ncc",
      "sports;ncc;pwd;x",
      "sports;ncc;pwd;y",
      any_digits(2),
    ]),
  ]

  if Sim.below(odd_in) == 0 {
    cells[Sim.below(5)] = sim.one_of([
      "",
      " ",
      " 7 ",
      "\"7\"",
      "+7",
      "-",
      ".",
      "1.2.3",
      "7-",
      "2009-02-29",
      "0.0000000001",
      any_digits(16),
      any_digits(18),
    ])
  }

  cells.join(",")
}

test "generated sheets read as the plain reader reads them" (style: u8, count: u8) {
  ending = if style % 3 == 0 { "\r\n" } else { "\n" }
  rows = List.filled_by(count, _ => any_row(style, 1 + 2 * Int(count)) + ending).join("")
  trace(rows)
  expect_same_as_plain(rows)
}

const summing = Request {
  rules: [Rule { name: "total+name+total", order: :lowest, missing: :last }],
}

fn any_term(style: Int) -> Text {
  sign = sim.one_of(["", "-"])
  match style % 4 {
    0 => sim.one_of(["", "{sign}{any_digits(1 + Sim.below(3))}"])
    1 => "{sign}{any_digits(2)}.{sim.one_of(["0", "25", "5", "75"])}"
    2 => "{sign}{any_digits(1 + Sim.below(6))}.{any_digits(Sim.below(11))}"
    else => sim.one_of(["\"1.5\"", " 2 ", "\" \"", "+.5"])
  }
}

test "it finds the totals that the plain reader does" (style: u8, count: u8) {
  rows = List.filled_by(count, id => "{id},{any_term(style)},{any_term(style / 4)},,\n")
  expect_same_as_plain(rows.join(""), summing)
}

test "a later window can have finer totals, or ones that are refused" {
  first = "1,0.5,{each("7", "0.25", "49999999999999999")},,\n".repeat(1500)
  last = each("1,2", "0.75,0.125", ",", "AB,", "0,999999999999999999")
  expect_same_as_plain("{first}2,{last},,\n", summing)
}

const excluding = Request {
  ..by_total_and_age,
  exclusions: ["quota=ncc", "name=Asha", "total=-"].map(exclusion_of),
}

// Returns the id, scores and cell of each who is kept, and then the id, option and cell of each who
// is excluded. The two readers may number the cells differently.
fn contents(batch: Batch) -> (List<(List<u8>, List<Text>, Text)>, List<(List<u8>, u64, Text)>) {
  cells = whole_cells(batch.dictionaries)[0]
  kept = batch_rows(batch).map(((id, scores, numbers)) => (id, scores, cells[Int(numbers[0])]))
  group = batch.excluded else return (kept, [])
  (ids, options, numbers) =
    (group.ids.into_texts(), group.options.list(), group.cell_numbers[0].list())
  (kept, List.filled_by(group.count(), i => (ids.at(i).list(), options[i], cells[Int(numbers[i])])))
}

fn expect_same_excluded(rows: Str) {
  layout = Layout.new(excluding, first_piece(header))
  piece = Piece { first_line: 2, bytes: rows.bytes.list() }
  expected = plain.read(layout, piece) catch _ { return expect_refused(layout, rows) }
  expect read(layout, rows, 37).map(contents) == contents(expected)
}

test "it excludes those whom the plain reader does" (style: u8, count: u8) {
  ending = if style % 3 == 0 { "\r\n" } else { "\n" }
  expect_same_excluded(
    List.filled_by(count, _ => any_row(style, 1 + 2 * Int(count)) + ending).join("")
  )
}

test "whole windows may be excluded, and a blank id among them is still refused" {
  (kept, absent) = ("1,,1,2008-01-01,a\n".repeat(each(0, 37, 40)), "2,Asha,AB,,b\n".repeat(3000))
  expect_same_excluded(each(kept + absent, absent + kept, "{kept} ,Asha,AB,,b\n"))
}

test "a later window can have finer scores, or ids of another kind" {
  first = "1,,{each("7", "0.25", "99999999999999999")},2008-01-01,a\n".repeat(900)
  expect_same_as_plain(first + "{each("2", "x")},,{each("-3", "0.5", "1.125")},2008-01-01,b\n")
}

test "more labels than the quick table holds" {
  expect_same_as_plain(List.filled_by(2100, i => "{i},,1,2008-01-01,school {i % 700}\n").join(""))
}

test "labels of every length that differ in just one byte stay apart" {
  var rows = ""
  for size in 1..=26 {
    for at in 0..size {
      rows.add("1,,1,2008-01-01,{"a".repeat(at)}b{"a".repeat(size - at - 1)}\n")
    }
  }

  expect_same_as_plain(rows.repeat(2))
}

test "a blank id, or a missing score that no rule places, is left for the plain reader to refuse" {
  bad_row = each(",,1,2008-01-01,\n", " ,,1,2008-01-01,\n", "2,,1,,\n", "2,,1,\" \",\n")
  layout = Layout.new(by_total_and_age, first_piece(header))
  expect_refused(layout, "1,,1,2008-01-01,\n".repeat(each(0, 5000)) + bad_row)
}
