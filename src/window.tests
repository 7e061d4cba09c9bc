import csv

// Returns the rows that a window finds in a whole text, or none if it gives up.
fn window_rows(text: [u8], cell_count: Size) -> List<List<Text>>? {
  var window = Window.new(cell_count), rest = text, rows = List<List<Text>>()
  while not rest.is_empty() {
    rest = rest[try window.load(rest.size, 1000, (edit to) => to.copy_from(rest[..to.size]))..]
    first = rows.size
    rows.grow_by(window.row_count, [])
    for column in 0..cell_count {
      expect window.column(column).all(cell => is_between_margin_and_separator(window, cell))
      var row = first
      window.each_text(column, cell => {
        rows[row].push(cell.utf8_lossy())
        row += 1
      })
    }
  }

  rows
}

// The proofs of the quick readers take this for granted, as `Window.is_cell`.
fn is_between_margin_and_separator(window: Window, cell: Cell) -> Bool {
  end = Int(start_of(cell)) + size_of(cell)
  start_of(cell) >= margin and end < 65_536 and window.text[end] is ',' | '\r' | '\n'
}

fn plain_rows(text: Str) -> List<List<Text>>? {
  var reader = csv.reader_with_blank_lines(text, ',')
  reader.read_all() catch _ { return none }
}

test "a spreadsheet's rows are taken, with either line ending" {
  ending = each("\n", "\r\n")
  text = "a,\"b,\"\"1\"\"\r\n\"{ending}\"\",é{ending}".repeat(each(1, 1500))
  expect window_rows(text, 2) is not none and window_rows(text, 2) == plain_rows(text)
}

test "the last row needs no line ending" {
  expect window_rows("a,b\n,", 2) == [["a", "b"], ["", ""]]
}

test "it gives up on bytes that aren't UTF-8, and on a row longer than itself" {
  expect window_rows(concat(["a,", [0xff], "\n"]), 2) is none
  expect window_rows("a,{"b".repeat(window_bytes)}\n", 2) is none
}

test "whatever it takes, the plain reader reads the same, for every short text" {
  set_time_limit(120s)
  start = "x".repeat(each(0, 59)) + ",\n"  // The longer one puts the rest across two blocks.
  var endings: List<Text> = [""], taken = 0
  for _ in 0..5 {
    endings = endings.flat_map(ending => ["a", ",", "\"", "\n", "\r"].map(next => ending + next))
    for text in endings.map(ending => start + ending) {
      rows = window_rows(text, 2) else continue
      expect plain_rows(text) == rows
      taken += 1
    }
  }

  expect taken > 50
}
