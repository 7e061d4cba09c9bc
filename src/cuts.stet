// Finds where CSV rows end, without reading their cells. A line feed ends a row if an even number
// of quotes come before it.

const before_a_cell = ascii_set(",\n")
const after_a_cell = ascii_set(",\r\n")

// Returns the position after the first row's line feed.
pub fn first_row_end(bytes: [u8], starts_in_quotes: Bool = false) -> Size? {
  var is_in_quotes = starts_in_quotes
  for at, byte in bytes {
    if byte == '"' { is_in_quotes = not is_in_quotes }
    if byte == '\n' and not is_in_quotes { return at + 1 }
  }

  none
}

// Returns the position after the last whole row. `bytes` has to begin at the start of a row.
pub simd fn last_row_end(bytes: [u8]) -> Size? {
  var quotes = u8(0)  // Only whether it's odd matters.
  for byte in bytes { quotes ^= u8(byte == '"') }
  for at, byte in reverse bytes {
    quotes ^= u8(byte == '"')
    if byte == '\n' and quotes == 0 { return at + 1 }
  }

  none
}

// Returns where a row probably starts, in bytes that begin anywhere in a sheet.
pub fn guess_row_start(bytes: [u8]) -> Size? {
  from = bytes.skip(0, "\"")
  from + (try first_row_end(bytes[from..], seems_to_start_in_quotes(bytes[from..])))
}

// Goes by whether the first quote that isn't doubled looks like the end of a cell.
fn seems_to_start_in_quotes(bytes: [u8]) -> Bool {
  require not bytes.starts_with("\"")

  var end = 0
  while bytes[end..].find('"') is some(distance) {
    start = end + distance
    end = bytes.skip(start, "\"")
    if (end - start) % 2 == 0 { continue }
    if not before_a_cell.has(bytes[start - 1]) { return true }
    return bytes.get(end) is some(next) and after_a_cell.has(next)
  }

  false
}

test "a line feed in quotes doesn't end a row" {
  sheet = "a,\"b\n\"\"c\"\nd\n\"e\n"
  expect first_row_end(sheet) == 10 and last_row_end(sheet) == 12
  expect first_row_end("\"a\n") is none and last_row_end("\"a\n") is none
}

test "the guess is right from anywhere in a sheet with addresses on several lines" {
  row = "1,\"Flat \"\"A\"\",\nPune\",\"\",7\n"
  at = each(0..row.size)
  expect guess_row_start(row.repeat(3).bytes[at..]) == row.size - at
}
