// Finds where CSV rows end, without reading their cells. A line feed ends a row if an even number
// of quotes come before it.
import masks
import cpu/simd512

const before_a_cell = ascii_set(",\n")
const after_a_cell = ascii_set(",\r\n")

// Returns the position after the first row's line feed.
pub fn first_row_end(bytes: [u8], starts_in_quotes: Bool = false) -> Size? {
  var is_in_quotes = starts_in_quotes
  for at, byte in bytes {
    if byte == '"' { is_in_quotes = not is_in_quotes }
    if byte == '\n' and not is_in_quotes { return at + 1 }
  }

  none
}

// Returns the position after the last whole row. `bytes` has to begin at the start of a row.
pub simd fn last_row_end(bytes: [u8]) -> Size? {
  var quotes = u8(0)  // Only whether it's odd matters.
  for byte in bytes { quotes ^= u8(byte == '"') }
  for at, byte in reverse bytes {
    quotes ^= u8(byte == '"')
    if byte == '\n' and quotes == 0 { return at + 1 }
  }

  none
}

// Returns where a row probably starts, in bytes that begin anywhere in a sheet.
pub fn guess_row_start(bytes: [u8]) -> Size? {
  from = bytes.skip(0, "\"")
  from + (try first_row_end(bytes[from..], seems_to_start_in_quotes(bytes[from..])))
}

// Goes by whether the first quote that isn't doubled looks like the end of a cell.
fn seems_to_start_in_quotes(bytes: [u8]) -> Bool {
  require not bytes.starts_with("\"")

  var end = 0
  while bytes[end..].find('"') is some(distance) {
    start = end + distance
    end = bytes.skip(start, "\"")
    if (end - start) % 2 == 0 { continue }
    if not before_a_cell.has(bytes[start - 1]) { return true }
    return bytes.get(end) is some(next) and after_a_cell.has(next)
  }

  false
}

// Two stray quotes make one cell of all the rows between them. The sign of that is a row with two
// or more lines that each have enough commas, quoted or not, to be a row by themselves. This
// returns where the first such row starts. `bytes` has to begin at the start of a row.
pub simd fn first_swallowing_row(bytes: [u8], cell_count: Size) -> Size? {
  simd512.enable()
  var last_block = [u8(0); 64], line_commas = 0, has_full_line = false, in_quotes = u64(0)
  left_over = bytes.size % 64
  last_block[..left_over].copy_from(bytes.last_items(left_over))
  last_block[left_over] = '\n'

  for at in 0..=bytes.size by 64 {
    block = if at + 64 <= bytes.size { bytes[at..at + 64] } else { last_block[..] }
    inside = prefix_xor(equal_to(block, 0, '"')) ^ in_quotes
    in_quotes = 0 -% (inside >> 63)
    commas = equal_to(block, 0, ',')
    var line_feeds = equal_to(block, 0, '\n')
    while line_feeds != 0 {
      line_feed = line_feeds & (0 -% line_feeds)
      commas_before = (commas & (line_feed - 1)).count_ones()
      is_full = line_commas + commas_before >= cell_count - 1
      if has_full_line & is_full {
        return last_row_end(bytes[..at + masks.first_set_bit(line_feeds)]) else 0
      }

      has_full_line = (has_full_line | is_full) & (inside & line_feed != 0)
      line_commas = -commas_before
      line_feeds ^= line_feed
    }

    line_commas += commas.count_ones()
  }

  none
}

pub inline fn equal_to(text: [u8], at: Size, byte: u8) -> u64 {
  require at + 64 <= text.size

  masks.bitmask_x64(k => text[at + k] == byte)
}

// Sets each bit that has an odd number of set bits up to and including it.
pub inline fn prefix_xor(bits: u64) -> u64 {
  var sum = bits
  for step in 0..6 { sum ^= sum <<% (1 << step) }
  sum
}

test "a line feed in quotes doesn't end a row" {
  sheet = "a,\"b\n\"\"c\"\nd\n\"e\n"
  expect first_row_end(sheet) == 10 and last_row_end(sheet) == 12
  expect first_row_end("\"a\n") is none and last_row_end("\"a\n") is none
}

test "the guess is right from anywhere in a sheet with addresses on several lines" {
  row = "1,\"Flat \"\"A\"\",\nPune\",\"\",7\n"
  at = each(0..row.size)
  expect guess_row_start(row.repeat(3).bytes[at..]) == row.size - at
}
