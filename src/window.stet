// Finds where the cells of a few hundred CSV rows end, 64 bytes at a time.
//
// It takes only rows that are well formed and all alike: the same number of cells, the same line
// ending and no blank lines. For anything else it gives up, and the plain reader decides.
import masks
import cpu/simd512

// A window's text and its cells' ends stay in the nearest cache while each column is read.
pub const window_bytes = 16_384

// A word can be loaded from this far before any cell.
const margin = 64

// Any u16 is a safe place to load a few words from, so those loads need no guards.
const text_bytes = 65_536 + 64

// A position in a window's text.
pub type Position = u16

// `ends` has the line ending before the first row, and then each cell's comma or line ending. A CR
// ends a cell too, so a row that ends in CR LF has an empty cell after its last.
pub type Window {
  pub readonly row_count: Size = 0,
  text: List<u8>,
  ends: List<Position>,
  cell_count: Size,
  ends_per_row: Size = 0,
} where text.size == text_bytes

pub fn Window.new(cell_count: Size) -> Window {
  var text = List.filled(text_bytes, u8(0)), ends = List.filled(window_bytes + 128, Position(0))
  text[margin - 1] = '\n'
  ends[0] = margin - 1
  Window { text, ends, cell_count }
}

// Moves to the rows at the start of `rest`, and returns how many of its bytes they take.
pub fn Window.load(edit self, rest: [u8]) -> Size? {
  lines = if rest.size <= window_bytes {
    rest
  } else {
    rest[..1 + (try rest[..window_bytes].find_last('\n'))]
  }

  @text[margin..margin + lines.size].copy_from(lines)
  @text[margin + lines.size..][..128].fill(0)
  needs_ending = not lines.ends_with("\n")
  if needs_ending {
    if lines.ends_with("\r") { return none }
    @text[margin + lines.size] = '\n'
  }

  found = try find_ends(@text, lines.size + Int(needs_ending), edit @ends)
  if not found.is_ascii and lines.utf8() is none { return none }
  @row_count = found.line_feeds
  @ends_per_row = @cell_count + Int(found.returns > 0)
  if @row_count == 0 or @row_count * @ends_per_row > found.ends { return none }
  if found.returns > 0 and found.returns != @row_count { return none }

  // If each row ends where it should, that accounts for every line ending.
  for row in 1..=@row_count {
    end = @ends[row * @ends_per_row]
    if @text[end] != '\n' or (found.returns > 0 and @text[end - 1] != '\r') { return none }
  }

  min(Int(@ends[@row_count * @ends_per_row]) + 1 - margin, rest.size)
}

// What's outside quotes, apart from `is_ascii`, which is about all the text.
data Found { ends: Size, line_feeds: Size, returns: Size, is_ascii: Bool }

// Returns none if a quote is out of place.
simd fn find_ends(text: [u8], size: Size, edit ends: [Position]) -> Found? {
  require text.size == text_bytes, size <= window_bytes + 1

  simd512.enable()
  var count = 0, line_feeds = 0, returns = 0, high_bits = u64(0), in_quotes = u64(0)
  for at in margin..margin + size by 64 {
    var (commas, lfs, crs) =
      (equal_to(text, at, ','), equal_to(text, at, '\n'), equal_to(text, at, '\r'))
    quotes = equal_to(text, at, '"')
    high_bits |= masks.bitmask_x64(k => text[at + k] >= 128)
    if (quotes | in_quotes) != 0 {
      inside = prefix_xor(quotes) ^ in_quotes
      if has_stray_quote(text, at, quotes & inside, quotes & ~inside) { return none }
      in_quotes = 0 -% (inside >> 63)
      (commas, lfs, crs) = (commas & ~inside, lfs & ~inside, crs & ~inside)
    }

    line_feeds += lfs.count_ones()
    returns += crs.count_ones()

    // Writing more positions than there are is quicker than a branch on how many there are.
    var found = commas | lfs | crs, next = count + 1
    count += found.count_ones()
    loop {
      edit positions = ends[next..next + 16]
      for k in 0..16 {
        positions[k] = Position(at + masks.first_set_bit(found))
        found = masks.clear_first_set_bit(found)
      }

      if found == 0 { break }
      next += 16
    }
  }

  Found { ends: count, line_feeds, returns, is_ascii: high_bits == 0 }
}

// A quote can open only at the start of a cell and close only at its end, unless it's doubled.
inline fn has_stray_quote(text: [u8], at: Size, opening: u64, closing: u64) -> Bool {
  before = equal_to(text, at - 1, ',') | equal_to(text, at - 1, '\n') | equal_to(text, at - 1, '"')
  after = equal_to(text, at + 1, ',') | equal_to(text, at + 1, '\n') | equal_to(text, at + 1, '"')
  ((opening & ~before) | (closing & ~(after | equal_to(text, at + 1, '\r')))) != 0
}

inline fn equal_to(text: [u8], at: Size, byte: u8) -> u64 {
  require at + 64 <= text.size

  masks.bitmask_x64(k => text[at + k] == byte)
}

// Sets each bit that has an odd number of set bits up to and including it.
inline fn prefix_xor(bits: u64) -> u64 {
  var sum = bits
  for step in 0..6 { sum ^= sum <<% (1 << step) }
  sum
}

// Calls `visit` with each row's number, and where its cell in one column starts and ends.
pub inline fn Window.each_cell<E>(self, column: Size, visit: fn(Size, Position, Position) fails E)
    fails E {
  (ends, stride) = (@ends[..], @ends_per_row)
  var at = column
  for row in 0..@row_count {
    pair = ends[at..at + 2]
    visit(row, pair[0] +% 1, pair[1])
    at += stride
  }
}

// Returns the 8 bytes from a position on, with the first as the lowest.
pub inline fn Window.word_at(self, start: Position) -> u64 { @text.load_le64(start) }

pub inline fn Window.word_before(self, end: Position) -> u64 { @word_at(end -% 8) }

// Calls `f` with what a cell says, which is what's between its quotes if it has them.
pub inline fn Window.with_text<T: Owned, E>(
  self,
  start: Position,
  end: Position,
  f: fn([u8]) -> T fails E,
) -> T fails E {
  if @text[start] != '"' { return f(@text[start..end]) }
  inside = @text[start + 1..end - 1]
  if inside.has('"') { f(inside.replace("\"\"", "\"")) } else { f(inside) }
}
