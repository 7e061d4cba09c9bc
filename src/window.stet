// Finds where the cells of a few hundred CSV rows end, 64 bytes at a time.
//
// It takes only rows that are well formed and all alike: the same number of cells, the same line
// ending, no blank lines and no sign of a stray quote. For anything else it gives up, and the plain
// reader decides.
import masks
import cpu/filters
import cpu/simd
import cpu/simd512
import ./cuts { equal_to, first_swallowing_row, prefix_xor }

// A window's text and its cells' ends stay in the nearest cache while each column is read.
pub const window_bytes = 16_384

// A word can be loaded from this far before any cell.
const margin = 64

// Any u16 is a safe place to load a few words from, so those loads need no guards.
const text_bytes = 65_536 + 64

// A position in a window's text.
pub type Position = u16

// Where a cell starts in its low half, and its size in the high.
pub type Cell = u32

pub inline fn start_of(cell: Cell) -> Position { Position.wrap(cell) }

pub inline fn size_of(cell: Cell) -> u32 { cell >> 16 }

// A power of two, so that a vector of indexes can be shown to fit by a mask.
const max_cells = 2 * window_bytes

// Cells are looked up this many at a time, with one vector instruction.
pub const lanes = 16

// `ends` has the line ending before the first row, and then each cell's comma or line ending. A CR
// ends a cell too, so a row that ends in CR LF has an empty cell after its last.
pub type Window {
  pub readonly row_count: Size = 0,
  text: List<u8>,
  ends: List<Position>,
  cells: List<Cell>,
  cell_count: Size,
  ends_per_row: Size = 0,
} where text.size == text_bytes, cells.size == max_cells

// The bytes of a cell, with its quotes if it has them.
pub spec fn Window.written(self, cell: Cell) -> [u8] {
  @text[start_of(cell)..min(Int(start_of(cell)) + size_of(cell), @text.size)]
}

// The cell lies between the margin and a comma or a line ending. That the cells which a window
// finds all do is only tested.
pub spec fn Window.is_cell(self, cell: Cell) -> Bool {
  end = Int(start_of(cell)) + size_of(cell)
  start_of(cell) >= margin and end < 65_536 and @text[end] is ',' | '\r' | '\n'
}

pub spec fn Window.byte_at(self, position: Int) -> u8 { @text.get(position) else 0 }

pub spec fn byte_of(word: u64, k: Int) -> u8 {
  if 0 <= k < 8 { u8.wrap(word >> (8 * k)) } else { 0 }
}

// A word's first `size` bytes are the text's from a position on.
pub spec fn Window.has_word(self, position: Int, word: u64, size: Int) -> Bool {
  every k in 0..size { byte_of(word, k) == @byte_at(position + k) }
}

pub fn Window.new(cell_count: Size) -> Window {
  var text = List.filled(text_bytes, u8(0)), ends = List.filled(window_bytes + 128, Position(0))
  text[margin - 1] = '\n'
  ends[0] = margin - 1
  Window { text, ends, cells: List.filled(max_cells, Cell(0)), cell_count }
}

// Moves to the next rows, but no more than `max_rows`, and returns how many bytes they take. There
// are `left` bytes to come, and `fetch` fills a buffer with the first of them.
pub inline fn Window.load<E>(
  edit self,
  left: Size,
  max_rows: Size,
  fetch: fn(edit [u8]) fails E,
) -> Size? fails E {
  require left > 0, max_rows > 0

  size = min(left, window_bytes)
  fetch(edit @text[margin..margin + size])
  @find_rows(
    if size == left { size } else { 1 + (try @text[margin..margin + size].find_last('\n')) },
    max_rows,
  )
}

// Only the very last row may lack its line ending.
fn Window.find_rows(edit self, size: Size, max_rows: Size) -> Size? {
  require 0 < size <= window_bytes

  @text[margin + size..][..128].fill(0)
  last_byte = @text[margin + size - 1]
  if last_byte == '\r' { return none }
  if last_byte != '\n' { @text[margin + size] = '\n' }

  found = try find_ends(@text, size + Int(last_byte != '\n'), edit @ends)
  if not found.is_ascii and @text[margin..margin + size].utf8() is none { return none }
  @row_count = found.line_feeds
  @ends_per_row = @cell_count + Int(found.returns > 0)
  if @row_count == 0 or @row_count * @ends_per_row > found.ends { return none }
  if found.returns > 0 and found.returns != @row_count { return none }

  // If each row ends where it should, that accounts for every line ending.
  for row in 1..=@row_count {
    end = @ends[row * @ends_per_row]
    if @text[end] != '\n' or (found.returns > 0 and @text[end - 1] != '\r') { return none }
  }

  if found.has_quoted_line_feed
      and first_swallowing_row(@text[margin..margin + size], @cell_count) is not none {
    return none
  }

  @row_count = min(@row_count, max_rows)
  cells_between(@ends[..=@row_count * @ends_per_row], edit @cells)
  min(Int(@ends[@row_count * @ends_per_row]) + 1 - margin, size)
}

// The counts are of what's outside quotes.
data Found {
  ends: Size,
  line_feeds: Size,
  returns: Size,
  is_ascii: Bool,
  has_quoted_line_feed: Bool,
}

// Returns none if a quote is out of place.
simd fn find_ends(text: [u8], size: Size, edit ends: [Position]) -> Found? {
  require text.size == text_bytes, size <= window_bytes + 1

  simd512.enable()
  var count = 1, line_feeds = 0, returns = 0, high_bits = u64(0), in_quotes = u64(0)
  var quoted_lfs = u64(0)
  for at in margin..margin + size by 64 {
    var (commas, lfs, crs) =
      (equal_to(text, at, ','), equal_to(text, at, '\n'), equal_to(text, at, '\r'))
    quotes = equal_to(text, at, '"')
    high_bits |= masks.bitmask_x64(k => text[at + k] >= 128)
    if (quotes | in_quotes) != 0 {
      inside = prefix_xor(quotes) ^ in_quotes
      if has_stray_quote(text, at, quotes & inside, quotes & ~inside) { return none }
      in_quotes = 0 -% (inside >> 63)
      quoted_lfs |= lfs & inside
      (commas, lfs, crs) = (commas & ~inside, lfs & ~inside, crs & ~inside)
    }

    line_feeds += lfs.count_ones()
    returns += crs.count_ones()

    found = commas | lfs | crs
    for half in 0..2 {
      var positions = [Position(0); 32]
      for k in 0..32 { positions[k] = Position(at + 32 * half) + Position(k) }
      count = filters.append_selected_u16(
        positions,
        (found >> (32 * half)) & 0xffff_ffff,
        edit ends,
        count,
      )
    }
  }

  Found {
    ends: count - 1,
    line_feeds,
    returns,
    is_ascii: high_bits == 0,
    has_quoted_line_feed: quoted_lfs != 0,
  }
}

// A quote can open only at the start of a cell and close only at its end, unless it's doubled.
inline fn has_stray_quote(text: [u8], at: Size, opening: u64, closing: u64) -> Bool {
  before = equal_to(text, at - 1, ',') | equal_to(text, at - 1, '\n') | equal_to(text, at - 1, '"')
  after = equal_to(text, at + 1, ',') | equal_to(text, at + 1, '\n') | equal_to(text, at + 1, '"')
  ((opening & ~before) | (closing & ~(after | equal_to(text, at + 1, '\r')))) != 0
}

simd fn cells_between(ends: [Position], edit cells: [Cell]) {
  require 0 < ends.size <= cells.size

  simd512.enable()
  for i in 0..ends.size - 1 {
    start = ends[i] + 1
    cells[i] = u32(start) | (u32(ends[i + 1] - start) << 16)
  }
}

// Returns each row's cell in a column. The last is repeated to fill a whole number of `lanes`.
pub simd fn Window.column(self, column: Size) -> List<Cell> {
  claim result.size == @row_count.round_up(lanes)

  simd512.enable()
  simd.enable_gathers()
  (stride, last) = (u32(@ends_per_row), u32((@row_count - 1) * @ends_per_row + column))
  step = lanes * stride
  var cells = List<Cell>(), at = [u32(0); lanes]
  cells.reserve_exact(@row_count.round_up(lanes))
  for k in 0..lanes { at[k] = u32(column) + u32(k) * stride }
  for _ in 0..@row_count.ceil_div(lanes) {
    var some_cells = [Cell(0); lanes]
    for k in 0..lanes { some_cells[k] = @cells[min(at[k], last) & (max_cells - 1)] }
    for k in 0..lanes { at[k] = at[k] + step }
    cells.extend(some_cells)
  }

  cells
}

pub inline fn Window.cell(self, row: Size, column: Size) -> Cell {
  @cells[row * @ends_per_row + column]
}

// Leaves out the rows that `is_kept` refuses, which is asked of each in turn. There may be none
// left.
pub inline fn Window.retain_rows<E>(edit self, is_kept: fn(Window, Size) -> Bool fails E) fails E {
  var kept = 0
  for row in 0..@row_count {
    if not is_kept(self, row) { continue }
    @cells.copy_items(row * @ends_per_row, kept * @ends_per_row, @cell_count)
    kept += 1
  }

  @row_count = kept
}

// Returns the 8 bytes at `position(cell)` for each of a column's cells.
pub inline fn Window.words(self, cells: [Cell], position: fn(Cell) -> u32) -> List<u64> {
  claim result.size == cells.size / lanes * lanes
  claim every i, word in result { @has_word(position(cells[i]) & 0xffff, word, 8) }

  var words = List<u64>()
  words.reserve_exact(cells.size)
  for group in 0..cells.size / lanes {
    invariant words.size == lanes * group
    invariant every i, word in words { word == @text.load_le64(position(cells[i]) & 0xffff) }

    var at = [u32(0); lanes], some_words = [u64(0); lanes]
    for k in 0..lanes { at[k] = position(cells[lanes * group + k]) }
    for k in 0..lanes { some_words[k] = @text.load_le64(at[k] & 0xffff) }
    words.extend(some_words)
  }

  words
}

// Returns the 4 bytes at the start of each of a column's cells.
pub inline fn Window.short_words(self, cells: [Cell]) -> List<u32> {
  claim result.size == cells.size / lanes * lanes
  claim every i, word in result { @has_word(start_of(cells[i]), word, 4) }

  var words = List<u32>()
  words.reserve_exact(cells.size)
  for group in 0..cells.size / lanes {
    invariant words.size == lanes * group

    var at = [u32(0); lanes], some_words = [u32(0); lanes]
    for k in 0..lanes { at[k] = cells[lanes * group + k] }
    for k in 0..lanes { some_words[k] = @text.load_le32(at[k] & 0xffff) }
    words.extend(some_words)
  }

  words
}

// Calls `visit` with what each row's cell in a column says.
pub inline fn Window.each_text<E>(self, column: Size, visit: fn([u8]) fails E) fails E {
  for cell in @column(column)[..@row_count] { @with_text(cell, visit) }
}

// Returns the 8 bytes from a position on, with the first as the lowest.
pub inline fn Window.word_at(self, start: Position) -> u64 { @text.load_le64(start) }

// Calls `f` with what a cell says, which is what's between its quotes if it has them.
pub inline fn Window.with_text<T: Owned, E>(self, cell: Cell, f: fn([u8]) -> T fails E) -> T
    fails E {
  written = @text[start_of(cell)..][..size_of(cell)]
  if not written.starts_with("\"") { return f(written) }
  inside = written[1..written.size - 1]
  if inside.has('"') { f(inside.replace("\"\"", "\"")) } else { f(inside) }
}
