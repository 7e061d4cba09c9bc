// Numbers a category column's cells as they're read. Two small hash tables stand in front of the
// dictionary, and remember the cells that it has numbered.
import masks
import cpu/simd
import cpu/simd512
import ./dictionary { Dictionary }
import ./narrow { Narrow }
import ./window { Cell, Window, lanes, size_of, start_of }

const golden_ratio: u64 = 0x9e37_79b9_7f4a_7c15

// The short table is searched for 16 cells at once, in one place each. An entry is one word: a cell
// of up to 7 bytes, padded with 0xff, which UTF-8 never has, and then the cell's number.
const short_bits = 12
const max_short_bytes = 7
const short_cell_mask: u64 = 0x00ff_ffff_ffff_ffff

// No cell is padding followed by text.
const unused_short: u64 = 0xff

// The long table has the rest of the cells of up to 24 bytes, which three overlapping words cover.
const long_bits = 9
const max_long_bytes = 24

// A fuller table would be slow to search, so later cells are only in the dictionary.
const max_long_entries = (1 << long_bits) / 2

// Only an unused entry has a size that's too large.
data LongEntry {
  words: (u64, u64, u64) = (0, 0, 0),
  size: u32 = max_long_bytes + 1,
  number: u32 = 0,
}

pub type Labels {
  pub readonly dictionary: Dictionary,
  numbers: List<u64> = [],
  short: List<u64> = List.filled(1 << short_bits, unused_short),
  long: List<LongEntry> = List.filled(1 << long_bits, LongEntry {}),
  long_entries: Size = 0,
} where short.size == 1 << short_bits, long.size == 1 << long_bits

pub fn Labels.new(room: Size) -> Labels { Labels { dictionary: Dictionary.new(room) } }

pub simd fn Labels.add(edit self, window: Window, column: Size) {
  simd512.enable()
  simd.enable_gathers()
  cells = window.column(column)
  words = window.words(cells, cell => cell)[..cells.size]
  end = @numbers.size + window.row_count
  for group in 0..cells.size / lanes {
    first = lanes * group
    var keys = [u64(0); lanes], at = [u32(0); lanes], entries = [u64(0); lanes]
    for k in 0..lanes {
      keys[k] = short_key(words[first + k], size_of(cells[first + k]))
    }

    for k in 0..lanes { at[k] = short_place(keys[k]) }
    for k in 0..lanes { entries[k] = @short[at[k] & ((1 << short_bits) - 1)] }
    var missed = u64(masks.bitmask_x16(k => entries[k] & short_cell_mask != keys[k]))
    for k in 0..lanes { entries[k] >>= 56 }
    @numbers.extend(entries)

    while missed != 0 {
      k = masks.first_set_bit(missed)
      number = @search(window, cells[first + k])
      @numbers[@numbers.size - lanes + k] = number
      missed = masks.clear_first_set_bit(missed)
    }
  }

  @numbers.truncate(end)
}

// A cell that's too long gets a key that no entry has.
inline fn short_key(word: u64, size: u32) -> u64 {
  padded = (word | (u64.max_value() <<% (8 * u64(size & 7)))) & short_cell_mask
  if size > max_short_bytes { u64.max_value() } else { padded }
}

inline fn short_place(key: u64) -> u32 { u32((key *% golden_ratio) >> (64 - short_bits)) }

// Returns the number of any cell, without searching the short table.
pub inline fn Labels.search(edit self, window: Window, cell: Cell) -> u32 {
  (start, size) = (start_of(cell), size_of(cell))
  if size > max_long_bytes { return @look_up(window, cell) }
  first = window.word_at(start)
  words = if size <= max_short_bytes {
    (short_key(first, size), u64(0), u64(0))
  } else {
    last = u16(size - 8)
    (first, window.word_at(start + last / 2), window.word_at(start + last))
  }

  var at = Int(
    ((words.0 ^ words.1.rotate_left(21) ^ words.2.rotate_left(43)) *% golden_ratio)
      >> (64 - long_bits)
  )
  while @long[at].size <= max_long_bytes {
    if @long[at].size == size and @long[at].words == words { return @long[at].number }
    at = (at + 1) % (1 << long_bits)
  }

  number = @look_up(window, cell)
  if size <= max_short_bytes and number < 256 and @short[short_place(words.0)] == unused_short {
    @short[short_place(words.0)] = words.0 | (u64(number) << 56)
  } else if @long_entries < max_long_entries {
    @long[at] = LongEntry { words, size, number }
    @long_entries += 1
  }

  number
}

fn Labels.look_up(edit self, window: Window, cell: Cell) -> u32 {
  window.with_text(cell, text => @dictionary.number_of(text.utf8() else panic("a window is UTF-8")))
}

// Returns the numbers of the cells since the last call.
pub fn Labels.take_numbers(edit self) -> Narrow {
  narrow = Narrow.of(@numbers)
  @numbers.clear()
  narrow
}
