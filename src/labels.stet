// Numbers a category column's cells as they're read, with a small hash table in front of the
// dictionary. A cell of up to 15 bytes is just two words there, so it's found with two compares.
import arrays
import hint
import ./categories { Cells, Dictionary }
import ./narrow { Narrow }
import ./window { Position, Window }

const max_short_bytes = 15
const table_bits = 10
const table_size = 1 << table_bits

// A fuller table would be slow to search, so later cells are only in the dictionary.
const max_entries = table_size / 2

// For each size, which bits of a cell's two words are its own.
const cell_masks: [(u64, u64); 16] = arrays.map(
  [0, 1, 2, 3, 4, 5, 6, 7, 8, 9, 10, 11, 12, 13, 14, 15],
  size => (first_bytes(size), first_bytes(max(size - 8, 0))),
)

fn first_bytes(count: Int) -> u64 {
  if count >= 8 { u64.max_value() } else { (u64(1) << (8 * count)) - 1 }
}

// The last byte of `second` is one more than the cell's size, so only an unused entry has 0 there.
data Entry { first: u64 = 0, second: u64 = 0, number: u32 = 0 }

pub type Labels {
  dictionary: Dictionary = Dictionary.new(),
  numbers: List<u64> = [],
  table: List<Entry> = List.filled(table_size, Entry {}),
  entry_count: Size = 0,
} where table.size == table_size

pub fn Labels.new() -> Labels { Labels {} }

pub simd fn Labels.add(edit self, window: Window, column: Size) {
  var numbers = List.filled(window.row_count, u64(0))
  window.each_cell(column, (row, start, end) => {
    size = end -% start
    if size > max_short_bytes {
      numbers[row] = @look_up(window, start, end)
      return
    }

    first = window.word_at(start) & cell_masks[size].0
    second = (window.word_at(start +% 8) & cell_masks[size].1) | (u64(size + 1) << 56)
    var at = Int(((first ^ second.rotate_left(29)) *% 0x9e37_79b9_7f4a_7c15) >> (64 - table_bits))
    loop {
      entry = @table[at]
      if (entry.first ^ first) | (entry.second ^ second) == 0 {
        numbers[row] = entry.number
        return
      }

      if entry.second == 0 { break }
      at = (at + 1) % table_size
    }

    number = @look_up(window, start, end)
    numbers[row] = number
    if @entry_count < max_entries {
      @table[at] = Entry { first, second, number }
      @entry_count += 1
    }
  })

  @numbers.extend(numbers)
}

fn Labels.look_up(edit self, window: Window, start: Position, end: Position) -> u32 {
  hint.no_inline()
  window.with_text(start, end, cell => {
    @dictionary.number_of(cell.utf8() else panic("a window is UTF-8"))
  })
}

pub fn Labels.into_cells(take self) -> Cells {
  Cells { numbers: Narrow.of(@numbers), dictionary: take @dictionary }
}
