// Writes CSV rows quickly. Every piece is stored as whole words, which may run past its end, and
// the next piece then overwrites the excess. Each function takes a position, and returns the next.

import ./tally { Rank, no_rank }

const needs_quotes = ascii_set(",\"\r\n")

// Returns a cell as CSV writes it.
pub fn quoted(cell: [u8]) -> List<u8> {
  if cell.find_in(needs_quotes) is none { return cell.list() }
  concat(["\"", cell.replace("\"", "\"\""), "\""])
}

// The most that a number takes with one separator, and the most that a store runs past a piece.
pub const number_room = 24

// Rows are gathered in a buffer of about this size, which stays in the nearest cache.
const buffer_bytes = 8192

// Rows that are longer than this are no guide to the size of the others.
const long_row_bytes = 256

// Adds rows to `out`. `put_row` is given a row's number, a buffer, and where to write in it. It may
// use up to `row_room` bytes.
pub inline fn add_rows(
  edit out: List<u8>,
  count: Size,
  row_room: Size,
  put_row: fn(Size, edit [u8], Size) -> Size,
) {
  var buffer = List.filled(min(count * row_room, buffer_bytes) + row_room + number_room, u8(0))
  var at = 0
  for row in 0..count {
    at = put_row(row, edit buffer, at)
    if at >= buffer_bytes {
      // The rows so far are a guide to the rest, so `out` seldom has to be moved.
      if out.is_empty() {
        out.reserve(at + min(at / (row + 1), long_row_bytes) * count * 9 / 8)
      }

      out.extend(buffer[..at])
      at = 0
    }
  }

  out.extend(buffer[..at])
}

pub inline fn put_byte(edit buffer: [u8], at: Size, byte: u8) -> Size {
  buffer[at] = byte
  at + 1
}

// Each number's four digits, a byte each, with the first as the lowest.
const four_digits: List<u32> = List.filled_by(10_000, n => {
  u32((n / 1000) | ((n / 100 % 10) << 8) | ((n / 10 % 10) << 16) | ((n % 10) << 24))
})

const zeros: u64 = 0x3030_3030_3030_3030

type UpTo8Digits = u32 where it < 100_000_000

inline fn eight_digits(number: UpTo8Digits) -> u64 {
  u64(four_digits[number / 10_000]) | (u64(four_digits[number % 10_000]) << 32)
}

// Writes a number of up to 16 digits.
pub inline fn put_number(edit buffer: [u8], at: Size, number: u64) -> Size {
  if number < 100_000_000 { return put_short_number(edit buffer, at, u32(number)) }
  middle = put_short_number(edit buffer, at, u32(number / 100_000_000))
  buffer.store_le64(middle, eight_digits(u32(number % 100_000_000)) | zeros)
  middle + 8
}

inline fn put_short_number(edit buffer: [u8], at: Size, number: UpTo8Digits) -> Size {
  (text, size) = short_number(number)
  buffer.store_le64(at, text)
  at + size
}

// Returns a number's text as a word, and its size.
inline fn short_number(number: UpTo8Digits) -> (u64, Size) {
  digits = eight_digits(number)
  unused_bits = (digits | (1 << 56)).trailing_zeros() & 56
  ((digits >> unused_bits) | zeros, 8 - (unused_bits >> 3))
}

// Writes numbers that seldom differ from the last one before their last four digits, as a list's
// ranks do. `head` has those first digits for the 10,000 numbers from `base` on.
pub type RankWriter { base: RankBase = -10_000, head: u64 = 0, head_size: u8 = 0 }

type RankBase = Int where -10_000 <= it <= u32.max_value()

pub fn RankWriter.new() -> RankWriter { RankWriter {} }

// Writes a dash for `no_rank`.
pub inline fn RankWriter.put_or_dash(edit self, edit buffer: [u8], at: Size, rank: Rank) -> Size {
  if rank == no_rank { put_byte(edit buffer, at, '-') } else { @put(edit buffer, at, rank) }
}

pub inline fn RankWriter.put(edit self, edit buffer: [u8], at: Size, number: u32) -> Size {
  if not (0 <= number - @base < 10_000) {
    if number < 10_000 { return put_short_number(edit buffer, at, number) }
    (head, head_size) = short_number(number / 10_000)
    self = RankWriter { base: number / 10_000 * 10_000, head, head_size: u8(head_size) }
  }

  buffer.store_le64(at, @head)
  buffer.store_le32(at + @head_size, four_digits[number - @base] | u32.wrap(zeros))
  at + @head_size + 4
}

// Texts that are ready to be written. `room` is enough for any of them.
pub type Snippets {
  pub readonly room: Size = head_bytes,
  items: List<Snippet> = [],
  tails: List<u8> = [],
}

const head_bytes = 16

// What doesn't fit in `head` is in `tails`, from `tail_at` on.
data Snippet { head: [u8; head_bytes], size: Size, tail_at: Size }

pub fn Snippets.new() -> Snippets { Snippets {} }

// Adds a snippet for each cell, quoted if need be, with `before` and `after` around it.
pub fn Snippets.of(before: Str, cells: [Text], after: Str) -> Snippets {
  var snippets = Snippets.new()
  for cell in cells { snippets.push(concat([before, quoted(cell), after])) }
  snippets
}

pub inline fn Snippets.push_cell(edit self, cell: [u8]) {
  if cell.any(byte => needs_quotes.has(byte)) { @push(quoted(cell)) } else { @push(cell) }
}

pub fn Snippets.push(edit self, text: [u8]) {
  var head = [u8(0); head_bytes]
  size = min(text.size, head_bytes)
  head[..size].copy_from(text[..size])
  @items.push(Snippet { head, size: text.size, tail_at: @tails.size })
  if text.size > size { @tails.extend(text[size..]) }
  @room = max(@room, text.size)
}

pub inline fn Snippets.put(self, edit buffer: [u8], at: Size, i: Size) -> Size {
  snippet = @items[i]
  buffer[at..at + head_bytes].copy_from(snippet.head)
  if snippet.size > head_bytes {
    buffer[at + head_bytes..at + snippet.size].copy_from(
      @tails[snippet.tail_at..][..snippet.size - head_bytes]
    )
  }

  at + snippet.size
}
