// Reads a whole score sheet on all cores, without ever holding all of its text.
import cores
import io
import csv/split
import ./problem { Problem }
import ./quick
import ./roster { Batch, Layout, Piece, Request, Roster }

pub fn read(take input: io.Reader, request: Request, piece_bytes: Size = 1 << 20) -> Roster {
  require piece_bytes > 0

  var pieces = Pieces { input, piece_bytes }
  first = pieces.next() else fail Problem.no_header
  layout = Layout.new(request, first)
  var start = Roster.new(layout)
  start.add(layout, Batch.read(layout, first))
  (roster, _) = cores.fold_stream(
    pieces,
    Pieces.next,
    :in_order,
    start,
    piece => quick.read(layout, piece.bytes) else Batch.read(layout, piece),
    (edit whole, take batch) => whole.add(layout, batch),
  )

  roster
}

type Pieces { input: io.Reader, piece_bytes: Size, next_line: Size = 1 }

fn Pieces.next(edit self) -> Piece? {
  size = @buffer_whole_rows()
  if size == 0 { return none }
  piece = Piece { first_line: @next_line, bytes: @input.buffered()[..size].list() }
  @input.skip(size)
  @next_line += piece.bytes.count(byte => byte == '\n')
  piece
}

// Reads about a piece's worth, and returns how many of the buffered bytes are whole rows.
fn Pieces.buffer_whole_rows(edit self) -> Size {
  var wanted = @piece_bytes
  loop {
    if @input.fill(wanted) < wanted { return @input.buffered().size }
    row_ends = split.split_offsets(@input.buffered()[..wanted], wanted.ceil_div(64))
    if row_ends.last() is some(end) { return end }
    wanted *= 2  // The row is longer than a piece.
  }
}
