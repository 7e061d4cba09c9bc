// Reads a whole score sheet on all cores, without ever holding all of its text.
import cores
import io
import ./batch { Batch }
import ./cuts
import ./layout { Layout }
import ./piece { Piece, check_row_start }
import ./plain
import ./problem { Problem }
import ./quick
import ./request { Request }
import ./roster { Roster }

// How far past each multiple of the piece size to look for the start of a row.
const search_bytes = 4096

// Huge pages spare a large sheet most of its page faults. A small one would only take more memory.
const huge_pages_from = 1 << 27

// Reads standard input if there's no path.
pub fn read(path: Path?, request: Request, piece_bytes: Size = 1 << 20) -> Roster {
  require piece_bytes > 0

  opened: io.File? = if path is some(named) { io.open(named) } else { io.open_stdin() }
  file = (take opened) else return read_in_order(io.stdin(), request, piece_bytes)
  stat = file.stat()
  if stat.kind is not :file { return read_in_order(file.reader(), request, piece_bytes) }
  roster = read_file(file, stat.size, request, piece_bytes) catch e {
    check_unchanged(file, stat)  // A row that's half written isn't the sheet's mistake.
    fail e
  }

  check_unchanged(file, stat)
  roster
}

// A file that's written while it's being read may have given parts of two sheets.
fn check_unchanged(file: io.File, before: io.Stat) {
  now = file.stat()
  if now.size != before.size or now.modified != before.modified { fail file.error(:changed) }
}

fn read_file(file: io.File, size: Size, request: Request, piece_bytes: Size) -> Roster {
  require piece_bytes > 0

  if size > piece_bytes {
    if size > huge_pages_from { cores.use_huge_pages() }

    // These pieces are never held whole, so they can be larger.
    roster = read_side_by_side(file, size, request, 4 * piece_bytes)
    if take roster is some(whole) { return whole }
  }

  read_in_order(file.reader(), request, piece_bytes)
}

// Each core reads pieces of the file for itself, and guesses where their rows start. The first
// piece starts at a row, and a piece that ends inside quotes can't be read. So if every piece can
// be, every guess was right. If not, this returns none, and reading in order finds any mistake and
// its line.
fn read_side_by_side(file: io.File, size: Size, request: Request, piece_bytes: Size) -> Roster? {
  require piece_bytes > 0

  top = read_exactly(file, 0, min(size, 16 * search_bytes))
  header_end = try cuts.first_row_end(top)
  header = Piece { first_line: 1, bytes: top[..header_end].list() }
  layout = Layout.new(request, header) catch _ { return none }

  starts =
    List.filled_by((size - header_end).ceil_div(piece_bytes), i => header_end + i * piece_bytes)
  cores.fold(
    starts,
    :in_order,
    Roster.new(layout),
    start => {
      from = if start == header_end { start } else { row_start(file, size, start) }
      length = Size.of(row_start(file, size, start + piece_bytes) - from) else fail GaveUp {}
      quick.read_from(layout, length, (at, edit to) => fill(file, from + at, edit to)) else {
        piece = Piece { first_line: 2, bytes: read_exactly(file, from, length) }
        plain.read(layout, piece) catch _ { fail GaveUp {} }
      }
    },
    (edit whole, take batch) => whole.add(layout, batch) catch _ { fail GaveUp {} },
  ) catch GaveUp(_) {
    return none
  }
}

type GaveUp {}

// The pieces on both sides of `at` look at the same bytes, and so make the same guess.
fn row_start(file: io.File, size: Size, at: Size) -> Size {
  if at >= size { return size }
  bytes = read_exactly(file, at, min(search_bytes, size - at))
  if cuts.guess_row_start(bytes) is some(start) { return at + start }
  if at + bytes.size == size { size } else { fail GaveUp {} }
}

fn read_exactly(file: io.File, at: Size, size: Size) -> List<u8> {
  var bytes = List.filled(size, u8(0))
  fill(file, at, edit bytes)
  bytes
}

// A file that has become shorter fails as it does in an `io.Reader`.
fn fill(file: io.File, at: Size, edit buffer: [u8]) {
  if file.read_at(at, edit buffer) < buffer.size { fail file.error(:busy) }
}

fn read_in_order(take input: io.Reader, request: Request, piece_bytes: Size) -> Roster {
  require piece_bytes > 0

  var pieces = Pieces { input, piece_bytes }
  first = pieces.next() else fail Problem.no_header
  layout = Layout.new(request, first)
  var start = Roster.new(layout)
  start.add(layout, read_piece(layout, first))
  (roster, _) = cores.fold_stream(
    pieces,
    Pieces.next,
    :in_order,
    start,
    piece => read_piece(layout, piece),
    (edit whole, take batch) => whole.add(layout, batch),
  )

  roster
}

fn read_piece(layout: Layout, piece: Piece) -> Batch fails Problem {
  header_end = if piece.first_line > 1 {
    0
  } else {
    cuts.first_row_end(piece.bytes) else piece.bytes.size
  }

  quick.read(layout, piece.bytes[header_end..]) else plain.read(layout, piece)
}

type Pieces { input: io.Reader, piece_bytes: Size, next_line: Size = 1 }

fn Pieces.next(edit self) -> Piece? {
  size = @buffer_whole_rows()
  if size == 0 { return none }
  piece = Piece { first_line: @next_line, bytes: @input.buffered()[..size].list() }
  @input.skip(size)
  @next_line += piece.bytes.count(byte => byte == '\n')
  piece
}

// Reads about a piece's worth, and returns how many of the buffered bytes are whole rows.
fn Pieces.buffer_whole_rows(edit self) -> Size {
  var wanted = @piece_bytes
  loop {
    if @input.fill(wanted) < wanted { return @input.buffered().size }
    bytes = @input.buffered()[..wanted]
    if cuts.last_row_end(bytes) is some(end) { return end }

    // The row is longer than a piece, unless a stray quote or CR hides its end.
    check_row_start(@next_line, bytes)
    wanted *= 2
  }
}
