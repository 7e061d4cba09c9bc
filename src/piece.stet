// Some whole rows of the sheet, and how they're read as CSV.
import csv
import ./cuts
import ./problem { Problem }

// The piece that starts at line 1 starts with the header.
pub data Piece { first_line: Size, bytes: List<u8> }

// Returns the cells of the first piece's header.
pub fn Piece.header(self) -> List<Text> fails Problem {
  var rows = csv.reader_with_blank_lines(@text(), ',')
  if not (rows.next() catch e { fail @bad_csv(rows.line, e.kind) }) { fail :no_header }
  if @swallowing_line(rows.row.size) == 1 { fail :in_row(1, :swallows_rows) }
  rows.row
}

// Fails if a row that starts with these bytes is bad CSV, whatever follows them.
pub fn check_row_start(line: Size, bytes: [u8]) fails Problem {
  whole_chars = bytes.trim_partial_char()
  start = whole_chars.strip_suffix("\r") else whole_chars  // Its LF may come next.
  Piece { first_line: line, bytes: start.list() }.each_row((_, _) => {}) catch problem {
    if problem is not :in_row(_, :bad_csv(:unclosed_quote)) { fail problem }
  }
}

// Calls `visit` with each row that isn't a blank line, and the number of the line where it starts.
pub inline fn Piece.each_row(self, visit: fn(Size, [Text]) fails Problem) fails Problem {
  // An ordinary reader would drop a byte-order mark from the start of every piece.
  var rows = csv.reader_with_blank_lines(@text(), ',')
  while rows.next() catch e { fail @bad_csv(rows.line, e.kind) } {
    if rows.row != [""] { visit(@first_line + rows.line - 1, rows.row) }
  }
}

// Returns the line where a row first seems to have swallowed others, by a stray quote.
pub fn Piece.swallowing_line(self, cell_count: Size) -> Size? {
  start = try cuts.first_swallowing_row(@bytes, cell_count)
  @first_line + @bytes[..start].count(byte => byte == '\n')
}

fn Piece.text(self) -> Str fails Problem {
  text = @bytes.utf8() else {
    valid = @bytes[..@bytes.find_invalid_utf8() else panic("the bytes aren't UTF-8")]
    fail :in_row(@first_line + valid.count(byte => byte == '\n'), :not_utf8)
  }

  if @first_line == 1 { text.trim_prefix("\u{feff}") } else { text }
}

// It blames the line where the row starts, since a quote that's left open only shows at the next.
fn Piece.bad_csv(self, row_line: Size, kind: csv.ErrorKind) -> Problem {
  :in_row(@first_line + row_line - 1, :bad_csv(kind))
}
