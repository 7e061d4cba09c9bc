// Writes what a row of `rank` has for each category column: the candidate's labels, and then a rank
// for each. Its callers needn't know whether a column's cells are whole or split.
import ./categories { Categories, CategoryColumn, CellReader, ListNumber, WholeCell, overall }
import ./output { Snippets, number_room, put_byte, quoted }

// `room` is enough for any row.
pub type CellWriter { pub readonly room: Size, columns: List<ColumnWriter> }

type ColumnWriter = whole(WholeWriter) | split(SplitWriter)

pub fn CellWriter.new(categories: Categories) -> CellWriter {
  columns = categories.columns.map(column => ColumnWriter.new(column))
  most_ranks = categories.columns.sum(column => column.most_labels())
  CellWriter {
    room: columns.sum(column => column.labels_room()) + number_room * most_ranks,
    columns,
  }
}

fn ColumnWriter.new(column: CategoryColumn) -> ColumnWriter {
  match column.cells {
    :whole(cells, _) => :whole(WholeWriter.new(cells))
    :split(_, _) => :split(SplitWriter.new(column))
  }
}

fn ColumnWriter.labels_room(self) -> Size {
  match self {
    :whole(whole) => whole.labels.room
    :split(split) => split.room
  }
}

// Some rows' cell numbers, by column.
pub type RowCells { numbers: List<List<u32>>, reader: CellReader = CellReader.new() }

pub fn RowCells.new(take numbers: List<List<u32>>) -> RowCells { RowCells { numbers } }

// Writes a row's cells, each after a comma. `put_rank` is given the buffer, where to write in it,
// and one of the row's lists.
pub inline fn CellWriter.put(
  self,
  edit buffer: [u8],
  start: Size,
  categories: Categories,
  edit cells: RowCells,
  row: Size,
  put_rank: fn(edit [u8], Size, ListNumber) -> Size,
) -> Size {
  var at = start
  for i, column in @columns {
    at = match column {
      :whole(whole) => whole.put(edit buffer, at, cells.numbers[i][row], put_rank)
      :split(split) => {
        cells.reader.read(categories.columns[i], cells.numbers[i], row)
        split.put(edit buffer, at, cells.reader.lists, put_rank)
      }
    }
  }

  at
}

// Whole cells are few, so each one's `labels` are ready to be written.
type WholeWriter { labels: Snippets, lists: List<CellLists> }

// Most cells have just one list, so it's kept where it's quickest to reach.
data CellLists { count: Size, first: ListNumber, others: List<ListNumber> }

fn WholeWriter.new(cells: [WholeCell]) -> WholeWriter {
  WholeWriter {
    labels: Snippets.of(",", cells.map(cell => cell.labels), ","),
    lists: cells.map(cell => CellLists {
      count: cell.lists.size,
      first: cell.lists.first() else overall,
      others: cell.lists[min(1, cell.lists.size)..].list(),
    }),
  }
}

inline fn WholeWriter.put(
  self,
  edit buffer: [u8],
  start: Size,
  cell: u32,
  put_rank: fn(edit [u8], Size, ListNumber) -> Size,
) -> Size {
  var at = @labels.put(edit buffer, start, cell)
  lists = @lists[cell]
  if lists.count == 0 { return at }
  at = put_rank(edit buffer, at, lists.first)
  for list in lists.others {
    at = put_byte(edit buffer, at, ';')
    at = put_rank(edit buffer, at, list)
  }

  at
}

// Split cells are too many to get ready one by one, so `labels` has each label as it's written
// inside a cell, with a `;` after it. `room` is enough for any cell.
type SplitWriter { room: Size, first_list: ListNumber, labels: Snippets, needs_quotes: List<Bool> }

fn SplitWriter.new(column: CategoryColumn) -> SplitWriter {
  var labels = Snippets.new(), needs_quotes = List<Bool>(), sizes = List<Size>()
  for label in column.labels {
    written = label.replace("\"", "\"\"") + ";"
    labels.push(written)
    sizes.push(written.size)
    needs_quotes.push(quoted(label) != label.bytes)
  }

  room = `,"",`.size + sizes.sorted().last_items(column.most_labels()).sum()
  SplitWriter { room, first_list: column.first_list, labels, needs_quotes }
}

inline fn SplitWriter.put(
  self,
  edit buffer: [u8],
  start: Size,
  lists: [ListNumber],
  put_rank: fn(edit [u8], Size, ListNumber) -> Size,
) -> Size {
  var at = @put_labels(edit buffer, start, lists)
  for k, list in lists {
    if k > 0 { at = put_byte(edit buffer, at, ';') }
    at = put_rank(edit buffer, at, list)
  }

  at
}

// Writes these lists' labels as one cell, with a comma on each side.
inline fn SplitWriter.put_labels(
  self,
  edit buffer: [u8],
  start: Size,
  lists: [ListNumber],
) -> Size {
  is_quoted = lists.any(list => @needs_quotes[list - @first_list])
  var at = put_byte(edit buffer, start, ',')
  if is_quoted { at = put_byte(edit buffer, at, '"') }
  for list in lists { at = @labels.put(edit buffer, at, list - @first_list) }
  if not lists.is_empty() { at -= 1 }  // The last `;` is written over.
  if is_quoted { at = put_byte(edit buffer, at, '"') }
  put_byte(edit buffer, at, ',')
}
