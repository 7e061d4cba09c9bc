// Writes the labels of a column's split cells, which are too many to get ready one by one.
import ./categories { CategoryColumn, ListNumber }
import ./output { Snippets, put_byte, quoted }

// `labels` has each as it's written inside a cell, with a `;` after it. `room` is enough for any
// cell.
pub type LabelWriter {
  pub readonly room: Size,
  first_list: ListNumber,
  labels: Snippets,
  needs_quotes: List<Bool>,
}

pub fn LabelWriter.new(column: CategoryColumn) -> LabelWriter {
  var labels = Snippets.new(), needs_quotes = List<Bool>(), sizes = List<Size>()
  for label in column.labels {
    written = label.replace("\"", "\"\"") + ";"
    labels.push(written)
    sizes.push(written.size)
    needs_quotes.push(quoted(label) != label.bytes)
  }

  room = `,"",`.size + sizes.sorted().last_items(column.most_labels()).sum()
  LabelWriter { room, first_list: column.first_list, labels, needs_quotes }
}

// Writes these lists' labels as one cell, with a comma on each side.
pub inline fn LabelWriter.put(self, edit buffer: [u8], start: Size, lists: [ListNumber]) -> Size {
  is_quoted = lists.any(list => @needs_quotes[list - @first_list])
  var at = put_byte(edit buffer, start, ',')
  if is_quoted { at = put_byte(edit buffer, at, '"') }
  for list in lists { at = @labels.put(edit buffer, at, list - @first_list) }
  if not lists.is_empty() { at -= 1 }  // The last `;` is written over.
  if is_quoted { at = put_byte(edit buffer, at, '"') }
  put_byte(edit buffer, at, ',')
}
