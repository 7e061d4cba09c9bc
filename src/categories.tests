fn cells_of(written: [Str]) -> Cells {
  var cells = Cells.new()
  for cell in written { cells.push(cell) }
  cells
}

fn Categories.lists_of(self, candidate: Int) -> List<Text> {
  lists = @columns.flat_map(column => column.cells[column.cell_numbers[candidate]].lists)
  lists.map(list => @list_names[list])
}

test "each label of each column is a list" {
  var categories = Categories.new()
  categories.add_column("state", cells_of(["TN", "GA", "TN"]))
  categories.add_column("quota", cells_of(["sports;TN", "", "ncc"]))
  expect categories.list_names
    == ["overall", "state=GA", "state=TN", "quota=TN", "quota=ncc", "quota=sports"]
  expect categories.lists_of(0) == ["state=TN", "quota=TN", "quota=sports"]
  expect categories.lists_of(1) == ["state=GA"]
}

test "a label that's repeated in a cell puts the candidate in its list once" {
  var categories = Categories.new()
  categories.add_column("quota", cells_of([" ncc ;;ncc; "]))
  expect categories.lists_of(0) == ["quota=ncc"]
}

test "a column is the same wherever it was joined" {
  written: List<Str> = ["b", "a", "c", "a", "b", "d"]
  cut = each(0..=6)
  var joined = cells_of(written[..cut])
  joined.append(cells_of(written[cut..]))
  expect joined == cells_of(written)
}
