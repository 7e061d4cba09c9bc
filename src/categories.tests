import ./records { Records }

data Cells { dictionary: Dictionary, numbers: Narrow }

fn cells_of(written: [Str]) -> Cells {
  var dictionary = Dictionary.new()
  numbers = written.map(cell => u64(dictionary.number_of(cell)))
  Cells { dictionary, numbers: Narrow.of(numbers) }
}

// Returns the names of each candidate's lists, when a column is read in these batches.
fn lists_by_candidate(batches: [List<Str>]) -> List<List<Text>> {
  var dictionary = Dictionary.new(), categories = Categories.new()
  merged = batches.map(written => {
    cells = cells_of(written)
    (cells.numbers, dictionary.merge(cells.dictionary))
  })

  categories.add_column("quota", dictionary, 63)
  sizes = batches.map(written => Size(written.size))
  records = Records.pack(merged, sizes, 70, (cells, from, edit rows) => {
    categories.pack([cells.0], [cells.1], from, edit rows)
  })

  rows = records.select(List.filled_by(records.count, candidate => u32(candidate)))
  categories.cell_numbers(rows)[0].map(number => {
    categories.columns[0].cells[number].lists.map(list => categories.list_names[list])
  })
}

test "each label of each column is a list" {
  var categories = Categories.new()
  categories.add_column("state", cells_of(["TN", "GA", "TN"]).dictionary, 0)
  categories.add_column("quota", cells_of(["sports;TN", "", "ncc"]).dictionary, 1)
  expect categories.list_names
    == ["overall", "state=GA", "state=TN", "quota=TN", "quota=ncc", "quota=sports"]
  expect categories.columns.map(column => column.cells.map(cell => cell.lists))
    == [[[2], [1]], [[3, 5], [], [4]]]
  expect categories.columns.map(column => column.slot.width) == [1, 2]
}

test "a label that's repeated in a cell puts the candidate in its list once" {
  expect lists_by_candidate([[" ncc ;;ncc; "]]) == [["quota=ncc"]]
}

test "a column is the same wherever it was joined" {
  written: List<Str> = ["b", "a", "c", "a", "b", "d"]
  cut = each(0..=6)
  expect lists_by_candidate([written[..cut].list(), written[cut..].list()]).flatten()
    == written.map(label => "quota={label}")
}
