import ./dictionary { default_room }
import ./records { Records }
import ./samples { lists_of_cell }

data Numbered { dictionary: Dictionary, numbers: Narrow }

fn cells_of(written: [Str], room: Size = default_room) -> Numbered {
  var dictionary = Dictionary.new(room)
  numbers = written.map(cell => u64(dictionary.number_of(cell)))
  Numbered { dictionary, numbers: Narrow.of(numbers) }
}

// Returns the names of each candidate's lists, when a column is read in these batches.
fn lists_by_candidate(batches: [List<Str>], room: Size) -> List<List<Text>> {
  var dictionary = Dictionary.new(room), categories = Categories.new()
  merged = batches.map(written => {
    cells = cells_of(written, room)
    (cells.numbers, dictionary.merge(cells.dictionary))
  })

  categories.add_column("quota", dictionary, 63)
  sizes = batches.map(written => Size(written.size))
  records = Records.pack(merged, sizes, 70, (cells, from, edit rows) => {
    categories.pack([cells.0], [cells.1], from, edit rows)
  })

  rows = records.select(List.filled_by(records.count, candidate => u32(candidate)))
  categories.cell_numbers(rows)[0].map(number => {
    lists_of_cell(categories.columns[0], number).map(list => categories.list_names[list])
  })
}

test "each label of each column is a list" {
  var categories = Categories.new()
  categories.add_column("state", cells_of(["TN", "GA", "TN"]).dictionary, 0)
  categories.add_column("quota", cells_of(["sports;TN", "", "ncc"]).dictionary, 1)
  expect categories.list_names
    == ["overall", "state=GA", "state=TN", "quota=TN", "quota=ncc", "quota=sports"]
  expect categories.columns.map(
    column => List.filled_by(column.cells.count(), cell => lists_of_cell(column, u32(cell)))
  ) == [[[2], [1]], [[3, 5], [], [4]]]
  expect categories.columns.map(column => column.slot.width) == [1, 2]
}

test "a label that's repeated in a cell puts the candidate in its list once" {
  expect lists_by_candidate([[" ncc ;;ncc; "]], default_room) == [["quota=ncc"]]
}

test "a column is the same wherever it was joined" {
  written: List<Str> = ["b", "a", "c", "a", "b", "d"]
  cut = each(0..=6)
  expect lists_by_candidate([written[..cut].list(), written[cut..].list()], default_room).flatten()
    == written.map(label => "quota={label}")
}

type Room = Int where 0 <= it <= 30

const written_labels: List<Str> = ["a", "b", " b\u{a0}", "B", "c,\"", "", " "]

test "a candidate has the lists of their own labels, whenever the cells come to be split" (
  batches: List<List<List<u8>>>,
  room: Room,
) {
  cells =
    batches.map(batch => batch.map(picks => picks.map(pick => written_labels[pick % 7]).join(";")))
  expect lists_by_candidate(cells.map(batch => batch.map(cell => cell[..])), room)
    == cells.flatten().map(cell => {
      ["B", "a", "b", "c,\""].filter(label => cell.contains(label)).map(label => "quota={label}")
    })
}

test "cells are split only once those with several labels have used up the room" {
  expect cells_of(["a", "b", "c", "a;b", "a;b", "d"], 5).dictionary is :whole(_)
  expect cells_of(["a;b", "a;c", "d"], 5).dictionary is :split(_)
}
