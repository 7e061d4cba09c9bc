import random
import ./dictionary { Dictionary, default_room }
import ./samples { lists_of_cell }

type LabelCount = Int where 0 <= it <= 100

test "each list has just its own rows in order, with few labels or many" (
  label_counts: [LabelCount; 2],
  row_count: u8,
  seed: u8,
) {
  var rng = random.new(seed), categories = Categories.new(), cell_numbers = List<List<u32>>()
  for labels in label_counts {
    var dictionary = Dictionary.new(each(default_room, 0))
    _ = dictionary.number_of(List.filled_by(labels, label => "{label}").join(";"))
    cell_numbers.push(List.filled_by(row_count, _ => {
      dictionary.number_of(
        List.filled_by(min(rng.below(3), labels), _ => "{rng.below(labels)}").join(";")
      )
    }))

    categories.add_column("c", dictionary, 0)
  }

  var expected = List.filled(categories.list_names.size, List<Row>())
  for i, column in categories.columns {
    for row, cell in cell_numbers[i] {
      for list in lists_of_cell(column, cell) { expected[list].push(Row(row)) }
    }
  }

  members = Members.of(categories, cell_numbers)
  var found = List.filled(expected.size, List<Row>())
  for i, list in members.lists {
    found[list] = members.rows[members.bounds[i]..members.bounds[i + 1]].list()
    for k, row in found[list] { expect members.position(list, row) == members.bounds[i] + k }
  }

  expect found == expected and members.lists.is_sorted()
}

test "the last row of the largest page is in its list" {
  var dictionary = Dictionary.new(each(default_room, 0)), categories = Categories.new()
  _ = dictionary.number_of(List.filled_by(each(1, 70), label => "b{label}").join(";"))
  (blank, wanted) = (dictionary.number_of(""), dictionary.number_of("a"))
  categories.add_column("c", dictionary, 0)
  cell_numbers = List.filled_by(65_535, row => if row % 65_534 == 0 { wanted } else { blank })
  members = Members.of(categories, [cell_numbers])
  expect members.lists == [1] and members.rows == [0, 65_534]
}
