// The candidates who are excluded. They're set aside as they're read, and never get a record, so
// nothing that's measured, sorted or ranked can depend on them.
import parallel
import ./ids { BatchIds }
import ./list_name { Reading }
import ./narrow { Narrow }
import ./texts { Texts }

// Those of one batch, in the order of the input. `options` has the first option that each matches,
// and `cell_numbers` has a column for each category column.
pub data Group { ids: BatchIds, options: Narrow, cell_numbers: List<Narrow> }

pub fn Group.count(self) -> Size { @options.count }

pub fn Group.cell_numbers_in(self, column: Size) -> List<u32> {
  @cell_numbers[column].list().map(number => u32(number))
}

// A group that's being read.
pub type Aside { ids: Texts = Texts.new(), options: List<u64> = [], cell_numbers: List<List<u64>> }

pub fn Aside.new(category_count: Size) -> Aside {
  Aside { cell_numbers: List.filled(category_count, List<u64>()) }
}

// `cell_number` gives the number of the candidate's cell in a category column.
pub inline fn Aside.push(edit self, id: [u8], option: Size, cell_number: fn(Size) -> u32) {
  @ids.push(id)
  @options.push(u64(option))
  for i, edit numbers in @cell_numbers { numbers.push(cell_number(i)) }
}

pub fn Aside.group(self) -> Group? {
  if @options.is_empty() { return none }
  Group {
    ids: BatchIds.of_texts(@ids),
    options: Narrow.of(@options),
    cell_numbers: @cell_numbers.map(numbers => Narrow.of(numbers)),
  }
}

// `options` has the column and the label of each `--exclude`.
pub data Excluded { options: List<Reading> = [], groups: List<Group> = [] }

// `renumbered` turns the cell numbers of the group's batch into the roster's.
pub fn Excluded.add(edit self, take group: Group, renumbered: [List<u32>]) {
  for i, edit numbers in group.cell_numbers {
    numbers = Narrow.of(numbers.list().map(number => u64(renumbered[i][Int(number)])))
  }

  @groups.push(group)
}

// Returns the option that excluded each of these ids, for those that one did.
pub fn Excluded.options_of(self, ids: [Text]) -> Map<Text, Text> {
  wanted = Set.of(ids.map(id => id.bytes.list()))
  found = parallel.filled_by(@groups.size, number => {
    texts = (copy @groups[number].ids).into_texts()
    var pairs = List<(Text, Text)>()
    for i, option in @groups[number].options.list() {
      if wanted.has(texts.at(i)) {
        pairs.push((texts.at(i).utf8_lossy(), @options[Int(option)].name()))
      }
    }

    pairs
  })

  Map.of_pairs(found.flatten())
}
