import unicode

// A category column's different cells, numbered in the order that they were first seen.
pub type Dictionary { pub readonly numbers: Map<Text, u32> = Map() }
  claim every i, entry in @numbers.entry_list() { entry.value == i }

// The cells, by number.
pub spec fn Dictionary.cells(self) -> [Text] { @numbers.entry_list().map(entry => entry.key) }

pub fn Dictionary.new() -> Dictionary { Dictionary {} }

pub fn Dictionary.number_of(edit self, cell: Str) -> u32 {
  claim (old self).cells().is_prefix_of(@cells()) and @cells().get(result) == cell

  unused = u32(@numbers.size)
  @numbers.get_or_insert(cell, unused)
}

// Takes in a batch's cells, and returns the number here for each of its numbers.
pub fn Dictionary.merge(edit self, batch: Dictionary) -> List<u32> {
  claim (old self).cells().is_prefix_of(@cells()) and result.size == batch.cells().size
  claim every i, number in result { @cells().get(number) == batch.cells()[i] }

  batch.numbers.map((cell, _) => @number_of(cell))
}

pub fn labels_in(cell: Str) -> List<Text> {
  claim is_sorted_set(result)
  claim every label: Text {
    result.has(label)
      == (not label.is_empty() and any part in cell.split(';') { unicode.trim(part) == label })
  }

  var labels = List<Text>()
  for part in cell.split(';') {
    invariant every earlier in labels { not earlier.is_empty() }

    label = unicode.trim(part)
    if not label.is_empty() { labels.push(label) }
  }

  sorted_set(labels)
}

pub spec fn is_sorted_set(labels: [Text]) -> Bool {
  every j in 0..labels.size {
    every i in 0..j { labels[i] < labels[j] }
  }
}

pub fn sorted_set(take labels: List<Text>) -> List<Text> {
  claim is_sorted_set(result)
  claim every label: Text { result.has(label) == (old labels).has(label) }

  labels.sort()
  labels.dedup()
  labels
}
