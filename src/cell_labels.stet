// Cuts a cell into its labels. They have `;` between them, and spaces around one are ignored.
import unicode

pub spec fn has_label(cell: Str, label: Str) -> Bool {
  opaque

  cell.size <= Size.max_items()
    and not label.is_empty()
    and any part in cell.split(';') { unicode.trim(part) == label }
}

// Goes through a cell's labels as they're written, so one may come twice.
pub inline fn labels_of(cell: Str) -> CellLabels {
  claim every label: Text { result.has_left(label) == has_label(cell, label) }

  CellLabels { parts: cell.split(';') }
}

pub type CellLabels { parts: Parts }

pub spec fn CellLabels.has_left(self, label: Str) -> Bool {
  not label.is_empty() and any part in @parts.remaining() { unicode.trim(part) == label }
}

pub CellLabels is Iterator {
  inline fn next(edit self) -> Str? {
    claim every label: Text {
      (old self).has_left(label) == (result == label or @has_left(label))
    }

    claim if result is none {
      every label: Text { not @has_left(label) }
    }

    while @parts.next() is some(part) {
      label = unicode.trim(part)
      if not label.is_empty() { return label }
    }

    none
  }
}

pub fn sorted_labels(cell: Str) -> List<Text> {
  claim is_sorted_set(result)
  claim every label: Text { result.has(label) == has_label(cell, label) }

  var labels = List<Text>()
  for label in labels_of(cell) {
    invariant every own: Text {
      has_label(cell, own) == (labels.has(own) or _rest.has_left(own))
    }

    labels.push(label)
  }

  sorted_set(labels)
}

pub spec fn is_sorted_set(labels: [Text]) -> Bool {
  every j in 0..labels.size {
    every i in 0..j { labels[i] < labels[j] }
  }
}

pub fn sorted_set(take labels: List<Text>) -> List<Text> {
  claim is_sorted_set(result)
  claim every label: Text { result.has(label) == (old labels).has(label) }

  labels.sort()
  labels.dedup()
  labels
}
