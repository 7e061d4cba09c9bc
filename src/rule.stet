// A tie-break rule, as the allocator writes it: COLUMN:ORDER, or COLUMN:ORDER:MISSING.

pub type Kind = number | date

pub table Order | kind: Kind | is_larger_better: Bool {
  highest       | :number    | true
  lowest        | :number    | false
  latest        | :date      | true
  earliest      | :date      | false
}

// Where a candidate with no score goes, among those whom the earlier rules left equal.
pub table Placement | word: Str {
  first             | "missing-first"
  last              | "missing-last"
}

// `name` is a column's, or a sum's such as maths+physics, and only the header can tell which. A
// rule with no placement for missing scores doesn't accept them.
pub data Rule { name: Text, order: Order, missing: Placement? = none }

pub Rule is Shown {
  fn text(self) -> Text {
    stem = "{@name}:{@order.name}"
    if @missing is some(placement) { "{stem}:{placement.word}" } else { stem }
  }
}

pub Rule is FromText {
  misfit = "must be COLUMN:highest, lowest, earliest or latest, and may end in :missing-first or :missing-last"

  // It's read from the right, so a column's name may have colons of its own.
  fn read(text: Str) -> Rule? {
    (before_last, last_word) = text.cut_last(':')
    missing = Placement.all.first_where(placement => last_word == placement.word)
    (column, order) = (if missing is none { text } else { before_last }).cut_last(':')
    if column.is_empty() { return none }
    Rule { name: column, order: try Order.from_name(try order), missing }
  }
}
