// A qualifying mark, as the allocator writes it: COLUMN:min:VALUE or COLUMN:max:VALUE, and perhaps
// the name of the one list that it's for.
import unicode
import ./list_name { ListName }
import ./rule { Kind, Rule }
import ./scores { Score }

pub type Bound = min | max

// A general mark has no `list`.
pub data Mark {
  written: Text,
  column: Text,
  bound: Bound,
  kind: Kind,
  value: Score,
  list: ListName?,
}

pub Mark is Shown {
  fn text(self) -> Text { @written }
}

pub Mark is FromText {
  misfit = "must be COLUMN:min:VALUE or COLUMN:max:VALUE, with a number or a date, and may end in a list's :COLUMN=LABEL"

  // A column's name or a label may have colons of its own, so each word is tried as the bound.
  fn read(text: Str) -> Mark? {
    words = text.split(':').list()
    for at in 1..words.size - 1 {
      if read_with_bound_at(text, words, at) is some(mark) { return mark }
    }

    none
  }
}

fn read_with_bound_at(written: Str, words: [Str], at: Size) -> Mark? {
  bound = try Bound.from_name(words[at])
  column = "{unicode.trim(words[..at].join(":"))}"
  if column.is_empty() { return none }
  (kind, value) = try read_value(unicode.trim(words[at + 1]))
  rest = words[at + 2..]
  list: ListName? = if rest.is_empty() { none } else { try ListName.parse(rest.join(":")) }
  Mark { written, column, bound, kind, value, list }
}

fn read_value(text: Str) -> (Kind, Score)? {
  for kind in Kind.all {
    value = scores.parse(text, kind) catch _ { continue }
    return (kind, try value)
  }

  none
}

// Says why these marks can't be used together, or with these rules and category columns.
pub fn conflict(marks: [Mark], rules: [Rule], category_columns: [Text]) -> Text? {
  lists = marks.map(mark => mark.list?.among(category_columns))
  for i, mark in marks {
    if mark.list is not none and lists[i] is none {
      return "the list in {mark} isn't in a --category column"
    }

    if rules.any(rule => rule.name == mark.column and rule.order.kind != mark.kind)
        or marks.any(other => other.column == mark.column and other.kind != mark.kind) {
      return mark.mixed_kinds()
    }

    for k, earlier in marks[..i] {
      if earlier.column == mark.column and earlier.bound == mark.bound and lists[k] == lists[i] {
        return "{earlier} and {mark} set the same mark twice"
      }
    }
  }

  none
}

pub fn Mark.mixed_kinds(self) -> Text { "{self} makes {@column} both numbers and dates" }

// The number units / 10^places is on the right side of the value, or equals it.
pub spec fn Mark.allows(self, units: Int, places: Int) -> Bool {
  gap = units * 10.power(@value.places) - @value.units * 10.power(max(places, 0))
  if @bound is :min { gap >= 0 } else { gap <= 0 }
}

pub inline fn Mark.is_met_by(self, score: Score?) -> Bool {
  claim result == (score is some(held) and @allows(held.units, held.places))

  known = score else return false
  match @bound {
    :min => @value.is_at_most(known)
    :max => known.is_at_most(@value)
  }
}
