// A slow model of the whole command, written from the spec's words. It calls none of the code.

// Some scores are written in two ways, and some are near zero, where a missing one might be
// mistaken.
pub table Mark | cell: Str          | hundredths: Int? {
  missing      | ""                 | none
  zero         | "0"                | 0
  minus_zero   | "-0.0"             | 0
  just_below   | "-.01"             | -1
  half         | "0.5"              | 50
  half_again   | " 0.50"            | 50
  huge         | "9999999999999999" | 999_999_999_999_999_900
}

pub table Quota | cell: Str | is_in_a: Bool | is_in_b: Bool {
  neither       | ""        | false         | false
  only_a        | "a"       | true          | false
  only_b        | "b;b"     | false         | true
  both          | "b; a"    | true          | true
}

pub data Person { marks: [Mark; 3], quota: Quota }
pub data Preference { is_highest_first: Bool, is_missing_first: Bool }
pub data Exam { people: List<Person>, preferences: [Preference; 3] }

pub fn Exam.sheet(self) -> Text {
  var sheet = "id,m0,m1,m2,q\n"
  for id, person in @people {
    sheet.add("{id},{person.marks.map(mark => mark.cell).join(",")},{person.quota.cell}\n")
  }

  sheet
}

pub fn Exam.options(self) -> Text {
  var options = "--category q"
  for i, preference in @preferences {
    order = if preference.is_highest_first { "highest" } else { "lowest" }
    options.add(
      " --by m{i}:{order}:missing-{if preference.is_missing_first { "first" } else { "last" }}"
    )
  }

  options
}

pub fn Exam.merit_list(self) -> Text {
  everyone = @list_of(_ => true)
  in_a = @list_of(quota => quota.is_in_a)
  in_b = @list_of(quota => quota.is_in_b)
  var out = "rank,id,placed_by,q,q_rank\n"
  for at, id in everyone {
    var labels = List<Text>(), ranks = List<Text>()
    for (label, list) in [("a", in_a), ("b", in_b)] {
      if not list.has(id) { continue }
      labels.push(label)
      ranks.push("{@rank(list, id)}")
    }

    out.add(
      "{@rank(everyone, id)},{id},{@placed_by(everyone, at)},{labels.join(";")},{ranks.join(";")}\n"
    )
  }

  out
}

pub fn Exam.category_lists(self) -> Text {
  everyone = @list_of(_ => true)
  var out = "list,rank,id,placed_by,overall_rank\n"
  for (label, list) in [
    ("a", @list_of(quota => quota.is_in_a)),
    ("b", @list_of(quota => quota.is_in_b)),
  ] {
    for at, id in list {
      out.add("q={label},{@rank(list, id)},{id},{@placed_by(list, at)},{@rank(everyone, id)}\n")
    }
  }

  out
}

// Each list is sorted by itself, without looking at the overall order.
fn Exam.list_of(self, is_member: fn(Quota) -> Bool) -> List<Int> {
  var ids = List.filled_by(@people.size, id => id).filter(id => is_member(@people[id].quota))
  ids.sort_with((a, b) => @beats(a, b))
  ids
}

fn Exam.rank(self, list: [Int], id: Int) -> Int { 1 + list.count(other => @beats(other, id)) }

fn Exam.placed_by(self, list: [Int], at: Int) -> Text {
  if at == 0 { return "(top)" }
  if @first_difference(list[at - 1], list[at]) is some(rule) { "m{rule}" } else { "(tie)" }
}

fn Exam.beats(self, a: Int, b: Int) -> Bool {
  rule = @first_difference(a, b) else return false
  preference = @preferences[rule]
  mine = @people[a].marks[rule].hundredths else return preference.is_missing_first
  theirs = @people[b].marks[rule].hundredths else return not preference.is_missing_first
  if preference.is_highest_first { mine > theirs } else { mine < theirs }
}

fn Exam.first_difference(self, a: Int, b: Int) -> Int? {
  [0, 1, 2].find_where(
    rule => @people[a].marks[rule].hundredths != @people[b].marks[rule].hundredths
  )
}
