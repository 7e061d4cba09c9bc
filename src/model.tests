// A slow model of the whole command, written from the spec's words. It calls none of the code.

// Some scores are written in two ways, and some are near zero, where a missing one might be
// mistaken.
pub table WrittenScore | cell: Str          | hundredths: Int? {
  missing              | ""                 | none
  zero                 | "0"                | 0
  minus_zero           | "-0.0"             | 0
  just_below           | "-.01"             | -1
  half                 | "0.5"              | 50
  half_again           | " 0.50"            | 50
  huge                 | "9999999999999999" | 999_999_999_999_999_900
}

pub table Quota | cell: Str | is_in_a: Bool | is_in_b: Bool {
  neither       | ""        | false         | false
  only_a        | "a"       | true          | false
  only_b        | "b;b"     | false         | true
  both          | "b; a"    | true          | true
}

// What a cutoff can be. Some equal a score, and some have more places than any.
pub table Level | written: Str | thousandths: Int {
  low           | "-1"         | -1000
  near_zero     | "-.005"      | -5
  zero          | "0"          | 0
  under_half    | "0.499"      | 499
  half          | "0.50"       | 500
  high          | "7"          | 7000
}

// `trial` is column 3, which no rule reads. A cutoff with no `label` is general.
pub data Cutoff { column: Int where 0 <= it <= 3, is_min: Bool, level: Level, label: Label? }
pub type Label = a | b

// Only `absent` is ever excluded.
pub table Status | cell: Str        | is_absent: Bool {
  blank          | ""               | false
  present        | "present"        | false
  look_alike     | "absen;Absentee" | false
  absent         | "absent"         | true
  absent_too     | "late; absent"   | true
}

pub data Terms { cutoffs: [Cutoff?; 4], excludes_absent: Bool }

pub data Person {
  scores: [WrittenScore; 3],
  quota: Quota,
  trial: WrittenScore = :missing,
  status: Status = :blank,
}

pub data Preference { is_highest_first: Bool, is_missing_first: Bool }
pub data Exam { people: List<Person>, preferences: [Preference; 3], terms: Terms? = none }

// A test's runs share a budget of work, even those of an `each`. So plain exams get tests of their
// own.
pub fn Exam.plain(self) -> Exam { Exam { people: @people, preferences: @preferences } }

pub fn Exam.sheet(self) -> Text {
  var sheet = "id,m0,m1,m2,q,m3,status\n"
  for id, person in @people {
    var scores = person.scores.map(score => score.cell)
    if @is_excluded(id) and person.trial is not :zero { scores[Int(person.trial) % 3] = "AB" }
    sheet.add(
      "{id},{scores.join(",")},{person.quota.cell},{person.trial.cell},{person.status.cell}\n"
    )
  }

  sheet
}

pub fn Exam.options(self) -> Text {
  var options = "--category q"
  for i, preference in @preferences { options.add(" --by m{i}:{preference.written()}") }
  if @excludes_absent() { options.add(" --exclude status=absent") }
  for cutoff in @cutoffs() { options.add(" --qualify {cutoff.written()}") }
  options
}

fn Preference.written(self) -> Text {
  order = if @is_highest_first { "highest" } else { "lowest" }
  "{order}:missing-{if @is_missing_first { "first" } else { "last" }}"
}

pub fn Exam.excludes_absent(self) -> Bool { @terms is some(terms) and terms.excludes_absent }

pub fn Exam.is_excluded(self, id: Int) -> Bool {
  @excludes_absent() and @people[id].status.is_absent
}

pub fn Cutoff.written(self) -> Text {
  list = if @label is some(label) { ":q={label.name}" } else { "" }
  "m{@column}:{if @is_min { "min" } else { "max" }}:{@level.written}{list}"
}

// Leaves out those that the command refuses: a repeat, and one for a list that nobody is in.
pub fn Exam.cutoffs(self) -> List<Cutoff> {
  var kept = List<Cutoff>()
  terms = @terms else return kept
  for given in terms.cutoffs {
    cutoff = given else continue
    if kept.any(other => other.is_like(cutoff) and other.label == cutoff.label) { continue }
    if cutoff.label is none or not @members(cutoff.label).is_empty() { kept.push(cutoff) }
  }

  kept
}

fn Cutoff.is_like(self, other: Cutoff) -> Bool {
  @column == other.column and @is_min == other.is_min
}

pub fn Exam.merit_list(self) -> Text {
  overall = @list_of(none)
  lists = Label.all.map(label => @list_of(label))
  var out = "rank,id,placed_by,q,q_rank\n"
  excluded = @members(none).filter(id => @is_excluded(id))
  for id in @in_order(@members(none).filter(id => not excluded.has(id))) + excluded {
    own = Label.all.filter(label => @belongs(id, label))
    labels = own.map(label => label.name).join(";")
    ranks = own.map(label => @rank(lists[Int(label)], id)).join(";")
    unranked = if excluded.has(id) { "(excluded)" } else { "(unqualified)" }
    placed_by = overall.find(id).map(at => @placed_by(overall, at)) else "{unranked}"
    out.add("{@rank(overall, id)},{id},{placed_by},{labels},{ranks}\n")
  }

  out
}

pub fn Exam.category_lists(self) -> Text {
  overall = @list_of(none)
  var out = "list,rank,id,placed_by,overall_rank\n"
  for label in Label.all {
    list = @list_of(label)
    for at, id in list {
      out.add("q={label.name},{@rank(list, id)},{id},{@placed_by(list, at)},{@rank(overall, id)}\n")
    }
  }

  out
}

pub fn Exam.counts(self) -> Text {
  var out = "list,candidates,excluded,unqualified,ranked\n"
  lists: List<(Text, Label?)> = [("overall", none), ("q=a", :a), ("q=b", :b)]
  for (name, label) in lists {
    (members, ranked) = (@members(label), @list_of(label))
    if label is not none and members.is_empty() { continue }
    excluded = members.count(id => @is_excluded(id))
    unqualified = members.count(id => not @is_excluded(id) and not ranked.has(id))
    out.add("{name},{members.size},{excluded},{unqualified},{ranked.size}\n")
  }

  out
}

// With no label, these are about the overall list.
fn Exam.members(self, label: Label?) -> List<Int> {
  List.filled_by(@people.size, id => id).filter(id => @belongs(id, label))
}

fn Exam.belongs(self, id: Int, label: Label?) -> Bool {
  match label {
    none => true
    some(:a) => @people[id].quota.is_in_a
    some(:b) => @people[id].quota.is_in_b
  }
}

// Each list is sorted by itself, without looking at the overall order.
fn Exam.list_of(self, label: Label?) -> List<Int> {
  all = @cutoffs()
  own = all.filter(cutoff => cutoff.label == label)
  general =
    all.filter(cutoff => cutoff.label is none and not own.any(other => other.is_like(cutoff)))
  @in_order(
    @members(label)
      .filter(id => not @is_excluded(id) and (own + general).all(cutoff => @meets(id, cutoff)))
  )
}

fn Exam.meets(self, id: Int, cutoff: Cutoff) -> Bool {
  person = @people[id]
  score = (person.scores.get(cutoff.column) else person.trial).hundredths else return false
  gap = 10 * i128(score) - cutoff.level.thousandths
  if cutoff.is_min { gap >= 0 } else { gap <= 0 }
}

fn Exam.in_order(self, take ids: List<Int>) -> List<Int> {
  ids.sort_with((a, b) => @beats(a, b))
  ids
}

fn Exam.rank(self, list: [Int], id: Int) -> Text {
  if list.has(id) { "{1 + list.count(other => @beats(other, id))}" } else { "-" }
}

fn Exam.placed_by(self, list: [Int], at: Int) -> Text {
  if at == 0 { return "(top)" }
  if @first_difference(list[at - 1], list[at]) is some(rule) { "m{rule}" } else { "(tie)" }
}

fn Exam.beats(self, a: Int, b: Int) -> Bool {
  rule = @first_difference(a, b) else return false
  preference = @preferences[rule]
  mine = @people[a].scores[rule].hundredths else return preference.is_missing_first
  theirs = @people[b].scores[rule].hundredths else return not preference.is_missing_first
  if preference.is_highest_first { mine > theirs } else { mine < theirs }
}

fn Exam.first_difference(self, a: Int, b: Int) -> Int? {
  [0, 1, 2].find_where(
    rule => @people[a].scores[rule].hundredths != @people[b].scores[rule].hundredths
  )
}

// An exam where a rule on a sum comes before the others, or between them. It has to come out as if
// the totals had been added to the sheet by hand. It's a type of its own, so that it takes no runs
// from the other exams.
pub data SummedExam {
  exam: Exam,
  columns: Summed,
  preference: Preference,
  before_rule: Int where 0 <= it <= 2,
  has_huge_scores: Bool,  // These often make the totals too wide.
}

pub type Subject = m0 | m1 | m2 | m3
pub type Summed = List<Subject> where 2 <= it.size <= 4

fn SummedExam.name(self) -> Text { @columns.map(column => column.name).join("+") }

pub fn SummedExam.options(self) -> Text {
  next = "--by m{@before_rule}:"
  @exam.options().replace(next, "--by {@name()}:{@preference.written()} {next}")
}

pub fn SummedExam.sheet(self) -> Text {
  if @has_huge_scores { @exam.sheet() } else { @exam.sheet().replace(WrittenScore.huge.cell, "1") }
}

// Its last heading is the whole name of the sum.
pub fn SummedExam.sheet_with_totals(self) -> Text {
  sheet = @sheet()
  lines = sheet.lines()
  rows = List.filled_by(@exam.people.size, id => "{lines[id + 1]},{@total(id)}\n")
  "{lines[0]},{@name()}\n{rows.join("")}"
}

fn SummedExam.total(self, id: Int) -> Text {
  person = @exam.people[id]
  var total = 0
  for column in @columns {
    score = person.scores.get(Int(column)) else person.trial
    hundredths = score.hundredths else return ""
    total += if score is :huge and not @has_huge_scores { 100 } else { hundredths }
  }

  "{if total < 0 { "-" } else { "" }}{total.abs() / 100}.{(total.abs() % 100).zero_pad(2)}"
}
