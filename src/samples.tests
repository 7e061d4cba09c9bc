// Generated score sheets, and the plain versions that the packed keys are compared with.
import random
import ./batch { Batch }
import ./categories { CellReader, ListNumber }
import ./dictionary { Dictionary }
import ./exclusion { Exclusion }
import ./field { Field }
import ./keys { Keys }
import ./layout { Layout }
import ./lists_table
import ./mark { Mark }
import ./model { Exam, Person, Preference, Quota, WrittenScore }
import ./passes { Memory }
import ./piece { Piece }
import ./plain
import ./rank_table
import ./records { Records }
import ./request { Request }
import ./results { Results }
import ./roster { Roster }
import ./rule { Order, Placement, Rule }
import ./scores { ScoreColumn, Score, Stored, Units }

// A column has at most four scores, so that later rules often have ties to break. They can be far
// apart, so that keys take several words.
pub data SampleRule {
  is_larger_better: Bool,
  missing: Placement,
  low_bits: Bits,
  high_bits: Bits,
  seed: u8,
}

pub type Bits = Int where 0 <= it <= 59

// Returns a rule's score for each of `count` candidates.
pub fn sample_scores(rule: SampleRule, count: Size) -> List<Units?> {
  var rng = random.new(rule.seed)
  var choices: List<Units?> = [0, 1 - (1 << rule.low_bits), (1 << rule.high_bits) - 1, none]
  if rule.seed % 2 == 1 { choices.pop() }
  List.filled_by(count, _ => choices[rng.below(choices.size)])
}

pub fn sample_keys(rules: [SampleRule], count: Size) -> (Keys, Records) {
  var columns = List<(Rule, ScoreColumn)>()
  for sample in rules {
    var column = ScoreColumn.new()
    for score in sample_scores(sample, count) { column.push(score.map(units => Score { units })) }
    order: Order = if sample.is_larger_better { :highest } else { :lowest }
    columns.push((Rule { name: "x", order, missing: sample.missing }, column))
  }

  keys_of(columns, count)
}

pub fn keys_of(columns: [(Rule, ScoreColumn)], count: Size) -> (Keys, Records) {
  fields = columns.map(((rule, column)) => Field.measure(rule, column.scores()))
  keys = Keys.new(fields, columns.map(((_, column)) => column.places))
  batches: List<List<Stored>> = [columns.map(((_, column)) => column.stored())]
  records = Records.pack(batches, [count], keys.bits, (batch, from, edit rows) => {
    keys.pack(batch, from, edit rows)
  })

  (keys, records)
}

// Returns the scores that were stored.
pub fn stored_scores(stored: Stored) -> List<Units?> {
  stored.offsets.list().map(offset => {
    if offset == 0 { none } else { Units.of((try stored.span).lowest + Int(offset) - 1) }
  })
}

// Returns, for each candidate, what a comparison sort would compare: a pair for each rule.
pub fn plain_keys(rules: [SampleRule], count: Size) -> List<List<(Int, Int)>> {
  var rows = List.filled(count, List<(Int, Int)>())
  for rule in rules {
    for candidate, score in sample_scores(rule, count) {
      rows[candidate].push(match score {
        some(units) => (0, if rule.is_larger_better { -units } else { units })
        none => (if rule.missing is :first { -1 } else { 1 }, 0)
      })
    }
  }

  rows
}

// Returns each candidate's id, scores and cell numbers, however the batch was cut into parts.
pub fn batch_rows(batch: Batch) -> List<(List<u8>, List<Text>, List<u64>)> {
  batch.parts.flat_map(part => {
    ids = part.ids.into_texts()
    columns = part.scores.map(written_scores)
    cell_numbers = part.cell_numbers.map(numbers => numbers.list())
    List.filled_by(part.count, row => {
      (
        ids.at(row).list(),
        columns.map(column => column[row]),
        cell_numbers.map(column => column[row]),
      )
    })
  })
}

// Returns each column's cells by number, for a sheet that has too few for them to be split.
pub fn whole_cells(dictionaries: [Dictionary]) -> List<List<Text>> {
  dictionaries.map(dictionary => {
    :whole(whole) = dictionary else panic("the cells are whole")
    whole.cells.map(cell => cell)
  })
}

pub fn lists_of_cell(column: categories.CategoryColumn, number: u32) -> List<ListNumber> {
  var cell = CellReader.new()
  cell.read(column, [number], 0)
  cell.lists
}

pub fn written_scores(stored: Stored) -> List<Text> {
  stored_scores(stored).map(score => {
    score.map(units => Score { units, places: stored.places }.written(:number)) else ""
  })
}

// Returns a CSV sheet of these rules' scores and a column of labels, with the request that ranks
// it.
pub fn sample_sheet(rules: [SampleRule], labels: [Str]) -> (Text, Request) {
  var lines = List.filled_by(labels.size, candidate => "{candidate},{labels[candidate]}")
  var header = "id,quota", requested = List<Rule>()
  for i, sample in rules {
    header.add(",m{i}")
    order: Order = if sample.is_larger_better { :highest } else { :lowest }
    requested.push(Rule { name: "m{i}", order, missing: sample.missing })
    for candidate, score in sample_scores(sample, labels.size) {
      lines[candidate].add(if score is some(units) { ",{units}" } else { "," })
    }
  }

  ("{header}\n{lines.join("\n")}", Request { rules: requested, category_columns: ["quota"] })
}

// These three are inline, since their callers otherwise get fewer runs with damaged input.
pub inline fn first_piece(sheet: [u8]) -> Piece { Piece { first_line: 1, bytes: sheet.list() } }

pub inline fn mark_of(text: Str) -> Mark { Mark.read(text) else panic("it's a mark") }

pub inline fn exclusion_of(text: Str) -> Exclusion {
  Exclusion.read(text) else panic("it's an exclusion")
}

pub fn results_of(sheet: Str, request: Request, memory: Memory, page_size: Size) -> Results {
  piece = first_piece(sheet)
  layout = Layout.new(request, piece)
  var roster = Roster.new(layout)
  roster.add(layout, plain.read(layout, piece))
  Results.new(request, roster, memory, page_size)
}

pub type PageSize = Int where 1 <= it <= 8

pub fn exam_results(exam: Exam, page_size: Size) -> Results {
  results_of(exam.sheet(), exam_request(exam), 1024, page_size)
}

pub fn exam_request(exam: Exam) -> Request {
  rules = List.filled_by(3, i => Rule {
    name: "m{i}",
    order: if exam.preferences[i].is_highest_first { :highest } else { :lowest },
    missing: if exam.preferences[i].is_missing_first { :first } else { :last },
  })

  absent = exclusion_of("status=absent")
  Request {
    rules,
    category_columns: ["q"],
    marks: exam.cutoffs().map(cutoff => mark_of(cutoff.written())),
    exclusions: if exam.excludes_absent() { [absent] } else { [] },
  }
}

// It has several bands, and ties that run across small pages.
pub fn tied_exam() -> Exam {
  firsts: List<WrittenScore> = [:huge, :zero, :zero, :missing, :zero]
  people = List.filled_by(15, i => Person {
    scores: [firsts[i % 5], :half, WrittenScore.all[i % 2]],
    quota: Quota.all[i % 4],
  })

  Exam { people, preferences: [Preference { is_highest_first: true, is_missing_first: false }; 3] }
}

pub fn printed_ranks(results: Results) -> Text { printed(:ranks, results) }

pub fn printed_lists(results: Results) -> Text { printed(:lists, results) }

type Report = ranks | lists

fn printed(report: Report, results: Results) -> Text {
  with Printed = Paper {} {
    match report {
      :ranks => rank_table.write(results, bytes => Printed.add(bytes))
      :lists => lists_table.write(results, bytes => Printed.add(bytes))
    }

    Printed.text()
  }
}

// Collects what any core prints.
locked port Printed = Paper { add, text }

data Paper { bytes: List<u8> = [] }

fn Paper.add(edit self, bytes: [u8]) { @bytes.extend(bytes) }

fn Paper.text(self) -> Text { @bytes.utf8_lossy() }
