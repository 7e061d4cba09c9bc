// Takes a roster through measuring, packing and sorting, to what the reports need.
import parallel
import ./categories { Categories }
import ./field { Field }
import ./ids { Ids }
import ./keys { Digit, Keys }
import ./merit { Merit }
import ./passes { Memory }
import ./roster { Request, Roster }
import ./rule { Rule }
import ./scores { Column, Places, Score, Units }

// `places` has the decimal places of each rule's scores.
pub data Results {
  rules: List<Rule>,
  places: List<Places>,
  passes: List<Digit>,
  ids: Ids,
  merit: Merit,
}

pub fn Results.new(request: Request, take roster: Roster, memory: Memory) -> Results {
  var lists = Categories.new()
  for i, cells in take roster.categories { lists.add_column(request.category_columns[i], cells) }
  places = roster.scores.map(column => column.places)
  keys = pack(request.rules, roster.ids.count(), take roster.scores)
  digits = passes.plan(keys.bits, memory)
  Results {
    rules: request.rules,
    places,
    passes: digits,
    ids: take roster.ids,
    merit: Merit.sort(keys, digits, lists),
  }
}

// Writes a score under one of the rules, for a person to read.
pub fn Results.written(self, rule: Size, score: Units?) -> Text {
  units = score else return "missing"
  Score { units, places: @places[rule] }.written(@rules[rule].order.kind)
}

// It takes the scores so that they're freed before the sort.
fn pack(rules: [Rule], count: Size, take columns: List<Column>) -> Keys {
  fields = parallel.filled_by(rules.size, i => Field.measure(rules[i], columns[i].units))
  Keys.pack(count, fields, columns)
}
