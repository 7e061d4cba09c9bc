// Takes a roster through measuring, packing and sorting, to what the reports need.
import ./categories { Categories }
import ./field { Field }
import ./ids { Ids }
import ./keys { Digit, Keys }
import ./merit { Merit }
import ./passes { Memory }
import ./records { Records }
import ./roster { Request, Roster }
import ./rule { Rule }
import ./scores { Score, Units }

pub data Results { rules: List<Rule>, passes: List<Digit>, ids: Ids, merit: Merit }

pub fn Results.new(request: Request, take roster: Roster, memory: Memory) -> Results {
  var lists = Categories.new()
  for i, cells in take roster.categories { lists.add_column(request.category_columns[i], cells) }
  extremes = roster.extremes
  fields = List.filled_by(extremes.size, i => Field.measure(request.rules[i], extremes[i].units))
  keys = Keys.new(fields, extremes.map(column => column.places))
  sizes = roster.scores.map(batch => batch[0].offsets.count)
  records = Records.pack(take roster.scores, sizes, keys.bits, (batch, from, edit rows) => {
    keys.pack(batch, from, edit rows)
  })

  digits = passes.plan(keys.bits, memory)
  Results {
    rules: request.rules,
    passes: digits,
    ids: take roster.ids,
    merit: Merit.sort(keys, records, digits, lists),
  }
}

// Writes a score under one of the rules, for a person to read.
pub fn Results.written(self, rule: Size, score: Units?) -> Text {
  units = score else return "missing"
  Score { units, places: @merit.keys.places[rule] }.written(@rules[rule].order.kind)
}
