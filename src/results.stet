// Takes a roster through measuring, packing and sorting, to what the reports need.
import ./categories { Categories }
import ./field { Field }
import ./ids { Ids }
import ./keys { Digit, Keys }
import ./merit { Merit }
import ./passes { Memory }
import ./problem { Problem }
import ./records { Records }
import ./roster { Request, Roster }
import ./rule { Rule }
import ./scores { Score, Units }

pub data Results { rules: List<Rule>, passes: List<Digit>, ids: Ids, merit: Merit }

pub fn Results.new(request: Request, take roster: Roster, memory: Memory) -> Results {
  extremes = roster.extremes
  fields = List.filled_by(extremes.size, i => Field.measure(request.rules[i], extremes[i].scores()))
  keys = Keys.new(fields, extremes.map(column => column.places))

  // A record has the key in its lowest bits, then a cell number for each category column, then the
  // id.
  var lists = Categories.new(), bits = keys.bits
  for i, dictionary in roster.dictionaries {
    lists.add_column(request.category_columns[i], dictionary, bits)
    bits = lists.columns[i].slot.end()
  }

  ids: Ids = match take roster.id_texts {
    some(texts) => :written(texts)
    none => Ids.of_numbers(roster.parts.filter_map(part => part.ids), bits)
  }

  sizes = roster.parts.map(part => part.count)
  records = Records.pack(take roster.parts, sizes, bits + ids.width(), (part, from, edit rows) => {
    keys.pack(part.scores, from, edit rows)
    lists.pack(part.categories, from, edit rows)
    if part.ids is some(numbers) { ids.pack(numbers, from, edit rows) }
  })

  if ids.first_repeat(records) is some(id) { fail Problem.repeated_id(id.utf8_lossy()) }

  digits = passes.plan(keys.bits, memory)
  Results {
    rules: request.rules,
    passes: digits,
    ids,
    merit: Merit.sort(keys, records, digits, memory, lists),
  }
}

// Writes a score under one of the rules, for a person to read.
pub fn Results.written(self, rule: Size, score: Units?) -> Text {
  units = score else return "missing"
  Score { units, places: @merit.keys.places[rule] }.written(@rules[rule].order.kind)
}
