// Takes a roster through measuring, packing and sorting, to what the reports need.
import ./categories { Categories }
import ./excluded { Excluded }
import ./field { Field }
import ./ids { Ids }
import ./keys { Decider, Digit, Keys }
import ./marks { Marks }
import ./merit { Merit }
import ./output { Snippets }
import ./packing
import ./passes { Memory }
import ./problem { Problem }
import ./records { Candidate }
import ./request { Request }
import ./roster { Roster, has_score }
import ./rule { Rule }
import ./scores { Score, Stored, Units, no_score }
import ./slips
import ./sort { Sort, default_page_size }

pub data Results {
  rules: List<Rule>,
  passes: List<Digit>,
  ids: Ids,
  merit: Merit,
  excluded: Excluded,
}

pub fn Results.new(
  request: Request,
  take roster: Roster,
  memory: Memory,
  page_size: Size = default_page_size,
) -> Results {
  require roster.extremes.size == request.rules.size
  require roster.marked_extremes.size == request.marked_columns().size

  // No rule or category column is left out, and the passes are planned for all the memory.
  claim if succeeds {
    merit = result.merit
    merit.keys.fields.size == request.rules.size
      and merit.keys == measure(request.rules, old roster)
      and merit.categories
        == Categories.of(request.category_columns, (old roster).dictionaries, merit.keys.bits)
      and result.passes == passes.plan(merit.keys.bits, memory)
  }

  claim before Sort.new(_, used, allowed, _) { allowed == memory and passes.plan returned used }

  // The keys follow the rules that were asked for, and each record is its own candidate's.
  claim if succeeds {
    merit = result.merit
    sizes = (old roster).parts.map(part => part.count)
    (every i, field in merit.keys.fields {
      i < request.rules.size and field.follows(request.rules[i])
    })
      and merit.records.count == sizes.sum()
      and every number, part in (old roster).parts {
        every i in 0..part.count {
          packing.is_record_of(
            merit.records.record(sizes[..number].sum() + i),
            merit.keys,
            merit.categories,
            part,
            i,
          )
        }
      }
  }

  claim if succeeds {
    are_marks_of(result.merit.marks, request, old roster, result.merit.categories)
  }

  keys = measure(request.rules, roster)
  lists = Categories.of(request.category_columns, roster.dictionaries, keys.bits)
  slips.check_sheet(roster, lists)
  marks = marks_of(request, roster, lists)
  ids: Ids = match take roster.id_texts {
    some(texts) => :written(texts)
    none => Ids.of_numbers(roster.parts.filter_map(part => part.ids), lists.end(keys.bits))
  }

  records = packing.pack(keys, lists, ids, take roster.parts)
  excluded = take roster.excluded
  if ids.first_repeat(records, excluded.groups.map(group => group.ids)) is some(id) {
    fail Problem.repeated_id(id.utf8_lossy())
  }

  digits = passes.plan(keys.bits, memory)
  order = Sort.new(records, digits, memory, page_size)
  Results {
    rules: request.rules,
    passes: digits,
    ids,
    excluded,
    merit: Merit { keys, records, categories: lists, marks, sort: order },
  }
}

// They're the marks that were asked for, and each candidate is held to them by their own scores.
spec fn are_marks_of(marks: Marks, request: Request, roster: Roster, lists: Categories) -> Bool {
  sizes = roster.parts.map(part => part.count)
  marks.are_those_of(request, lists)
    and (request.marks.is_empty() or every number, part in roster.parts {
      every i in 0..part.count {
        packing.has_marked_scores_of(
          marks.records.record(sizes[..number].sum() + i),
          marks.keys,
          part,
          i,
        )
      }
    })
}

fn marks_of(request: Request, roster: Roster, lists: Categories) -> Marks fails Problem {
  claim if succeeds { are_marks_of(result, request, roster, lists) }

  keys = measure_marked_columns(roster)

  // With no marks, nobody needs a record.
  parts = if request.marks.is_empty() { roster.parts[..0] } else { roster.parts[..] }
  records = packing.pack_marked_scores(keys, parts)
  Marks.new(request, lists, keys, records)
}

fn measure(rules: [Rule], roster: Roster) -> Keys {
  require rules.size == roster.extremes.size
  claim result.fields.size == rules.size and result.places.size == rules.size
  claim every i, field in result.fields { i < rules.size and field.follows(rules[i]) }
  claim if roster.has_real_extremes() { have_real_ranges(result, roster.scores_by_part()) }

  fields = List.filled_by(rules.size, i => Field.measure(rules[i], roster.extremes[i].scores()))
  Keys.new(fields, roster.extremes.map(column => column.places))
}

fn measure_marked_columns(roster: Roster) -> Keys {
  spec count = roster.marked_extremes.size
  claim result.fields.size == count and result.places.size == count
  claim if roster.has_real_extremes() { have_real_ranges(result, roster.marked_scores_by_part()) }

  fields = roster.marked_extremes.map(column => Field.measure_for_marks(column.scores()))
  Keys.new(fields, roster.marked_extremes.map(column => column.places))
}

// Each range is the real one: its ends are somebody's scores, and it has a code for a missing score
// only if somebody lacks one.
spec fn have_real_ranges(keys: Keys, by_part: [[Stored]]) -> Bool {
  keys.places.size == keys.fields.size and every i, field in keys.fields {
    (field.missing is none or has_score(by_part, i, no_score, keys.places[i]))
      and if field.span is some(span) {
        has_score(by_part, i, span.lowest, keys.places[i])
          and has_score(by_part, i, span.highest, keys.places[i])
      }
  }
}

// What `placed_by` can say, after a comma: each rule's column, then a tie, the top, and last that
// there's no overall rank.
pub fn Results.reasons(self) -> Snippets {
  Snippets.of(",", @rules.map(rule => rule.name) + ["(tie)", "(top)", "(unqualified)"], "")
}

// Returns the position in `reasons` of why a candidate is below the one `above`, if there is one.
pub fn Results.reason_below(self, above: Candidate?, candidate: Candidate) -> Decider {
  if above is some(one) { @merit.decider(one, candidate) } else { @top() }
}

pub fn Results.top(self) -> Decider { @merit.keys.tie() + 1 }

pub fn Results.unqualified(self) -> Decider { @top() + 1 }

// Writes a score under one of the rules, for a person to read.
pub fn Results.written(self, rule: Size, score: Units?) -> Text {
  units = score else return "missing"
  Score { units, places: @merit.keys.places[rule] }.written(@rules[rule].order.kind)
}
