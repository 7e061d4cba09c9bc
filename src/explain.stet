// Says, for a person to read, why candidates are where they are.
import printf
import ./categories { CellReader, ListNumber, overall }
import ./merit { Merit }
import ./problem { Problem }
import ./records { Candidate }
import ./results { Results }
import ./sweep { Placing, Sweep }

// Returns each candidate's id, followed by a line for each of their lists, or one that says why
// they're excluded.
pub fn entries(results: Results, ids: [Text]) -> Text {
  merit = results.merit
  found = results.ids.find(merit.records, ids)
  excluded_by = results.excluded.options_of(ids)
  for i, id in ids {
    if found[i] is none and not excluded_by.has(id) { fail Problem.no_such_id(id) }
  }

  watch = sweep_for(merit, found.filter_map(candidate => candidate))

  var out = ""
  for i, id in ids {
    add_line(edit out, id)
    candidate = found[i] else {
      add_line(edit out, "  excluded by {excluded_by.get(id) else panic("the id was found")}")
      continue
    }

    ranked = watch.placings.get(candidate) else panic("every candidate is swept")
    by_list = Map.of(ranked, placing => (placing.list, placing))
    for list in lists_of(merit, candidate) {
      standing = if merit.marks.first_failure(candidate, list) is some(failure) {
        score = failure.score.map(known => known.written(failure.mark.kind)) else "missing"
        "not ranked, fails {failure.mark} ({score})"
      } else {
        placing = by_list.get(list) else panic("they qualify")
        why = reason(results, placing.above, candidate)
        "rank {placing.rank} of {watch.sweep.size_of(list)}, {why}"
      }

      add_line(edit out, "  {merit.categories.list_names[list]}: {standing}")
    }
  }

  out
}

// Follows the sweep, and keeps only the wanted candidates' placings.
type Watch { sweep: Sweep, placings: Map<Candidate, List<Placing>> = Map() }

fn sweep_for(merit: Merit, wanted: [Candidate]) -> Watch {
  // Nearly everyone is ruled out by their lowest bits, before the slower Set is asked.
  var may_be_wanted = List.filled(1 << 16, false)
  for candidate in wanted { may_be_wanted[u16.wrap(candidate)] = true }
  all_wanted = Set.of(wanted)
  merit.fold(
    Watch { sweep: Sweep.new(merit) },
    (take page, _) => {
      var rows = List<Size>()
      for row, candidate in page.candidates {
        if may_be_wanted[u16.wrap(candidate)] and all_wanted.has(candidate) { rows.push(row) }
      }

      (page, rows)
    },
    (edit watch, take found) => {
      page = found.0
      ranks = watch.sweep.rank(page)
      for row in found.1 {
        candidate = page.candidates[row]
        watch.placings[candidate] =
          lists_of(merit, candidate).filter_map(list => ranks.placing(page, list, row))
      }
    },
  )
}

// Returns the lists that a candidate belongs to, in order.
fn lists_of(merit: Merit, candidate: Candidate) -> List<ListNumber> {
  var lists: List<ListNumber> = [overall], cell = CellReader.new()
  cell_numbers = merit.categories.cell_numbers(merit.records.select([candidate]))
  for i, column in merit.categories.columns {
    cell.read(column, cell_numbers[i], 0)
    lists.extend(cell.lists)
  }

  lists
}

fn reason(results: Results, member_above: Candidate?, candidate: Candidate) -> Text {
  above = member_above else return "at the top"
  keys = results.merit.keys
  records = results.merit.records
  above_id = results.ids.of(records, above).utf8_lossy()
  rule = results.merit.decider(above, candidate)
  if rule == keys.tie() { return "tied with {above_id} under every rule" }
  own_score = results.written(rule, keys.score(records, candidate, rule))
  their_score = results.written(rule, keys.score(records, above, rule))
  "below {above_id} by rule {rule + 1}, {results.rules[rule]} ({own_score} against {their_score})"
}

// Ids and labels come from the sheet, so they mustn't be able to control the terminal.
fn add_line(edit out: Text, line: Str) { out.add("{printf.replace_control_chars(line)}\n") }
