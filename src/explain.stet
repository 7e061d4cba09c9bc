// Says, for a person to read, why candidates are where they are.
import parallel
import printf
import ./merit { Entry }
import ./problem { Problem }
import ./records { Candidate }
import ./results { Results }

// Returns each candidate's id, followed by a line for each of their lists.
pub fn entries(results: Results, ids: [Text]) -> Text fails Problem {
  candidates = results.ids.find(results.merit.records, ids)
  (order, lists) = results.merit.lists()
  places = parallel.filled_by(ids.size, i => {
    place_of(order, candidates[i] else fail Problem.no_such_id(ids[i]))
  })

  var out = ""
  for i, place in places {
    add_line(edit out, ids[i])
    for list, members in lists {
      at = members.partition_point(entry => entry.place < place)
      if at == members.size or members[at].place != place { continue }
      name = results.merit.categories.list_names[list]
      add_line(
        edit out,
        "  {name}: rank {members[at].rank} of {members.size}, {reason(results, order, members, at)}",
      )
    }
  }

  out
}

fn place_of(order: [Candidate], candidate: Candidate) -> Size {
  order.find(candidate) else panic("every candidate is in the merit order")
}

fn reason(results: Results, order: [Candidate], members: [Entry], at: Size) -> Text {
  if at == 0 { return "at the top" }
  above: Candidate = order[members[at - 1].place]
  candidate: Candidate = order[members[at].place]
  above_id = results.ids.of(results.merit.records, above).utf8_lossy()
  keys = results.merit.keys
  records = results.merit.records
  rule = results.merit.decider(above, candidate)
  if rule == keys.tie() { return "tied with {above_id} under every rule" }
  own_score = results.written(rule, keys.score(records, candidate, rule))
  their_score = results.written(rule, keys.score(records, above, rule))
  "below {above_id} by rule {rule + 1}, {results.rules[rule]} ({own_score} against {their_score})"
}

// Ids and labels come from the sheet, so they mustn't be able to control the terminal.
fn add_line(edit out: Text, line: Str) { out.add("{printf.replace_control_chars(line)}\n") }
