// Says, for a person to read, why candidates are where they are.
import printf
import ./categories { ListNumber, overall }
import ./merit { Merit, Page, Sweep }
import ./problem { Problem }
import ./records { Candidate }
import ./results { Results }
import ./tally { Rank }

// Returns each candidate's id, followed by a line for each of their lists.
pub fn entries(results: Results, ids: [Text]) -> Text {
  merit = results.merit
  found = results.ids.find(merit.records, ids)
  wanted = List.filled_by(ids.size, i => found[i] else fail Problem.no_such_id(ids[i]))
  watch = sweep_for(merit, wanted)

  var out = ""
  for i, candidate in wanted {
    add_line(edit out, ids[i])
    for entry in watch.entries.get(candidate) else panic("every candidate is swept") {
      name = merit.categories.list_names[entry.list]
      why = reason(results, entry.above, candidate)
      add_line(edit out, "  {name}: rank {entry.rank} of {watch.sweep.size_of(entry.list)}, {why}")
    }
  }

  out
}

// A candidate's place in one list. `above` is the member just above.
data Entry { list: ListNumber, rank: Rank, above: Candidate? }

// Follows the sweep, and keeps only the wanted candidates' entries. `last_members` is by list
// number.
type Watch {
  sweep: Sweep,
  last_members: List<Candidate?>,
  entries: Map<Candidate, List<Entry>> = Map(),
}

fn sweep_for(merit: Merit, wanted: [Candidate]) -> Watch {
  // Nearly everyone is ruled out by their lowest bits, before the slower Set is asked.
  var may_be_wanted = List.filled(1 << 16, false)
  for candidate in wanted { may_be_wanted[u16.wrap(candidate)] = true }
  all_wanted = Set.of(wanted)
  merit.fold(
    Watch {
      sweep: Sweep.new(merit),
      last_members: List.filled(merit.categories.list_names.size, none),
    },
    (take page, _) => {
      is_wanted = page.candidates.map(
        candidate => may_be_wanted[u16.wrap(candidate)] and all_wanted.has(candidate)
      )
      (page, is_wanted)
    },
    (edit watch, take marked) => watch.follow(merit, marked.0, marked.1),
  )
}

simd fn Watch.follow(edit self, merit: Merit, page: Page, is_wanted: [Bool]) {
  before_page = @sweep.last
  edit entries = @entries
  edit last_members = @last_members[..]
  ranks = @sweep.rank(merit, page, (_, row, list, rank) => {
    if is_wanted[row] {
      entries.get_or_insert(page.candidates[row], [])
        .push(Entry { list, rank, above: last_members[list] })
    }

    last_members[list] = page.candidates[row]
  })

  for row, candidate in page.candidates {
    if not is_wanted[row] { continue }
    above = page.candidates.get(row - 1) else before_page
    entries.get_or_insert(candidate, []).insert(0, Entry { list: overall, rank: ranks[row], above })
  }
}

fn reason(results: Results, member_above: Candidate?, candidate: Candidate) -> Text {
  above = member_above else return "at the top"
  keys = results.merit.keys
  records = results.merit.records
  above_id = results.ids.of(records, above).utf8_lossy()
  rule = results.merit.decider(above, candidate)
  if rule == keys.tie() { return "tied with {above_id} under every rule" }
  own_score = results.written(rule, keys.score(records, candidate, rule))
  their_score = results.written(rule, keys.score(records, above, rule))
  "below {above_id} by rule {rule + 1}, {results.rules[rule]} ({own_score} against {their_score})"
}

// Ids and labels come from the sheet, so they mustn't be able to control the terminal.
fn add_line(edit out: Text, line: Str) { out.add("{printf.replace_control_chars(line)}\n") }
