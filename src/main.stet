// merit: reads the command line and the score sheet, and prints the report that was asked for.
import cli
import io
import settings
import system
import unicode
import ./counts
import ./exclusion { Exclusion }
import ./explain
import ./lists_table
import ./mark { Mark }
import ./passes { Memory }
import ./problem { Problem }
import ./rank_table
import ./request { Request }
import ./results { Results }
import ./rule { Rule }
import ./sheet
import ./summary

// Ranks exam candidates from a CSV score sheet, overall and in every category.
//
// A RULE is COLUMN:highest or COLUMN:lowest for numbers, and COLUMN:earliest or COLUMN:latest for
// dates such as 2008-02-29. If its column has blank cells, add :missing-first or :missing-last.
// With highest or lowest, COLUMN may be a sum, as in maths+physics:highest.
//
// A MARK is COLUMN:min:VALUE or COLUMN:max:VALUE, for every list. With a list's name added, as in
// total:min:50:category=SC, it's for that list alone, where it replaces the general one.
data Options {
  command: Command,
  rules: Rules,  // what to rank by. Each later rule breaks the ties that are left
  id_column: Text?,  // the column that identifies a candidate, if it isn't the first
  category_columns: CategoryColumns,  // a column of labels, with ; between them. Each gets a list
  marks: List<Mark>,  // a mark that a candidate has to meet to be ranked
  // a label, such as status=absent, that takes a candidate out of every list
  exclusions: List<Exclusion>,
  counter_memory: MemorySize = MemorySize { bytes: 1 << 20 },  // the most for the sort's counters
}

Options is cli.Cli {
  command as "COMMAND",
  rules as "-b --by RULE",
  id_column as "--id COLUMN",
  category_columns as "-c --category COLUMN",
  marks as "--qualify MARK",
  exclusions as "--exclude COLUMN=LABEL",
  counter_memory as "--counter-memory SIZE"
}

type Command =
  | rank(file: cli.FileOrDash)  // print the merit list, with each candidate's category ranks
  | lists(file: cli.FileOrDash)  // print every category's list
  | explain(file: cli.FileOrDash, id: WantedIds)  // say why candidates are where they are
  | counts(file: cli.FileOrDash)  // count who is excluded, unqualified and ranked in each list
  | passes(file: cli.FileOrDash)  // show each rule's real range, and the passes that the sort takes

type WantedIds = List<Text> where it.size > 0
type Rules = List<Rule> where it.size > 0, "at least one rule is needed"

type CategoryColumns = List<Text>
  where Set.of(trimmed(it)).size == it.size, "a column is named twice"

data MemorySize { bytes: Memory }

MemorySize is Shown {
  fn text(self) -> Text { "{@bytes}" }
}

MemorySize is FromText {
  misfit = "must be a size of at least 8 bytes, such as 256K or 64M"

  fn read(text: Str) -> MemorySize? {
    MemorySize { bytes: try Memory.of(try settings.SizeBase.binary.parse_size(text)) }
  }
}

type LostOutput { error: io.Error }

fn run(options: Options) {
  match options.command {
    :rank(file) => rank_table.write(rank_sheet(options, file.path()), bytes => print(bytes))
    :lists(file) => lists_table.write(rank_sheet(options, file.path()), bytes => print(bytes))
    :explain(file, ids) => print(explain.entries(rank_sheet(options, file.path()), trimmed(ids)))
    :counts(file) => print(counts.table_of(rank_sheet(options, file.path())))
    :passes(file) => print(summary.ranges_and_passes(rank_sheet(options, file.path())))
  }
}

fn Options.request(self) -> Request {
  Request {
    id_column: @id_column.map(name => "{unicode.trim(name)}"),
    rules: @rules.map(rule => Rule { ..rule, name: unicode.trim(rule.name) }),
    category_columns: trimmed(@category_columns),
    marks: @marks,
    exclusions: @exclusions,
  }
}

fn rank_sheet(options: Options, path: Path?) -> Results {
  request = options.request()
  roster = sheet.read(path, request)
  Results.new(request, roster, options.counter_memory.bytes)
}

// Spaces around a heading or an id are ignored here, as they are in the sheet.
fn trimmed(names: [Text]) -> List<Text> { names.map(name => "{unicode.trim(name)}") }

fn print(bytes: [u8]) {
  io.write_stdout(bytes) catch error { fail LostOutput { error } }
}

fn main() -> u8 {
  options = cli.read<Options>("merit", reject_repeats: true) catch e { return cli.report(e) }
  request = options.request()
  if mark.conflict(request.marks, request.rules, request.category_columns) is some(message) {
    return io.report(2, "merit: {system.unquoted_line(message)}")
  }

  run(options) catch failure {
    return match failure {
      Problem(problem) =>
        io.report(problem.exit_code(), "merit: {system.unquoted_line(problem.message())}")
      io.Error(error) => io.report(2, "merit: {error}")
      LostOutput(lost) if lost.error.reason is :closed => 141  // As after `| head`.
      LostOutput(lost) => io.report(3, "merit: the output is incomplete: {lost.error}")
    }
  }

  0
}
