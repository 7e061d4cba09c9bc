// Spaces around a name or a value are ignored, in the sheet and on the command line.
import server/scenarios { CommandResult, run_command }
import ../main { printed, refused, rules, with_tool }
import ../model { Exam }

const spaces: List<Char> = List
  .filled_by(0x3001, code => Char.of(u32(code)) else 'x')
  .filter(char => char.is_space() and char is not '\r' | '\n')

// Each column is tried by itself, since a cell in one can decide which reader takes the others.
test "spaces of any kind around a heading, an id, a score or a label change nothing" (
  exam: Exam,
  before: List<u8>,
  after: List<u8>,
) with scenarios {
  expect_spaces_ignored(exam, each(0..7), before, after)
}

// One test's budget would give these too few runs, so the columns are shared between two.
test "spaces of any kind change no id or label of a plain exam" (
  exam: Exam,
  before: List<u8>,
  after: List<u8>,
) with scenarios {
  expect_spaces_ignored(exam.plain(), each(0, 4), before, after)
}

test "spaces of any kind change no score of a plain exam" (
  exam: Exam,
  before: List<u8>,
  after: List<u8>,
) with scenarios {
  expect_spaces_ignored(exam.plain(), each(1..=3), before, after)
}

fn expect_spaces_ignored(exam: Exam, column: Size, before: [u8], after: [u8]) {
  (left, right) = (some_spaces(before), some_spaces(after))
  var sheet = ""
  for line in exam.sheet().lines() {
    var cells = line.split(',').map(cell => "{cell}")
    cells[column] = cells[column].split(';').map(word => "{left}{word}{right}").join(";")
    sheet.add("{cells.join(",")}\n")
  }

  with_tool(() => {
    expect run_command("rank - {exam.options()}", input: sheet)
      == CommandResult { stdout: exam.merit_list() }
  })
}

test "spaces around any name on the command line change nothing" (before: List<u8>, after: List<u8>)
    with scenarios {
  command = each(
    "rank in.csv --id '<roll>' --by '<total>:highest' --category '<quota>'",
    "lists in.csv --by '<maths>:highest:missing-last' --category '<quota>'",
    "explain in.csv '<A3>' A4 --by '<born>:earliest'",
    "rank in.csv {rules} --category quota --category '<quota>'",
    "rank in.csv {rules} --category quota --qualify '<total>:min:<281>:<quota>=<pwd>'",
    "explain in.csv A3 {rules} --exclude '<quota>=<pwd>'",
  )
  with_tool(() => {
    expect run_command(command.replace("<", some_spaces(before)).replace(">", some_spaces(after)))
      == run_command(command.replace("<", "").replace(">", ""))
  })
}

fn some_spaces(picks: [u8]) -> Text {
  picks.map(pick => "{spaces[Int(pick) % spaces.size]}").join("")
}

test "a no-break space doesn't make another list, or hide a repeated id" with scenarios {
  command = "lists - --by x:highest --category c"
  with_tool(() => {
    expect run_command(command, input: "id,x,c\nA,1,OBC\u{a0}\nB,2,OBC\nC,3,\u{a0}\n")
      == printed("""
        list,rank,id,placed_by,overall_rank
        c=OBC,1,B,(top),2
        c=OBC,2,A,x,3
        """)
    expect run_command(command, input: "id,x,c\nA,1,\nA\u{a0},2,\n")
      == refused(1, "more than one candidate has the id 'A'")
  })
}

test "a heading or an id can be named just as the sheet spells it" with scenarios {
  with_tool(() => {
    expect run_command("explain - 'A  ' --by ' x:highest'", input: "id, x\nA  , 1\n")
      == printed("A\n  overall: rank 1 of 1, at the top")
  })
}
