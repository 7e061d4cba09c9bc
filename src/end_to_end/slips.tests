// The slips that are refused: a comma in an exclusion, a label in other capitals and stray quotes.
import server/scenarios { CommandResult, run_command }
import ../main { printed, refused, with_tool }
import ./who_is_ranked { by_percentile, percentiles }

fn no_such_status(label: Str) -> CommandResult {
  refused(
    1,
    "no row has the label '{label}' in status. Each --exclude takes one label, as COLUMN=LABEL",
  )
}

test "an exclusion with a comma or a second = doesn't quietly exclude nobody" with scenarios {
  (command, label) = (each("rank", "counts"), each("absent,withheld", "=absent"))
  sheet = "roll,total,status\nA1,90,absent\nA2,80,withheld\nA3,70,\n"
  with_tool(() => {
    expect run_command("{command} - --by total:highest --exclude status={label}", input: sheet)
      == no_such_status(label)
  })
}

table Reason | label: Str | could_be_a_slip: Bool {
  a          | "a"        | false
  b          | "b"        | false
  comma      | "a, b"     | true
  equals     | "=a"       | true
  pair       | "a=b"      | true
}

fn labels_cell(labels: [Str]) -> Text { "\"{labels.join("; ")}\"" }

// A blank line sends the sheet to the plain reader. The labels in `other` mustn't count.
test "an exclusion is refused just when it could be a slip and no row has its label" (
  excluded: [Reason; 2],
  rows: [[Reason?; 2]; 3],
) with scenarios {
  statuses = rows.map(row => row.filter_map(reason => reason))
  var sheet = "roll,total,status,other\n" + each("", "\n")
  for id, status in statuses {
    sheet.add("{id},1,{labels_cell(status.map(reason => reason.label))},\"a, b;=a;a=b\"\n")
  }

  options = excluded.map(reason => "--exclude 'status={reason.label}'").join(" ")
  slip =
    excluded.first_where(reason => reason.could_be_a_slip and not statuses.flatten().has(reason))
  count = statuses.count(status => status.any(reason => excluded.has(reason)))
  with_tool(() => {
    result = run_command("counts - --by total:highest --exclude other=x {options}", input: sheet)
    expect result == match slip {
      some(reason) => no_such_status(reason.label)
      none =>
        printed("list,candidates,excluded,unqualified,ranked\noverall,3,{count},0,{3 - count}")
    }
  })
}

fn other_capitals(column: Str, found: Str, named: Str) -> CommandResult {
  refused(
    1,
    "a candidate has the label '{found}' in {column}, and an option names '{named}', which differs only in its capitals",
  )
}

test "a label in other capitals doesn't escape an exclusion, or its list's mark" with scenarios {
  with_tool(() => {
    expect run_command(
      "rank - --by total:highest --exclude status=absent",
      input: "roll,total,status\nA1,90,late;Absent\nA2,80,absent\nA3,70,\n",
    ) == other_capitals("status", "Absent", "absent")
    expect run_command(
      "lists - --by total:highest -c category --qualify total:min:50 --qualify total:min:40:category=OBC",
      input: "roll,total,category\nA1,90,GEN\nA2,45,OBC\nA3,48,Obc\n",
    ) == other_capitals("category", "Obc", "OBC")
  })
}

test "a mark for a label that the sheet has only in other capitals names both spellings"
    with scenarios {
  command = each("rank", "counts")
  with_tool(() => {
    expect run_command(
      "{command} - {by_percentile} --qualify pct:min:95 --qualify pct:min:90:cat=Sc",
      input: percentiles,
    ) == other_capitals("cat", "SC", "Sc")
  })
}

test "other capitals are fine if they're named, or only the excluded have them, or no option cares"
    with scenarios {
  sheet = """
    roll,total,category,status
    A1,99,Obc,Absent
    A2,98,GEN,absent;ABSENT
    A3,97,GEN,"absent;copied, reported"
    A4,45,OBC,
    A5,42,obc,
    A6,60,gen,
    A7,55,GEN,
    """
  options = "--qualify total:min:50 --qualify total:min:40:category=OBC"
    + " --qualify total:min:40:category=obc --exclude status=absent --exclude status=Absent"
    + " --exclude 'status=copied, reported' --exclude status=debarred"
  with_tool(() => {
    expect run_command("rank - --by total:highest -c category {options}", input: sheet)
      == printed("""
        rank,id,placed_by,category,category_rank
        1,A6,(top),gen,1
        2,A7,total,GEN,1
        -,A4,(unqualified),OBC,1
        -,A5,(unqualified),obc,1
        -,A1,(excluded),Obc,-
        -,A2,(excluded),GEN,-
        -,A3,(excluded),GEN,-
        """)
  })
}

// Spellings of the same `word` differ only in the case of the letters A to Z.
table Spelling | label: Str | word: Int {
  lower        | "sc"       | 0
  upper        | "SC"       | 0
  mixed        | "Sc"       | 0
  longer       | "SCs"      | 1
  accent       | "é"        | 2
  upper_accent | "É"        | 3
}

data Naming { column: Int where 0 <= it <= 1, spelling: Spelling, is_mark: Bool }

// A blank line sends the sheet to the plain reader. Its first row is excluded, and has every label.
test "a sheet is refused just when someone who isn't excluded has an unnamed spelling of a named label" (
  namings: [Naming; 2],
  rows: [[[Spelling?; 2]; 2]; 2],
) with scenarios {
  all = Spelling.all.map(spelling => spelling.label).join(";")
  var sheet = "roll,total,c0,c1\n{each("", "\n")}X,1,{all},{all}\n"
  var refusals = List<CommandResult>()
  for id, row in rows {
    cells = row.map(cell => cell.filter_map(spelling => spelling))
    sheet.add("{id},1,{cells.map(cell => labels_cell(cell.map(own => own.label))).join(",")}\n")
    if namings.any(naming => not naming.is_mark and cells[naming.column].has(naming.spelling)) {
      continue
    }

    for naming in namings {
      for own in cells[naming.column] {
        is_named = namings.any(other => other.column == naming.column and other.spelling == own)
        if own.word == naming.spelling.word and not is_named {
          refusals.push(other_capitals("c{naming.column}", own.label, naming.spelling.label))
        }
      }
    }
  }

  var options = "--by total:highest --exclude roll=X"
  for i, naming in namings {
    option = if naming.is_mark { "--qualify total:{["min", "max"][i]}:1:" } else { "--exclude " }
    options.add(" {option}c{naming.column}={naming.spelling.label}")
    category = " -c c{naming.column}"
    if naming.is_mark and not options.contains(category) { options.add(category) }
  }

  with_tool(() => {
    result = run_command("passes - {options}", input: sheet)
    expect if refusals.is_empty() { result.exit_code == 0 } else { refusals.has(result) }
  })
}

const stray_quote = "it runs over several lines that each look like a row, so a quote may be stray"

test "ditto marks don't swallow the candidates between them" with scenarios {
  sheet = "roll,total,remarks\nA1,60,verified\nA2,80,\"\nA3,95,late\nA4,70,\"\nA5,50,\n"
  with_tool(() => {
    expect run_command("rank - --by total:highest", input: sheet)
      == refused(1, "line 3: {stray_quote}")
  })
}

test "an address may have line breaks and commas" with scenarios {
  sheet = "roll,total,category,address\nA1,60,GEN,\"12 Hill Road, Camp\nPune, MH, India\"\n"
    + "A2,80,SC,\"Flat 2\n\nLake View\"\nA3,70,GEN,\"\"\"\"\n"
  with_tool(() => {
    expect run_command("rank - --by total:highest -c category", input: sheet) == printed("""
      rank,id,placed_by,category,category_rank
      1,A2,(top),SC,1
      2,A3,total,GEN,1
      3,A1,total,GEN,2
      """)
  })
}
