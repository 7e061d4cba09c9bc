// These tests run the real main on a simulated machine.
import sim
import server/scenarios { CommandResult, run_command, start_command, write_file }
import ./model { Exam, SummedExam }
import ./samples { written_scores }

const candidates = """
  roll,total,maths,born,category,quota
  A1,280,95,2008-05-01,GEN,
  A2,291.5,99,2008-11-12,OBC,sports
  A3,280,,2007-12-30,SC,pwd;sports
  A4,280,95,2008-05-01,OBC,
  A5,280,95,2008-02-14,GEN,pwd
  A6,280,0,2008-07-07,SC,
  A7,-4,-2,2009-01-20,OBC,sports
  """

const rules = "--by total:highest --by maths:highest:missing-last --by born:earliest"
const categories = "--category category --category quota"

fn with_tool(scene: fn()) {
  scenarios.run(main, autostart: false, files: [("in.csv", candidates)], scene)
}

fn printed(lines: Str) -> CommandResult { CommandResult { stdout: "{lines}\n" } }

fn refused(exit_code: u8, message: Str) -> CommandResult {
  CommandResult { exit_code, stderr: "merit: {message}\n" }
}

test "the merit list, worked by hand, with any memory" with scenarios {
  memory = each("", "--counter-memory 8", "--counter-memory 1K")
  with_tool(() => {
    expect run_command("rank in.csv {rules} {categories} {memory}") == printed("""
      rank,id,placed_by,category,category_rank,quota,quota_rank
      1,A2,(top),OBC,1,sports,1
      2,A5,total,GEN,1,pwd,1
      3,A1,born,GEN,2,,
      3,A4,(tie),OBC,2,,
      5,A6,maths,SC,1,,
      6,A3,maths,SC,2,pwd;sports,2;2
      7,A7,total,OBC,3,sports,3
      """)
  })
}

test "a category's list compares each member with the member above" with scenarios {
  with_tool(() => {
    expect run_command("lists in.csv {rules} {categories}") == printed("""
      list,rank,id,placed_by,overall_rank
      category=GEN,1,A5,(top),2
      category=GEN,2,A1,born,3
      category=OBC,1,A2,(top),1
      category=OBC,2,A4,total,3
      category=OBC,3,A7,total,7
      category=SC,1,A6,(top),5
      category=SC,2,A3,maths,6
      quota=pwd,1,A5,(top),2
      quota=pwd,2,A3,maths,6
      quota=sports,1,A2,(top),1
      quota=sports,2,A3,total,6
      quota=sports,3,A7,total,7
      """)
  })
}

test "an entry says which rule placed a candidate, in each of their lists" with scenarios {
  with_tool(() => {
    expect run_command("explain in.csv A3 A4 A5 {rules} {categories}") == printed("""
      A3
        overall: rank 6 of 7, below A6 by rule 2, maths:highest:missing-last (missing against 0)
        category=SC: rank 2 of 2, below A6 by rule 2, maths:highest:missing-last (missing against 0)
        quota=pwd: rank 2 of 2, below A5 by rule 2, maths:highest:missing-last (missing against 95)
        quota=sports: rank 2 of 3, below A2 by rule 1, total:highest (280 against 291.5)
      A4
        overall: rank 3 of 7, tied with A1 under every rule
        category=OBC: rank 2 of 3, below A2 by rule 1, total:highest (280 against 291.5)
      A5
        overall: rank 2 of 7, below A2 by rule 1, total:highest (280 against 291.5)
        category=GEN: rank 1 of 2, at the top
        quota=pwd: rank 1 of 2, at the top
      """)
    expect run_command("explain in.csv A1 {rules}") == printed("""
      A1
        overall: rank 3 of 7, below A5 by rule 3, born:earliest (2008-05-01 against 2008-02-14)
      """)
    expect run_command("explain in.csv A1 A8 {rules}") == refused(1, "no candidate has the id 'A8'")
  })
}

test "the passes follow the real ranges and the memory" with scenarios {
  with_tool(() => {
    expect run_command("passes in.csv {rules} --counter-memory 64K") == printed("""
      7 candidates, with keys of 28 bits

      rule                        from        to          bits
      total:highest               -4          291.5         12
      maths:highest:missing-last  -2          99             7
      born:earliest               2007-12-30  2009-01-20     9

      pass  key bits  counters
      1     0-13      64.0 KiB
      2     14-27     64.0 KiB
      """)
    expect run_command("passes in.csv {rules} --counter-memory 63K").stdout.ends_with("""
      1     0-9        4.0 KiB
      2     10-18      2.0 KiB
      3     19-27      2.0 KiB

      """)
    expect run_command("passes - --by x:lowest:missing-last", input: "id,x\nA,\n") == printed("""
      1 candidate, with keys of 0 bits

      rule                   from  to  bits
      x:lowest:missing-last  -     -      0

      no passes are needed
      """)
  })
}

const percentiles = """
  id,pct,born,cat
  B1,93.24,2001-10-01,GEN
  B2,93.23,2002-01-01,GEN
  B3,99,2001-09-30,SC
  B4,95,2009-01-01,SC
  B5,94,2003-01-01,merit
  B6,98,1996-09-30,SC
  B7,97,2008-12-31,merit
  B8,96,,GEN
  """

const by_percentile = "--by pct:highest --category cat"

const age_limits =
  "--qualify pct:min:93.2362 --qualify born:min:2001-10-01 --qualify born:max:2008-12-31"
    + " --qualify born:min:1996-10-01:cat=SC --qualify pct:min:95:cat=merit"

test "each list ranks only those who meet its marks" with scenarios {
  with_tool(() => {
    expect run_command("rank - {by_percentile} {age_limits}", input: percentiles) == printed("""
      rank,id,placed_by,cat,cat_rank
      -,B3,(unqualified),SC,1
      -,B6,(unqualified),SC,-
      1,B7,(top),merit,1
      -,B8,(unqualified),GEN,-
      -,B4,(unqualified),SC,-
      2,B5,pct,merit,-
      3,B1,pct,GEN,1
      -,B2,(unqualified),GEN,-
      """)
  })
}

test "an entry names the first of a list's marks that's failed" with scenarios {
  with_tool(() => {
    expect run_command("explain - B2 B4 B6 B5 {by_percentile} {age_limits}", input: percentiles)
      == printed("""
        B2
          overall: not ranked, fails pct:min:93.2362 (93.23)
          cat=GEN: not ranked, fails pct:min:93.2362 (93.23)
        B4
          overall: not ranked, fails born:max:2008-12-31 (2009-01-01)
          cat=SC: not ranked, fails born:max:2008-12-31 (2009-01-01)
        B6
          overall: not ranked, fails born:min:2001-10-01 (1996-09-30)
          cat=SC: not ranked, fails born:min:1996-10-01:cat=SC (1996-09-30)
        B5
          overall: rank 2 of 3, below B7 by rule 1, pct:highest (94 against 97)
          cat=merit: not ranked, fails pct:min:95:cat=merit (94)
        """)
  })
}

const results_sheet = """
  roll,total,maths,born,trial,category,quota,status
  A1,150,60,2008-05-01,,GEN,,
  A2,AB,AB,,,SC,sports,absent
  A3,150,9,2008-03-03,70,GEN,sports,
  A4,100,10,2008-01-10,39.5,OBC,pwd;sports,
  A5,99.5,40,2007-11-30,40,SC,pwd;sports,
  A6,99.5,40,2007-11-30,,SC,,
  A7,200,80,2008-02-02,90,ST,sports,withheld; absent
  A8,150,,2008-06-06,,SC,,
  A9,50,10,2008-08-08,,SC,pwd,
  A10,160,70,2008-04-04,,GEN,,
  A11,150,60,2008-05-01,55,OBC,sports,
  """

const terms = "--qualify total:min:100 --qualify maths:min:10 --qualify total:min:50:category=SC"
  + " --qualify total:min:99.5:quota=pwd --qualify trial:min:40:quota=sports"
  + " --exclude status=absent --exclude status=withheld --exclude status=debarred"

fn on_terms(command: Str, sheet: Str = results_sheet) -> CommandResult {
  run_command("{command} {rules} {categories} {terms}", input: sheet)
}

test "rank prints everyone, with the excluded last" with scenarios {
  with_tool(() => {
    expect on_terms("rank -") == printed("""
      rank,id,placed_by,category,category_rank,quota,quota_rank
      1,A10,(top),GEN,1,,
      2,A1,total,GEN,2,,
      2,A11,(tie),OBC,1,sports,1
      -,A3,(unqualified),GEN,-,sports,-
      -,A8,(unqualified),SC,-,,
      4,A4,total,OBC,2,pwd;sports,1;-
      -,A5,(unqualified),SC,1,pwd;sports,2;-
      -,A6,(unqualified),SC,1,,
      -,A9,(unqualified),SC,3,pwd,-
      -,A2,(excluded),SC,-,sports,-
      -,A7,(excluded),ST,-,sports,-
      """)
  })
}

test "lists prints only those who are ranked" with scenarios {
  with_tool(() => {
    expect on_terms("lists -") == printed("""
      list,rank,id,placed_by,overall_rank
      category=GEN,1,A10,(top),1
      category=GEN,2,A1,total,2
      category=OBC,1,A11,(top),2
      category=OBC,2,A4,total,4
      category=SC,1,A5,(top),-
      category=SC,1,A6,(tie),-
      category=SC,3,A9,total,-
      quota=pwd,1,A4,(top),4
      quota=pwd,2,A5,total,-
      quota=sports,1,A11,(top),2
      """)
  })
}

test "an entry counts only those who are ranked, or names the first option that excludes"
    with scenarios {
  with_tool(() => {
    expect on_terms("explain - A3 A4 A5 A7 A8") == printed("""
      A3
        overall: not ranked, fails maths:min:10 (9)
        category=GEN: not ranked, fails maths:min:10 (9)
        quota=sports: not ranked, fails maths:min:10 (9)
      A4
        overall: rank 4 of 4, below A11 by rule 1, total:highest (100 against 150)
        category=OBC: rank 2 of 2, below A11 by rule 1, total:highest (100 against 150)
        quota=pwd: rank 1 of 2, at the top
        quota=sports: not ranked, fails trial:min:40:quota=sports (39.5)
      A5
        overall: not ranked, fails total:min:100 (99.5)
        category=SC: rank 1 of 3, at the top
        quota=pwd: rank 2 of 2, below A4 by rule 1, total:highest (99.5 against 100)
        quota=sports: not ranked, fails total:min:100 (99.5)
      A7
        excluded by status=absent
      A8
        overall: not ranked, fails maths:min:10 (missing)
        category=SC: not ranked, fails maths:min:10 (missing)
      """)
    expect on_terms("explain - A7 A12") == refused(1, "no candidate has the id 'A12'")
  })
}

test "counts has every list, even one where nobody is ranked" with scenarios {
  with_tool(() => {
    expect on_terms("counts -") == printed("""
      list,candidates,excluded,unqualified,ranked
      overall,11,2,5,4
      category=GEN,3,0,1,2
      category=OBC,2,0,0,2
      category=SC,5,1,1,3
      category=ST,1,1,0,0
      quota=pwd,3,0,1,2
      quota=sports,6,2,3,1
      """)
    expect run_command("counts - --by x:lowest -c c", input: "id,x,c\nA,1,\"a,b\"\nB,2,\n")
      == printed("list,candidates,excluded,unqualified,ranked\noverall,2,0,0,2\n\"c=a,b\",1,0,0,1")
    expect run_command(
      "counts - {by_percentile} --qualify pct:min:95 --qualify pct:min:90:cat=Sc",
      input: percentiles,
    ) == other_capitals("cat", "SC", "Sc")
  })
}

test "passes neither counts nor measures the excluded, and ignores the marks" with scenarios {
  present = results_sheet.lines().filter(line => not line.ends_with("absent")).join("\n")
  with_tool(() => {
    expect on_terms("passes -").stdout.starts_with("9 candidates")
    expect on_terms("passes -") == run_command("passes - {rules}", input: present)
  })
}

test "an excluded candidate's id is still checked" with scenarios {
  id = each("A1", "A2")
  with_tool(() => {
    expect on_terms("rank -", results_sheet + "\n{id},AB,,,,,,absent")
      == refused(1, "more than one candidate has the id '{id}'")
  })
}

test "a list may have marks though all its members are excluded" with scenarios {
  with_tool(() => {
    expect on_terms("rank - --qualify total:max:1:category=ST") == on_terms("rank -")
  })
}

fn no_such_status(label: Str) -> CommandResult {
  refused(
    1,
    "no row has the label '{label}' in status. Each --exclude takes one label, as COLUMN=LABEL",
  )
}

test "an exclusion with a comma or a second = doesn't quietly exclude nobody" with scenarios {
  (command, label) = (each("rank", "counts"), each("absent,withheld", "=absent"))
  sheet = "roll,total,status\nA1,90,absent\nA2,80,withheld\nA3,70,\n"
  with_tool(() => {
    expect run_command("{command} - --by total:highest --exclude status={label}", input: sheet)
      == no_such_status(label)
  })
}

table Reason | label: Str | could_be_a_slip: Bool {
  a          | "a"        | false
  b          | "b"        | false
  comma      | "a, b"     | true
  equals     | "=a"       | true
  pair       | "a=b"      | true
}

fn labels_cell(labels: [Str]) -> Text { "\"{labels.join("; ")}\"" }

// A blank line sends the sheet to the plain reader. The labels in `other` mustn't count.
test "an exclusion is refused just when it could be a slip and no row has its label" (
  excluded: [Reason; 2],
  rows: [[Reason?; 2]; 3],
) with scenarios {
  statuses = rows.map(row => row.filter_map(reason => reason))
  var sheet = "roll,total,status,other\n" + each("", "\n")
  for id, status in statuses {
    sheet.add("{id},1,{labels_cell(status.map(reason => reason.label))},\"a, b;=a;a=b\"\n")
  }

  options = excluded.map(reason => "--exclude 'status={reason.label}'").join(" ")
  slip =
    excluded.first_where(reason => reason.could_be_a_slip and not statuses.flatten().has(reason))
  count = statuses.count(status => status.any(reason => excluded.has(reason)))
  with_tool(() => {
    result = run_command("counts - --by total:highest --exclude other=x {options}", input: sheet)
    expect result == match slip {
      some(reason) => no_such_status(reason.label)
      none =>
        printed("list,candidates,excluded,unqualified,ranked\noverall,3,{count},0,{3 - count}")
    }
  })
}

fn other_capitals(column: Str, found: Str, named: Str) -> CommandResult {
  refused(
    1,
    "a candidate has the label '{found}' in {column}, and an option names '{named}', which differs only in its capitals",
  )
}

test "a label in other capitals doesn't escape an exclusion, or its list's mark" with scenarios {
  with_tool(() => {
    expect run_command(
      "rank - --by total:highest --exclude status=absent",
      input: "roll,total,status\nA1,90,late;Absent\nA2,80,absent\nA3,70,\n",
    ) == other_capitals("status", "Absent", "absent")
    expect run_command(
      "lists - --by total:highest -c category --qualify total:min:50 --qualify total:min:40:category=OBC",
      input: "roll,total,category\nA1,90,GEN\nA2,45,OBC\nA3,48,Obc\n",
    ) == other_capitals("category", "Obc", "OBC")
  })
}

test "other capitals are fine if they're named, or only the excluded have them, or no option cares"
    with scenarios {
  sheet = """
    roll,total,category,status
    A1,99,Obc,Absent
    A2,98,GEN,absent;ABSENT
    A3,97,GEN,"absent;copied, reported"
    A4,45,OBC,
    A5,42,obc,
    A6,60,gen,
    A7,55,GEN,
    """
  options = "--qualify total:min:50 --qualify total:min:40:category=OBC"
    + " --qualify total:min:40:category=obc --exclude status=absent --exclude status=Absent"
    + " --exclude 'status=copied, reported' --exclude status=debarred"
  with_tool(() => {
    expect run_command("rank - --by total:highest -c category {options}", input: sheet)
      == printed("""
        rank,id,placed_by,category,category_rank
        1,A6,(top),gen,1
        2,A7,total,GEN,1
        -,A4,(unqualified),OBC,1
        -,A5,(unqualified),obc,1
        -,A1,(excluded),Obc,-
        -,A2,(excluded),GEN,-
        -,A3,(excluded),GEN,-
        """)
  })
}

// Spellings of the same `word` differ only in the case of the letters A to Z.
table Spelling | label: Str | word: Int {
  lower        | "sc"       | 0
  upper        | "SC"       | 0
  mixed        | "Sc"       | 0
  longer       | "SCs"      | 1
  accent       | "é"        | 2
  upper_accent | "É"        | 3
}

data Naming { column: Int where 0 <= it <= 1, spelling: Spelling, is_mark: Bool }

// A blank line sends the sheet to the plain reader. Its first row is excluded, and has every label.
test "a sheet is refused just when someone who isn't excluded has an unnamed spelling of a named label" (
  namings: [Naming; 2],
  rows: [[[Spelling?; 2]; 2]; 2],
) with scenarios {
  all = Spelling.all.map(spelling => spelling.label).join(";")
  var sheet = "roll,total,c0,c1\n{each("", "\n")}X,1,{all},{all}\n"
  var refusals = List<CommandResult>()
  for id, row in rows {
    cells = row.map(cell => cell.filter_map(spelling => spelling))
    sheet.add("{id},1,{cells.map(cell => labels_cell(cell.map(own => own.label))).join(",")}\n")
    if namings.any(naming => not naming.is_mark and cells[naming.column].has(naming.spelling)) {
      continue
    }

    for naming in namings {
      for own in cells[naming.column] {
        is_named = namings.any(other => other.column == naming.column and other.spelling == own)
        if own.word == naming.spelling.word and not is_named {
          refusals.push(other_capitals("c{naming.column}", own.label, naming.spelling.label))
        }
      }
    }
  }

  var options = "--by total:highest --exclude roll=X"
  for i, naming in namings {
    option = if naming.is_mark { "--qualify total:{["min", "max"][i]}:1:" } else { "--exclude " }
    options.add(" {option}c{naming.column}={naming.spelling.label}")
    category = " -c c{naming.column}"
    if naming.is_mark and not options.contains(category) { options.add(category) }
  }

  with_tool(() => {
    result = run_command("passes - {options}", input: sheet)
    expect if refusals.is_empty() { result.exit_code == 0 } else { refusals.has(result) }
  })
}

fn rank_percentiles(options: Str) -> CommandResult {
  run_command("rank - {by_percentile} {options}", input: percentiles)
}

test "marks that can't be used together exit with 2" with scenarios {
  with_tool(() => {
    expect rank_percentiles(
      "--qualify pct:min:90:cat=SC --qualify pct:min:95 --qualify pct:min:85:cat=SC"
    ) == refused(2, "pct:min:90:cat=SC and pct:min:85:cat=SC set the same mark twice")
    expect rank_percentiles("--qualify 'pct :max:9:cat = SC' --qualify pct:max:9:cat=SC").exit_code
      == 2
    expect rank_percentiles("--qualify pct:min:90 --qualify pct:min:90").exit_code == 2
    expect rank_percentiles("--qualify pct:min:90:id=B1")
      == refused(2, "the list in pct:min:90:id=B1 isn't in a --category column")
    expect rank_percentiles("--qualify pct:min:2001-01-01")
      == refused(2, "pct:min:2001-01-01 makes pct both numbers and dates")
    expect rank_percentiles("--qualify born:min:2001-01-01 --qualify born:max:5:cat=SC")
      == refused(2, "born:min:2001-01-01 makes born both numbers and dates")
    expect rank_percentiles("--qualify pct:min").exit_code == 2
  })
}

test "a mark for a column or a label that the sheet lacks exits with 1" with scenarios {
  with_tool(() => {
    expect rank_percentiles("--qualify age:min:17")
      == refused(1, "the header has no column named 'age'")
    expect rank_percentiles("--qualify pct:min:95 --qualify pct:min:90:cat=Sc")
      == other_capitals("cat", "SC", "Sc")
    expect rank_percentiles("--qualify pct:min:95 --qualify pct:min:90:cat=ST")
      == refused(1, "a mark is for the label 'ST', which no row has in cat")
  })
}

const subjects = """
  roll,total,maths,physics,category,status
  B1,200,70,60,GEN,
  B2,200,60,70.5,SC,
  B3,200,65.25,64.75,GEN,
  B4,AB,AB,AB,SC,absent
  B5,210,40,-2,SC,
  B6,200,70,60.0,SC,
  B7,90,-3,1.5,GEN,
  """

const by_sum =
  "--by total:highest --by maths+physics:highest --by maths:highest --exclude status=absent"

test "a sum breaks ties like any other rule" with scenarios {
  with_tool(() => {
    expect run_command("rank - {by_sum} --category category", input: subjects) == printed("""
      rank,id,placed_by,category,category_rank
      1,B5,(top),SC,1
      2,B2,total,SC,2
      3,B1,maths+physics,GEN,1
      3,B6,(tie),SC,3
      5,B3,maths,GEN,2
      6,B7,total,GEN,3
      -,B4,(excluded),SC,-
      """)
  })
}

test "explain and passes show a sum's totals" with scenarios {
  with_tool(() => {
    expect run_command(
      "explain - B1 B3 B7 {by_sum} --category category --qualify physics:min:0",
      input: subjects,
    )
      == printed("""
        B1
          overall: rank 2 of 5, below B2 by rule 2, maths+physics:highest (130 against 130.5)
          category=GEN: rank 1 of 3, at the top
        B3
          overall: rank 4 of 5, below B6 by rule 3, maths:highest (65.25 against 70)
          category=GEN: rank 2 of 3, below B1 by rule 3, maths:highest (65.25 against 70)
        B7
          overall: rank 5 of 5, below B3 by rule 1, total:highest (90 against 200)
          category=GEN: rank 3 of 3, below B3 by rule 1, total:highest (90 against 200)
        """)
    expect run_command("passes - {by_sum}", input: subjects) == printed("""
      6 candidates, with keys of 31 bits

      rule                   from  to     bits
      total:highest          90    210       7
      maths+physics:highest  -1.5  130.5    11
      maths:highest          -3    70       13

      pass  key bits   counters
      1     0-15      256.0 KiB
      2     16-30     128.0 KiB
      """)
  })
}

test "sums are exact, whatever the order of their columns" with scenarios {
  sum = each("a+b", "b+a")
  sheet = "roll,a,b\nD1,0.1,0.2\nD2,0.3,0\nD3,0.30000000000000001,0\nD4,-0.7,1\nD5,0.15,0.14\n"
  with_tool(() => {
    expect run_command("rank - --by {sum}:lowest", input: sheet) == printed("""
      rank,id,placed_by
      1,D5,(top)
      2,D1,{sum}
      2,D2,(tie)
      2,D4,(tie)
      5,D3,{sum}
      """)
  })
}

test "a heading with the whole name isn't a sum" with scenarios {
  sheet = "roll,maths,physics,maths+physics,C++\nH1,90,90,10,5\nH2,1,1,20,3\nH3,2,2,20,4\n"
  with_tool(() => {
    expect run_command("rank - --by maths+physics:highest --by C++:highest", input: sheet)
      == printed("""
        rank,id,placed_by
        1,H3,(top)
        2,H2,C++
        3,H1,maths+physics
        """)
  })
}

const two_subjects = "roll,maths,physics\nW1,50,80\nW2,70,50\nW3,60,60\n"

test "a column that's named twice counts twice, and the sum is named as it was written"
    with scenarios {
  with_tool(() => {
    expect run_command("rank - --by 'maths + physics + maths:highest'", input: two_subjects)
      == printed("""
        rank,id,placed_by
        1,W2,(top)
        2,W1,maths + physics + maths
        2,W3,(tie)
        """)
  })
}

test "a sum with an unknown column, or a cell that isn't a number, exits with 1" with scenarios {
  with_tool(() => {
    expect run_command("rank - --by maths+phisics:highest", input: two_subjects)
      == refused(1, "the header has no column named 'phisics'")
    expect run_command("rank - --by maths+physics:highest", input: two_subjects + "W4,55,AB\n")
      == refused(1, "line 5: physics is 'AB', which isn't a number such as 87 or -12.25")
  })
}

test "only a rule on numbers takes a sum" with scenarios {
  option = each(
    "--by maths+physics:earliest",
    "--qualify maths+physics:min:0",
    "--category maths+physics",
    "--exclude maths+physics=130",
    "--id maths+physics",
  )
  with_tool(() => {
    expect run_command("rank - --by maths+physics:highest {option}", input: two_subjects)
      == refused(1, "the header has no column named 'maths+physics'")
  })
}

test "a date mark on a summed column exits with 2, unless the name is a heading" with scenarios {
  command = "rank - --by a+b:highest --qualify b:min:2001-01-01"
  with_tool(() => {
    expect run_command(command, input: "roll,a,b\nA,1,2008-01-01\n")
      == refused(2, "b:min:2001-01-01 makes b both numbers and dates")
    expect run_command(command, input: "roll,a+b,b\nA,1,2008-01-01\n")
      == printed("rank,id,placed_by\n1,A,(top)")
  })
}

test "a blank makes a sum missing, and is never taken for zero" with scenarios {
  sheet = "roll,a,b\nA,90,\nB,-1,0\nC,,\nD,,5\n"
  with_tool(() => {
    expect run_command("rank - --by a+b:highest:missing-last", input: sheet)
      == printed("rank,id,placed_by\n1,B,(top)\n2,A,a+b\n2,C,(tie)\n2,D,(tie)")
    expect run_command("rank - --by a+b:highest", input: sheet) == refused(
      1,
      "line 2: b is missing. Say where it goes, with a+b:highest:missing-last or :missing-first",
    )
  })
}

type SmallMemory = Int where 8 <= it <= 4096

test "both tables match a slow model" (exam: Exam, memory: SmallMemory) with scenarios {
  expect_models_tables(exam, memory)
}

test "a plain exam's tables match a slow model" (exam: Exam, memory: SmallMemory) with scenarios {
  expect_models_tables(exam.plain(), memory)
}

fn expect_models_tables(exam: Exam, memory: SmallMemory) {
  options = "{exam.options()} --counter-memory {memory}"
  with_tool(() => {
    expect run_command("rank - {options}", input: exam.sheet())
      == CommandResult { stdout: exam.merit_list() }
    expect run_command("lists - {options}", input: exam.sheet())
      == CommandResult { stdout: exam.category_lists() }
  })
}

test "every command treats a sum as a column that a slow model added by hand" (summed: SummedExam)
    with scenarios {
  ids = List.filled_by(summed.exam.people.size, id => "{id}").join(" ")
  command = each("rank -", "lists -", "counts -", "passes -", "explain - 0 {ids}")
  with_tool(() => {
    result = run_command("{command} {summed.options()}", input: summed.sheet())
    by_hand = run_command("{command} {summed.options()}", input: summed.sheet_with_totals())
    expect result.exit_code == by_hand.exit_code and result.stdout == by_hand.stdout
    expect result.exit_code == 0 or summed.has_huge_scores or ids.is_empty()
  })
}

const spaces: List<Char> = List
  .filled_by(0x3001, code => Char.of(u32(code)) else 'x')
  .filter(char => char.is_space() and char is not '\r' | '\n')

// Each column is tried by itself, since a cell in one can decide which reader takes the others.
test "spaces of any kind around a heading, an id, a score or a label change nothing" (
  exam: Exam,
  before: List<u8>,
  after: List<u8>,
) with scenarios {
  expect_spaces_ignored(exam, each(0..7), before, after)
}

// One test's budget would give these too few runs, so the columns are shared between two.
test "spaces of any kind change no id or label of a plain exam" (
  exam: Exam,
  before: List<u8>,
  after: List<u8>,
) with scenarios {
  expect_spaces_ignored(exam.plain(), each(0, 4), before, after)
}

test "spaces of any kind change no score of a plain exam" (
  exam: Exam,
  before: List<u8>,
  after: List<u8>,
) with scenarios {
  expect_spaces_ignored(exam.plain(), each(1..=3), before, after)
}

fn expect_spaces_ignored(exam: Exam, column: Size, before: [u8], after: [u8]) {
  var sheet = ""
  for line in exam.sheet().lines() {
    var cells = line.split(',').map(cell => "{cell}")
    cells[column] = cells[column].split(';')
      .map(word => "{some_spaces(before)}{word}{some_spaces(after)}")
      .join(";")
    sheet.add("{cells.join(",")}\n")
  }

  with_tool(() => {
    expect run_command("rank - {exam.options()}", input: sheet)
      == CommandResult { stdout: exam.merit_list() }
  })
}

test "spaces around any name on the command line change nothing" (before: List<u8>, after: List<u8>)
    with scenarios {
  command = each(
    "rank in.csv --id '<roll>' --by '<total>:highest' --category '<quota>'",
    "lists in.csv --by '<maths>:highest:missing-last' --category '<quota>'",
    "explain in.csv '<A3>' A4 --by '<born>:earliest'",
    "rank in.csv {rules} --category quota --category '<quota>'",
    "rank in.csv {rules} --category quota --qualify '<total>:min:<281>:<quota>=<pwd>'",
    "explain in.csv A3 {rules} --exclude '<quota>=<pwd>'",
  )
  with_tool(() => {
    expect run_command(command.replace("<", some_spaces(before)).replace(">", some_spaces(after)))
      == run_command(command.replace("<", "").replace(">", ""))
  })
}

fn some_spaces(picks: [u8]) -> Text {
  picks.map(pick => "{spaces[Int(pick) % spaces.size]}").join("")
}

test "a no-break space doesn't make another list, or hide a repeated id" with scenarios {
  command = "lists - --by x:highest --category c"
  with_tool(() => {
    expect run_command(command, input: "id,x,c\nA,1,OBC\u{a0}\nB,2,OBC\nC,3,\u{a0}\n")
      == printed("""
        list,rank,id,placed_by,overall_rank
        c=OBC,1,B,(top),2
        c=OBC,2,A,x,3
        """)
    expect run_command(command, input: "id,x,c\nA,1,\nA\u{a0},2,\n")
      == refused(1, "more than one candidate has the id 'A'")
  })
}

test "a heading or an id can be named just as the sheet spells it" with scenarios {
  with_tool(() => {
    expect run_command("explain - 'A  ' --by ' x:highest'", input: "id, x\nA  , 1\n")
      == printed("A\n  overall: rank 1 of 1, at the top")
  })
}

test "cells are quoted where CSV needs it" with scenarios {
  sheet = "\"a,b\",who,\"c\"\"\"\n2,\"Rao, P\",\"x,y\"\n1,\"1\n2\",\n"
  with_tool(() => {
    expect run_command(`rank - --id who --by a,b:lowest --category 'c"'`, input: sheet).stdout
      == "rank,id,placed_by,\"c\"\"\",\"c\"\"_rank\"\n1,\"1\n2\",(top),,\n2,\"Rao, P\",\"a,b\",\"x,y\",1\n"
  })
}

const stray_quote = "it runs over several lines that each look like a row, so a quote may be stray"

test "ditto marks don't swallow the candidates between them" with scenarios {
  sheet = "roll,total,remarks\nA1,60,verified\nA2,80,\"\nA3,95,late\nA4,70,\"\nA5,50,\n"
  with_tool(() => {
    expect run_command("rank - --by total:highest", input: sheet)
      == refused(1, "line 3: {stray_quote}")
  })
}

test "an address may have line breaks and commas" with scenarios {
  sheet = "roll,total,category,address\nA1,60,GEN,\"12 Hill Road, Camp\nPune, MH, India\"\n"
    + "A2,80,SC,\"Flat 2\n\nLake View\"\nA3,70,GEN,\"\"\"\"\n"
  with_tool(() => {
    expect run_command("rank - --by total:highest -c category", input: sheet) == printed("""
      rank,id,placed_by,category,category_rank
      1,A2,(top),SC,1
      2,A3,total,GEN,1
      3,A1,total,GEN,2
      """)
  })
}

test "a sheet with no candidates has an empty list" with scenarios {
  with_tool(() => {
    expect run_command("rank - --by x:lowest", input: "id,x\n") == printed("rank,id,placed_by")
  })
}

test "a sheet that's refused prints no ranks" with scenarios {
  with_tool(() => {
    expect run_command("rank in.csv --by maths:highest") == refused(
      1,
      "line 4: maths is missing. Say where it goes, with maths:highest:missing-last or :missing-first",
    )
    expect run_command("rank in.csv {rules} --id category")
      == refused(1, "more than one candidate has the id 'OBC'")
    expect run_command("rank none.csv {rules}") == refused(2, `"none.csv": no such file or folder`)
  })
}

test "a sheet that's still being written isn't ranked as if it were whole" with scenarios {
  with_tool(() => {
    write_file("in.csv", "roll,total\nA,280\nB,29")
    (result, _) = sim.pause_at_file_operation(
      5,  // By now it has the size of the file.
      1m,
      () => run_command("rank in.csv --by total:highest"),
      _ => write_file("in.csv", "roll,total\nA,280\nB,291\nC,300\n"),
    )
    expect result == refused(2, `"in.csv": it has changed since it was read`)
  })
}

// The rows are long, so that even reading in order takes several reads.
fn sheet_of(total: Int, count: Size) -> Text {
  rows = List.filled_by(count, roll => "{roll},{total},{"x".repeat(2000)}\n")
  "roll,total,note\n{rows.join("")}"
}

// Stands in for main, so that a small sheet can be cut into pieces.
fn print_totals() -> u8 {
  request = Request { rules: [Rule { column: "total", order: :highest }] }
  piece_bytes = Env.args()[0].to_int() else panic("it's a number")
  roster = sheet.read("sheet.csv", request, piece_bytes) catch e {
    return if e is io.Error(error) and error.reason is :changed { 2 } else { 1 }
  }

  Console.print(roster.parts.flat_map(part => written_scores(part.scores[0])).join(""))
  0
}

test "whenever a sheet changes, it's read as one whole version, or refused for changing"
    with scenarios {
  piece_bytes = each(1000, 1 << 20)  // It's read side by side, and then in order.
  new_count = each(6, 2, 9)
  operation = each(1..=25)
  scenarios.run(print_totals, autostart: false, files: [("sheet.csv", sheet_of(1, 6))], () => {
    (result, change) = sim.pause_at_file_operation(
      operation,
      1m,
      () => run_command("{piece_bytes}"),
      _ => write_file("sheet.csv", sheet_of(2, new_count)),
    )

    if operation == 25 { expect change is none }  // So no operation was left out.
    if change is none {
      expect result.stdout == "111111\n"
    } else if result.exit_code != 2 {
      expect result.exit_code == 0 and ["111111", "2".repeat(new_count)].has(result.stdout.trim())
    }
  })
}

test "a wrong command line exits with 2" with scenarios {
  options = each(
    "",
    "--by total",
    "{rules} --counter-memory 7",
    "{rules} -c quota -c quota",
    "{rules} --exclude quota",
  )
  with_tool(() => {
    result = run_command("rank in.csv {options}")
    expect result.exit_code == 2 and result.stdout == ""
  })
}

test "a reader that goes away ends the tool with 141" with scenarios {
  with_tool(() => {
    process = start_command("rank in.csv {rules}")
    process.close_output()
    expect process.wait_for_exit(1m) == 141
  })
}
