// Qualifying marks and exclusions, in every command.
import server/scenarios { CommandResult, run_command }
import ../main { categories, printed, refused, rules, with_tool }

pub const percentiles = """
  id,pct,born,cat
  B1,93.24,2001-10-01,GEN
  B2,93.23,2002-01-01,GEN
  B3,99,2001-09-30,SC
  B4,95,2009-01-01,SC
  B5,94,2003-01-01,merit
  B6,98,1996-09-30,SC
  B7,97,2008-12-31,merit
  B8,96,,GEN
  """

pub const by_percentile = "--by pct:highest --category cat"

const age_limits =
  "--qualify pct:min:93.2362 --qualify born:min:2001-10-01 --qualify born:max:2008-12-31"
    + " --qualify born:min:1996-10-01:cat=SC --qualify pct:min:95:cat=merit"

test "each list ranks only those who meet its marks" with scenarios {
  with_tool(() => {
    expect run_command("rank - {by_percentile} {age_limits}", input: percentiles) == printed("""
      rank,id,placed_by,cat,cat_rank
      -,B3,(unqualified),SC,1
      -,B6,(unqualified),SC,-
      1,B7,(top),merit,1
      -,B8,(unqualified),GEN,-
      -,B4,(unqualified),SC,-
      2,B5,pct,merit,-
      3,B1,pct,GEN,1
      -,B2,(unqualified),GEN,-
      """)
  })
}

test "an entry names the first of a list's marks that's failed" with scenarios {
  with_tool(() => {
    expect run_command("explain - B2 B4 B6 B5 {by_percentile} {age_limits}", input: percentiles)
      == printed("""
        B2
          overall: not ranked, fails pct:min:93.2362 (93.23)
          cat=GEN: not ranked, fails pct:min:93.2362 (93.23)
        B4
          overall: not ranked, fails born:max:2008-12-31 (2009-01-01)
          cat=SC: not ranked, fails born:max:2008-12-31 (2009-01-01)
        B6
          overall: not ranked, fails born:min:2001-10-01 (1996-09-30)
          cat=SC: not ranked, fails born:min:1996-10-01:cat=SC (1996-09-30)
        B5
          overall: rank 2 of 3, below B7 by rule 1, pct:highest (94 against 97)
          cat=merit: not ranked, fails pct:min:95:cat=merit (94)
        """)
  })
}

const results_sheet = """
  roll,total,maths,born,trial,category,quota,status
  A1,150,60,2008-05-01,,GEN,,
  A2,AB,AB,,,SC,sports,absent
  A3,150,9,2008-03-03,70,GEN,sports,
  A4,100,10,2008-01-10,39.5,OBC,pwd;sports,
  A5,99.5,40,2007-11-30,40,SC,pwd;sports,
  A6,99.5,40,2007-11-30,,SC,,
  A7,200,80,2008-02-02,90,ST,sports,withheld; absent
  A8,150,,2008-06-06,,SC,,
  A9,50,10,2008-08-08,,SC,pwd,
  A10,160,70,2008-04-04,,GEN,,
  A11,150,60,2008-05-01,55,OBC,sports,
  """

const terms = "--qualify total:min:100 --qualify maths:min:10 --qualify total:min:50:category=SC"
  + " --qualify total:min:99.5:quota=pwd --qualify trial:min:40:quota=sports"
  + " --exclude status=absent --exclude status=withheld --exclude status=debarred"

fn on_terms(command: Str, sheet: Str = results_sheet) -> CommandResult {
  run_command("{command} {rules} {categories} {terms}", input: sheet)
}

test "rank prints everyone, with the excluded last" with scenarios {
  with_tool(() => {
    expect on_terms("rank -") == printed("""
      rank,id,placed_by,category,category_rank,quota,quota_rank
      1,A10,(top),GEN,1,,
      2,A1,total,GEN,2,,
      2,A11,(tie),OBC,1,sports,1
      -,A3,(unqualified),GEN,-,sports,-
      -,A8,(unqualified),SC,-,,
      4,A4,total,OBC,2,pwd;sports,1;-
      -,A5,(unqualified),SC,1,pwd;sports,2;-
      -,A6,(unqualified),SC,1,,
      -,A9,(unqualified),SC,3,pwd,-
      -,A2,(excluded),SC,-,sports,-
      -,A7,(excluded),ST,-,sports,-
      """)
  })
}

test "lists prints only those who are ranked" with scenarios {
  with_tool(() => {
    expect on_terms("lists -") == printed("""
      list,rank,id,placed_by,overall_rank
      category=GEN,1,A10,(top),1
      category=GEN,2,A1,total,2
      category=OBC,1,A11,(top),2
      category=OBC,2,A4,total,4
      category=SC,1,A5,(top),-
      category=SC,1,A6,(tie),-
      category=SC,3,A9,total,-
      quota=pwd,1,A4,(top),4
      quota=pwd,2,A5,total,-
      quota=sports,1,A11,(top),2
      """)
  })
}

test "an entry counts only those who are ranked, or names the first option that excludes"
    with scenarios {
  with_tool(() => {
    expect on_terms("explain - A3 A4 A5 A7 A8") == printed("""
      A3
        overall: not ranked, fails maths:min:10 (9)
        category=GEN: not ranked, fails maths:min:10 (9)
        quota=sports: not ranked, fails maths:min:10 (9)
      A4
        overall: rank 4 of 4, below A11 by rule 1, total:highest (100 against 150)
        category=OBC: rank 2 of 2, below A11 by rule 1, total:highest (100 against 150)
        quota=pwd: rank 1 of 2, at the top
        quota=sports: not ranked, fails trial:min:40:quota=sports (39.5)
      A5
        overall: not ranked, fails total:min:100 (99.5)
        category=SC: rank 1 of 3, at the top
        quota=pwd: rank 2 of 2, below A4 by rule 1, total:highest (99.5 against 100)
        quota=sports: not ranked, fails total:min:100 (99.5)
      A7
        excluded by status=absent
      A8
        overall: not ranked, fails maths:min:10 (missing)
        category=SC: not ranked, fails maths:min:10 (missing)
      """)
    expect on_terms("explain - A7 A12") == refused(1, "no candidate has the id 'A12'")
  })
}

test "counts has every list, even one where nobody is ranked" with scenarios {
  with_tool(() => {
    expect on_terms("counts -") == printed("""
      list,candidates,excluded,unqualified,ranked
      overall,11,2,5,4
      category=GEN,3,0,1,2
      category=OBC,2,0,0,2
      category=SC,5,1,1,3
      category=ST,1,1,0,0
      quota=pwd,3,0,1,2
      quota=sports,6,2,3,1
      """)
    expect run_command("counts - --by x:lowest -c c", input: "id,x,c\nA,1,\"a,b\"\nB,2,\n")
      == printed("list,candidates,excluded,unqualified,ranked\noverall,2,0,0,2\n\"c=a,b\",1,0,0,1")
  })
}

test "counts has every list even if everyone is excluded" with scenarios {
  sheet = "roll,total,category,status\nA1,AB,ST,absent\nA2,,SC,absent\n"
  options = "--by total:highest --category category --category status"
    + " --qualify total:min:40:category=ST --exclude status=absent"
  with_tool(() => {
    expect run_command("counts - {options}", input: sheet) == printed("""
      list,candidates,excluded,unqualified,ranked
      overall,2,2,0,0
      category=SC,1,1,0,0
      category=ST,1,1,0,0
      status=absent,2,2,0,0
      """)
  })
}

test "passes neither counts nor measures the excluded, and ignores the marks" with scenarios {
  present = results_sheet.lines().filter(line => not line.ends_with("absent")).join("\n")
  with_tool(() => {
    expect on_terms("passes -").stdout.starts_with("9 candidates")
    expect on_terms("passes -") == run_command("passes - {rules}", input: present)
  })
}

test "passes measures the unqualified, and shows no column that only has marks" with scenarios {
  sheet = """
    roll,total,sitting,born,viva
    A1,10,1,2008-02-28,5
    A2,25,1,2008-03-01,900
    A3,,1,2008-02-29,
    """
  options = "--by total:highest:missing-last --by sitting:lowest --by born:earliest"
    + " --qualify viva:min:10 --counter-memory 32"
  with_tool(() => {
    expect run_command("passes - {options}", input: sheet) == printed("""
      3 candidates, with keys of 7 bits

      rule                        from        to          bits
      total:highest:missing-last  10          25             5
      sitting:lowest              1           1              0
      born:earliest               2008-02-28  2008-03-01     2

      pass  key bits  counters
      1     0-2           32 B
      2     3-4           16 B
      3     5-6           16 B
      """)
  })
}

test "an excluded candidate's id is still checked" with scenarios {
  id = each("A1", "A2")
  with_tool(() => {
    expect on_terms("rank -", results_sheet + "\n{id},AB,,,,,,absent")
      == refused(1, "more than one candidate has the id '{id}'")
  })
}

test "an excluded candidate can't repeat an id that's a number either" with scenarios {
  sheet = "roll,total,status\n101,50,\n102,60,\n101,AB,absent\n"
  with_tool(() => {
    expect run_command("rank - --by total:highest --exclude status=absent", input: sheet)
      == refused(1, "more than one candidate has the id '101'")
  })
}

test "a list may have marks though all its members are excluded" with scenarios {
  with_tool(() => {
    expect on_terms("rank - --qualify total:max:1:category=ST") == on_terms("rank -")
  })
}

fn rank_percentiles(options: Str) -> CommandResult {
  run_command("rank - {by_percentile} {options}", input: percentiles)
}

test "marks that can't be used together exit with 2" with scenarios {
  with_tool(() => {
    expect rank_percentiles(
      "--qualify pct:min:90:cat=SC --qualify pct:min:95 --qualify pct:min:85:cat=SC"
    ) == refused(2, "pct:min:90:cat=SC and pct:min:85:cat=SC set the same mark twice")
    expect rank_percentiles("--qualify 'pct :max:9:cat = SC' --qualify pct:max:9:cat=SC").exit_code
      == 2
    expect rank_percentiles("--qualify pct:min:90 --qualify pct:min:90").exit_code == 2
    expect rank_percentiles("--qualify pct:min:90:id=B1")
      == refused(2, "the list in pct:min:90:id=B1 isn't in a --category column")
    expect rank_percentiles("--qualify pct:min:2001-01-01")
      == refused(2, "pct:min:2001-01-01 makes pct both numbers and dates")
    expect rank_percentiles("--qualify born:min:2001-01-01 --qualify born:max:5:cat=SC")
      == refused(2, "born:min:2001-01-01 makes born both numbers and dates")
    expect rank_percentiles("--qualify pct:min").exit_code == 2
  })
}

test "a mark for a column or a label that the sheet lacks exits with 1" with scenarios {
  with_tool(() => {
    expect rank_percentiles("--qualify age:min:17")
      == refused(1, "the header has no column named 'age'")
    expect rank_percentiles("--qualify pct:min:95 --qualify pct:min:90:cat=ST")
      == refused(1, "a mark is for the label 'ST', which no row has in cat")
  })
}
