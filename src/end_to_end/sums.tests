// Rules on the sum of several columns.
import server/scenarios { run_command }
import ../main { printed, refused, with_tool }
import ../model { SummedExam }

const subjects = """
  roll,total,maths,physics,category,status
  B1,200,70,60,GEN,
  B2,200,60,70.5,SC,
  B3,200,65.25,64.75,GEN,
  B4,AB,AB,AB,SC,absent
  B5,210,40,-2,SC,
  B6,200,70,60.0,SC,
  B7,90,-3,1.5,GEN,
  """

const by_sum =
  "--by total:highest --by maths+physics:highest --by maths:highest --exclude status=absent"

test "a sum breaks ties like any other rule" with scenarios {
  with_tool(() => {
    expect run_command("rank - {by_sum} --category category", input: subjects) == printed("""
      rank,id,placed_by,category,category_rank
      1,B5,(top),SC,1
      2,B2,total,SC,2
      3,B1,maths+physics,GEN,1
      3,B6,(tie),SC,3
      5,B3,maths,GEN,2
      6,B7,total,GEN,3
      -,B4,(excluded),SC,-
      """)
  })
}

test "explain and passes show a sum's totals" with scenarios {
  with_tool(() => {
    expect run_command(
      "explain - B1 B3 B7 {by_sum} --category category --qualify physics:min:0",
      input: subjects,
    )
      == printed("""
        B1
          overall: rank 2 of 5, below B2 by rule 2, maths+physics:highest (130 against 130.5)
          category=GEN: rank 1 of 3, at the top
        B3
          overall: rank 4 of 5, below B6 by rule 3, maths:highest (65.25 against 70)
          category=GEN: rank 2 of 3, below B1 by rule 3, maths:highest (65.25 against 70)
        B7
          overall: rank 5 of 5, below B3 by rule 1, total:highest (90 against 200)
          category=GEN: rank 3 of 3, below B3 by rule 1, total:highest (90 against 200)
        """)
    expect run_command("passes - {by_sum}", input: subjects) == printed("""
      6 candidates, with keys of 31 bits

      rule                   from  to     bits
      total:highest          90    210       7
      maths+physics:highest  -1.5  130.5    11
      maths:highest          -3    70       13

      pass  key bits   counters
      1     0-15      256.0 KiB
      2     16-30     128.0 KiB
      """)
  })
}

test "sums are exact, whatever the order of their columns" with scenarios {
  sum = each("a+b", "b+a")
  sheet = "roll,a,b\nD1,0.1,0.2\nD2,0.3,0\nD3,0.30000000000000001,0\nD4,-0.7,1\nD5,0.15,0.14\n"
  with_tool(() => {
    expect run_command("rank - --by {sum}:lowest", input: sheet) == printed("""
      rank,id,placed_by
      1,D5,(top)
      2,D1,{sum}
      2,D2,(tie)
      2,D4,(tie)
      5,D3,{sum}
      """)
  })
}

test "a heading with the whole name isn't a sum" with scenarios {
  sheet = "roll,maths,physics,maths+physics,C++\nH1,90,90,10,5\nH2,1,1,20,3\nH3,2,2,20,4\n"
  with_tool(() => {
    expect run_command("rank - --by maths+physics:highest --by C++:highest", input: sheet)
      == printed("""
        rank,id,placed_by
        1,H3,(top)
        2,H2,C++
        3,H1,maths+physics
        """)
  })
}

const two_subjects = "roll,maths,physics\nW1,50,80\nW2,70,50\nW3,60,60\n"

test "a column that's named twice counts twice, and the sum is named as it was written"
    with scenarios {
  with_tool(() => {
    expect run_command("rank - --by 'maths + physics + maths:highest'", input: two_subjects)
      == printed("""
        rank,id,placed_by
        1,W2,(top)
        2,W1,maths + physics + maths
        2,W3,(tie)
        """)
  })
}

test "a sum with an unknown column, or a cell that isn't a number, exits with 1" with scenarios {
  with_tool(() => {
    expect run_command("rank - --by maths+phisics:highest", input: two_subjects)
      == refused(1, "the header has no column named 'phisics'")
    expect run_command("rank - --by maths+physics:highest", input: two_subjects + "W4,55,AB\n")
      == refused(1, "line 5: physics is 'AB', which isn't a number such as 87 or -12.25")
  })
}

test "only a rule on numbers takes a sum" with scenarios {
  option = each(
    "--by maths+physics:earliest",
    "--qualify maths+physics:min:0",
    "--category maths+physics",
    "--exclude maths+physics=130",
    "--id maths+physics",
  )
  with_tool(() => {
    expect run_command("rank - --by maths+physics:highest {option}", input: two_subjects)
      == refused(1, "the header has no column named 'maths+physics'")
  })
}

test "a date mark on a summed column exits with 2, unless the name is a heading" with scenarios {
  command = "rank - --by a+b:highest --qualify b:min:2001-01-01"
  with_tool(() => {
    expect run_command(command, input: "roll,a,b\nA,1,2008-01-01\n")
      == refused(2, "b:min:2001-01-01 makes b both numbers and dates")
    expect run_command(command, input: "roll,a+b,b\nA,1,2008-01-01\n")
      == printed("rank,id,placed_by\n1,A,(top)")
  })
}

test "a blank makes a sum missing, and is never taken for zero" with scenarios {
  sheet = "roll,a,b\nA,90,\nB,-1,0\nC,,\nD,,5\n"
  with_tool(() => {
    expect run_command("rank - --by a+b:highest:missing-last", input: sheet)
      == printed("rank,id,placed_by\n1,B,(top)\n2,A,a+b\n2,C,(tie)\n2,D,(tie)")
    expect run_command("rank - --by a+b:highest", input: sheet) == refused(
      1,
      "line 2: b is missing. Say where it goes, with a+b:highest:missing-last or :missing-first",
    )
  })
}

const with_blanks = """
  roll,a,b,born,quota
  A1,90,,2008-01-01,ncc
  A2,0,0,,ncc
  A3,,5,2008-03-01,pwd
  A4,-1,0.5,2007-05-05,ncc;pwd
  A5,1,-1,2008-02-29,pwd
  A6,,,2008-03-01,pwd
  """

test "explain shows a missing total as missing, and two of them tie" with scenarios {
  options = "--by a+b:highest:missing-last --by born:latest:missing-first --category quota"
  with_tool(() => {
    expect run_command("explain - A5 A3 A6 A1 {options}", input: with_blanks) == printed("""
      A5
        overall: rank 2 of 6, below A2 by rule 2, born:latest:missing-first (2008-02-29 against missing)
        quota=pwd: rank 1 of 4, at the top
      A3
        overall: rank 4 of 6, below A4 by rule 1, a+b:highest:missing-last (missing against -0.5)
        quota=pwd: rank 3 of 4, below A4 by rule 1, a+b:highest:missing-last (missing against -0.5)
      A6
        overall: rank 4 of 6, tied with A3 under every rule
        quota=pwd: rank 3 of 4, tied with A3 under every rule
      A1
        overall: rank 6 of 6, below A6 by rule 2, born:latest:missing-first (2008-01-01 against 2008-03-01)
        quota=ncc: rank 3 of 3, below A4 by rule 1, a+b:highest:missing-last (missing against -0.5)
      """)
  })
}

test "missing totals may come first, and a summed column may have a list's mark" with scenarios {
  options = "--by a+b:lowest:missing-first --category quota --qualify a:max:0:quota=ncc"
  with_tool(() => {
    expect run_command("lists - {options}", input: with_blanks) == printed("""
      list,rank,id,placed_by,overall_rank
      quota=ncc,1,A4,(top),4
      quota=ncc,2,A2,a+b,5
      quota=pwd,1,A3,(top),1
      quota=pwd,1,A6,(tie),1
      quota=pwd,3,A4,a+b,4
      quota=pwd,4,A5,a+b,5
      """)
  })
}

test "a sheet with blanks is still refused for an unplaced total, or a date mark on a summed column"
    with scenarios {
  with_tool(() => {
    expect run_command("lists - --by a+b:highest --category quota", input: with_blanks) == refused(
      1,
      "line 2: b is missing. Say where it goes, with a+b:highest:missing-last or :missing-first",
    )
    expect run_command(
      "rank - --by a+b:highest:missing-last --qualify b:min:2008-01-01",
      input: with_blanks,
    ) == refused(2, "b:min:2008-01-01 makes b both numbers and dates")
  })
}

test "every command treats a sum as a column that a slow model added by hand" (summed: SummedExam)
    with scenarios {
  ids = List.filled_by(summed.exam.people.size, id => "{id}").join(" ")
  command = each("rank -", "lists -", "counts -", "passes -", "explain - 0 {ids}")
  with_tool(() => {
    result = run_command("{command} {summed.options()}", input: summed.sheet())
    by_hand = run_command("{command} {summed.options()}", input: summed.sheet_with_totals())
    expect result.exit_code == by_hand.exit_code and result.stdout == by_hand.stdout
    expect result.exit_code == 0 or summed.has_huge_scores or ids.is_empty()
  })
}
