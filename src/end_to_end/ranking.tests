// Each command on a small sheet, with the answers worked by hand.
import server/scenarios { run_command }
import ../main { categories, printed, refused, rules, with_tool }

test "the merit list, worked by hand, with any memory" with scenarios {
  memory = each("", "--counter-memory 8", "--counter-memory 1K")
  with_tool(() => {
    expect run_command("rank in.csv {rules} {categories} {memory}") == printed("""
      rank,id,placed_by,category,category_rank,quota,quota_rank
      1,A2,(top),OBC,1,sports,1
      2,A5,total,GEN,1,pwd,1
      3,A1,born,GEN,2,,
      3,A4,(tie),OBC,2,,
      5,A6,maths,SC,1,,
      6,A3,maths,SC,2,pwd;sports,2;2
      7,A7,total,OBC,3,sports,3
      """)
  })
}

test "a category's list compares each member with the member above" with scenarios {
  with_tool(() => {
    expect run_command("lists in.csv {rules} {categories}") == printed("""
      list,rank,id,placed_by,overall_rank
      category=GEN,1,A5,(top),2
      category=GEN,2,A1,born,3
      category=OBC,1,A2,(top),1
      category=OBC,2,A4,total,3
      category=OBC,3,A7,total,7
      category=SC,1,A6,(top),5
      category=SC,2,A3,maths,6
      quota=pwd,1,A5,(top),2
      quota=pwd,2,A3,maths,6
      quota=sports,1,A2,(top),1
      quota=sports,2,A3,total,6
      quota=sports,3,A7,total,7
      """)
  })
}

test "an entry says which rule placed a candidate, in each of their lists" with scenarios {
  with_tool(() => {
    expect run_command("explain in.csv A3 A4 A5 {rules} {categories}") == printed("""
      A3
        overall: rank 6 of 7, below A6 by rule 2, maths:highest:missing-last (missing against 0)
        category=SC: rank 2 of 2, below A6 by rule 2, maths:highest:missing-last (missing against 0)
        quota=pwd: rank 2 of 2, below A5 by rule 2, maths:highest:missing-last (missing against 95)
        quota=sports: rank 2 of 3, below A2 by rule 1, total:highest (280 against 291.5)
      A4
        overall: rank 3 of 7, tied with A1 under every rule
        category=OBC: rank 2 of 3, below A2 by rule 1, total:highest (280 against 291.5)
      A5
        overall: rank 2 of 7, below A2 by rule 1, total:highest (280 against 291.5)
        category=GEN: rank 1 of 2, at the top
        quota=pwd: rank 1 of 2, at the top
      """)
    expect run_command("explain in.csv A1 {rules}") == printed("""
      A1
        overall: rank 3 of 7, below A5 by rule 3, born:earliest (2008-05-01 against 2008-02-14)
      """)
    expect run_command("explain in.csv A1 A8 {rules}") == refused(1, "no candidate has the id 'A8'")
  })
}

test "the passes follow the real ranges and the memory" with scenarios {
  with_tool(() => {
    expect run_command("passes in.csv {rules} --counter-memory 64K") == printed("""
      7 candidates, with keys of 28 bits

      rule                        from        to          bits
      total:highest               -4          291.5         12
      maths:highest:missing-last  -2          99             7
      born:earliest               2007-12-30  2009-01-20     9

      pass  key bits  counters
      1     0-13      64.0 KiB
      2     14-27     64.0 KiB
      """)
    expect run_command("passes in.csv {rules} --counter-memory 63K").stdout.ends_with("""
      1     0-9        4.0 KiB
      2     10-18      2.0 KiB
      3     19-27      2.0 KiB

      """)
    expect run_command("passes - --by x:lowest:missing-last", input: "id,x\nA,\n") == printed("""
      1 candidate, with keys of 0 bits

      rule                   from  to  bits
      x:lowest:missing-last  -     -      0

      no passes are needed
      """)
  })
}

test "a sheet with no candidates has an empty list" with scenarios {
  with_tool(() => {
    expect run_command("rank - --by x:lowest", input: "id,x\n") == printed("rank,id,placed_by")
  })
}

test "cells are quoted where CSV needs it" with scenarios {
  sheet = "\"a,b\",who,\"c\"\"\"\n2,\"Rao, P\",\"x,y\"\n1,\"1\n2\",\n"
  with_tool(() => {
    expect run_command(`rank - --id who --by a,b:lowest --category 'c"'`, input: sheet).stdout
      == "rank,id,placed_by,\"c\"\"\",\"c\"\"_rank\"\n1,\"1\n2\",(top),,\n2,\"Rao, P\",\"a,b\",\"x,y\",1\n"
  })
}

test "a spreadsheet's export is ranked, with its quotes, blank lines and absentees" with scenarios {
  sheet = "\u{feff}total,roll,college,status\r\n70,\"Rao, P\",\"Arts, Pune;Law\",\r\n\r\n"
    + "AB,007,\"Law; Arts, Pune;Law\",absent\r\n70.0,7,\"St \"\"A\"\"\",\r\n"
    + "90,B2,,absent\r\n80,B3,Law;Law,\r\n"
  options = "--by total:highest --category college --exclude status=absent --id roll"
  with_tool(() => {
    expect run_command("rank - {options}", input: sheet) == printed("""
      rank,id,placed_by,college,college_rank
      1,B3,(top),Law,1
      2,"Rao, P",total,"Arts, Pune;Law",1;2
      2,7,(tie),"St ""A""",1
      -,007,(excluded),"Arts, Pune;Law",-;-
      -,B2,(excluded),,
      """)
  })
}
