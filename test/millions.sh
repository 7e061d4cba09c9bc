#!/bin/sh
# Ranks two million candidates with the built program, $PROGRAM, on real threads, and compares both
# tables with ones that sort and awk work out. To try another size, set CANDIDATES.
set -eu
export LC_ALL=C

awk -v count="${CANDIDATES:-2000000}" 'BEGIN {
  srand(1)
  print "roll,total,maths,born,state,quota"
  split(",,pwd,sports,pwd;sports", quotas, ",")
  for (i = 1; i <= count; i++) {
    maths = rand() < 0.05 ? "" : int(rand() * 41) - 10
    printf "R%d,%.2f,%s,%d-%02d-%02d,S%02d,%s\n", i, int(rand() * 1500) / 4 - 75, maths,
      2007 + rand() * 2, 1 + rand() * 12, 1 + rand() * 4, rand() * 36, quotas[1 + int(rand() * 5)]
  }
}' > sheet.csv

# The reference puts a missing maths score last by giving it one that's lower than any real one.
awk -F, -v OFS=, 'NR > 1 { if ($3 == "") $3 = -999; print }' sheet.csv |
  sort -s -t, -k2,2nr -k3,3nr -k4,4 |
  awk -F, '
    # Adds the current row to a list, and sets `reason` to what placed it there.
    function admit(list) {
      if (!size[list]++) reason = "(top)"
      else if (total[list] != $2) reason = "total"
      else if (maths[list] != $3) reason = "maths"
      else if (born[list] != $4) reason = "born"
      else reason = "(tie)"
      if (reason != "(tie)") rank[list] = size[list]
      total[list] = $2; maths[list] = $3; born[list] = $4
      return rank[list]
    }

    function admit_to_category(order, list) {
      admit(list)
      print order "," list "," rank[list] "," $1 "," reason "," overall > "entries"
      return rank[list]
    }

    BEGIN { print "rank,id,placed_by,state,state_rank,quota,quota_rank" }

    {
      overall = admit("overall")
      row = overall "," $1 "," reason
      row = row "," $5 "," admit_to_category(1, "state=" $5) "," $6 ","
      label_count = split($6, labels, ";")
      for (i = 1; i <= label_count; i++) row = row (i > 1 ? ";" : "") admit_to_category(2, "quota=" labels[i])
      print row
    }' > expected_rank
{ echo list,rank,id,placed_by,overall_rank; sort -s -t, -k1,2 entries | cut -d, -f2-; } > expected_lists

merit() {
  "$PROGRAM" "$@" --by total:highest --by maths:highest:missing-last --by born:earliest \
    --category state --category quota > out
}

merit rank sheet.csv
cmp expected_rank out
merit lists sheet.csv
cmp expected_lists out

# The ranks don't depend on the number of passes, on the cores, or on how the sheet arrives.
cat sheet.csv | merit rank - --counter-memory 1K
cmp expected_rank out
sed 's/^R[0-9]*/"&"/; s/$/\r/' sheet.csv | merit rank - --counter-memory 1G
cmp expected_rank out
(export STET_CORES=1; merit rank sheet.csv)
cmp expected_rank out

# Nor on whether the ids are kept as text or as numbers.
sed 's/^R/0/' sheet.csv > numbered.csv
merit rank numbered.csv
sed 's/,R/,0/' expected_rank | cmp - out
merit lists numbered.csv
sed 's/,R/,0/' expected_lists | cmp - out

# A reader that leaves early stops every core.
{ code=0; "$PROGRAM" rank sheet.csv --by total:highest || code=$?; echo $code > code; } | head -n 1 > out
[ "$(cat code)" = 141 ]

last=$(tail -n 1 expected_rank)
merit explain sheet.csv "$(echo "$last" | cut -d, -f2)"
grep -q "overall: rank ${last%%,*} of " out

# A mistake in the very last row still stops the run before anything is printed.
echo R1,0,0,2008-01-01,S00, >> sheet.csv
if merit rank sheet.csv 2> err; then exit 1; fi
grep -q "more than one candidate has the id 'R1'" err
[ ! -s out ]
echo R0,AB,0,2008-01-01,S00, >> sheet.csv
if merit rank sheet.csv 2> err; then exit 1; fi
grep -q "line $(($(wc -l < sheet.csv))): total is 'AB'" err
[ ! -s out ]
