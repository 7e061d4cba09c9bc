#!/usr/bin/env bash
# Checks that many labels in a cell don't slow the built program, $PROGRAM.
set -eu
export LC_ALL=C
. "$(dirname "$0")/timing.bash"

awk 'BEGIN {
  printf "roll,total,quota\nA,5,L0"
  for (i = 1; i < 300000; i++) printf ";L%d", i
  print "\nB,7,L1"
}' > sheet.csv
for_rank=$(least_seconds 1 out rank sheet.csv -c quota)
for_explain=$(least_seconds 1 out explain sheet.csv A -c quota)
expect_within explain "$for_explain" 10 "$for_rank"
[ "$(wc -l < out)" -eq 300002 ]
grep -qF 'quota=L1: rank 2 of 2, below B' out

# No command is much slower for two candidates with all the labels than for many with one each.
awk 'BEGIN {
  print "roll,total,quota"
  for (id = 0; id < 2; id++) {
    printf "%d,%d,", id, id
    for (i = 0; i < 200000; i++) printf "L%d;", i
    print ""
  }
}' > together.csv
awk 'BEGIN {
  print "roll,total,quota"
  for (id = 0; id < 400000; id++) print id "," id % 2 ",L" int(id / 2)
}' > apart.csv
for terms in '' '--qualify total:min:1 --qualify total:min:0:quota=L7 --exclude quota=absent'; do
  for command in 'rank -' 'lists -' 'counts -' 'passes -' 'explain - 0 1'; do
    apart=$(least_seconds 1 out $command -c quota $terms < apart.csv)
    together=$(least_seconds 1 out $command -c quota $terms < together.csv)
    expect_within "$command $terms" "$together" 10 "$apart"
  done
done
