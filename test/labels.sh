#!/usr/bin/env bash
# Checks that many labels in a cell don't slow the built program, $PROGRAM. It compares the processor
# time of two runs, which depends little on the machine or its load.
set -eu
export LC_ALL=C

# Runs a command, saves what it prints in the file out, and its processor time in `seconds`.
timed() {
  TIMEFORMAT='%U %S'
  { time "$PROGRAM" "$@" --by total:highest > out 2>&3; } 3>&2 2> times
  seconds=$(awk '{ print $1 + $2 }' times)
}

# Takes what was run, and the most that it may have taken, as a factor and a time.
expect_within() {
  awk "BEGIN { exit $seconds > $2 * $3 }" || { echo "$1 took $seconds s, against $3 s"; exit 1; }
}

awk 'BEGIN {
  printf "roll,total,quota\nA,5,L0"
  for (i = 1; i < 300000; i++) printf ";L%d", i
  print "\nB,7,L1"
}' > sheet.csv
timed rank sheet.csv -c quota
for_rank=$seconds
timed explain sheet.csv A -c quota
expect_within explain 10 "$for_rank"
[ "$(wc -l < out)" -eq 300002 ]
grep -qF 'quota=L1: rank 2 of 2, below B' out

# No command is much slower for two candidates with all the labels than for many with one each.
awk 'BEGIN {
  print "roll,total,quota"
  for (id = 0; id < 2; id++) {
    printf "%d,%d,", id, id
    for (i = 0; i < 200000; i++) printf "L%d;", i
    print ""
  }
}' > together.csv
awk 'BEGIN {
  print "roll,total,quota"
  for (id = 0; id < 400000; id++) print id "," id % 2 ",L" int(id / 2)
}' > apart.csv
for terms in '' '--qualify total:min:1 --qualify total:min:0:quota=L7 --exclude quota=absent'; do
  for command in 'rank -' 'lists -' 'counts -' 'passes -' 'explain - 0 1'; do
    timed $command -c quota $terms < apart.csv
    apart=$seconds
    timed $command -c quota $terms < together.csv
    expect_within "$command $terms" 10 "$apart"
  done
done
