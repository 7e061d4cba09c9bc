#!/usr/bin/env bash
# Checks that many labels in a cell don't slow the built program, $PROGRAM. It compares the processor
# time of two runs, which depends little on the machine or its load.
set -eu
export LC_ALL=C

# Runs a command, saves what it prints in the file out, and its processor time in `seconds`.
timed() {
  TIMEFORMAT='%U %S'
  { time "$PROGRAM" "$@" --by total:highest > out 2>&3; } 3>&2 2> times
  seconds=$(awk '{ print $1 + $2 }' times)
}

# Takes what was run, and the most that it may have taken, as a factor and a time.
expect_within() {
  awk "BEGIN { exit $seconds > $2 * $3 }" || { echo "$1 took $seconds s, against $3 s"; exit 1; }
}

awk 'BEGIN {
  printf "roll,total,quota\nA,5,L0"
  for (i = 1; i < 300000; i++) printf ";L%d", i
  print "\nB,7,L1"
}' > sheet.csv
timed rank sheet.csv -c quota
for_rank=$seconds
timed explain sheet.csv A -c quota
expect_within explain 10 "$for_rank"
[ "$(wc -l < out)" -eq 300002 ]
grep -qF 'quota=L1: rank 2 of 2, below B' out
