#!/bin/sh
# Ranks a million candidates by sums with the built program, $PROGRAM. Each command has to print what
# it does for a sheet where awk has added the totals, under headings with the sums' whole names.
set -eu
export LC_ALL=C

# Quarters are exact in awk's floats.
awk -v count="${CANDIDATES:-1000000}" 'BEGIN {
  srand(3)
  print "roll,maths,physics,viva,category,status,maths+physics,viva+maths+viva"
  for (i = 1; i <= count; i++) {
    maths = int(rand() * 120) - 20
    physics = rand() < 0.05 ? "" : int(rand() * 400) / 4 - 10
    viva = int(rand() * 40) / 2
    status = rand() < 0.05 ? "absent" : ""
    printf "%d,%s,%s,%s,C%d,%s,%s,%s\n", i, status ? "AB" : maths, physics, viva, rand() * 5, status,
      physics == "" ? "" : maths + physics, viva + maths + viva
  }
}' > by_hand.csv
cut -d, -f1-6 by_hand.csv > sheet.csv

merit() {
  "$PROGRAM" "$@" --by maths+physics:highest:missing-first --by viva+maths+viva:lowest \
    --by maths:highest --category category --qualify viva:min:2 --exclude status=absent
}

# Takes a command, and any ids. It leaves the output in the file expected.
check() {
  command=$1
  shift
  merit "$command" by_hand.csv "$@" > expected
  merit "$command" sheet.csv "$@" | cmp expected -
}

check lists
check counts
check passes
check explain $(seq 1 200)
check rank

# Blank lines send the sheet to the plain reader.
awk 'NR % 100 == 0 { print "" } { print }' sheet.csv | merit rank - | cmp expected -

echo 0,50,AB,10,C0, >> sheet.csv
if merit rank sheet.csv > out 2> err; then exit 1; fi
grep -q "line $(($(wc -l < sheet.csv))): physics is 'AB'" err
[ ! -s out ]
