#!/usr/bin/env bash
# Gives the built program, $PROGRAM, the same labels in one column and shared among several. It
# compares their processor time, which depends little on the machine or its load.
set -eu
export LC_ALL=C

# Takes a number of columns, and awk code that calls `has(column, label)` for a candidate's labels.
make_sheets() {
  awk -v count="${CANDIDATES:-1000000}" -v columns="$1" '
    function has(column, label) { all = all label ";"; cells[column] = cells[column] label ";" }

    BEGIN {
      srand(1)
      for (c = 0; c < columns; c++) headings = headings ",c" c
      print "roll,total,all" > "one.csv"
      print "roll,total" headings > "several.csv"
      for (i = 0; i < count; i++) {
        '"$2"'
        row = i "," int(rand() * 300000)
        print row "," all > "one.csv"
        for (c = 0; c < columns; c++) { row = row "," cells[c]; all = cells[c] = "" }
        print row > "several.csv"
      }
    }'
  several=$(seq -f '-c c%g' 0 $(($1 - 1)))
}

# Prints the least processor time of three runs.
seconds() {
  TIMEFORMAT='%U %S'
  for _ in 1 2 3; do time "$PROGRAM" "$@" --by total:highest > /dev/null 2>&3 || exit; done 3>&2 2> times
  awk '{ print $1 + $2 }' times | sort -g | head -n 1
}

# The aim is about five times. The rest is for a busy machine.
expect_alike_in_time() {
  one=$(seconds "$1" one.csv "${@:2}" -c all)
  shared=$(seconds "$1" several.csv "${@:2}" $several)
  awk "BEGIN { exit $one > 7 * $shared }" || { echo "$1 took $one s, against $shared s"; exit 1; }
}

make_sheets 4 'for (k = 0; k < 40; k++) if (rand() < 0.25) has(int(k / 10), "L" k)'
expect_alike_in_time rank
