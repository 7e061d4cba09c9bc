#!/usr/bin/env bash
# Gives the built program, $PROGRAM, the same labels in one column and shared among several. The two
# have to make the same lists, in a similar time.
set -eu
export LC_ALL=C
. "$(dirname "$0")/timing.bash"

# Takes a number of columns, and awk code that calls `has(column, label)` for a candidate's labels.
make_sheets() {
  awk -v count="${CANDIDATES:-1000000}" -v columns="$1" '
    function has(column, label) { all = all label ";"; cells[column] = cells[column] label ";" }

    BEGIN {
      srand(1)
      for (c = 0; c < columns; c++) headings = headings ",c" c
      print "roll,total,all" > "one.csv"
      print "roll,total" headings > "several.csv"
      for (i = 0; i < count; i++) {
        '"$2"'
        row = i "," int(rand() * 300000)
        print row "," all > "one.csv"
        for (c = 0; c < columns; c++) { row = row "," cells[c]; all = cells[c] = "" }
        print row > "several.csv"
      }
    }'
  several=$(seq -f '-c c%g' 0 $(($1 - 1)))
}

# The aim is about five times. The rest is for a busy machine.
expect_alike_in_time() {
  one=$(least_seconds 3 /dev/null "$1" one.csv "${@:2}" -c all)
  shared=$(least_seconds 3 /dev/null "$1" several.csv "${@:2}" $several)
  expect_within "$1" "$one" 7 "$shared"
}

# Prints a checksum of a table's rows, list by list, without their columns' names.
lists_in() {
  "$PROGRAM" "$@" --by total:highest | cut -d= -f2 | cksum
}

# The labels have to sort as their columns do.
expect_alike() {
  make_sheets "$@"
  for command in rank lists counts passes 'explain 7'; do expect_alike_in_time $command; done
  for command in lists counts; do
    [ "$(lists_in $command one.csv -c all)" = "$(lists_in $command several.csv $several)" ] ||
      { echo "$command differs"; exit 1; }
  done
}

# Five of 100 labels, out of order. Then about 10 of 40, and then two of 4,000.
expect_alike 5 'for (k = 4; k >= 0; k--) has(k, "C" k int(rand() * 20))'
expect_alike 4 'for (k = 10; k < 50; k++) if (rand() < 0.25) has(int(k / 10) - 1, "L" k)'
expect_alike 2 'for (k = 0; k < 2; k++) has(k, "school " k int(rand() * 2000))'
