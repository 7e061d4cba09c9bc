# For scripts that time the built program, $PROGRAM. They compare the processor time of two runs,
# which depends little on the machine or its load.

# Takes a number of runs, a file for their output, and the program's arguments. It prints the least
# processor time that a run took, in seconds.
least_seconds() {
  local runs=$1 output=$2 TIMEFORMAT='%U %S'
  for _ in $(seq "$runs"); do
    time "$PROGRAM" "${@:3}" --by total:highest > "$output" 2>&3 || exit
  done 3>&2 2> times
  awk '{ print $1 + $2 }' times | sort -g | head -n 1
}

# Takes what was run, its time, and the most that it may have taken, as a factor and another time.
expect_within() {
  awk "BEGIN { exit $2 > $3 * $4 }" || { echo "$1 took $2 s, against $4 s"; exit 1; }
}
