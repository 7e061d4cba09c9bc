#!/bin/sh
# Tests the output and exit codes of the built program, $PROGRAM. It runs in an empty folder.
set -eu

# Runs a command, saves what it prints in the files out and err, and checks its exit code.
expect_exit() {
  expected_code=$1
  shift
  code=0
  "$@" > out 2> err || code=$?
  if [ "$code" != "$expected_code" ]; then
    echo "$*: expected exit code $expected_code, but got $code: $(cat err)"
    exit 1
  fi
}

expect_text() {
  grep -qF -- "$2" "$1" || { echo "expected '$2' in $1, but got: $(cat "$1")"; exit 1; }
}

printf 'roll,total\nA,5\nB,7\nC,5\n' > in
printf 'rank,id,placed_by\n1,B,(top)\n2,A,total\n2,C,(tie)\n' > expected
expect_exit 0 "$PROGRAM" rank in --by total:highest
diff expected out
cat in | "$PROGRAM" rank - --by total:highest | diff expected -

expect_exit 1 "$PROGRAM" rank in --by maths:highest
expect_text err "no column named 'maths'"

expect_exit 2 "$PROGRAM" rank missing --by total:highest
expect_text err 'no such file or folder'

if [ -w /dev/full ]; then
  expect_exit 3 sh -c '"$PROGRAM" rank in --by total:highest > /dev/full'
  expect_text err 'the output is incomplete'
fi

expect_exit 0 "$PROGRAM" --help
expect_text out usage
