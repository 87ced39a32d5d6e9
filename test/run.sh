#!/bin/sh
# Tests the output and exit codes of the built program, $PROGRAM. It runs in an empty folder.
set -eu

# Runs a command, saves what it prints in the files out and err, and checks its exit code.
expect_exit() {
  expected_code=$1
  shift
  code=0
  "$@" > out 2> err || code=$?
  if [ "$code" != "$expected_code" ]; then
    echo "$*: expected exit code $expected_code, but got $code: $(cat err)"
    exit 1
  fi
}

expect_text() {
  grep -qF -- "$2" "$1" || { echo "expected '$2' in $1, but got: $(cat "$1")"; exit 1; }
}

examples=$(dirname "$0")/../examples
expect_exit 0 "$PROGRAM" "$examples/dish.csv" --width 200 --height 200
diff "$examples/dish.txt" out

# The README's round of checking.
expect_exit 0 "$PROGRAM" "$examples/dish.csv" --width 200 --height 200 --print checklist
expect_text out '1,join,17,20,85.5,60.3,5,9,6,it moved a long way,,'
sed '2s/$/yes/' out > checked.csv
expect_exit 0 "$PROGRAM" "$examples/dish.csv" --width 200 --height 200 --checked checked.csv
expect_text out 'Checked by eye: 1 yes, 0 no.'
expect_text out 'Fit for a figure: 2 of 2, with a median of 320.'
expect_text out 'Doubtful joins: none'

if [ -w /dev/full ]; then
  expect_exit 3 sh -c '"$@" > /dev/full' sh "$PROGRAM" "$examples/dish.csv" --width 200 --height 200
  expect_text err 'the output is incomplete'
fi

printf 'frame\377' > binary
expect_exit 1 "$PROGRAM" binary --width 200 --height 200
expect_text err "isn't UTF-8"

expect_exit 2 "$PROGRAM" missing --width 200 --height 200
expect_text err 'no such file or folder'

expect_exit 0 "$PROGRAM" --help
expect_text out usage
