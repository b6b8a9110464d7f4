#!/bin/sh
# Tests the output and exit codes of the built program, $PROGRAM. It runs in an empty folder.
set -eu

# Runs a command, saves what it prints in the files out and err, and checks its exit code.
expect_exit() {
  expected_code=$1
  shift
  code=0
  "$@" > out 2> err || code=$?
  if [ "$code" != "$expected_code" ]; then
    echo "$*: expected exit code $expected_code, but got $code: $(cat err)"
    exit 1
  fi
}

expect_text() {
  grep -qF -- "$2" "$1" || { echo "expected '$2' in $1, but got: $(cat "$1")"; exit 1; }
}

examples=$(dirname "$0")/../examples
cp "$examples/income-tax.rules" .
expect_exit 0 "$PROGRAM" income-tax.rules
diff "$examples/income-tax.txt" out
expect_exit 0 "$PROGRAM" --public income-tax.rules
diff "$examples/income-tax.html" out

cases=$(dirname "$0")/cases
mkdir 2027
cp "$cases/word-processor.rules" 2027/fee.rules
expect_exit 0 "$PROGRAM" 2027/fee.rules
diff "$cases/word-processor.txt" out

echo 'household "A" tax = income * income' > curve.rules
expect_exit 1 "$PROGRAM" curve.rules
expect_text err 'so it has no table'
test ! -s out

expect_exit 2 "$PROGRAM" missing
expect_text err 'no such file or folder'

expect_exit 0 "$PROGRAM" --help
expect_text out usage

if [ -w /dev/full ]; then
  code=0
  "$PROGRAM" income-tax.rules > /dev/full 2> err || code=$?
  test "$code" = 3
  expect_text err 'the leaflet is incomplete'
fi
