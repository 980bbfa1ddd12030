#!/bin/sh
# Tests the output and exit codes of the built program, $PROGRAM. It runs in an empty folder.
set -eu

# Runs a command, saves what it prints in the files out and err, and checks its exit code.
expect_exit() {
  expected_code=$1
  shift
  code=0
  "$@" > out 2> err || code=$?
  if [ "$code" != "$expected_code" ]; then
    echo "$*: expected exit code $expected_code, but got $code: $(cat err)"
    exit 1
  fi
}

expect_text() {
  grep -qF -- "$2" "$1" || { echo "expected '$2' in $1, but got: $(cat "$1")"; exit 1; }
}

example="$(dirname "$0")/../examples/column.json"

expect_exit 0 "$PROGRAM" "$example"
expect_text out 'Recommended: 25 mm bars.'
expect_text out 'bar 8 has less than 40 mm of cover at edge 4'

expect_exit 1 "$PROGRAM" - --size 20 < "$example"
expect_text out FAILS

sed 's/"cover"/"least_steel": 2, "cover"/' "$example" > least.json
expect_exit 1 "$PROGRAM" least.json --size 25
expect_text out '93.3%  too light'
expect_text out 'Recommended: 32 mm bars, up from 25 mm for the least steel.'

expect_exit 2 "$PROGRAM" missing
expect_text err 'no such file or folder'

# A report that couldn't be written mustn't look like a pass.
if [ -w /dev/full ]; then
  expect_exit 3 sh -c '"$0" "$1" > /dev/full' "$PROGRAM" "$example"
  expect_text err 'the output is incomplete'
fi

expect_exit 0 "$PROGRAM" --help
expect_text out usage

expect_exit 0 "$PROGRAM" "$(dirname "$0")/../examples/corner.json"
expect_text out 'Recommended: 19.05 mm bars.'

expect_exit 1 "$PROGRAM" "$(dirname "$0")/../examples/slender.json" --size 25
expect_text out '229.2     -340.0  105.3%  FAILS'
expect_text out 'Recommended: 32 mm bars.'
