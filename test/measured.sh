#!/bin/sh
# Runs the built program on a concrete curve of 1000 points, such as a testing machine logs.
set -eu

# The owner allows 20 s on four cores. Processor time is limited in place of that, as it doesn't
# depend on what else the machine is doing.
ulimit -t 60

# Writes the first example with measured concrete, whose error is a "ripple" or "noise".
measured() {
  curve=$(awk -v kind="$1" 'BEGIN {
    seed = 1
    for (i = 1; i <= 1000; i++) {
      seed = seed * 16807 % 2147483647
      error = kind == "ripple" ? (i % 2 ? -1 : 1) : 2 * seed / 2147483647 - 1
      x = 1.75 * i / 1000
      printf ", [%.8f, %.3f]", 0.002 * x, 60 * x / (1 + x * x) + 0.05 * error
    }
  }')
  sed "s/\"concrete\": .*/\"concrete\": [[0, 0]$curve],/" "$(dirname "$0")/../examples/column.json"
}

expect_line() {
  grep -qxF -- "$1" out || { echo "expected '$1', but got: $(cat out)"; exit 1; }
}

check() {
  measured "$1" > column.json
  "$PROGRAM" column.json > out
  expect_line 'Recommended: 20 mm bars.'
  if grep -qiE 'no balance|rough' out; then echo "a curve is missing or rough"; exit 1; fi
}

check ripple
expect_line '1  gravity        4200.0    90.0    60.0  59.1%  passes     outside'
expect_line '2  wind north     2400.0   520.0    80.0  80.6%  passes      -26.4°     377.2'
expect_line '3  wind east      1800.0   210.0  -300.0  85.2%  passes       71.4°     261.1'
expect_line '4  uplift         -450.0   120.0     0.0  81.6%  passes        0.0°      40.3'
expect_line '20 mm       2513  1.05%           3   85.2%  passes'
expect_line '     0.0  8139.3     447.0  2986.7       0.0  -1093.3    -447.0  2986.7'
expect_line '   140.4  7058.0     378.5  1567.7    -112.1   -464.4    -348.7  5218.0'

check noise
