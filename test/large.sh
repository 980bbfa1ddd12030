#!/bin/sh
# Runs the built program on a large pier, and on a long list of load cases.
set -eu

# Writes a round column, given its corners, bars, points per curve, load cases and last stress, and
# perhaps its length.
column() {
  awk -v corners="$1" -v bars="$2" -v knots="$3" -v cases="$4" -v last="$5" -v span="${6:-}" '
    function ring(count, radius,    i, angle) {
      for (i = 0; i < count; i++) {
        angle = 6.283185307 * i / count
        printf "%s[%.6f, %.6f]", i ? ", " : "", radius * cos(angle), radius * sin(angle)
      }
    }
    BEGIN {
      printf "{\"cover\": 50, \"bar_sizes\": [40, 32, 25], \"outline\": ["; ring(corners, 1500)
      printf "], \"bars\": ["; ring(bars, 1400)
      printf "], \"steel\": [[0, 0], [0.0025, 500], [0.05, 500]], \"concrete\": [[0, 0]"
      for (i = 1; i <= knots; i++)
        printf ", [%.8f, %.6f]", 0.002 * i / knots, 30 * (1 - (1 - i / knots) ^ 2)
      printf ", [0.0035, %d]], ", last
      if (span) {
        printf "\"member\": {\"lengths\": [%d, %d], \"eccentricities\": [100, 100], ", span, span
        printf "\"concrete_modulus\": 9000, \"steel_modulus\": 200000}, "
      }
      printf "\"loads\": ["
      # The last case is a pull that needs 32 mm bars, and the others are lighter.
      for (i = 1; i < cases; i++)
        printf "{\"name\": \"c%d\", \"thrust\": %d, \"mx\": %f, \"my\": %f}, ",
          i, i * 7919 % 100000, bars * 200 * cos(i), bars * 200 * sin(i)
      printf "{\"name\": \"c%d\", \"thrust\": %d}]}\n", cases, -bars * 400
    }'
}

check() {
  column "$@" > column.json
  "$PROGRAM" column.json > out
  grep -qxF 'Recommended: 32 mm bars.' out
  if grep -qiF 'no balance' out; then echo "a case or a curve found no balance"; exit 1; fi

  # Every case is listed once, in order.
  awk -v cases="$4" '$2 ~ /^c[0-9]+$/ { if ($1 != ++seen || $2 != "c" seen) wrong = 1 }
    END { exit wrong || seen != cases }' out
}

check 360 200 100 100 30
check 12 12 4 5000 30

# This concrete weakens, so each load is followed over its peak.
check 360 200 100 100 24

# As a member, a case gets up to six checks.
check 12 12 4 1000 30 15000
grep -qF 'min +M' out
