#!/bin/sh
# Tries the built program, $PROGRAM, on every misread dot of 10,000 serials, and judges its rows
# with ordinary text tools.
. "$(dirname "$0")/helpers.sh"

options="--bars 2-5 --spaces 2-4 --ink 28 --marker 1111100 --checksum 97 --serials 0-9999"

seq 0 9999 > serials
"$PROGRAM" encode $options < serials > rows
"$PROGRAM" decode $options --repair < rows | cmp - serials
sort -cu rows

awk '{
  total = 0
  for (at = 1; at <= length($0); at++) total += substr($0, at, 1) * ((at - 1) % 96 + 1)
  if (total % 97 != 0) exit 1
}' rows || fail "a wrong checksum"

# 97 is over twice the 44 dots, so every flipped dot has to be repaired.
awk '{
  for (at = 1; at <= length($0); at++) {
    print substr($0, 1, at - 1) (1 - substr($0, at, 1)) substr($0, at + 1) > "misread"
    print NR - 1, "repaired dot", at > "expected"
  }
}' rows
"$PROGRAM" decode $options --repair < misread | cmp - expected

# 10,000 repairs may take a few seconds at most. They take about a tenth of one.
awk 'NR % 43 == 0' misread | head -n 10000 > sample
within 5 decode $options --repair < sample > repaired || fail "slow or failed repairs"
awk 'NR % 43 == 0' expected | head -n 10000 | cmp - repaired
