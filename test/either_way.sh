#!/bin/sh
# Tries the built program, $PROGRAM, on 10,000 sheets that were fed upside down, and works out what
# it should answer from a table of their patterns.
. "$(dirname "$0")/helpers.sh"

# check_sheets INK M MISTAKEN WITHHELD
# M is empty for no checksum. The last two count the backward rows that are another serial's
# pattern, and those that the checksum has to catch. README.md's table is taken from them.
check_sheets() {
  options="--bars 2-5 --spaces 2-4 --ink $1 --marker 1111100 --serials 0-9999 ${2:+--checksum $2}"
  seq 0 9999 | "$PROGRAM" encode $options > rows

  : > withheld
  awk -v modulus="$2" '
    function is_one_dot_off(row,  at) {
      for (at = 1; at <= length(row); at++) {
        if ((substr(row, 1, at - 1) (1 - substr(row, at, 1)) substr(row, at + 1)) in serial) return 1
      }
      return 0
    }

    NR == FNR { serial[$0] = NR - 1; next }

    {
      row = ""
      for (dot = length($0); dot >= 1; dot--) row = row substr($0, dot, 1)
      if (modulus && is_one_dot_off(row)) { print row > "withheld"; withheld++; next }
      print row > "backward"
      print (row in serial ? serial[row] : serial[$0] " reversed") > "expected"
      if (row in serial && serial[row] != serial[$0]) mistaken++
    }

    END { print mistaken + 0, withheld + 0 }
  ' rows rows > counts
  [ "$(cat counts)" = "$3 $4" ] || fail "expected $3 $4 with $options, but got $(cat counts)"

  # This takes about a tenth of a second.
  within 10 decode $options --either-way < backward > answers
  cmp answers expected

  [ -n "$2" ] || return 0
  "$PROGRAM" decode $options --either-way --repair < backward > answers
  cmp answers expected

  # A rejected row ends the run, so each needs its own, and only some are tried.
  for row in $(awk 'NR % 10 == 0' withheld); do
    for repair in "" --repair; do
      plain=$("$PROGRAM" decode $options $repair "$row" 2>&1 || echo "exit $?")
      either=$("$PROGRAM" decode $options $repair --either-way "$row" 2>&1 || echo "exit $?")
      [ "$either" = "$plain" ] || fail "$row gave $either, and not $plain"
    done
  done
}

check_sheets 20 "" 510 0
check_sheets 28 "" 536 0
check_sheets 28 2 526 0
check_sheets 28 7 24 484
check_sheets 28 31 130 141
check_sheets 28 90 480 0
check_sheets 28 97 0 0
check_sheets 28 101 0 30
check_sheets 28 500 0 0
check_sheets 35 1000 0 0
