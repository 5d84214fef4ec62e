#!/bin/sh
# Tries the built program, $PROGRAM, where a huge width stands for "no limit" on spaces. Each run
# has 10 seconds, and needs about a second at most.
set -eu
export LC_ALL=C

fail() {
  echo "$1"
  exit 1
}

# gives EXIT_CODE LAST_LINE COMMAND...
gives() {
  expected="$1 $2"
  shift 2
  code=0
  timeout 10 "$PROGRAM" --bars 2-5 --marker 1111100 "$@" > output 2>&1 || code=$?
  [ "$code" != 124 ] || fail "$*: no answer in 10 seconds"
  [ "$code $(tail -n 1 output)" = "$expected" ] || fail "$*: gave $code $(tail -n 1 output)"
}

# row WIDTH...
# Prints the row whose bars and spaces have these widths, in turn.
row() {
  dot=1
  for width in "$@"; do
    head -c "$width" /dev/zero | tr '\0' "$dot"
    dot=$((1 - dot))
  done
}

too_few="stripes: too few patterns: the range needs 1000000, and no length up to"

rules="--spaces 2-1000000 --ink 9 --checksum 97"
gives 1 "$too_few 10000 has over 514436" shortest $rules --serials 0-999999
gives 0 "4415 100027" shortest $rules --serials 0-99999
gives 0 "4415 100027" count $rules --up-to 4415

rules="--spaces 2-1000000 --ink 12 --checksum 1000"
gives 1 "$too_few 832 has over 459476" shortest $rules --serials 0-999999 --max-length 832
gives 0 "832 459476" count $rules --up-to 832

sheet="--spaces 2-1000000 --ink 12 --checksum 97 --serials 0-999999 --max-length 832"
gives 0 "$(row 5 526 2 2 3 3)" encode $sheet 0
gives 0 "$(row 5 440 3 62 2 27 2)" encode $sheet 4711
gives 0 "$(row 5 2 2 3 2 436 2 89)" encode $sheet 999999
gives 0 0 decode $sheet --repair --either-way "$(row 5 526 2 2 3 3)"
gives 0 "4711 repaired dot 300" decode $sheet --repair --either-way "$(row 5 294 1 145 3 62 2 27 2)"
gives 0 "999999 reversed" decode $sheet --repair --either-way "$(row 5 2 2 3 2 436 2 89 | rev)"

sheet="--spaces 2-1000000 --ink 8 --serials 0-9999"
gives 0 "$(row 5 2646 3 2355)" encode $sheet 4711
gives 0 4711 decode $sheet "$(row 5 2646 3 2355)"

# Any limit that no row up to the maximum could break is as quick. After the marker's bar, a space
# has room for 827 dots.
rules="--spaces 2-827 --ink 12 --checksum 1000"
gives 1 "$too_few 832 has over 459476" shortest $rules --serials 0-999999 --max-length 832
gives 0 "832 459476" count $rules --up-to 832

# Time grows about in step with the length, so every command is quick with 150,008 dots too. These
# rows are too long to be operands.
rules="--spaces 2-1000000 --ink 7 --checksum 4"
sheet="$rules --serials 0-49999 --max-length 1000000"
gives 0 "150008 50000" count $rules --up-to 150008
gives 0 "150008 50000" shortest $sheet
gives 0 "$(row 5 150001 2)" encode $sheet 0
row 5 150001 2 | gives 0 legal check $rules
row 5 150001 2 | gives 0 0 decode $sheet
row 2 150001 5 | gives 0 "0 reversed" decode $sheet --either-way
row 5 150001 1 1 | gives 0 "0 repaired dot 150008" decode $sheet --repair
row 5 100000 1 50000 2 | gives 0 "0 repaired dot 100006" decode $sheet --repair --either-way
row 5 150003 | gives 1 "stripes: line 1: dots 1-150008: the checksum is 1, and should be 0" \
  decode $sheet --repair --either-way
