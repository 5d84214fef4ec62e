#!/bin/sh
# Tries the built program, $PROGRAM, where a huge width stands for "no limit" on spaces. Each run
# has 10 seconds, and needs about a second at most.
. "$(dirname "$0")/helpers.sh"

stripes() {
  within 10 --bars 2-5 --marker 1111100 "$@"
}

# expect_count LENGTH COUNT OPTION...
# Counting up to this length ends with this count.
expect_count() {
  length=$1
  count=$2
  shift 2
  expect_exit 0 "" stripes count "$@" --up-to "$length" > counts
  expect_answer "$length $count" tail -n 1 counts
}

# row WIDTH...
# Prints the row whose bars and spaces have these widths, in turn.
row() {
  dot=1
  for width in "$@"; do
    head -c "$width" /dev/zero | tr '\0' "$dot"
    dot=$((1 - dot))
  done
}

too_few="too few patterns: the range needs 1000000, and no length up to"

rules="--spaces 2-1000000 --ink 9 --checksum 97"
expect_rejection "$too_few 10000 has over 514436" stripes shortest $rules --serials 0-999999
expect_answer "4415 100027" stripes shortest $rules --serials 0-99999
expect_count 4415 100027 $rules

rules="--spaces 2-1000000 --ink 12 --checksum 1000"
expect_rejection "$too_few 832 has over 459476" \
  stripes shortest $rules --serials 0-999999 --max-length 832
expect_count 832 459476 $rules

sheet="--spaces 2-1000000 --ink 12 --checksum 97 --serials 0-999999 --max-length 832"
expect_answer "$(row 5 526 2 2 3 3)" stripes encode $sheet 0
expect_answer "$(row 5 440 3 62 2 27 2)" stripes encode $sheet 4711
expect_answer "$(row 5 2 2 3 2 436 2 89)" stripes encode $sheet 999999
expect_answer 0 stripes decode $sheet --repair --either-way "$(row 5 526 2 2 3 3)"
expect_answer "4711 repaired dot 300" \
  stripes decode $sheet --repair --either-way "$(row 5 294 1 145 3 62 2 27 2)"
expect_answer "999999 reversed" \
  stripes decode $sheet --repair --either-way "$(row 5 2 2 3 2 436 2 89 | rev)"

sheet="--spaces 2-1000000 --ink 8 --serials 0-9999"
expect_answer "$(row 5 2646 3 2355)" stripes encode $sheet 4711
expect_answer 4711 stripes decode $sheet "$(row 5 2646 3 2355)"

# Any limit that no row up to the maximum could break is as quick. After the marker's bar, a space
# has room for 827 dots.
rules="--spaces 2-827 --ink 12 --checksum 1000"
expect_rejection "$too_few 832 has over 459476" \
  stripes shortest $rules --serials 0-999999 --max-length 832
expect_count 832 459476 $rules

# Time grows about in step with the length, so every command is quick with 150,008 dots too. These
# rows are too long to be operands.
rules="--spaces 2-1000000 --ink 7 --checksum 4"
sheet="$rules --serials 0-49999 --max-length 1000000"
expect_count 150008 50000 $rules
expect_answer "150008 50000" stripes shortest $sheet
expect_answer "$(row 5 150001 2)" stripes encode $sheet 0
row 5 150001 2 | expect_answer legal stripes check $rules
row 5 150001 2 | expect_answer 0 stripes decode $sheet
row 2 150001 5 | expect_answer "0 reversed" stripes decode $sheet --either-way
row 5 150001 1 1 | expect_answer "0 repaired dot 150008" stripes decode $sheet --repair
row 5 100000 1 50000 2 | expect_answer "0 repaired dot 100006" \
  stripes decode $sheet --repair --either-way
row 5 150003 | expect_rejection "line 1: dots 1-150008: the checksum is 1, and should be 0" \
  stripes decode $sheet --repair --either-way
