#!/bin/sh
# Has the built program, $PROGRAM, encode and decode a million serials and some huge ones, and
# judges its rows with ordinary text tools.
. "$(dirname "$0")/helpers.sh"

# stripes INK COMMAND...
stripes() {
  ink=$1
  shift
  "$PROGRAM" --bars 2-5 --spaces 2-4 --marker 1111100 --ink "$ink" "$@"
}

# Encodes the file `serials`, and checks the rows, their length and the way back.
check_serials() {
  ink=$1
  range=$2
  stripes "$ink" encode --serials "$range" < serials > rows
  stripes "$ink" decode --serials "$range" < rows > decoded
  cmp serials decoded
  sort -cu rows

  stripes "$ink" shortest --serials "$range" > shortest
  read -r length _ < shortest
  if grep -Evq "^1111100.{$((length - 7))}\$" rows; then fail "a wrong start or length"; fi
  if grep -q '.1111100' rows; then fail "a second marker"; fi
  if grep -Eq '111111|00000' rows; then fail "a wide bar or space"; fi
  if grep -Eq '01(0|$)|10(1|$)' rows; then fail "a thin bar or space"; fi
  if tr -d 0 < rows | grep -Eq "1{$((ink + 1))}"; then fail "too much ink"; fi
}

seq 1000000 1999999 > serials
check_serials 26 1000000-1999999

# These are the rows that the first version gave. Sheets that are already printed depend on them.
[ "$(cksum < rows)" = "3164552541 45000000" ] || fail "the serials' patterns have changed"

# The shortest length is the first in the list of counts that has enough.
stripes 26 count --up-to 100 > counts
awk '$2 >= 1000000 { print; exit }' counts | cmp - shortest

# Serials of 150 digits, or about 500 bits.
nines=$(printf '%0150d' 0 | tr 0 9)
printf '%s\n' 0 1 18446744073709551615 18446744073709551616 "${nines%9}8" "$nines" > serials
check_serials 450 "0-$nines"
