#!/bin/sh
# Tries the built program, $PROGRAM, on ranges that don't fit, where a huge number stands for "no
# limit". Each refusal takes a few seconds at most, and the timeout leaves room for a slow machine.
. "$(dirname "$0")/helpers.sh"

# refuses NEEDED MAX_LENGTH MOST ARGUMENT...
refuses() {
  too_few="too few patterns: the range needs $1, and no length up to $2 has over $3"
  shift 3
  echo 0 | expect_rejection "$too_few" within 30 "$@"
}

for command in shortest encode decode; do
  refuses 10 10000 1 \
    "$command" --bars 2 --spaces 2-3 --ink 1000000000 --marker 11000 --serials 0-9
done

refuses 1000000 10000 9992 \
  shortest --bars 2-5 --spaces 2-1000000 --ink 7 --marker 1111100 --serials 0-999999

# The largest maximum.
refuses 10 1000000 1 \
  encode --bars 2 --spaces 2-3 --ink 1000000000 --marker 11000 --serials 0-9 --max-length 1000000

# A range that needs more than the usual 10,000 dots isn't refused if it asks for them.
expect_answer "10008 10000" "$PROGRAM" shortest \
  --bars 2-5 --spaces 2-1000000 --ink 7 --marker 1111100 --serials 0-9999 --max-length 10008

# A refusal leaves all of the input for the next reader.
echo 11111000111000111000011000011100 > input
for command in encode decode; do
  {
    "$PROGRAM" "$command" --bars 2-5 --spaces 2-4 --ink 20 --marker 1111100 --serials 0-9999 \
      --max-length 31 2> errors || cat
  } < input | cmp - input
done
