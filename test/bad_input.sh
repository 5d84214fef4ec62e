#!/bin/sh
# Tries the built program, $PROGRAM, on a row that's far too long, and on input that can't be read.
. "$(dirname "$0")/helpers.sh"

stripes() {
  within 30 --bars 2-5 --spaces 2-4 --marker 1111100 "$@"
}

# rejects_huge_row OPTION...
# A row of ten million dots is rejected where it first goes wrong, without trying each of them.
rejects_huge_row() {
  head -c 10000000 /dev/zero | tr '\0' 1 \
    | expect_rejection "line 1: dot 6: expected the start marker 1111100" stripes decode "$@"
}

rejects_huge_row --ink 26 --serials 0-999
rejects_huge_row --ink 28 --serials 0-9999 --checksum 97 --repair
rejects_huge_row --ink 28 --serials 0-9999 --checksum 97 --either-way
rejects_huge_row --ink 35 --serials 0-9999 --checksum 1000 --either-way --repair

# Input that can't be read doesn't pass for an empty list of rows.
expect_exit 2 "\"standard input\": it's a folder" stripes check --ink 26 < .
