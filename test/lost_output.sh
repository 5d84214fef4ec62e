#!/bin/sh
# Tries the built program, $PROGRAM, where its output can't be written.
set -eu

if [ ! -c /dev/full ]; then
  echo "there's no /dev/full" > "$SKIP_FILE"
  exit 0
fi

fail() {
  echo "$1"
  exit 1
}

stripes() {
  timeout 20 "$PROGRAM" --bars 2-5 --spaces 2-4 --marker 1111100 --ink 20 "$@"
}

# on_full_disk COMMAND...
on_full_disk() {
  code=0
  stripes "$@" > /dev/full 2> errors || code=$?
  [ "$code" = 2 ] || fail "$*: expected exit code 2, but got $code"
  echo 'stripes: "standard output": the disk is full' | cmp - errors
}

# To report the rejected line would say that the answers before it were written.
printf '1\n2\n\n' | on_full_disk encode --serials 0-9

# It stops, and doesn't go on working out answers that are lost.
yes 1 | on_full_disk encode --serials 0-9
