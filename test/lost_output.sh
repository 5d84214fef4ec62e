#!/bin/sh
# Tries the built program, $PROGRAM, where its output can't be written.
. "$(dirname "$0")/helpers.sh"

if [ ! -c /dev/full ]; then
  echo "there's no /dev/full" > "$SKIP_FILE"
  exit 0
fi

stripes() {
  within 20 --bars 2-5 --spaces 2-4 --marker 1111100 --ink 20 "$@"
}

# on_full_disk COMMAND...
on_full_disk() {
  expect_exit 2 '"standard output": the disk is full' stripes "$@" > /dev/full
}

# on_closed_pipe COMMAND...
on_closed_pipe() {
  # A pipeline only has its last command's exit code, so a file says whether the check passed.
  rm -f passed
  { expect_exit 141 "" stripes "$@" && touch passed; } | head -n 1 > /dev/null
  [ -e passed ] || fail "$*: a closed pipe didn't end it quietly"
}

# try_answers INPUT COMMAND...
try_answers() {
  input=$1
  shift
  on_full_disk "$@" "$input"
  echo "$input" | on_full_disk "$@"

  # To report the rejected input would say that the answers before it were written.
  on_full_disk "$@" "$input" x
  printf '%s\n' "$input" "$input" '' | on_full_disk "$@"

  # It stops, and doesn't go on working out answers that are lost.
  yes "$input" | on_full_disk "$@"
  yes "$input" | on_closed_pipe "$@"
}

try_answers 1111100 check
try_answers 1 encode --serials 0-9
try_answers 11111000011100 decode --serials 0-9

on_full_disk shortest --serials 0-9
on_full_disk count --up-to 1
on_full_disk count --up-to 1000000000000
on_closed_pipe count --up-to 1000000000000

for command in "" check count shortest encode decode; do
  on_full_disk $command --help
  on_full_disk $command -h
  on_full_disk help $command
done
