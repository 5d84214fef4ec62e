# stripes

Counts the bar patterns that a label printer can reproduce cleanly, finds the shortest length that
holds a range of serial numbers, and converts between numbers and rows of dots. It keeps no table
of patterns, only counts, and serials may be of any size.

A row is written with `1` for a dark dot and `0` for a light one. It's a legal pattern if:
- every bar and space is within the widths given by `--bars` and `--spaces`,
- it has at most `--ink` dark dots, and
- it begins with `--marker`, which appears nowhere else in it.

The marker counts toward the length, the ink and the widths.

## Running it

Build it with `stet build -o tmp/stripes`. Then:

    $ rules="--bars 2-5 --spaces 2-4 --ink 20 --marker 1111100"
    $ tmp/stripes count $rules --up-to 12 | tail -n 3
    10 2
    11 4
    12 6
    $ tmp/stripes shortest $rules --serials 0-9999
    32 11371
    $ tmp/stripes encode $rules --serials 0-9999 0 4711
    11111000011000011000011000011000
    11111000111000111000011000011100
    $ tmp/stripes decode $rules --serials 0-9999 11111000111000111000011000011100
    4711
    $ tmp/stripes decode $rules --serials 0-9999 11111000111000101000011000011100
    stripes: operand 1: dot 15: the bar is thinner than 2 dots
    $ tmp/stripes check $rules 111110011 1111100111111
    legal
    stripes: operand 2: dots 8-13: the bar is wider than 5 dots

`count` and `shortest` print a length and its number of patterns. `check` takes rows of any length.
With no operands, `encode`, `decode` and `check` read a line at a time from standard input. They
stop at the first input that they reject. Dots are counted from 1.

The exit code is 1 for a rejected input or a range that no length can hold, and 2 for a bad option.

Decode with the same rules and range that you encoded with, since changing either can change every
pattern. There's no checksum, so a misread row that's still legal may decode to another serial.

A million seven-digit serials convert in about a second. The counts that `encode` and `decode` keep
grow with the length, the ink and the widths. With the widths above, 128-bit serials take about
15 MB, and 1,024-bit ones over 1 GB.

## What's proved, and what's only tested

These are proved for any rules and any range, as long as memory lasts. src/legality.stet defines
"legal" for them.
- Every serial in the range becomes a legal pattern, which decodes to the same number. So the start
  marker never appears elsewhere in a pattern. A serial outside the range gets no pattern.
- No other row decodes to that serial, and a row that's illegal or unused is rejected.
- The count at each length is exactly the number of legal patterns.
- The chosen length is the shortest with enough patterns. The search always ends, and gives up only
  if no length has enough.
- When a row is rejected for breaking a rule, the dots that are named do break it, and no rule is
  broken before the last of them. The position is right too for a row that's too short or too long,
  has a character that isn't a dot, or is past the last serial's pattern.

The command line around that is only tested: reading options, serials and lines, the wording of
messages and their counting from 1, printing, and exit codes. So is the choice of which fault to
report for a row that has the wrong length and also breaks a rule. The tests also compare the
program with a model that tries every short row.
