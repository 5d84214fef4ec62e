# stripes

Counts the bar patterns that a label printer can reproduce cleanly, finds the shortest length that
holds a range of serial numbers, and converts between numbers and rows of dots. It keeps no table
of patterns, only counts, and serials may be of any size.

A row is written with `1` for a dark dot and `0` for a light one. It's a legal pattern if:
- every bar and space is within the widths given by `--bars` and `--spaces`,
- it has at most `--ink` dark dots, and
- it begins with `--marker`, which appears nowhere else in it.

The marker counts toward the length, the ink and the widths.

## Running it

Build it with `stet build -o tmp/stripes`. Then:

    $ rules="--bars 2-5 --spaces 2-4 --ink 20 --marker 1111100"
    $ tmp/stripes count $rules --up-to 12 | tail -n 3
    10 2
    11 4
    12 6
    $ tmp/stripes shortest $rules --serials 0-9999
    32 11371
    $ tmp/stripes encode $rules --serials 0-9999 0 4711
    11111000011000011000011000011000
    11111000111000111000011000011100
    $ tmp/stripes decode $rules --serials 0-9999 11111000111000111000011000011100
    4711
    $ tmp/stripes decode $rules --serials 0-9999 11111000111000101000011000011100
    stripes: operand 1: dot 15: the bar is thinner than 2 dots
    $ tmp/stripes check $rules 111110011 1111100111111
    legal
    stripes: operand 2: dots 8-13: the bar is wider than 5 dots

`count` and `shortest` print a length and its number of patterns. `check` takes rows of any length.
With no operands, `encode`, `decode` and `check` read a line at a time from standard input. They
stop at the first input that they reject. Dots are counted from 1.

The exit code is 1 for a rejected input or a range that no length can hold. It's 2 for a bad option,
input that can't be read or output that can't be written. Lost output stops the run, and is reported
in place of any rejected input. A closed pipe, as after `| head`, ends it quietly with 141.

Decode with the same rules and range that you encoded with, since changing either can change every
pattern. There's no checksum, so a misread row that's still legal may decode to another serial.

## Time and memory

A million seven-digit serials convert in about a second. What costs more is long patterns:
- The counts that `encode` and `decode` keep grow as the length times the ink times the widths. With
  the widths above, 128-bit serials take about 15 MB, and 1,024-bit ones over 1 GB. With widths of
  8-40, 128-bit ones take 900 MB.
- Little ink and wide spaces make even a small range long. With `--ink 8 --spaces 2-10000` in the
  rules above, 0-9999 needs 5,009 dots and 5 GB. `shortest` needs little memory, so ask it first.
- To find that a range can't fit, the search tries every length that the ink and the spaces allow.
  With those same rules, 0-999999 takes 10 seconds to refuse, and four times that if spaces may be
  twice as wide. A huge budget can be slow too: `--bars 2-3 --spaces 2 --marker 111` never has two
  patterns of one length, which takes a minute to find with an `--ink` of a billion.

## What's proved, and what's only tested

These are proved for any rules and any range. src/legality.stet defines "legal", dictionary order
and the order of faults for them.
- **Serials come back.** The text of every serial in the range becomes the text of a legal pattern,
  so the start marker never appears elsewhere in it. Decoding that gives the same digits, without
  any leading zeros. No other text gets a pattern.
- **Nothing else decodes.** No other row decodes to that serial, and a row that's illegal, unused or
  of the wrong length is rejected. `check` accepts exactly the legal rows.
- **The order is fixed.** Serials take the patterns in dictionary order, with light before dark. The
  range's first serial has the first pattern, and none is skipped.
- **Counts are exact.** `count` prints each length in turn, with its number of legal patterns.
- **The length is the shortest** with enough patterns, both as `shortest` prints it and as `encode`
  and `decode` use it. The search always ends, and gives up only if no length has enough. It has
  then found the most that any length has.
- **The right fault is reported.** It's a real fault, and the one that NOTES.md puts first, even if
  two show at one dot or the length is wrong too. The message names its dots, counted from 1.
- **Options mean what they say.** Widths and a range that are accepted have the values that were
  written. No command runs but the one that was asked for, and it gets the rules, range or length
  that were given. A range is refused only if it's malformed or backward, widths only for that or
  for being 0 or over 2^56, and a marker only if it's malformed or already breaks a rule.
- **No row or serial causes a crash or an endless loop,** and nor does working out the counts for
  `encode` and `decode`.
- **Lost output isn't passed over.** A command only succeeds or rejects an input once the library
  has confirmed that all it printed was written.

The proofs suppose that memory lasts, including the stack for converting huge numbers, and that no
length passes 2^56 dots. They say nothing about time.

These are only tested:
- splitting the command line into options and operands, and reading `--ink` and `--up-to`
- that the command runs at all, and is handed its operands
- splitting the input into lines, printing their answers in order, and stopping at a rejected one
- stopping soon after output is lost
- the rest of each message, including the words for the rule that was broken, and the exit codes

The tests also compare the program with a separate model that tries every short row, for its
verdict, its fault and its serial. They pin the patterns of a million serials too, in case a change
to the definition of "legal" should renumber printed sheets.
