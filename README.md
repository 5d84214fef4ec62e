# stripes

Counts the bar patterns that a label printer can reproduce cleanly, finds the shortest length that
holds a range of serial numbers, and converts between numbers and rows of dots. It keeps no table
of patterns, only counts, and serials may be of any size.

A row is written with `1` for a dark dot and `0` for a light one. It's a legal pattern if:
- every bar and space is within the widths given by `--bars` and `--spaces`,
- it has at most `--ink` dark dots, and
- it begins with `--marker`, which appears nowhere else in it.

The marker counts toward the length, the ink and the widths.

## Running it

Build it with `stet build -o tmp/stripes`. Then:

    $ rules="--bars 2-5 --spaces 2-4 --ink 20 --marker 1111100"
    $ tmp/stripes count $rules --up-to 12 | tail -n 3
    10 2
    11 4
    12 6
    $ tmp/stripes shortest $rules --serials 0-9999
    32 11371
    $ tmp/stripes encode $rules --serials 0-9999 0 4711
    11111000011000011000011000011000
    11111000111000111000011000011100
    $ tmp/stripes decode $rules --serials 0-9999 11111000111000111000011000011100
    4711
    $ tmp/stripes decode $rules --serials 0-9999 11111000111000101000011000011100
    stripes: operand 1: dot 15: the bar is thinner than 2 dots
    $ tmp/stripes check $rules 111110011 1111100111111
    legal
    stripes: operand 2: dots 8-13: the bar is wider than 5 dots

`count` and `shortest` print a length and its number of patterns. `check` takes rows of any length.
With no operands, `encode`, `decode` and `check` read a line at a time from standard input. They
stop at the first input that they reject. Dots are counted from 1.

`shortest`, `encode` and `decode` take `--max-length N`, the most dots in a pattern, marker
included. Give the width of the print head, from 1 to 1000000. Without it, N is 10000, so a range
that needs over 10,000 dots has to ask for them, even to decode sheets that are already printed. If
the range fits, N changes neither the length nor any pattern. If not, it's refused before any input
is read:

    $ tmp/stripes shortest $rules --serials 0-9999 --max-length 31
    stripes: too few patterns: the range needs 10000, and no length up to 31 has over 7971

The exit code is 1 for a rejected input or a range that doesn't fit. It's 2 for a bad option,
input that can't be read or output that can't be written. Lost output stops the run, and is reported
in place of any rejected input. A closed pipe, as after `| head`, ends it quietly with 141.

Decode with the same rules and range that you encoded with, since changing either can change every
pattern. There's no checksum, so a misread row that's still legal may decode to another serial.
Whatever scans a sheet has to read each row from left to right, and leave out the paper around it:
- **A reversed row may decode to another serial.** Of the 10,000 patterns above, 510 do. Serial 16
  reads backward as 4279.
- **A row's last bar and the paper after it may look like the marker.** Of those patterns, 573 end
  in `11111`.

## Time and memory

A million seven-digit serials convert in about a second. What costs more is long patterns:
- The counts that `encode` and `decode` keep grow as the length times the ink times the widths. With
  the widths above, 128-bit serials take about 15 MB, and 1,024-bit ones over 1 GB. With widths of
  8-40, 128-bit ones take 900 MB.
- Little ink and wide spaces make even a small range long. With `--ink 8 --spaces 2-10000` in the
  rules above, 0-9999 needs 5,009 dots and 5 GB. `shortest` needs little memory, so ask it first.
- Refusing a range takes about as long as `count --up-to N` for a maximum length of N, or less, and
  about as little memory, in `encode` and `decode` too. With those same rules, 0-999999 takes about
  6 seconds and under 15 MB to refuse. With `--ink 7 --spaces 2-1000000` it takes 2 or 3 seconds.
- That time can grow with the square of N, or faster, so give the real width of the head. The last
  refusal takes 9 seconds with `--max-length 20000` and 36 with 40000, so a million would take
  hours. Rules that leave little choice stay quick: `--bars 2 --spaces 2-3 --marker 11000` with an
  `--ink` of a billion refuses 0-9 in under 0.1 seconds, even at a million dots.

## What's proved, and what's only tested

These are proved for any rules and any range. src/legality.stet defines "legal", dictionary order
and the order of faults for them.
- **Serials come back.** The text of every serial in the range becomes the text of a legal pattern,
  so the start marker never appears elsewhere in it. Decoding that gives the same digits, without
  any leading zeros. No other text gets a pattern.
- **Nothing else decodes.** No other row decodes to that serial, and a row that's illegal, unused or
  of the wrong length is rejected. `check` accepts exactly the legal rows.
- **The order is fixed.** Serials take the patterns in dictionary order, with light before dark. The
  range's first serial has the first pattern, and none is skipped.
- **Counts are exact.** `count` prints each length in turn, with its number of legal patterns.
- **The length is the shortest** with enough patterns, both as `shortest` prints it and as `encode`
  and `decode` use it.
- **The search stops at the maximum length.** No length over it is counted or chosen. The search
  gives up only if no length up to the maximum has enough, and has then found the most that any of
  those has. The counts that `encode` and `decode` keep aren't built for a range that's refused.
- **The maximum changes no pattern.** For a range that fits, the rules and the range alone settle
  the length and each serial's pattern.
- **The right fault is reported.** It's a real fault, and the one that NOTES.md puts first, even if
  two show at one dot or the length is wrong too. The message names its dots, counted from 1.
- **Options mean what they say.** Widths and a range that are accepted have the values that were
  written. No command runs but the one that was asked for, and it gets the rules, range and lengths
  that were given. A range is a bad option only if it's malformed or backward, widths only for that
  or for being 0 or over 2^56, and a marker only if it's malformed or already breaks a rule.
- **No row or serial causes a crash or an endless loop,** and nor does working out the counts for
  `encode` and `decode`.
- **Lost output isn't passed over.** A command only succeeds or rejects an input once the library
  has confirmed that all it printed was written.

The proofs suppose that memory lasts, including the stack for converting huge numbers. They say
nothing about time.

These are only tested:
- splitting the command line into options and operands, and reading `--ink`, `--up-to` and
  `--max-length`, with its default
- that a range that doesn't fit is refused promptly, with nothing read or printed
- that the command runs at all, and is handed its operands
- splitting the input into lines, printing their answers in order, and stopping at a rejected one
- stopping soon after output is lost
- the rest of each message, including the words for the rule that was broken and the numbers in
  "too few patterns", and the exit codes

The tests also compare the program with a separate model that tries every short row, for its
verdict, its fault and its serial. They pin the patterns of a million serials too, in case a change
to the definition of "legal" should renumber printed sheets.
