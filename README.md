# stripes

Counts the bar patterns that a label printer can reproduce cleanly, finds the shortest length that
holds a range of serial numbers, and converts between numbers and rows of dots. It keeps no table
of patterns, only counts, and serials may be of any size.

A row is written with `1` for a dark dot and `0` for a light one. It's a legal pattern if:
- every bar and space is within the widths given by `--bars` and `--spaces`,
- it has at most `--ink` dark dots,
- it begins with `--marker`, which appears nowhere else in it, and
- its checksum is 0, if `--checksum` is given.

The marker counts toward the length, the ink, the widths and the checksum.

## Running it

Build it with `stet build -o tmp/stripes`. Then:

    $ rules="--bars 2-5 --spaces 2-4 --ink 20 --marker 1111100"
    $ tmp/stripes count $rules --up-to 12 | tail -n 3
    10 2
    11 4
    12 6
    $ tmp/stripes shortest $rules --serials 0-9999
    32 11371
    $ tmp/stripes encode $rules --serials 0-9999 0 4711
    11111000011000011000011000011000
    11111000111000111000011000011100
    $ tmp/stripes decode $rules --serials 0-9999 11111000111000111000011000011100
    4711
    $ tmp/stripes decode $rules --serials 0-9999 11111000111000101000011000011100
    stripes: operand 1: dot 15: the bar is thinner than 2 dots
    $ tmp/stripes check $rules 111110011 1111100111111
    legal
    stripes: operand 2: dots 8-13: the bar is wider than 5 dots

`count` and `shortest` print a length and its number of patterns. `check` takes rows of any length.
With no operands, `encode`, `decode` and `check` read a line at a time from standard input. They
stop at the first input that they reject. Dots are counted from 1.

`shortest`, `encode` and `decode` take `--max-length N`, the most dots in a pattern, marker
included. Give the width of the print head, from 1 to 1000000. Without it, N is 10000, so a range
that needs over 10,000 dots has to ask for them, even to decode sheets that are already printed. If
the range fits, N changes neither the length nor any pattern. If not, it's refused before any input
is read:

    $ tmp/stripes shortest $rules --serials 0-9999 --max-length 31
    stripes: too few patterns: the range needs 10000, and no length up to 31 has over 7971

The exit code is 1 for a rejected input or a range that doesn't fit. It's 2 for a bad option,
input that can't be read or output that can't be written. Lost output stops the run, and is reported
in place of any rejected input. A closed pipe, as after `| head`, ends it quietly with 141.

Decode with the same rules and range that you encoded with, since changing either can change every
pattern. Without `--checksum`, a misread row that's still legal may decode to another serial.
Whatever scans a sheet should read each row from left to right, and leave out the paper around it:
- **A reversed row may decode to another serial,** even with `--either-way`. See
  [Sheets that were fed upside down](#sheets-that-were-fed-upside-down).
- **A row's last bar and the paper after it may look like the marker.** Of those patterns, 573 end
  in `11111`.

### Leaving room for more serials

**Choose a range with room to grow before you print any sheets.** A range's end can safely grow only
until the range holds the count that `shortest` prints. Its start has to stay. With `--spaces 2-4
--ink 28 --checksum 97` and the bars and marker above, `shortest` prints `44 10752` for 0-9999, so
that range can grow up to 0-10751 and keep every pattern.

**Past that, old sheets read as other serials, and the checksum doesn't catch it.** For 0-14999 the
length goes from 44 to 45, so a scanner reads one dot of paper after an old sheet, and a light dot
adds nothing to the checksum. Sheet 4711 is then `111110001110011001110011001110011000110011000`,
and gives `7020`. Of the 10,000 old sheets, 3,716 give another serial. A row can't tell which range
printed it.

## Catching and repairing a misread dot

Every command takes `--checksum M`, for an M from 2 to 1000. From the row's first dot, the dots
weigh 1, 2 and so on up to M-1, and then from 1 again. The checksum is the total weight of the dark
dots, modulo M. No dots are set aside for it: only the rows whose checksum is 0 are counted and
used. It's a rule like the others, so decode a sheet with the M that it was printed with, or with
none if it had none.

With any M, one misread dot is always caught, if the sheet is the right way up. `decode --repair`,
which needs `--checksum`, also mends the row if it's one dot away from the pattern of exactly one
serial in the range. That counts as success. Any other row gets the same answer or rejection as
without `--repair`.

    $ sheet="--bars 2-5 --spaces 2-4 --ink 28 --marker 1111100 --checksum 97 --serials 0-9999"
    $ tmp/stripes shortest $sheet
    44 10752
    $ tmp/stripes encode $sheet 4711
    11111000111001100111001100111001100011001100
    $ tmp/stripes decode $sheet 11111000111001100011001100111001100011001100
    stripes: operand 1: dots 1-44: the checksum is 79, and should be 0
    $ tmp/stripes decode $sheet --repair 11111000111001100011001100111001100011001100
    4711 repaired dot 18

**A row with two or more misread dots may still decode, or be repaired, to another serial.**
`--repair` adds to that risk, so where a wrong serial costs more than a rescan, leave it off.

**Leave it off too if the scanner may lose or double a dot.** With `$sheet`,
`11111000011000110000110000111001100001110000` is serial 1 with dot 12 lost, and `--repair` gives
`1590 repaired dot 12`. Of the rows with one dot lost or doubled, read to 44 dots, 3.4% are repaired
to another serial. Without `--repair`, none gives one.

### Choosing M

- **To catch one misread dot,** any M will do, and 2 costs least. A larger M catches more of the
  rows that have several.
- **To catch a bar that's one dot out of place, don't take 2.** With `$sheet` but an M of 2, 38% of
  such rows give another serial, against 39% with no checksum (and `--ink 20`). None does with 7, 31
  or 97.
- **To repair every single dot,** take an M that's just over twice the length. The length depends on
  M, so run `shortest`, and raise M until it's over twice the length that's printed. With a smaller
  M, some rows may be one dot from several serials, and are then rejected. At 500 dots or more, no M
  is large enough to rule that out.
- **Go no higher than you need.** The dark dots have to weigh at least M in all, so an M that's far
  over twice the length needs more dots and ink. With `--ink 28`, 1000 leaves no patterns at all.

This is what 0-9999 needs with the widths and the marker above. The least ink is the smallest budget
that holds the range at any length. The other columns are for `--ink 28`, or 35 in the last row. The
last two columns were measured on a tenth of the serials.

| M    | Dots | Least ink | One misread dot: repaired | Two: decode wrongly | Two: repaired wrongly |
|-----:|-----:|----------:|--------------------------:|--------------------:|----------------------:|
| none |   32 |        18 |                           |                  5% |                       |
|    2 |   34 |        20 |                       55% |                  5% |                  none |
|    7 |   37 |        21 |                       78% |                  1% |                    3% |
|   31 |   41 |        23 |                       95% |                0.1% |                    2% |
|   97 |   44 |        25 |                       all |                none |                  0.6% |
|  500 |   45 |        24 |                       all |                none |                  0.4% |
| 1000 |   56 |        30 |                       all |                none |                  0.2% |

About one pattern in M is left, so with these widths each doubling of M costs about two dots, one of
them dark. A budget that was enough may no longer be: `--ink 20` holds only 622 serials with an M of
97. Where little ink limits the patterns, the length can grow nearly M times. With `--ink 8 --spaces
2-10000`, 0-99 takes 59 dots without a checksum, and 4,797 with 97.

## Sheets that were fed upside down

Such a sheet gives its row from right to left. `decode --either-way` takes it, with or without
`--checksum`. No pattern changes, so it works on sheets that are already printed.

    $ tmp/stripes decode $rules --serials 0-9999 --either-way 00111000011000011100011100011111
    4711 reversed

A row that decodes as it stands is answered as usual. Otherwise, if it's a serial's pattern when
read backward, the answer is that serial and "reversed", which counts as success. Any other row is
answered or rejected as without the option, with its dots counted from the left as given. So
`--repair` mends a row only as it stands, and never turns it around.

There are two limits:
- **A backward row that happens to be another serial's pattern still reads as that serial,** with
  no warning. With `$rules` above, that's 510 of the 10,000 serials, or about 5%. Serial 16 reads
  backward as 4279. With `$sheet`, whose M is 97, there are none.
- **With a checksum, a backward row that's one dot from another serial's pattern isn't answered as
  reversed.** It can't be told from that other sheet with a misread dot, which the checksum has to
  catch. So it's treated as without `--either-way`: it's rejected, or **`--repair` may credit it to
  that other serial.** If that very dot is misread too, it simply reads as that serial. With
  `$sheet`, there are none of these either.

This is how many of the 10,000 sheets for 0-9999 meet each limit when they're fed upside down, with
the widths and the marker above. All the others give their own serial.

| M    | `--ink` | Read as another serial | Not reversed, as one dot from another |
|-----:|--------:|-----------------------:|--------------------------------------:|
| none |      20 |                    510 |                                       |
| none |      28 |                    536 |                                       |
|    2 |      28 |                    526 |                                     0 |
|    7 |      28 |                     24 |                                   484 |
|   31 |      28 |                    130 |                                   141 |
|   90 |      28 |                    480 |                                     0 |
|   97 |      28 |                      0 |                                     0 |
|  101 |      28 |                      0 |                                    30 |
|  500 |      28 |                      0 |                                     0 |
| 1000 |      35 |                      0 |                                     0 |

As 90 and 101 show, a large M rules out neither, so count them for your own rules and range.

Those counts are for sheets with no misread dot. **An upside-down sheet that has one may be repaired
to another serial,** even with `$sheet`, where `--repair` does that to about 0.4% of such rows.

The option also adds a risk. A row with a misread dot, or with a checksum two or more, may happen to
be another serial's pattern backward. With `$rules`, 4279 with dot 8 misread gives `26 reversed`,
where it would otherwise be rejected.

## Time and memory

A million seven-digit serials convert in about a second. What costs more is long patterns:
- The counts that `encode` and `decode` keep grow as the length times the ink times the widths. With
  the widths above, 128-bit serials take about 10 MB with `--ink 150`, and 1,024-bit ones 900 MB
  with `--ink 950`. With widths of 8-40 and `--ink 250`, 128-bit ones take 600 MB. `shortest` needs
  little memory, so ask it first.
- A limit that no row up to the maximum length could break costs nothing. So for no limit, give a
  huge number, as in `--spaces 2-1000000`. For `count`, the maximum is `--up-to`.
- Refusing a range takes about as long as `count --up-to N` for a maximum length of N, or less, and
  about as little memory, in `encode` and `decode` too.
- A wide limit that a row can break is costly, since each width is counted apart. That time can grow
  with the square of N, or faster, so give the real width of the head. With `--ink 8 --spaces
  2-10000` in the rules above, 0-999999 is refused in 0.01 seconds, but takes 11 with `--max-length
  20000`. Rules that leave little choice stay quick: `--bars 2 --spaces 2-3 --marker 11000` with an
  `--ink` of a billion refuses 0-9 in under 0.1 seconds, even at a million dots.

A checksum multiplies the time and the memory for the counts by up to about M, or more where it
lengthens the rows much. That's paid once in each run, before any input is read. Short rows hardly
notice, but long ones do, and `shortest` is still the cheap one to ask first. With the widths above:

| Serials  | `--ink` | M    | Dots | `shortest`    | Starting `encode` or `decode` |
|----------|--------:|-----:|-----:|---------------|-------------------------------|
| 0-9999   |      28 |   97 |   44 | 0.01 s, 15 MB | 0.02 s, 15 MB                 |
| 0-9999   |      40 | 1000 |   56 | 0.02 s, 15 MB | 0.02 s, 15 MB                 |
| 128 bits |     150 |    2 |  242 | 0.02 s, 15 MB | 0.02 s, 15 MB                 |
| 128 bits |     150 |   97 |  252 | 1 s, 20 MB    | 3 s, 1.2 GB                   |
| 128 bits |     150 |  601 |  257 | 10 s, 100 MB  | 25 s, 6 GB                    |

Little ink and wide spaces make even a small range long. With no limit on spaces, time and memory
grow about in step with the length, for a given ink and checksum. These have `--spaces 2-1000000`:

| Serials   | `--ink` | M    | Dots                    | `shortest` | Starting `encode` or `decode` |
|-----------|--------:|-----:|-------------------------|-----------:|-------------------------------|
| 0-9999    |       8 | none | 5,009                   |     0.01 s | 0.01 s, 15 MB                 |
| 0-999999  |       7 | none | refused up to a million |      0.2 s | 0.2 s, 15 MB                  |
| 0-99999   |       9 |   97 | 4,415                   |      0.2 s | 1.2 s, 630 MB                 |
| 0-999999  |       9 |   97 | refused up to 10,000    |      0.5 s | 0.5 s, 15 MB                  |
| 0-999999  |      12 |   97 | 541                     |      0.1 s | 0.6 s, 280 MB                 |
| 0-399999  |      12 | 1000 | 796                     |        1 s | 5 s, 1.9 GB                   |
| 0-999999  |      12 | 1000 | refused up to 832       |        1 s | 1 s, 15 MB                    |

`--repair` needs no more memory. It reads a row that doesn't decode again for each dot that might
mend it. Repairing 10,000 rows of 44 dots takes about 0.1 seconds, and a million rows of 56 dots
take about 10. If bars are at least 2 dots wide, it passes over the inside of each space, so a
sparse row of 150,000 dots takes under a second. Otherwise its time grows with the square of the
length, to about half a second for one row of 10,000 dots.

`--either-way` needs no more memory either. A million backward rows take a little over a second.
With a checksum it tries each dot of a backward pattern, as `--repair` does, so a million of 60 dots
take about 5 seconds, and a single one of a million dots about 35.

## What's proved, and what's only tested

These are proved for any rules and any range, with or without a checksum. src/legality.stet defines
"legal", the checksum, dictionary order and the order of faults for them.

The proofs are about the row that `decode` is given, and can't tell which sheet it came from. A
sheet can still give another serial if it's upside down, is decoded with other rules or another
range, or has two or more misread dots. Without a checksum, one misread dot can be enough.

- **Serials come back.** Every serial in the range becomes a legal pattern, so the start marker
  never appears elsewhere in it. Decoding that gives the same digits, without any leading zeros.
  `encode` rejects anything else.
- **Nothing else decodes.** Without `--repair` or `--either-way`, no other row decodes to that
  serial, and a row that's illegal, unused or of the wrong length is rejected. `check` accepts
  exactly the legal rows.
- **One misread dot is caught, on a sheet that's the right way up.** With a checksum, `check` and
  `decode` reject a serial's pattern that has one dot flipped. `--repair` either rejects it too, or
  gives that serial and that dot. If M is over twice the length, it always gives them.
  `--either-way` changes none of this.
- **A repair is the only one that fits.** A row is repaired only if `--repair` and a checksum were
  given, and it's one dot from the pattern of exactly one serial in the range. The answer names that
  serial and dot. Every such row is repaired, and any other gets the same answer or message as
  without `--repair`.
- **A reversed answer is an exact match.** A row is answered as reversed only if `--either-way` was
  given, and the row read backward is that serial's pattern. Every such row is, with two exceptions:
  one that decodes as it stands and, with a checksum, one that's a single dot from a serial's
  pattern. Those and all other rows get the same answer or message as without the option.
- **The order is fixed.** Serials take the patterns in dictionary order, with light before dark. The
  range's first serial has the first pattern, and none is skipped.
- **Counts are exact.** `count` prints each length in turn, with its number of legal patterns.
- **The length is the shortest** with enough patterns, both as `shortest` prints it and as `encode`
  and `decode` use it.
- **The search stops at the maximum length.** No length over it is counted or chosen. The search
  gives up only if no length up to the maximum has enough, and has then found the most that any of
  those has. The counts that `encode` and `decode` keep aren't built for a range that's refused.
- **The maximum changes no pattern.** For a range that fits, the rules and the range alone settle
  the length and each serial's pattern.
- **A range can grow up to its count.** If only its end is raised, and it holds no more serials than
  its length has patterns, the length and the old serials' patterns stay as they were.
- **The right fault is reported.** It's a real fault, and the one that NOTES.md puts first, even if
  two show at one dot or the length is wrong too. The message names its dots, counted from 1.
- **Options mean what they say.** Widths, a range and a marker are read as they were written. Only
  the command that was asked for runs, and it gets the rules, range and lengths that were read.
- **Good widths, ranges and markers are accepted.** One that's well formed is refused only if its
  two ends are in the wrong order, a width is 0 or over 2^56, or the marker already breaks a rule.
- **No row or serial causes a crash or an endless loop,** and nor does working out the counts for
  `encode` and `decode`.
- **Lost output isn't passed over.** A command only succeeds or rejects an input once the library
  has confirmed that all it printed was written. That goes for help too. If output was lost, the
  exit code that the program chooses is 2.

The proofs suppose that memory lasts, including the stack for converting huge numbers. They say
nothing about time.

These are only tested:
- splitting the command line into options and operands, and reading `--ink`, `--up-to`,
  `--checksum`, `--repair`, `--either-way` and `--max-length`, with its default
- that `decode` tries repairs when it's given `--repair`, and how it refuses that without a checksum
- that `decode` tries rows backward when it's given `--either-way`, and the table of its limits
- that with no limit on spaces, the time and the number of counts grow in step with the length
- that a range that doesn't fit is refused promptly, with nothing read or printed
- that the command runs at all, and is handed its operands
- splitting the input into lines, printing their answers in order, and stopping at a rejected one
- stopping soon after output is lost
- the rest of each message, including the words for the rule that was broken, the checksum that it
  gives and the numbers in "too few patterns", and the other exit codes
- the text of the help

The tests also compare the program with a separate model that tries every short row, for its
verdict, its fault, its serial and its repair. That sheets printed without a checksum keep their
patterns is tested too: the patterns of a million serials are pinned, in case a change to the
definition of "legal" should renumber them.
