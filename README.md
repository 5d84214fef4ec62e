# stripes

`stripes` turns serial numbers into short rows of bars for a label printer's calibration sheets, and
turns a scanned row back into its serial. A printer can't reproduce just any row, because thin bars
vanish, wide ones smear and too many dark dots overheat the print head. So you give `stripes` the
printer's limits. It counts the patterns that obey them, finds the shortest length that holds your
serials, and converts both ways without a table of patterns. Serials may be of any size.

## From the printer's limits to a row and back

A row is written with `1` for a dark dot and `0` for a light one. Suppose that bars may be 2 to 5
dots wide, spaces may be 2 to 4, a row may have 20 dark dots, and each row begins with `1111100`:

    $ stet build -o tmp/stripes
    $ sheets="--bars 2-5 --spaces 2-4 --ink 20 --marker 1111100 --serials 0-9999"
    $ tmp/stripes shortest $sheets
    32 11371
    $ tmp/stripes encode $sheets 4711
    11111000111000111000011000011100
    $ tmp/stripes decode $sheets 11111000111000111000011000011100
    4711

So these 10,000 serials need 32 dots, and that length has 11,371 patterns.

## Before you print: how a sheet can give the wrong serial

The program gives no warning in any of these cases. Unless they say otherwise, the figures from here
on are for the example above, with `--ink 28` wherever there's a checksum. A *misread* dot is one
that's scanned as dark when it's light, or as light when it's dark.

**The options or the input may be wrong.**
- Other rules or another range can change every pattern, so decode with those that you encoded with,
  including the same `--checksum` or none. With `--ink 19`, sheet 4711 gives 4477.
- A range keeps its patterns only while its start stays and it holds no more than the count that
  `shortest` prints, so choose one with room to grow. Past that count the length grows, and a
  scanner reads the paper after an old sheet as light dots, which no checksum catches. With
  `--checksum 97`, the range can grow to 0-10751, but at 0-14999, 37% of the old sheets give another
  serial.
- If a list of serials is cut short in the middle of `4711`, `encode` prints the pattern of 47.

**The scan may be wrong.**
- Without a checksum, one misread dot can give another serial.
- With a checksum, two or more misread dots still can, and `--repair` adds to that risk. Leave it
  off where a wrong serial costs more than a rescan.
- Leave `--repair` off too if the scanner may lose or double a dot. With `--checksum 97`, it repairs
  3.4% of such rows to another serial, and without it none gives one.
- A bar that's one dot out of place gives another serial 39% of the time with no checksum, and 38%
  with `--checksum 2`. It never does with 7, 31 or 97.
- A row's last bar and the paper after it can look like the marker, as in the 573 of the example's
  10,000 rows that end in `11111`. So a scanner has to know the length, read from left to right, and
  leave out the paper around the row.

**The sheet may be upside down,** so that its row is read backward.
- A backward row that happens to be another serial's pattern gives that serial, even with
  `--either-way`. Sheet 16 gives 4279.
- A backward row may be one dot from another serial's pattern. With a checksum it's then never
  answered as reversed, since it can't be told from that other sheet with a misread dot. It's
  rejected, or `--repair` may credit it to the other serial. If that very dot is misread too, it
  simply gives the other serial.
- A backward row that has a misread dot may be repaired to another serial. With `--checksum 97`,
  `--repair` does that to 0.4% of such rows.
- `--either-way` adds a risk for sheets that are the right way up. One misread dot, or two or more
  with a checksum, can make a row another serial's pattern backward. Sheet 4279 with dot 8 misread
  gives `26 reversed`, where it would otherwise be rejected.

## Commands and options

Every command takes the printer's rules. A row is a legal pattern if:
- every bar and space is within the widths given by `--bars MIN-MAX` and `--spaces MIN-MAX`,
- it has at most `--ink N` dark dots in all,
- it begins with `--marker DOTS`, which appears nowhere else in it, and
- its checksum is 0, if `--checksum M` is given.

The marker counts toward the length, the ink, the widths and the checksum.

| Command                              | What it prints                                      |
|--------------------------------------|-----------------------------------------------------|
| `count --up-to N`                    | each length up to N, and its number of patterns     |
| `shortest --serials FIRST-LAST`      | the shortest length that has enough, and its number |
| `encode --serials FIRST-LAST SERIAL` | the serial's row                                    |
| `decode --serials FIRST-LAST ROW`    | the row's serial                                    |
| `check ROW`                          | `legal`, for a legal row of any length              |

`encode`, `decode` and `check` answer each operand, or if there are none, each line of standard
input. They stop at the first input that they reject. For a row, they name the dots at fault,
counted from 1 on the left, as in `stripes: line 2: dot 15: the bar is thinner than 2 dots`.

- **`--max-length N`** is the width of the print head, from 1 to 1000000 dots. `shortest`, `encode`
  and `decode` refuse a range that needs more, before they read any input. It's 10000 if you leave
  it out, so longer rows need it even to be decoded.
- **`--checksum M`,** for an M from 2 to 1000, catches any one misread dot on a sheet that's the
  right way up. From the row's start, the dots weigh 1, 2 and so on up to M-1, and then from 1
  again. The checksum is the total weight of the dark dots, modulo M. No dots are set aside for it.
- **`decode --either-way`** also takes a serial's pattern backward, and answers `4711 reversed`. It
  changes no pattern, so it works on sheets that are already printed.
- **`decode --repair`** needs a checksum. It also takes a row that's one dot from exactly one
  serial's pattern, and answers `4711 repaired dot 18`.

`decode` tries a row as given, then backward, and then repaired. It never turns a row around to
repair it. A reversed or repaired answer counts as success.

The exit code is 1 for a rejected input or a range that doesn't fit. It's 2 for a bad option, input
that can't be read, or output or help that can't be written. Lost output stops the run, and is
reported in place of any rejected input. A closed pipe, as after `| head`, ends it quietly with 141.

## Choosing a checksum

To have every single misread dot repaired, run `shortest`, and raise M until it's just over twice
the length that's printed. With a smaller M, a row may be one dot from several serials, and is then
rejected. At 500 dots or more, no M is large enough to rule that out.

Go no higher than you need. Only about one pattern in M is left, and its dark dots have to weigh at
least M, so a larger M takes more dots and more ink. With `--ink 28`, 1000 leaves no patterns at
all. Where ink is scarce, the length can grow nearly M times. The least ink below is the smallest
budget that holds the range at any length.

| M    | Dots | Least ink | One misread dot: repaired | Two: decoded wrongly | Two: repaired wrongly |
|-----:|-----:|----------:|--------------------------:|---------------------:|----------------------:|
| none |   32 |        18 |                           |                   5% |                       |
|    2 |   34 |        20 |                       55% |                   5% |                  none |
|    7 |   37 |        21 |                       78% |                   1% |                    3% |
|   31 |   41 |        23 |                       95% |                 0.1% |                    2% |
|   97 |   44 |        25 |                       all |                 none |                  0.6% |

This is how many of the 10,000 sheets go wrong when they're fed upside down, even with
`--either-way`. A large M doesn't rule that out, so count them for your own rules and range.

| M                                     | none |   2 |   7 |  31 |  90 | 97 | 101 |
|---------------------------------------|-----:|----:|----:|----:|----:|---:|----:|
| Read as another serial                |  510 | 526 |  24 | 130 | 480 |  0 |   0 |
| Not reversed, as one dot from another |      |   0 | 484 | 141 |   0 |  0 |  30 |

## Time and memory

A million seven-digit serials convert in about a second. Repairing a million rows takes about ten.
What costs more is long patterns:
- `encode` and `decode` start by working out counts, which grow as the length times the ink times
  the widths. A checksum multiplies that by about M, or more if it lengthens the rows much. With
  `--ink 150`, 128-bit serials take about 10 MB with no checksum, 1.2 GB with an M of 97, and 6 GB
  and 25 seconds with 601. `shortest` needs little memory, so ask it first.
- For no limit on a width, give a huge number, as in `--spaces 2-1000000`. A limit that no row up to
  the maximum length could break costs nothing, and time and memory then grow about in step with the
  length. A wide limit that a row can break may take time with the square of the length, or more, so
  give the head's real width as `--max-length`.
- `--repair`, and `--either-way` with a checksum, try each dot of a row. If a bar may be one dot
  wide, or the row is mostly noise, that time grows with the square of the length. With one-dot
  bars, a row of 10,000 dots takes about half a second.

## What's proved, and what's only tested

These are proved for any rules and any range. They're about the row that `decode` is given, and
can't tell which sheet it came from, so the warnings above still apply.

- **Serials come back.** Every serial in the range becomes a legal pattern, so the start marker
  never appears elsewhere in it. Decoding that gives the same digits, without any leading zeros.
  `encode` rejects anything else.
- **Nothing else decodes** without `--repair` or `--either-way`. `check` accepts exactly the legal
  rows.
- **One misread dot is caught, on a sheet that's the right way up.** With a checksum, `check` and
  `decode` reject a serial's pattern that has one dot flipped. `--repair` either rejects it too, or
  gives that serial and that dot. If M is over twice the length, it always gives them.
  `--either-way` changes none of this.
- **A reversed answer is an exact match.** A row is answered as reversed only if `--either-way` was
  given, and the row read backward is that serial's pattern. Every such row is, unless it decodes as
  given or, with a checksum, is one dot from a serial's pattern.
- **A repair is the only one that fits.** A row is repaired only if `--repair` and a checksum were
  given, and it's one dot from the pattern of exactly one serial in the range. Every such row is,
  and the answer names that serial and dot. Neither option changes any other answer or message.
- **The order is fixed.** Serials take the patterns in dictionary order, with light before dark. The
  range's first serial has the first pattern, and none is skipped.
- **Counts are exact.** `count` prints each length in turn, with its number of legal patterns.
- **The length is the shortest** with enough patterns, both as `shortest` prints it and as `encode`
  and `decode` use it.
- **The maximum length is kept, and changes no pattern.** No length over it is counted or chosen. A
  range is refused only if no length up to it has enough, and the counts that `encode` and `decode`
  keep aren't built then.
- **A range can grow up to its count.** If only its end is raised, and it holds no more serials than
  its length has patterns, the length and the old serials' patterns stay as they were.
- **The right fault is reported.** It's a real fault, and the one that NOTES.md puts first. The
  message names its dots.
- **Options mean what they say.** Widths, a range and a marker are read as they were written. One
  that's well formed is refused only if its ends are in the wrong order, a width is 0 or over 2^56,
  or the marker already breaks a rule. Only the command that was asked for runs, and it gets the
  options that were read.
- **No row or serial causes a crash or an endless loop,** and nor does working out the counts for
  `encode` and `decode`.
- **Lost output isn't passed over.** A command only succeeds or rejects an input once the library
  has confirmed that all it printed was written. If output or help was lost, the exit code that the
  program chooses is 2.

The proofs suppose that memory lasts, including the stack for converting huge numbers. They say
nothing about time. These are only tested:
- splitting the command line into options and operands, and reading `--ink`, `--up-to`,
  `--checksum`, `--repair`, `--either-way` and `--max-length`, with its default
- that the command runs at all, and is handed its operands
- splitting the input into lines, printing their answers in order, and stopping at a rejected one or
  soon after output is lost
- the rest of each message, the other exit codes and the text of the help
- that a range that doesn't fit is refused promptly, with nothing read or printed
- that with no limit on spaces, the time and the number of counts grow in step with the length
- that printed sheets keep their patterns from one version to the next, for a million serials
- the table of upside-down sheets

The percentages, times and sizes on this page were measured by hand, and those for two misread dots
on only a tenth of the serials.

## Working on it

Run `stet prove --thorough` and `stet test --thorough --scripts` before you land a change. NOTES.md
has the rules that it has to keep.

- src/main.stet is the command line, and src/answers.stet answers one row or serial.
- src/legality.stet defines "legal" for the proofs, and src/model.tests is a slow model that the
  tests compare with on every short row. Both stay separate from the code that they check.
- src/commands/ has the tests of the whole command, and test/ tries the built program at full size.
