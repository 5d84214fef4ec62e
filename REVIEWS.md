# Reviews

## 2027-01-08, at 539b507, after `--either-way`

No bug was found that gives a wrong answer, loses data or panics. One harmless exit code differs
from README.md, and some known limits are for the owner to decide.

### What was tried
- A separate brute-force model, on 3,000 random sets of rules with rows of up to 13 dots. In the
  1,266 that had patterns, it agreed on counts, lengths, refusals, patterns and about 120,000
  decodes, with and without `--checksum`, `--repair` and `--either-way`. It also agreed on the whole
  answer or message of `check` for 11,700 rows.
- 10,000 sheets fed upside down, both clean and with each dot misread, for eight values of M.
  README.md's counts for clean sheets are right, as are the lengths, least ink and single repairs in
  its table for M.
- Malformed and repeated options, line endings, byte-order marks, bytes that aren't UTF-8, input
  that arrives slowly, closed streams, a full disk and the program piped into itself.
- A million serials there and back, serials of 50,000 digits, a row of 20 million dots, and
  README.md's costly examples, which took about the time and memory that it gives.

### One harmless mismatch
`stripes --help > /dev/full` exits with 101, and says "The program couldn't write its standard
output." README.md gives 2 for output that can't be written, which is what `encode` does.

### For the owner to decide
These were all seen, and all but the last give a wrong serial with exit code 0. Each uses
`--bars 2-5 --spaces 2-4 --marker 1111100 --serials 0-9999`, with `--ink 28` if there's a checksum
and `--ink 20` if not.

1. **Should a clean upside-down sheet be "repaired" to another serial?** With `--checksum 101
   --either-way --repair`, `11111000011001100110001100011000011000011111` is exactly 34 backward.
   The ticket asks for `34 reversed`, but the program gives `679 repaired dot 20`, or rejects it
   without `--repair`. This is NOTES.md's open question: the row is also 679 with one dot misread,
   so it could be either sheet. Of the 10,000 sheets, 30 are credited to another serial this way
   with M = 101, 132 with 31, 275 with 7 and none with 97.
2. **Is `--repair` safe enough where sheets may be upside down?** README.md didn't give this case.
   With `--checksum 97 --repair`, `11111000110001100011001110011000011000011111` is 115 backward
   with dot 5 misread. It gives `2754 repaired dot 25`, with or without `--either-way`. That
   happens to 1,688 of the 440,000 such rows, though clean sheets are all safe with this M. With
   M = 90 it's 21,228. Without `--repair`, neither M gives a wrong serial for any of them.
3. **Should anything warn of rules under which a backward sheet is another sheet?** With no
   checksum, 16 backward is `11111000111000011000011000011111`, which gives `4279`, even with
   `--either-way`. The ticket accepts that. But README.md's advice, to take an M just over twice the
   length, can lead to 90, where 283 backward gives `798` and 480 sheets are affected. It says to
   count them for your own rules, and no command does so.
4. **Should `--either-way` be used without a checksum?** `11111001111000011000011000011111` is 4279
   with dot 8 misread. It gives `26 reversed`, and is rejected without the option. The option adds
   463 wrong answers to the 68,294 that the 320,000 rows with one misread dot give anyway.
5. **Is it acceptable that two misread dots can be repaired to another serial?** With `--checksum 97
   --repair`, `11111000011000111100011000011000111100110000` is 0 with dots 15 and 18 misread, and
   gives `540 repaired dot 33`. README.md warns of it.
6. **Is it acceptable that a mistyped rule goes unnoticed?** 4711's pattern, decoded with `--ink 19`
   in place of 20, gives `4477`. README.md warns of it.
7. **Should a range that fits have a limit on memory?** `encode` with `--spaces 2-10000 --ink 8
   --checksum 97 --serials 0-99` takes 12 seconds and 4.6 GB for a hundred serials. README.md warns
   of such rules, but the program doesn't.

## 2027-01-08, at c744de1, a second look

No wrong answer, lost data or panic was found. There's one bug, of time. The seven limits above
still stand, and four more are for the owner to decide.

### What was tried
- Long rows and big numbers, against a separate model: about 8,000 random sets of rules, with rows
  of up to 330 dots, markers of up to 12 bars and spaces, M up to 1000, and serials that cross 2^63,
  2^64 and 2^128. Many ranges fit exactly or missed by one. It agreed on every count, length and
  refusal, on 98,000 patterns and on 370,000 decodes with `--either-way`, with and without `--repair`.
- 3,000 rows of 773 dots, both reversed and repaired.
- A terminal, a caller that waits for each answer, non-blocking pipes, a reader that stalls for a
  minute, signals, a reset connection, a limit on file size, and an input file that's cut short,
  replaced or appended to while it's read.
- Huge numbers that mean "no limit", with a checksum, and odd spellings of numbers and flags.
- Other faults of a scanner: any two dots misread, a bar out of place, and a dot lost or doubled.
  README.md's columns for two misread dots are right, as is the output of each command that it shows.

### Bug: with a checksum and no limit on spaces, `shortest` takes minutes where a second would do
Each is `shortest --bars 2-5 --spaces 2-1000000 --marker 1111100`, with these options:

| Options | Right answer | What the program did |
|-|-|-|
| `--ink 9 --checksum 97 --serials 0-999999` | Refused: no length has over 514436 | Printed nothing in 8 minutes, and was stopped |
| `--ink 12 --checksum 1000 --serials 0-999999 --max-length 832` | Refused: no length has over 459476 | Right, after about 2 minutes |
| `--ink 9 --checksum 97 --serials 0-99999` | `4415 100027` | Right, after 105 seconds |

Each should take seconds: a short script in plain Python gave the counts for every length in under
one. The ticket for `--max-length` says that engineers give such numbers for "no limit", and that the
command then seems to hang. Without `--checksum`, the first takes 0.1 seconds. The second is slow
even though it gives a real print head's width, as README.md advises.

No written rule is broken. `count` is as slow, so NOTES.md's rule 12 holds, and README.md warns that
a checksum multiplies the time. But it also calls `shortest` "the cheap one to ask first".

### For the owner to decide
These were all seen, and each exits with 0. They use `--bars 2-5 --spaces 2-4 --marker 1111100
--serials 0-9999`, with `--ink 28` if there's a checksum and `--ink 20` if not.

1. **Should an old sheet read as another serial once the range has grown?** With `--checksum 97`,
   going from 0-9999 to 0-14999 takes the length from 44 to 45, so a scanner reads one dot of paper
   after an old sheet. Sheet 4711 is then `111110001110011001110011001110011000110011000`, which
   gives `7020`. Of the 10,000 old sheets, 3,716 give another serial, and the checksum catches none
   of those. README.md says to keep the range, but not to choose one with room to grow.
2. **Is `--repair` safe enough where a scanner may slip by a dot?** With `--checksum 97 --repair`,
   `11111000011000110000110000111001100001110000` is 1 with dot 12 lost and a dot of paper at its
   end. It gives `1590 repaired dot 12`. Of the 288,618 rows with a dot lost or doubled, read to 44
   dots, 9,912 give another serial. That's 3.4%, against README.md's 0.6% for two misread dots.
   Without `--repair`, none does.
3. **Should README.md suggest an M of 2 without a warning?** It does almost nothing for a bar that's
   one dot out of place. `1111100001100001100001100011000111` is 0 with its last bar but one moved
   left, and gives `3`. About 38% of such rows give another serial, against 39% with no checksum,
   and none with 7, 31 or 97.
4. **Should `encode` take a last line that has no line ending?** A list of serials that's cut short
   in the middle of `4711` prints the pattern of 47, which may then be on two sheets. Most tools
   take such a line too.
