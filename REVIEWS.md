# Reviews

## 2027-01-08, at 539b507, after `--either-way`

No bug was found that gives a wrong answer, loses data or panics. One harmless exit code differs
from README.md, and some known limits are for the owner to decide.

### What was tried
- A separate brute-force model, on 3,000 random sets of rules with rows of up to 13 dots. In the
  1,266 that had patterns, it agreed on counts, lengths, refusals, patterns and about 120,000
  decodes, with and without `--checksum`, `--repair` and `--either-way`. It also agreed on the whole
  answer or message of `check` for 11,700 rows.
- 10,000 sheets fed upside down, both clean and with each dot misread, for eight values of M.
  README.md's counts for clean sheets are right, as are the lengths, least ink and single repairs in
  its table for M.
- Malformed and repeated options, line endings, byte-order marks, bytes that aren't UTF-8, input
  that arrives slowly, closed streams, a full disk and the program piped into itself.
- A million serials there and back, serials of 50,000 digits, a row of 20 million dots, and
  README.md's costly examples, which took about the time and memory that it gives.

### One harmless mismatch
`stripes --help > /dev/full` exits with 101, and says "The program couldn't write its standard
output." README.md gives 2 for output that can't be written, which is what `encode` does.

### For the owner to decide
These were all seen, and all but the last give a wrong serial with exit code 0. Each uses
`--bars 2-5 --spaces 2-4 --marker 1111100 --serials 0-9999`, with `--ink 28` if there's a checksum
and `--ink 20` if not.

1. **Should a clean upside-down sheet be "repaired" to another serial?** With `--checksum 101
   --either-way --repair`, `11111000011001100110001100011000011000011111` is exactly 34 backward.
   The ticket asks for `34 reversed`, but the program gives `679 repaired dot 20`, or rejects it
   without `--repair`. This is NOTES.md's open question: the row is also 679 with one dot misread,
   so it could be either sheet. Of the 10,000 sheets, 30 are credited to another serial this way
   with M = 101, 132 with 31, 275 with 7 and none with 97.
2. **Is `--repair` safe enough where sheets may be upside down?** README.md didn't give this case.
   With `--checksum 97 --repair`, `11111000110001100011001110011000011000011111` is 115 backward
   with dot 5 misread. It gives `2754 repaired dot 25`, with or without `--either-way`. That
   happens to 1,688 of the 440,000 such rows, though clean sheets are all safe with this M. With
   M = 90 it's 21,228. Without `--repair`, neither M gives a wrong serial for any of them.
3. **Should anything warn of rules under which a backward sheet is another sheet?** With no
   checksum, 16 backward is `11111000111000011000011000011111`, which gives `4279`, even with
   `--either-way`. The ticket accepts that. But README.md's advice, to take an M just over twice the
   length, can lead to 90, where 283 backward gives `798` and 480 sheets are affected. It says to
   count them for your own rules, and no command does so.
4. **Should `--either-way` be used without a checksum?** `11111001111000011000011000011111` is 4279
   with dot 8 misread. It gives `26 reversed`, and is rejected without the option. The option adds
   463 wrong answers to the 68,294 that the 320,000 rows with one misread dot give anyway.
5. **Is it acceptable that two misread dots can be repaired to another serial?** With `--checksum 97
   --repair`, `11111000011000111100011000011000111100110000` is 0 with dots 15 and 18 misread, and
   gives `540 repaired dot 33`. README.md warns of it.
6. **Is it acceptable that a mistyped rule goes unnoticed?** 4711's pattern, decoded with `--ink 19`
   in place of 20, gives `4477`. README.md warns of it.
7. **Should a range that fits have a limit on memory?** `encode` with `--spaces 2-10000 --ink 8
   --checksum 97 --serials 0-99` takes 12 seconds and 4.6 GB for a hundred serials. README.md warns
   of such rules, but the program doesn't.
