# Notes

## Open questions about the spec
None.

## Rules that must always hold
1. Every serial number in my range gets a pattern, and that pattern decodes to the same number.
2. No pattern has a bar or a space that's too thin or too wide, or more dark dots than my budget.
3. Every pattern begins with the start marker, and has it nowhere else, even overlapping the first.
4. The count at each length is exactly the number of legal patterns.
5. The chosen length has enough patterns for my range, and no shorter length has.
6. A row is never decoded unless it's the pattern of a serial in my range, with two exceptions.
   `--repair` takes a row that's one dot from exactly one such pattern, and names that dot.
   `--either-way` takes a row that, read backward, is exactly such a pattern, and says "reversed".
7. An illegal row is rejected with the position at fault, unless it's repaired or answered as
   reversed. A row that's rejected has the same message as without `--repair` and `--either-way`.
8. Serials take the patterns in dictionary order, with light before dark, starting from the range's
   first. Sheets that are already printed depend on this order.
9. If a run succeeds or names a rejected input, all the answers before that were written.
10. No length that's chosen is over my maximum, and my range is refused as too large only if no
    length up to the maximum holds it.
11. For a range that fits, the maximum changes neither the length nor any serial's pattern.
12. Refusing a range takes about as long as counting up to the maximum, or less, and about as little
    memory. That goes for `encode` and `decode` too.
13. With `--checksum`, every pattern has a checksum of 0, and counts, lengths and serials go by
    those patterns alone.
14. With a checksum, a serial's pattern with one dot flipped is never legal, and never gives another
    serial, with or without `--repair` and `--either-way`.
15. If the checksum's M is over twice the length, `--repair` gives back the right serial and dot for
    every such row.
16. Sheets that were printed without a checksum keep their patterns and their serials.
17. With `--either-way`, a row that decodes as it stands is answered as usual. Otherwise, a serial's
    pattern read backward is answered as reversed, unless rule 14 forbids that.
18. Any other row is answered or rejected just as without `--either-way`. So it's only repaired as
    it stands, and is never turned around for that.
19. Without `--either-way`, no row is read backward, and no time is spent on that.
20. If no row up to the maximum length could break my limit on spaces, time and memory grow about in
    step with the length, for a given ink and checksum. For `count`, that length is `--up-to`. The
    exception is trying each dot of a row, for `--repair` or `--either-way`, if a bar may be one dot
    wide or the row has far more bars than the ink allows.
21. A limit that a row can reach is kept exactly.

## Other rules
- The paper around a row isn't part of the pattern, so a reader has to know the length. A pattern
  may end in a bar or a space, and those at its edges obey the limits like any other.
- Nothing rules out a pattern that's another one reversed, or that's the same both ways. Neither is
  ever answered as reversed.
- A legal pattern that the range doesn't use is answered as reversed if it's a serial's pattern
  backward. Being one dot from an unused pattern doesn't stand in the way of that answer.
- With a checksum, a backward row that's also one dot from another serial's pattern is rejected, or
  with `--repair` may be credited to that other serial, even if the sheet was really upside down.
- The marker obeys the limits, and counts toward the length and the ink. Its last bar or space runs
  on into the dots after it.
- The ink budget is a total for the row, and not a share of it or a limit on a sliding window.
- If a short row stops inside the marker, or in a bar or space that's still too thin, `decode` says
  that it ends too soon, since more dots could mend it. `check` knows no length, so it reports the
  missing marker, at the same dot, or the thin bar or space.
- Every rule but `--checksum` has to be given. A single width, as in `--bars 3`, means exactly that
  width.
- An option that's given twice takes its last value, so two `--serials` aren't joined.
- A marker is refused unless it's legal so far. Its last bar or space may be too thin by itself,
  since the dots after it can widen it, and its checksum needn't be 0.
- Help is output like any other, so if it can't be written, that's reported and the exit code is 2.
- A serial is decimal digits only, and may have leading zeros. It's printed without them.
- A line may end in LF or CR LF. Blank lines and surrounding spaces are rejected, and not skipped. A
  byte-order mark is skipped at the very start of the input. A last line with no line ending is
  taken.
- One fault is reported for a row. A character that isn't a dot comes first. Otherwise it's the
  first that shows when reading from the left. A thin bar or space shows at the dot after it, or
  where the row ends.
- Of faults that show at one dot, the order is: a missing marker, a thin bar or space, a dot past
  the length, a wide bar or space, too much ink, and a second marker.
- A thin bar or space is named whole, a wide one up to its first dot too many, and the ink budget by
  the first dark dot over it. A short row is at fault at its first missing dot, and a long one at
  its first extra dot.
- A legal pattern that the range doesn't use is rejected, at the dot where it first differs from
  the last serial's pattern.
- A wrong checksum is reported only if the row has no other fault, nor, in `decode`, a wrong length.
  It names the whole row, which is "dot 1" if that's all there is.
- `--repair` without `--checksum` is a bad option even if the range doesn't fit either.
- A repair only flips a dot. It never mends a wrong length or a character that isn't a dot, and
  legal patterns that the range doesn't use neither repair a row nor stand in the way of a repair.
