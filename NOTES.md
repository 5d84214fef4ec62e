# Notes

## Rules that must always hold
1. Every serial number in the range gets a legal pattern, which decodes to the same number.
2. No pattern has a bar or a space that's too thin or too wide, more dark dots than the budget or,
   with `--checksum`, a checksum other than 0. These limits are kept exactly, so the count at each
   length is exactly the number of legal patterns.
3. Every pattern begins with the start marker, and has it nowhere else, even overlapping the first.
4. The chosen length is the shortest that has enough patterns for the range. If no length up to the
   maximum has enough, the range is refused. Otherwise the maximum changes no length or pattern.
5. Serials take the patterns in dictionary order, with light before dark, starting from the range's
   first. Sheets that are already printed depend on this, so the same rules and range have to give
   the same patterns in every version, with or without a checksum.
6. `decode` answers a row by the first of these that applies:
   - If it's the pattern of a serial in the range, the answer is that serial.
   - With `--either-way`, if it's exactly such a pattern when read backward, the answer is that
     serial and "reversed", unless rule 7 forbids that. Without the option, no time is spent on this.
   - With `--repair`, if it's one dot from exactly one such pattern, the answer is that serial and
     that dot. A row is never turned around to be repaired.
   - It's rejected with the position at fault, and neither option changes the message.
7. With a checksum, a serial's pattern with one dot flipped is never legal, and never gives another
   serial, with or without `--repair` and `--either-way`. If the checksum's M is over twice the
   length, `--repair` gives back the right serial and dot for every such row.
8. If a run succeeds or names a rejected input, all the answers before that were written.
9. Refusing a range takes about as long as counting up to the maximum, or less, and about as little
   memory. That goes for `encode` and `decode` too.
10. If no row up to the maximum length could break the limit on spaces, time and memory grow about
    in step with the length, for a given ink and checksum. For `count`, that length is `--up-to`.
    The exception is trying each dot of a row, for `--repair` or `--either-way`, if a bar may be one
    dot wide or the row has far more bars than the ink allows.

## Other rules
### Patterns
- A pattern may end in a bar or a space, and those at its edges obey the limits like any other.
- The marker's last bar or space runs on into the dots after it.

### Options
- Every rule but `--checksum` has to be given. A single width, as in `--bars 3`, means exactly that
  width.
- An option that's given twice takes its last value, so two `--serials` aren't joined.
- A marker is refused unless it's legal so far. Its last bar or space may be too thin by itself,
  since the dots after it can widen it, and its checksum needn't be 0.
- `--repair` without `--checksum` is a bad option even if the range doesn't fit either.

### Input
- A serial is decimal digits only, and may have leading zeros.
- A line may end in LF or CR LF. Blank lines and surrounding spaces are rejected, and not skipped. A
  byte-order mark is skipped at the very start of the input. A last line with no line ending is
  taken.

### Which fault is reported
- One fault is reported for a row. A character that isn't a dot comes first. Otherwise it's the
  first that shows when reading from the left. A thin bar or space shows at the dot after it, or
  where the row ends.
- Of faults that show at one dot, the order is: a missing marker, a thin bar or space, a dot past
  the length, a wide bar or space, too much ink, and a second marker.
- A thin bar or space is named whole, a wide one up to its first dot too many, and the ink budget by
  the first dark dot over it. A short row is at fault at its first missing dot, and a long one at
  its first extra dot.
- If a short row stops inside the marker, or in a bar or space that's still too thin, `decode` says
  that it ends too soon, since more dots could mend it. `check` knows no length, so it reports the
  missing marker, at the same dot, or the thin bar or space.
- A legal pattern that the range doesn't use is rejected, at the dot where it first differs from
  the last serial's pattern.
- A wrong checksum is reported only if the row has no other fault, nor, in `decode`, a wrong length.
  It names the whole row, which is "dot 1" if that's all there is.

### Reversed and repaired rows
- Nothing rules out a pattern that's the same both ways. It's never answered as reversed.
- A legal pattern that the range doesn't use is answered as reversed if it's a serial's pattern
  backward. Being one dot from an unused pattern doesn't stop a row from being reversed or repaired.
- A repair only flips a dot. It never mends a wrong length or a character that isn't a dot.
