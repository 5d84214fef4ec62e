# Notes

## Open questions about the spec
- **Is the start marker subject to the limits?** Taken as yes, since the same head prints it. It
  counts toward the length and the ink, and its last bar or space runs on into the dots after it. A
  marker that breaks a limit on purpose, as some sync words do, is refused.
- **Is the ink budget for the whole pattern?** Taken as yes: it's the most dark dots in one row,
  and not a share of the row or a limit on a sliding window.
- **What happens at the edges?** The first and last bar or space obey the limits like any other, and
  a pattern may end in either. The paper around it isn't part of it, so a reader has to know the
  length, and the marker isn't looked for across an edge or backward.

## Rules that must always hold
1. Every serial number in my range gets a pattern, and that pattern decodes to the same number.
2. No pattern has a bar or a space that's too thin or too wide, or more dark dots than my budget.
3. Every pattern begins with the start marker, and has it nowhere else, even overlapping the first.
4. The count at each length is exactly the number of legal patterns.
5. The chosen length has enough patterns for my range, and no shorter length has.
6. A row is never decoded unless it's the pattern of a serial in my range.
7. An illegal row is rejected with the position at fault.
