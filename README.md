# stripes

Counts the bar patterns that a label printer can reproduce cleanly, and converts serial numbers to
and from them. SPEC.md has the brief.
