import ./dots

// Returns the overlap after each dot of the row, up to the marker's first appearance.
fn overlaps(marker: Marker, row: [Dot]) -> List<Size> {
  finder = Finder(marker)
  var found = List<Size>(), overlap: Size = 0
  for dot in row {
    overlap = finder.advance(overlap, dot)
    found.push(overlap)
    if overlap == marker.size { break }
  }

  found
}

test "a mismatch keeps the part that could still begin the marker" {
  expect overlaps(dots.parse("1101"), dots.parse("1110011101")) == [1, 2, 2, 3, 0, 1, 2, 2, 3, 4]
  expect overlaps(dots.parse("10100"), dots.parse("1010100")) == [1, 2, 3, 4, 3, 4, 5]
}

test "the overlap is the longest beginning that the row ends with" (
  marker: Marker,
  row: List<Dot>,
) {
  for at, overlap in overlaps(marker, row) {
    so_far = dots.format(row[..at + 1])
    expect so_far.ends_with(dots.format(marker[..overlap]))
    for longer in overlap + 1..=marker.size {
      expect not so_far.ends_with(dots.format(marker[..longer]))
    }
  }
}
