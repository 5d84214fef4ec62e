part of codebook

// No pattern is shorter than the marker, so a missing marker never ties with a dot past the length.
proof fn marker_takes_room(rules: Rules, row: [Dot], left: Int) {
  require left >= 0
  claim if row.size + left < rules.marker.size { endings(rules, row, left) == 0 }
  decreases left

  if left == 0 { return }
  marker_takes_room(rules, row + [Dot.light], left - 1)
  marker_takes_room(rules, row + [Dot.dark], left - 1)
}
