part of codebook

// No pattern is shorter than the marker, so a missing marker never ties with a dot past the length.
proof fn marker_takes_room(rules: Rules, row: [Dot], left: Int) {
  require left >= 0
  claim if row.size + left < rules.marker.size { endings(rules, row, left) == 0 }
  decreases left

  if left == 0 { return }
  marker_takes_room(rules, row + [Dot.light], left - 1)
  marker_takes_room(rules, row + [Dot.dark], left - 1)
}

proof fn faults_wait_for_the_end(rules: Rules, row: [Dot]) {
  claim every fault: Fault {
    if is_legal_so_far(rules, row) and is_fault(rules, row, fault) { shows_at(fault) >= row.size }
  } by {
    fault_shows_later(rules, row, row.size, fault)
  }
}
