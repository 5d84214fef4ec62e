part of marker

spec fn longest_part(row: [Dot], marker: [Dot], limit: Int) -> Int {
  claim ends_with_part(row, marker, result)
  claim every size in result + 1..limit + 1 { not ends_with_part(row, marker, size) }

  if limit <= 0 { return 0 }
  if ends_with_part(row, marker, limit) { limit } else { longest_part(row, marker, limit - 1) }
}

spec fn are_successors(marker: [Dot], overlap: Int, successors: Successors) -> Bool {
  0 <= overlap < marker.size
    and successors.light == overlap_of(marker[..overlap] + [Dot.light], marker)
    and successors.dark == overlap_of(marker[..overlap] + [Dot.dark], marker)
}

proof fn part_after_dot(row: [Dot], dot: Dot, marker: [Dot], size: Int) {
  require 1 <= size <= marker.size
  claim ends_with_part(row + [dot], marker, size)
    == (ends_with_part(row, marker, size - 1) and marker[size - 1] == dot)
}

// A part that fits in the row's tail doesn't depend on what comes before it.
proof fn part_of_tail(row: [Dot], tail: [Dot], marker: [Dot], size: Int) {
  require size <= tail.size <= row.size, row[row.size - tail.size..] == tail
  claim ends_with_part(row, marker, size) == ends_with_part(tail, marker, size)
}

// The overlap is all that has to be remembered of a row.
pub proof fn overlap_is_enough(row: [Dot], dot: Dot, marker: [Dot]) {
  claim overlap_of(row + [dot], marker)
    == overlap_of(marker[..overlap_of(row, marker)] + [dot], marker)

  kept = marker[..overlap_of(row, marker)]
  of_row = overlap_of(row + [dot], marker)
  of_kept = overlap_of(kept + [dot], marker)
  if of_row > 0 { part_after_dot(row, dot, marker, of_row) }
  part_of_tail(row + [dot], kept + [dot], marker, of_row)
  part_of_tail(row + [dot], kept + [dot], marker, of_kept)
}

// The marker's next dot extends a part. After any other, the part's first dot can't matter.
proof fn successors_of_part(marker: [Dot], size: Int, dot: Dot) {
  require 0 <= size < marker.size
  claim if dot == marker[size] { overlap_of(marker[..size] + [dot], marker) == size + 1 }
  claim if dot != marker[size] {
    overlap_of(marker[..size] + [dot], marker)
      == if size == 0 { 0 } else { overlap_of(marker[1..size] + [dot], marker) }
  }

  claim if size > 0 {
    overlap_of(marker[1..size] + [dot], marker)
      == overlap_of(marker[..overlap_of(marker[1..size], marker)] + [dot], marker)
  }

  part_after_dot(marker[..size], dot, marker, size + 1)
  if size > 0 { overlap_is_enough(marker[1..size], dot, marker) }
}
