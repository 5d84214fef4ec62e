// What "legal" means. The claims in the other modules are stated in these terms, which look at a
// whole row at once and share no code with the program. Nothing here runs.
import ./dots { Dot }
import ./rules { Fault, Modulus, Problem, Rules, Widths }

pub spec fn is_legal(rules: Rules, row: [Dot]) -> Bool {
  has_marker_at(rules, row, 0)
    and has_no_later_marker(rules, row)
    and ink_in(row) <= rules.ink
    and has_nothing_too_wide(rules, row)
    and has_nothing_too_thin(rules, row, row.size + 1)
    and checksum_of(rules, row) == 0
}

// The number of legal patterns of this length, found by trying every row.
pub spec fn pattern_count(rules: Rules, length: Int) -> Int { endings(rules, [], length) }

// The number of ways to make the row legal by adding exactly `left` dots.
pub spec fn endings(rules: Rules, row: [Dot], left: Int) -> Int {
  claim result >= 0
  decreases left

  if left <= 0 {
    return if is_legal(rules, row) { 1 } else { 0 }
  }

  endings(rules, row + [Dot.light], left - 1) + endings(rules, row + [Dot.dark], left - 1)
}

// Dictionary order: where the rows first differ, `row` has the light dot.
pub spec fn sorts_before(row: [Dot], other: [Dot]) -> Bool {
  any at in 0..min(row.size, other.size) {
    row[..at] == other[..at] and row[at] == Dot.light and other[at] == Dot.dark
  }
}

// The number of legal patterns of the row's length that come before it in dictionary order.
pub spec fn rank_of(rules: Rules, row: [Dot]) -> Int { patterns_before(rules, row, row.size) }

// The number of legal patterns of this length that come before all the rows with this beginning.
pub spec fn patterns_before(rules: Rules, row: [Dot], length: Int) -> Int {
  claim result >= 0

  last = row.last() else return 0
  earlier = row[..row.size - 1]
  passed = if last is :dark { endings(rules, earlier + [Dot.light], length - row.size) } else { 0 }
  patterns_before(rules, earlier, length) + passed
}

// No rule is broken yet, though the marker, the last bar or space and the checksum may be
// unfinished.
pub spec fn is_legal_so_far(rules: Rules, row: [Dot]) -> Bool {
  (every at in 0..min(row.size, rules.marker.size) { row[at] == rules.marker[at] })
    and has_no_later_marker(rules, row)
    and ink_in(row) <= rules.ink
    and has_nothing_too_wide(rules, row)
    and has_nothing_too_thin(rules, row, row.size)
}

// The fault's dots really do break the rule that it names.
pub spec fn is_fault(rules: Rules, row: [Dot], fault: Fault) -> Bool {
  (start, end) = (fault.start, fault.end)
  match fault.problem {
    :marker_missing => end == start + 1
      and 0 <= start <= row.size
      and start < rules.marker.size
      and (start == row.size or row[start] != rules.marker[start])
    :marker_repeated =>
      start > 0 and end == start + rules.marker.size and has_marker_at(rules, row, start)
    :too_thin(dot) =>
      is_run(row, start, end) and row[start] == dot and end - start < limits_on(rules, dot).min
    :too_wide(dot) =>
      is_solid(row, start, end) and row[start] == dot and end - start > limits_on(rules, dot).max
    :too_much_ink => end == start + 1 and 0 < end <= row.size and ink_in(row[..end]) > rules.ink
    :wrong_checksum(checksum) =>
      start == 0 and end == row.size and checksum == checksum_of(rules, row) and checksum != 0
  }
}

// It's a fault, no rule is broken before its last dot, and it goes before each of the row's others.
pub spec fn is_first_fault(rules: Rules, row: [Dot], fault: Fault) -> Bool {
  is_fault(rules, row, fault)
    and is_legal_so_far(rules, row[..fault.end - 1])
    and every other: Fault {
      if is_fault(rules, row, other) { other == fault or goes_before(fault, other) }
    }
}

pub spec fn goes_before(fault: Fault, other: Fault) -> Bool {
  if shows_at(fault) != shows_at(other) { return shows_at(fault) < shows_at(other) }
  place_in_tie(fault.problem) < place_in_tie(other.problem)
}

// The index of the dot that gives the fault away to someone who reads from the left. It's the row's
// size if only the end of the row does.
pub spec fn shows_at(fault: Fault) -> Int {
  if fault.problem is :too_thin(_) | :wrong_checksum(_) { fault.end } else { fault.end - 1 }
}

spec fn place_in_tie(problem: Problem) -> Int {
  match problem {
    :marker_missing => 1
    :too_thin(_) => 2
    :too_wide(_) => 3
    :too_much_ink => 4
    :marker_repeated => 5
    :wrong_checksum(_) => 6
  }
}

pub spec fn has_marker_at(rules: Rules, row: [Dot], at: Int) -> Bool {
  0 <= at <= row.size - rules.marker.size and row[at..at + rules.marker.size] == rules.marker
}

pub spec fn has_no_later_marker(rules: Rules, row: [Dot]) -> Bool {
  every at in 1..row.size { not has_marker_at(rules, row, at) }
}

pub spec fn ink_in(row: [Dot]) -> Int { row.count(dot => dot == Dot.dark) }

// If the rules ask for no checksum, every row's is 0.
pub spec fn checksum_of(rules: Rules, row: [Dot]) -> Int {
  modulus = rules.modulus else return 0
  dark_weight(modulus, row) % modulus
}

// The total weight of the row's dark dots.
pub spec fn dark_weight(modulus: Modulus, row: [Dot]) -> Int {
  claim result >= 0

  last = row.last() else return 0
  dark_weight(modulus, row[..row.size - 1])
    + if last is :dark { weight_at(modulus, row.size - 1) } else { 0 }
}

// From index 0, the dots weigh 1, 2 and so on up to `modulus - 1`, and then from 1 again.
pub spec fn weight_at(modulus: Modulus, at: Int) -> Int { at % (modulus - 1) + 1 }

pub spec fn limits_on(rules: Rules, dot: Dot) -> Widths {
  if dot == Dot.dark { rules.bars } else { rules.spaces }
}

// The dots in `start..end` are all dark or all light.
pub spec fn is_solid(row: [Dot], start: Int, end: Int) -> Bool {
  0 <= start < end <= row.size and every at in start..end { row[at] == row[start] }
}

// The dots in `start..end` are one whole bar or space.
pub spec fn is_run(row: [Dot], start: Int, end: Int) -> Bool {
  is_solid(row, start, end)
    and (start == 0 or row[start - 1] != row[start])
    and (end == row.size or row[end] != row[start])
}

pub spec fn has_nothing_too_wide(rules: Rules, row: [Dot]) -> Bool {
  every end in 0..row.size + 1 {
    every start in 0..end {
      if is_solid(row, start, end) { end - start <= limits_on(rules, row[start]).max }
    }
  }
}

// This covers the bars and spaces whose end is below `limit`.
pub spec fn has_nothing_too_thin(rules: Rules, row: [Dot], limit: Int) -> Bool {
  every end in 0..limit {
    every start in 0..end {
      if is_run(row, start, end) { end - start >= limits_on(rules, row[start]).min }
    }
  }
}
