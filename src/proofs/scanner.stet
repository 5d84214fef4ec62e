part of scanner

// The state says what its fields' comments say of the row, and the row has broken no rule.
pub spec fn describes(rules: Rules, row: [Dot], state: State) -> Bool {
  is_legal_so_far(rules, row)
    and state.marker_read == min(row.size, rules.marker.size)
    and state.ink == ink_in(row)
    and state.checksum == checksum_of(rules, row)
    and state.phase == phase_at(rules, row.size)
    and state.overlap < rules.marker.size
    and if row.size == 0 {
      state == blank
    } else {
      state.overlap == overlap_of(row[1..], rules.marker)
        and is_run(row, row.size - state.width, row.size)
        and state.dot == row[row.size - 1]
    }
}

spec fn phase_at(rules: Rules, size: Int) -> Int {
  modulus = rules.modulus else return 0
  size % (modulus - 1)
}

spec fn checksum_after(rules: Rules, state: State, dot: Dot) -> Int {
  modulus = rules.modulus else return 0
  (state.checksum + if dot == Dot.dark { state.phase + 1 } else { 0 }) % modulus
}

spec fn overlap_after(rules: Rules, state: State, dot: Dot) -> Int {
  if state.marker_read == 0 { return 0 }
  overlap_of(rules.marker[..min(state.overlap, rules.marker.size)] + [dot], rules.marker)
}

// This is `Scanner.step` in a form that a recursive spec function can call.
pub spec fn state_after(rules: Rules, state: State, dot: Dot) -> State? {
  claim if result is some(next) { next.overlap < rules.marker.size }

  limits = limits_on(rules, state.dot)
  if state.marker_read < rules.marker.size and dot != rules.marker[state.marker_read] {
    return none
  }

  if dot != state.dot and 0 < state.width < limits.min { return none }
  if dot == state.dot and state.width >= limits.max { return none }
  if dot == Dot.dark and state.ink >= rules.ink { return none }
  if overlap_after(rules, state, dot) == rules.marker.size { return none }
  State {
    marker_read: min(state.marker_read + 1, rules.marker.size),
    overlap: overlap_after(rules, state, dot),
    dot,
    width: if dot == state.dot { state.width + 1 } else { 1 },
    ink: if dot == Dot.dark { state.ink + 1 } else { state.ink },
    checksum: u16(checksum_after(rules, state, dot)),
    phase: u16(phase_at(rules, state.phase + 1)),
  }
}

// The state without what `Scanner.step_simplified` forgets when this many dots are left.
pub spec fn simplified(rules: Rules, state: State, left: Int) -> SimplifiedState {
  limits = limits_on(rules, state.dot)
  width = if state.width + left <= limits.max { min(state.width, limits.min) } else { state.width }
  ink = if state.ink + left <= rules.ink { 0 } else { state.ink }
  SimplifiedState { stand_in: State { ..state, width, ink } }
}

pub spec fn simplified_after(rules: Rules, state: State, dot: Dot, left: Int) -> SimplifiedState? {
  simplified(rules, try state_after(rules, state, dot), left)
}

pub spec fn is_final(rules: Rules, state: State) -> Bool {
  state.marker_read >= rules.marker.size
    and state.width >= limits_on(rules, state.dot).min
    and state.checksum == 0
}

// A rule that's broken stays broken, whatever dots follow.
pub proof fn beginning_is_legal(rules: Rules, row: [Dot], size: Int) {
  require 0 <= size <= row.size
  require is_legal_so_far(rules, row) or is_legal(rules, row)
  claim is_legal_so_far(rules, row[..size])
}

// The overlap reaches the marker's size just when the new dot completes a later marker.
proof fn overlap_finds_marker(rules: Rules, row: [Dot], state: State, dot: Dot) {
  require describes(rules, row, state)
  claim overlap_after(rules, state, dot) == overlap_of((row + [dot])[1..], rules.marker)
  claim (overlap_after(rules, state, dot) == rules.marker.size)
    == (row.size >= rules.marker.size
      and has_marker_at(rules, row + [dot], row.size + 1 - rules.marker.size))

  if row.size > 0 { overlap_is_enough(row[1..], dot, rules.marker) }
}

proof fn accepted_dot_is_legal(rules: Rules, row: [Dot], state: State, dot: Dot, next: State) {
  require describes(rules, row, state), state_after(rules, state, dot) == next
  claim describes(rules, row + [dot], next)

  longer = row + [dot]
  overlap_finds_marker(rules, row, state, dot)
  prove every at in 1..longer.size - rules.marker.size {
    if has_marker_at(rules, longer, at) { has_marker_at(rules, row, at) }
  }

  prove is_run(longer, longer.size - next.width, longer.size)
  prove every end in 0..longer.size {
    every start in 0..end {
      if is_solid(longer, start, end) { is_solid(row, start, end) }
    }
  }

  // A solid stretch that ends at the new dot lies within the last bar or space, so isn't too wide.
  prove every start in 0..longer.size {
    if is_solid(longer, start, longer.size) {
      start >= longer.size - next.width and longer[start] == dot
    }
  }

  prove has_nothing_too_thin(rules, longer, longer.size)
}

proof fn refused_dot_is_illegal(rules: Rules, row: [Dot], state: State, dot: Dot) {
  require describes(rules, row, state), state_after(rules, state, dot) is none
  claim not is_legal_so_far(rules, row + [dot])

  longer = row + [dot]
  overlap_finds_marker(rules, row, state, dot)
  if row.size > 0 {
    prove if dot == state.dot {
      is_solid(longer, row.size - state.width, longer.size)
    } else {
      is_run(longer, row.size - state.width, row.size)
    }
  }
}

// The scanner takes a dot just when the row is still legal with it.
pub proof fn step_is_right(rules: Rules, row: [Dot], state: State, dot: Dot) {
  require describes(rules, row, state)
  claim if state_after(rules, state, dot) is some(next) {
    describes(rules, row + [dot], next)
  } else {
    not is_legal_so_far(rules, row + [dot])
  }

  if state_after(rules, state, dot) is some(next) {
    accepted_dot_is_legal(rules, row, state, dot, next)
  } else {
    refused_dot_is_illegal(rules, row, state, dot)
  }
}

pub proof fn ending_is_right(rules: Rules, row: [Dot], state: State) {
  require describes(rules, row, state)
  claim is_legal(rules, row) == is_final(rules, state)
}

// The number of ways to finish from a state with exactly `left` more dots. None is a broken row.
pub spec fn ways(rules: Rules, reached: State?, left: Int) -> Int {
  claim result >= 0
  decreases left

  state = reached else return 0
  if left <= 0 {
    return if is_final(rules, state) { 1 } else { 0 }
  }

  ways(rules, state_after(rules, state, :light), left - 1)
    + ways(rules, state_after(rules, state, :dark), left - 1)
}

// What's forgotten now would have been forgotten after the next dot anyway.
pub proof fn simplifying_early_is_safe(rules: Rules, state: State, dot: Dot, left: Int) {
  require left >= 0
  claim simplified_after(rules, simplified(rules, state, left + 1).stand_in, dot, left)
    == simplified_after(rules, state, dot, left)
}

proof fn simplifying_keeps_ways(rules: Rules, state: State, left: Int, more: Int) {
  require 0 <= more <= left
  claim ways(rules, simplified(rules, state, left).stand_in, more) == ways(rules, state, more)
  decreases more

  if more == 0 { return }
  simpler = simplified(rules, state, left).stand_in

  // After either dot, both states simplify to the same one, which has as many ways as each.
  simplifying_early_is_safe(rules, state, :light, left - 1)
  simplifying_early_is_safe(rules, state, :dark, left - 1)  // A dark dot is no different.
  if state_after(rules, state, :light) is some(next) {
    simplifying_keeps_ways(rules, next, left - 1, more - 1)
  }

  if state_after(rules, state, :dark) is some(next) {
    simplifying_keeps_ways(rules, next, left - 1, more - 1)
  }

  if state_after(rules, simpler, :light) is some(next) {
    simplifying_keeps_ways(rules, next, left - 1, more - 1)
  }

  if state_after(rules, simpler, :dark) is some(next) {
    simplifying_keeps_ways(rules, next, left - 1, more - 1)
  }
}

proof fn broken_row_has_no_endings(rules: Rules, row: [Dot], left: Int) {
  require not is_legal_so_far(rules, row)
  claim endings(rules, row, left) == 0
  decreases left

  if left <= 0 { return }

  broken_row_has_no_endings(rules, row + [Dot.light], left - 1)
  broken_row_has_no_endings(rules, row + [Dot.dark], left - 1)
}

// Counting by states gives the same answer as trying every way to finish the row.
pub proof fn ways_are_endings(rules: Rules, row: [Dot], reached: State?, left: Int) {
  require if reached is some(state) {
    describes(rules, row, state)
  } else {
    not is_legal_so_far(rules, row)
  }

  claim ways(rules, reached, left) == endings(rules, row, left)
  decreases left

  if reached is some(state) {
    if left <= 0 { return }

    // Each dot leads to a state that describes the longer row, or else breaks a rule.
    step_is_right(rules, row, state, :light)
    step_is_right(rules, row, state, :dark)
    ways_are_endings(rules, row + [Dot.light], state_after(rules, state, :light), left - 1)
    ways_are_endings(rules, row + [Dot.dark], state_after(rules, state, :dark), left - 1)
  } else {
    broken_row_has_no_endings(rules, row, left)
  }
}

pub proof fn ways_count_patterns(rules: Rules, length: Int) {
  claim ways(rules, blank, length) == pattern_count(rules, length)

  ways_are_endings(rules, [], blank, length)
}
