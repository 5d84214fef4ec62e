// Applies the rules to a row a dot at a time.
import ./dots { Dot }
import ./legality {
  checksum_of, endings, pattern_count, has_marker_at, has_no_later_marker, has_nothing_too_thin,
  has_nothing_too_wide, ink_in, is_fault, is_first_fault, is_legal, is_legal_so_far, is_run,
  is_solid, limits_on, goes_before, shows_at,
}
import ./marker { Finder, ends_with_part, overlap_is_enough, overlap_of }
import ./rules { Fault, Problem, Remainder, Rules }

part proofs/scanner, proofs/faults

// All that matters about a row's dots so far, exactly. Rows that reach the same state can be
// finished in the same ways.
pub data State {
  marker_read: Size,    // how many of the leading marker's dots have been read
  overlap: Size,        // the overlap with the marker, leaving out the row's first dot
  dot: Dot,             // what the last bar or space is made of
  width: Size,          // how wide it is so far
  ink: Size,            // how many dots are dark
  checksum: Remainder,  // the checksum of the dots so far
  phase: Remainder,     // how many dots have been read since the weights last began from 1
}

pub const blank = State {
  marker_read: 0,
  overlap: 0,
  dot: :light,
  width: 0,
  ink: 0,
  checksum: 0,
  phase: 0,
}

// A state that has forgotten how near its row is to any limit that the dots left can't break.
// Counts are kept by these, so that rows that differ only in that are counted together. Otherwise
// "no limit" would mean a count for each width, at each length.
//
// The stand-in can be finished in as many ways as the row's exact state. But its width and ink may
// be lower, so it's only good for counting, and not for saying anything about the row.
pub data SimplifiedState { stand_in: State }

pub const simplified_blank = SimplifiedState { stand_in: blank }

pub type Scanner { pub readonly rules: Rules, finder: Finder }
  claim @finder.marker == @rules.marker

pub fn Scanner.new(rules: Rules) -> Scanner {
  claim result.rules == rules
  claim never panics
  claim terminates

  Scanner { rules, finder: Finder(rules.marker) }
}

fn Scanner.next_overlap(self, state: State, dot: Dot) -> Size {
  if state.marker_read == 0 { 0 } else { @finder.advance(state.overlap, dot) }
}

// Returns the reason that this dot can't come next, if there is one.
fn Scanner.problem_with(self, state: State, dot: Dot) -> Problem? {
  if @rules.marker.get(state.marker_read) is some(wanted) and dot != wanted {
    return :marker_missing
  }

  limits = @rules.widths(state.dot)
  if dot != state.dot and 0 < state.width < limits.min { return :too_thin(state.dot) }
  if dot == state.dot and state.width >= limits.max { return :too_wide(dot) }
  if dot is :dark and state.ink >= @rules.ink { return :too_much_ink }
  if @next_overlap(state, dot) == @rules.marker.size { return :marker_repeated }
  none
}

// Returns the reason that the row can't end here, if there is one.
fn Scanner.problem_at_end(self, state: State) -> Problem? {
  if state.marker_read < @rules.marker.size { return :marker_missing }
  if state.width < @rules.widths(state.dot).min { return :too_thin(state.dot) }
  if state.checksum != 0 { return :wrong_checksum(state.checksum) }
  none
}

// Returns the checksum and the phase after one more dot. If there's no modulus they stay 0, and so
// add no states.
fn Scanner.weigh(self, state: State, dot: Dot) -> (Remainder, Remainder) {
  modulus = @rules.modulus else return (0, 0)
  weight = state.phase + 1
  total = if dot is :dark { state.checksum + weight } else { state.checksum }
  (u16(total % modulus), u16(weight % (modulus - 1)))
}

fn Scanner.advance(self, state: State, dot: Dot) -> State {
  (checksum, phase) = @weigh(state, dot)
  State {
    marker_read: min(state.marker_read + 1, @rules.marker.size),
    overlap: @next_overlap(state, dot),
    dot,
    width: if dot == state.dot { state.width + 1 } else { 1 },
    ink: if dot is :dark { state.ink + 1 } else { state.ink },
    checksum,
    phase,
  }
}

// Returns the state after one more dot, or none if that dot would break a rule.
pub fn Scanner.step(self, state: State, dot: Dot) -> State? {
  proved require state.overlap < @rules.marker.size
  claim result == state_after(@rules, state, dot)
  claim never panics

  if @problem_with(state, dot) is none { @advance(state, dot) } else { none }
}

// Like `step`, but simplifies the new state for a row that will have at most `left` more dots.
pub fn Scanner.step_simplified(self, state: State, dot: Dot, left: Size) -> SimplifiedState? {
  proved require state.overlap < @rules.marker.size
  claim result == simplified_after(@rules, state, dot, left)

  // What's forgotten changes no count, so a limit that can be reached is still kept exactly.
  claim every more in 0..left + 1 {
    ways(@rules, result?.stand_in, more) == ways(@rules, state_after(@rules, state, dot), more)
  } by {
    if state_after(@rules, state, dot) is some(next) {
      simplifying_keeps_ways(@rules, next, left, more)
    }
  }

  claim never panics

  var next = try @step(state, dot)
  limits = @rules.widths(dot)
  if next.width + left <= limits.max { next.width = min(next.width, limits.min) }
  if next.ink + left <= @rules.ink { next.ink = 0 }
  SimplifiedState { stand_in: next }
}

// Returns true if a row that ends in this state is legal.
pub fn Scanner.can_end(self, state: State) -> Bool {
  claim result == is_final(@rules, state)

  @problem_at_end(state) is none
}

// Finds the dots to blame for a problem that came to light after `read` dots.
fn Scanner.locate(self, problem: Problem, state: State, read: Size) -> Fault {
  (start, end) = match problem {
    :marker_missing | :too_much_ink => (read, read + 1)
    :marker_repeated => (read + 1 - @rules.marker.size, read + 1)
    :too_thin(_) => (read - state.width, read)
    :too_wide(_) => (read - state.width, read + 1)
    :wrong_checksum(_) => (0, read)
  }

  Fault { problem, start, end }
}

// Reads the beginning of a row, whose last bar or space may still grow. Fails with the first Fault.
pub fn Scanner.scan(self, row: [Dot]) -> State {
  claim if succeeds { describes(@rules, row, result) }
  claim if fails fault {
    is_first_fault(@rules, row, fault)
      and shows_at(fault) < row.size
      and not is_legal_so_far(@rules, row)
  }

  claim never panics

  var state = blank
  for at, dot in row {
    // The state sums up the dots so far, which have broken no rule.
    invariant describes(@rules, row[..at], state)

    proof step_is_right(@rules, row[..at], state, dot)

    if @problem_with(state, dot) is some(problem) {
      fault = @locate(problem, state, at)
      proof fault_is_first(@rules, row, at, state, fault)
      fail fault
    }

    state = @advance(state, dot)
  }

  state
}

// Fails with the first Fault, unless the row is a legal pattern.
pub fn Scanner.check(self, row: [Dot]) {
  claim succeeds == is_legal(@rules, row)
  claim if fails fault { is_first_fault(@rules, row, fault) }

  prove if is_legal(@rules, row) { is_legal_so_far(@rules, row) } by {
    beginning_is_legal(@rules, row, row.size)
  }

  state = @scan(row)
  if @problem_at_end(state) is some(problem) { fail @locate(problem, state, row.size) }
}
