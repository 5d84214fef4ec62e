part of scanner

// The faults that show at this index, in terms of the state after the dots before it.
spec fn state_shows(rules: Rules, row: [Dot], at: Int, state: State, fault: Fault) -> Bool {
  next = row.get(at)
  shows_at(fault) == at and match fault.problem {
    :marker_missing =>
      fault.start == at and 0 <= at < rules.marker.size and next != rules.marker[at]
    :too_thin(dot) => fault.start == at - state.width
      and dot == state.dot
      and next != dot
      and 0 < state.width < limits_on(rules, dot).min
    :too_wide(dot) => fault.start == at - state.width
      and dot == state.dot
      and next == dot
      and state.width >= limits_on(rules, dot).max
    :too_much_ink => fault.start == at and next == Dot.dark and state.ink >= rules.ink
    :marker_repeated => fault.start == at + 1 - rules.marker.size
      and next is some(dot)
      and overlap_after(rules, state, dot) == rules.marker.size
    :wrong_checksum(checksum) =>
      fault.start == 0 and next is none and checksum == state.checksum and checksum != 0
  }
}

proof fn state_shows_faults(rules: Rules, row: [Dot], at: Int, state: State, fault: Fault) {
  require 0 <= at <= row.size, describes(rules, row[..at], state), shows_at(fault) == at
  claim is_fault(rules, row, fault) == state_shows(rules, row, at, state, fault)

  match fault.problem {
    :marker_missing | :too_much_ink | :wrong_checksum(_) => {}
    :marker_repeated => if at < row.size { overlap_finds_marker(rules, row[..at], state, row[at]) }
    :too_thin(_) | :too_wide(_) => if at > 0 {
      prove is_solid(row, at - state.width, at)
      prove state.width <= limits_on(rules, state.dot).max
    }
  }
}

// The first fault is the one that wins the tie at the first dot where any shows.
proof fn fault_is_first(rules: Rules, row: [Dot], at: Int, state: State, fault: Fault) {
  require 0 <= at <= row.size, describes(rules, row[..at], state)
  require state_shows(rules, row, at, state, fault)
  require every other: Fault {
    if state_shows(rules, row, at, state, other) { other == fault or goes_before(fault, other) }
  }

  claim is_first_fault(rules, row, fault)

  // What the state shows is a fault of the row.
  state_shows_faults(rules, row, at, state, fault)

  // No other fault shows sooner, and the state shows any that ties with this one.
  prove every other: Fault {
    if is_fault(rules, row, other) { other == fault or goes_before(fault, other) }
  }
}
