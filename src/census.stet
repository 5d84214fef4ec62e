// Counts the legal patterns at each length in turn, without listing them.
import big { Nat }
import ./scanner { Scanner, State, blank }

// How many rows of one length reach each state without breaking a rule.
pub type Census { scanner: Scanner, pub readonly length: Int, rows: Map<State, Nat> }

// Starts at length 0.
pub fn Census.new(scanner: Scanner) -> Census {
  var rows = Map<State, Nat>()
  rows[blank] = Nat.from_u64(1)
  Census { scanner, length: 0, rows }
}

// Moves on to rows that are one dot longer.
pub fn Census.lengthen(edit self) {
  var longer = Map<State, Nat>()
  for state, count in @rows {
    add_rows(edit longer, @scanner.step(state, :light), count)
    add_rows(edit longer, @scanner.step(state, :dark), count)
  }

  @rows = longer
  @length += 1
}

fn add_rows(edit rows: Map<State, Nat>, reached: State?, count: Nat) {
  state = reached else return
  rows[state] = if rows.get(state) is some(earlier) { earlier.add(count) } else { count }
}

// Returns the number of legal patterns at this length.
pub fn Census.count(self) -> Nat {
  var total = Nat.zero()
  for state, count in @rows {
    if @scanner.can_end(state) { total = total.add(count) }
  }

  total
}
