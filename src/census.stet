// Counts the legal patterns at each length in turn, without listing them.
import big { Nat }
import ./scanner { Scanner, State, blank }

// How many rows of one length reach each state without breaking a rule.
pub type Census { scanner: Scanner, pub readonly length: Size, rows: Map<State, Nat> }

// Starts at length 0.
pub fn Census.new(scanner: Scanner) -> Census {
  var rows = Map<State, Nat>()
  rows[blank] = Nat.from_u64(1)
  Census { scanner, length: 0, rows }
}

// Moves on to rows that are one dot longer.
pub fn Census.lengthen(edit self) {
  var longer = Map<State, Nat>()
  for state, count in @rows {
    add_rows(edit longer, @scanner.step(state, :light), count)
    add_rows(edit longer, @scanner.step(state, :dark), count)
  }

  @rows = longer
  @length += 1
}

fn add_rows(edit rows: Map<State, Nat>, reached: State?, count: Nat) {
  state = reached else return
  rows[state] = if rows.get(state) is some(earlier) { earlier.add(count) } else { count }
}

// Returns the number of legal patterns at this length.
pub fn Census.count(self) -> Nat {
  var total = Nat.zero()
  for state, count in @rows {
    if @scanner.can_end(state) { total = total.add(count) }
  }

  total
}

// No length has enough patterns. This is the most that any has.
pub data TooFew { most: Nat }

// Returns the census at the shortest length that has at least this many patterns.
//
// Counts can fall as well as rise with the length, so it tries each in turn. The ink budget and the
// widest space limit how long a row can be, so it runs out of rows in the end.
pub fn shortest(scanner: Scanner, needed: Nat) -> Census {
  var census = Census(scanner), most = Nat.zero()
  loop {
    count = census.count()
    if count.compare(needed) >= 0 { return census }
    if count.compare(most) > 0 { most = count }
    if census.rows.is_empty() { fail TooFew { most } }
    census.lengthen()
  }
}
