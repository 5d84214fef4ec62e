// Counts the legal patterns at each length in turn, without listing them.
import big { Nat }
import ./legality { pattern_count }
import ./rules { Rules }
import ./scanner { Scanner, SimplifiedState, blank, simplified_blank, ways, ways_count_patterns }

// How many rows of one length reach each state without breaking a rule.
pub type Census {
  pub readonly scanner: Scanner,
  pub readonly length: Size,
  pub readonly longest: Size,  // the last length that may be counted
  rows: Map<SimplifiedState, Nat>,
}
  claim @length <= @longest

  // Finishing these rows in every legal way gives the count at any length from here to the longest.
  claim every total: Size {
    if @length <= total <= @longest {
      finished(@scanner.rules, @rows.entry_list(), total - @length)
        == pattern_count(@scanner.rules, total)
    }
  }
  claim every state, _ in @rows { state.stand_in.overlap < @scanner.rules.marker.size }

// The number of patterns that these rows make with `left` more dots.
spec fn finished(rules: Rules, rows: [MapEntry<SimplifiedState, Nat>], left: Int) -> Int {
  rows.sum(entry => entry.value.value() * ways(rules, entry.key.stand_in, left))
}

// Starts at length 0.
pub fn Census.new(scanner: Scanner, longest: Size) -> Census {
  claim result.scanner == scanner and result.length == 0 and result.longest == longest

  prove every total: Size {
    ways(scanner.rules, blank, total) == pattern_count(scanner.rules, total)
  } by {
    ways_count_patterns(scanner.rules, total)
  }

  var rows = Map<SimplifiedState, Nat>()
  rows[simplified_blank] = Nat.from_u64(1)
  Census { scanner, length: 0, longest, rows }
}

// Moves on to rows that are one dot longer.
pub fn Census.lengthen(edit self) {
  proved require @length < @longest
  claim @scanner == old @scanner and @length == old @length + 1 and @longest == old @longest

  left = @longest - @length - 1
  var longer = Map<SimplifiedState, Nat>()
  for state, count in @rows {
    invariant every next, _ in longer { next.stand_in.overlap < @scanner.rules.marker.size }
    invariant every more in 0..left + 1 {
      finished(@scanner.rules, longer.entry_list(), more)
        == finished(@scanner.rules, @rows.entry_list()[..@rows.size - _rest.size()], more + 1)
    }

    add_rows(edit longer, @scanner.step_simplified(state.stand_in, :light, left), count)
    add_rows(edit longer, @scanner.step_simplified(state.stand_in, :dark, left), count)
  }

  @rows = longer
  @length += 1
}

fn add_rows(edit rows: Map<SimplifiedState, Nat>, reached: SimplifiedState?, count: Nat) {
  claim every rules: Rules {
    every left: Size {
      finished(rules, rows.entry_list(), left)
        == finished(rules, (old rows).entry_list(), left)
          + count.value() * ways(rules, reached?.stand_in, left)
    }
  }

  state = reached else return
  rows[state] = if rows.get(state) is some(earlier) { earlier.add(count) } else { count }
}

// Returns the number of legal patterns at this length.
pub fn Census.count(self) -> Nat {
  claim result.value() == pattern_count(@scanner.rules, @length)

  var total = Nat.zero()
  for state, count in @rows {
    invariant total.value()
      == finished(@scanner.rules, @rows.entry_list()[..@rows.size - _rest.size()], 0)

    if @scanner.can_end(state.stand_in) { total = total.add(count) }
  }

  total
}

// The most dots that a pattern may have, which is the width of the print head.
pub type MaxLength = Int where 1 <= it <= 1_000_000

// No length up to the maximum has enough patterns. This is the most that any of them has.
pub data TooFew { most: Nat }

pub spec fn is_highest_count(rules: Rules, max_length: Int, count: Int) -> Bool {
  (every length in 0..max_length + 1 { pattern_count(rules, length) <= count })
    and any length in 1..max_length + 1 { pattern_count(rules, length) == count }
}

// Returns the census at the shortest length that has at least this many patterns.
//
// Counts can fall as well as rise with the length, so it tries each in turn. It gives up at the
// maximum, or sooner if no row can go on.
pub fn shortest(scanner: Scanner, needed: Nat, max_length: MaxLength) -> Census {
  claim terminates
  claim if succeeds {
    result.scanner == scanner
      and result.length <= max_length
      and pattern_count(scanner.rules, result.length) >= needed.value()
      and every shorter in 0..result.length {
        pattern_count(scanner.rules, shorter) < needed.value()
      }
  }

  claim if fails too_few {
    too_few.most.value() < needed.value()
      and is_highest_count(scanner.rules, max_length, too_few.most.value())
  }

  var census = Census(scanner, max_length), most = Nat.zero()
  loop {
    invariant census.longest == max_length
    invariant every shorter in 0..census.length {
      pattern_count(scanner.rules, shorter) < needed.value()
        and pattern_count(scanner.rules, shorter) <= most.value()
    }

    invariant if census.length == 0 {
      most.value() == 0
    } else {
      any shorter in 0..census.length { pattern_count(scanner.rules, shorter) == most.value() }
    }

    decreases max_length - census.length

    count = census.count()
    if count.compare(needed) >= 0 { return census }
    if count.compare(most) > 0 { most = count }
    if census.length == max_length or census.rows.is_empty() { fail TooFew { most } }
    census.lengthen()
  }
}
