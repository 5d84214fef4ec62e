part of ranking

// The layer's counts are right for this many dots left.
spec fn has_right_counts(rules: Rules, layer: Layer, left: Int) -> Bool {
  every state, count in layer { count.value() == ways(rules, state.stand_in, left) }
}

// Whichever dot comes after this state, the later layer has a count for it.
spec fn leads_into(rules: Rules, state: SimplifiedState, later: Layer, left: Int) -> Bool {
  (if simplified_after(rules, state.stand_in, :light, left) is some(next) { later.has(next) })
    and (if simplified_after(rules, state.stand_in, :dark, left) is some(next) { later.has(next) })
}

spec fn are_layers(rules: Rules, layers: [Layer]) -> Bool {
  (every left, layer in layers { has_right_counts(rules, layer, left) })
    and every left in 1..layers.size {
      every state, _ in layers[left] { leads_into(rules, state, layers[left - 1], left - 1) }
    }
}

// None of these states has completed a second marker, so the scanner can take a dot in each.
spec fn can_go_on(rules: Rules, states: [SimplifiedState]) -> Bool {
  every state in states { state.stand_in.overlap < rules.marker.size }
}

spec fn has_successors(
  rules: Rules,
  states: [SimplifiedState],
  later: [SimplifiedState],
  left: Int,
) -> Bool {
  every state in states {
    (if simplified_after(rules, state.stand_in, :light, left) is some(next) { later.has(next) })
      and (if simplified_after(rules, state.stand_in, :dark, left) is some(next) {
        later.has(next)
      })
  }
}

// What one more dot does to the state and to the rank.
proof fn one_more_dot(rules: Rules, row: [Dot], state: State, dot: Dot, length: Int) {
  require describes(rules, row, state)
  claim if state_after(rules, state, dot) is some(next) {
    describes(rules, row + [dot], next)
  } else {
    not is_legal_so_far(rules, row + [dot])
  }

  claim patterns_before(rules, row + [dot], length)
    == patterns_before(rules, row, length)
      + if dot is :dark {
        ways(rules, state_after(rules, state, :light), length - row.size - 1)
      } else {
        0
      }

  step_is_right(rules, row, state, dot)

  // The patterns that a dark dot passes over are those with a light one in its place.
  step_is_right(rules, row, state, :light)
  ways_are_endings(
    rules,
    row + [Dot.light],
    state_after(rules, state, :light),
    length - row.size - 1,
  )
}

// The patterns that share a beginning have consecutive ranks.
proof fn rank_lies_in_block(rules: Rules, row: [Dot], size: Int) {
  require is_legal(rules, row), 0 <= size <= row.size
  claim 0
    <= rank_of(rules, row) - patterns_before(rules, row[..size], row.size)
    < endings(rules, row[..size], row.size - size)
  decreases row.size - size

  if size < row.size { rank_lies_in_block(rules, row, size + 1) }
}

proof fn equal_ranks_begin_alike(rules: Rules, a: [Dot], b: [Dot], size: Int) {
  require is_legal(rules, a), is_legal(rules, b), 0 <= size <= a.size, a.size == b.size
  require rank_of(rules, a) == rank_of(rules, b)
  claim a[..size] == b[..size]
  decreases size

  if size == 0 { return }
  equal_ranks_begin_alike(rules, a, b, size - 1)
  rank_lies_in_block(rules, a, size)
  rank_lies_in_block(rules, b, size)
}

// No two patterns of one length have the same rank.
pub proof fn ranks_are_distinct(rules: Rules, a: [Dot], b: [Dot]) {
  require is_legal(rules, a), is_legal(rules, b), a.size == b.size
  claim if rank_of(rules, a) == rank_of(rules, b) { a == b }

  if rank_of(rules, a) == rank_of(rules, b) { equal_ranks_begin_alike(rules, a, b, a.size) }
}

// Two patterns that begin alike are ranked by the dot at which they part.
proof fn parting_decides_rank(rules: Rules, a: [Dot], b: [Dot], size: Int) {
  require is_legal(rules, a), is_legal(rules, b), 0 <= size <= a.size, a.size == b.size
  require a[..size] == b[..size]
  claim sorts_before(a, b) == (rank_of(rules, a) < rank_of(rules, b))
  decreases a.size - size

  if size == a.size { return }
  if a[size] == b[size] {
    parting_decides_rank(rules, a, b, size + 1)
  } else {
    rank_lies_in_block(rules, a, size + 1)
    rank_lies_in_block(rules, b, size + 1)
  }
}

pub proof fn ranks_are_in_dictionary_order(rules: Rules, a: [Dot], b: [Dot]) {
  require is_legal(rules, a), is_legal(rules, b), a.size == b.size
  claim sorts_before(a, b) == (rank_of(rules, a) < rank_of(rules, b))

  parting_decides_rank(rules, a, b, 0)
}
