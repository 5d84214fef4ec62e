// Numbers the legal patterns of one length from 0, in dictionary order with light before dark.
//
// A pattern's number, or *rank*, is how many patterns come before it. Each of its dark dots passes
// over all the patterns that begin as it does and have a light dot there. So only counts are
// stored, and never the patterns (Cover, "Enumerative source encoding", 1973).
import big { Nat }
import ./dots { Dot }
import ./legality {
  endings, is_first_fault, is_legal, is_legal_so_far, pattern_count, patterns_before, rank_of,
  sorts_before,
}
import ./rules { Rules }
import ./scanner {
  Scanner, SimplifiedState, State, beginning_is_legal, blank, describes, ending_is_right,
  simplified, simplified_after, simplified_blank, simplifying_early_is_safe, state_after,
  step_is_right, ways, ways_are_endings, ways_count_patterns,
}

part proofs/ranking

// For each state that a row can be in with some number of dots left, the legal ways to finish it.
type Layer = Map<SimplifiedState, Nat>

pub type Ranking {
  pub readonly scanner: Scanner,
  pub readonly length: Size,
  layers: List<Layer>,  // indexed by the number of dots left
}
  claim @layers.size == @length + 1 and @layers[@length].has(simplified_blank)
  claim are_layers(@scanner.rules, @layers)

pub fn Ranking.new(scanner: Scanner, length: Size) -> Ranking {
  claim result.scanner == scanner and result.length == length

  reached = reachable_states(scanner, length)
  var layers: List<Layer> = [last_layer(scanner, reached[length])]
  for left in 0..length {
    invariant layers.size == left + 1 and are_layers(scanner.rules, layers)
    invariant every state in reached[length - left] { layers[left].has(state) }

    layers.push(layer_before(scanner, reached[length - left - 1], layers[left], left))
  }

  Ranking { scanner, length, layers }
}

// Returns the states that rows can be in after each number of dots, from 0 to `length`.
fn reachable_states(scanner: Scanner, length: Size) -> List<List<SimplifiedState>> {
  claim result.size == length + 1 and result[0] == [simplified_blank]
  claim every size in 0..length {
    has_successors(scanner.rules, result[size], result[size + 1], length - size - 1)
  }

  claim every states in result { can_go_on(scanner.rules, states) }
  claim never panics

  var reached: List<List<SimplifiedState>> = [[simplified_blank]]
  for size in 0..length {
    reached.push(next_states(scanner, reached[size], length - size - 1))
  }

  reached
}

fn next_states(scanner: Scanner, states: [SimplifiedState], left: Size) -> List<SimplifiedState> {
  proved require can_go_on(scanner.rules, states)
  claim has_successors(scanner.rules, states, result, left) and can_go_on(scanner.rules, result)
  claim never panics

  var found = Set<SimplifiedState>()
  for state in states {
    if scanner.step_simplified(state.stand_in, :light, left) is some(next) { found.add(next) }
    if scanner.step_simplified(state.stand_in, :dark, left) is some(next) { found.add(next) }
  }

  found.keys()
}

fn last_layer(scanner: Scanner, states: [SimplifiedState]) -> Layer {
  claim has_right_counts(scanner.rules, result, 0)
  claim every state in states { result.has(state) }

  var layer = Layer()
  for state in states {
    layer[state] = if scanner.can_end(state.stand_in) { Nat.from_u64(1) } else { Nat.zero() }
  }

  layer
}

fn layer_before(scanner: Scanner, states: [SimplifiedState], later: Layer, left: Size) -> Layer {
  proved require can_go_on(scanner.rules, states)
  proved require every state in states { leads_into(scanner.rules, state, later, left) }
  claim if has_right_counts(scanner.rules, later, left) {
    has_right_counts(scanner.rules, result, left + 1)
  }

  claim every state in states { result.has(state) }
  claim every state, _ in result { states.has(state) }
  claim never panics

  var layer = Layer()
  for state in states {
    by_light = ways_from(later, scanner.step_simplified(state.stand_in, :light, left))
    layer[state] =
      by_light.add(ways_from(later, scanner.step_simplified(state.stand_in, :dark, left)))
  }

  layer
}

// A dot that breaks a rule leads to no state, and so to no ways of finishing.
fn ways_from(layer: Layer, reached: SimplifiedState?) -> Nat {
  state = reached else return Nat.zero()
  layer[state]
}

// Returns the number of ways to finish from this exact state with a light dot and then `left` more.
fn Ranking.ways_after_light(self, state: State, left: Size) -> Nat {
  proved require left < @length
    and @layers[left + 1].has(simplified(@scanner.rules, state, left + 1))
    and state.overlap < @scanner.rules.marker.size
  claim result.value() == ways(@scanner.rules, state_after(@scanner.rules, state, :light), left)
  claim never panics

  ways_from(@layers[left], @scanner.step_simplified(state, :light, left))
}

// Returns the pattern with this rank, or none if there aren't that many.
//
// It walks with the row's exact state, since only that describes the row, and so shows that it's
// legal. It simplifies the state just to look up a count, which is the same for both.
pub fn Ranking.pattern(self, rank: Nat) -> List<Dot>? {
  claim (result is none) == (rank.value() >= pattern_count(@scanner.rules, @length))
  claim if result is some(row) {
    row.size == @length
      and is_legal(@scanner.rules, row)
      and rank_of(@scanner.rules, row) == rank.value()
  }

  claim never panics

  proof ways_count_patterns(@scanner.rules, @length)
  if rank.compare(@layers[@length][simplified_blank]) >= 0 { return none }
  var row = List<Dot>(), state = blank, to_skip = copy rank
  for left in reverse 0..@length {
    invariant row.size == @length - left and describes(@scanner.rules, row, state)
    invariant @layers[left].has(simplified(@scanner.rules, state, left))
    invariant to_skip.value() < ways(@scanner.rules, state, left)
    invariant patterns_before(@scanner.rules, row, @length) + to_skip.value() == rank.value()

    var dot = Dot.light
    if to_skip.checked_sub(@ways_after_light(state, left)) is some(rest) {
      to_skip = rest
      dot = :dark
    }

    prove to_skip.value() < ways(@scanner.rules, state_after(@scanner.rules, state, dot), left)
    proof one_more_dot(@scanner.rules, row, state, dot, @length)
    proof simplifying_early_is_safe(@scanner.rules, state, dot, left)
    row.push(dot)
    state = @scanner.step(state, dot) else panic("a dot that has patterns after it is legal")
  }

  proof ending_is_right(@scanner.rules, row, state)
  row
}

// Returns the rank of a row of the right length. Fails with its first Fault if it's illegal.
//
// Like `pattern`, it walks with the exact state, which describes the row, and looks up simplified
// ones, since the layers keep no others.
pub fn Ranking.rank(self, row: [Dot]) -> Nat {
  require row.size == @length
  claim succeeds == is_legal(@scanner.rules, row)
  claim if succeeds { result.value() == rank_of(@scanner.rules, row) }
  claim if fails fault { is_first_fault(@scanner.rules, row, fault) }
  claim never panics

  @scanner.check(row)
  var rank = Nat.zero(), state = blank
  for at, dot in row {
    // The state is exact, and the layer has its simplified form.
    invariant describes(@scanner.rules, row[..at], state)
    invariant @layers[@length - at].has(simplified(@scanner.rules, state, @length - at))
    invariant rank.value() == patterns_before(@scanner.rules, row[..at], @length)

    proof one_more_dot(@scanner.rules, row[..at], state, dot, @length)
    proof beginning_is_legal(@scanner.rules, row, at + 1)
    proof simplifying_early_is_safe(@scanner.rules, state, dot, @length - at - 1)
    if dot is :dark { rank = rank.add(@ways_after_light(state, @length - at - 1)) }

    state = @scanner.step(state, dot) else panic("the row has been checked")
  }

  rank
}
