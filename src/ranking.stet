// Numbers the legal patterns of one length from 0, in dictionary order with light before dark.
//
// A pattern's number, or *rank*, is how many patterns come before it. Each of its dark dots passes
// over all the patterns that begin as it does and have a light dot there. So only counts are
// stored, and never the patterns (Cover, "Enumerative source encoding", 1973).
import big { Nat }
import ./dots { Dot }
import ./scanner { Scanner, State, blank }

// For each state that a row can be in with some number of dots left, the legal ways to finish it.
type Layer = Map<State, Nat>

pub type Ranking {
  pub readonly scanner: Scanner,
  pub readonly length: Size,
  layers: List<Layer>,  // indexed by the number of dots left
}

pub fn Ranking.new(scanner: Scanner, length: Size) -> Ranking {
  reached = reachable_states(scanner, length)
  var layers: List<Layer> = [last_layer(scanner, reached[length])]
  for left in 0..length {
    layers.push(layer_before(scanner, reached[length - left - 1], layers[left]))
  }

  Ranking { scanner, length, layers }
}

// Returns the states that rows can be in after each number of dots, from 0 to `length`.
fn reachable_states(scanner: Scanner, length: Size) -> List<List<State>> {
  var reached: List<List<State>> = [[blank]]
  for size in 0..length { reached.push(next_states(scanner, reached[size])) }
  reached
}

fn next_states(scanner: Scanner, states: [State]) -> List<State> {
  var found = Set<State>()
  for state in states {
    if scanner.step(state, :light) is some(next) { found.add(next) }
    if scanner.step(state, :dark) is some(next) { found.add(next) }
  }

  found.keys()
}

fn last_layer(scanner: Scanner, states: [State]) -> Layer {
  var layer = Layer()
  for state in states {
    layer[state] = if scanner.can_end(state) { Nat.from_u64(1) } else { Nat.zero() }
  }

  layer
}

fn layer_before(scanner: Scanner, states: [State], later: Layer) -> Layer {
  var layer = Layer()
  for state in states {
    by_light = ways_from(later, scanner.step(state, :light))
    layer[state] = by_light.add(ways_from(later, scanner.step(state, :dark)))
  }

  layer
}

// A dot that breaks a rule leads to no state, and so to no ways of finishing.
fn ways_from(layer: Layer, reached: State?) -> Nat {
  state = reached else return Nat.zero()
  layer[state]
}

// Returns the pattern with this rank, or none if there aren't that many.
pub fn Ranking.pattern(self, rank: Nat) -> List<Dot>? {
  if rank.compare(@layers[@length][blank]) >= 0 { return none }
  var row = List<Dot>(), state = blank, to_skip = copy rank
  for left in reverse 0..@length {
    var dot = Dot.light
    if to_skip.checked_sub(ways_from(@layers[left], @scanner.step(state, :light))) is some(rest) {
      to_skip = rest
      dot = :dark
    }

    row.push(dot)
    state = @scanner.step(state, dot) else panic("a dot that has patterns after it is legal")
  }

  row
}

// Returns the rank of a row of the right length. Fails with its first Fault if it's illegal.
pub fn Ranking.rank(self, row: [Dot]) -> Nat {
  require row.size == @length

  @scanner.check(row)
  var rank = Nat.zero(), state = blank
  for at, dot in row {
    if dot is :dark {
      rank = rank.add(ways_from(@layers[@length - at - 1], @scanner.step(state, :light)))
    }

    state = @scanner.step(state, dot) else panic("the row has been checked")
  }

  rank
}
