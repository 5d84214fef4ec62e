import ./fixtures { nat }
import ./model { models, row_of }

test "the ranks are the positions in the model's list of patterns" {
  for model in models() {
    for length in 0..=10 {
      ranking = Ranking(Scanner(model.rules()), length)
      patterns = model.patterns(length)
      for position, pattern in patterns {
        rank = nat(position)
        expect ranking.pattern(rank) == row_of(pattern)
        expect ranking.rank(row_of(pattern)) == rank
      }

      expect ranking.pattern(nat(patterns.size)) is none
    }
  }
}

fn largest_layer(rules: Rules, length: Size) -> Int? {
  Ranking(Scanner(rules), length).layers.map(layer => layer.size).max()
}

test "with limits that no row can break, longer rows keep no more counts for each dot" {
  for model in models() {
    for at, rules in model.without_limits(60) {
      expect largest_layer(model.without_limits(120)[at], 120) == largest_layer(rules, 60)
    }
  }
}
