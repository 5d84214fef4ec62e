import ./fixtures { nat }
import ./model { Model, models, row_of }
import ./rules { Rules, Widths }

fn count_at(rules: Rules, length: Int) -> Text {
  var census = Census(Scanner(rules), length)
  while census.length < length { census.lengthen() }
  census.count().decimal()
}

test "the counts are those of trying every row" {
  for model in models() {
    for length in 0..=10 {
      expect count_at(model.rules(), length) == "{model.patterns(length).size}"
    }
  }
}

// A marker of 110 rules out any later bar of two dots, except at the very end. So the 200 dots
// after it are a row with no two dark dots together, or such a row of 199 that ends in a dark dot
// and then has one more. Those number F(202) and F(199), where F is the Fibonacci sequence.
test "a count far beyond 64 bits is exact" {
  rules = Rules {
    bars: Widths { min: 1, max: 2 },
    spaces: Widths { min: 1, max: 1000 },
    ink: 1000,
    marker: row_of("110"),
  }

  expect count_at(rules, 203) == "907947388330615906394593939394821238467652"
}

test "the shortest length is the first at which the model has enough" {
  for model in models() {
    scanner = Scanner(model.rules())
    var most = 0
    for length in 0..=10 {
      count = model.patterns(length).size
      for needed in most + 1..=count {
        expect shortest(scanner, nat(needed), 10_000).length == length
      }

      most = max(most, count)
    }
  }
}

test "up to each maximum, the search finds the model's highest count and refuses one more" {
  for model in models() {
    scanner = Scanner(model.rules())
    counts = List.filled_by(11, length => model.patterns(length).size)
    var best_length = 0
    for max_length in 1..=10 {
      if counts[max_length] > counts[best_length] { best_length = max_length }
      most = nat(counts[best_length])
      expect shortest(scanner, most, max_length).length == best_length
      expect shortest(scanner, most.add(nat(1)), max_length) fails TooFew { most }
    }
  }
}

test "the search ends when the ink runs out" {
  scanner = Scanner(Rules {
    bars: Widths { min: 4, max: 5 },
    spaces: Widths { min: 6, max: 6 },
    ink: 13,
    marker: row_of("11111000000"),
  })

  // A later bar of 5 can only come last, so no length has more than one pattern.
  expect shortest(scanner, nat(1), 10_000).length == 11
  expect shortest(scanner, nat(2), 10_000) fails TooFew { most: nat(1) }
}

test "a length is found even though shorter and longer ones have no patterns" {
  scanner = Scanner(Rules {
    bars: Widths { min: 5, max: 6 },
    spaces: Widths { min: 5, max: 6 },
    ink: 12,
    marker: row_of("1111110"),
  })

  expect [11, 13, 16, 17, 19].map(length => count_at(scanner.rules, length))
    == ["1", "0", "1", "2", "0"]
  expect shortest(scanner, nat(2), 10_000).length == 17
}

// A length's time and memory go by its number of states.
fn most_states(rules: Rules, longest: Size) -> Int {
  var census = Census(Scanner(rules), longest), most = 0
  while census.length < longest {
    census.lengthen()
    most = max(most, census.rows.size)
  }

  most
}

test "with limits that no row can break, longer rows need no more states at each length" {
  for model in models() {
    for at, rules in model.without_limits(60) {
      expect most_states(model.without_limits(120)[at], 120) == most_states(rules, 60)
    }
  }
}
