import ./model { Model, models, row_of }
import ./rules { Rules, Widths }

fn count_at(rules: Rules, length: Int) -> Text {
  var census = Census(Scanner(rules))
  while census.length < length { census.lengthen() }
  census.count().decimal()
}

test "the counts are those of trying every row" {
  for model in models() {
    for length in 0..=10 {
      expect count_at(model.rules(), length) == "{model.patterns(length).size}"
    }
  }
}

// A marker of 110 rules out any later bar of two dots, except at the very end. So the 200 dots
// after it are a row with no two dark dots together, or such a row of 199 that ends in a dark dot
// and then has one more. Those number F(202) and F(199), where F is the Fibonacci sequence.
test "a count far beyond 64 bits is exact" {
  rules = Rules {
    bars: Widths { min: 1, max: 2 },
    spaces: Widths { min: 1, max: 1000 },
    ink: 1000,
    marker: row_of("110"),
  }

  expect count_at(rules, 203) == "907947388330615906394593939394821238467652"
}
