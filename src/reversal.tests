import ./model { all_rows, models, row_of }
import ./scanner { Scanner }
import ./serials { Serials }

fn nat(number: Int) -> Nat { Nat.from_u64(u64(number)) }

test "a used pattern is found backward, unless there's a checksum and another is a dot away" {
  var found = 0, withheld = 0
  for model in models() {
    by_length = List.filled_by(11, length => model.patterns(length))
    for count in [1, 2, 7, 20] {
      length = by_length.find_where(patterns => patterns.size >= count) else continue
      used = by_length[length][..count]
      serials = Serials { first: nat(50), last: nat(49 + count) }
      book = Codebook(Scanner(model.rules()), serials, 10_000)
      for size in length - 1..=length + 1 {
        for row in all_rows(size) {
          reversal = find_reversal(book, row_of(row))
          position = used.find_where(pattern => pattern.bytes == row.bytes.reversed()) else {
            expect reversal is none
            continue
          }

          if model.modulus is not none and used.any(pattern => differences(pattern, row) == 1) {
            expect reversal is none
            withheld += 1
          } else {
            expect reversal == nat(50 + position)
            found += 1
          }
        }
      }
    }
  }

  expect found > 0 and withheld > 0
}

fn differences(pattern: Str, row: Str) -> Int {
  var total = 0
  for at in 0..row.size {
    if row[at] != pattern[at] { total += 1 }
  }

  total
}
