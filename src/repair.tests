import ./fixtures { SmallBook, nat, serial_at, small_books }
import ./model { all_rows, checksum_models, differences, row_of }
import ./rules { Rules, Widths }
import ./scanner { Scanner }
import ./serials { Serials }

// Compares the row with every pattern that a small book uses.
fn expected_repair(used: [Text], row: Str) -> Repair? {
  var repairs = List<Repair>()
  for position, pattern in used {
    if pattern.size != row.size { continue }
    if differences(row, pattern) is [at] {
      repairs.push(Repair { serial: serial_at(position), at })
    }
  }

  if repairs is [only] { only } else { none }
}

test "a row is repaired just when it's one dot from exactly one of the patterns that are used" {
  for model in checksum_models() {
    for SmallBook { book, length, used } in small_books(model, counts: [1, 2, 7], longest: 10) {
      for size in length - 1..=length + 1 {
        for row in all_rows(size) {
          expect find_repair(book, row_of(row)) == expected_repair(used, row)
        }
      }
    }
  }
}

test "a flipped dot is caught and never repaired wrongly, and a large M always repairs it" {
  modulus = each(2, 3, 7, 30, 71, 1000)
  rules = Rules {
    bars: Widths { min: 1, max: 5 },
    spaces: Widths { min: 1, max: 4 },
    ink: 28,
    marker: row_of("1111100"),
    modulus,
  }

  book = Codebook(Scanner(rules), Serials { first: nat(0), last: nat(299) }, 10_000)
  for number in 0..300 {
    pattern = book.encode(nat(number)) else panic("it's in the range")
    for at in 0..pattern.size {
      misread = flip(pattern, at)
      expect book.ranking.scanner.check(misread) fails _
      if find_repair(book, misread) is some(repair) {
        expect repair == Repair { serial: nat(number), at }
      } else {
        expect modulus <= 2 * pattern.size
      }
    }
  }
}
