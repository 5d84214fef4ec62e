import ./model { all_rows, models, row_of }
import ./rules { Rules, Widths }

fn nat(number: Int) -> Nat { Nat.from_u64(u64(number)) }

test "of all short rows, just the first patterns of the shortest length are decoded" {
  for model in models() {
    by_length = List.filled_by(10, length => model.patterns(length))
    for count in [1, 2, 7] {
      length = by_length.find_where(patterns => patterns.size >= count) else continue
      used = by_length[length][..count]
      book = Codebook(Scanner(model.rules()), Serials { first: nat(50), last: nat(49 + count) })
      expect book.encode(nat(49)) is none and book.encode(nat(50 + count)) is none
      for size in 0..=length + 1 {
        for row in all_rows(size) {
          if used.find(row) is some(position) {
            expect book.encode(nat(50 + position)) == row_of(row)
            expect book.decode(row_of(row)) == nat(50 + position)
          } else {
            expect book.decode(row_of(row)) fails _
          }
        }
      }
    }
  }
}

test "a wide serial survives, and a row with one dot changed never passes for it" {
  rules = Rules {
    bars: Widths { min: 2, max: 5 },
    spaces: Widths { min: 1, max: 4 },
    ink: 75,
    marker: row_of("111110111"),
  }

  serials = Serials { first: nat(1).shl(80), last: nat(3).shl(80) }
  book = Codebook(Scanner(rules), serials)
  for serial in [serials.first, nat(1).shl(81).add(nat(12345)), serials.last] {
    row = book.encode(serial) else panic("it's in the range")
    expect book.decode(row) == serial
    for at in 0..row.size {
      var damaged = copy row
      damaged[at] = if row[at] is :dark { :light } else { :dark }
      other = book.decode(damaged) catch _ { continue }
      expect other != serial and book.encode(other) == damaged
    }
  }
}
