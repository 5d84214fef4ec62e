import ./fixtures { SmallBook, serial_at, small_books }
import ./model { all_rows, differences, models, row_of }

test "a used pattern is found backward, unless there's a checksum and another is a dot away" {
  var found = 0, withheld = 0
  for model in models() {
    for SmallBook { book, length, used } in small_books(model, counts: [1, 2, 7, 20], longest: 10) {
      for size in length - 1..=length + 1 {
        for row in all_rows(size) {
          reversal = find_reversal(book, row_of(row))
          position = used.find_where(pattern => pattern.bytes == row.bytes.reversed()) else {
            expect reversal is none
            continue
          }

          if model.modulus is not none
              and used.any(pattern => differences(row, pattern).size == 1) {
            expect reversal is none
            withheld += 1
          } else {
            expect reversal == serial_at(position)
            found += 1
          }
        }
      }
    }
  }

  expect found > 0 and withheld > 0
}
