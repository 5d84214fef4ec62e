import ./fixtures { SmallBook, nat, serial_at, small_books }
import ./model { Model, all_rows, models, row_of }
import ./rules { Rules, Widths }

fn error_of(book: Codebook, row: Str) -> DecodeError? {
  _ = book.decode(row_of(row)) catch reason { return reason }
  none
}

// Why a row that has no serial is rejected, given the last serial's pattern.
fn expected_error(model: Model, last: Str, row: Str) -> DecodeError {
  length = last.size
  if row.size == length {
    if model.fault(row) is some(fault) { return :illegal(fault) }
    var shared: Size = 0
    while row[shared] == last[shared] { shared += 1 }
    return :unused(shared)
  }

  if model.fault_so_far(row.first_bytes(length)) is some(fault) { return :illegal(fault) }
  if row.size < length { return :too_short(row.size) }

  // The first extra dot can show that the bar or space before it was too thin.
  if model.fault_so_far(row[..length + 1]) is some(fault) and fault.problem is :too_thin(_) {
    return :illegal(fault)
  }

  :too_long(length)
}

test "just the first patterns of the shortest length decode, and other rows have the model's fault" {
  for model in models() {
    for SmallBook { book, length, used } in small_books(model, counts: [1, 2, 7], longest: 9) {
      expect book.encode(serial_at(-1)) is none and book.encode(serial_at(used.size)) is none
      for size in 0..=length + 2 {
        for row in all_rows(size) {
          if used.find(row) is some(position) {
            expect book.encode(serial_at(position)) == row_of(row)
            expect book.decode(row_of(row)) == serial_at(position)
          } else {
            expect error_of(book, row) == expected_error(model, used[used.size - 1], row)
          }
        }
      }
    }
  }
}

test "a wide serial survives, and a row with one dot changed never passes for it" {
  rules = Rules {
    bars: Widths { min: 2, max: 5 },
    spaces: Widths { min: 1, max: 4 },
    ink: 75,
    marker: row_of("111110111"),
  }

  serials = Serials { first: nat(1).shl(80), last: nat(3).shl(80) }
  book = Codebook(Scanner(rules), serials, 10_000)
  for serial in [serials.first, nat(1).shl(81).add(nat(12345)), serials.last] {
    row = book.encode(serial) else panic("it's in the range")
    expect book.decode(row) == serial
    for at in 0..row.size {
      var damaged = copy row
      damaged[at] = if row[at] is :dark { :light } else { :dark }
      other = book.decode(damaged) catch _ { continue }
      expect other != serial and book.encode(other) == damaged
    }
  }
}
