import ./model { all_rows, models, row_of }
import ./rules { Widths }

fn fault_in(row: Str) -> Fault? {
  scanner = Scanner(Rules {
    bars: Widths { min: 2, max: 4 },
    spaces: Widths { min: 2, max: 3 },
    ink: 9,
    marker: row_of("111100"),
  })

  scanner.check(row_of(row)) catch fault { return fault }
  none
}

test "each kind of fault names its dots" {
  expect fault_in("1111001100111") is none
  expect fault_in("111000") == Fault { problem: :marker_missing, start: 3, end: 4 }
  expect fault_in("1111") == Fault { problem: :marker_missing, start: 4, end: 5 }
  expect fault_in("") == Fault { problem: :marker_missing, start: 0, end: 1 }
  expect fault_in("111100111100") == Fault { problem: :marker_repeated, start: 6, end: 12 }
  expect fault_in("111100100") == Fault { problem: :too_thin(:dark), start: 6, end: 7 }
  expect fault_in("111100110") == Fault { problem: :too_thin(:light), start: 8, end: 9 }
  expect fault_in("111100111111") == Fault { problem: :too_wide(:dark), start: 6, end: 11 }
  expect fault_in("11110000") == Fault { problem: :too_wide(:light), start: 4, end: 8 }
  expect fault_in("11110011100111") == Fault { problem: :too_much_ink, start: 13, end: 14 }
}

test "of several faults, the first is reported" {
  expect fault_in("111100100001") == Fault { problem: :too_thin(:dark), start: 6, end: 7 }
}

test "a row passes exactly when the model calls it legal" {
  for model in models() {
    scanner = Scanner(model.rules())
    for length in 0..=9 {
      for row in all_rows(length) {
        expect (scanner.check(row_of(row)) succeeds) == model.is_legal(row)
      }
    }
  }
}
