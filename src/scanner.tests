import ./model { all_rows, models, row_of }
import ./rules { Widths }

fn Scanner.fault(self, row: Str) -> Fault? {
  @check(row_of(row)) catch fault { return fault }
  none
}

fn fault_in(row: Str) -> Fault? {
  scanner = Scanner(Rules {
    bars: Widths { min: 2, max: 4 },
    spaces: Widths { min: 2, max: 3 },
    ink: 9,
    marker: row_of("111100"),
  })

  scanner.fault(row)
}

test "each kind of fault names its dots" {
  expect fault_in("1111001100111") is none
  expect fault_in("111000") == Fault { problem: :marker_missing, start: 3, end: 4 }
  expect fault_in("1111") == Fault { problem: :marker_missing, start: 4, end: 5 }
  expect fault_in("") == Fault { problem: :marker_missing, start: 0, end: 1 }
  expect fault_in("111100111100") == Fault { problem: :marker_repeated, start: 6, end: 12 }
  expect fault_in("111100100") == Fault { problem: :too_thin(:dark), start: 6, end: 7 }
  expect fault_in("111100110") == Fault { problem: :too_thin(:light), start: 8, end: 9 }
  expect fault_in("111100111111") == Fault { problem: :too_wide(:dark), start: 6, end: 11 }
  expect fault_in("11110000") == Fault { problem: :too_wide(:light), start: 4, end: 8 }
  expect fault_in("11110011100111") == Fault { problem: :too_much_ink, start: 13, end: 14 }
}

test "of several faults, the first is reported" {
  expect fault_in("111100100001") == Fault { problem: :too_thin(:dark), start: 6, end: 7 }
}

test "a wrong checksum names the whole row, unless there's another fault" {
  scanner = Scanner(Rules {
    bars: Widths { min: 2, max: 5 },
    spaces: Widths { min: 2, max: 4 },
    ink: 28,
    marker: row_of("1111100"),
    modulus: 7,
  })

  expect scanner.fault("111110011111") is none
  expect scanner.fault("111110011") == Fault { problem: :wrong_checksum(6), start: 0, end: 9 }
  expect scanner.fault("11111001") == Fault { problem: :too_thin(:dark), start: 7, end: 8 }
  expect scanner.fault("11111") == Fault { problem: :marker_missing, start: 5, end: 6 }
}

// The last dot of each row shows two faults. A space has to be 2 or 3 dots wide.
table Tie          | widest_bar: Size | marker: Str | ink: Size | row: Str | reported: Problem {
  missing_and_thin | 3                | "100"       | 9         | "101"    | :marker_missing
  missing_and_wide | 2                | "110"       | 9         | "111"    | :marker_missing
  missing_and_ink  | 3                | "110"       | 2         | "111"    | :marker_missing
  thin_and_ink     | 3                | "11"        | 2         | "1101"   | :too_thin(:light)
  thin_and_repeat  | 3                | "1"         | 9         | "101"    | :too_thin(:light)
  wide_and_ink     | 2                | "001"       | 2         | "00111"  | :too_wide(:dark)
  wide_and_repeat  | 2                | "11"        | 9         | "111"    | :too_wide(:dark)
  ink_and_repeat   | 3                | "11"        | 2         | "111"    | :too_much_ink
}

test "of two faults that show at one dot, the same kind is always reported" {
  for tie in Tie.all {
    scanner = Scanner(Rules {
      bars: Widths { min: 1, max: tie.widest_bar },
      spaces: Widths { min: 2, max: 3 },
      ink: tie.ink,
      marker: row_of(tie.marker),
    })

    expect scanner.fault(tie.row)?.problem == tie.reported
  }
}

test "a row passes exactly when the model calls it legal, or else has the model's fault" {
  for model in models() {
    scanner = Scanner(model.rules())
    for length in 0..=9 {
      for row in all_rows(length) {
        expect (scanner.check(row_of(row)) succeeds) == model.is_legal(row)
        expect scanner.fault(row) == model.fault(row)
      }
    }
  }
}
