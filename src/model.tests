// A slow and obvious version of the rules, written from SPEC.md. It works on text, and calls
// nothing of the program's.
import ./dots { Dot }
import ./rules { Rules, Widths }

type Thinnest = Int where 1 <= it <= 3
type Slack = Int where 0 <= it <= 4
type Ink = Int where 0 <= it <= 12

// Rules that are small enough for each of them to matter in a short row.
pub data Model {
  thinnest_bar: Thinnest,
  bar_slack: Slack,
  thinnest_space: Thinnest,
  space_slack: Slack,
  ink: Ink,
  marker: Text,
}

pub fn Model.rules(self) -> Rules {
  Rules {
    bars: Widths { min: @thinnest_bar, max: @thinnest_bar + @bar_slack },
    spaces: Widths { min: @thinnest_space, max: @thinnest_space + @space_slack },
    ink: @ink,
    marker: row_of(@marker),
  }
}

pub fn row_of(text: Str) -> List<Dot> {
  text.bytes.map(byte => if byte == '1' { Dot.dark } else { Dot.light })
}

pub fn Model.is_legal(self, row: Str) -> Bool {
  bars = row.split('0').filter(bar => not bar.is_empty())
  spaces = row.split('1').filter(space => not space.is_empty())
  row.starts_with(@marker)
    and not row[1..].contains(@marker)
    and row.count("1") <= @ink
    and bars.all(bar => 0 <= bar.size - @thinnest_bar <= @bar_slack)
    and spaces.all(space => 0 <= space.size - @thinnest_space <= @space_slack)
}

// Every row of this length, in order.
pub fn all_rows(length: Size) -> List<Text> {
  if length == 0 { return [""] }
  List.filled_by(1 << length, number => number.to_radix(2, length))
}

// Every legal pattern of this length, in order.
pub fn Model.patterns(self, length: Size) -> List<Text> {
  all_rows(length).filter(row => @is_legal(row))
}

// Random rules seldom allow any pattern, so these are chosen: markers that overlap themselves or
// begin with a space, limits that leave no choice, and budgets that are tight, loose or too small.
pub fn models() -> List<Model> {
  var all = List<Model>()
  for marker in ["1", "0", "11", "101", "1110", "0011", "11011", "10101", "110011"] {
    for (bars, spaces) in [
      ((1, 2), (1, 2)),
      ((1, 4), (1, 4)),
      ((2, 1), (1, 1)),
      ((2, 0), (2, 2)),
      ((1, 0), (1, 0)),
    ] {
      for ink in [1, 5, 12] {
        all.push(Model {
          thinnest_bar: bars.0,
          bar_slack: bars.1,
          thinnest_space: spaces.0,
          space_slack: spaces.1,
          ink,
          marker,
        })
      }
    }
  }

  all
}
