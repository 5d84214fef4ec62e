// Rows of dots, and how they're written: 1 for a dark dot, and 0 for a light one.

pub type Dot = light | dark

pub fn Dot.opposite(self) -> Dot {
  if self is :dark { :light } else { :dark }
}

// The character at this index of the text isn't 0 or 1.
pub data NotADot { at: Size }

pub spec fn spells(text: [u8], row: [Dot]) -> Bool {
  text.size == row.size and every at, dot in row {
    text[at] == if dot is :dark { '1' } else { '0' }
  }
}

pub fn parse(text: [u8]) -> List<Dot> {
  claim succeeds == every byte in text { byte is '0' | '1' }
  claim if succeeds { spells(text, result) }
  claim if fails bad {
    text.find_where(byte => byte != '0' and byte != '1') == bad.at
  }

  var row = List<Dot>()
  for at, byte in text {
    match byte {
      '0' => row.push(:light)
      '1' => row.push(:dark)
      else => fail NotADot { at }
    }
  }

  row
}

pub fn format(row: [Dot]) -> Text {
  claim spells(result.bytes, row)

  var text = ""
  for dot in row {
    text.push(if dot is :dark { '1' } else { '0' })
  }

  text
}

// The row with the dot at this index misread.
pub spec fn flipped(row: [Dot], at: Int) -> [Dot] {
  if not (0 <= at < row.size) { return row }
  row[..at] + [if row[at] == Dot.dark { Dot.light } else { Dot.dark }] + row[at + 1..]
}

pub fn flip(row: [Dot], at: Size) -> List<Dot> {
  require at < row.size
  claim result == flipped(row, at)

  var changed = copy row
  changed[at] = row[at].opposite()
  changed
}

expect parse("110") == [:dark, :dark, :light]
expect parse("10 1") fails NotADot { at: 2 }
expect format([:dark, :light, :light]) == "100"
expect flip(parse("110"), 1) == parse("100") and flip(parse("110"), 2) == parse("111")

test "a row reads back as it was written" (row: List<Dot>) { expect parse(format(row)) == row }
