// Rows of dots, and how they're written: 1 for a dark dot, and 0 for a light one.

pub type Dot = light | dark

// The character at this index of the text isn't 0 or 1.
pub data NotADot { at: Size }

pub fn parse(text: [u8]) -> List<Dot> {
  var row = List<Dot>()
  for at, byte in text {
    match byte {
      '0' => row.push(:light)
      '1' => row.push(:dark)
      else => fail NotADot { at }
    }
  }

  row
}

pub fn format(row: [Dot]) -> Text {
  var text = ""
  for dot in row {
    text.push(if dot is :dark { '1' } else { '0' })
  }

  text
}

expect parse("110") == [:dark, :dark, :light]
expect parse("10 1") fails NotADot { at: 2 }
expect format([:dark, :light, :light]) == "100"

test "a row reads back as it was written" (row: List<Dot>) { expect parse(format(row)) == row }
