// The options and rows that the tests of the whole command share.

// These allow so few patterns that a test can list them by hand.
pub const small_rules = "--bars 2-4 --spaces 2-3 --ink 12 --marker 111100"

// README.md's printer. The rules below add an ink budget to it, and the sheets add a range too.
pub const printer = "--bars 2-5 --spaces 2-4 --marker 1111100"

// "Plain" means without a checksum.
pub const plain_rules = "{printer} --ink 20"
pub const plain_sheets = "{plain_rules} --serials 0-9999"

// A checksum needs more ink for the same range.
pub fn checksum_rules(modulus: Int) -> Text { "{printer} --ink 28 --checksum {modulus}" }
pub fn checksum_sheets(modulus: Int) -> Text { "{checksum_rules(modulus)} --serials 0-9999" }

// Three serials' patterns with `plain_sheets`, and a legal one that lies beyond the range.
pub const plain_0 = "11111000011000011000011000011000"
pub const plain_4711 = "11111000111000111000011000011100"
pub const plain_9999 = "11111001110011100001110011100111"
pub const plain_unused = "11111001110011100001110011110000"

// The same with `checksum_sheets(97)`.
pub const mod97_0 = "11111000011000011000011000011000111100110000"
pub const mod97_4711 = "11111000111001100111001100111001100011001100"
pub const mod97_9999 = "11111001111000111001100001100111100001100011"
pub const mod97_unused = "11111001111000111001100001111000011001100011"

// Flips one dot. Dots are counted from 1, as in the program's messages.
pub fn misread(row: Str, dot: Int) -> Text {
  row[..dot - 1] + (if row[dot - 1] == '1' { "0" } else { "1" }) + row[dot..]
}

pub fn backward(row: Str) -> Text { row.bytes.reversed().utf8_lossy() }

pub fn lines(rows: [Text]) -> Text { rows.map(row => "{row}\n").join("") }
