// Reads the row of a sheet that was fed upside down, which runs from right to left.
import big { Nat }
import ./codebook { Codebook }
import ./dots { Dot }
import ./repair { is_one_dot_off, mends }

// There's a checksum, and the row may be a serial's pattern with one dot misread.
pub spec fn checksum_must_catch(book: Codebook, row: [Dot]) -> Bool {
  book.rules().modulus is not none and any at in 0..row.size { mends(book, row, at) }
}

// Returns the serial whose pattern is the row read backward, unless the checksum has to catch it.
pub fn find_reversal(book: Codebook, row: [Dot]) -> Nat? {
  claim (result is not none)
    == (book.is_serial_pattern(row.reversed()) and not checksum_must_catch(book, row))
  claim if result is some(serial) { serial.value() == book.serial_of(row.reversed()) }
  claim never panics

  serial = book.decode(row.reversed()) catch _ { return none }

  // One misread dot can turn a pattern into another one backward, and a checksum promises that one
  // misread dot never gives another serial.
  if book.rules().modulus is not none and is_one_dot_off(book, row) { return none }
  serial
}
