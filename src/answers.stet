// What `check`, `encode` and `decode` answer to one operand or line, from text to text.
import ./codebook { Codebook }
import ./dots { Dot }
import ./scanner { Scanner }
import ./serials { parse_serial }

// Why one row or serial number was rejected.
pub data Rejection { reason: Text }

pub fn parse_row(text: [u8]) -> List<Dot> {
  dots.parse(text) catch e { fail Rejection { reason: "dot {e.at + 1}: expected 0 or 1" } }
}

pub fn check_row(scanner: Scanner, text: [u8]) -> Text {
  row = parse_row(text)
  scanner.check(row) catch fault { fail Rejection { reason: scanner.rules.explain(fault) } }
  "legal"
}

pub fn encode_serial(book: Codebook, text: [u8]) -> Text {
  if text.utf8() is some(digits)
      and parse_serial(digits) is some(serial)
      and book.encode(serial) is some(row) {
    return dots.format(row)
  }

  fail Rejection {
    reason: "expected a serial number from {book.serials.first} to {book.serials.last}",
  }
}

pub fn decode_row(book: Codebook, text: [u8]) -> Text {
  row = parse_row(text)
  serial = book.decode(row) catch misread { fail Rejection { reason: book.explain(misread) } }
  serial.decimal()
}
