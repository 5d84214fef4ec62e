// What `check`, `encode` and `decode` answer to one operand or line, from text to text.
import big { Nat }
import ./codebook { Codebook, Misread, names_misread, nothing_else_decodes }
import ./dots { Dot, flipped, spells }
import ./legality { is_first_fault, is_legal }
import ./ranking { ranks_are_distinct }
import ./repair { alone_mends, find_repair, flipping_back_mends, one_flip_is_illegal }
import ./reversal { checksum_must_catch, find_reversal, is_backward_pattern }
import ./rules { Fault, names_dots }
import ./scanner { Scanner }
import ./serials { is_number, parse_serial }

// Why one row or serial number was rejected.
pub data Rejection { reason: Text }

spec fn is_row(text: [u8]) -> Bool {
  every byte in text { byte is '0' | '1' }
}

spec fn dots_in(text: [u8]) -> [Dot] {
  text.map(byte => if byte == '1' { Dot.dark } else { Dot.light })
}

spec fn is_serial(book: Codebook, text: [u8]) -> Bool {
  is_number(text) and book.has_serial(value_of_digits(text, 10))
}

// The message names the text's first character that isn't a dot.
spec fn names_stray_character(message: [u8], text: [u8]) -> Bool {
  text.find_where(byte => byte != '0' and byte != '1') is some(at)
    and names_dots(message, at, at + 1)
}

pub fn parse_row(text: [u8]) -> List<Dot> {
  claim succeeds == is_row(text)
  claim if succeeds { result == dots_in(text) }
  claim if fails e { names_stray_character(e.reason, text) }

  dots.parse(text) catch e { fail Rejection { reason: "dot {e.at + 1}: expected 0 or 1" } }
}

pub fn check_row(scanner: Scanner, text: [u8]) -> Text {
  claim succeeds == (is_row(text) and is_legal(scanner.rules, dots_in(text)))
  claim if fails e {
    if is_row(text) {
      any fault: Fault {
        is_first_fault(scanner.rules, dots_in(text), fault)
          and names_dots(e.reason, fault.start, fault.end)
      }
    } else {
      names_stray_character(e.reason, text)
    }
  }

  claim never panics
  claim terminates

  row = parse_row(text)
  scanner.check(row) catch fault { fail Rejection { reason: scanner.rules.explain(fault) } }
  "legal"
}

pub fn encode_serial(book: Codebook, text: [u8]) -> Text {
  claim succeeds == is_serial(book, text)
  claim if succeeds {
    is_row(result)
      and book.is_pattern(dots_in(result))
      and book.serial_of(dots_in(result)) == value_of_digits(text, 10)
  }

  claim never panics except ["deep recursion"]  // Big numbers are converted by halves.
  claim terminates

  if text.utf8() is some(digits)
      and parse_serial(digits) is some(serial)
      and book.encode(serial) is some(row) {
    return dots.format(row)
  }

  fail Rejection {
    reason: "expected a serial number from {book.serials.first} to {book.serials.last}",
  }
}

pub fn decode_row(book: Codebook, text: [u8]) -> Text {
  claim succeeds
    == (is_row(text)
      and book.is_pattern(dots_in(text))
      and book.has_serial(book.serial_of(dots_in(text))))
  claim if succeeds { result == decimal(book.serial_of(dots_in(text))) }
  claim if fails e {
    if is_row(text) {
      any misread: Misread {
        book.is_misread(dots_in(text), misread) and names_misread(e.reason, misread)
      }
    } else {
      names_stray_character(e.reason, text)
    }
  }

  claim never panics except ["deep recursion"]  // Big numbers are converted by halves.
  claim terminates

  row = parse_row(text)
  serial = book.decode(row) catch misread { fail Rejection { reason: book.explain(misread) } }
  serial.decimal()
}

// People count dots from 1.
spec fn repaired_line(serial: Int, at: Int) -> [u8] {
  decimal(serial) + " repaired dot " + signed_decimal(at + 1)
}

// This is `decode --repair`.
pub fn decode_or_repair_row(book: Codebook, text: [u8]) -> Text {
  claim if decode_row(book, text) returns serial { succeeds and result == serial }
  claim if decode_row(book, text) fails _ and succeeds {
    is_row(text) and any at in 0..text.size {
      alone_mends(book, dots_in(text), at)
        and result == repaired_line(book.serial_of(flipped(dots_in(text), at)), at)
    }
  }

  claim if fails e { decode_row(book, text) fails plain and plain == e }

  claim if fails and is_row(text) {
    every at in 0..text.size { not alone_mends(book, dots_in(text), at) }
  }

  claim never panics except ["deep recursion"]  // Big numbers are converted by halves.
  claim terminates

  decode_row(book, text) catch rejection {
    row = dots.parse(text) catch _ { fail rejection }
    repair = find_repair(book, row) else fail rejection
    "{repair.serial.decimal()} repaired dot {repair.at + 1}"
  }
}

// This is `decode` without `--either-way`.
pub fn decode_as_it_stands(book: Codebook, text: [u8], may_repair: Bool) -> Text {
  if may_repair { decode_or_repair_row(book, text) } else { decode_row(book, text) }
}

spec fn reversed_line(serial: Int) -> [u8] { decimal(serial) + " reversed" }

// These are the rows that `--either-way` answers as reversed.
spec fn is_upside_down(book: Codebook, text: [u8]) -> Bool {
  row = dots_in(text)
  is_row(text)
    and not (book.is_pattern(row) and book.has_serial(book.serial_of(row)))
    and is_backward_pattern(book, row)
    and not checksum_must_catch(book, row)
}

// This is `decode --either-way`.
pub fn decode_either_way(book: Codebook, text: [u8], may_repair: Bool) -> Text {
  claim if decode_row(book, text) returns serial { succeeds and result == serial }
  claim if is_upside_down(book, text) {
    succeeds and result == reversed_line(book.serial_of(dots_in(text).reversed()))
  }

  claim if succeeds and not is_upside_down(book, text) {
    decode_as_it_stands(book, text, may_repair) returns plain and plain == result
  }

  claim if fails e {
    decode_as_it_stands(book, text, may_repair) fails plain and plain == e
  }

  claim never panics except ["deep recursion"]  // Big numbers are converted by halves.
  claim terminates

  decode_row(book, text) catch _ {
    serial =
      find_reversal(book, parse_row(text)) else return decode_as_it_stands(book, text, may_repair)
    "{serial.decimal()} reversed"
  }
}

// A serial's text becomes the text of a legal pattern, and decoding that prints the same number.
// Unless it had leading zeros, that's the very same text.
pub proof fn serial_texts_come_back(book: Codebook, text: [u8]) {
  require is_serial(book, text)
  claim check_row(book.ranking.scanner, encode_serial(book, text)) == "legal"
  claim decode_row(book, encode_serial(book, text)) == decimal(value_of_digits(text, 10))
  claim if text.size == 1 or text[0] != '0' {
    decode_row(book, encode_serial(book, text)).bytes == text
  }
}

// Whatever is printed for a row encodes to that row again.
pub proof fn row_texts_come_back(book: Codebook, text: [u8]) {
  claim if decode_row(book, text) returns serial { encode_serial(book, serial).bytes == text }

  if decode_row(book, text) returns serial and encode_serial(book, serial) returns printed {
    ranks_are_distinct(book.ranking.scanner.rules, dots_in(text), dots_in(printed))
  }
}

// An answer only says "reversed" if the row, read backward, is what's printed for that serial.
pub proof fn reversed_rows_are_exact(book: Codebook, text: [u8], may_repair: Bool) {
  claim if decode_either_way(book, text, may_repair) returns line and line.ends_with("reversed") {
    book.decode(dots_in(text).reversed()) returns serial
      and line == reversed_line(serial.value())
      and book.encode(serial) is some(printed)
      and printed == dots_in(text).reversed()
  }

  if book.decode(dots_in(text).reversed()) returns serial {
    nothing_else_decodes(book, dots_in(text).reversed(), serial)
  }
}

// The text is this serial's pattern with the dot at this index flipped.
spec fn is_misread_of(book: Codebook, text: [u8], serial: Nat, at: Int) -> Bool {
  is_row(text)
    and book.encode(serial) is some(pattern)
    and 0 <= at < pattern.size
    and dots_in(text) == flipped(pattern, at)
}

// With a checksum, one misread dot is always caught, and never credits another serial.
pub proof fn one_misread_dot_is_caught(book: Codebook, text: [u8], serial: Nat, at: Int) {
  require book.ranking.scanner.rules.modulus is not none, is_misread_of(book, text, serial, at)
  claim check_row(book.ranking.scanner, text) fails _
  claim decode_row(book, text) fails _
  claim if decode_or_repair_row(book, text) returns line {
    line == repaired_line(serial.value(), at)
  }

  claim decode_either_way(book, text, may_repair: false) fails _
  claim if decode_either_way(book, text, may_repair: true) returns line {
    line == repaired_line(serial.value(), at)
  }

  if book.encode(serial) is some(pattern) {
    one_flip_is_illegal(book.ranking.scanner.rules, pattern, at)
    flipping_back_mends(book, pattern, at)
  }
}

// If the modulus is over twice the length, one misread dot is always repaired.
pub proof fn one_misread_dot_is_repaired(book: Codebook, text: [u8], serial: Nat, at: Int) {
  require book.ranking.scanner.rules.modulus is some(modulus) and modulus > 2 * book.ranking.length
  require is_misread_of(book, text, serial, at)
  claim decode_or_repair_row(book, text) returns line and line == repaired_line(serial.value(), at)
  claim decode_either_way(book, text, may_repair: true) returns line
    and line == repaired_line(serial.value(), at)

  one_misread_dot_is_caught(book, text, serial, at)
  if book.encode(serial) is some(pattern) { flipping_back_mends(book, pattern, at) }
}
