// What `check`, `encode` and `decode` answer to one operand or line, from text to text.
import big { Nat }
import cli
import ./codebook { Codebook, DecodeError, names_dots_at_fault, nothing_else_decodes }
import ./dots { Dot, flipped, spells }
import ./legality { is_first_fault, is_legal }
import ./ranking { ranks_are_distinct }
import ./repair { alone_mends, find_repair, flipping_back_mends, one_flip_is_illegal }
import ./reversal { checksum_must_catch, find_reversal }
import ./rules { Fault, names_dots }
import ./scanner { Scanner }
import ./serials { is_number, parse_serial }

// Why one row or serial number was rejected.
pub data Rejection { reason: Text }

spec fn is_row(text: [u8]) -> Bool {
  every byte in text { byte is '0' | '1' }
}

spec fn dots_in(text: [u8]) -> [Dot] {
  text.map(byte => if byte == '1' { Dot.dark } else { Dot.light })
}

spec fn is_serial(book: Codebook, text: [u8]) -> Bool {
  is_number(text) and book.has_serial(value_of_digits(text, 10))
}

// The message names the text's first character that isn't a dot.
spec fn names_stray_character(message: [u8], text: [u8]) -> Bool {
  text.find_where(byte => byte != '0' and byte != '1') is some(at)
    and names_dots(message, at, at + 1)
}

pub fn parse_row(text: [u8]) -> List<Dot> {
  claim succeeds == is_row(text)
  claim if succeeds { result == dots_in(text) }
  claim if fails e { names_stray_character(e.reason, text) }

  dots.parse(text) catch e { fail Rejection { reason: "dot {e.at + 1}: expected 0 or 1" } }
}

pub fn check_row(scanner: Scanner, text: [u8]) -> Text {
  claim succeeds == (is_row(text) and is_legal(scanner.rules, dots_in(text)))
  claim if fails e {
    if is_row(text) {
      any fault: Fault {
        is_first_fault(scanner.rules, dots_in(text), fault)
          and names_dots(e.reason, fault.start, fault.end)
      }
    } else {
      names_stray_character(e.reason, text)
    }
  }

  claim never panics
  claim terminates

  row = parse_row(text)
  scanner.check(row) catch fault { fail Rejection { reason: scanner.rules.explain(fault) } }
  "legal"
}

pub fn encode_serial(book: Codebook, text: [u8]) -> Text {
  claim succeeds == is_serial(book, text)
  claim if succeeds {
    is_row(result)
      and book.is_pattern(dots_in(result))
      and book.serial_of(dots_in(result)) == value_of_digits(text, 10)
  }

  claim never panics except ["deep recursion"]  // Big numbers are converted by halves.
  claim terminates

  if text.utf8() is some(digits)
      and parse_serial(digits) is some(serial)
      and book.encode(serial) is some(row) {
    return dots.format(row)
  }

  fail Rejection {
    reason: "expected a serial number from {book.serials.first} to {book.serials.last}",
  }
}

// What `decode` may try on a row that isn't a serial's pattern. The fields' comments are its help.
pub data Decoding {
  repair: Bool,      // mend a row that has one misread dot (needs --checksum)
  either_way: Bool,  // also take a row that's backward, from a sheet that was fed upside down
}

pub Decoding is cli.Cli

spec fn reversed_line(serial: Int) -> [u8] { decimal(serial) + " reversed" }

// People count dots from 1.
spec fn repaired_line(serial: Int, at: Int) -> [u8] {
  decimal(serial) + " repaired dot " + signed_decimal(at + 1)
}

// These are the rows that `--either-way` answers as reversed.
spec fn is_upside_down(book: Codebook, row: [Dot]) -> Bool {
  not book.is_serial_pattern(row)
    and book.is_serial_pattern(row.reversed())
    and not checksum_must_catch(book, row)
}

// Tries the row as given, then backward, and then repaired, as far as the options allow.
pub fn decode_row(book: Codebook, text: [u8], decoding: Decoding) -> Text {
  spec given = dots_in(text)
  claim if not is_row(text) {
    fails e and names_stray_character(e.reason, text)
  } else if book.is_serial_pattern(given) {
    succeeds and result == decimal(book.serial_of(given))
  } else if decoding.either_way and is_upside_down(book, given) {
    succeeds and result == reversed_line(book.serial_of(given.reversed()))
  } else if decoding.repair and (any at in 0..given.size { alone_mends(book, given, at) }) {
    succeeds and any at in 0..given.size {
      alone_mends(book, given, at)
        and result == repaired_line(book.serial_of(flipped(given, at)), at)
    }
  } else {
    fails e and any reason: DecodeError {
      book.is_reason_to_reject(given, reason) and names_dots_at_fault(e.reason, reason)
    }
  }

  claim never panics except ["deep recursion"]  // Big numbers are converted by halves.
  claim terminates

  row = parse_row(text)
  book.decode(row).decimal() catch reason {
    if decoding.either_way and find_reversal(book, row) is some(serial) {
      "{serial.decimal()} reversed"
    } else if decoding.repair and find_repair(book, row) is some(repair) {
      "{repair.serial.decimal()} repaired dot {repair.at + 1}"
    } else {
      fail Rejection { reason: book.explain(reason) }
    }
  }
}

// This is `decode` with neither option.
const as_given = Decoding { repair: false, either_way: false }

// A row that's rejected has the same message as with neither option.
pub proof fn options_change_no_message(book: Codebook, text: [u8], decoding: Decoding) {
  claim if decode_row(book, text, decoding) fails rejection {
    decode_row(book, text, as_given) fails plain and plain == rejection
  }
}

// Unless the row is upside down, `--either-way` makes no difference to it.
pub proof fn either_way_changes_no_other_row(book: Codebook, text: [u8], repair: Bool) {
  require not (is_row(text) and is_upside_down(book, dots_in(text)))

  spec one_way = Decoding { repair, either_way: false }
  spec either_way = Decoding { repair, either_way: true }
  claim if decode_row(book, text, either_way) returns line {
    decode_row(book, text, one_way) returns plain and plain == line
  }

  claim if decode_row(book, text, either_way) fails rejection {
    decode_row(book, text, one_way) fails plain and plain == rejection
  }
}

// A serial's text becomes the text of a legal pattern, and decoding that prints the same number.
// Unless it had leading zeros, that's the very same text.
pub proof fn serial_texts_come_back(book: Codebook, text: [u8], decoding: Decoding) {
  require is_serial(book, text)
  claim check_row(book.ranking.scanner, encode_serial(book, text)) == "legal"
  claim decode_row(book, encode_serial(book, text), decoding) == decimal(value_of_digits(text, 10))
  claim if text.size == 1 or text[0] != '0' {
    decode_row(book, encode_serial(book, text), decoding).bytes == text
  }
}

// Whatever is printed for a row encodes to that row again.
pub proof fn row_texts_come_back(book: Codebook, text: [u8]) {
  claim if decode_row(book, text, as_given) returns serial {
    encode_serial(book, serial).bytes == text
  }

  if decode_row(book, text, as_given) returns serial
      and encode_serial(book, serial) returns printed {
    ranks_are_distinct(book.rules(), dots_in(text), dots_in(printed))
  }
}

// An answer only says "reversed" if the row, read backward, is what's printed for that serial.
pub proof fn reversed_rows_are_exact(book: Codebook, text: [u8], decoding: Decoding) {
  claim if decode_row(book, text, decoding) returns line and line.ends_with("reversed") {
    book.decode(dots_in(text).reversed()) returns serial
      and line == reversed_line(serial.value())
      and book.encode(serial) is some(printed)
      and printed == dots_in(text).reversed()
  }

  if book.decode(dots_in(text).reversed()) returns serial {
    nothing_else_decodes(book, dots_in(text).reversed(), serial)
  }
}

// The text is this serial's pattern with the dot at this index *misread*, which means flipped.
spec fn is_misread_of(book: Codebook, text: [u8], serial: Nat, at: Int) -> Bool {
  is_row(text)
    and book.encode(serial) is some(pattern)
    and 0 <= at < pattern.size
    and dots_in(text) == flipped(pattern, at)
}

// With a checksum, one misread dot is always caught, and never credits another serial.
pub proof fn one_misread_dot_is_caught(
  book: Codebook,
  text: [u8],
  decoding: Decoding,
  serial: Nat,
  at: Int,
) {
  require book.rules().modulus is not none, is_misread_of(book, text, serial, at)
  claim check_row(book.ranking.scanner, text) fails _
  claim if decode_row(book, text, decoding) returns line {
    decoding.repair and line == repaired_line(serial.value(), at)
  }

  if book.encode(serial) is some(pattern) {
    one_flip_is_illegal(book.rules(), pattern, at)
    flipping_back_mends(book, pattern, at)
  }
}

// If the modulus is over twice the length, one misread dot is always repaired.
pub proof fn one_misread_dot_is_repaired(
  book: Codebook,
  text: [u8],
  decoding: Decoding,
  serial: Nat,
  at: Int,
) {
  require book.rules().modulus is some(modulus) and modulus > 2 * book.ranking.length
  require decoding.repair, is_misread_of(book, text, serial, at)
  claim decode_row(book, text, decoding) returns line and line == repaired_line(serial.value(), at)

  one_misread_dot_is_caught(book, text, decoding, serial, at)
  if book.encode(serial) is some(pattern) { flipping_back_mends(book, pattern, at) }
}
