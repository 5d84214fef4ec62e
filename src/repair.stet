// Mends a row in which one dot was misread, by trying each dot in turn.
import big { Nat }
import ./codebook { Codebook }
import ./dots { Dot, flip, flipped }
import ./legality { dark_weight, is_legal, is_run, weight_at }
import ./rules { Modulus, Rules }

part proofs/repair

// The row is this serial's pattern, except for the dot at this index.
pub data Repair { serial: Nat, at: Size }

// Flipping the dot at this index makes the row the pattern of a serial in the range.
pub spec fn mends(book: Codebook, row: [Dot], at: Int) -> Bool {
  0 <= at < row.size and book.is_serial_pattern(flipped(row, at))
}

pub spec fn alone_mends(book: Codebook, row: [Dot], at: Int) -> Bool {
  mends(book, row, at) and every other in 0..row.size {
    if mends(book, row, other) { other == at }
  }
}

// Returns the serial whose pattern is the row with this dot flipped, if there is one.
fn serial_after_flip(book: Codebook, row: [Dot], at: Size) -> Nat? {
  proved require at < row.size
  claim (result is not none) == mends(book, row, at)
  claim if result is some(serial) { serial.value() == book.serial_of(flipped(row, at)) }
  claim never panics

  // A flip inside a bar or space leaves a lone dot. If that's too thin, the row needn't be read,
  // so a long space isn't read again for each of its dots.
  if 0 < at < row.size - 1 and row[at - 1] == row[at] and row[at + 1] == row[at] {
    prove is_run(flipped(row, at), at, at + 1)
    if book.rules().widths(row[at].opposite()).min > 1 { return none }
  }

  book.decode(flip(row, at)) catch _ { return none }
}

// Returns none unless exactly one serial's pattern differs from the row in exactly one dot.
pub fn find_repair(book: Codebook, row: [Dot]) -> Repair? {
  claim if result is some(repair) {
    alone_mends(book, row, repair.at)
      and repair.serial.value() == book.serial_of(flipped(row, repair.at))
  } else {
    every at in 0..row.size { not alone_mends(book, row, at) }
  }

  claim never panics

  // No flip can mend the length, and a row that's too long could take hours to try.
  if row.size != book.ranking.length { return none }
  var found: Repair? = none
  for at in 0..row.size {
    invariant every earlier in 0..at { mends(book, row, earlier) == (found?.at == earlier) }
    invariant if found is some(repair) {
      repair.at < at and repair.serial.value() == book.serial_of(flipped(row, repair.at))
    }

    serial = serial_after_flip(book, row, at) else continue
    if found is not none { return none }
    found = Repair { serial, at }
  }

  found
}

// Whether any serial's pattern, or several, differs from the row in exactly one dot.
pub fn is_one_dot_off(book: Codebook, row: [Dot]) -> Bool {
  claim result == any at in 0..row.size { mends(book, row, at) }
  claim never panics

  for at in 0..row.size {
    if serial_after_flip(book, row, at) is not none { return true }
  }

  false
}

// With a checksum, no legal pattern is still legal after one dot is flipped.
pub proof fn one_flip_is_illegal(rules: Rules, pattern: [Dot], at: Int) {
  require rules.modulus is not none, is_legal(rules, pattern), 0 <= at < pattern.size
  claim not is_legal(rules, flipped(pattern, at))

  // Every weight lies between 0 and the modulus, so gaining or losing one changes the checksum.
  if rules.modulus is some(modulus) { flip_adds_gain(modulus, pattern, at) }
}

// Flipping the misread dot back always mends the row, so no other dot can be the only one that
// does. If the modulus is over twice the length, no other does at all.
pub proof fn flipping_back_mends(book: Codebook, pattern: [Dot], at: Int) {
  require book.is_serial_pattern(pattern), 0 <= at < pattern.size
  claim flipped(flipped(pattern, at), at) == pattern and mends(book, flipped(pattern, at), at)
  claim if book.rules().modulus is some(modulus) and modulus > 2 * pattern.size {
    alone_mends(book, flipped(pattern, at), at)
  }

  if book.rules().modulus is some(modulus) and modulus > 2 * pattern.size {
    prove every other in 0..pattern.size {
      if other != at { not mends(book, flipped(pattern, at), other) }
    } by {
      if other != at { two_flips_change_checksum(modulus, pattern, at, other) }
    }
  }
}
