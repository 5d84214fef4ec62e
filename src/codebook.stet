// Converts between serial numbers and patterns. The range's first serial has the first pattern of
// the shortest length that's enough, the next has the second, and so on.
import big { Nat }
import ./census
import ./dots { Dot }
import ./ranking { Ranking }
import ./rules { Fault }
import ./scanner { Scanner }
import ./serials { Serials }

pub type Codebook { pub readonly serials: Serials, pub readonly ranking: Ranking }

// Fails with TooFew if no length has enough patterns.
pub fn Codebook.new(scanner: Scanner, serials: Serials) -> Codebook {
  length = census.shortest(scanner, serials.count()).length
  Codebook { serials, ranking: Ranking(scanner, length) }
}

// Returns none for a serial that's outside the range.
pub fn Codebook.encode(self, serial: Nat) -> List<Dot>? {
  if serial.compare(@serials.last) > 0 { return none }
  rank = try serial.checked_sub(@serials.first)
  @ranking.pattern(rank) else panic("the length has a pattern for each serial")
}

// Why a row can't be decoded. `at` is the index of the dot at fault.
pub type Misread =
  | illegal(Fault)
  | too_short(at: Size)
  | too_long(at: Size)
  | unused(at: Size)  // It's legal, but from this dot on it's past the last serial's pattern.

pub fn Codebook.decode(self, row: [Dot]) -> Nat {
  if row.size != @ranking.length { fail @misread_at_wrong_length(row) }
  rank = @ranking.rank(row) catch fault { fail Misread.illegal(fault) }
  serial = @serials.first.add(rank)
  if serial.compare(@serials.last) > 0 { fail Misread.unused(@parting_from_last(row)) }
  serial
}

// A broken rule is the better clue to where a dot was lost or gained, so it's reported if it comes
// before the row's length goes wrong.
fn Codebook.misread_at_wrong_length(self, row: [Dot]) -> Misread {
  length = @ranking.length
  _ = @ranking.scanner.scan(row) catch fault {
    if fault.end <= length { return :illegal(fault) }
  }

  if row.size < length { :too_short(row.size) } else { :too_long(length) }
}

// Returns the index at which an unused pattern first differs from the last serial's.
fn Codebook.parting_from_last(self, row: [Dot]) -> Size {
  last = @encode(@serials.last) else panic("the last serial is in the range")
  for at, dot in last {
    if row[at] != dot { return at }
  }

  panic("an unused pattern isn't the last serial's")
}

// Says where a row is at fault and what's wrong there. People count dots from 1.
pub fn Codebook.explain(self, misread: Misread) -> Text {
  match misread {
    :illegal(fault) => @ranking.scanner.rules.explain(fault)
    :too_short(at) => "dot {at + 1}: the row ends too soon, since the length is {@ranking.length}"
    :too_long(at) => "dot {at + 1}: the row goes on too long, since the length is {@ranking.length}"
    :unused(at) => "dot {at + 1}: the pattern is legal, but lies beyond serial {@serials.last}"
  }
}
