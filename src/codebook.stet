// Converts between serial numbers and patterns. The range's first serial has the first pattern of
// the shortest length that's enough, the next has the second, and so on.
import big { Nat }
import ./census { MaxLength, is_highest_count }
import ./dots { Dot }
import ./legality {
  endings, is_fault, is_first_fault, is_legal, pattern_count, rank_of, shows_at, sorts_before,
}
import ./ranking { Ranking, ranks_are_distinct, ranks_are_in_dictionary_order }
import ./rules { Fault, Rules, names_dots }
import ./scanner { Scanner }
import ./serials { Serials }

part proofs/codebook

pub type Codebook { pub readonly serials: Serials, pub readonly ranking: Ranking }
  // The length has a pattern for every serial, and no shorter length has.
  claim has_room(@rules(), @ranking.length, @serials)
  claim every shorter in 0..@ranking.length { not has_room(@rules(), shorter, @serials) }

pub fn Codebook.rules(self) -> read Rules { @ranking.scanner.rules }

pub spec fn has_room(rules: Rules, length: Int, serials: Serials) -> Bool {
  pattern_count(rules, length) > serials.last.value() - serials.first.value()
}

pub spec fn fits_within(rules: Rules, max_length: Int, serials: Serials) -> Bool {
  any length in 0..max_length + 1 { has_room(rules, length, serials) }
}

pub spec fn Codebook.has_serial(self, serial: Int) -> Bool {
  @serials.first.value() <= serial <= @serials.last.value()
}

// The row is legal and has the right length, whether or not the range uses it.
pub spec fn Codebook.is_pattern(self, row: [Dot]) -> Bool {
  row.size == @ranking.length and is_legal(@rules(), row)
}

pub spec fn Codebook.serial_of(self, row: [Dot]) -> Int {
  @serials.first.value() + rank_of(@rules(), row)
}

// The row is the pattern of a serial in the range. Any other pattern is *unused*.
pub spec fn Codebook.is_serial_pattern(self, row: [Dot]) -> Bool {
  @is_pattern(row) and @has_serial(@serial_of(row))
}

spec fn Codebook.parts_from_last_at(self, row: [Dot], at: Size) -> Bool {
  @encode(@serials.last) is some(last)
    and at < min(row.size, last.size)
    and row[at] != last[at]
    and every earlier in 0..at { row[earlier] == last[earlier] }
}

// The fault shows before the row's length goes wrong. At a long row's first extra dot, that's only
// so of a thin bar or space, which lies within the length.
spec fn Codebook.goes_before_length(self, row: [Dot], fault: Fault) -> Bool {
  row.size == @ranking.length
    or shows_at(fault) < min(row.size, @ranking.length)
    or (fault.problem is :too_thin(_) and shows_at(fault) == @ranking.length)
}

spec fn Codebook.length_goes_first(self, row: [Dot]) -> Bool {
  every fault: Fault {
    if is_fault(@rules(), row, fault) { not @goes_before_length(row, fault) }
  }
}

// This is the reason to give for rejecting the row.
pub spec fn Codebook.is_reason_to_reject(self, row: [Dot], reason: DecodeError) -> Bool {
  match reason {
    :illegal(fault) => is_first_fault(@rules(), row, fault) and @goes_before_length(row, fault)
    :too_short(at) => at == row.size < @ranking.length and @length_goes_first(row)
    :too_long(at) => at == @ranking.length < row.size and @length_goes_first(row)
    :unused(at) =>
      @is_pattern(row) and not @has_serial(@serial_of(row)) and @parts_from_last_at(row, at)
  }
}

// Fails with TooFew if no length up to the maximum has enough patterns.
pub fn Codebook.new(scanner: Scanner, serials: Serials, max_length: MaxLength) -> Codebook {
  claim if succeeds {
    result.ranking.scanner == scanner
      and result.serials == serials
      and result.ranking.length <= max_length
  }

  claim if fails too_few {
    not fits_within(scanner.rules, max_length, serials)
      and is_highest_count(scanner.rules, max_length, too_few.most.value())
  }

  // A Ranking can take gigabytes, so none is built for a range that's refused.
  claim if fails { Ranking.new never called }

  claim never panics
  claim terminates

  length = census.shortest(scanner, serials.count(), max_length).length
  Codebook { serials, ranking: Ranking(scanner, length) }
}

// Returns none for a serial that's outside the range.
pub fn Codebook.encode(self, serial: Nat) -> List<Dot>? {
  claim (result is not none) == @has_serial(serial.value())
  claim if result is some(row) { @is_pattern(row) and @serial_of(row) == serial.value() }
  claim never panics

  if serial.compare(@serials.last) > 0 { return none }
  rank = try serial.checked_sub(@serials.first)
  @ranking.pattern(rank) else panic("the length has a pattern for each serial")
}

// Why a row can't be decoded. `at` is the index of the dot at fault.
pub type DecodeError =
  | illegal(Fault)
  | too_short(at: Size)
  | too_long(at: Size)
  | unused(at: Size)  // It's legal, but from this dot on it's past the last serial's pattern.

pub fn Codebook.decode(self, row: [Dot]) -> Nat {
  claim succeeds == @is_serial_pattern(row)
  claim if succeeds { result.value() == @serial_of(row) }
  claim if fails reason { @is_reason_to_reject(row, reason) }
  claim never panics

  if row.size != @ranking.length { fail @error_at_wrong_length(row) }
  rank = @ranking.rank(row) catch fault { fail DecodeError.illegal(fault) }
  serial = @serials.first.add(rank)
  if serial.compare(@serials.last) > 0 { fail DecodeError.unused(@parting_from_last(row)) }
  serial
}

// A broken rule is the better clue to where a dot was lost or gained, so it's reported if it comes
// before the row's length goes wrong.
fn Codebook.error_at_wrong_length(self, row: [Dot]) -> DecodeError {
  proved require row.size != @ranking.length
  claim @is_reason_to_reject(row, result)

  proof marker_takes_room(@rules(), [], @ranking.length)
  length = @ranking.length
  _ = @ranking.scanner.scan(row) catch fault {
    if fault.end <= length { return :illegal(fault) }
  }

  if row.size < length { :too_short(row.size) } else { :too_long(length) }
}

// Returns the index at which an unused pattern first differs from the last serial's.
fn Codebook.parting_from_last(self, row: [Dot]) -> Size {
  proved require @is_pattern(row) and not @has_serial(@serial_of(row))
  claim @parts_from_last_at(row, result)
  claim never panics

  last = @encode(@serials.last) else panic("the last serial is in the range")
  for at, dot in last {
    if row[at] != dot { return at }
  }

  panic("an unused pattern isn't the last serial's")
}

pub spec fn names_dots_at_fault(message: [u8], reason: DecodeError) -> Bool {
  match reason {
    :illegal(fault) => names_dots(message, fault.start, fault.end)
    :too_short(at) | :too_long(at) | :unused(at) => names_dots(message, at, at + 1)
  }
}

// Says where a row is at fault and what's wrong there. People count dots from 1.
pub fn Codebook.explain(self, reason: DecodeError) -> Text {
  claim names_dots_at_fault(result, reason)

  match reason {
    :illegal(fault) => @rules().explain(fault)
    :too_short(at) => "dot {at + 1}: the row ends too soon, since the length is {@ranking.length}"
    :too_long(at) => "dot {at + 1}: the row goes on too long, since the length is {@ranking.length}"
    :unused(at) => "dot {at + 1}: the pattern is legal, but lies beyond serial {@serials.last}"
  }
}

// Every serial in the range becomes a legal pattern, whose text decodes to the same number.
pub proof fn serials_come_back(book: Codebook, serial: Nat) {
  require book.has_serial(serial.value())
  claim book.encode(serial) is some(row)
    and is_legal(book.rules(), row)
    and book.decode(dots.parse(dots.format(row))).value() == serial.value()
}

// The only row that decodes to a serial is the one that's printed for it.
pub proof fn nothing_else_decodes(book: Codebook, row: [Dot], serial: Nat) {
  claim if book.decode(row) returns decoded and decoded.value() == serial.value() {
    book.encode(serial) is some(printed) and printed == row
  }

  if book.encode(serial) is some(printed) and book.is_pattern(row) {
    ranks_are_distinct(book.rules(), row, printed)
  }
}

// What `decode` claims leaves it no choice of reason.
pub proof fn only_one_reason_to_reject(
  book: Codebook,
  row: [Dot],
  one: DecodeError,
  other: DecodeError,
) {
  require book.is_reason_to_reject(row, one), book.is_reason_to_reject(row, other)
  claim one == other
}

// Printed sheets depend on this and the next, which together leave each serial only one possible
// pattern. A lower serial has a pattern that's earlier in the dictionary.
pub proof fn serials_are_in_dictionary_order(book: Codebook, serial: Nat, other: Nat) {
  claim if book.encode(serial) is some(row) and book.encode(other) is some(other_row) {
    sorts_before(row, other_row) == (serial.value() < other.value())
  }

  if book.encode(serial) is some(row) and book.encode(other) is some(other_row) {
    ranks_are_in_dictionary_order(book.rules(), row, other_row)
  }
}

// Every pattern that's earlier than a serial's belongs to a serial too.
pub proof fn no_pattern_is_skipped(book: Codebook, row: [Dot], serial: Nat) {
  require book.is_pattern(row)
  claim if book.encode(serial) is some(printed) and sorts_before(row, printed) {
    book.encode(book.decode(row)) is some(earlier) and earlier == row
  }

  if book.encode(serial) is some(printed) {
    ranks_are_in_dictionary_order(book.rules(), row, printed)
  }

  if book.decode(row) returns decoded { nothing_else_decodes(book, row, decoded) }
}

// The rules and the range settle the length and every pattern. So the maximum length can change
// neither, and a sheet can be decoded without knowing which print head it was made for.
pub proof fn rules_and_range_settle_patterns(book: Codebook, other: Codebook, serial: Nat) {
  require book.rules() == other.rules(), book.serials == other.serials
  claim book.ranking.length == other.ranking.length
  claim book.encode(serial) == other.encode(serial)

  if book.encode(serial) is some(row) and other.encode(serial) is some(other_row) {
    ranks_are_distinct(book.rules(), row, other_row)
  }
}

// A range's end can grow for as long as its length has room, and no pattern changes.
pub proof fn growing_within_count_keeps_patterns(book: Codebook, grown: Codebook, serial: Nat) {
  require book.rules() == grown.rules()
  require book.serials.first == grown.serials.first
  require book.serials.last.value() <= grown.serials.last.value()
  require has_room(book.rules(), book.ranking.length, grown.serials)
  claim grown.ranking.length == book.ranking.length
  claim if book.has_serial(serial.value()) { grown.encode(serial) == book.encode(serial) }

  if book.encode(serial) is some(row) and grown.encode(serial) is some(grown_row) {
    ranks_are_distinct(book.rules(), row, grown_row)
  }
}
