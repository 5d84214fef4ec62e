// A range of serial numbers, which may be of any size.
import big { Nat }
import system

// Both ends are included.
pub data Serials { first: Nat, last: Nat } where first.compare(last) <= 0

pub Serials is Shown {
  fn text(self) -> Text { "{@first}-{@last}" }
}

pub Serials is FromText {
  misfit = "must be a range of whole numbers such as 0-9999, with FIRST <= LAST"

  fn read(text: Str) -> Serials? {
    claim (result is not none)
      == (text.cut('-') is (from, some(to))
        and is_number(from)
        and is_number(to)
        and value_of_digits(from, 10) <= value_of_digits(to, 10))
    claim if result is some(range) and text.cut('-') is (from, some(to)) {
      range.first.value() == value_of_digits(from, 10)
        and range.last.value() == value_of_digits(to, 10)
    }

    (low, high) = text.cut('-')
    first = try parse_serial(low)
    last = try parse_serial(try high)
    if first.compare(last) <= 0 { Serials { first, last } } else { none }
  }
}

// One or more decimal digits, and nothing else.
pub spec fn is_number(text: [u8]) -> Bool {
  text.size > 0 and every byte in text { '0' <= byte <= '9' }
}

pub fn parse_serial(text: Str) -> Nat? {
  claim (result is not none) == is_number(text)
  claim if result is some(serial) { serial.value() == value_of_digits(text, 10) }

  Nat.parse_decimal(text, system.no_limit)
}

// Returns how many serial numbers there are.
pub fn Serials.count(self) -> Nat {
  claim result.value() == @last.value() - @first.value() + 1

  span = @last.checked_sub(@first) else panic("a range's ends are in order")
  span.add(Nat.from_u64(1))
}

expect Serials.read("1000-9999")?.count() == Nat.from_u64(9000)
expect Serials.read("7-007")?.count() == Nat.from_u64(1)
expect Serials.read("0-18446744073709551615")?.count() == Nat.from_u64(1).shl(64)

test "a range needs two ends, in order" {
  expect Serials.read(each("", "9", "9-8", "-9", "1-", "-1-9", "1-2-3", "1-+2", "1-1e6")) is none
}
