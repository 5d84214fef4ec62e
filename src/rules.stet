// What the engineers ask of a pattern.
import ./dots { Dot }
import ./marker { Marker }
import ./serials { is_number }

// How many dots wide a bar or a space may be.
pub data Widths { min: Size, max: Size } where 1 <= min <= max

pub Widths is Shown {
  fn text(self) -> Text { "{@min}-{@max}" }
}

pub Widths is FromText {
  misfit = "must be a width in dots or a range such as 2-4, with 1 <= MIN <= MAX"

  fn read(text: Str) -> Widths? {
    claim if result is some(widths) {
      (from, to) = text.cut('-')
      widths.min == value_of_digits(from, 10) and widths.max == value_of_digits(to else from, 10)
    }

    claim (result is not none) == are_widths(text.cut('-').0, text.cut('-').1 else text)

    (low, high) = text.cut('-')
    thinnest = try Size.of(try low.parse_digits(10))
    widest = try Size.of(try (high else low).parse_digits(10))
    if 1 <= thinnest <= widest { Widths { min: thinnest, max: widest } } else { none }
  }
}

spec fn are_widths(from: [u8], to: [u8]) -> Bool {
  is_number(from)
    and is_number(to)
    and 1 <= value_of_digits(from, 10) <= value_of_digits(to, 10) <= 1 << 56
}

// The M of a checksum. Dots weigh 1 to M - 1 in turn, and a pattern's dark ones total 0 modulo M.
pub type Modulus = Int where 2 <= it <= 1000

// A number below some Modulus. It's a u16 so that a scanner's State takes no more room for it.
pub type Remainder = u16 where it < 1000

pub data Rules { bars: Widths, spaces: Widths, ink: Size, marker: Marker, modulus: Modulus? = none }

// Returns the limits on a run of this dot.
pub fn Rules.widths(self, dot: Dot) -> Widths {
  if dot is :dark { @bars } else { @spaces }
}

pub type Problem =
  | marker_missing
  | marker_repeated
  | too_thin(Dot)
  | too_wide(Dot)
  | too_much_ink
  | wrong_checksum(Remainder)

// The dots in `start..end` break a rule. If the row ends inside the marker, that's the missing dot.
pub data Fault { problem: Problem, start: Int, end: Int }

// The message begins by naming the dots in `start..end`. People count dots from 1.
pub spec fn names_dots(message: [u8], start: Int, end: Int) -> Bool {
  (first, last) = (signed_decimal(start + 1), signed_decimal(end))
  place = if start + 1 == end { "dot " + first + ": " } else { "dots " + first + "-" + last + ": " }
  place.is_prefix_of(message)
}

// Says where the fault is and what's wrong there.
pub fn Rules.explain(self, fault: Fault) -> Text {
  claim names_dots(result, fault.start, fault.end)

  place = if fault.end - fault.start == 1 {
    "dot {fault.end}"
  } else {
    "dots {fault.start + 1}-{fault.end}"
  }

  reason = match fault.problem {
    :marker_missing => "expected the start marker {dots.format(@marker)}"
    :marker_repeated => "the start marker appears again"
    :too_thin(dot) => "the {run_name(dot)} is thinner than {dot_count(@widths(dot).min)}"
    :too_wide(dot) => "the {run_name(dot)} is wider than {dot_count(@widths(dot).max)}"
    :too_much_ink => "the ink budget of {dot_count(@ink)} is exceeded"
    :wrong_checksum(checksum) => "the checksum is {checksum}, and should be 0"
  }

  "{place}: {reason}"
}

fn run_name(dot: Dot) -> Str {
  if dot is :dark { "bar" } else { "space" }
}

fn dot_count(count: Int) -> Text {
  if count == 1 { "1 dot" } else { "{count} dots" }
}

expect Widths.read("2-4") == Widths { min: 2, max: 4 }
expect Widths.read("3") == Widths { min: 3, max: 3 }

test "widths have to be positive and in order" {
  expect Widths.read(each("", "0-2", "3-2", "-2", "2-", "1-2-3", "+1", "1-99999999999999999999"))
    is none
}
