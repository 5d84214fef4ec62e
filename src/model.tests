// A slow and obvious version of the rules, written from SPEC.md and the tickets. It works on text,
// and calls nothing of the program's.
import ./dots { Dot }
import ./rules { Fault, Modulus, Rules, Widths }

type Thinnest = Int where 1 <= it <= 3
type Slack = Int where 0 <= it <= 6
type Ink = Int where 0 <= it <= 12

// Rules that are small enough for each of them to matter in a short row.
pub data Model {
  thinnest_bar: Thinnest,
  bar_slack: Slack,
  thinnest_space: Thinnest,
  space_slack: Slack,
  ink: Ink,
  marker: Text,
  modulus: Modulus? = none,
}

pub fn Model.rules(self) -> Rules {
  Rules {
    bars: Widths { min: @thinnest_bar, max: @thinnest_bar + @bar_slack },
    spaces: Widths { min: @thinnest_space, max: @thinnest_space + @space_slack },
    ink: @ink,
    marker: row_of(@marker),
    modulus: @modulus,
  }
}

pub fn row_of(text: Str) -> List<Dot> {
  text.bytes.map(byte => if byte == '1' { Dot.dark } else { Dot.light })
}

pub fn Model.is_legal(self, row: Str) -> Bool {
  bars = row.split('0').filter(bar => not bar.is_empty())
  spaces = row.split('1').filter(space => not space.is_empty())
  row.starts_with(@marker)
    and not row[1..].contains(@marker)
    and row.count("1") <= @ink
    and bars.all(bar => 0 <= bar.size - @thinnest_bar <= @bar_slack)
    and spaces.all(space => 0 <= space.size - @thinnest_space <= @space_slack)
    and @checksum(row) == 0
}

fn Model.checksum(self, row: Str) -> Int {
  modulus = @modulus else return 0
  var total = 0, weight = 1
  for byte in row.bytes {
    if byte == '1' { total += weight }
    weight = if weight == modulus - 1 { 1 } else { weight + 1 }
  }

  total % modulus
}

// The fault to report for a whole row.
pub fn Model.fault(self, row: Str) -> Fault? {
  if @fault_so_far(row) is some(fault) { return fault }
  if row.size < @marker.size {
    return Fault { problem: :marker_missing, start: row.size, end: row.size + 1 }
  }

  if @thin_ending(row) is some(fault) { return fault }
  if @checksum(row) == 0 { return none }
  Fault { problem: :wrong_checksum(u16(@checksum(row))), start: 0, end: row.size }
}

// The fault to report for a row that may go on.
pub fn Model.fault_so_far(self, row: Str) -> Fault? {
  for size in 1..=row.size {
    if @faults_at_last_dot(row[..size]).first() is some(fault) { return fault }
  }

  none
}

// All the faults that the row's last dot shows, in the order that NOTES.md gives.
fn Model.faults_at_last_dot(self, row: Str) -> List<Fault> {
  (at, end) = (row.size - 1, row.size)
  (dot, start) = last_run(row)
  widest = if dot is :dark { @thinnest_bar + @bar_slack } else { @thinnest_space + @space_slack }

  var faults = List<Fault>()
  if at < @marker.size and row[at] != @marker[at] {
    faults.push(Fault { problem: :marker_missing, start: at, end })
  }

  if start == at and @thin_ending(row[..at]) is some(fault) { faults.push(fault) }
  if end - start > widest { faults.push(Fault { problem: :too_wide(dot), start, end }) }
  if row.count("1") > @ink {
    faults.push(Fault { problem: :too_much_ink, start: at, end })
  }

  if row[1..].ends_with(@marker) {
    faults.push(Fault { problem: :marker_repeated, start: end - @marker.size, end })
  }

  faults
}

// The fault in the row's last bar or space, if that's too thin to end here.
fn Model.thin_ending(self, row: Str) -> Fault? {
  if row.is_empty() { return none }
  (dot, start) = last_run(row)
  thinnest = if dot is :dark { @thinnest_bar } else { @thinnest_space }
  if row.size - start >= thinnest { return none }
  Fault { problem: :too_thin(dot), start, end: row.size }
}

// Returns what the row's last bar or space is made of, and where it starts.
fn last_run(row: Str) -> (Dot, Int) {
  (dot, other) = if row.ends_with("1") { (Dot.dark, u8('0')) } else { (Dot.light, u8('1')) }
  (dot, if row.bytes.find_last(other) is some(at) { at + 1 } else { 0 })
}

// The indexes at which two rows of one length differ.
pub fn differences(row: Str, other: Str) -> List<Size> {
  var found = List<Size>()
  for at in 0..row.size {
    if row[at] != other[at] { found.push(at) }
  }

  found
}

// Every row of this length, in order.
pub fn all_rows(length: Size) -> List<Text> {
  if length == 0 { return [""] }
  List.filled_by(1 << length, number => number.to_radix(2, length))
}

// Every legal pattern of this length, in order.
pub fn Model.patterns(self, length: Size) -> List<Text> {
  all_rows(length).filter(row => @is_legal(row))
}

// Random rules seldom allow any pattern, so these are chosen: markers that overlap themselves or
// begin with a space, limits that leave no choice or that only the longest rows reach, and budgets
// that are tight, loose or too small.
fn plain_models() -> List<Model> {
  var all = List<Model>()
  for marker in ["1", "0", "11", "101", "1110", "0011", "11011", "10101", "110011"] {
    for (bars, spaces) in [
      ((1, 2), (1, 2)),
      ((1, 4), (1, 4)),
      ((2, 1), (1, 1)),
      ((1, 6), (2, 5)),
      ((2, 0), (2, 2)),
      ((1, 0), (1, 0)),
    ] {
      for ink in [1, 5, 12] {
        all.push(Model {
          thinnest_bar: bars.0,
          bar_slack: bars.1,
          thinnest_space: spaces.0,
          space_slack: spaces.1,
          ink,
          marker,
        })
      }
    }
  }

  all
}

// In a short row, the weights of these checksums are all 1, begin again often or once, or never do.
pub fn checksum_models() -> List<Model> {
  loose = plain_models().filter(model => model.ink > 1 and model.bar_slack > 1)
  [2, 3, 7, 19].flat_map(modulus => loose.map(model => Model { ..model, modulus }))
}

pub fn models() -> List<Model> { plain_models() + checksum_models() }

// The model's rules with no limit on spaces, and then with none on bars and ink either. Here "no
// limit" is a huge number, or one that's only just too high for a row of this length to break.
pub fn Model.without_limits(self, length: Size) -> List<Rules> {
  var all = List<Rules>()
  for limit in [length, 1 << 56] {
    widest_space = limit - @marker.bytes.find_or_end('0')
    rules = Rules { ..@rules(), spaces: Widths { min: @thinnest_space, max: widest_space } }
    all.push(rules)
    all.push(Rules { ..rules, bars: Widths { min: @thinnest_bar, max: limit }, ink: limit })
  }

  all
}
