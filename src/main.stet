// The command line of `stripes`. This is the only module that reads or prints.
import cli
import io
import system
import ./answers { Decoding, Rejection, check_row, decode_row, encode_serial, parse_row }
import ./census { Census, MaxLength, TooFew }
import ./codebook { Codebook, fits_within, has_room }
import ./dots { spells }
import ./legality { is_legal_so_far, pattern_count }
import ./repair { find_repair }
import ./reversal { find_reversal }
import ./rules { Modulus, Rules, Widths }
import ./scanner { Scanner }
import ./serials { Serials }

// Numbers the bar patterns that a label printer can reproduce cleanly.
// In a row of dots, 1 is dark and 0 is light.
data Options {
  bars: Widths,        // how many dark dots wide a bar may be
  spaces: Widths,      // how many light dots wide a space may be
  ink: Size,           // the most dark dots in a pattern, including the marker's
  marker: Text,        // the dots that begin every pattern, and appear nowhere else in it
  checksum: Modulus?,  // catch a misread dot with a checksum modulo M
  command: Command,
} where checksum is not none or not command.repairs(), "--repair needs --checksum"

Options is cli.Cli {
  bars as "--bars MIN-MAX",
  spaces as "--spaces MIN-MAX",
  ink as "--ink N",
  marker as "--marker DOTS",
  checksum as "--checksum M",
  command as "COMMAND"
}

type Command =
  | check(rows: List<Text>)  // check rows of any length, or each line of standard input
  | count(Lengths)           // count the legal patterns at each length
  | shortest(Numbering)      // find the shortest length with a pattern for each serial number
  // convert serial numbers, or each line of standard input, to rows
  | encode(numbers: List<Text>, Numbering)
  // convert rows, or each line of standard input, to serial numbers
  | decode(rows: List<Text>, Numbering, Decoding)

data Lengths {
  up_to: Size,  // the longest length to count, in dots
}

Lengths is cli.Cli { up_to as "--up-to N" }

data Numbering {
  serials: Serials,                // the serial numbers to hold, including both ends
  max_length: MaxLength = 10_000,  // the most dots in a pattern, including the marker's
}

Numbering is cli.Cli {
  serials as "--serials FIRST-LAST", max_length as "--max-length N"
}

fn Command.repairs(self) -> Bool { self is :decode(_, _, decoding) and decoding.repair }

// The ways that a run can fail. Each holds the message for the user.
type Failure = rejected(Text) | bad_option(Text)

spec fn Options.gives(self, rules: Rules) -> Bool {
  rules.bars == @bars
    and rules.spaces == @spaces
    and rules.ink == @ink
    and spells(@marker, rules.marker)
    and rules.modulus == @checksum
}

spec fn Options.gives_book(self, numbering: Numbering, book: Codebook) -> Bool {
  @gives(book.rules())
    and book.serials == numbering.serials
    and book.ranking.length <= numbering.max_length
}

spec fn Command.numbering(self) -> Numbering? {
  match self {
    :shortest(numbering) | :encode(_, numbering) | :decode(_, numbering, _) => numbering
    :check(_) | :count(_) => none
  }
}

fn scanner_for(options: Options) -> Scanner {
  claim if succeeds {
    options.gives(result.rules) and is_legal_so_far(result.rules, result.rules.marker)
  }

  claim if fails {
    every given: Rules {
      if options.gives(given) { not is_legal_so_far(given, given.marker) }
    }
  }

  marker = parse_row(options.marker) catch e { fail Failure.bad_option("--marker: {e.reason}") }
  if marker.is_empty() { fail Failure.bad_option("--marker needs at least one dot") }
  rules = Rules {
    bars: options.bars,
    spaces: options.spaces,
    ink: options.ink,
    marker,
    modulus: options.checksum,
  }

  scanner = Scanner(rules)
  _ = scanner.scan(marker) catch fault {
    fail Failure.bad_option("--marker: {rules.explain(fault)}")
  }

  scanner
}

// Handles each operand, or if there are none, each line of standard input, until one is rejected.
fn for_each_input(operands: [Text], handle: fn([u8]) fails Rejection | io.Error) {
  for at, operand in operands {
    handle(operand) catch Rejection(e) { fail Failure.rejected("operand {at + 1}: {e.reason}") }
  }

  if not operands.is_empty() { return }
  var line_number = 0
  io.each_stdin_line(line => {
    line_number += 1
    handle(line) catch Rejection(e) { fail Failure.rejected("line {line_number}: {e.reason}") }
  })
}

// Prints a line for each input, so that line N of the output is always the answer to input N.
fn answer_each(operands: [Text], answer: fn([u8]) -> Text fails Rejection) {
  // To name a rejected input implies that the earlier answers were written, so that has to wait.
  var rejection: Failure? = none
  io.with_stdout(add => {
    for_each_input(operands, input => add("{answer(input)}\n")) catch Failure(e) { rejection = e }
  })

  if rejection is some(failure) { fail failure }
}

spec fn count_line(rules: Rules, length: Int) -> [u8] {
  signed_decimal(length) + [' '] + decimal(pattern_count(rules, length)) + ['\n']
}

spec fn count_lines(rules: Rules, longest: Int) -> [u8] {
  if longest <= 0 { [] } else { count_lines(rules, longest - 1) + count_line(rules, longest) }
}

fn print_counts(scanner: Scanner, longest: Size) {
  claim if succeeds { io.printed() == count_lines(scanner.rules, longest) }
  claim if fails { io.with_stdout failed _ }

  var census = Census(scanner, longest)
  while census.length < longest {
    census.lengthen()
    print_count(census)
  }
}

fn print_count(census: Census) {
  io.with_stdout(add => add("{census.length} {census.count()}\n"))
}

fn no_room(serials: Serials, max_length: MaxLength, too_few: TooFew) -> Failure {
  :rejected(
    "too few patterns: the range needs {serials.count()}, "
      + "and no length up to {max_length} has over {too_few.most}"
  )
}

fn print_shortest(scanner: Scanner, serials: Serials, max_length: MaxLength) {
  claim if succeeds {
    any length: Size {
      length <= max_length
        and has_room(scanner.rules, length, serials)
        and (every shorter in 0..length { not has_room(scanner.rules, shorter, serials) })
        and io.printed() == count_line(scanner.rules, length)
    }
  }

  claim if fails {
    io.with_stdout failed _ or not fits_within(scanner.rules, max_length, serials)
  }

  found = census.shortest(scanner, serials.count(), max_length) catch e {
    fail no_room(serials, max_length, e)
  }

  print_count(found)
}

fn codebook_for(scanner: Scanner, serials: Serials, max_length: MaxLength) -> Codebook {
  claim succeeds == fits_within(scanner.rules, max_length, serials)

  Codebook(scanner, serials, max_length) catch e { fail no_room(serials, max_length, e) }
}

fn run(options: Options) {
  // Lost output is never passed over.
  claim fails io.Error(_) or Stdout.write never called or last io.with_stdout returned _

  // Only the command that was asked for is run, and it gets the user's own options.
  claim before check_row(used, _) { options.gives(used.rules) and options.command is :check(_) }
  claim before print_counts(used, up_to) {
    options.gives(used.rules) and options.command == :count(Lengths { up_to })
  }

  claim before print_shortest(used, serials, max_length) {
    options.gives(used.rules) and options.command == :shortest(Numbering { serials, max_length })
  }

  claim before codebook_for(used, serials, max_length) {
    options.gives(used.rules) and options.command.numbering() == Numbering { serials, max_length }
  }

  claim before encode_serial(book, _) {
    options.command is :encode(_, numbering) and options.gives_book(numbering, book)
  }

  claim before decode_row(book, _, used) {
    options.command is :decode(_, numbering, decoding)
      and used == decoding
      and options.gives_book(numbering, book)
  }

  // A row is repaired only if the user asked for that, and has a checksum.
  claim before find_repair(book, _) {
    options.command is :decode(_, numbering, decoding)
      and decoding.repair
      and options.gives_book(numbering, book)
      and book.rules().modulus is not none
  }

  // A row is read backward only if the user asked for that.
  claim before find_reversal(book, _) {
    options.command is :decode(_, numbering, decoding)
      and decoding.either_way
      and options.gives_book(numbering, book)
  }

  // However loose the rules are, no command counts rows that are longer than the user allowed.
  claim before Census.lengthen(counted) {
    (options.command is :count(lengths) and counted.length < lengths.up_to)
      or (options.command.numbering() is some(numbering) and counted.length < numbering.max_length)
  }

  scanner = scanner_for(options)
  match options.command {
    :check(rows) => answer_each(rows, text => check_row(scanner, text))
    :count(lengths) => print_counts(scanner, lengths.up_to)
    :shortest(numbering) => print_shortest(scanner, numbering.serials, numbering.max_length)
    :encode(numbers, numbering) => {
      book = codebook_for(scanner, numbering.serials, numbering.max_length)
      answer_each(numbers, text => encode_serial(book, text))
    }
    :decode(rows, numbering, decoding) => {
      book = codebook_for(scanner, numbering.serials, numbering.max_length)
      answer_each(rows, text => decode_row(book, text, decoding))
    }
  }
}

// This doesn't use `cli.read`, which prints the help itself and exits with 101 if that's lost.
fn run_command_line() {
  args = Env.args()
  options = cli.parse<Options>("stripes", args.map(arg => arg[..])) catch e {
    if e.reason is not :help { fail e }
    return io.with_stdout(add => for line in e.help { add("{line}\n") })
  }

  run(options)
}

fn report(exit_code: u8, message: Str) -> u8 {
  io.report(exit_code, "stripes: {system.unquoted_line(message)}")
}

fn main() -> u8 {
  // Lost output gives exit code 2. All output goes through with_stdout, which only returns if none
  // was lost.
  claim never uses Console except [io.with_stdout]
  claim result == 2 or Stdout.write never called or last io.with_stdout returned _

  run_command_line() catch e {
    return match e {
      Failure(:rejected(message)) => report(1, message)
      Failure(:bad_option(message)) => report(2, message)
      cli.Error(mistake) => report(2, "{mistake} (see --help)")
      io.Error(reason) => report(2, "{reason}")
    }
  }

  0
}
