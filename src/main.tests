// These tests run the real main on a simulated machine.
import server/scenarios { CommandResult, run_command }
import ./commands/samples {
  backward, checksum_rules, checksum_sheets, lines, misread, mod97_0, mod97_4711, mod97_9999,
  mod97_unused, plain_0, plain_4711, plain_9999, plain_rules, plain_sheets, plain_unused, printer,
  small_rules,
}

fn with_tool(scene: fn()) { scenarios.run(main, autostart: false, scene) }

fn run_small(command: Str, input: Str = "") -> CommandResult {
  run_command("{small_rules} {command}", input: input)
}

fn printed(stdout: Str) -> CommandResult { CommandResult { stdout } }

fn rejected(message: Str, stdout: Str = "") -> CommandResult {
  CommandResult { exit_code: 1, stdout, stderr: "stripes: {message}\n" }
}

fn refused(message: Str) -> CommandResult {
  CommandResult { exit_code: 2, stderr: "stripes: {message}\n" }
}

table Illegal      | row: Str              | message: Str {
  no_marker        | "111000"              | "dot 4: expected the start marker 111100"
  empty            | "''"                  | "dot 1: expected the start marker 111100"
  second_marker    | "111100111100"        | "dots 7-12: the start marker appears again"
  thin_bar         | "111100100"           | "dot 7: the bar is thinner than 2 dots"
  thin_space       | "111100110"           | "dot 9: the space is thinner than 2 dots"
  wide_bar         | "111100111111"        | "dots 7-11: the bar is wider than 4 dots"
  wide_space       | "11110000"            | "dots 5-8: the space is wider than 3 dots"
  too_dark         | "1111001110011100111" | "dot 19: the ink budget of 12 dots is exceeded"
  not_a_dot        | "1111é0"              | "dot 5: expected 0 or 1"
  stray_goes_first | "0000x"               | "dot 5: expected 0 or 1"
}

test "check rejects an illegal row with the position at fault" with scenarios {
  with_tool(() => {
    expect run_small("check 111100 11110011") == printed("legal\nlegal\n")
    for case in Illegal.all {
      expect run_small("check {case.row}") == rejected("operand 1: {case.message}")
    }
  })
}

test "a row may end in the marker's bar, but may not go on to finish the marker" with scenarios {
  with_tool(() => {
    command = "check {plain_rules}"
    expect run_command(command, input: "111110011111\n11111001100111110011\n")
      == rejected("line 2: dots 12-18: the start marker appears again", stdout: "legal\n")
  })
}

test "without operands, lines are read until one is rejected" with scenarios {
  with_tool(() => {
    expect run_small("check") == printed("")
    expect run_small("check", input: "111100\r\n1111000") == printed("legal\nlegal\n")
    expect run_small("check", input: "111100\n\n111100\n")
      == rejected("line 2: dot 1: expected the start marker 111100", stdout: "legal\n")
  })
}

test "a line loses only its ending, and the input only a byte-order mark at its start"
    with scenarios {
  with_tool(() => {
    expect run_small("check", input: " 111100\n") == rejected("line 1: dot 1: expected 0 or 1")
    for ending in [" \n", "\r", "\r\r\n"] {
      expect run_small("check", input: "111100{ending}")
        == rejected("line 1: dot 7: expected 0 or 1")
    }

    expect run_small("check", input: "\u{feff}111100\n\u{feff}111100\n")
      == rejected("line 2: dot 1: expected 0 or 1", stdout: "legal\n")
  })
}

test "with operands, standard input isn't read" with scenarios {
  with_tool(() => {
    expect run_small("encode --serials 7-10 7", input: "8\n") == printed("11110001100\n")
  })
}

test "a marker that can't begin a pattern is refused" with scenarios {
  with_tool(() => {
    command = "check --bars 2-4 --spaces 1-3 --ink 5 --marker"
    expect run_command("{command} 11111")
      == refused("--marker: dots 1-5: the bar is wider than 4 dots")
    expect run_command("{command} 10") == refused("--marker: dot 1: the bar is thinner than 2 dots")
    expect run_command("{command} 1110111")
      == refused("--marker: dot 7: the ink budget of 5 dots is exceeded")
    expect run_command("{command} 1x") == refused("--marker: dot 2: expected 0 or 1")
    expect run_command("{command} ''") == refused("--marker needs at least one dot")

    expect run_command("check --bars 1 --spaces 1 --ink 5 --marker 100")
      == refused("--marker: dots 2-3: the space is wider than 1 dot")

    expect run_command("count {printer} --ink 4 --up-to 10")
      == refused("--marker: dot 5: the ink budget of 4 dots is exceeded")

    // Its last bar is too thin by itself, but the next dot can widen it.
    expect run_command("{command} 1101 11011") == printed("legal\n")
  })
}

test "count lists every length, including those with no patterns" with scenarios {
  with_tool(() => {
    expect run_small("count --up-to 11")
      == printed("1 0\n2 0\n3 0\n4 0\n5 0\n6 1\n7 1\n8 1\n9 2\n10 3\n11 4\n")
  })
}

test "shortest prints the length and its count" with scenarios {
  with_tool(() => {
    expect run_small("shortest --serials 5-5") == printed("6 1\n")
    expect run_small("shortest --serials 1-3") == printed("10 3\n")
    expect run_small("shortest --serials 0-3") == printed("11 4\n")
    expect run_small("shortest --serials 1-1000")
      == rejected("too few patterns: the range needs 1000, and no length up to 10000 has over 42")
  })
}

// The four patterns of length 11 are 11110001100, 11110001111, 11110011000 and 11110011100.
test "encode and decode undo each other" with scenarios {
  with_tool(() => {
    rows = "11110001100\n11110001111\n11110011000\n11110011100\n"
    expect run_small("encode --serials 7-10 7 8 9 010") == printed(rows)
    expect run_small("encode --serials 7-10", input: "7\n8\n9\n10\n") == printed(rows)
    expect run_small("decode --serials 7-10", input: rows) == printed("7\n8\n9\n10\n")
    expect run_small("decode --serials 7-10 11110011000") == printed("9\n")
  })
}

// If these rows change, sheets that are already printed will give the wrong serials.
test "serials keep the patterns that they were first printed with" with scenarios {
  with_tool(() => {
    rows = lines([plain_0, plain_4711])
    expect run_command("shortest {plain_sheets}") == printed("32 11371\n")
    expect run_command("encode {plain_sheets} 0 4711") == printed(rows)
    expect run_command("decode {plain_sheets}", input: rows) == printed("0\n4711\n")
  })
}

test "a maximum that the range fits in changes no answer and no rejection" with scenarios {
  with_tool(() => {
    rows = lines([plain_0, plain_4711, plain_9999])
    for max_length in [32, 832, 1_000_000] {
      options = "{plain_sheets} --max-length {max_length}"
      expect run_command("shortest {options}") == printed("32 11371\n")
      expect run_command("encode {options}", input: "0\n4711\n9999\n") == printed(rows)
      expect run_command("decode {options}", input: rows) == printed("0\n4711\n9999\n")
      expect run_command("decode {options} {plain_4711}0")
        == rejected("operand 1: dot 33: the row goes on too long, since the length is 32")
    }
  })
}

test "a range that doesn't fit in the maximum is refused, whatever the input" with scenarios {
  with_tool(() => {
    too_few = "too few patterns: the range needs 10000, and no length up to"
    for command in ["shortest", "encode", "decode"] {
      for input in ["", "0\n", lines([plain_4711])] {
        expect run_command("{command} {plain_sheets} --max-length 31", input: input)
          == rejected("{too_few} 31 has over 7971")
      }

      // The marker has 7 dots.
      expect run_command("{command} {plain_sheets} --max-length 7")
        == rejected("{too_few} 7 has over 1")
      expect run_command("{command} {plain_sheets} --max-length 6")
        == rejected("{too_few} 6 has over 0")
    }

    sparse = "--bars 2-5 --spaces 2-10000 --ink 8 --marker 1111100 --serials 0-9999"
    expect run_command("encode {sparse} --max-length 832", input: "0\n")
      == rejected("{too_few} 832 has over 1646")
  })
}

// The marker and one space make a row of 32 dots only if a space may be 27 wide.
test "a limit on spaces that a row can just reach is kept" with scenarios {
  with_tool(() => {
    command = "shortest --bars 2-5 --ink 7 --marker 1111100 --serials 1-24 --max-length 32"
    expect run_command("{command} --spaces 2-26")
      == rejected("too few patterns: the range needs 24, and no length up to 32 has over 23")
    expect run_command("{command} --spaces 2-27") == printed("32 24\n")
  })
}

test "a range that starts above 0 still begins with the first pattern" with scenarios {
  with_tool(() => {
    options = "{plain_rules} --serials 1000-9999"
    first = plain_0
    middle = "11111000110011001100011001110000"
    last = "11111001110000111100001100111100"
    expect run_command("encode {options} 1000 004711 999 1001", input: "9999\n")
      == rejected("operand 3: expected a serial number from 1000 to 9999", stdout: lines([
        first,
        middle,
      ]))
    expect run_command("decode {options}", input: "\u{feff}{first}\r\n{middle}\n{last}")
      == printed("1000\n4711\n9999\n")
  })
}

test "serials beyond 64 bits keep their patterns" with scenarios {
  with_tool(() => {
    (low, high) = ("18446744073709551616", "340282366920938463463374607431768211455")
    low_row = "11111000011000011000011000011000011000011000011000011000011000011000011000011000"
      + "01100001100001100001100001100001100001100011100011000011000110001100011001111000"
      + "11110011000110000110011100111000110011100111100001110011110011001100011000110011"
    high_row = "11111001110011001100001111000111001110001110000111100001110000110011100001110011"
      + "10011000111001100111000011100110011001100011110001100011001100011110000111000011"
      + "11001100001100001100111100011000111100011110001100110000111000011100110001110011"
    options = "{printer} --ink 150 --serials 0-{high}"
    expect run_command("encode {options}", input: "{low}\n{high}\n")
      == printed("{low_row}\n{high_row}\n")
  })
}

// The library reads no more than 5,000 digits unless it's told to.
test "a serial may have any number of digits, and loses its leading zeros" with scenarios {
  with_tool(() => {
    high = "1{"0".repeat(5000)}"
    expect run_small("encode --serials {high}0-0{high}3 00{high}2") == printed("11110011000\n")
    expect run_small("decode --serials {high}0-0{high}3 11110011000") == printed("{high}2\n")
  })
}

test "encode rejects what isn't a serial in the range" with scenarios {
  with_tool(() => {
    for serial in [
      "6", "11", "-7", "+7", "7.0", "' 7'", "'7 '", "1_0", "٧", "''", "99999999999999999999999",
    ] {
      expect run_small("encode --serials 7-10 7 {serial} 8")
        == rejected("operand 2: expected a serial number from 7 to 10", stdout: "11110001100\n")
    }

    expect run_command("{small_rules} encode --serials 7-10", input: [0xff])
      == rejected("line 1: expected a serial number from 7 to 10")

    expect run_small("encode --serials 1-43 1")
      == rejected("too few patterns: the range needs 43, and no length up to 10000 has over 42")
  })
}

// Serials 1 to 6 take six of the eight patterns of length 14, and the last is 11110011001111.
table Undecodable     | row: Str           | message: Str {
  short               | "1111000110011"    | "dot 14: the row ends too soon, since the length is 14"
  empty               | ""                 | "dot 1: the row ends too soon, since the length is 14"
  long                | "111100011001111"  | "dot 15: the row goes on too long, since the length is 14"
  broken_past_the_end | "1111000110011111" | "dot 15: the row goes on too long, since the length is 14"
  dot_lost            | "1111000100111"    | "dot 8: the bar is thinner than 2 dots"
  thin_at_the_end     | "11110001100110"   | "dot 14: the space is thinner than 2 dots"
  unused              | "11110011100111"   | "dot 9: the pattern is legal, but lies beyond serial 6"
  not_a_dot           | "11110 01100111"   | "dot 6: expected 0 or 1"
  stray_goes_first    | "000000000000000x" | "dot 16: expected 0 or 1"
  cut_in_the_marker   | "111"              | "dot 4: the row ends too soon, since the length is 14"
  cut_in_a_thin_bar   | "1111001"          | "dot 8: the row ends too soon, since the length is 14"
  long_and_thin       | "111100011001101"  | "dot 14: the space is thinner than 2 dots"
  long_and_wide       | "111100110011111"  | "dot 15: the row goes on too long, since the length is 14"
}

test "decode rejects a row with the position at fault" with scenarios {
  with_tool(() => {
    for case in Undecodable.all {
      expect run_small("decode --serials 1-6", input: "{case.row}\n")
        == rejected("line 1: {case.message}")
    }
  })
}

test "a malformed option is refused before anything is printed" with scenarios {
  with_tool(() => {
    expect run_small("shortest --serials 9-1") == refused(
      "--serials must be a range of whole numbers such as 0-9999, with FIRST <= LAST (see --help)"
    )
    expect run_command("check --bars 0-2 --spaces 1 --ink 3 --marker 1") == refused(
      "--bars must be a width in dots or a range such as 2-4, with 1 <= MIN <= MAX (see --help)"
    )
  })
}

test "the maximum length is a whole number from 1 to a million" with scenarios {
  with_tool(() => {
    expect run_small("shortest --serials 0-3 --max-length 1000000") == printed("11 4\n")
    one_dot = "--bars 1 --spaces 1 --ink 1 --marker 1 --serials 0-0"
    expect run_command("shortest {one_dot} --max-length 1") == printed("1 1\n")

    for command in ["shortest", "encode", "decode"] {
      for number in ["0", "-1", "1000001"] {
        expect run_small("{command} --serials 0-3 --max-length {number}")
          == refused("--max-length must be 1 to 1000000 (see --help)")
      }

      for text in ["''", "x", "11.0", "1e3"] {
        expect run_small("{command} --serials 0-3 --max-length {text}")
          == refused("--max-length has to be an integer (see --help)")
      }
    }
  })
}

test "count and check take no maximum length" with scenarios {
  with_tool(() => {
    for command in ["count --up-to 6", "check 111100"] {
      expect run_small("{command} --max-length 6")
        == refused("unknown option --max-length (see --help)")
    }
  })
}

test "an option that's given twice takes its last value" with scenarios {
  with_tool(() => {
    expect run_small("shortest --serials 0-3 --serials 5-5") == printed("6 1\n")
    expect run_small("check --ink 5 11110011")
      == rejected("operand 1: dot 8: the ink budget of 5 dots is exceeded")
  })
}

test "every rule but the checksum has to be given" with scenarios {
  with_tool(() => {
    given = ["--bars 2", "--spaces 1", "--ink 2", "--marker 110"]
    expect run_command("check {given.join(" ")} 110") == printed("legal\n")
    for left_out in given {
      others = given.filter(option => option != left_out).join(" ")
      expect run_command("check {others} 110")
        == refused("{left_out.cut(' ').0} is needed (see --help)")
    }
  })
}

test "with a checksum, counts and lengths go by the patterns whose checksum is 0" with scenarios {
  with_tool(() => {
    expect run_command("count {checksum_rules(7)} --up-to 18") == printed(
      "1 0\n2 0\n3 0\n4 0\n5 0\n6 0\n7 0\n8 0\n9 0\n10 0\n11 0\n"
        + "12 1\n13 0\n14 0\n15 1\n16 0\n17 4\n18 8\n"
    )
    expect run_command("shortest {checksum_sheets(97)}") == printed("44 10752\n")
    expect run_command("--checksum 7 shortest {printer} --ink 28 --serials 0-4 --max-length 17")
      == rejected("too few patterns: the range needs 5, and no length up to 17 has over 4")
  })
}

// If these rows change, sheets that are already printed will give the wrong serials.
test "with a checksum, serials take just the patterns whose checksum is 0" with scenarios {
  with_tool(() => {
    options = checksum_sheets(97)
    rows = lines([mod97_0, mod97_4711, mod97_9999])
    expect run_command("encode {options}", input: "0\n4711\n9999\n") == printed(rows)
    expect run_command("decode {options}", input: rows) == printed("0\n4711\n9999\n")

    expect run_command("decode {options}", input: lines([mod97_4711, misread(mod97_4711, dot: 18)]))
      == rejected("line 2: dots 1-44: the checksum is 79, and should be 0", stdout: "4711\n")
  })
}

test "a range keeps its sheets only while it grows within the count that shortest prints"
    with scenarios {
  with_tool(() => {
    options = checksum_rules(97)
    last = "11111001111001111001111001111001100001100111"
    expect run_command("decode {options} --serials 0-10751", input: lines([mod97_4711, last]))
      == printed("4711\n10751\n")
    expect run_command("decode {options} --serials 0-10752 {mod97_4711}")
      == rejected("operand 1: dot 45: the row ends too soon, since the length is 45")

    // The scanner now reads a dot of paper too, and the checksum can't tell.
    expect run_command("decode {options} --serials 0-14999 {mod97_4711}0") == printed("7020\n")
  })
}

test "a wrong checksum is the last fault to be reported" with scenarios {
  with_tool(() => {
    options = checksum_rules(7)
    expect run_command("check {options}", input: "111110011\n")
      == rejected("line 1: dots 1-9: the checksum is 6, and should be 0")
    expect run_command("check {options}", input: "111110011111\n11111001\n")
      == rejected("line 2: dot 8: the bar is thinner than 2 dots", stdout: "legal\n")
    expect run_command("check --bars 1 --spaces 1 --ink 1 --marker 1 --checksum 2 1")
      == rejected("operand 1: dot 1: the checksum is 1, and should be 0")

    // The length is 12, and both rows have a wrong checksum too.
    expect run_command("decode {options} --serials 0-0 111110011")
      == rejected("operand 1: dot 10: the row ends too soon, since the length is 12")
    expect run_command("decode {options} --serials 0-0 1111100110011")
      == rejected("operand 1: dot 13: the row goes on too long, since the length is 12")
  })
}

test "the checksum's M is a whole number from 2 to 1000" with scenarios {
  with_tool(() => {
    expect run_small("check --checksum 2 111100") == printed("legal\n")
    expect run_small("check --checksum 1000 111100")
      == rejected("operand 1: dots 1-6: the checksum is 10, and should be 0")

    for command in [
      "check",
      "count --up-to 6",
      "shortest --serials 0-3",
      "encode --serials 0-3",
      "decode --serials 0-3",
    ] {
      for number in ["1", "0", "-7", "1001", "65543"] {
        expect run_small("{command} --checksum {number}")
          == refused("--checksum must be 2 to 1000 (see --help)")
      }

      for text in ["''", "x", "7.0", "1e2"] {
        expect run_small("{command} --checksum {text}")
          == refused("--checksum has to be an integer (see --help)")
      }

      expect run_small("{command} --checksum")
        == refused("--checksum needs a value after it: M (see --help)")
    }
  })
}

test "--repair names the serial and the dot, and goes on until a row can't be repaired"
    with scenarios {
  with_tool(() => {
    command = "decode {checksum_sheets(97)} --repair"
    rows = lines([
      mod97_4711,
      misread(mod97_4711, dot: 18),
      misread(mod97_0, dot: 1),
      misread(mod97_9999, dot: 44),
    ])
    answers = "4711\n4711 repaired dot 18\n0 repaired dot 1\n9999 repaired dot 44\n"
    expect run_command(command, input: rows) == printed(answers)
    expect run_command("{command} {rows.replace("\n", " ")}") == printed(answers)
    expect run_command(command, input: rows + lines([misread(mod97_unused, dot: 44)]))
      == rejected("line 5: dot 43: the bar is thinner than 2 dots", stdout: answers)
  })
}

test "--repair rejects a row that's one dot from several serials" with scenarios {
  with_tool(() => {
    mod2_9999 = "1111100111000110000111100011100111"
    near_several = "1111100011000001100110001111001100"
    rows = lines([misread(mod2_9999, dot: 17), near_several])
    expect run_command("decode {checksum_sheets(2)} --repair", input: rows) == rejected(
      "line 2: dots 11-15: the space is wider than 4 dots",
      stdout: "9999 repaired dot 17\n",
    )
  })
}

// These are for `checksum_sheets(97)`.
table Unrepairable | row: Text                     | message: Str {
  dot_lost         | mod97_0[..43]                 | "dot 44: the row ends too soon, since the length is 44"
  dot_gained       | "{mod97_0}1"                  | "dot 45: the row goes on too long, since the length is 44"
  not_a_dot        | "{mod97_0[..42]}x0"           | "dot 43: expected 0 or 1"
  unused           | mod97_unused                  | "dot 28: the pattern is legal, but lies beyond serial 9999"
  near_unused      | misread(mod97_unused, dot: 1) | "dot 1: expected the start marker 1111100"
}

test "a row that can't be repaired is rejected just as without --repair" with scenarios {
  with_tool(() => {
    command = "decode {checksum_sheets(97)} {each("", "--repair")}"
    for case in Unrepairable.all {
      expect run_command("{command} {case.row}") == rejected("operand 1: {case.message}")
    }
  })
}

// This is README.md's example, which is serial 1 with dot 12 lost and a dot of paper at its end.
test "a row that lost a dot is rejected, but --repair may give it another serial" with scenarios {
  with_tool(() => {
    command = "decode {checksum_sheets(97)}"
    mod97_1 = "11111000011000011000011000011100110000111000"
    row = "{mod97_1[..11]}{mod97_1[12..]}0\n"
    expect run_command(command, input: row)
      == rejected("line 1: dots 1-44: the checksum is 85, and should be 0")
    expect run_command("{command} --repair", input: row) == printed("1590 repaired dot 12\n")
  })
}

test "only decode takes --repair, and only with a checksum" with scenarios {
  with_tool(() => {
    needs_checksum = refused("--repair needs --checksum (see --help)")
    options = "{printer} --ink 28 --serials 0-9999"
    expect run_command("decode {options} --repair", input: lines([plain_0])) == needs_checksum

    // This range doesn't fit either.
    expect run_small("decode --serials 1-1000 --repair") == needs_checksum

    for command in ["check", "count --up-to 6", "shortest --serials 0-3", "encode --serials 0-3"] {
      expect run_small("{command} --checksum 7 --repair")
        == refused("unknown option --repair (see --help)")
    }
  })
}

test "--either-way names a backward row's serial, and goes on until a row is rejected"
    with scenarios {
  with_tool(() => {
    command = "decode {plain_sheets} --either-way"
    rows =
      lines([plain_4711, backward(plain_4711), backward(plain_0), backward(plain_9999), plain_0])
    answers = "4711\n4711 reversed\n0 reversed\n9999 reversed\n0\n"
    expect run_command(command, input: rows) == printed(answers)
    expect run_command("{command} {rows.replace("\n", " ")}") == printed(answers)

    expect run_command(command, input: lines([backward(plain_9999), backward(plain_unused)]))
      == rejected("line 2: dot 1: expected the start marker 1111100", stdout: "9999 reversed\n")
    expect run_command(command, input: "0011x000011000011100011100011111\n")
      == rejected("line 1: dot 5: expected 0 or 1")
  })
}

// 16 and 4279 are each other backward, 2 is the same both ways, and 26 backward has the marker.
test "a row that decodes as it stands isn't read backward" with scenarios {
  with_tool(() => {
    plain_2 = "11111000011000011000011000011111"
    plain_16 = "11111000011000011000011100011111"
    plain_26 = "11111000011000011000011110011111"
    rows = lines([plain_16, backward(plain_16), plain_2, backward(plain_26)])
    expect run_command("decode {plain_sheets} --either-way", input: rows)
      == printed("16\n4279\n2\n26 reversed\n")
  })
}

test "an unused pattern is rejected, unless --either-way finds a serial's pattern backward"
    with scenarios {
  with_tool(() => {
    unused = lines([plain_unused])
    expect run_command("decode {plain_sheets} {each("", "--either-way")}", input: unused)
      == rejected("line 1: dot 28: the pattern is legal, but lies beyond serial 9999")

    unused_and_backward = "11111001110011100001111000011111\n"
    expect run_command("decode {plain_sheets}", input: unused_and_backward)
      == rejected("line 1: dot 23: the pattern is legal, but lies beyond serial 9999")
    expect run_command("decode {plain_sheets} --either-way", input: unused_and_backward)
      == printed("2093 reversed\n")
  })
}

test "--either-way changes no message for a row that isn't a backward pattern" with scenarios {
  with_tool(() => {
    for case in Undecodable.all {
      expect run_small("decode --serials 1-6 --either-way", input: "{case.row}\n")
        == rejected("line 1: {case.message}")
    }

    command = "decode {checksum_sheets(97)} --either-way --repair"
    for case in Unrepairable.all {
      expect run_command("{command} {case.row}") == rejected("operand 1: {case.message}")
    }
  })
}

test "--either-way works with a checksum, and a row is only repaired as it stands" with scenarios {
  with_tool(() => {
    command = "decode {checksum_sheets(97)} --either-way"
    damaged = misread(mod97_4711, dot: 18)
    expect run_command(command, input: lines([backward(mod97_4711), damaged])) == rejected(
      "line 2: dots 1-44: the checksum is 79, and should be 0",
      stdout: "4711 reversed\n",
    )

    rows = lines([mod97_4711, backward(mod97_9999), damaged, backward(damaged)])
    expect run_command("{command} --repair", input: rows) == rejected(
      "line 4: dot 1: expected the start marker 1111100",
      stdout: "4711\n9999 reversed\n4711 repaired dot 18\n",
    )
  })
}

test "with a checksum, a misread dot never passes for another serial reversed" with scenarios {
  with_tool(() => {
    command = "decode {each("", "--either-way")}"

    mod101_34 = "11111000011000011000110001100110011000011111"
    mod101_679 = "11111000011001100111001100011000011000011111"
    row = misread(mod101_679, dot: 20)
    expect row == backward(mod101_34)
    expect run_command("{command} {checksum_sheets(101)} {row}")
      == rejected("operand 1: dots 1-44: the checksum is 81, and should be 0")
    expect run_command("{command} {checksum_sheets(101)} --repair {row}")
      == printed("679 repaired dot 20\n")

    short = "1111100001100001100011000110011001100001111"
    expect run_command("{command} {checksum_sheets(101)} --repair", input: lines([row, short]))
      == rejected(
        "line 2: dot 44: the row ends too soon, since the length is 44",
        stdout: "679 repaired dot 20\n",
      )

    // This is 28 backward, and one dot from both 3920 and 3937, so it can't be repaired either.
    expect run_command(
      "{command} {checksum_sheets(7)} --repair 1111100011001111000011000011000011111"
    ) == rejected("operand 1: dots 1-37: the checksum is 2, and should be 0")
  })
}

test "only decode takes --either-way, and without it a backward row is rejected" with scenarios {
  with_tool(() => {
    expect run_command("decode {plain_sheets}", input: lines([backward(plain_4711)]))
      == rejected("line 1: dot 1: expected the start marker 1111100")

    unknown = refused("unknown option --either-way (see --help)")
    expect run_command("encode {plain_sheets} --either-way", input: "4711\n") == unknown
    for command in ["check", "count --up-to 6", "shortest --serials 0-3"] {
      expect run_small("{command} --either-way") == unknown
    }
  })
}

test "help is printed with exit code 0" with scenarios {
  with_tool(() => {
    help = """
      usage: stripes count [options]
      count the legal patterns at each length
        --bars MIN-MAX    how many dark dots wide a bar may be (required)
        --spaces MIN-MAX  how many light dots wide a space may be (required)
        --ink N           the most dark dots in a pattern, including the marker's (at least 0) (required)
        --marker DOTS     the dots that begin every pattern, and appear nowhere else in it (required)
        --checksum M      catch a misread dot with a checksum modulo M (2 to 1000)
        --up-to N         the longest length to count, in dots (at least 0) (required)
        -h, --help
      """
    expect run_command("count --help") == printed("{help}\n")
    expect run_command("help count") == printed("{help}\n")
  })
}
