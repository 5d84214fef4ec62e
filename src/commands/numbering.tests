// Which pattern each serial gets, and which serials `encode` takes.
import server/scenarios { run_command }
import /src/main { printed, rejected, run_small, with_tool }
import ./samples {
  checksum_rules, checksum_sheets, lines, misread, mod97_0, mod97_4711, mod97_9999, plain_0,
  plain_4711, plain_rules, plain_sheets, printer, small_rules,
}

// The four patterns of length 11 are 11110001100, 11110001111, 11110011000 and 11110011100.
test "encode and decode undo each other" with scenarios {
  with_tool(() => {
    rows = "11110001100\n11110001111\n11110011000\n11110011100\n"
    expect run_small("encode --serials 7-10 7 8 9 010") == printed(rows)
    expect run_small("encode --serials 7-10", input: "7\n8\n9\n10\n") == printed(rows)
    expect run_small("decode --serials 7-10", input: rows) == printed("7\n8\n9\n10\n")
    expect run_small("decode --serials 7-10 11110011000") == printed("9\n")
  })
}

// If these rows change, sheets that are already printed will give the wrong serials.
test "serials keep the patterns that they were first printed with" with scenarios {
  with_tool(() => {
    rows = lines([plain_0, plain_4711])
    expect run_command("shortest {plain_sheets}") == printed("32 11371\n")
    expect run_command("encode {plain_sheets} 0 4711") == printed(rows)
    expect run_command("decode {plain_sheets}", input: rows) == printed("0\n4711\n")
  })
}

// If these rows change, sheets that are already printed will give the wrong serials.
test "with a checksum, serials take just the patterns whose checksum is 0" with scenarios {
  with_tool(() => {
    options = checksum_sheets(97)
    rows = lines([mod97_0, mod97_4711, mod97_9999])
    expect run_command("encode {options}", input: "0\n4711\n9999\n") == printed(rows)
    expect run_command("decode {options}", input: rows) == printed("0\n4711\n9999\n")

    expect run_command("decode {options}", input: lines([mod97_4711, misread(mod97_4711, dot: 18)]))
      == rejected("line 2: dots 1-44: the checksum is 79, and should be 0", stdout: "4711\n")
  })
}

test "a range that starts above 0 still begins with the first pattern" with scenarios {
  with_tool(() => {
    options = "{plain_rules} --serials 1000-9999"
    first = plain_0
    middle = "11111000110011001100011001110000"
    last = "11111001110000111100001100111100"
    rows = lines([first, middle])
    expect run_command("encode {options} 1000 004711 999 1001", input: "9999\n")
      == rejected("operand 3: expected a serial number from 1000 to 9999", stdout: rows)
    expect run_command("decode {options}", input: "\u{feff}{first}\r\n{middle}\n{last}")
      == printed("1000\n4711\n9999\n")
  })
}

test "a range keeps its sheets only while it grows within the count that shortest prints"
    with scenarios {
  with_tool(() => {
    options = checksum_rules(97)
    last = "11111001111001111001111001111001100001100111"
    expect run_command("decode {options} --serials 0-10751", input: lines([mod97_4711, last]))
      == printed("4711\n10751\n")
    expect run_command("decode {options} --serials 0-10752 {mod97_4711}")
      == rejected("operand 1: dot 45: the row ends too soon, since the length is 45")

    // The scanner now reads a dot of paper too, and the checksum can't tell.
    expect run_command("decode {options} --serials 0-14999 {mod97_4711}0") == printed("7020\n")
  })
}

test "serials beyond 64 bits keep their patterns" with scenarios {
  with_tool(() => {
    (low, high) = ("18446744073709551616", "340282366920938463463374607431768211455")
    low_row = "11111000011000011000011000011000011000011000011000011000011000011000011000011000"
      + "01100001100001100001100001100001100001100011100011000011000110001100011001111000"
      + "11110011000110000110011100111000110011100111100001110011110011001100011000110011"
    high_row = "11111001110011001100001111000111001110001110000111100001110000110011100001110011"
      + "10011000111001100111000011100110011001100011110001100011001100011110000111000011"
      + "11001100001100001100111100011000111100011110001100110000111000011100110001110011"
    options = "{printer} --ink 150 --serials 0-{high}"
    expect run_command("encode {options}", input: "{low}\n{high}\n")
      == printed("{low_row}\n{high_row}\n")
  })
}

// The library reads no more than 5,000 digits unless it's told to.
test "a serial may have any number of digits, and loses its leading zeros" with scenarios {
  with_tool(() => {
    high = "1{"0".repeat(5000)}"
    expect run_small("encode --serials {high}0-0{high}3 00{high}2") == printed("11110011000\n")
    expect run_small("decode --serials {high}0-0{high}3 11110011000") == printed("{high}2\n")
  })
}

test "encode rejects what isn't a serial in the range" with scenarios {
  with_tool(() => {
    for serial in [
      "6", "11", "-7", "+7", "7.0", "' 7'", "'7 '", "1_0", "٧", "''", "99999999999999999999999",
    ] {
      expect run_small("encode --serials 7-10 7 {serial} 8")
        == rejected("operand 2: expected a serial number from 7 to 10", stdout: "11110001100\n")
    }

    expect run_command("{small_rules} encode --serials 7-10", input: [0xff])
      == rejected("line 1: expected a serial number from 7 to 10")

    expect run_small("encode --serials 1-43 1")
      == rejected("too few patterns: the range needs 43, and no length up to 10000 has over 42")
  })
}
