// What `decode` does with a row that may be damaged or backward.
import server/scenarios { run_command }
import /src/main { printed, rejected, run_small, with_tool }
import ./samples {
  backward, checksum_sheets, lines, misread, mod97_0, mod97_4711, mod97_9999, mod97_unused, plain_0,
  plain_4711, plain_9999, plain_sheets, plain_unused,
}

// With neither option

// Serials 1 to 6 take six of the eight patterns of length 14, and the last is 11110011001111.
table Undecodable     | row: Str           | message: Str {
  short               | "1111000110011"    | "dot 14: the row ends too soon, since the length is 14"
  empty               | ""                 | "dot 1: the row ends too soon, since the length is 14"
  long                | "111100011001111"  | "dot 15: the row goes on too long, since the length is 14"
  broken_past_the_end | "1111000110011111" | "dot 15: the row goes on too long, since the length is 14"
  dot_lost            | "1111000100111"    | "dot 8: the bar is thinner than 2 dots"
  thin_at_the_end     | "11110001100110"   | "dot 14: the space is thinner than 2 dots"
  unused              | "11110011100111"   | "dot 9: the pattern is legal, but lies beyond serial 6"
  not_a_dot           | "11110 01100111"   | "dot 6: expected 0 or 1"
  stray_goes_first    | "000000000000000x" | "dot 16: expected 0 or 1"
  cut_in_the_marker   | "111"              | "dot 4: the row ends too soon, since the length is 14"
  cut_in_a_thin_bar   | "1111001"          | "dot 8: the row ends too soon, since the length is 14"
  long_and_thin       | "111100011001101"  | "dot 14: the space is thinner than 2 dots"
  long_and_wide       | "111100110011111"  | "dot 15: the row goes on too long, since the length is 14"
}

test "decode rejects a row with the position at fault" with scenarios {
  with_tool(() => {
    for case in Undecodable.all {
      expect run_small("decode --serials 1-6", input: "{case.row}\n")
        == rejected("line 1: {case.message}")
    }
  })
}

// With --repair

test "--repair names the serial and the dot, and goes on until a row can't be repaired"
    with scenarios {
  with_tool(() => {
    command = "decode {checksum_sheets(97)} --repair"
    rows = lines([
      mod97_4711,
      misread(mod97_4711, dot: 18),
      misread(mod97_0, dot: 1),
      misread(mod97_9999, dot: 44),
    ])
    answers = "4711\n4711 repaired dot 18\n0 repaired dot 1\n9999 repaired dot 44\n"
    expect run_command(command, input: rows) == printed(answers)
    expect run_command("{command} {rows.replace("\n", " ")}") == printed(answers)
    expect run_command(command, input: rows + lines([misread(mod97_unused, dot: 44)]))
      == rejected("line 5: dot 43: the bar is thinner than 2 dots", stdout: answers)
  })
}

test "--repair rejects a row that's one dot from several serials" with scenarios {
  with_tool(() => {
    mod2_9999 = "1111100111000110000111100011100111"
    near_several = "1111100011000001100110001111001100"
    rows = lines([misread(mod2_9999, dot: 17), near_several])
    expect run_command("decode {checksum_sheets(2)} --repair", input: rows) == rejected(
      "line 2: dots 11-15: the space is wider than 4 dots",
      stdout: "9999 repaired dot 17\n",
    )
  })
}

// These are for `checksum_sheets(97)`.
table Unrepairable | row: Text                     | message: Str {
  dot_lost         | mod97_0[..43]                 | "dot 44: the row ends too soon, since the length is 44"
  dot_gained       | "{mod97_0}1"                  | "dot 45: the row goes on too long, since the length is 44"
  not_a_dot        | "{mod97_0[..42]}x0"           | "dot 43: expected 0 or 1"
  unused           | mod97_unused                  | "dot 28: the pattern is legal, but lies beyond serial 9999"
  near_unused      | misread(mod97_unused, dot: 1) | "dot 1: expected the start marker 1111100"
}

test "a row that can't be repaired is rejected just as without --repair" with scenarios {
  with_tool(() => {
    command = "decode {checksum_sheets(97)} {each("", "--repair")}"
    for case in Unrepairable.all {
      expect run_command("{command} {case.row}") == rejected("operand 1: {case.message}")
    }
  })
}

// The row is serial 1's, with dot 12 lost and a dot of paper at its end.
test "a row that lost a dot is rejected, but --repair may give it another serial" with scenarios {
  with_tool(() => {
    command = "decode {checksum_sheets(97)}"
    mod97_1 = "11111000011000011000011000011100110000111000"
    row = "{mod97_1[..11]}{mod97_1[12..]}0\n"
    expect run_command(command, input: row)
      == rejected("line 1: dots 1-44: the checksum is 85, and should be 0")
    expect run_command("{command} --repair", input: row) == printed("1590 repaired dot 12\n")
  })
}

// With --either-way, alone or with --repair

test "--either-way names a backward row's serial, and goes on until a row is rejected"
    with scenarios {
  with_tool(() => {
    command = "decode {plain_sheets} --either-way"
    rows =
      lines([plain_4711, backward(plain_4711), backward(plain_0), backward(plain_9999), plain_0])
    answers = "4711\n4711 reversed\n0 reversed\n9999 reversed\n0\n"
    expect run_command(command, input: rows) == printed(answers)
    expect run_command("{command} {rows.replace("\n", " ")}") == printed(answers)

    expect run_command(command, input: lines([backward(plain_9999), backward(plain_unused)]))
      == rejected("line 2: dot 1: expected the start marker 1111100", stdout: "9999 reversed\n")
    expect run_command(command, input: "0011x000011000011100011100011111\n")
      == rejected("line 1: dot 5: expected 0 or 1")
  })
}

// 16 and 4279 are each other backward, 2 is the same both ways, and 26 backward has the marker.
test "a row that decodes as it stands isn't read backward" with scenarios {
  with_tool(() => {
    plain_2 = "11111000011000011000011000011111"
    plain_16 = "11111000011000011000011100011111"
    plain_26 = "11111000011000011000011110011111"
    rows = lines([plain_16, backward(plain_16), plain_2, backward(plain_26)])
    expect run_command("decode {plain_sheets} --either-way", input: rows)
      == printed("16\n4279\n2\n26 reversed\n")
  })
}

test "an unused pattern is rejected, unless --either-way finds a serial's pattern backward"
    with scenarios {
  with_tool(() => {
    unused = lines([plain_unused])
    expect run_command("decode {plain_sheets} {each("", "--either-way")}", input: unused)
      == rejected("line 1: dot 28: the pattern is legal, but lies beyond serial 9999")

    unused_and_backward = "11111001110011100001111000011111\n"
    expect run_command("decode {plain_sheets}", input: unused_and_backward)
      == rejected("line 1: dot 23: the pattern is legal, but lies beyond serial 9999")
    expect run_command("decode {plain_sheets} --either-way", input: unused_and_backward)
      == printed("2093 reversed\n")
  })
}

test "--either-way changes no message for a row that isn't a backward pattern" with scenarios {
  with_tool(() => {
    for case in Undecodable.all {
      expect run_small("decode --serials 1-6 --either-way", input: "{case.row}\n")
        == rejected("line 1: {case.message}")
    }

    command = "decode {checksum_sheets(97)} --either-way --repair"
    for case in Unrepairable.all {
      expect run_command("{command} {case.row}") == rejected("operand 1: {case.message}")
    }
  })
}

test "--either-way works with a checksum, and a row is only repaired as it stands" with scenarios {
  with_tool(() => {
    command = "decode {checksum_sheets(97)} --either-way"
    damaged = misread(mod97_4711, dot: 18)
    expect run_command(command, input: lines([backward(mod97_4711), damaged])) == rejected(
      "line 2: dots 1-44: the checksum is 79, and should be 0",
      stdout: "4711 reversed\n",
    )

    rows = lines([mod97_4711, backward(mod97_9999), damaged, backward(damaged)])
    expect run_command("{command} --repair", input: rows) == rejected(
      "line 4: dot 1: expected the start marker 1111100",
      stdout: "4711\n9999 reversed\n4711 repaired dot 18\n",
    )
  })
}

test "with a checksum, a misread dot never passes for another serial reversed" with scenarios {
  with_tool(() => {
    command = "decode {each("", "--either-way")}"

    mod101_34 = "11111000011000011000110001100110011000011111"
    mod101_679 = "11111000011001100111001100011000011000011111"
    row = misread(mod101_679, dot: 20)
    expect row == backward(mod101_34)
    expect run_command("{command} {checksum_sheets(101)} {row}")
      == rejected("operand 1: dots 1-44: the checksum is 81, and should be 0")
    expect run_command("{command} {checksum_sheets(101)} --repair {row}")
      == printed("679 repaired dot 20\n")

    short = "1111100001100001100011000110011001100001111"
    expect run_command("{command} {checksum_sheets(101)} --repair", input: lines([row, short]))
      == rejected(
        "line 2: dot 44: the row ends too soon, since the length is 44",
        stdout: "679 repaired dot 20\n",
      )

    // This is 28 backward, and one dot from both 3920 and 3937, so it can't be repaired either.
    expect run_command(
      "{command} {checksum_sheets(7)} --repair 1111100011001111000011000011000011111"
    ) == rejected("operand 1: dots 1-37: the checksum is 2, and should be 0")
  })
}
