// Counting patterns, and choosing the shortest length within the maximum.
import server/scenarios { run_command }
import /src/main { printed, rejected, run_small, with_tool }
import ./samples {
  checksum_rules, checksum_sheets, lines, plain_0, plain_4711, plain_9999, plain_sheets, printer,
}

test "count lists every length, including those with no patterns" with scenarios {
  with_tool(() => {
    expect run_small("count --up-to 11")
      == printed("1 0\n2 0\n3 0\n4 0\n5 0\n6 1\n7 1\n8 1\n9 2\n10 3\n11 4\n")
  })
}

test "shortest prints the length and its count" with scenarios {
  with_tool(() => {
    expect run_small("shortest --serials 5-5") == printed("6 1\n")
    expect run_small("shortest --serials 1-3") == printed("10 3\n")
    expect run_small("shortest --serials 0-3") == printed("11 4\n")
    expect run_small("shortest --serials 1-1000")
      == rejected("too few patterns: the range needs 1000, and no length up to 10000 has over 42")
  })
}

test "with a checksum, counts and lengths go by the patterns whose checksum is 0" with scenarios {
  with_tool(() => {
    expect run_command("count {checksum_rules(7)} --up-to 18") == printed(
      "1 0\n2 0\n3 0\n4 0\n5 0\n6 0\n7 0\n8 0\n9 0\n10 0\n11 0\n"
        + "12 1\n13 0\n14 0\n15 1\n16 0\n17 4\n18 8\n"
    )
    expect run_command("shortest {checksum_sheets(97)}") == printed("44 10752\n")
    expect run_command("--checksum 7 shortest {printer} --ink 28 --serials 0-4 --max-length 17")
      == rejected("too few patterns: the range needs 5, and no length up to 17 has over 4")
  })
}

// The marker and one space make a row of 32 dots only if a space may be 27 wide.
test "a limit on spaces that a row can just reach is kept" with scenarios {
  with_tool(() => {
    command = "shortest --bars 2-5 --ink 7 --marker 1111100 --serials 1-24 --max-length 32"
    expect run_command("{command} --spaces 2-26")
      == rejected("too few patterns: the range needs 24, and no length up to 32 has over 23")
    expect run_command("{command} --spaces 2-27") == printed("32 24\n")
  })
}

test "a maximum that the range fits in changes no answer and no rejection" with scenarios {
  with_tool(() => {
    rows = lines([plain_0, plain_4711, plain_9999])
    for max_length in [32, 832, 1_000_000] {
      options = "{plain_sheets} --max-length {max_length}"
      expect run_command("shortest {options}") == printed("32 11371\n")
      expect run_command("encode {options}", input: "0\n4711\n9999\n") == printed(rows)
      expect run_command("decode {options}", input: rows) == printed("0\n4711\n9999\n")
      expect run_command("decode {options} {plain_4711}0")
        == rejected("operand 1: dot 33: the row goes on too long, since the length is 32")
    }
  })
}

test "a range that doesn't fit in the maximum is refused, whatever the input" with scenarios {
  with_tool(() => {
    too_few = "too few patterns: the range needs 10000, and no length up to"
    for command in ["shortest", "encode", "decode"] {
      for input in ["", "0\n", lines([plain_4711])] {
        expect run_command("{command} {plain_sheets} --max-length 31", input: input)
          == rejected("{too_few} 31 has over 7971")
      }

      // The marker has 7 dots.
      expect run_command("{command} {plain_sheets} --max-length 7")
        == rejected("{too_few} 7 has over 1")
      expect run_command("{command} {plain_sheets} --max-length 6")
        == rejected("{too_few} 6 has over 0")
    }

    sparse = "--bars 2-5 --spaces 2-10000 --ink 8 --marker 1111100 --serials 0-9999"
    expect run_command("encode {sparse} --max-length 832", input: "0\n")
      == rejected("{too_few} 832 has over 1646")
  })
}
