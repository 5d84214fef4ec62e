// Reading the command line: bad options, which exit with 2, and the help.
import server/scenarios { run_command }
import /src/main { printed, refused, rejected, run_small, with_tool }
import ./samples { backward, lines, plain_0, plain_4711, plain_sheets, printer }

test "every rule but the checksum has to be given" with scenarios {
  with_tool(() => {
    given = ["--bars 2", "--spaces 1", "--ink 2", "--marker 110"]
    expect run_command("check {given.join(" ")} 110") == printed("legal\n")
    for left_out in given {
      others = given.filter(option => option != left_out).join(" ")
      expect run_command("check {others} 110")
        == refused("{left_out.cut(' ').0} is needed (see --help)")
    }
  })
}

test "an option that's given twice takes its last value" with scenarios {
  with_tool(() => {
    expect run_small("shortest --serials 0-3 --serials 5-5") == printed("6 1\n")
    expect run_small("check --ink 5 11110011")
      == rejected("operand 1: dot 8: the ink budget of 5 dots is exceeded")
  })
}

test "a malformed option is refused before anything is printed" with scenarios {
  with_tool(() => {
    expect run_small("shortest --serials 9-1") == refused(
      "--serials must be a range of whole numbers such as 0-9999, with FIRST <= LAST (see --help)"
    )
    expect run_command("check --bars 0-2 --spaces 1 --ink 3 --marker 1") == refused(
      "--bars must be a width in dots or a range such as 2-4, with 1 <= MIN <= MAX (see --help)"
    )
  })
}

test "a marker that can't begin a pattern is refused" with scenarios {
  with_tool(() => {
    command = "check --bars 2-4 --spaces 1-3 --ink 5 --marker"
    expect run_command("{command} 11111")
      == refused("--marker: dots 1-5: the bar is wider than 4 dots")
    expect run_command("{command} 10") == refused("--marker: dot 1: the bar is thinner than 2 dots")
    expect run_command("{command} 1110111")
      == refused("--marker: dot 7: the ink budget of 5 dots is exceeded")
    expect run_command("{command} 1x") == refused("--marker: dot 2: expected 0 or 1")
    expect run_command("{command} ''") == refused("--marker needs at least one dot")

    expect run_command("check --bars 1 --spaces 1 --ink 5 --marker 100")
      == refused("--marker: dots 2-3: the space is wider than 1 dot")

    expect run_command("count {printer} --ink 4 --up-to 10")
      == refused("--marker: dot 5: the ink budget of 4 dots is exceeded")

    // Its last bar is too thin by itself, but the next dot can widen it.
    expect run_command("{command} 1101 11011") == printed("legal\n")
  })
}

test "the checksum's M is a whole number from 2 to 1000" with scenarios {
  with_tool(() => {
    expect run_small("check --checksum 2 111100") == printed("legal\n")
    expect run_small("check --checksum 1000 111100")
      == rejected("operand 1: dots 1-6: the checksum is 10, and should be 0")

    for command in [
      "check",
      "count --up-to 6",
      "shortest --serials 0-3",
      "encode --serials 0-3",
      "decode --serials 0-3",
    ] {
      for number in ["1", "0", "-7", "1001", "65543"] {
        expect run_small("{command} --checksum {number}")
          == refused("--checksum must be 2 to 1000 (see --help)")
      }

      for text in ["''", "x", "7.0", "1e2"] {
        expect run_small("{command} --checksum {text}")
          == refused("--checksum has to be an integer (see --help)")
      }

      expect run_small("{command} --checksum")
        == refused("--checksum needs a value after it: M (see --help)")
    }
  })
}

test "the maximum length is a whole number from 1 to a million" with scenarios {
  with_tool(() => {
    expect run_small("shortest --serials 0-3 --max-length 1000000") == printed("11 4\n")
    one_dot = "--bars 1 --spaces 1 --ink 1 --marker 1 --serials 0-0"
    expect run_command("shortest {one_dot} --max-length 1") == printed("1 1\n")

    for command in ["shortest", "encode", "decode"] {
      for number in ["0", "-1", "1000001"] {
        expect run_small("{command} --serials 0-3 --max-length {number}")
          == refused("--max-length must be 1 to 1000000 (see --help)")
      }

      for text in ["''", "x", "11.0", "1e3"] {
        expect run_small("{command} --serials 0-3 --max-length {text}")
          == refused("--max-length has to be an integer (see --help)")
      }
    }
  })
}

test "count and check take no maximum length" with scenarios {
  with_tool(() => {
    for command in ["count --up-to 6", "check 111100"] {
      expect run_small("{command} --max-length 6")
        == refused("unknown option --max-length (see --help)")
    }
  })
}

test "only decode takes --repair, and only with a checksum" with scenarios {
  with_tool(() => {
    needs_checksum = refused("--repair needs --checksum (see --help)")
    options = "{printer} --ink 28 --serials 0-9999"
    expect run_command("decode {options} --repair", input: lines([plain_0])) == needs_checksum

    // This range doesn't fit either.
    expect run_small("decode --serials 1-1000 --repair") == needs_checksum

    for command in ["check", "count --up-to 6", "shortest --serials 0-3", "encode --serials 0-3"] {
      expect run_small("{command} --checksum 7 --repair")
        == refused("unknown option --repair (see --help)")
    }
  })
}

test "only decode takes --either-way, and without it a backward row is rejected" with scenarios {
  with_tool(() => {
    expect run_command("decode {plain_sheets}", input: lines([backward(plain_4711)]))
      == rejected("line 1: dot 1: expected the start marker 1111100")

    unknown = refused("unknown option --either-way (see --help)")
    expect run_command("encode {plain_sheets} --either-way", input: "4711\n") == unknown
    for command in ["check", "count --up-to 6", "shortest --serials 0-3"] {
      expect run_small("{command} --either-way") == unknown
    }
  })
}

test "help is printed with exit code 0" with scenarios {
  with_tool(() => {
    help = """
      usage: stripes count [options]
      count the legal patterns at each length
        --bars MIN-MAX    how many dark dots wide a bar may be (required)
        --spaces MIN-MAX  how many light dots wide a space may be (required)
        --ink N           the most dark dots in a pattern, including the marker's (at least 0) (required)
        --marker DOTS     the dots that begin every pattern, and appear nowhere else in it (required)
        --checksum M      catch a misread dot with a checksum modulo M (2 to 1000)
        --up-to N         the longest length to count, in dots (at least 0) (required)
        -h, --help
      """
    expect run_command("count --help") == printed("{help}\n")
    expect run_command("help count") == printed("{help}\n")
  })
}
