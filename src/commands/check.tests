// What `check` says of a row.
import server/scenarios { run_command }
import /src/main { printed, rejected, run_small, with_tool }
import ./samples { checksum_rules, plain_rules }

table Illegal      | row: Str              | message: Str {
  no_marker        | "111000"              | "dot 4: expected the start marker 111100"
  empty            | "''"                  | "dot 1: expected the start marker 111100"
  second_marker    | "111100111100"        | "dots 7-12: the start marker appears again"
  thin_bar         | "111100100"           | "dot 7: the bar is thinner than 2 dots"
  thin_space       | "111100110"           | "dot 9: the space is thinner than 2 dots"
  wide_bar         | "111100111111"        | "dots 7-11: the bar is wider than 4 dots"
  wide_space       | "11110000"            | "dots 5-8: the space is wider than 3 dots"
  too_dark         | "1111001110011100111" | "dot 19: the ink budget of 12 dots is exceeded"
  not_a_dot        | "1111é0"              | "dot 5: expected 0 or 1"
  stray_goes_first | "0000x"               | "dot 5: expected 0 or 1"
}

test "check rejects an illegal row with the position at fault" with scenarios {
  with_tool(() => {
    expect run_small("check 111100 11110011") == printed("legal\nlegal\n")
    for case in Illegal.all {
      expect run_small("check {case.row}") == rejected("operand 1: {case.message}")
    }
  })
}

test "a row may end in the marker's bar, but may not go on to finish the marker" with scenarios {
  with_tool(() => {
    command = "check {plain_rules}"
    expect run_command(command, input: "111110011111\n11111001100111110011\n")
      == rejected("line 2: dots 12-18: the start marker appears again", stdout: "legal\n")
  })
}

test "a wrong checksum is the last fault to be reported" with scenarios {
  with_tool(() => {
    options = checksum_rules(7)
    expect run_command("check {options}", input: "111110011\n")
      == rejected("line 1: dots 1-9: the checksum is 6, and should be 0")
    expect run_command("check {options}", input: "111110011111\n11111001\n")
      == rejected("line 2: dot 8: the bar is thinner than 2 dots", stdout: "legal\n")
    expect run_command("check --bars 1 --spaces 1 --ink 1 --marker 1 --checksum 2 1")
      == rejected("operand 1: dot 1: the checksum is 1, and should be 0")

    // The length is 12, and both rows have a wrong checksum too.
    expect run_command("decode {options} --serials 0-0 111110011")
      == rejected("operand 1: dot 10: the row ends too soon, since the length is 12")
    expect run_command("decode {options} --serials 0-0 1111100110011")
      == rejected("operand 1: dot 13: the row goes on too long, since the length is 12")
  })
}
