// Where a command's inputs come from, and how they're split into lines.
import server/scenarios
import /src/main { printed, rejected, run_small, with_tool }

test "with operands, standard input isn't read" with scenarios {
  with_tool(() => {
    expect run_small("encode --serials 7-10 7", input: "8\n") == printed("11110001100\n")
  })
}

test "without operands, lines are read until one is rejected" with scenarios {
  with_tool(() => {
    expect run_small("check") == printed("")
    expect run_small("check", input: "111100\r\n1111000") == printed("legal\nlegal\n")
    expect run_small("check", input: "111100\n\n111100\n")
      == rejected("line 2: dot 1: expected the start marker 111100", stdout: "legal\n")
  })
}

test "a line loses only its ending, and the input only a byte-order mark at its start"
    with scenarios {
  with_tool(() => {
    expect run_small("check", input: " 111100\n") == rejected("line 1: dot 1: expected 0 or 1")
    for ending in [" \n", "\r", "\r\r\n"] {
      expect run_small("check", input: "111100{ending}")
        == rejected("line 1: dot 7: expected 0 or 1")
    }

    expect run_small("check", input: "\u{feff}111100\n\u{feff}111100\n")
      == rejected("line 2: dot 1: expected 0 or 1", stdout: "legal\n")
  })
}
