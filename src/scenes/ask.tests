// `ask`, and the words of its questions.
import server/scenarios { CommandResult }
import ../main { on_bench }
import ./console {
  after_scan, board, board_with_points, chain_of, converse, cpu, fpga, one_bypass_over,
  one_bypass_short, whole_chain,
}

test "one question tells a missing identity from a silent one" with scenarios {
  on_bench(board, [chain_of([:bypass, :bypass, :bypass, fpga])], () => {
    expect converse(["scan"]).stdout.ends_with("""
      2 arrangements remain:
        1. U1 is missing
        2. U1 is fitted but silent
      Result: ambiguous.
        In doubt: U1.
      Type ask to narrow it down.

      """)
    (reply, fault) = each(("yes", "fitted but silent"), ("no", "missing"))
    expect after_scan(["ask", reply]).stdout == """
      Is a device fitted at U1? [yes/no/skip/stop]
      1 arrangement remains.
      Result: U1 is {fault}.

      """
  })
}

test "questions lead to the missing device" with scenarios {
  on_bench(board, [chain_of(one_bypass_short)], () => {
    expect converse(["scan"]).stdout
      .ends_with("In doubt: U2, U3, U4.\nType ask to narrow it down.\n")
    expect after_scan(["ask", "n", "", "YES", "n", "list"]).stdout == """
      Is socket U2 empty? [yes/no/skip/stop]
      5 arrangements remain.
      Is a device fitted at U3, with jumper JP1 fitted? [yes/no/skip/stop]
      Type yes or no, skip if you can't tell, or stop.
      Is a device fitted at U3, with jumper JP1 fitted? [yes/no/skip/stop]
      4 arrangements remain.
      Is a device fitted at U4, with jumper JP2 open? [yes/no/skip/stop]
      1 arrangement remains.
      Result: U4 is missing.
      1 arrangement remains:
        1. U4 is missing

      """
  })
}

test "an empty socket, an open jumper and a fitted bridge each take a device off the chain"
    with scenarios {
  on_bench(board, [chain_of(one_bypass_short)], () => {
    expect after_scan(["ask", "y"]).stdout.ends_with("Result: U2 is missing.\n")
    expect after_scan(["ask", "n", "n"]).stdout.ends_with("Result: U3 is missing.\n")
    expect after_scan(["ask", "n", "skip", "n"]).stdout.ends_with(
      "Is a device fitted at U4, with jumper JP2 open? [yes/no/skip/stop]\n1 arrangement remains.\nResult: U4 is missing.\n"
    )
  })
}

test "the question about a site with a jumper or a bridge covers its chip" with scenarios {
  (mount, question) = each(
    ("jumper JP1", "Is a device fitted at U2, with jumper JP1 fitted?"),
    ("bridge JP2", "Is a device fitted at U2, with jumper JP2 open?"),
  )
  (reply, fault) = each(("no", "missing"), ("yes", "fitted but silent"))
  on_bench("U1 0x4BA00477\nU2 bypass {mount}", [chain_of([cpu])], () => {
    expect converse(["scan"]).stdout.contains("\n2 arrangements remain:\n")
    expect after_scan(["ask", reply, "answers", "undo"]).stdout == """
      {question} [yes/no/skip/stop]
      1 arrangement remains.
      Result: U2 is {fault}.
      {question} {reply}
      Withdrawn: {question} {reply}
      2 arrangements remain.
      Result: ambiguous.
        In doubt: U2.

      """
  })
}

test "a silent device doesn't get a good one blamed" with scenarios {
  on_bench(board, [chain_of(one_bypass_short)], () => {
    expect after_scan(["list"]).stdout == """
      6 arrangements remain:
        1. U4 is missing
        2. U4 is fitted but silent
        3. U3 is missing
        4. U3 is fitted but silent
        5. U2 is missing
        6. U2 is fitted but silent

      """
    expect after_scan(["ask", "n", "y", "y", "ask", "list"]).stdout == """
      Is socket U2 empty? [yes/no/skip/stop]
      5 arrangements remain.
      Is a device fitted at U3, with jumper JP1 fitted? [yes/no/skip/stop]
      4 arrangements remain.
      Is a device fitted at U4, with jumper JP2 open? [yes/no/skip/stop]
      3 arrangements remain.
      Result: ambiguous.
        In doubt: U2, U3, U4.
      Result: ambiguous.
        In doubt: U2, U3, U4.
      3 arrangements remain:
        1. U4 is fitted but silent
        2. U3 is fitted but silent
        3. U2 is fitted but silent

      """
  })
}

test "a missing device is named while a silent one stays in doubt" with scenarios {
  on_bench(board, [chain_of([cpu, :bypass, fpga])], () => {
    expect converse(["scan"]).stdout.contains("\n12 arrangements remain:\n")
    expect after_scan(["ask", "y", "y", "y"]).stdout == """
      Is socket U2 empty? [yes/no/skip/stop]
      4 arrangements remain.
      Is a device fitted at U3, with jumper JP1 fitted? [yes/no/skip/stop]
      3 arrangements remain.
      Is a device fitted at U4, with jumper JP2 open? [yes/no/skip/stop]
      2 arrangements remain.
      Result: ambiguous.
        All arrangements agree that U2 is missing.
        In doubt: U3, U4.

      """
  })
}

test "questions lead to the extra device" with scenarios {
  on_bench(board, [chain_of(one_bypass_over)], () => {
    expect after_scan(["ask", "y", "n"]).stdout == """
      Is device 2 (bypass) from the output in a listed site? [yes/no/skip/stop]
      3 arrangements remain.
      Is device 3 (bypass) from the output in a listed site? [yes/no/skip/stop]
      1 arrangement remains.
      Result: device 3 (bypass) is extra.

      """
  })
}

test "a soldered spare is asked about before the chain has to be traced" with scenarios {
  on_bench("U1 bypass\nU2 spare", [chain_of([:bypass, :bypass])], () => {
    expect after_scan(["ask", "y"]).stdout == """
      Is a device fitted at U2? [yes/no/skip/stop]
      1 arrangement remains.
      Result: spare U2 holds an extra device.

      """
  })
}

test "without enough answers the result stays ambiguous" with scenarios {
  on_bench(board, [chain_of(one_bypass_short)], () => {
    ambiguous = "Result: ambiguous.\n  In doubt: U2, U3, U4.\n"
    expect after_scan(["ask", "n", "skip", "?"]).stdout.ends_with(ambiguous)
    expect after_scan(["ask", "n", "stop"]).stdout.ends_with(ambiguous)
    expect after_scan(["ask", "n"]).stdout.ends_with(ambiguous)
  })
}

test "the reply quit only stops the questions" with scenarios {
  on_bench(board_with_points, [whole_chain(3)], () => {
    expect after_scan(["ask", "quit", "answers"]) == CommandResult {
      stdout: """
        Is a device fitted at U2? [yes/no/skip/stop]
        Result: ambiguous.
          In doubt: U2, U3, U4, U5.
        You've given no answers about this reading.

        """,
    }
  })
}
