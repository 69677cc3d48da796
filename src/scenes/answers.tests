// `answers` and `undo`, and answers that can't all be true.
import server/scenarios { CommandResult }
import ../main { on_bench }
import ./console {
  after_scan, board, board_with_points, chain_of, cpu, last_devices, no_answer, one_bypass_short,
  whole_chain,
}

test "answers are listed as they were given, and undo withdraws the newest" with scenarios {
  on_bench(board, [chain_of(one_bypass_short)], () => {
    expect after_scan(["ask", "n", "y", "stop", "check u2", "n", "answers", "undo"]).stdout
      .ends_with("""
        Is a device fitted at U3, with jumper JP1 fitted? yes
        Is socket U2 empty? no
        Withdrawn: Is socket U2 empty? no
        5 arrangements remain.
        Result: ambiguous.
          In doubt: U2, U3, U4.

        """)
    expect after_scan(["answers", "undo"]) == CommandResult {
      stdout: "You've given no answers about this reading.\n",
      stderr: no_answer,
    }
  })
}

test "probes are listed and withdrawn in order with the other answers" with scenarios {
  turns = [whole_chain(3), last_devices(2), last_devices(1), last_devices(2)]
  on_bench(board_with_points, turns, () => {
    typed = ["probe TP3", "y", "check U4", "y", "probe TP4", "y", "probe TP3", "y"]
    expect after_scan(typed + ["answers", "undo"]).stdout.ends_with("""
      Is a device fitted at U4? yes
      TP4 sees 1 device.
      TP3 sees 2 devices.
      Withdrawn: TP3 sees 2 devices.
      7 arrangements remain.
      Result: ambiguous.
        In doubt: U2, U3, U4, U5.

      """)
  })
}

test "nothing is listed or named while the answers can't all be true" with scenarios {
  on_bench("U1 0x4BA00477", [chain_of([cpu])], () => {
    clash = ["check device 1", "y", "check U1", "n"]
    outcome = after_scan(clash + [each("list", "result", "ask", "show 1")])
    expect outcome.stdout
      == after_scan(clash[..2]).stdout + "Is a device fitted at U1? [yes/no/skip/stop]\n"
    expect outcome.stderr.count("Error: no arrangement fits the reading and your answers") == 2
    expect after_scan(clash + ["check device 1", "n"]).stdout.contains("Result: U1 is missing;")
  })
}
