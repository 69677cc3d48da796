// `bisect`, when there's a reading.
import server/scenarios { CommandResult }
import ../main { on_bench }
import ./console {
  after_scan, board, board_with_points, brownout, chain_of, converse, last_devices, lead_on,
  one_bypass_short, whole_chain,
}

test "bisect and one question find a silent device" with scenarios {
  on_bench(board_with_points, [whole_chain(3), last_devices(3)], () => {
    scanned = converse(["scan"]).stdout
    expect scanned.contains("\n8 arrangements remain:\n")
    expect scanned.ends_with("Type ask to narrow it down.\nType bisect to probe for it.\n")
    expect after_scan(["bisect", "yes", "yes", "ask", "yes"]) == CommandResult {
      stdout: """
        Is the return lead on TP3? [yes/no/skip/stop]
        TP3 sees 3 devices.
        4 arrangements remain.
        Is the return lead on TP2? [yes/no/skip/stop]
        TP2 sees 3 devices.
        2 arrangements remain.
        Result: ambiguous.
          In doubt: U3.
        Is a device fitted at U3? [yes/no/skip/stop]
        1 arrangement remains.
        Result: U3 is fitted but silent.

        """,
    }
  })
}

test "bisect ends when no point would tell more, and passes over a skipped one" with scenarios {
  on_bench(board_with_points, [whole_chain(3), last_devices(2)], () => {
    expect after_scan(["bisect", "y", "answers", "undo", "bisect", each("skip", "no"), "stop"])
      == CommandResult {
        stdout: """
          Is the return lead on TP3? [yes/no/skip/stop]
          TP3 sees 2 devices.
          4 arrangements remain.
          Result: ambiguous.
            In doubt: U4, U5.
          TP3 sees 2 devices.
          Withdrawn: TP3 sees 2 devices.
          8 arrangements remain.
          Result: ambiguous.
            In doubt: U2, U3, U4, U5.
          Is the return lead on TP3? [yes/no/skip/stop]
          Is the return lead on TP2? [yes/no/skip/stop]
          Result: ambiguous.
            In doubt: U2, U3, U4, U5.

          """,
      }
  })
}

test "bisect offers nothing if the chain matches the bill, or the bill has no points"
    with scenarios {
  on_bench(board_with_points, [whole_chain(4)], () => {
    matches = "Result: the chain matches the bill.\n"
    expect converse(["scan"]).stdout.ends_with(matches)
    expect after_scan(["bisect"]) == CommandResult { stdout: matches }
  })

  on_bench(board, [chain_of(one_bypass_short)], () => {
    expect after_scan(["bisect"]) == after_scan(["result"])
  })
}

test "an error ends bisect, and keeps the earlier probes" with scenarios {
  on_bench(board_with_points, [whole_chain(3), last_devices(3), brownout], () => {
    expect after_scan(["bisect", "y", "y", "answers"]) == CommandResult {
      stdout: "{lead_on("TP3")}TP3 sees 3 devices.\n4 arrangements remain.\n"
        + "{lead_on("TP2")}TP3 sees 3 devices.\n",
      stderr: "Error: the adapter reported an error: brownout.\n",
    }
  })
}
