// Every command, after a scan has found the output stuck.
import server/scenarios { CommandResult, run_command }
import ../bench { Turn }
import ../main { on_bench }
import ../reading { bits_of }
import ./console {
  after_scan, board, board_with_points, brownout, chain_of, converse, cpu, dead, last_devices,
  lead_on, lead_warning, no_answer, no_reading, output_stuck, stuck_at_one, whole_chain,
}

test "bisect finds where a chain is open" with scenarios {
  on_bench(board_with_points, [dead, dead, dead, last_devices(2)], () => {
    expect converse(["scan", "result", "bisect", "y", "y", "y", "list", "show", "show 1", "ask"])
      == CommandResult {
        exit_code: 1,
        stdout: """
          Type bisect to probe for it.
          Is the return lead on TP2? [yes/no/skip/stop]
          TP2 is dead.
          Is the return lead on TP3? [yes/no/skip/stop]
          TP3 is dead.
          Is the return lead on TP4? [yes/no/skip/stop]
          TP4 is live.
          Result: the chain is broken between TP3 and TP4, at U4, U5.

          """,
        stderr: stuck_at_one + output_stuck.repeat(5),
      }
  })
}

test "while the chain is broken, a command that needs a reading points to bisect" with scenarios {
  on_bench(board_with_points, [dead], () => {
    typed = each(
      "result",
      "ask",
      "list",
      "list 1",
      "show",
      "show 1",
      "check U1",
      "check device 1",
      "bisect\nstop",
    )
    expect converse(["result", "scan", typed]).stderr == no_reading + stuck_at_one + output_stuck
  })
}

test "that advice outlasts a probe, and ends when a measure succeeds" with scenarios {
  on_bench(board_with_points, [dead, dead, whole_chain(4)], () => {
    outcome = converse(["scan", "probe TP2", "y", "result", "ask", "measure", "y", "result"])
    expect outcome.stdout.count("Result: the chain is broken between TP2 and the input") == 2
    expect outcome.stderr == stuck_at_one + output_stuck + no_reading
  })
}

test "a stretch comes with a warning about the lead, unless a point is live" with scenarios {
  on_bench(board_with_points, [dead, dead, dead, dead, last_devices(1)], () => {
    all_dead = "Result: the chain is broken between TP4 and the input, at U6.\n{lead_warning}"
    bisected = ["bisect", "y", "y", "y", "result"]
    printed = ["TP2", "TP3", "TP4"].map(point => "{lead_on(point)}{point} is dead.\n").join("")
      + all_dead.repeat(2)
    expect after_scan(bisected).stdout == printed
    expect after_scan(bisected + ["probe TP4", "y", "undo"]).stdout == printed + """
      Is the return lead on TP4? [yes/no/skip/stop]
      TP4 is live.
      Result: the chain is broken between TP3 and TP4, at U4, U5.
      Withdrawn: TP4 is live.
      Result: the chain is broken between TP3 and the input, at U4, U5, U6.
        No point has been live, so check the return lead first.

      """
  })
}

test "no stretch is named while a live point is above a dead one" with scenarios {
  on_bench(board_with_points, [dead, dead, last_devices(5), last_devices(1)], () => {
    typed = ["probe TP4", "y", "probe TP1", "y", "result", "bisect", "probe TP4", "y", "answers"]
    expect after_scan(typed) == CommandResult {
      exit_code: 1,
      stdout: """
        Is the return lead on TP4? [yes/no/skip/stop]
        TP4 is dead.
        Result: the chain is broken between TP4 and the input, at U6.
          No point has been live, so check the return lead first.
        Is the return lead on TP1? [yes/no/skip/stop]
        TP1 is live.
        Is the return lead on TP4? [yes/no/skip/stop]
        TP4 is live.
        Result: the chain is broken between the output and TP1, at U1.
        TP1 is live.
        TP4 is live.

        """,
      stderr: stuck_at_one
        + "Error: no break fits your answers, since a live point is above a dead one; see answers, and then undo or probe one.\n".repeat(
          3
        ),
    }
  })
}

test "a stretch may have no sites, or a spare" with scenarios {
  (probes, stretch, warning) = each<(List<Turn>, Str, Str)>(
    ([last_devices(1)], "the output and A", ""),
    ([last_devices(1), dead], "A and B, at U1, X2", ""),
    ([dead, chain_of([])], "B and C", ""),
    ([dead], "C and the input", lead_warning),
  )
  on_bench("A point\nU1 0x0362D093\nX2 spare\nB point\nC point", [dead] + probes, () => {
    expect after_scan(["bisect", "y", "y"]).stdout
      .ends_with("\nResult: the chain is broken between {stretch}.\n{warning}")
  })
}

test "an output that stays at zero is only probed if the bill fits in --max-bits" with scenarios {
  on_bench(board_with_points, [Turn { view: :stuck(false) }], () => {
    fitting = run_command("board tty --max-bits 68", input: "scan\nprobe TP1\ny\n")
    expect fitting.stdout.contains("Type bisect to probe for it.\n{lead_on("TP1")}TP1 is dead.\n")

    too_long = run_command("board tty --max-bits 67", input: "scan\nprobe TP1\nbisect\n")
    expect too_long.stdout.lines().size == 1
    expect too_long.stderr == fitting.stderr + no_reading.repeat(2)
  })
}

test "there's no break to probe for before a scan, or after another kind of failure"
    with scenarios {
  on_bench(board_with_points, [Turn { view: :ignores_captures(bits_of([cpu])) }], () => {
    outcome = converse(["probe TP1", "bisect", "scan", "probe TP1", "bisect"])
    expect outcome.stdout == "" and outcome.stderr.count(no_reading) == 4
    expect outcome.stderr.contains("the two readings differ")
  })

  on_bench(board_with_points, [dead, brownout], () => {
    outcome = converse([each("measure", "scan\nscan"), "probe TP1", "bisect"])
    expect not outcome.stdout.contains("lead") and outcome.stderr.count(no_reading) == 2
  })
}

test "on a broken chain, any other failure of a probe is an error" with scenarios {
  failing = each(
    Turn { view: :stuck(false) },  // The bill doesn't fit.
    Turn { view: :bits([true]) },
    Turn { view: :bits(List.filled(70, false)) },
    brownout,
  )
  on_bench(board_with_points, [dead, last_devices(1), failing], () => {
    typed = "scan\nprobe TP4\ny\n{each("probe TP4", "bisect")}\ny\nanswers\n"
    outcome = run_command("board tty --max-bits 67", input: typed)
    expect outcome.stderr.lines().size == 2 and outcome.stdout.count("Result") == 1
    expect outcome.stdout.ends_with("\nTP4 is live.\n") and outcome.stdout.count(" is live") == 2
    expect not outcome.stdout.contains("dead")
  })
}

test "probes of a broken chain can be skipped and withdrawn" with scenarios {
  on_bench(board_with_points, [dead], () => {
    typed = ["bisect", "stop", "bisect", "no", "y", "y", "undo", "undo", "undo", "answers"]
    expect after_scan(typed) == CommandResult {
      exit_code: 1,
      stdout: lead_on("TP2").repeat(2) + """
        Is the return lead on TP3? [yes/no/skip/stop]
        TP3 is dead.
        Is the return lead on TP4? [yes/no/skip/stop]
        TP4 is dead.
        Result: the chain is broken between TP4 and the input, at U6.
          No point has been live, so check the return lead first.
        Withdrawn: TP4 is dead.
        Result: the chain is broken between TP3 and the input, at U4, U5, U6.
          No point has been live, so check the return lead first.
        Withdrawn: TP3 is dead.
        You've given no answers about this reading.

        """,
      stderr: stuck_at_one + output_stuck + no_answer,
    }
  })
}

test "a chain stays broken until a measure succeeds, and a scan starts over" with scenarios {
  (command, reply, turn, printed, exit_code) = each<(Str, Str, Turn, Str, u8)>(
    ("measure", "n", whole_chain(4), "TP4 is dead.\n", 1),
    ("measure", "y", dead, "TP4 is dead.\n", 1),
    (
      "measure",
      "y",
      whole_chain(4),
      "The chain is 68 bits long.\nThe chain has changed, so the probes no longer apply.\n",
      0,
    ),
    (
      "scan",
      "y",
      dead,
      "Starting over, without the answers about the last reading.\nType bisect to probe for it.\nYou've given no answers about this reading.\n",
      1,
    ),
  )
  on_bench(board_with_points, [dead, dead, turn], () => {
    outcome = after_scan(["probe TP4", "y", command, reply, "answers"])
    expect outcome.stdout.ends_with(lead_on("the output") + printed)
    expect outcome.exit_code == exit_code
  })
}

test "without points, a stuck output leaves nothing to work on" with scenarios {
  on_bench(board, [dead], () => {
    expect converse(["scan", each("answers", "undo", "result", "bisect")])
      == CommandResult { exit_code: 1, stderr: stuck_at_one + no_reading }
  })
}

test "a name is checked even with no reading, but a number isn't" with scenarios {
  (typed, before_scan, when_stuck) = each<(Str, Str, Str?)>(
    ("check U9", "Error: the bill has no site named u9.\n", none),
    ("probe TP9", "Error: the bill has no test point named tp9.\n", none),
    ("check device 9", no_reading, output_stuck),
    ("list x", no_reading, output_stuck),
    ("undo", no_reading, no_answer),
  )
  on_bench(board_with_points, [dead], () => {
    expect converse([typed, "scan", typed]).stderr
      == before_scan + stuck_at_one + (when_stuck else before_scan)
  })
}

test "skipping every point gives no stretch, and leaves the lead on the output" with scenarios {
  on_bench(board_with_points, [dead, whole_chain(4)], () => {
    offers = ["TP2", "TP3", "TP1", "TP4"].map(point => lead_on(point)).join("")
    expect after_scan(["bisect", "skip", "skip", "skip", "skip", "measure"]) == CommandResult {
      stdout: offers + "The chain is 68 bits long.\n",
      stderr: stuck_at_one + output_stuck,
    }
  })
}
