// `probe`, when there's a reading.
import server/scenarios { CommandResult, run_command }
import ../bench { Turn }
import ../main { on_bench }
import ../reading { Code }
import ./console {
  after_scan, board_with_points, brownout, chain_of, converse, dead, last_devices, lead_on,
  no_reading, none_fits, whole_chain,
}

test "a probe needs a test point and a reading, and a check needs a site" with scenarios {
  on_bench(board_with_points, [whole_chain(3)], () => {
    expect converse(["probe TP1"]) == CommandResult { stderr: no_reading }
    expect after_scan(["probe U3", "probe TP9", "check TP3"]) == CommandResult {
      stderr: """
        Error: the bill has no test point named u3.
        Error: the bill has no test point named tp9.
        Error: the bill has no site named tp3.

        """,
    }
  })
}

test "a probe narrows down an extra device, and probing again replaces it" with scenarios {
  on_bench(board_with_points, [whole_chain(5), last_devices(3), last_devices(4)], () => {
    expect run_command("board tty").stdout.starts_with("The bill lists 6 sites.")
    expect converse(["scan"]).stdout.contains("\n5 arrangements remain:\n")
    expect after_scan(["probe TP3", "yes", "probe tp3", "yes", "answers"]) == CommandResult {
      stdout: """
        Is the return lead on TP3? [yes/no/skip/stop]
        TP3 sees 3 devices.
        3 arrangements remain.
        Result: ambiguous.
          In doubt: device 2, device 3, device 4.
        Is the return lead on TP3? [yes/no/skip/stop]
        TP3 sees 4 devices.
        3 arrangements remain.
        Result: ambiguous.
          In doubt: device 4, device 5, device 6.
        TP3 sees 4 devices.

        """,
    }
  })
}

test "a probe finds faults that hide each other" with scenarios {
  on_bench(board_with_points, [whole_chain(4), last_devices(2)], () => {
    lines = after_scan(["probe TP3", "y", "list"]).stdout.lines().map(line => "{line}")
    expect lines[2] == "12 arrangements remain." and lines[5] == "12 arrangements remain:"
    lost = "U{each(4, 5)} is {each("missing", "fitted but silent")}"
    extra = "device {each(2, 3, 4)} (bypass) is extra"
    expect lines[6..].count(line => line.contains(lost) and line.contains(extra)) == 1
  })
}

test "only yes goes on to a probe" with scenarios {
  on_bench(board_with_points, [whole_chain(3)], () => {
    outcome = after_scan(["probe TP3", each("no", "skip", "stop"), "answers", "measure"])
    expect outcome == CommandResult {
      stdout: lead_on("TP3")
        + "You've given no answers about this reading.\nThe chain is 67 bits long.\n",
    }
  })
}

test "a probe that ends in an error records nothing, and loses nothing" with scenarios {
  (probed, printed, reason) = each<(Turn, Str, Str)>(
    // These are the last two bits of the reading, but not its last two devices.
    (chain_of([:bypass, :bypass]), "", "the devices that TP3 sees aren't the reading's last ones"),
    (whole_chain(4), "", "the devices that TP3 sees aren't the reading's last ones"),
    (Turn { view: :bits([true]) }, "The reading is 1\n", "no split fits"),
    (dead, "", "the pattern never returned, and the output is stuck at one"),
    (brownout, "", "the adapter reported an error"),
  )
  on_bench(board_with_points, [whole_chain(3), probed], () => {
    listed = after_scan(["list"]).stdout
    expect listed.starts_with("8 arrangements remain:")
    outcome = after_scan(["probe TP3", "y", "list", "answers", "scan", "n", "list"])
    expect outcome.stdout
      == "{lead_on("TP3")}{printed}{listed}You've given no answers about this reading.\n"
        + "{lead_on("the output")}{listed}"
    expect outcome.exit_code == 0 and outcome.stderr.starts_with("Error: {reason}")
    expect outcome.stderr.lines().size == 1
  })

  on_bench(board_with_points, [whole_chain(3), last_devices(2), probed], () => {
    expect after_scan(["probe TP3", "y", "probe TP3", "y", "answers"]).stdout
      .ends_with("{lead_on("TP3")}{printed}TP3 sees 2 devices.\n")
  })
}

test "after a probe, scan and measure ask for the lead until it's on the output" with scenarios {
  on_bench(board_with_points, [whole_chain(3), dead, whole_chain(3)], () => {
    command = each("scan", "measure")
    printed = converse([command]).stdout
    typed = ["probe TP3", "y", command, each("no", "skip", "stop"), command, "y", command]
    outcome = after_scan(typed)
    expect outcome.stdout == lead_on("TP3") + lead_on("the output").repeat(2) + printed.repeat(2)
    expect outcome.exit_code == 0
  })
}

test "probes are dropped when answers are" with scenarios {
  (command, bypasses, ending) = each(
    ("measure", 3, "The chain is 67 bits long.\nTP3 sees 2 devices.\n"),
    ("measure", 4, "so the last reading and its answers no longer apply.\n"),
    ("scan", 3, "You've given no answers about this reading.\n"),
  )
  on_bench(board_with_points, [whole_chain(3), last_devices(2), whole_chain(bypasses)], () => {
    printed = after_scan(["probe TP3", "y", command, "y", "answers"]).stdout
    expect printed.ends_with(ending) and printed.contains("Starting over") == (command == "scan")
  })
}

test "nothing is listed or named while a point sees fewer devices than one below it"
    with scenarios {
  turns = [whole_chain(3), last_devices(3), last_devices(1), last_devices(4)]
  on_bench(board_with_points, turns, () => {
    first = after_scan(["probe TP3", "y"]).stdout
    expect first.contains("TP3 sees 3 devices.\n4 arrangements remain.\n")

    clash = ["probe TP3", "y", "probe TP2", "y"]
    printed = "{first}{lead_on("TP2")}TP2 sees 1 device.\n"
    refused = each("list", "result", "show 1", "ask", "bisect")
    expect after_scan(clash + ["answers", refused]) == CommandResult {
      stdout: printed + "TP3 sees 3 devices.\nTP2 sees 1 device.\n",
      stderr: none_fits.repeat(2),
    }

    expect after_scan(clash + ["undo"]).stdout == printed + """
      Withdrawn: TP2 sees 1 device.
      4 arrangements remain.
      Result: ambiguous.
        In doubt: U2, U3.

      """
    expect after_scan(clash + ["probe TP2", "y"]).stdout == printed + lead_on("TP2") + """
      TP2 sees 4 devices.
      2 arrangements remain.
      Result: ambiguous.
        In doubt: U2.

      """
  })
}

test "adjacent points contradict each other only if the upper one sees fewer" with scenarios {
  (upper, lower, ending) = each<(Size, Size, Str?)>(
    (1, 2, none),
    (
      2,
      1,
      "2 arrangements remain.\nResult: ambiguous.\n  All arrangements agree that device 1 (bypass) is extra.\n  In doubt: U1.\n",
    ),
    (1, 1, "1 arrangement remains.\nResult: the chain matches the bill.\n"),
  )
  probes = each([("TP1", upper), ("TP2", lower)], [("TP2", lower), ("TP1", upper)])
  turns = [2, probes[0].1, probes[1].1].map(seen => chain_of(List.filled(seen, Code.bypass)))
  on_bench("U1 bypass\nTP1 point\nTP2 point\nU2 bypass", turns, () => {
    outcome = after_scan(["probe {probes[0].0}", "y", "probe {probes[1].0}", "y"])
    sighting = "{probes[1].0} sees {probes[1].1.with_noun("device", "devices")}.\n"
    expect outcome.stdout.ends_with(sighting + (ending else ""))
    expect outcome.stderr == if ending is none { none_fits } else { "" }
  })
}
