// These tests run the whole console on a simulated machine, with a fake adapter on its serial line.
import extra/tui
import server/scenarios {
  CommandResult, HostProcess, becomes_true, run_command, start_command, write_file,
}
import ./bench { Bench, Fate, View }
import ./reading { Code }
import ./scenes/console {
  after_scan, board, board_with_points, chain_of, converse, cpu, dead, last_devices, lead_on,
  lead_warning, no_answer, no_reading, none_fits, notice, one_bypass_short, output_stuck, probing,
  probing_with_fates, stuck_at_one, whole_chain,
}

pub fn on_bench(fake: Bench, scene: fn()) {
  scenarios.run(
    () => with Serial = copy fake { run_console() },
    autostart: false,
    files: [("board", board)],
    scene,
  )
}

test "an error can't restyle the terminal" with scenarios {
  on_bench(Bench { next_reply: "ERR \u{1b}[8mno power" }, () => {
    expect converse(["scan", "check \u{1b}[8m"]).stderr == """
      Error: the adapter reported an error: \u{FFFD}[8mno power.
      Error: the bill has no site named \u{FFFD}[8m.

      """
  })
}

test "an unknown command is refused, and quit ends the session" with scenarios {
  on_bench(Bench {}, () => {
    expect converse(["", "frob", "quit", "measure"])
      == CommandResult { stderr: "Error: that isn't a command; type help to list them.\n" }
    expect converse(["help"]).stdout.contains(each("scan", "probe POINT", "bisect"))
  })
}

test "a bad bill or option stops the console from starting" with scenarios {
  on_bench(Bench {}, () => {
    write_file("twice", "U1 bypass\nU1 bypass")
    expect run_command("twice tty") == CommandResult {
      exit_code: 2,
      stderr: "chainfind: can't use the bill: line 2: U1 is listed twice\n",
    }

    expect run_command("absent tty")
      == CommandResult { exit_code: 2, stderr: "chainfind: absent: no such file or folder\n" }
    expect run_command(each("board", "board tty --baud 0", "board tty --max-bits -1")).exit_code
      == 2
  })
}

test "a --max-bits that would fill memory is refused" with scenarios {
  on_bench(Bench {}, () => {
    outcome = run_command("board tty --max-bits {each(1_000_001, 4_294_967_295)}")
    expect outcome.exit_code == 2 and outcome.stderr.contains("--max-bits")
  })
}

test "a probe narrows down an extra device, and probing again replaces it" with scenarios {
  probing([whole_chain(5), last_devices(3), last_devices(4)], () => {
    expect run_command("board tty").stdout.starts_with("The bill lists 6 sites.")
    expect converse(["scan"]).stdout.contains("\n5 arrangements remain:\n")
    expect after_scan(["probe TP3", "yes", "probe tp3", "yes", "answers"]) == CommandResult {
      stdout: """
        Is the return lead on TP3? [yes/no/skip/stop]
        TP3 sees 3 devices.
        3 arrangements remain.
        Result: ambiguous.
          In doubt: device 2, device 3, device 4.
        Is the return lead on TP3? [yes/no/skip/stop]
        TP3 sees 4 devices.
        3 arrangements remain.
        Result: ambiguous.
          In doubt: device 4, device 5, device 6.
        TP3 sees 4 devices.

        """,
    }
  })
}

test "a probe finds faults that hide each other" with scenarios {
  probing([whole_chain(4), last_devices(2)], () => {
    lines = after_scan(["probe TP3", "y", "list"]).stdout.lines().map(line => "{line}")
    expect lines[2] == "12 arrangements remain." and lines[5] == "12 arrangements remain:"
    lost = "U{each(4, 5)} is {each("missing", "fitted but silent")}"
    extra = "device {each(2, 3, 4)} (bypass) is extra"
    expect lines[6..].count(line => line.contains(lost) and line.contains(extra)) == 1
  })
}

test "only yes goes on to a probe" with scenarios {
  probing([whole_chain(3)], () => {
    outcome = after_scan(["probe TP3", each("no", "skip", "stop"), "answers", "measure"])
    expect outcome == CommandResult {
      stdout: lead_on("TP3")
        + "You've given no answers about this reading.\nThe chain is 67 bits long.\n",
    }
  })
}

test "a probe that ends in an error records nothing, and loses nothing" with scenarios {
  (view, printed, reason) = each<(View, Str, Str)>(
    // These are the last two bits of the reading, but not its last two devices.
    (:bits([false, false]), "", "the devices that TP3 sees aren't the reading's last ones"),
    (whole_chain(4), "", "the devices that TP3 sees aren't the reading's last ones"),
    (:bits([true]), "The reading is 1\n", "no split fits"),
    (:stuck(true), "", "the pattern never returned, and the output is stuck at one"),
    (:trouble(:reports_error), "", "the adapter reported an error"),
  )
  probing([whole_chain(3), view], () => {
    listed = after_scan(["list"]).stdout
    expect listed.starts_with("8 arrangements remain:")
    outcome = after_scan(["probe TP3", "y", "list", "answers", "scan", "n", "list"])
    expect outcome.stdout
      == "{lead_on("TP3")}{printed}{listed}You've given no answers about this reading.\n"
        + "{lead_on("the output")}{listed}"
    expect outcome.exit_code == 0 and outcome.stderr.starts_with("Error: {reason}")
    expect outcome.stderr.lines().size == 1
  })

  probing([whole_chain(3), last_devices(2), view], () => {
    expect after_scan(["probe TP3", "y", "probe TP3", "y", "answers"]).stdout
      .ends_with("{lead_on("TP3")}{printed}TP3 sees 2 devices.\n")
  })
}

test "after a probe, scan and measure ask for the lead until it's on the output" with scenarios {
  probing([whole_chain(3), :stuck(true), whole_chain(3)], () => {
    command = each("scan", "measure")
    printed = converse([command]).stdout
    typed = ["probe TP3", "y", command, each("no", "skip", "stop"), command, "y", command]
    outcome = after_scan(typed)
    expect outcome.stdout == lead_on("TP3") + lead_on("the output").repeat(2) + printed.repeat(2)
    expect outcome.exit_code == 0
  })
}

test "a probe needs a test point and a reading, and a check needs a site" with scenarios {
  probing([whole_chain(3)], () => {
    expect converse(["probe TP1"]) == CommandResult { stderr: no_reading }
    expect after_scan(["probe U3", "probe TP9", "check TP3"]) == CommandResult {
      stderr: """
        Error: the bill has no test point named u3.
        Error: the bill has no test point named tp9.
        Error: the bill has no site named tp3.

        """,
    }
  })
}

test "probes are dropped when answers are" with scenarios {
  (command, bypasses, ending) = each(
    ("measure", 3, "The chain is 67 bits long.\nTP3 sees 2 devices.\n"),
    ("measure", 4, "so the last reading and its answers no longer apply.\n"),
    ("scan", 3, "You've given no answers about this reading.\n"),
  )
  probing([whole_chain(3), last_devices(2), whole_chain(bypasses)], () => {
    printed = after_scan(["probe TP3", "y", command, "y", "answers"]).stdout
    expect printed.ends_with(ending) and printed.contains("Starting over") == (command == "scan")
  })
}

test "bisect and one question find a silent device" with scenarios {
  probing([whole_chain(3), last_devices(3)], () => {
    scanned = converse(["scan"]).stdout
    expect scanned.contains("\n8 arrangements remain:\n")
    expect scanned.ends_with("Type ask to narrow it down.\nType bisect to probe for it.\n")
    expect after_scan(["bisect", "yes", "yes", "ask", "yes"]) == CommandResult {
      stdout: """
        Is the return lead on TP3? [yes/no/skip/stop]
        TP3 sees 3 devices.
        4 arrangements remain.
        Is the return lead on TP2? [yes/no/skip/stop]
        TP2 sees 3 devices.
        2 arrangements remain.
        Result: ambiguous.
          In doubt: U3.
        Is a device fitted at U3? [yes/no/skip/stop]
        1 arrangement remains.
        Result: U3 is fitted but silent.

        """,
    }
  })
}

test "bisect ends when no point would tell more, and passes over a skipped one" with scenarios {
  probing([whole_chain(3), last_devices(2)], () => {
    expect after_scan(["bisect", "y", "answers", "undo", "bisect", each("skip", "no"), "stop"])
      == CommandResult {
        stdout: """
          Is the return lead on TP3? [yes/no/skip/stop]
          TP3 sees 2 devices.
          4 arrangements remain.
          Result: ambiguous.
            In doubt: U4, U5.
          TP3 sees 2 devices.
          Withdrawn: TP3 sees 2 devices.
          8 arrangements remain.
          Result: ambiguous.
            In doubt: U2, U3, U4, U5.
          Is the return lead on TP3? [yes/no/skip/stop]
          Is the return lead on TP2? [yes/no/skip/stop]
          Result: ambiguous.
            In doubt: U2, U3, U4, U5.

          """,
      }
  })
}

test "bisect offers nothing if the chain matches the bill, or the bill has no points"
    with scenarios {
  probing([whole_chain(4)], () => {
    matches = "Result: the chain matches the bill.\n"
    expect converse(["scan"]).stdout.ends_with(matches)
    expect after_scan(["bisect"]) == CommandResult { stdout: matches }
  })

  on_bench(chain_of(one_bypass_short), () => {
    expect after_scan(["bisect"]) == after_scan(["result"])
  })
}

test "an error ends bisect, and keeps the earlier probes" with scenarios {
  probing([whole_chain(3), last_devices(3), :trouble(:reports_error)], () => {
    expect after_scan(["bisect", "y", "y", "answers"]) == CommandResult {
      stdout: "{lead_on("TP3")}TP3 sees 3 devices.\n4 arrangements remain.\n"
        + "{lead_on("TP2")}TP3 sees 3 devices.\n",
      stderr: "Error: the adapter reported an error: brownout.\n",
    }
  })
}

test "nothing is listed or named while a point sees fewer devices than one below it"
    with scenarios {
  probing([whole_chain(3), last_devices(3), last_devices(1), last_devices(4)], () => {
    first = after_scan(["probe TP3", "y"]).stdout
    expect first.contains("TP3 sees 3 devices.\n4 arrangements remain.\n")

    clash = ["probe TP3", "y", "probe TP2", "y"]
    printed = "{first}{lead_on("TP2")}TP2 sees 1 device.\n"
    refused = each("list", "result", "show 1", "ask", "bisect")
    expect after_scan(clash + ["answers", refused]) == CommandResult {
      stdout: printed + "TP3 sees 3 devices.\nTP2 sees 1 device.\n",
      stderr: none_fits.repeat(2),
    }

    expect after_scan(clash + ["undo"]).stdout == printed + """
      Withdrawn: TP2 sees 1 device.
      4 arrangements remain.
      Result: ambiguous.
        In doubt: U2, U3.

      """
    expect after_scan(clash + ["probe TP2", "y"]).stdout == printed + lead_on("TP2") + """
      TP2 sees 4 devices.
      2 arrangements remain.
      Result: ambiguous.
        In doubt: U2.

      """
  })
}

test "adjacent points contradict each other only if the upper one sees fewer" with scenarios {
  (upper, lower, ending) = each<(Size, Size, Str?)>(
    (1, 2, none),
    (
      2,
      1,
      "2 arrangements remain.\nResult: ambiguous.\n  All arrangements agree that device 1 (bypass) is extra.\n  In doubt: U1.\n",
    ),
    (1, 1, "1 arrangement remains.\nResult: the chain matches the bill.\n"),
  )
  probes = each([("TP1", upper), ("TP2", lower)], [("TP2", lower), ("TP1", upper)])
  views = [2, probes[0].1, probes[1].1].map(seen => View.bits(List.filled(seen, false)))
  on_bench(Bench { views }, () => {
    write_file("board", "U1 bypass\nTP1 point\nTP2 point\nU2 bypass")
    outcome = after_scan(["probe {probes[0].0}", "y", "probe {probes[1].0}", "y"])
    sighting = "{probes[1].0} sees {probes[1].1.with_noun("device", "devices")}.\n"
    expect outcome.stdout.ends_with(sighting + (ending else ""))
    expect outcome.stderr == if ending is none { none_fits } else { "" }
  })
}

test "bisect finds where a chain is open" with scenarios {
  probing([dead, dead, dead, last_devices(2)], () => {
    expect converse(["scan", "result", "bisect", "y", "y", "y", "list", "show", "show 1", "ask"])
      == CommandResult {
        exit_code: 1,
        stdout: """
          Type bisect to probe for it.
          Is the return lead on TP2? [yes/no/skip/stop]
          TP2 is dead.
          Is the return lead on TP3? [yes/no/skip/stop]
          TP3 is dead.
          Is the return lead on TP4? [yes/no/skip/stop]
          TP4 is live.
          Result: the chain is broken between TP3 and TP4, at U4, U5.

          """,
        stderr: stuck_at_one + output_stuck.repeat(5),
      }
  })
}

test "while the chain is broken, a command that needs a reading points to bisect" with scenarios {
  probing([dead], () => {
    typed = each(
      "result",
      "ask",
      "list",
      "list 1",
      "show",
      "show 1",
      "check U1",
      "check device 1",
      "bisect\nstop",
    )
    expect converse(["result", "scan", typed]).stderr == no_reading + stuck_at_one + output_stuck
  })
}

test "that advice outlasts a probe, and ends when a measure succeeds" with scenarios {
  probing([dead, dead, whole_chain(4)], () => {
    outcome = converse(["scan", "probe TP2", "y", "result", "ask", "measure", "y", "result"])
    expect outcome.stdout.count("Result: the chain is broken between TP2 and the input") == 2
    expect outcome.stderr == stuck_at_one + output_stuck + no_reading
  })
}

test "a stretch comes with a warning about the lead, unless a point is live" with scenarios {
  probing([dead, dead, dead, dead, last_devices(1)], () => {
    all_dead = "Result: the chain is broken between TP4 and the input, at U6.\n{lead_warning}"
    bisected = ["bisect", "y", "y", "y", "result"]
    printed = ["TP2", "TP3", "TP4"].map(point => "{lead_on(point)}{point} is dead.\n").join("")
      + all_dead.repeat(2)
    expect after_scan(bisected).stdout == printed
    expect after_scan(bisected + ["probe TP4", "y", "undo"]).stdout == printed + """
      Is the return lead on TP4? [yes/no/skip/stop]
      TP4 is live.
      Result: the chain is broken between TP3 and TP4, at U4, U5.
      Withdrawn: TP4 is live.
      Result: the chain is broken between TP3 and the input, at U4, U5, U6.
        No point has been live, so check the return lead first.

      """
  })
}

test "no stretch is named while a live point is above a dead one" with scenarios {
  probing([dead, dead, last_devices(5), last_devices(1)], () => {
    typed = ["probe TP4", "y", "probe TP1", "y", "result", "bisect", "probe TP4", "y", "answers"]
    expect after_scan(typed) == CommandResult {
      exit_code: 1,
      stdout: """
        Is the return lead on TP4? [yes/no/skip/stop]
        TP4 is dead.
        Result: the chain is broken between TP4 and the input, at U6.
          No point has been live, so check the return lead first.
        Is the return lead on TP1? [yes/no/skip/stop]
        TP1 is live.
        Is the return lead on TP4? [yes/no/skip/stop]
        TP4 is live.
        Result: the chain is broken between the output and TP1, at U1.
        TP1 is live.
        TP4 is live.

        """,
      stderr: stuck_at_one
        + "Error: no break fits your answers, since a live point is above a dead one; see answers, and then undo or probe one.\n".repeat(
          3
        ),
    }
  })
}

test "a stretch may have no sites, or a spare" with scenarios {
  (views, stretch, warning) = each<(List<View>, Str, Str)>(
    ([last_devices(1)], "the output and A", ""),
    ([last_devices(1), dead], "A and B, at U1, X2", ""),
    ([dead, :bits([])], "B and C", ""),
    ([dead], "C and the input", lead_warning),
  )
  on_bench(Bench { views: [dead] + views }, () => {
    write_file("board", "A point\nU1 0x0362D093\nX2 spare\nB point\nC point")
    expect after_scan(["bisect", "y", "y"]).stdout
      .ends_with("\nResult: the chain is broken between {stretch}.\n{warning}")
  })
}

test "an output that stays at zero is only probed if the bill fits in --max-bits" with scenarios {
  probing([:stuck(false)], () => {
    fitting = run_command("board tty --max-bits 68", input: "scan\nprobe TP1\ny\n")
    expect fitting.stdout.contains("Type bisect to probe for it.\n{lead_on("TP1")}TP1 is dead.\n")

    too_long = run_command("board tty --max-bits 67", input: "scan\nprobe TP1\nbisect\n")
    expect too_long.stdout.lines().size == 1
    expect too_long.stderr == fitting.stderr + no_reading.repeat(2)
  })
}

test "there's no break to probe for before a scan, or after another kind of failure"
    with scenarios {
  on_bench(Bench { chain: bench.bits_of([cpu]), ignores_capture: true }, () => {
    write_file("board", board_with_points)
    outcome = converse(["probe TP1", "bisect", "scan", "probe TP1", "bisect"])
    expect outcome.stdout == "" and outcome.stderr.count(no_reading) == 4
    expect outcome.stderr.contains("the two readings differ")
  })

  probing([dead, :trouble(:reports_error)], () => {
    outcome = converse([each("measure", "scan\nscan"), "probe TP1", "bisect"])
    expect not outcome.stdout.contains("lead") and outcome.stderr.count(no_reading) == 2
  })
}

test "on a broken chain, any other failure of a probe is an error" with scenarios {
  view = each<View>(
    :stuck(false),  // The bill doesn't fit.
    :bits([true]),
    :bits(List.filled(70, false)),
    :trouble(:reports_error),
  )
  probing([dead, last_devices(1), view], () => {
    typed = "scan\nprobe TP4\ny\n{each("probe TP4", "bisect")}\ny\nanswers\n"
    outcome = run_command("board tty --max-bits 67", input: typed)
    expect outcome.stderr.lines().size == 2 and outcome.stdout.count("Result") == 1
    expect outcome.stdout.ends_with("\nTP4 is live.\n") and outcome.stdout.count(" is live") == 2
    expect not outcome.stdout.contains("dead")
  })
}

test "probes of a broken chain can be skipped and withdrawn" with scenarios {
  probing([dead], () => {
    typed = ["bisect", "stop", "bisect", "no", "y", "y", "undo", "undo", "undo", "answers"]
    expect after_scan(typed) == CommandResult {
      exit_code: 1,
      stdout: lead_on("TP2").repeat(2) + """
        Is the return lead on TP3? [yes/no/skip/stop]
        TP3 is dead.
        Is the return lead on TP4? [yes/no/skip/stop]
        TP4 is dead.
        Result: the chain is broken between TP4 and the input, at U6.
          No point has been live, so check the return lead first.
        Withdrawn: TP4 is dead.
        Result: the chain is broken between TP3 and the input, at U4, U5, U6.
          No point has been live, so check the return lead first.
        Withdrawn: TP3 is dead.
        You've given no answers about this reading.

        """,
      stderr: stuck_at_one + output_stuck + no_answer,
    }
  })
}

test "a chain stays broken until a measure succeeds, and a scan starts over" with scenarios {
  (command, reply, view, printed, exit_code) = each<(Str, Str, View, Str, u8)>(
    ("measure", "n", whole_chain(4), "TP4 is dead.\n", 1),
    ("measure", "y", dead, "TP4 is dead.\n", 1),
    (
      "measure",
      "y",
      whole_chain(4),
      "The chain is 68 bits long.\nThe chain has changed, so the probes no longer apply.\n",
      0,
    ),
    (
      "scan",
      "y",
      dead,
      "Starting over, without the answers about the last reading.\nType bisect to probe for it.\nYou've given no answers about this reading.\n",
      1,
    ),
  )
  probing([dead, dead, view], () => {
    outcome = after_scan(["probe TP4", "y", command, reply, "answers"])
    expect outcome.stdout.ends_with(lead_on("the output") + printed)
    expect outcome.exit_code == exit_code
  })
}

test "without points, a stuck output leaves nothing to work on" with scenarios {
  on_bench(Bench { views: [dead] }, () => {
    expect converse(["scan", each("answers", "undo", "result", "bisect")])
      == CommandResult { exit_code: 1, stderr: stuck_at_one + no_reading }
  })
}

const no_reply = "Error: the adapter didn't reply; check its cable and --baud.\n"
const garbled = "Error: the adapter's reply was garbled.\n"
const garbage = Fate.replied("O?K")
const gone_quiet: List<Fate> = [:dropped, :dropped, :dropped, :never_sent]

fn answered(count: Size) -> List<Fate> { List.filled(count, Fate.answered) }

test "a scan tries again after a dropped request" with scenarios {
  probing_with_fates([[:dropped]], [whole_chain(4)], () => {
    expect converse(["scan"]) == CommandResult {
      stdout: notice + """
        The chain is 68 bits long.
        One split fits the reading, with 6 devices:
          device 1: 0x4BA00477
          device 2: bypass
          device 3: bypass
          device 4: bypass
          device 5: bypass
          device 6: 0x0362D093
        1 arrangement remains:
          1. the chain matches the bill
        Result: the chain matches the bill.

        """,
    }
  })
}

test "each measure gets past a garbled reply and a dropped request" with scenarios {
  fates = [garbage] + answered(8) + [:dropped]
  probing_with_fates([fates, fates], [whole_chain(4)], () => {
    expect converse(["measure", "measure"], max_bits: 4096)
      == CommandResult { stdout: "{notice}{notice}The chain is 68 bits long.\n".repeat(2) }
  })
}

test "a third miss gives its own error, with no third notice" with scenarios {
  (fates, error) = each<(List<Fate>, Str)>(
    (gone_quiet, no_reply),
    ([:dropped, :dropped, garbage, :never_sent], garbled),
    ([garbage, garbage, :dropped, :never_sent], no_reply),
    // These are in the first, second and third pass of their tries.
    ([Fate.dropped] + answered(3) + [:dropped] + answered(6) + [garbage, :never_sent], garbled),
  )
  probing_with_fates([fates], [whole_chain(4)], () => {
    expect converse([each("scan", "measure"), "result"])
      == CommandResult { exit_code: 1, stdout: notice.repeat(2), stderr: error + no_reading }
  })
}

test "the adapter's own error isn't retried" with scenarios {
  misses = each(0..=2)
  fates = List.filled(misses, Fate.dropped) + [:replied("ERR no power"), :never_sent]
  probing_with_fates([fates], [whole_chain(4)], () => {
    expect converse([each("scan", "measure")]) == CommandResult {
      exit_code: 1,
      stdout: notice.repeat(misses),
      stderr: "Error: the adapter reported an error: no power.\n",
    }
  })
}

test "each probe in bisect gets two retries, and is asked about once" with scenarios {
  twice: List<Fate> = [:dropped, :dropped]
  probing_with_fates([[], twice, twice], [whole_chain(3), last_devices(3)], () => {
    expect converse(["scan"]).stdout.contains("\n8 arrangements remain:\n")
    expect after_scan(["bisect", "yes", "yes"]) == CommandResult {
      stdout: "{lead_on("TP3")}{notice}{notice}TP3 sees 3 devices.\n4 arrangements remain.\n"
        + "{lead_on("TP2")}{notice}{notice}TP2 sees 3 devices.\n2 arrangements remain.\n"
        + "Result: ambiguous.\n  In doubt: U3.\n",
    }
  })
}

test "a stuck output isn't retried, and a quiet adapter isn't taken for a dead point"
    with scenarios {
  first_pass_only = [Fate.dropped] + answered(3) + [:never_sent]
  probing_with_fates([first_pass_only, gone_quiet], [dead], () => {
    expect converse(["scan", "probe TP2", "yes", "answers"]) == CommandResult {
      exit_code: 1,
      stdout: "{notice}Type bisect to probe for it.\n{lead_on("TP2")}{notice}{notice}"
        + "You've given no answers about this reading.\n",
      stderr: stuck_at_one + no_reply,
    }
  })
}

test "a retry doesn't repeat the question about the lead, or the note on starting over"
    with scenarios {
  probing_with_fates([[], [], [garbage]], [whole_chain(3), last_devices(3), whole_chain(3)], () => {
    probed = after_scan(["probe TP3", "y"]).stdout
    expect after_scan(["probe TP3", "y", "scan", "y"]) == CommandResult {
      stdout: "{probed}{lead_on("the output")}"
        + "Starting over, without the answers about the last reading.\n"
        + "{notice}{converse(["scan"]).stdout}",
    }
  })
}

fn screen(console: HostProcess) -> Text {
  var pane = tui.Pane.new(80, 60, 0)
  _ = pane.push(console.terminal_output().bytes)
  pane.frame(0).text().trim_end()
}

// Types the keys, and waits for the screen to end with the text.
fn press(console: HostProcess, keys: Str, expected: Str) {
  console.type_text(keys)
  _ = becomes_true(1s, () => screen(console).ends_with(expected))
  expect screen(console).last_bytes(expected.size) == expected
}

fn scanned_at_terminal() -> HostProcess {
  console = start_command("board tty --max-bits 200", has_terminal: true)
  press(console, "", "chain>")
  press(console, "scan\r", "Type ask to narrow it down.\nchain>")
  console
}

test "at a terminal, Ctrl-C stops the questions, and the history has only commands" with scenarios {
  on_bench(chain_of(one_bypass_short), () => {
    console = scanned_at_terminal()
    press(console, "ask\r", "Is socket U2 empty? [yes/no/skip/stop]")
    press(console, "n\r", "Is a device fitted at U3, with jumper JP1 fitted? [yes/no/skip/stop]")
    press(console, "\u{3}", "In doubt: U2, U3, U4.\nchain>")
    press(console, "\u{1b}[A", "chain> ask")
    press(console, "\r", "Is a device fitted at U3, with jumper JP1 fitted? [yes/no/skip/stop]")
    press(console, "no\r", "Result: U3 is missing.\nchain>")
    press(console, "quit\u{3}", "chain>")
    console.type_text("\u{4}")
    expect console.wait_for_exit(1s) == 0
  })
}

test "at a terminal, show offers a menu of the arrangements" with scenarios {
  on_bench(chain_of(one_bypass_short), () => {
    console = scanned_at_terminal()
    press(console, "show\r", "6. U2 is fitted but silent")
    press(console, each("\u{1b}", "\u{3}"), "chain>")
    expect not screen(console).contains("Site  Bill")

    press(console, "show\r", "6. U2 is fitted but silent")
    press(console, "\u{1b}[B\u{1b}[B\r", "X6    spare       -\nchain>")
    expect screen(console).contains("U3    bypass      -  ")
    console.type_text("quit\r")
    expect console.wait_for_exit(1s) == 0
  })
}

test "at a terminal, the advice to bisect comes after the error" with scenarios {
  probing([dead], () => {
    console = start_command("board tty --max-bits 200", has_terminal: true)
    press(console, "", "chain>")
    press(console, "scan\r", "open.\nType bisect to probe for it.\nchain>")
    press(console, "bisect\r", "Is the return lead on TP2? [yes/no/skip/stop]")
    press(console, "y\r", "Is the return lead on TP3? [yes/no/skip/stop]")
    press(console, "\u{3}", "between TP2 and the input, at U3, U4, U5, U6.\n{lead_warning}chain>")
    console.type_text("quit\r")
    expect console.wait_for_exit(1s) == 1
  })
}

test "a menu says so if it leaves arrangements out" with scenarios {
  (devices, title) = each(
    (20, "Arrangement   20/20"),
    (21, "Arrangement (the first 20 of 21; show N gives any)   20/20"),
  )
  on_bench(chain_of(List.filled(devices, Code.bypass)), () => {
    write_file("board", List.filled_by(devices - 1, at => "D{at + 1} bypass\n").join(""))
    console = scanned_at_terminal()
    press(console, "show\r", "10. device {devices - 9} (bypass) is extra")
    expect screen(console).lines().has(title)
    press(console, "\u{3}", "chain>")
    console.type_text("quit\r")
    expect console.wait_for_exit(1s) == 0
  })
}
