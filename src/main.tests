// These tests run the whole console on a simulated machine, with a fake adapter on its serial line.
import extra/tui
import server/scenarios {
  CommandResult, HostProcess, becomes_true, run_command, start_command, write_file,
}
import ./bench { Bench, Fate, Mishap, View }
import ./reading { Code }
import ./scenes/console {
  after_scan, board, board_with_points, chain_of, converse, cpu, dead, fpga, last_devices, lead_on,
  lead_warning, no_answer, no_reading, none_fits, notice, one_bypass_over, one_bypass_short,
  output_stuck, probing, probing_with_fates, stuck_at_one, whole_chain,
}

pub fn on_bench(fake: Bench, scene: fn()) {
  scenarios.run(
    () => with Serial = copy fake { run_console() },
    autostart: false,
    files: [("board", board)],
    scene,
  )
}

test "scan prints the length and the split" with scenarios {
  on_bench(chain_of([cpu, :bypass, :bypass, :bypass, fpga]), () => {
    expect converse(["measure"]) == CommandResult { stdout: "The chain is 67 bits long.\n" }
    expect converse([" SCAN "]).stdout == """
      The chain is 67 bits long.
      One split fits the reading, with 5 devices:
        device 1: 0x4BA00477
        device 2: bypass
        device 3: bypass
        device 4: bypass
        device 5: 0x0362D093
      1 arrangement remains:
        1. the chain matches the bill
      Result: the chain matches the bill.

      """
  })
}

test "a reading with no split is reported" with scenarios {
  on_bench(Bench { captured: [false, true, false] }, () => {
    expect converse(["scan"]) == CommandResult {
      exit_code: 1,
      stdout: "The chain is 3 bits long.\nThe reading is 010\n",
      stderr: "Error: no split fits, since a one bit starts an identity with fewer than 32 bits remaining.\n",
    }
  })
}

test "the console carries on after the adapter fails" with scenarios {
  on_bench(Bench { next_reply: "ERR no power" }, () => {
    stderr = "Error: the adapter reported an error: no power.\n"
    expect converse([each("scan", "measure")]) == CommandResult { exit_code: 1, stderr }
    expect converse(["scan", "measure"])
      == CommandResult { stdout: "The chain is 0 bits long.\n", stderr }
  })
}

test "an error can't restyle the terminal" with scenarios {
  on_bench(Bench { next_reply: "ERR \u{1b}[8mno power" }, () => {
    expect converse(["scan", "check \u{1b}[8m"]).stderr == """
      Error: the adapter reported an error: \u{FFFD}[8mno power.
      Error: the bill has no site named \u{FFFD}[8m.

      """
  })
}

test "an unknown command is refused, and quit ends the session" with scenarios {
  on_bench(Bench {}, () => {
    expect converse(["", "frob", "quit", "measure"])
      == CommandResult { stderr: "Error: that isn't a command; type help to list them.\n" }
    expect converse(["help"]).stdout.contains(each("scan", "probe POINT", "bisect"))
  })
}

test "a bad bill or option stops the console from starting" with scenarios {
  on_bench(Bench {}, () => {
    write_file("twice", "U1 bypass\nU1 bypass")
    expect run_command("twice tty") == CommandResult {
      exit_code: 2,
      stderr: "chainfind: can't use the bill: line 2: U1 is listed twice\n",
    }

    expect run_command("absent tty")
      == CommandResult { exit_code: 2, stderr: "chainfind: absent: no such file or folder\n" }
    expect run_command(each("board", "board tty --baud 0", "board tty --max-bits -1")).exit_code
      == 2
  })
}

test "a --max-bits that would fill memory is refused" with scenarios {
  on_bench(Bench {}, () => {
    outcome = run_command("board tty --max-bits {each(1_000_001, 4_294_967_295)}")
    expect outcome.exit_code == 2 and outcome.stderr.contains("--max-bits")
  })
}

test "one question tells a missing identity from a silent one" with scenarios {
  on_bench(chain_of([:bypass, :bypass, :bypass, fpga]), () => {
    expect converse(["scan"]).stdout.ends_with("""
      2 arrangements remain:
        1. U1 is missing
        2. U1 is fitted but silent
      Result: ambiguous.
        In doubt: U1.
      Type ask to narrow it down.

      """)
    (reply, fault) = each(("yes", "fitted but silent"), ("no", "missing"))
    expect after_scan(["ask", reply]).stdout == """
      Is a device fitted at U1? [yes/no/skip/stop]
      1 arrangement remains.
      Result: U1 is {fault}.

      """
  })
}

test "no device is named while the arrangements disagree" with scenarios {
  on_bench(chain_of([:identity(0x11), :bypass, :bypass, fpga]), () => {
    expect after_scan(["list 2", "result"]).stdout == """
      8 arrangements remain:
        2. U1 is replaced by a wrong device; U4 is fitted but silent
        3. U1 is replaced by a wrong device; U3 is missing
        4. U1 is replaced by a wrong device; U3 is fitted but silent
        5. U1 is replaced by a wrong device; U2 is missing
        6. U1 is replaced by a wrong device; U2 is fitted but silent
        7. U1 is missing; U2 is replaced by a wrong device
        8. U1 is fitted but silent; U2 is replaced by a wrong device
      Result: ambiguous.
        In doubt: U1, U2, U3, U4.

      """
  })
}

test "what all arrangements agree on is named, even if the result is ambiguous" with scenarios {
  on_bench(chain_of([:bypass, :bypass, fpga]), () => {
    expect after_scan(["check U1", "n"]).stdout == """
      Is a device fitted at U1? [yes/no/skip/stop]
      6 arrangements remain.
      Result: ambiguous.
        All arrangements agree that U1 is missing.
        In doubt: U2, U3, U4.

      """
  })
}

test "show lays an arrangement out site by site" with scenarios {
  on_bench(chain_of([:identity(0x11), cpu, :bypass, :bypass, fpga]), () => {
    expect after_scan(["result", "show 4"]).stdout == """
      Result: ambiguous.
        In doubt: U1, device 1, U2, U3, U4.
      Site  Bill        Chain                  Fault
      -     -           device 1 (0x00000011)  device 1 (0x00000011) is extra
      U1    0x4BA00477  device 2 (0x4BA00477)
      U2    bypass      device 3 (bypass)
      U3    bypass      -                      U3 is missing
      U4    bypass      device 4 (bypass)
      U5    0x0362D093  device 5 (0x0362D093)
      X6    spare       -

      """
  })
}

test "show gives a silent site no device, and puts an unlisted one after it" with scenarios {
  on_bench(chain_of([:bypass, :bypass, :bypass, fpga]), () => {
    expect after_scan(["ask", "y", "show 1"]).stdout.contains("""
      Site  Bill        Chain                  Fault
      U1    0x4BA00477  -                      U1 is fitted but silent
      U2    bypass      device 1 (bypass)

      """)

    write_file("board", "U1 bypass\nU2 bypass\nU3 bypass\nU4 0x4BA00477")
    expect after_scan(["check U4", "y", "check device 4", "n", "show"]).stdout.ends_with("""
      U3    bypass      device 3 (bypass)
      U4    0x4BA00477  -                      U4 is fitted but silent
      -     -           device 4 (0x0362D093)  device 4 (0x0362D093) is extra

      """)
  })
}

test "a long list comes a page at a time" with scenarios {
  on_bench(chain_of(List.filled(39, Code.bypass)), () => {
    write_file("board", List.filled_by(40, at => "D{at + 1} bypass\n").join(""))
    expect after_scan(["list"]).stdout
      .ends_with("  20. D31 is fitted but silent\nType list 21 for more.\n")
    expect after_scan(["list 61"]).stdout.ends_with("  80. D1 is fitted but silent\n")
    number = each("0", "81", "-1", "x", "99999999999999999999")
    expect after_scan(["{each("list", "show")} {number}"])
      == CommandResult { stderr: "Error: no arrangement is numbered {number}.\n" }
  })
}

test "a list can be read to its end, however long it is" with scenarios {
  on_bench(chain_of(List.filled(50, Code.bypass)), () => {
    write_file("board", List.filled_by(100, at => "D{at + 1} bypass\n").join(""))
    expect after_scan(["list 72057594037927931"]).stdout
      .ends_with("\nType list 72057594037927951 for more.\n")

    last = "113593555425077806298992700032708703623839744"
    faults = List.filled_by(50, at => "D{at + 1} is fitted but silent").join("; ")
    expect after_scan(["list {last}"])
      == CommandResult { stdout: "{last} arrangements remain:\n  {last}. {faults}\n" }
    expect after_scan(["show {last}"]).stdout.ends_with("D100  bypass  device 50 (bypass)\n")
    expect after_scan(["list 113593555425077806298992700032708703623839745"]) == CommandResult {
      stderr: "Error: no arrangement is numbered 113593555425077806298992700032708703623839745.\n",
    }
  })
}

test "there's no diagnosis before a scan, or after one that failed" with scenarios {
  on_bench(Bench { mishap: :flips_output, mishap_at: 800 }, () => {
    expect converse([each("list", "show 1", "result")]) == CommandResult { stderr: no_reading }
    outcome = after_scan(["scan", "result"])
    expect outcome.stdout == "" and outcome.exit_code == 1 and outcome.stderr.ends_with(no_reading)
  })
}

test "a scan that goes wrong prints an error and no diagnosis" with scenarios {
  // A scan of this chain is 628 shifts, and these are in each pass of the second scan.
  mishap_at = 628 + each(266, 432, 530)
  mishap = each(Mishap.all)
  on_bench(Bench { ..chain_of(one_bypass_short), mishap, mishap_at }, () => {
    outcome = after_scan(["scan", "list", "result"])
    if mishap is :garbles_reply {  // One retry gets past this.
      stdout = notice + converse(["scan", "list", "result"]).stdout
      expect outcome == CommandResult { stdout }
      return
    }

    expect outcome.stdout == notice.repeat(if mishap is :falls_silent { 2 } else { 0 })
    expect outcome.exit_code == 1
    errors = outcome.stderr.lines()
    expect errors.size == 3 and errors[0].starts_with("Error: the ")
    expect errors[1..].all(line => "{line}\n" == no_reading)
  })
}

test "a chain that ignores a capture isn't blamed on --max-bits" with scenarios {
  on_bench(Bench { chain: bench.bits_of([cpu]), ignores_capture: true }, () => {
    expect converse(["scan"]) == CommandResult {
      exit_code: 1,
      stderr: "Error: the two readings differ; the chain may be noisy, or a device may not load its code at a capture.\n",
    }
  })
}

test "questions lead to the missing device" with scenarios {
  on_bench(chain_of(one_bypass_short), () => {
    expect converse(["scan"]).stdout
      .ends_with("In doubt: U2, U3, U4.\nType ask to narrow it down.\n")
    expect after_scan(["ask", "n", "", "YES", "n", "list"]).stdout == """
      Is socket U2 empty? [yes/no/skip/stop]
      5 arrangements remain.
      Is a device fitted at U3, with jumper JP1 fitted? [yes/no/skip/stop]
      Type yes or no, skip if you can't tell, or stop.
      Is a device fitted at U3, with jumper JP1 fitted? [yes/no/skip/stop]
      4 arrangements remain.
      Is a device fitted at U4, with jumper JP2 open? [yes/no/skip/stop]
      1 arrangement remains.
      Result: U4 is missing.
      1 arrangement remains:
        1. U4 is missing

      """
  })
}

test "an empty socket, an open jumper and a fitted bridge each take a device off the chain"
    with scenarios {
  on_bench(chain_of(one_bypass_short), () => {
    expect after_scan(["ask", "y"]).stdout.ends_with("Result: U2 is missing.\n")
    expect after_scan(["ask", "n", "n"]).stdout.ends_with("Result: U3 is missing.\n")
    expect after_scan(["ask", "n", "skip", "n"]).stdout.ends_with(
      "Is a device fitted at U4, with jumper JP2 open? [yes/no/skip/stop]\n1 arrangement remains.\nResult: U4 is missing.\n"
    )
  })
}

test "the question about a site with a jumper or a bridge covers its chip" with scenarios {
  (mount, question) = each(
    ("jumper JP1", "Is a device fitted at U2, with jumper JP1 fitted?"),
    ("bridge JP2", "Is a device fitted at U2, with jumper JP2 open?"),
  )
  (reply, fault) = each(("no", "missing"), ("yes", "fitted but silent"))
  on_bench(chain_of([cpu]), () => {
    write_file("board", "U1 0x4BA00477\nU2 bypass {mount}")
    expect converse(["scan"]).stdout.contains("\n2 arrangements remain:\n")
    expect after_scan(["ask", reply, "answers", "undo"]).stdout == """
      {question} [yes/no/skip/stop]
      1 arrangement remains.
      Result: U2 is {fault}.
      {question} {reply}
      Withdrawn: {question} {reply}
      2 arrangements remain.
      Result: ambiguous.
        In doubt: U2.

      """
  })
}

test "the question about a spare with a bridge covers its chip" with scenarios {
  (reply, found) =
    each(("no", "the chain matches the bill"), ("yes", "spare X2 holds a silent device"))
  on_bench(chain_of([cpu]), () => {
    write_file("board", "U1 0x4BA00477\nX2 spare bridge JP2")
    expect after_scan(["check X2", reply]).stdout == """
      Is a device fitted at X2, with jumper JP2 open? [yes/no/skip/stop]
      1 arrangement remains.
      Result: {found}.

      """
  })
}

test "a silent device doesn't get a good one blamed" with scenarios {
  on_bench(chain_of(one_bypass_short), () => {
    expect after_scan(["list"]).stdout == """
      6 arrangements remain:
        1. U4 is missing
        2. U4 is fitted but silent
        3. U3 is missing
        4. U3 is fitted but silent
        5. U2 is missing
        6. U2 is fitted but silent

      """
    expect after_scan(["ask", "n", "y", "y", "ask", "list"]).stdout == """
      Is socket U2 empty? [yes/no/skip/stop]
      5 arrangements remain.
      Is a device fitted at U3, with jumper JP1 fitted? [yes/no/skip/stop]
      4 arrangements remain.
      Is a device fitted at U4, with jumper JP2 open? [yes/no/skip/stop]
      3 arrangements remain.
      Result: ambiguous.
        In doubt: U2, U3, U4.
      Result: ambiguous.
        In doubt: U2, U3, U4.
      3 arrangements remain:
        1. U4 is fitted but silent
        2. U3 is fitted but silent
        3. U2 is fitted but silent

      """
  })
}

test "a site that's said to have a device may still be the silent one" with scenarios {
  on_bench(chain_of(one_bypass_short), () => {
    expect after_scan(["check U2", "n", "check U3", "n", "undo"]).stdout == """
      Is socket U2 empty? [yes/no/skip/stop]
      5 arrangements remain.
      Result: ambiguous.
        In doubt: U2, U3, U4.
      Is a device fitted at U3, with jumper JP1 fitted? [yes/no/skip/stop]
      1 arrangement remains.
      Result: U3 is missing.
      Withdrawn: Is a device fitted at U3, with jumper JP1 fitted? no
      5 arrangements remain.
      Result: ambiguous.
        In doubt: U2, U3, U4.

      """
  })
}

test "a missing device is named while a silent one stays in doubt" with scenarios {
  on_bench(chain_of([cpu, :bypass, fpga]), () => {
    expect converse(["scan"]).stdout.contains("\n12 arrangements remain:\n")
    expect after_scan(["ask", "y", "y", "y"]).stdout == """
      Is socket U2 empty? [yes/no/skip/stop]
      4 arrangements remain.
      Is a device fitted at U3, with jumper JP1 fitted? [yes/no/skip/stop]
      3 arrangements remain.
      Is a device fitted at U4, with jumper JP2 open? [yes/no/skip/stop]
      2 arrangements remain.
      Result: ambiguous.
        All arrangements agree that U2 is missing.
        In doubt: U3, U4.

      """
  })
}

test "a device in a spare is extra if the chain has one over, and otherwise silent" with scenarios {
  (over, listed, fault) = each<(List<Code>, Str, Str)>(
    ([], "1 arrangement remains:\n  1. the chain matches the bill\n", "a silent device"),
    (
      [:bypass],
      "2 arrangements remain:\n  1. spare X6 holds an extra device\n  2. device 6 (bypass) is extra\n",
      "an extra device",
    ),
  )
  on_bench(chain_of([cpu, :bypass, :bypass, :bypass, fpga] + over), () => {
    expect after_scan(["list", "check X6", "n"]).stdout == listed + """
      Is socket X6 empty? [yes/no/skip/stop]
      1 arrangement remains.
      Result: spare X6 holds {fault}.

      """
  })
}

test "a chip that's moved to the next socket is only found by a check" with scenarios {
  on_bench(chain_of([fpga]), () => {
    write_file("board", "U1 0x4BA00477 socket\nU2 0x0362D093 socket")
    expect after_scan(["ask", "n", "check U2", "y"]).stdout == """
      Is socket U1 empty? [yes/no/skip/stop]
      1 arrangement remains.
      Result: U1 is fitted but silent.
      Is socket U2 empty? [yes/no/skip/stop]
      1 arrangement remains.
      Result: U1 is replaced by a wrong device; U2 is missing.

      """
  })
}

test "questions lead to the extra device" with scenarios {
  on_bench(chain_of(one_bypass_over), () => {
    expect after_scan(["ask", "y", "n"]).stdout == """
      Is device 2 (bypass) from the output in a listed site? [yes/no/skip/stop]
      3 arrangements remain.
      Is device 3 (bypass) from the output in a listed site? [yes/no/skip/stop]
      1 arrangement remains.
      Result: device 3 (bypass) is extra.

      """
  })
}

test "a soldered spare is asked about before the chain has to be traced" with scenarios {
  on_bench(chain_of([:bypass, :bypass]), () => {
    write_file("board", "U1 bypass\nU2 spare")
    expect after_scan(["ask", "y"]).stdout == """
      Is a device fitted at U2? [yes/no/skip/stop]
      1 arrangement remains.
      Result: spare U2 holds an extra device.

      """
  })
}

test "without enough answers the result stays ambiguous" with scenarios {
  on_bench(chain_of(one_bypass_short), () => {
    ambiguous = "Result: ambiguous.\n  In doubt: U2, U3, U4.\n"
    expect after_scan(["ask", "n", "skip", "?"]).stdout.ends_with(ambiguous)
    expect after_scan(["ask", "n", "stop"]).stdout.ends_with(ambiguous)
    expect after_scan(["ask", "n"]).stdout.ends_with(ambiguous)
  })
}

test "a new scan doesn't use the answers about the last one" with scenarios {
  on_bench(chain_of(one_bypass_short), () => {
    printed = after_scan(["ask", "y", "scan"]).stdout
    expect printed.contains("Starting over") and printed.contains("6 arrangements remain:")
  })
}

test "a measure that finds another length ends the diagnosis" with scenarios {
  repaired = bench.bits_of([cpu, :bypass, :bypass, :bypass, fpga])
  on_bench(Bench { ..chain_of(one_bypass_short), next_board: (3, repaired) }, () => {
    outcome = after_scan(["check U2", "y", "measure", each("result", "list", "answers")])
    expect outcome.stderr == no_reading
    expect outcome.stdout.ends_with(
      "The chain is 67 bits long.\nThe chain has changed, so the last reading and its answers no longer apply.\n"
    )
  })
}

test "a measure that finds the same length, or fails, keeps the answers" with scenarios {
  mishap = each<Mishap?>(none, :reports_error)
  on_bench(Bench { ..chain_of(one_bypass_short), mishap, mishap_at: 628 }, () => {
    expect after_scan(["ask", "y", "measure", "answers"]).stdout
      .ends_with("Is socket U2 empty? yes\n")
  })
}

test "answers are listed as they were given, and undo withdraws the newest" with scenarios {
  on_bench(chain_of(one_bypass_short), () => {
    expect after_scan(["ask", "n", "y", "stop", "check u2", "n", "answers", "undo"]).stdout
      .ends_with("""
        Is a device fitted at U3, with jumper JP1 fitted? yes
        Is socket U2 empty? no
        Withdrawn: Is socket U2 empty? no
        5 arrangements remain.
        Result: ambiguous.
          In doubt: U2, U3, U4.

        """)
    expect after_scan(["answers", "undo"]) == CommandResult {
      stdout: "You've given no answers about this reading.\n",
      stderr: no_answer,
    }
  })
}

test "a check finds faults that hide each other" with scenarios {
  on_bench(chain_of([cpu, :bypass, :bypass, :bypass, fpga]), () => {
    expect after_scan(["check U2", "y", "check device 2", "n", "list"]).stdout
      .ends_with("1 arrangement remains:\n  1. U2 is missing; device 2 (bypass) is extra\n")
  })
}

test "nothing is listed or named while the answers can't all be true" with scenarios {
  on_bench(chain_of([cpu]), () => {
    write_file("board", "U1 0x4BA00477")
    clash = ["check device 1", "y", "check U1", "n"]
    outcome = after_scan(clash + [each("list", "result", "ask", "show 1")])
    expect outcome.stdout
      == after_scan(clash[..2]).stdout + "Is a device fitted at U1? [yes/no/skip/stop]\n"
    expect outcome.stderr.count("Error: no arrangement fits the reading and your answers") == 2
    expect after_scan(clash + ["check device 1", "n"]).stdout.contains("Result: U1 is missing;")
  })
}

test "a check has to name a site or a device that exists" with scenarios {
  on_bench(chain_of(one_bypass_short), () => {
    expect after_scan(["check U9"]).stderr == "Error: the bill has no site named u9.\n"
    number = each("0", "5")
    expect after_scan(["check device {number}"]).stderr
      == "Error: no device is numbered {number}.\n"
  })
}

test "without a terminal, show needs a number if there's a choice" with scenarios {
  on_bench(chain_of(one_bypass_short), () => {
    expect after_scan(["show"]) == CommandResult {
      stderr: "Error: there's no terminal for a menu; give a number, as in show 1.\n",
    }

    expect after_scan(["ask", "y", "show"]).stdout.contains("Site  Bill")
  })
}

test "a probe narrows down an extra device, and probing again replaces it" with scenarios {
  probing([whole_chain(5), last_devices(3), last_devices(4)], () => {
    expect run_command("board tty").stdout.starts_with("The bill lists 6 sites.")
    expect converse(["scan"]).stdout.contains("\n5 arrangements remain:\n")
    expect after_scan(["probe TP3", "yes", "probe tp3", "yes", "answers"]) == CommandResult {
      stdout: """
        Is the return lead on TP3? [yes/no/skip/stop]
        TP3 sees 3 devices.
        3 arrangements remain.
        Result: ambiguous.
          In doubt: device 2, device 3, device 4.
        Is the return lead on TP3? [yes/no/skip/stop]
        TP3 sees 4 devices.
        3 arrangements remain.
        Result: ambiguous.
          In doubt: device 4, device 5, device 6.
        TP3 sees 4 devices.

        """,
    }
  })
}

test "a probe finds faults that hide each other" with scenarios {
  probing([whole_chain(4), last_devices(2)], () => {
    lines = after_scan(["probe TP3", "y", "list"]).stdout.lines().map(line => "{line}")
    expect lines[2] == "12 arrangements remain." and lines[5] == "12 arrangements remain:"
    lost = "U{each(4, 5)} is {each("missing", "fitted but silent")}"
    extra = "device {each(2, 3, 4)} (bypass) is extra"
    expect lines[6..].count(line => line.contains(lost) and line.contains(extra)) == 1
  })
}

test "only yes goes on to a probe" with scenarios {
  probing([whole_chain(3)], () => {
    outcome = after_scan(["probe TP3", each("no", "skip", "stop"), "answers", "measure"])
    expect outcome == CommandResult {
      stdout: lead_on("TP3")
        + "You've given no answers about this reading.\nThe chain is 67 bits long.\n",
    }
  })
}

test "a probe that ends in an error records nothing, and loses nothing" with scenarios {
  (view, printed, reason) = each<(View, Str, Str)>(
    // These are the last two bits of the reading, but not its last two devices.
    (:bits([false, false]), "", "the devices that TP3 sees aren't the reading's last ones"),
    (whole_chain(4), "", "the devices that TP3 sees aren't the reading's last ones"),
    (:bits([true]), "The reading is 1\n", "no split fits"),
    (:stuck(true), "", "the pattern never returned, and the output is stuck at one"),
    (:trouble(:reports_error), "", "the adapter reported an error"),
  )
  probing([whole_chain(3), view], () => {
    listed = after_scan(["list"]).stdout
    expect listed.starts_with("8 arrangements remain:")
    outcome = after_scan(["probe TP3", "y", "list", "answers", "scan", "n", "list"])
    expect outcome.stdout
      == "{lead_on("TP3")}{printed}{listed}You've given no answers about this reading.\n"
        + "{lead_on("the output")}{listed}"
    expect outcome.exit_code == 0 and outcome.stderr.starts_with("Error: {reason}")
    expect outcome.stderr.lines().size == 1
  })

  probing([whole_chain(3), last_devices(2), view], () => {
    expect after_scan(["probe TP3", "y", "probe TP3", "y", "answers"]).stdout
      .ends_with("{lead_on("TP3")}{printed}TP3 sees 2 devices.\n")
  })
}

test "after a probe, scan and measure ask for the lead until it's on the output" with scenarios {
  probing([whole_chain(3), :stuck(true), whole_chain(3)], () => {
    command = each("scan", "measure")
    printed = converse([command]).stdout
    typed = ["probe TP3", "y", command, each("no", "skip", "stop"), command, "y", command]
    outcome = after_scan(typed)
    expect outcome.stdout == lead_on("TP3") + lead_on("the output").repeat(2) + printed.repeat(2)
    expect outcome.exit_code == 0
  })
}

test "a probe needs a test point and a reading, and a check needs a site" with scenarios {
  probing([whole_chain(3)], () => {
    expect converse(["probe TP1"]) == CommandResult { stderr: no_reading }
    expect after_scan(["probe U3", "probe TP9", "check TP3"]) == CommandResult {
      stderr: """
        Error: the bill has no test point named u3.
        Error: the bill has no test point named tp9.
        Error: the bill has no site named tp3.

        """,
    }
  })
}

test "probes are listed and withdrawn in order with the other answers" with scenarios {
  probing([whole_chain(3), last_devices(2), last_devices(1), last_devices(2)], () => {
    typed = ["probe TP3", "y", "check U4", "y", "probe TP4", "y", "probe TP3", "y"]
    expect after_scan(typed + ["answers", "undo"]).stdout.ends_with("""
      Is a device fitted at U4? yes
      TP4 sees 1 device.
      TP3 sees 2 devices.
      Withdrawn: TP3 sees 2 devices.
      7 arrangements remain.
      Result: ambiguous.
        In doubt: U2, U3, U4, U5.

      """)
  })
}

test "probes are dropped when answers are" with scenarios {
  (command, bypasses, ending) = each(
    ("measure", 3, "The chain is 67 bits long.\nTP3 sees 2 devices.\n"),
    ("measure", 4, "so the last reading and its answers no longer apply.\n"),
    ("scan", 3, "You've given no answers about this reading.\n"),
  )
  probing([whole_chain(3), last_devices(2), whole_chain(bypasses)], () => {
    printed = after_scan(["probe TP3", "y", command, "y", "answers"]).stdout
    expect printed.ends_with(ending) and printed.contains("Starting over") == (command == "scan")
  })
}

test "bisect and one question find a silent device" with scenarios {
  probing([whole_chain(3), last_devices(3)], () => {
    scanned = converse(["scan"]).stdout
    expect scanned.contains("\n8 arrangements remain:\n")
    expect scanned.ends_with("Type ask to narrow it down.\nType bisect to probe for it.\n")
    expect after_scan(["bisect", "yes", "yes", "ask", "yes"]) == CommandResult {
      stdout: """
        Is the return lead on TP3? [yes/no/skip/stop]
        TP3 sees 3 devices.
        4 arrangements remain.
        Is the return lead on TP2? [yes/no/skip/stop]
        TP2 sees 3 devices.
        2 arrangements remain.
        Result: ambiguous.
          In doubt: U3.
        Is a device fitted at U3? [yes/no/skip/stop]
        1 arrangement remains.
        Result: U3 is fitted but silent.

        """,
    }
  })
}

test "bisect ends when no point would tell more, and passes over a skipped one" with scenarios {
  probing([whole_chain(3), last_devices(2)], () => {
    expect after_scan(["bisect", "y", "answers", "undo", "bisect", each("skip", "no"), "stop"])
      == CommandResult {
        stdout: """
          Is the return lead on TP3? [yes/no/skip/stop]
          TP3 sees 2 devices.
          4 arrangements remain.
          Result: ambiguous.
            In doubt: U4, U5.
          TP3 sees 2 devices.
          Withdrawn: TP3 sees 2 devices.
          8 arrangements remain.
          Result: ambiguous.
            In doubt: U2, U3, U4, U5.
          Is the return lead on TP3? [yes/no/skip/stop]
          Is the return lead on TP2? [yes/no/skip/stop]
          Result: ambiguous.
            In doubt: U2, U3, U4, U5.

          """,
      }
  })
}

test "bisect offers nothing if the chain matches the bill, or the bill has no points"
    with scenarios {
  probing([whole_chain(4)], () => {
    matches = "Result: the chain matches the bill.\n"
    expect converse(["scan"]).stdout.ends_with(matches)
    expect after_scan(["bisect"]) == CommandResult { stdout: matches }
  })

  on_bench(chain_of(one_bypass_short), () => {
    expect after_scan(["bisect"]) == after_scan(["result"])
  })
}

test "an error ends bisect, and keeps the earlier probes" with scenarios {
  probing([whole_chain(3), last_devices(3), :trouble(:reports_error)], () => {
    expect after_scan(["bisect", "y", "y", "answers"]) == CommandResult {
      stdout: "{lead_on("TP3")}TP3 sees 3 devices.\n4 arrangements remain.\n"
        + "{lead_on("TP2")}TP3 sees 3 devices.\n",
      stderr: "Error: the adapter reported an error: brownout.\n",
    }
  })
}

test "nothing is listed or named while a point sees fewer devices than one below it"
    with scenarios {
  probing([whole_chain(3), last_devices(3), last_devices(1), last_devices(4)], () => {
    first = after_scan(["probe TP3", "y"]).stdout
    expect first.contains("TP3 sees 3 devices.\n4 arrangements remain.\n")

    clash = ["probe TP3", "y", "probe TP2", "y"]
    printed = "{first}{lead_on("TP2")}TP2 sees 1 device.\n"
    refused = each("list", "result", "show 1", "ask", "bisect")
    expect after_scan(clash + ["answers", refused]) == CommandResult {
      stdout: printed + "TP3 sees 3 devices.\nTP2 sees 1 device.\n",
      stderr: none_fits.repeat(2),
    }

    expect after_scan(clash + ["undo"]).stdout == printed + """
      Withdrawn: TP2 sees 1 device.
      4 arrangements remain.
      Result: ambiguous.
        In doubt: U2, U3.

      """
    expect after_scan(clash + ["probe TP2", "y"]).stdout == printed + lead_on("TP2") + """
      TP2 sees 4 devices.
      2 arrangements remain.
      Result: ambiguous.
        In doubt: U2.

      """
  })
}

test "adjacent points contradict each other only if the upper one sees fewer" with scenarios {
  (upper, lower, ending) = each<(Size, Size, Str?)>(
    (1, 2, none),
    (
      2,
      1,
      "2 arrangements remain.\nResult: ambiguous.\n  All arrangements agree that device 1 (bypass) is extra.\n  In doubt: U1.\n",
    ),
    (1, 1, "1 arrangement remains.\nResult: the chain matches the bill.\n"),
  )
  probes = each([("TP1", upper), ("TP2", lower)], [("TP2", lower), ("TP1", upper)])
  views = [2, probes[0].1, probes[1].1].map(seen => View.bits(List.filled(seen, false)))
  on_bench(Bench { views }, () => {
    write_file("board", "U1 bypass\nTP1 point\nTP2 point\nU2 bypass")
    outcome = after_scan(["probe {probes[0].0}", "y", "probe {probes[1].0}", "y"])
    sighting = "{probes[1].0} sees {probes[1].1.with_noun("device", "devices")}.\n"
    expect outcome.stdout.ends_with(sighting + (ending else ""))
    expect outcome.stderr == if ending is none { none_fits } else { "" }
  })
}

test "bisect finds where a chain is open" with scenarios {
  probing([dead, dead, dead, last_devices(2)], () => {
    expect converse(["scan", "result", "bisect", "y", "y", "y", "list", "show", "show 1", "ask"])
      == CommandResult {
        exit_code: 1,
        stdout: """
          Type bisect to probe for it.
          Is the return lead on TP2? [yes/no/skip/stop]
          TP2 is dead.
          Is the return lead on TP3? [yes/no/skip/stop]
          TP3 is dead.
          Is the return lead on TP4? [yes/no/skip/stop]
          TP4 is live.
          Result: the chain is broken between TP3 and TP4, at U4, U5.

          """,
        stderr: stuck_at_one + output_stuck.repeat(5),
      }
  })
}

test "while the chain is broken, a command that needs a reading points to bisect" with scenarios {
  probing([dead], () => {
    typed = each(
      "result",
      "ask",
      "list",
      "list 1",
      "show",
      "show 1",
      "check U1",
      "check device 1",
      "bisect\nstop",
    )
    expect converse(["result", "scan", typed]).stderr == no_reading + stuck_at_one + output_stuck
  })
}

test "that advice outlasts a probe, and ends when a measure succeeds" with scenarios {
  probing([dead, dead, whole_chain(4)], () => {
    outcome = converse(["scan", "probe TP2", "y", "result", "ask", "measure", "y", "result"])
    expect outcome.stdout.count("Result: the chain is broken between TP2 and the input") == 2
    expect outcome.stderr == stuck_at_one + output_stuck + no_reading
  })
}

test "a stretch comes with a warning about the lead, unless a point is live" with scenarios {
  probing([dead, dead, dead, dead, last_devices(1)], () => {
    all_dead = "Result: the chain is broken between TP4 and the input, at U6.\n{lead_warning}"
    bisected = ["bisect", "y", "y", "y", "result"]
    printed = ["TP2", "TP3", "TP4"].map(point => "{lead_on(point)}{point} is dead.\n").join("")
      + all_dead.repeat(2)
    expect after_scan(bisected).stdout == printed
    expect after_scan(bisected + ["probe TP4", "y", "undo"]).stdout == printed + """
      Is the return lead on TP4? [yes/no/skip/stop]
      TP4 is live.
      Result: the chain is broken between TP3 and TP4, at U4, U5.
      Withdrawn: TP4 is live.
      Result: the chain is broken between TP3 and the input, at U4, U5, U6.
        No point has been live, so check the return lead first.

      """
  })
}

test "no stretch is named while a live point is above a dead one" with scenarios {
  probing([dead, dead, last_devices(5), last_devices(1)], () => {
    typed = ["probe TP4", "y", "probe TP1", "y", "result", "bisect", "probe TP4", "y", "answers"]
    expect after_scan(typed) == CommandResult {
      exit_code: 1,
      stdout: """
        Is the return lead on TP4? [yes/no/skip/stop]
        TP4 is dead.
        Result: the chain is broken between TP4 and the input, at U6.
          No point has been live, so check the return lead first.
        Is the return lead on TP1? [yes/no/skip/stop]
        TP1 is live.
        Is the return lead on TP4? [yes/no/skip/stop]
        TP4 is live.
        Result: the chain is broken between the output and TP1, at U1.
        TP1 is live.
        TP4 is live.

        """,
      stderr: stuck_at_one
        + "Error: no break fits your answers, since a live point is above a dead one; see answers, and then undo or probe one.\n".repeat(
          3
        ),
    }
  })
}

test "a stretch may have no sites, or a spare" with scenarios {
  (views, stretch, warning) = each<(List<View>, Str, Str)>(
    ([last_devices(1)], "the output and A", ""),
    ([last_devices(1), dead], "A and B, at U1, X2", ""),
    ([dead, :bits([])], "B and C", ""),
    ([dead], "C and the input", lead_warning),
  )
  on_bench(Bench { views: [dead] + views }, () => {
    write_file("board", "A point\nU1 0x0362D093\nX2 spare\nB point\nC point")
    expect after_scan(["bisect", "y", "y"]).stdout
      .ends_with("\nResult: the chain is broken between {stretch}.\n{warning}")
  })
}

test "an output that stays at zero is only probed if the bill fits in --max-bits" with scenarios {
  probing([:stuck(false)], () => {
    fitting = run_command("board tty --max-bits 68", input: "scan\nprobe TP1\ny\n")
    expect fitting.stdout.contains("Type bisect to probe for it.\n{lead_on("TP1")}TP1 is dead.\n")

    too_long = run_command("board tty --max-bits 67", input: "scan\nprobe TP1\nbisect\n")
    expect too_long.stdout.lines().size == 1
    expect too_long.stderr == fitting.stderr + no_reading.repeat(2)
  })
}

test "there's no break to probe for before a scan, or after another kind of failure"
    with scenarios {
  on_bench(Bench { chain: bench.bits_of([cpu]), ignores_capture: true }, () => {
    write_file("board", board_with_points)
    outcome = converse(["probe TP1", "bisect", "scan", "probe TP1", "bisect"])
    expect outcome.stdout == "" and outcome.stderr.count(no_reading) == 4
    expect outcome.stderr.contains("the two readings differ")
  })

  probing([dead, :trouble(:reports_error)], () => {
    outcome = converse([each("measure", "scan\nscan"), "probe TP1", "bisect"])
    expect not outcome.stdout.contains("lead") and outcome.stderr.count(no_reading) == 2
  })
}

test "on a broken chain, any other failure of a probe is an error" with scenarios {
  view = each<View>(
    :stuck(false),  // The bill doesn't fit.
    :bits([true]),
    :bits(List.filled(70, false)),
    :trouble(:reports_error),
  )
  probing([dead, last_devices(1), view], () => {
    typed = "scan\nprobe TP4\ny\n{each("probe TP4", "bisect")}\ny\nanswers\n"
    outcome = run_command("board tty --max-bits 67", input: typed)
    expect outcome.stderr.lines().size == 2 and outcome.stdout.count("Result") == 1
    expect outcome.stdout.ends_with("\nTP4 is live.\n") and outcome.stdout.count(" is live") == 2
    expect not outcome.stdout.contains("dead")
  })
}

test "probes of a broken chain can be skipped and withdrawn" with scenarios {
  probing([dead], () => {
    typed = ["bisect", "stop", "bisect", "no", "y", "y", "undo", "undo", "undo", "answers"]
    expect after_scan(typed) == CommandResult {
      exit_code: 1,
      stdout: lead_on("TP2").repeat(2) + """
        Is the return lead on TP3? [yes/no/skip/stop]
        TP3 is dead.
        Is the return lead on TP4? [yes/no/skip/stop]
        TP4 is dead.
        Result: the chain is broken between TP4 and the input, at U6.
          No point has been live, so check the return lead first.
        Withdrawn: TP4 is dead.
        Result: the chain is broken between TP3 and the input, at U4, U5, U6.
          No point has been live, so check the return lead first.
        Withdrawn: TP3 is dead.
        You've given no answers about this reading.

        """,
      stderr: stuck_at_one + output_stuck + no_answer,
    }
  })
}

test "a chain stays broken until a measure succeeds, and a scan starts over" with scenarios {
  (command, reply, view, printed, exit_code) = each<(Str, Str, View, Str, u8)>(
    ("measure", "n", whole_chain(4), "TP4 is dead.\n", 1),
    ("measure", "y", dead, "TP4 is dead.\n", 1),
    (
      "measure",
      "y",
      whole_chain(4),
      "The chain is 68 bits long.\nThe chain has changed, so the probes no longer apply.\n",
      0,
    ),
    (
      "scan",
      "y",
      dead,
      "Starting over, without the answers about the last reading.\nType bisect to probe for it.\nYou've given no answers about this reading.\n",
      1,
    ),
  )
  probing([dead, dead, view], () => {
    outcome = after_scan(["probe TP4", "y", command, reply, "answers"])
    expect outcome.stdout.ends_with(lead_on("the output") + printed)
    expect outcome.exit_code == exit_code
  })
}

test "without points, a stuck output leaves nothing to work on" with scenarios {
  on_bench(Bench { views: [dead] }, () => {
    expect converse(["scan", each("answers", "undo", "result", "bisect")])
      == CommandResult { exit_code: 1, stderr: stuck_at_one + no_reading }
  })
}

const no_reply = "Error: the adapter didn't reply; check its cable and --baud.\n"
const garbled = "Error: the adapter's reply was garbled.\n"
const garbage = Fate.replied("O?K")
const gone_quiet: List<Fate> = [:dropped, :dropped, :dropped, :never_sent]

fn answered(count: Size) -> List<Fate> { List.filled(count, Fate.answered) }

test "a scan tries again after a dropped request" with scenarios {
  probing_with_fates([[:dropped]], [whole_chain(4)], () => {
    expect converse(["scan"]) == CommandResult {
      stdout: notice + """
        The chain is 68 bits long.
        One split fits the reading, with 6 devices:
          device 1: 0x4BA00477
          device 2: bypass
          device 3: bypass
          device 4: bypass
          device 5: bypass
          device 6: 0x0362D093
        1 arrangement remains:
          1. the chain matches the bill
        Result: the chain matches the bill.

        """,
    }
  })
}

test "each measure gets past a garbled reply and a dropped request" with scenarios {
  fates = [garbage] + answered(8) + [:dropped]
  probing_with_fates([fates, fates], [whole_chain(4)], () => {
    expect converse(["measure", "measure"], max_bits: 4096)
      == CommandResult { stdout: "{notice}{notice}The chain is 68 bits long.\n".repeat(2) }
  })
}

test "a third miss gives its own error, with no third notice" with scenarios {
  (fates, error) = each<(List<Fate>, Str)>(
    (gone_quiet, no_reply),
    ([:dropped, :dropped, garbage, :never_sent], garbled),
    ([garbage, garbage, :dropped, :never_sent], no_reply),
    // These are in the first, second and third pass of their tries.
    ([Fate.dropped] + answered(3) + [:dropped] + answered(6) + [garbage, :never_sent], garbled),
  )
  probing_with_fates([fates], [whole_chain(4)], () => {
    expect converse([each("scan", "measure"), "result"])
      == CommandResult { exit_code: 1, stdout: notice.repeat(2), stderr: error + no_reading }
  })
}

test "the adapter's own error isn't retried" with scenarios {
  misses = each(0..=2)
  fates = List.filled(misses, Fate.dropped) + [:replied("ERR no power"), :never_sent]
  probing_with_fates([fates], [whole_chain(4)], () => {
    expect converse([each("scan", "measure")]) == CommandResult {
      exit_code: 1,
      stdout: notice.repeat(misses),
      stderr: "Error: the adapter reported an error: no power.\n",
    }
  })
}

test "each probe in bisect gets two retries, and is asked about once" with scenarios {
  twice: List<Fate> = [:dropped, :dropped]
  probing_with_fates([[], twice, twice], [whole_chain(3), last_devices(3)], () => {
    expect converse(["scan"]).stdout.contains("\n8 arrangements remain:\n")
    expect after_scan(["bisect", "yes", "yes"]) == CommandResult {
      stdout: "{lead_on("TP3")}{notice}{notice}TP3 sees 3 devices.\n4 arrangements remain.\n"
        + "{lead_on("TP2")}{notice}{notice}TP2 sees 3 devices.\n2 arrangements remain.\n"
        + "Result: ambiguous.\n  In doubt: U3.\n",
    }
  })
}

test "a stuck output isn't retried, and a quiet adapter isn't taken for a dead point"
    with scenarios {
  first_pass_only = [Fate.dropped] + answered(3) + [:never_sent]
  probing_with_fates([first_pass_only, gone_quiet], [dead], () => {
    expect converse(["scan", "probe TP2", "yes", "answers"]) == CommandResult {
      exit_code: 1,
      stdout: "{notice}Type bisect to probe for it.\n{lead_on("TP2")}{notice}{notice}"
        + "You've given no answers about this reading.\n",
      stderr: stuck_at_one + no_reply,
    }
  })
}

test "a retry doesn't repeat the question about the lead, or the note on starting over"
    with scenarios {
  probing_with_fates([[], [], [garbage]], [whole_chain(3), last_devices(3), whole_chain(3)], () => {
    probed = after_scan(["probe TP3", "y"]).stdout
    expect after_scan(["probe TP3", "y", "scan", "y"]) == CommandResult {
      stdout: "{probed}{lead_on("the output")}"
        + "Starting over, without the answers about the last reading.\n"
        + "{notice}{converse(["scan"]).stdout}",
    }
  })
}

fn screen(console: HostProcess) -> Text {
  var pane = tui.Pane.new(80, 60, 0)
  _ = pane.push(console.terminal_output().bytes)
  pane.frame(0).text().trim_end()
}

// Types the keys, and waits for the screen to end with the text.
fn press(console: HostProcess, keys: Str, expected: Str) {
  console.type_text(keys)
  _ = becomes_true(1s, () => screen(console).ends_with(expected))
  expect screen(console).last_bytes(expected.size) == expected
}

fn scanned_at_terminal() -> HostProcess {
  console = start_command("board tty --max-bits 200", has_terminal: true)
  press(console, "", "chain>")
  press(console, "scan\r", "Type ask to narrow it down.\nchain>")
  console
}

test "at a terminal, Ctrl-C stops the questions, and the history has only commands" with scenarios {
  on_bench(chain_of(one_bypass_short), () => {
    console = scanned_at_terminal()
    press(console, "ask\r", "Is socket U2 empty? [yes/no/skip/stop]")
    press(console, "n\r", "Is a device fitted at U3, with jumper JP1 fitted? [yes/no/skip/stop]")
    press(console, "\u{3}", "In doubt: U2, U3, U4.\nchain>")
    press(console, "\u{1b}[A", "chain> ask")
    press(console, "\r", "Is a device fitted at U3, with jumper JP1 fitted? [yes/no/skip/stop]")
    press(console, "no\r", "Result: U3 is missing.\nchain>")
    press(console, "quit\u{3}", "chain>")
    console.type_text("\u{4}")
    expect console.wait_for_exit(1s) == 0
  })
}

test "at a terminal, show offers a menu of the arrangements" with scenarios {
  on_bench(chain_of(one_bypass_short), () => {
    console = scanned_at_terminal()
    press(console, "show\r", "6. U2 is fitted but silent")
    press(console, each("\u{1b}", "\u{3}"), "chain>")
    expect not screen(console).contains("Site  Bill")

    press(console, "show\r", "6. U2 is fitted but silent")
    press(console, "\u{1b}[B\u{1b}[B\r", "X6    spare       -\nchain>")
    expect screen(console).contains("U3    bypass      -  ")
    console.type_text("quit\r")
    expect console.wait_for_exit(1s) == 0
  })
}

test "at a terminal, the advice to bisect comes after the error" with scenarios {
  probing([dead], () => {
    console = start_command("board tty --max-bits 200", has_terminal: true)
    press(console, "", "chain>")
    press(console, "scan\r", "open.\nType bisect to probe for it.\nchain>")
    press(console, "bisect\r", "Is the return lead on TP2? [yes/no/skip/stop]")
    press(console, "y\r", "Is the return lead on TP3? [yes/no/skip/stop]")
    press(console, "\u{3}", "between TP2 and the input, at U3, U4, U5, U6.\n{lead_warning}chain>")
    console.type_text("quit\r")
    expect console.wait_for_exit(1s) == 1
  })
}

test "a menu says so if it leaves arrangements out" with scenarios {
  (devices, title) = each(
    (20, "Arrangement   20/20"),
    (21, "Arrangement (the first 20 of 21; show N gives any)   20/20"),
  )
  on_bench(chain_of(List.filled(devices, Code.bypass)), () => {
    write_file("board", List.filled_by(devices - 1, at => "D{at + 1} bypass\n").join(""))
    console = scanned_at_terminal()
    press(console, "show\r", "10. device {devices - 9} (bypass) is extra")
    expect screen(console).lines().has(title)
    press(console, "\u{3}", "chain>")
    console.type_text("quit\r")
    expect console.wait_for_exit(1s) == 0
  })
}

// What's really at the site U2. The chip and the jumper JP2 may each be there without the other.
data Look { has_chip: Bool, is_jumper_fitted: Bool }

// Answers just what the words ask, with no thought of what the console will make of it.
fn Look.reply_to(self, question: Str) -> Str {
  clauses = question.trim_prefix("Is ").trim_suffix("? [yes/no/skip/stop]").split_text(", with ")
  is_true = clauses.all(clause => match clause {
    "a device fitted at U2" => @has_chip
    "socket U2 empty" => not @has_chip
    "jumper JP2 fitted" => @is_jumper_fitted
    "jumper JP2 open" => not @is_jumper_fitted
    else => panic("a look at the site can't answer that")
  })

  if is_true { "yes" } else { "no" }
}

test "with a true answer, a site is called silent just if it has a chip that's switched in"
    with scenarios {
  look = Look { has_chip: each(false, true), is_jumper_fitted: each(false, true) }
  (mount, is_switched_in) = each(
    ("", true),
    ("socket", true),
    ("jumper JP2", look.is_jumper_fitted),
    ("bridge JP2", not look.is_jumper_fitted),
  )
  (codes, if_silent, otherwise) = each(
    ("bypass", "U2 is fitted but silent", "U2 is missing"),
    ("spare", "spare U2 holds a silent device", "the chain matches the bill"),
  )
  on_bench(chain_of([cpu]), () => {
    write_file("board", "U1 0x4BA00477\nU2 {codes} {mount}")
    question = after_scan(["check U2"]).stdout.trim_end()
    found = if look.has_chip and is_switched_in { if_silent } else { otherwise }
    expect after_scan(["check U2", look.reply_to(question)]).stdout.ends_with("Result: {found}.\n")
  })
}
