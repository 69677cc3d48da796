// `scan` and `measure`, and what they do to an earlier reading.
import server/scenarios { CommandResult }
import ../bench { Fate, Turn, gone_quiet }
import ../fake_chain { Glitch, Mishap }
import ../main { on_bench }
import ../reading { bits_of }
import ./console {
  after_scan, board, board_with_points, brownout, chain_of, converse, cpu, fpga, no_reading, notice,
  one_bypass_short, whole_chain,
}

test "scan prints the length and the split" with scenarios {
  on_bench(board, [chain_of([cpu, :bypass, :bypass, :bypass, fpga])], () => {
    expect converse(["measure"]) == CommandResult { stdout: "The chain is 67 bits long.\n" }
    expect converse([" SCAN "]).stdout == """
      The chain is 67 bits long.
      One split fits the reading, with 5 devices:
        device 1: 0x4BA00477
        device 2: bypass
        device 3: bypass
        device 4: bypass
        device 5: 0x0362D093
      1 arrangement remains:
        1. the chain matches the bill
      Result: the chain matches the bill.

      """
  })
}

test "a reading with no split is reported" with scenarios {
  on_bench(board, [Turn { view: :bits([false, true, false]) }], () => {
    expect converse(["scan"]) == CommandResult {
      exit_code: 1,
      stdout: "The chain is 3 bits long.\nThe reading is 010\n",
      stderr: "Error: no split fits, since a one bit starts an identity with fewer than 32 bits remaining.\n",
    }
  })
}

test "the console carries on after the adapter fails" with scenarios {
  on_bench(board, [Turn { fates: [:replied("ERR no power")] }], () => {
    stderr = "Error: the adapter reported an error: no power.\n"
    expect converse([each("scan", "measure")]) == CommandResult { exit_code: 1, stderr }
    expect converse(["scan", "measure"])
      == CommandResult { stdout: "The chain is 0 bits long.\n", stderr }
  })
}

test "there's no diagnosis before a scan, or after one that failed" with scenarios {
  noisy = Turn { mishap: Mishap { glitch: :flips_output, after_shifts: 304 } }
  on_bench(board, [Turn {}, noisy], () => {
    expect converse([each("list", "show 1", "result")]) == CommandResult { stderr: no_reading }
    outcome = after_scan(["scan", "result"])
    expect outcome.stdout == "" and outcome.exit_code == 1 and outcome.stderr.ends_with(no_reading)
  })
}

// Expects the second of two scans to fail in this turn, and to leave nothing of the first.
fn expect_no_diagnosis(second: Turn, notices: Size) {
  on_bench(board, [chain_of(one_bypass_short), second], () => {
    outcome = after_scan(["scan", "list", "result"])
    expect outcome.stdout == notice.repeat(notices) and outcome.exit_code == 1
    (error, rest) = outcome.stderr.cut('\n')
    expect error.starts_with("Error: the ") and (rest else "") == no_reading.repeat(2)
  })
}

test "a scan that goes wrong prints an error and no diagnosis" with scenarios {
  // A scan of this chain is 628 shifts, and these are in each of its passes.
  mishap = Mishap { glitch: each(Glitch.all), after_shifts: each(266, 432, 530) }
  expect_no_diagnosis(Turn { ..chain_of(one_bypass_short), mishap }, 0)
}

test "an adapter that fails in any of a scan's seven requests leaves no diagnosis" with scenarios {
  (failure, notices) = each((brownout.fates, 0), (gone_quiet, 2))
  fates = List.filled(each(0..7), Fate.answered) + failure
  expect_no_diagnosis(Turn { ..chain_of(one_bypass_short), fates }, notices)
}

test "a chain that ignores a capture isn't blamed on --max-bits" with scenarios {
  on_bench(board, [Turn { view: :ignores_captures(bits_of([cpu])) }], () => {
    expect converse(["scan"]) == CommandResult {
      exit_code: 1,
      stderr: "Error: the two readings differ; the chain may be noisy, or a device may not load its code at a capture.\n",
    }
  })
}

test "a new scan doesn't use the answers about the last one" with scenarios {
  on_bench(board, [chain_of(one_bypass_short)], () => {
    printed = after_scan(["ask", "y", "scan"]).stdout
    expect printed.contains("Starting over") and printed.contains("6 arrangements remain:")
  })
}

test "a measure that finds another length ends the diagnosis" with scenarios {
  repaired = chain_of([cpu, :bypass, :bypass, :bypass, fpga])
  on_bench(board, [chain_of(one_bypass_short), repaired], () => {
    outcome = after_scan(["check U2", "y", "measure", each("result", "list", "answers")])
    expect outcome.stderr == no_reading
    expect outcome.stdout.ends_with(
      "The chain is 67 bits long.\nThe chain has changed, so the last reading and its answers no longer apply.\n"
    )
  })
}

test "a measure that finds the same length, or fails, keeps the answers" with scenarios {
  short = chain_of(one_bypass_short)
  on_bench(board, [short, each(short, brownout)], () => {
    expect after_scan(["ask", "y", "measure", "answers"]).stdout
      .ends_with("Is socket U2 empty? yes\n")
  })
}

test "a scan that can't open the line still drops the reading and the answers" with scenarios {
  on_bench(board_with_points, [whole_chain(3), Turn { is_unplugged: true }], () => {
    expect after_scan(["check U2", "no", "scan", "answers"]) == CommandResult {
      exit_code: 1,
      stdout: """
        Is a device fitted at U2? [yes/no/skip/stop]
        1 arrangement remains.
        Result: U2 is missing.
        Starting over, without the answers about the last reading.

        """,
      stderr: "Error: can't open the adapter's serial line: no such file or folder.\n" + no_reading,
    }
  })
}

test "only a scan notices a device that's swapped for one of the same length" with scenarios {
  swapped = chain_of([:identity(0x0641_3041), :bypass, :bypass, :bypass, :bypass, fpga])
  on_bench(board_with_points, [whole_chain(4), swapped], () => {
    expect after_scan(["measure", "result"]) == CommandResult {
      stdout: "The chain is 68 bits long.\nResult: the chain matches the bill.\n",
    }

    expect after_scan(["measure", "scan"]).stdout
      .ends_with("\nResult: U1 is replaced by a wrong device.\n")
  })
}

test "a chain with no devices is diagnosed like any other" with scenarios {
  on_bench("U1 bypass socket", [chain_of([])], () => {
    expect converse(["scan"]) == CommandResult {
      stdout: """
        The chain is 0 bits long.
        One split fits the reading, with 0 devices:
        2 arrangements remain:
          1. U1 is missing
          2. U1 is fitted but silent
        Result: ambiguous.
          In doubt: U1.
        Type ask to narrow it down.

        """,
    }
  })
}
