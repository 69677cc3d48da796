// `scan` and `measure`, and what they do to an earlier reading.
import server/scenarios { CommandResult }
import ../bench { Bench, Mishap }
import ../main { on_bench }
import ../reading { bits_of }
import ./console { after_scan, chain_of, converse, cpu, fpga, no_reading, notice, one_bypass_short }

test "scan prints the length and the split" with scenarios {
  on_bench(chain_of([cpu, :bypass, :bypass, :bypass, fpga]), () => {
    expect converse(["measure"]) == CommandResult { stdout: "The chain is 67 bits long.\n" }
    expect converse([" SCAN "]).stdout == """
      The chain is 67 bits long.
      One split fits the reading, with 5 devices:
        device 1: 0x4BA00477
        device 2: bypass
        device 3: bypass
        device 4: bypass
        device 5: 0x0362D093
      1 arrangement remains:
        1. the chain matches the bill
      Result: the chain matches the bill.

      """
  })
}

test "a reading with no split is reported" with scenarios {
  on_bench(Bench { captured: [false, true, false] }, () => {
    expect converse(["scan"]) == CommandResult {
      exit_code: 1,
      stdout: "The chain is 3 bits long.\nThe reading is 010\n",
      stderr: "Error: no split fits, since a one bit starts an identity with fewer than 32 bits remaining.\n",
    }
  })
}

test "the console carries on after the adapter fails" with scenarios {
  on_bench(Bench { next_reply: "ERR no power" }, () => {
    stderr = "Error: the adapter reported an error: no power.\n"
    expect converse([each("scan", "measure")]) == CommandResult { exit_code: 1, stderr }
    expect converse(["scan", "measure"])
      == CommandResult { stdout: "The chain is 0 bits long.\n", stderr }
  })
}

test "there's no diagnosis before a scan, or after one that failed" with scenarios {
  on_bench(Bench { mishap: :flips_output, mishap_at: 800 }, () => {
    expect converse([each("list", "show 1", "result")]) == CommandResult { stderr: no_reading }
    outcome = after_scan(["scan", "result"])
    expect outcome.stdout == "" and outcome.exit_code == 1 and outcome.stderr.ends_with(no_reading)
  })
}

test "a scan that goes wrong prints an error and no diagnosis" with scenarios {
  // A scan of this chain is 628 shifts, and these are in each pass of the second scan.
  mishap_at = 628 + each(266, 432, 530)
  mishap = each(Mishap.all)
  on_bench(Bench { ..chain_of(one_bypass_short), mishap, mishap_at }, () => {
    outcome = after_scan(["scan", "list", "result"])
    if mishap is :garbles_reply {  // One retry gets past this.
      stdout = notice + converse(["scan", "list", "result"]).stdout
      expect outcome == CommandResult { stdout }
      return
    }

    expect outcome.stdout == notice.repeat(if mishap is :falls_silent { 2 } else { 0 })
    expect outcome.exit_code == 1
    errors = outcome.stderr.lines()
    expect errors.size == 3 and errors[0].starts_with("Error: the ")
    expect errors[1..].all(line => "{line}\n" == no_reading)
  })
}

test "a chain that ignores a capture isn't blamed on --max-bits" with scenarios {
  on_bench(Bench { chain: bits_of([cpu]), ignores_capture: true }, () => {
    expect converse(["scan"]) == CommandResult {
      exit_code: 1,
      stderr: "Error: the two readings differ; the chain may be noisy, or a device may not load its code at a capture.\n",
    }
  })
}

test "a new scan doesn't use the answers about the last one" with scenarios {
  on_bench(chain_of(one_bypass_short), () => {
    printed = after_scan(["ask", "y", "scan"]).stdout
    expect printed.contains("Starting over") and printed.contains("6 arrangements remain:")
  })
}

test "a measure that finds another length ends the diagnosis" with scenarios {
  repaired = bits_of([cpu, :bypass, :bypass, :bypass, fpga])
  on_bench(Bench { ..chain_of(one_bypass_short), next_board: (3, repaired) }, () => {
    outcome = after_scan(["check U2", "y", "measure", each("result", "list", "answers")])
    expect outcome.stderr == no_reading
    expect outcome.stdout.ends_with(
      "The chain is 67 bits long.\nThe chain has changed, so the last reading and its answers no longer apply.\n"
    )
  })
}

test "a measure that finds the same length, or fails, keeps the answers" with scenarios {
  mishap = each<Mishap?>(none, :reports_error)
  on_bench(Bench { ..chain_of(one_bypass_short), mishap, mishap_at: 628 }, () => {
    expect after_scan(["ask", "y", "measure", "answers"]).stdout
      .ends_with("Is socket U2 empty? yes\n")
  })
}
