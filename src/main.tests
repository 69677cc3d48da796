// These tests run the whole console on a simulated machine, with a fake adapter on its serial line.
import server/scenarios { CommandResult, run_command, write_file }
import ./bench { Bench }
import ./reading { Code }

const cpu = Code.identity(0x4BA0_0477)
const fpga = Code.identity(0x0362_D093)

const board = """
  U1 0x4BA00477
  U2 bypass     socket
  U3 bypass     jumper JP1
  U4 bypass     bridge JP2
  U5 0x0362D093
  X6 spare      socket
  """

fn chain_of(codes: [Code]) -> Bench { Bench { captured: bench.bits_of(codes) } }

fn on_bench(fake: Bench, scene: fn()) {
  scenarios.run(
    () => with Serial = copy fake { run_console() },
    autostart: false,
    files: [("board", board)],
    scene,
  )
}

// Types the lines, and returns what's printed after the greeting.
fn converse(lines: [Str]) -> CommandResult {
  outcome = run_command("board tty --max-bits 200", input: lines.map(line => "{line}\n").join(""))
  (_, some(stdout)) = outcome.stdout.cut('\n') else panic("no greeting")
  CommandResult { ..outcome, stdout }
}

test "scan prints the length and the split" with scenarios {
  on_bench(chain_of([cpu, :bypass, :bypass, :bypass, fpga]), () => {
    expect converse(["measure"]) == CommandResult { stdout: "The chain is 67 bits long.\n" }
    expect converse([" SCAN "]).stdout == """
      The chain is 67 bits long.
      One split fits the reading, with 5 devices:
        device 1: 0x4BA00477
        device 2: bypass
        device 3: bypass
        device 4: bypass
        device 5: 0x0362D093

      """
  })
}

test "a reading with no split is reported" with scenarios {
  on_bench(Bench { captured: [false, true, false] }, () => {
    expect converse(["scan"]) == CommandResult {
      exit_code: 1,
      stdout: "The chain is 3 bits long.\nThe reading is 010\n",
      stderr: "Error: no split fits, since a one bit starts an identity with fewer than 32 bits remaining.\n",
    }
  })
}

test "the console carries on after the adapter fails" with scenarios {
  on_bench(Bench { next_reply: "ERR no power" }, () => {
    stderr = "Error: the adapter reported an error: no power.\n"
    expect converse([each("scan", "measure")]) == CommandResult { exit_code: 1, stderr }
    expect converse(["scan", "measure"])
      == CommandResult { stdout: "The chain is 0 bits long.\n", stderr }
  })
}

test "an unknown command is refused, and quit ends the session" with scenarios {
  on_bench(Bench {}, () => {
    expect converse(["", "frob", "quit", "measure"])
      == CommandResult { stderr: "Error: that isn't a command; type help to list them.\n" }
    expect converse(["help"]).stdout.contains("scan")
  })
}

test "a bad bill or option stops the console from starting" with scenarios {
  on_bench(Bench {}, () => {
    write_file("twice", "U1 bypass\nU1 bypass")
    expect run_command("twice tty") == CommandResult {
      exit_code: 2,
      stderr: "chainfind: can't use the bill: line 2: U1 is listed twice\n",
    }

    expect run_command("absent tty")
      == CommandResult { exit_code: 2, stderr: "chainfind: absent: no such file or folder\n" }
    expect run_command(each("board", "board tty --baud 0", "board tty --max-bits -1")).exit_code
      == 2
  })
}
