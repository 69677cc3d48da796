// How the console starts and ends. The tests of its commands are in scenes/.
import server/scenarios { CommandResult, run_command, write_file }
import ./bench { Bench, Turn }
import ./scenes/console { board, converse }

// Runs the whole console on a simulated machine, with a fake adapter on its serial line. The
// bill is in the file `board`.
pub fn on_bench(bill_text: Str, turns: [Turn], scene: fn()) {
  scenarios.run(
    () => with Serial = Bench { turns } { run_console() },
    autostart: false,
    files: [("board", bill_text)],
    scene,
  )
}

test "an error can't restyle the terminal" with scenarios {
  on_bench(board, [Turn { fates: [:replied("ERR \u{1b}[8mno power")] }], () => {
    expect converse(["scan", "check \u{1b}[8m"]).stderr == """
      Error: the adapter reported an error: \u{FFFD}[8mno power.
      Error: the bill has no site named \u{FFFD}[8m.

      """
  })
}

test "an unknown command is refused, and quit ends the session" with scenarios {
  on_bench(board, [], () => {
    expect converse(["", "frob", "quit", "measure"])
      == CommandResult { stderr: "Error: that isn't a command; type help to list them.\n" }
    expect converse(["help"]).stdout.contains(each("scan", "probe POINT", "bisect"))
  })
}

test "a bad bill or option stops the console from starting" with scenarios {
  on_bench(board, [], () => {
    write_file("twice", "U1 bypass\nU1 bypass")
    expect run_command("twice tty") == CommandResult {
      exit_code: 2,
      stderr: "chainfind: can't use the bill: line 2: U1 is listed twice\n",
    }

    expect run_command("absent tty")
      == CommandResult { exit_code: 2, stderr: "chainfind: absent: no such file or folder\n" }
    expect run_command(each("board", "board tty --baud 0", "board tty --max-bits -1")).exit_code
      == 2
  })
}

test "a --max-bits that would fill memory is refused" with scenarios {
  on_bench(board, [], () => {
    outcome = run_command("board tty --max-bits {each(1_000_001, 4_294_967_295)}")
    expect outcome.exit_code == 2 and outcome.stderr.contains("--max-bits")
  })
}
