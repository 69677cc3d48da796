// The line editor, the history and the menu, which only a terminal has.
import extra/tui
import server/scenarios { HostProcess, becomes_true, start_command }
import ../main { on_bench }
import ../reading { Code }
import ./console { board, board_with_points, chain_of, dead, lead_warning, one_bypass_short }

fn screen(console: HostProcess) -> Text {
  var pane = tui.Pane.new(80, 60, 0)
  _ = pane.push(console.terminal_output().bytes)
  pane.frame(0).text().trim_end()
}

// Types the keys, and waits for the screen to end with the text.
fn press(console: HostProcess, keys: Str, expected: Str) {
  console.type_text(keys)
  _ = becomes_true(1s, () => screen(console).ends_with(expected))
  expect screen(console).last_bytes(expected.size) == expected
}

fn scanned_at_terminal() -> HostProcess {
  console = start_command("board tty --max-bits 200", has_terminal: true)
  press(console, "", "chain>")
  press(console, "scan\r", "Type ask to narrow it down.\nchain>")
  console
}

test "at a terminal, Ctrl-C stops the questions, and the history has only commands" with scenarios {
  on_bench(board, [chain_of(one_bypass_short)], () => {
    console = scanned_at_terminal()
    press(console, "ask\r", "Is socket U2 empty? [yes/no/skip/stop]")
    press(console, "n\r", "Is a device fitted at U3, with jumper JP1 fitted? [yes/no/skip/stop]")
    press(console, "\u{3}", "In doubt: U2, U3, U4.\nchain>")
    press(console, "\u{1b}[A", "chain> ask")
    press(console, "\r", "Is a device fitted at U3, with jumper JP1 fitted? [yes/no/skip/stop]")
    press(console, "no\r", "Result: U3 is missing.\nchain>")
    press(console, "quit\u{3}", "chain>")
    console.type_text("\u{4}")
    expect console.wait_for_exit(1s) == 0
  })
}

test "at a terminal, show offers a menu of the arrangements" with scenarios {
  on_bench(board, [chain_of(one_bypass_short)], () => {
    console = scanned_at_terminal()
    press(console, "show\r", "6. U2 is fitted but silent")
    press(console, each("\u{1b}", "\u{3}"), "chain>")
    expect not screen(console).contains("Site  Bill")

    press(console, "show\r", "6. U2 is fitted but silent")
    press(console, "\u{1b}[B\u{1b}[B\r", "X6    spare       -\nchain>")
    expect screen(console).contains("U3    bypass      -  ")
    console.type_text("quit\r")
    expect console.wait_for_exit(1s) == 0
  })
}

test "at a terminal, the advice to bisect comes after the error" with scenarios {
  on_bench(board_with_points, [dead], () => {
    console = start_command("board tty --max-bits 200", has_terminal: true)
    press(console, "", "chain>")
    press(console, "scan\r", "open.\nType bisect to probe for it.\nchain>")
    press(console, "bisect\r", "Is the return lead on TP2? [yes/no/skip/stop]")
    press(console, "y\r", "Is the return lead on TP3? [yes/no/skip/stop]")
    press(console, "\u{3}", "between TP2 and the input, at U3, U4, U5, U6.\n{lead_warning}chain>")
    console.type_text("quit\r")
    expect console.wait_for_exit(1s) == 1
  })
}

test "a menu says so if it leaves arrangements out" with scenarios {
  (devices, title) = each(
    (20, "Arrangement   20/20"),
    (21, "Arrangement (the first 20 of 21; show N gives any)   20/20"),
  )
  bill_text = List.filled_by(devices - 1, at => "D{at + 1} bypass\n").join("")
  on_bench(bill_text, [chain_of(List.filled(devices, Code.bypass))], () => {
    console = scanned_at_terminal()
    press(console, "show\r", "10. device {devices - 9} (bypass) is extra")
    expect screen(console).lines().has(title)
    press(console, "\u{3}", "chain>")
    console.type_text("quit\r")
    expect console.wait_for_exit(1s) == 0
  })
}
