// `check`, which asks about one site or device.
import server/scenarios
import ../main { on_bench }
import ../reading { Code }
import ./console { after_scan, board, chain_of, cpu, fpga, one_bypass_short }

// What's really at the site U2. The chip and the jumper JP2 may each be there without the other.
data Look { has_chip: Bool, is_jumper_fitted: Bool }

// Answers just what the words ask, with no thought of what the console will make of it.
fn Look.reply_to(self, question: Str) -> Str {
  clauses = question.trim_prefix("Is ").trim_suffix("? [yes/no/skip/stop]").split_text(", with ")
  is_true = clauses.all(clause => match clause {
    "a device fitted at U2" => @has_chip
    "socket U2 empty" => not @has_chip
    "jumper JP2 fitted" => @is_jumper_fitted
    "jumper JP2 open" => not @is_jumper_fitted
    else => panic("a look at the site can't answer that")
  })

  if is_true { "yes" } else { "no" }
}

test "a check has to name a site or a device that exists" with scenarios {
  on_bench(board, [chain_of(one_bypass_short)], () => {
    expect after_scan(["check U9"]).stderr == "Error: the bill has no site named u9.\n"
    number = each("0", "5")
    expect after_scan(["check device {number}"]).stderr
      == "Error: no device is numbered {number}.\n"
  })
}

test "the question about a spare with a bridge covers its chip" with scenarios {
  (reply, found) =
    each(("no", "the chain matches the bill"), ("yes", "spare X2 holds a silent device"))
  on_bench("U1 0x4BA00477\nX2 spare bridge JP2", [chain_of([cpu])], () => {
    expect after_scan(["check X2", reply]).stdout == """
      Is a device fitted at X2, with jumper JP2 open? [yes/no/skip/stop]
      1 arrangement remains.
      Result: {found}.

      """
  })
}

test "a site that's said to have a device may still be the silent one" with scenarios {
  on_bench(board, [chain_of(one_bypass_short)], () => {
    expect after_scan(["check U2", "n", "check U3", "n", "undo"]).stdout == """
      Is socket U2 empty? [yes/no/skip/stop]
      5 arrangements remain.
      Result: ambiguous.
        In doubt: U2, U3, U4.
      Is a device fitted at U3, with jumper JP1 fitted? [yes/no/skip/stop]
      1 arrangement remains.
      Result: U3 is missing.
      Withdrawn: Is a device fitted at U3, with jumper JP1 fitted? no
      5 arrangements remain.
      Result: ambiguous.
        In doubt: U2, U3, U4.

      """
  })
}

test "a device in a spare is extra if the chain has one over, and otherwise silent" with scenarios {
  (over, listed, fault) = each<(List<Code>, Str, Str)>(
    ([], "1 arrangement remains:\n  1. the chain matches the bill\n", "a silent device"),
    (
      [:bypass],
      "2 arrangements remain:\n  1. spare X6 holds an extra device\n  2. device 6 (bypass) is extra\n",
      "an extra device",
    ),
  )
  on_bench(board, [chain_of([cpu, :bypass, :bypass, :bypass, fpga] + over)], () => {
    expect after_scan(["list", "check X6", "n"]).stdout == listed + """
      Is socket X6 empty? [yes/no/skip/stop]
      1 arrangement remains.
      Result: spare X6 holds {fault}.

      """
  })
}

test "a chip that's moved to the next socket is only found by a check" with scenarios {
  on_bench("U1 0x4BA00477 socket\nU2 0x0362D093 socket", [chain_of([fpga])], () => {
    expect after_scan(["ask", "n", "check U2", "y"]).stdout == """
      Is socket U1 empty? [yes/no/skip/stop]
      1 arrangement remains.
      Result: U1 is fitted but silent.
      Is socket U2 empty? [yes/no/skip/stop]
      1 arrangement remains.
      Result: U1 is replaced by a wrong device; U2 is missing.

      """
  })
}

test "a check finds faults that hide each other" with scenarios {
  on_bench(board, [chain_of([cpu, :bypass, :bypass, :bypass, fpga])], () => {
    expect after_scan(["check U2", "y", "check device 2", "n", "list"]).stdout
      .ends_with("1 arrangement remains:\n  1. U2 is missing; device 2 (bypass) is extra\n")
  })
}

test "with a true answer, a site is called silent just if it has a chip that's switched in"
    with scenarios {
  look = Look { has_chip: each(false, true), is_jumper_fitted: each(false, true) }
  (mount, is_switched_in) = each(
    ("", true),
    ("socket", true),
    ("jumper JP2", look.is_jumper_fitted),
    ("bridge JP2", not look.is_jumper_fitted),
  )
  (codes, if_silent, otherwise) = each(
    ("bypass", "U2 is fitted but silent", "U2 is missing"),
    ("spare", "spare U2 holds a silent device", "the chain matches the bill"),
  )
  on_bench("U1 0x4BA00477\nU2 {codes} {mount}", [chain_of([cpu])], () => {
    question = after_scan(["check U2"]).stdout.trim_end()
    found = if look.has_chip and is_switched_in { if_silent } else { otherwise }
    expect after_scan(["check U2", look.reply_to(question)]).stdout.ends_with("Result: {found}.\n")
  })
}
