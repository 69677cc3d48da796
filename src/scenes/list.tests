// `list`, `show` and `result`.
import server/scenarios { CommandResult, write_file }
import ../main { on_bench }
import ../reading { Code }
import ./console { after_scan, board, chain_of, cpu, fpga, one_bypass_short }

test "no device is named while the arrangements disagree" with scenarios {
  on_bench(board, [chain_of([:identity(0x11), :bypass, :bypass, fpga])], () => {
    expect after_scan(["list 2", "result"]).stdout == """
      8 arrangements remain:
        2. U1 is replaced by a wrong device; U4 is fitted but silent
        3. U1 is replaced by a wrong device; U3 is missing
        4. U1 is replaced by a wrong device; U3 is fitted but silent
        5. U1 is replaced by a wrong device; U2 is missing
        6. U1 is replaced by a wrong device; U2 is fitted but silent
        7. U1 is missing; U2 is replaced by a wrong device
        8. U1 is fitted but silent; U2 is replaced by a wrong device
      Result: ambiguous.
        In doubt: U1, U2, U3, U4.

      """
  })
}

test "what all arrangements agree on is named, even if the result is ambiguous" with scenarios {
  on_bench(board, [chain_of([:bypass, :bypass, fpga])], () => {
    expect after_scan(["check U1", "n"]).stdout == """
      Is a device fitted at U1? [yes/no/skip/stop]
      6 arrangements remain.
      Result: ambiguous.
        All arrangements agree that U1 is missing.
        In doubt: U2, U3, U4.

      """
  })
}

test "a long list comes a page at a time" with scenarios {
  bill_text = List.filled_by(40, at => "D{at + 1} bypass\n").join("")
  on_bench(bill_text, [chain_of(List.filled(39, Code.bypass))], () => {
    expect after_scan(["list"]).stdout
      .ends_with("  20. D31 is fitted but silent\nType list 21 for more.\n")
    expect after_scan(["list 61"]).stdout.ends_with("  80. D1 is fitted but silent\n")
    number = each("0", "81", "-1", "x", "99999999999999999999")
    expect after_scan(["{each("list", "show")} {number}"])
      == CommandResult { stderr: "Error: no arrangement is numbered {number}.\n" }
  })
}

test "a list can be read to its end, however long it is" with scenarios {
  bill_text = List.filled_by(100, at => "D{at + 1} bypass\n").join("")
  on_bench(bill_text, [chain_of(List.filled(50, Code.bypass))], () => {
    expect after_scan(["list 72057594037927931"]).stdout
      .ends_with("\nType list 72057594037927951 for more.\n")

    last = "113593555425077806298992700032708703623839744"
    faults = List.filled_by(50, at => "D{at + 1} is fitted but silent").join("; ")
    expect after_scan(["list {last}"])
      == CommandResult { stdout: "{last} arrangements remain:\n  {last}. {faults}\n" }
    expect after_scan(["show {last}"]).stdout.ends_with("D100  bypass  device 50 (bypass)\n")
    expect after_scan(["list 113593555425077806298992700032708703623839745"]) == CommandResult {
      stderr: "Error: no arrangement is numbered 113593555425077806298992700032708703623839745.\n",
    }
  })
}

test "show lays an arrangement out site by site" with scenarios {
  on_bench(board, [chain_of([:identity(0x11), cpu, :bypass, :bypass, fpga])], () => {
    expect after_scan(["result", "show 4"]).stdout == """
      Result: ambiguous.
        In doubt: U1, device 1, U2, U3, U4.
      Site  Bill        Chain                  Fault
      -     -           device 1 (0x00000011)  device 1 (0x00000011) is extra
      U1    0x4BA00477  device 2 (0x4BA00477)
      U2    bypass      device 3 (bypass)
      U3    bypass      -                      U3 is missing
      U4    bypass      device 4 (bypass)
      U5    0x0362D093  device 5 (0x0362D093)
      X6    spare       -

      """
  })
}

test "show gives a silent site no device, and puts an unlisted one after it" with scenarios {
  on_bench(board, [chain_of([:bypass, :bypass, :bypass, fpga])], () => {
    expect after_scan(["ask", "y", "show 1"]).stdout.contains("""
      Site  Bill        Chain                  Fault
      U1    0x4BA00477  -                      U1 is fitted but silent
      U2    bypass      device 1 (bypass)

      """)

    write_file("board", "U1 bypass\nU2 bypass\nU3 bypass\nU4 0x4BA00477")
    expect after_scan(["check U4", "y", "check device 4", "n", "show"]).stdout.ends_with("""
      U3    bypass      device 3 (bypass)
      U4    0x4BA00477  -                      U4 is fitted but silent
      -     -           device 4 (0x0362D093)  device 4 (0x0362D093) is extra

      """)
  })
}

test "show gives each code that a site allows, with eight digits" with scenarios {
  on_bench("U1 0x4BA00477\nU2 0x362d093,bypass", [chain_of([cpu, :bypass])], () => {
    expect after_scan(["show"]).stdout == """
      Site  Bill               Chain                  Fault
      U1    0x4BA00477         device 1 (0x4BA00477)
      U2    0x0362D093,bypass  device 2 (bypass)

      """
  })
}

test "without a terminal, show needs a number if there's a choice" with scenarios {
  on_bench(board, [chain_of(one_bypass_short)], () => {
    expect after_scan(["show"]) == CommandResult {
      stderr: "Error: there's no terminal for a menu; give a number, as in show 1.\n",
    }

    expect after_scan(["ask", "y", "show"]).stdout.contains("Site  Bill")
  })
}
