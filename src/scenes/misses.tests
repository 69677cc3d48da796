// What the commands print when the adapter misses a reply.
import server/scenarios { CommandResult }
import ../bench { Fate, Turn, after, gone_quiet }
import ../main { on_bench }
import ./console {
  after_scan, board, board_with_points, chain_of, converse, dead, last_devices, lead_on, no_reading,
  notice, one_bypass_short, stuck_at_one, whole_chain,
}

const no_reply = "Error: the adapter didn't reply; check its cable and --baud.\n"
const garbled = "Error: the adapter's reply was garbled.\n"
const garbage = Fate.replied("O?K")

test "a scan tries again after a dropped request" with scenarios {
  on_bench(board_with_points, [Turn { ..whole_chain(4), fates: [:dropped] }], () => {
    expect converse(["scan"]) == CommandResult {
      stdout: notice + """
        The chain is 68 bits long.
        One split fits the reading, with 6 devices:
          device 1: 0x4BA00477
          device 2: bypass
          device 3: bypass
          device 4: bypass
          device 5: bypass
          device 6: 0x0362D093
        1 arrangement remains:
          1. the chain matches the bill
        Result: the chain matches the bill.

        """,
    }
  })
}

test "a scan gets past a garbled reply to any of its seven requests" with scenarios {
  short = chain_of(one_bypass_short)
  on_bench(board, [short, Turn { ..short, fates: after(each(0..7), :replied("OK ?")) }], () => {
    typed = ["scan", "list", "result"]
    expect after_scan(typed) == CommandResult { stdout: notice + converse(typed).stdout }
  })
}

test "each measure gets past a garbled reply and a dropped request" with scenarios {
  fates = [garbage] + after(8, :dropped)
  on_bench(board_with_points, List.filled(2, Turn { ..whole_chain(4), fates }), () => {
    expect converse(["measure", "measure"], max_bits: 4096)
      == CommandResult { stdout: "{notice}{notice}The chain is 68 bits long.\n".repeat(2) }
  })
}

test "a miss lets one later reply follow other bytes on its line" with scenarios {
  (numbers, notices) = each<(List<Int>, Size)>(([3], 1), ([3, 15], 1), ([3, 15, 20], 2))
  fates =
    List.filled_by(20, at => if numbers.has(at + 1) { Fate.prefixed("> ") } else { :answered })
  on_bench(board_with_points, [Turn { ..whole_chain(4), fates }], () => {
    expect converse(["measure"], max_bits: 4096)
      == CommandResult { stdout: notice.repeat(notices) + "The chain is 68 bits long.\n" }
  })
}

test "a miss in one command does that for a reply in the next" with scenarios {
  turns = [
    Turn { ..whole_chain(4), fates: [:dropped] },
    Turn { ..whole_chain(4), fates: [:prefixed("> ")] },
  ]
  on_bench(board_with_points, turns, () => {
    expect converse(["measure", "measure"])
      == CommandResult { stdout: notice + "The chain is 68 bits long.\n".repeat(2) }
  })
}

test "a third miss gives its own error, with no third notice" with scenarios {
  (fates, error) = each<(List<Fate>, Str)>(
    (gone_quiet, no_reply),
    ([:dropped, :dropped, garbage, :never_sent], garbled),
    ([garbage, garbage, :dropped, :never_sent], no_reply),
    // These are in the first, second and third pass of their tries.
    (after(0, :dropped) + after(3, :dropped) + after(6, garbage) + [:never_sent], garbled),
  )
  on_bench(board_with_points, [Turn { ..whole_chain(4), fates }], () => {
    expect converse([each("scan", "measure"), "result"])
      == CommandResult { exit_code: 1, stdout: notice.repeat(2), stderr: error + no_reading }
  })
}

test "the adapter's own error isn't retried" with scenarios {
  misses = each(0..=2)
  fates = List.filled(misses, Fate.dropped) + [:replied("ERR no power"), :never_sent]
  on_bench(board_with_points, [Turn { ..whole_chain(4), fates }], () => {
    expect converse([each("scan", "measure")]) == CommandResult {
      exit_code: 1,
      stdout: notice.repeat(misses),
      stderr: "Error: the adapter reported an error: no power.\n",
    }
  })
}

test "each probe in bisect gets two retries, and is asked about once" with scenarios {
  missed_twice = Turn { ..last_devices(3), fates: [:dropped, :dropped] }
  on_bench(board_with_points, [whole_chain(3), missed_twice, missed_twice], () => {
    expect converse(["scan"]).stdout.contains("\n8 arrangements remain:\n")
    expect after_scan(["bisect", "yes", "yes"]) == CommandResult {
      stdout: "{lead_on("TP3")}{notice}{notice}TP3 sees 3 devices.\n4 arrangements remain.\n"
        + "{lead_on("TP2")}{notice}{notice}TP2 sees 3 devices.\n2 arrangements remain.\n"
        + "Result: ambiguous.\n  In doubt: U3.\n",
    }
  })
}

test "a stuck output isn't retried, and a quiet adapter isn't taken for a dead point"
    with scenarios {
  first_pass_only = Turn { ..dead, fates: [Fate.dropped] + after(3, :never_sent) }
  on_bench(board_with_points, [first_pass_only, Turn { ..dead, fates: gone_quiet }], () => {
    expect converse(["scan", "probe TP2", "yes", "answers"]) == CommandResult {
      exit_code: 1,
      stdout: "{notice}Type bisect to probe for it.\n{lead_on("TP2")}{notice}{notice}"
        + "You've given no answers about this reading.\n",
      stderr: stuck_at_one + no_reply,
    }
  })
}

test "a retry doesn't repeat the question about the lead, or the note on starting over"
    with scenarios {
  missed_once = Turn { ..whole_chain(3), fates: [garbage] }
  on_bench(board_with_points, [whole_chain(3), last_devices(3), missed_once], () => {
    probed = after_scan(["probe TP3", "y"]).stdout
    expect after_scan(["probe TP3", "y", "scan", "y"]) == CommandResult {
      stdout: "{probed}{lead_on("the output")}"
        + "Starting over, without the answers about the last reading.\n"
        + "{notice}{converse(["scan"]).stdout}",
    }
  })
}
