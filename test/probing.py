#!/usr/bin/env python3
"""Probes boards of about 4,096 sites, moving the lead as the console asks."""
import os
import pathlib
import re
import subprocess
import time

from fake_adapter import FakeAdapter

SITES = range(1, 4097)
pathlib.Path("board").write_text("".join(f"U{n} bypass\nTP{n} point\n" for n in SITES))


def bisect(faults):
    """`faults` has what some sites give in place of a bypass. Returns the printed lines."""
    parts = [part for n in SITES for part in [*faults.get(n, ["bypass"]), f"TP{n}"]]
    lead = ""
    adapter = FakeAdapter(parts, lambda: lead)
    console = subprocess.Popen(
        [os.environ["PROGRAM"], "board", adapter.path, "--max-bits", "4200"],
        stdin=subprocess.PIPE, stdout=subprocess.PIPE, stderr=subprocess.STDOUT, text=True,
    )

    def type_line(line):
        print(line, file=console.stdin, flush=True)

    type_line("scan\nbisect")
    lines, probes, started = [], 0, time.monotonic()
    for line in console.stdout:
        lines.append(line.rstrip("\n"))
        if asked := re.match(r"Is the return lead on (TP\d+)\?", line):
            lead = asked[1]
            probes += 1
            type_line("yes")
        elif line.startswith("Result:") and probes > 0:
            console.stdin.close()

    console.wait()
    seconds_each = (time.monotonic() - started) / (probes + 1)
    print(f"{probes} probes, {seconds_each:.2f} s each")
    assert 0 < probes <= 13 * len(faults) and seconds_each < 3, (probes, seconds_each)
    return lines


lines = bisect({1234: []})
ending = ["2 arrangements remain.", "Result: ambiguous.", "  In doubt: U1234."]
assert lines[-3:] == ending, lines[-3:]

lines = bisect({7: [], 2048: [], 4000: []})
assert lines[-1] == "  In doubt: U7, U2048, U4000.", lines[-1]

# Either device of a pair may be the extra one.
lines = bisect({100: ["bypass"] * 2, 3000: ["bypass"] * 2})
assert lines[-1] == "  In doubt: device 100, device 101, device 3001, device 3002.", lines[-1]

lines = bisect({500: ["open"], 3333: ["open"]})
assert "stuck at one" in lines[1] and lines[2] == "Type bisect to probe for it.", lines[:3]
assert lines[-1] == "Result: the chain is broken between TP3332 and TP3333, at U3333.", lines[-1]


class MovingLead(FakeAdapter):
    """The lead is on the output for the first scan's three captures, and then on TP0."""

    captures = 0

    def capture(self):
        self.captures += 1
        self.lead = lambda: "TP0" if self.captures > 3 else ""
        super().capture()


def processor_seconds():
    """What the consoles that have ended used. A busy machine doesn't add to it."""
    return os.times().children_user + os.times().children_system


# An answer that contradicts a probe is refused in a moment, whichever of them comes first.
pathlib.Path("board").write_text("TP0 point\n" + "".join(f"U{n} bypass\n" for n in SITES[:-1]))
probe, check = "probe TP0\nyes\n", "check device 1\nyes\n"
for typed, restored in [
    (probe + check, "1 arrangement remains.\nResult: device 1 (bypass) is extra.\n"),
    (check + probe, "4095 arrangements remain.\nResult: ambiguous.\n"),
]:
    adapter = MovingLead(["bypass", "TP0", *["bypass"] * 4095])
    started = processor_seconds()
    outcome = subprocess.run(
        [os.environ["PROGRAM"], "board", adapter.path],
        input=f"scan\n{typed}undo\n", capture_output=True, text=True, timeout=120,
    )
    seconds = processor_seconds() - started
    errors = outcome.stderr.splitlines()
    assert len(errors) == 1 and errors[0].startswith("Error: no arrangement fits"), errors
    assert restored in outcome.stdout.partition("Withdrawn: ")[2], outcome.stdout[-500:]
    print(f"refused in {seconds:.2f} s")
    assert seconds < 1, seconds
