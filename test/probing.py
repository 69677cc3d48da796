#!/usr/bin/env python3
"""Probes boards of about 4,096 sites, moving the lead as the console asks."""
import os
import re
import subprocess
import time
import unittest

from console import bill_file, run, start
from fake_adapter import FakeAdapter

SITES = range(1, 4097)


def bisect(faults):
    """`faults` has what some sites give in place of a bypass. Returns the printed lines."""
    parts = [part for n in SITES for part in [*faults.get(n, ["bypass"]), f"TP{n}"]]
    lead = ""
    adapter = FakeAdapter(parts, lambda: lead)
    bill = bill_file("".join(f"U{n} bypass\nTP{n} point\n" for n in SITES))
    console = start(bill, adapter.path, "--max-bits", "4200", stderr=subprocess.STDOUT)

    def type_line(line):
        print(line, file=console.stdin, flush=True)

    type_line("scan\nbisect")
    lines, probes, started = [], 0, time.monotonic()
    for line in console.stdout:
        lines.append(line.rstrip("\n"))
        if asked := re.match(r"Is the return lead on (TP\d+)\?", line):
            lead = asked[1]
            probes += 1
            type_line("yes")
        elif line.startswith("Result:") and probes > 0:
            console.stdin.close()

    console.stdout.close()
    console.wait()
    seconds_each = (time.monotonic() - started) / (probes + 1)
    print(f"{probes} probes, {seconds_each:.2f} s each")
    assert 0 < probes <= 13 * len(faults) and seconds_each < 3, (probes, seconds_each)
    return lines


class MovingLead(FakeAdapter):
    """The lead is on the output for the first scan's three captures, and then on TP0."""

    captures = 0

    def capture(self):
        self.captures += 1
        self.lead = lambda: "TP0" if self.captures > 3 else ""
        super().capture()


def processor_seconds():
    """What the consoles that have ended used. A busy machine doesn't add to it."""
    return os.times().children_user + os.times().children_system


def expect_quick_refusal(typed, restored):
    """What's typed is a contradiction, and `restored` is what's printed once it's undone."""
    bill = bill_file("TP0 point\n" + "".join(f"U{n} bypass\n" for n in SITES[:-1]))
    adapter = MovingLead(["bypass", "TP0", *["bypass"] * 4095])
    started = processor_seconds()
    outcome = run(bill, adapter.path, typed=f"scan\n{typed}undo\n", timeout=120)
    seconds = processor_seconds() - started
    errors = outcome.stderr.splitlines()
    assert len(errors) == 1 and errors[0].startswith("Error: no arrangement fits"), errors
    assert restored in outcome.stdout.partition("Withdrawn: ")[2], outcome.stdout[-500:]
    print(f"refused in {seconds:.2f} s")
    assert seconds < 1, seconds


class Probing(unittest.TestCase):
    def test_bisect_finds_the_site_that_gives_nothing(self):
        lines = bisect({1234: []})
        ending = ["2 arrangements remain.", "Result: ambiguous.", "  In doubt: U1234."]
        assert lines[-3:] == ending, lines[-3:]

    def test_bisect_finds_three_such_sites(self):
        lines = bisect({7: [], 2048: [], 4000: []})
        assert lines[-1] == "  In doubt: U7, U2048, U4000.", lines[-1]

    def test_either_device_of_a_pair_may_be_the_extra_one(self):
        last = bisect({100: ["bypass"] * 2, 3000: ["bypass"] * 2})[-1]
        assert last == "  In doubt: device 100, device 101, device 3001, device 3002.", last

    def test_bisect_finds_the_break_nearest_the_input(self):
        _, error, advice, *_, last = bisect({500: ["open"], 3333: ["open"]})
        assert "stuck at one" in error and advice == "Type bisect to probe for it.", (error, advice)
        assert last == "Result: the chain is broken between TP3332 and TP3333, at U3333.", last

    def test_an_answer_that_contradicts_a_probe_is_refused_in_a_moment(self):
        restored = "1 arrangement remains.\nResult: device 1 (bypass) is extra.\n"
        expect_quick_refusal("probe TP0\nyes\ncheck device 1\nyes\n", restored)

    def test_a_probe_that_contradicts_an_answer_is_refused_in_a_moment(self):
        restored = "4095 arrangements remain.\nResult: ambiguous.\n"
        expect_quick_refusal("check device 1\nyes\nprobe TP0\nyes\n", restored)


unittest.main()
