#!/usr/bin/env python3
"""Runs the built console on the longest chains and bills. By default, that's 4,096 bits."""
import math
import os
import pathlib
import subprocess

from fake_adapter import FakeAdapter


def run(bill, chain, commands, *options):
    pathlib.Path("board").write_text("".join(f"U{n} {code}\n" for n, code in enumerate(bill, 1)))
    command = [os.environ["PROGRAM"], "board", FakeAdapter(chain).path, *options]
    return subprocess.run(command, input=commands, capture_output=True, text=True, timeout=60)


identities = [hex(2 * n + 1) for n in range(129)]
outcome = run(identities, identities[:50] + identities[51:], "scan\nask\nno\n")
assert "The chain is 4,096 bits long." in outcome.stdout, outcome
assert outcome.stdout.endswith("Result: U51 is missing.\n"), outcome

outcome = run(identities, identities[:128] + ["bypass"], "scan\n")
assert outcome.returncode == 1 and "longer than --max-bits" in outcome.stderr, outcome

# The longest chain that it can be asked to look for.
outcome = run(identities, ["0x1"] * 31_250, "measure\n", "--max-bits", "1000000")
assert outcome.stdout.endswith("The chain is 1,000,000 bits long.\n"), outcome

# An identity beyond the flush looks just like the pattern.
pattern = "0xB5C396E1"
for chain in [["bypass"] * 4096 + [pattern], [pattern] + ["bypass"] * 4064 + [pattern]]:
    for command in ["measure\n", "scan\n"]:
        outcome = run(identities, chain, command)
        assert outcome.returncode == 1 and "longer than --max-bits" in outcome.stderr, outcome
        assert "The chain is" not in outcome.stdout, outcome

# With the wrong bill, any 30 of the devices could be the ones in its sites.
outcome = run(identities[:30], ["bypass"] * 4096, "scan\nshow 1000000\n")
assert f"\n{math.comb(4096, 30)} arrangements remain:\n" in outcome.stdout, outcome.stderr
assert "Result: ambiguous." in outcome.stdout and outcome.stderr == "", outcome.stderr

outcome = run(["bypass"] * 200, ["bypass"] * 100, "scan\nask\n" + "no\n" * 100)
missing = "; ".join(f"U{n} is missing" for n in range(1, 101))
assert outcome.stdout.endswith(f"Result: {missing}.\n"), outcome.stdout[-500:]

# With few faults, even the longest bill is quick to work through.
outcome = run(["bypass"] * 4096, ["bypass"] * 4095, "scan\nask\n" + "yes\n" * 50 + "no\n")
assert outcome.stdout.endswith("Result: U51 is missing.\n"), outcome.stdout[-500:]

outcome = run(["bypass"] * 4096, ["bypass"] * 4093, "scan\nask\n" + "yes\n" * 20 + "no\n" * 2)
assert f"\n{math.comb(4096, 3) * 2**3} arrangements remain:\n" in outcome.stdout, outcome.stderr
doubts = ", ".join(f"U{n}" for n in range(1, 4097) if n not in (21, 22))
agreed = "All arrangements agree that U21 is missing; U22 is missing."
assert outcome.stdout.endswith(f"{agreed}\n  In doubt: {doubts}.\n"), outcome.stdout[-500:]

# With many, the result doesn't take a search for each of them.
outcome = run(identities[:128], ["bypass"] * 4096, "scan\n" + "result\n" * 20)
assert outcome.stdout.count("Result: ambiguous.") == 21, outcome.stderr
