#!/usr/bin/env python3
"""Runs the built console on the longest chains and bills. By default, that's 4,096 bits."""
import math
import unittest

from console import bill_file, run
from fake_adapter import FakeAdapter

IDENTITIES = [hex(2 * n + 1) for n in range(129)]
PATTERN = "0xB5C396E1"


def session(listed, chain, typed, *options):
    """`listed` has the code of each site in the bill."""
    bill = bill_file("".join(f"U{n} {code}\n" for n, code in enumerate(listed, 1)))
    return run(bill, FakeAdapter(chain).path, *options, typed=typed)


class LargeChains(unittest.TestCase):
    def test_a_chain_at_the_limit_is_diagnosed(self):
        outcome = session(IDENTITIES, IDENTITIES[:50] + IDENTITIES[51:], "scan\nask\nno\n")
        assert "The chain is 4,096 bits long." in outcome.stdout, outcome
        assert outcome.stdout.endswith("Result: U51 is missing.\n"), outcome

    def test_a_chain_one_bit_over_the_limit_is_refused(self):
        outcome = session(IDENTITIES, IDENTITIES[:128] + ["bypass"], "scan\n")
        assert outcome.returncode == 1 and "longer than --max-bits" in outcome.stderr, outcome

    def test_the_longest_chain_that_can_be_looked_for_is_measured(self):
        outcome = session(IDENTITIES, ["0x1"] * 31_250, "measure\n", "--max-bits", "1000000")
        assert outcome.stdout.endswith("The chain is 1,000,000 bits long.\n"), outcome

    def test_an_identity_beyond_the_flush_does_not_pass_for_the_pattern(self):
        for chain in [["bypass"] * 4096 + [PATTERN], [PATTERN] + ["bypass"] * 4064 + [PATTERN]]:
            for command in ["measure\n", "scan\n"]:
                outcome = session(IDENTITIES, chain, command)
                assert outcome.returncode == 1, outcome
                assert "longer than --max-bits" in outcome.stderr, outcome
                assert "The chain is" not in outcome.stdout, outcome

    def test_with_the_wrong_bill_any_of_the_devices_could_be_in_its_sites(self):
        outcome = session(IDENTITIES[:30], ["bypass"] * 4096, "scan\nshow 1000000\n")
        assert f"\n{math.comb(4096, 30)} arrangements remain:\n" in outcome.stdout, outcome.stderr
        assert "Result: ambiguous." in outcome.stdout and outcome.stderr == "", outcome.stderr

    def test_a_hundred_missing_devices_are_all_named(self):
        outcome = session(["bypass"] * 200, ["bypass"] * 100, "scan\nask\n" + "no\n" * 100)
        missing = "; ".join(f"U{n} is missing" for n in range(1, 101))
        assert outcome.stdout.endswith(f"Result: {missing}.\n"), outcome.stdout[-500:]

    def test_the_longest_bill_with_one_fault_is_quick_to_work_through(self):
        typed = "scan\nask\n" + "yes\n" * 50 + "no\n"
        outcome = session(["bypass"] * 4096, ["bypass"] * 4095, typed)
        assert outcome.stdout.endswith("Result: U51 is missing.\n"), outcome.stdout[-500:]

    def test_the_longest_bill_with_three_faults_is_quick_to_work_through(self):
        typed = "scan\nask\n" + "yes\n" * 20 + "no\n" * 2
        outcome = session(["bypass"] * 4096, ["bypass"] * 4093, typed)
        count = math.comb(4096, 3) * 2**3
        assert f"\n{count} arrangements remain:\n" in outcome.stdout, outcome.stderr
        doubts = ", ".join(f"U{n}" for n in range(1, 4097) if n not in (21, 22))
        agreed = "All arrangements agree that U21 is missing; U22 is missing."
        assert outcome.stdout.endswith(f"{agreed}\n  In doubt: {doubts}.\n"), outcome.stdout[-500:]

    def test_the_result_does_not_take_a_search_for_each_of_many_faults(self):
        outcome = session(IDENTITIES[:128], ["bypass"] * 4096, "scan\n" + "result\n" * 20)
        assert outcome.stdout.count("Result: ambiguous.") == 21, outcome.stderr


unittest.main()
