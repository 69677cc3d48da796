#!/usr/bin/env python3
"""Gives the built console a bill that isn't a plain file."""
import os
import unittest

from console import SMALL_BILL, SMALL_CHAIN, bill_file, run
from fake_adapter import FakeAdapter


class BillSource(unittest.TestCase):
    def test_with_the_operands_swapped_no_bill_is_awaited_on_the_serial_line(self):
        outcome = run(FakeAdapter(SMALL_CHAIN).path, bill_file(), typed="scan\n", timeout=10)
        assert outcome.returncode == 2 and "is a device" in outcome.stderr, outcome

    def test_a_bill_can_come_from_a_pipe(self):
        pipe, writer = os.pipe()
        os.write(writer, SMALL_BILL.encode())
        os.close(writer)
        adapter = FakeAdapter(SMALL_CHAIN)
        outcome = run(f"/dev/fd/{pipe}", adapter.path, typed="scan\n", pass_fds=[pipe])
        assert outcome.stdout.endswith("Result: the chain matches the bill.\n"), outcome


unittest.main()
