#!/usr/bin/env python3
"""Spoils the adapter's replies on real pseudo-terminals, and waits for real timeouts."""
import time
import unittest

from console import GREETING, NOTICE, SMALL_CHAIN, bill_file, expect_failed_scan, run
from fake_adapter import FakeAdapter


class Stumbling(FakeAdapter):
    """Sends what `spoil` makes of the replies that have these numbers. The third is a shift's."""

    def __init__(self, parts, spoil, numbers=(3,)):
        self.spoil = spoil
        self.numbers = numbers
        self.replies = 0
        super().__init__(parts)

    def send(self, text):
        self.replies += 1
        super().send(self.spoil(text) if self.replies in self.numbers else text)


class Logging(Stumbling):
    def send(self, text):
        FakeAdapter.send(self, f"request {text.split()[0]} received\n")
        super().send(text)


class Silent(FakeAdapter):
    def send(self, text):
        pass


class Babbling(FakeAdapter):
    def send(self, text):
        for _ in range(2000):
            super().send("noise\n" * 10)
            time.sleep(0.005)


def late(text):
    time.sleep(2.5)
    return text


def garbled(text):
    return text.replace("OK", "O?K")


def cut_off(text):
    return text[:20]


def late_and_cut_off(text):
    return cut_off(late(text))


def split_and_cut_off(text):
    return text[:20] + "\n" + text[21:40]


def prompted(text):
    return f"> {text}"


def expect_scan_after_one_retry(adapter):
    clean = run(bill_file(), FakeAdapter(SMALL_CHAIN).path, typed="scan\n")
    scanned = clean.stdout.removeprefix(GREETING)
    outcome = run(bill_file(), adapter.path, typed="scan\n")
    assert outcome.returncode == 0 and outcome.stdout == GREETING + NOTICE + scanned, outcome


class Retries(unittest.TestCase):
    def test_a_spoiled_reply_takes_one_retry(self):
        for spoil in [late, garbled, cut_off]:
            with self.subTest(spoil.__name__):
                expect_scan_after_one_retry(Stumbling(SMALL_CHAIN, spoil))

    def test_a_reply_spoiled_in_two_ways_takes_one_retry_and_spares_the_next_command(self):
        parts = ["0x4BA00477", *["bypass"] * 4, "0x0362D093"]
        for spoil in [late_and_cut_off, split_and_cut_off]:
            for numbers in [(3,), (3, 15)]:
                with self.subTest(spoil.__name__, numbers=numbers):
                    adapter = Stumbling(parts, spoil, numbers)
                    outcome = run(bill_file(), adapter.path, typed="measure\nmeasure\n")
                    printed = NOTICE * len(numbers) + "The chain is 68 bits long.\n" * 2
                    assert outcome.stdout == GREETING + printed, outcome
                    assert outcome.returncode == 0 and outcome.stderr == "", outcome

    def test_the_remains_of_a_third_miss_spare_the_next_command(self):
        adapter = Stumbling(SMALL_CHAIN, late_and_cut_off, (3, 6, 9))
        outcome = run(bill_file(), adapter.path, typed="measure\nmeasure\n")
        assert outcome.stdout == GREETING + NOTICE * 2 + "The chain is 33 bits long.\n", outcome
        assert outcome.returncode == 0 and outcome.stderr.count("Error") == 1, outcome

    def test_each_miss_lets_only_one_reply_follow_other_bytes(self):
        adapter = Stumbling(SMALL_CHAIN, prompted, range(100))
        expect_failed_scan(adapter.path, "the adapter didn't reply", retries=2)

    def test_a_line_that_only_mentions_the_tag_is_no_reply_even_after_a_miss(self):
        expect_scan_after_one_retry(Logging(SMALL_CHAIN, cut_off))

    def test_a_quiet_adapter_ends_in_an_error(self):
        expect_failed_scan(Silent(SMALL_CHAIN).path, "the adapter didn't reply", retries=2)

    def test_noise_does_not_put_off_the_time_limit(self):
        started = time.monotonic()
        expect_failed_scan(Babbling(SMALL_CHAIN).path, "the adapter didn't reply", retries=2)
        assert time.monotonic() - started < 9


unittest.main()
