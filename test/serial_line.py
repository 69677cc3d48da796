#!/usr/bin/env python3
"""Checks how the built console opens, sets up and reads its serial line."""
import fcntl
import os
import pathlib
import struct
import termios
import time
import unittest

from console import SMALL_CHAIN, bill_file, expect_failed_scan, run
from fake_adapter import FakeAdapter


class Dribbling(FakeAdapter):
    def send(self, text):
        for piece in ["a stray line\n", text[:5], text[5:]]:
            super().send(piece)
            time.sleep(0.002)


class Unplugged(FakeAdapter):
    def serve(self):
        os.read(self.far_end, 1)
        os.close(self.far_end)


def speeds(line):
    """The console sets a speed by its number, which only Linux's termios2 shows."""
    tcgets2 = 0x802C542A
    return struct.unpack("36x2I", fcntl.ioctl(line, tcgets2, bytes(44)))


def expect_refused_and_unchanged(line, *arguments, **popen_options):
    modes = termios.tcgetattr(line)
    outcome = run(bill_file(), *arguments, typed="scan\n", **popen_options)
    assert outcome.returncode == 1 and "serial line" in outcome.stderr, outcome
    assert termios.tcgetattr(line) == modes


class SerialLine(unittest.TestCase):
    def test_replies_are_read_at_the_given_speed_whole_or_in_pieces(self):
        for kind in [FakeAdapter, Dribbling]:
            with self.subTest(kind.__name__):
                adapter = kind(SMALL_CHAIN)
                outcome = run(bill_file(), adapter.path, "--baud", "9600", typed="measure\nscan\n")
                assert outcome.returncode == 0 and outcome.stderr == "", outcome
                assert outcome.stdout.count("The chain is 33 bits long.") == 2, outcome
                assert "device 1: 0x4BA00477\n  device 2: bypass\n" in outcome.stdout, outcome
                assert speeds(adapter.line) == (9600, 9600)

    def test_a_line_that_is_unplugged_or_absent_is_reported(self):
        expect_failed_scan(Unplugged(SMALL_CHAIN).path, "the adapter was disconnected")
        expect_failed_scan("absent", "no such file")

    def test_a_file_named_by_mistake_is_not_written_to(self):
        pathlib.Path("notes").write_text("keep")
        expect_failed_scan("notes", "isn't a serial line")
        assert pathlib.Path("notes").read_text() == "keep"

    def test_the_consoles_own_terminal_is_refused_and_left_unchanged(self):
        _, line = os.openpty()
        expect_refused_and_unchanged(
            line, "/dev/tty",
            start_new_session=True, preexec_fn=lambda: fcntl.ioctl(line, termios.TIOCSCTTY, 0),
        )

    def test_a_terminal_refused_for_its_speed_is_left_unchanged(self):
        _, line = os.openpty()
        expect_refused_and_unchanged(line, os.ttyname(line), "--baud", str(1 << 40))


unittest.main()
