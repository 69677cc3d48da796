#!/usr/bin/env python3
"""Runs the built console against simulated adapters on real pseudo-terminals."""
import fcntl
import os
import pathlib
import struct
import subprocess
import termios
import time

from fake_adapter import FakeAdapter

CODES = ["0x4BA00477", "bypass"]
GREETING = "The bill lists 2 sites. Type scan to begin, or help.\n"
NOTICE = "No good reply from the adapter; trying again.\n"
pathlib.Path("board").write_text("U1 0x4BA00477\nU2 bypass\n")


def run(device, commands, *options):
    command = [os.environ["PROGRAM"], "board", device, *options]
    return subprocess.run(command, input=commands, capture_output=True, text=True, timeout=60)


def expect_failure(device, message, retries=0):
    outcome = run(device, "scan\n")
    assert outcome.returncode == 1 and message in outcome.stderr, outcome
    assert outcome.stdout == GREETING + NOTICE * retries, outcome


def speeds(line):
    """The console sets a speed by its number, which only Linux's termios2 shows."""
    tcgets2 = 0x802C542A
    return struct.unpack("36x2I", fcntl.ioctl(line, tcgets2, bytes(44)))


class Dribbling(FakeAdapter):
    def send(self, text):
        for piece in ["a stray line\n", text[:5], text[5:]]:
            super().send(piece)
            time.sleep(0.002)


class Silent(FakeAdapter):
    def send(self, text):
        pass


class Babbling(FakeAdapter):
    def send(self, text):
        for _ in range(2000):
            super().send("noise\n" * 10)
            time.sleep(0.005)


class Stumbling(FakeAdapter):
    """Sends what `spoil` makes of the replies that have these numbers. The third is a shift's."""

    def __init__(self, parts, spoil, numbers=(3,)):
        self.spoil = spoil
        self.numbers = numbers
        self.replies = 0
        super().__init__(parts)

    def send(self, text):
        self.replies += 1
        super().send(self.spoil(text) if self.replies in self.numbers else text)


class Logging(Stumbling):
    def send(self, text):
        FakeAdapter.send(self, f"request {text.split()[0]} received\n")
        super().send(text)


def delayed(text):
    time.sleep(2.5)
    return text


class Unplugged(FakeAdapter):
    def serve(self):
        os.read(self.far_end, 1)
        os.close(self.far_end)


for kind in [FakeAdapter, Dribbling]:
    adapter = kind(CODES)
    outcome = run(adapter.path, "measure\nscan\n", "--baud", "9600")
    assert outcome.returncode == 0 and outcome.stderr == "", outcome
    assert outcome.stdout.count("The chain is 33 bits long.") == 2, outcome
    assert "device 1: 0x4BA00477\n  device 2: bypass\n" in outcome.stdout, outcome
    assert speeds(adapter.line) == (9600, 9600)

# A reply that's late, garbled or cut off before its line's end takes one retry.
scanned = run(FakeAdapter(CODES).path, "scan\n").stdout.removeprefix(GREETING)
for spoil in [delayed, lambda text: text.replace("OK", "O?K"), lambda text: text[:20]]:
    outcome = run(Stumbling(CODES, spoil).path, "scan\n")
    assert outcome.returncode == 0 and outcome.stdout == GREETING + NOTICE + scanned, outcome

# So does one that's cut off and is also late, or has a stray line feed. The next command is clean.
parts = ["0x4BA00477", *["bypass"] * 4, "0x0362D093"]
for spoil in [lambda text: delayed(text)[:20], lambda text: text[:20] + "\n" + text[21:40]]:
    for numbers in [(3,), (3, 15)]:
        outcome = run(Stumbling(parts, spoil, numbers).path, "measure\nmeasure\n")
        printed = GREETING + NOTICE * len(numbers) + "The chain is 68 bits long.\n" * 2
        assert (outcome.returncode, outcome.stdout, outcome.stderr) == (0, printed, ""), outcome

# Nor do the remains of a third miss reach the next command.
cut_late = Stumbling(CODES, lambda text: delayed(text)[:20], (3, 6, 9))
outcome = run(cut_late.path, "measure\nmeasure\n")
assert outcome.stdout == GREETING + NOTICE * 2 + "The chain is 33 bits long.\n", outcome
assert outcome.returncode == 0 and outcome.stderr.count("Error") == 1, outcome

# Otherwise a reply still has to begin its line. Each miss only lets one reply off.
prompting = Stumbling(CODES, lambda text: f"> {text}", range(100))
expect_failure(prompting.path, "the adapter didn't reply", retries=2)

# A line that only mentions the tag isn't taken for a reply, even after a miss.
outcome = run(Logging(CODES, lambda text: text[:20]).path, "scan\n")
assert outcome.returncode == 0 and outcome.stdout == GREETING + NOTICE + scanned, outcome

expect_failure(Silent(CODES).path, "the adapter didn't reply", retries=2)
started = time.monotonic()
expect_failure(Babbling(CODES).path, "the adapter didn't reply", retries=2)
assert time.monotonic() - started < 9, "noise put off the time limit"
expect_failure(Unplugged(CODES).path, "the adapter was disconnected")
expect_failure("absent", "no such file")

# A file that's named by mistake isn't written to.
pathlib.Path("notes").write_text("keep")
expect_failure("notes", "isn't a serial line")
assert pathlib.Path("notes").read_text() == "keep"

# Nor is a terminal left changed if it's refused, whether as the console's own or for its speed.
for is_own in [True, False]:
    far_end, line = os.openpty()
    modes = termios.tcgetattr(line)
    arguments = ["/dev/tty"] if is_own else [os.ttyname(line), "--baud", str(1 << 40)]
    outcome = subprocess.run(
        [os.environ["PROGRAM"], "board", *arguments],
        input="scan\n", capture_output=True, text=True, timeout=60, start_new_session=is_own,
        preexec_fn=(lambda: fcntl.ioctl(line, termios.TIOCSCTTY, 0)) if is_own else None,
    )
    assert outcome.returncode == 1 and "serial line" in outcome.stderr, outcome
    assert termios.tcgetattr(line) == modes, arguments

# With the operands swapped, the console doesn't wait for a bill to arrive on the serial line.
command = [os.environ["PROGRAM"], FakeAdapter(CODES).path, "board"]
outcome = subprocess.run(command, input="scan\n", capture_output=True, text=True, timeout=10)
assert outcome.returncode == 2 and "is a device" in outcome.stderr, outcome

# A bill can still come from a pipe.
command = ["bash", "-c", '"$PROGRAM" <(cat board) "$0"', FakeAdapter(CODES).path]
outcome = subprocess.run(command, input="scan\n", capture_output=True, text=True, timeout=60)
assert outcome.stdout.endswith("Result: the chain matches the bill.\n"), outcome
