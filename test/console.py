"""Starts the built console, for the scripts in this folder."""
import os
import pathlib
import subprocess
from subprocess import PIPE

# The bill that most scripts use, with its sound chain.
SMALL_BILL = "U1 0x4BA00477\nU2 bypass\n"
SMALL_CHAIN = ["0x4BA00477", "bypass"]
GREETING = "The bill lists 2 sites. Type scan to begin, or help.\n"
NOTICE = "No good reply from the adapter; trying again.\n"


def bill_file(text=SMALL_BILL):
    """Writes a bill, and returns its path."""
    pathlib.Path("board").write_text(text)
    return "board"


def start(*arguments, **popen_options):
    """Returns the running console, with a pipe for each of its streams."""
    streams = {"stdin": PIPE, "stdout": PIPE, "stderr": PIPE, "text": True}
    return subprocess.Popen([os.environ["PROGRAM"], *arguments], **streams | popen_options)


def run(*arguments, typed, timeout=60, **popen_options):
    """Types the lines, and returns the outcome once the console has ended."""
    with start(*arguments, **popen_options) as console:
        try:
            stdout, stderr = console.communicate(typed, timeout)
        finally:
            console.kill()

    return subprocess.CompletedProcess(arguments, console.returncode, stdout, stderr)


def expect_failed_scan(device, message, retries=0):
    outcome = run(bill_file(), device, typed="scan\n")
    assert outcome.returncode == 1 and message in outcome.stderr, outcome
    assert outcome.stdout == GREETING + NOTICE * retries, outcome
