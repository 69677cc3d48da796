"""A simulated bench adapter on a pseudo-terminal.

    python3 fake_adapter.py LINK PART...

makes LINK a serial line to a chain, and serves it for an hour. Each part, from the output on, is a
device's code, a test point such as TP1, or `open` for a break. The return lead is on the point
that the file LINK.lead names, or on the output if that's empty.
"""
import os
import pathlib
import sys
import threading
import time


def bits_of(codes):
    return "".join("0" if code == "bypass" else f"{int(code, 16):032b}"[::-1] for code in codes)


class FakeAdapter:
    def __init__(self, parts, lead=lambda: ""):
        self.parts = parts
        self.lead = lead
        self.is_stuck = False
        self.chain = ""
        # The line's end stays open here too, so that consoles can come and go.
        self.far_end, self.line = os.openpty()
        self.path = os.ttyname(self.line)
        threading.Thread(target=self.serve, daemon=True).start()

    def serve(self):
        for request in open(self.far_end, closefd=False, errors="replace"):
            tag, _, command = request.strip().partition(" ")
            self.send(f"{tag} {self.run(command)}\r\n")

    def send(self, text):
        os.write(self.far_end, text.encode())

    def capture(self):
        lead = self.lead()
        seen = self.parts[self.parts.index(lead):] if lead in self.parts else self.parts
        # A lead that isn't on the board reads as an open chain does.
        self.is_stuck = "open" in seen or lead not in ["", *self.parts]
        self.chain = bits_of(part for part in seen if part != "open" and not part.startswith("TP"))

    def run(self, command):
        if command == "CAPTURE":
            self.capture()
            return "OK"
        verb, _, bits = command.partition(" ")
        if verb != "SHIFT" or not 1 <= len(bits) <= 256 or bits.strip("01"):
            return "ERR unknown request"
        if self.is_stuck:
            return f"OK {'1' * len(bits)}"
        passing = self.chain + bits
        self.chain = passing[len(bits):]
        return f"OK {passing[:len(bits)]}"


if __name__ == "__main__":
    link, *parts = sys.argv[1:]
    lead_file = pathlib.Path(f"{link}.lead")
    lead_file.write_text("")
    adapter = FakeAdapter(parts, lambda: lead_file.read_text().strip())
    if os.path.islink(link):
        os.remove(link)
    os.symlink(adapter.path, link)
    time.sleep(3600)
