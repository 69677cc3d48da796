"""A simulated bench adapter on a pseudo-terminal.

    python3 fake_adapter.py LINK CODE...

makes LINK a serial line to a chain whose devices give these codes, and serves it for an hour.
"""
import os
import sys
import threading
import time


def bits_of(codes):
    return "".join("0" if code == "bypass" else f"{int(code, 16):032b}"[::-1] for code in codes)


class FakeAdapter:
    def __init__(self, codes):
        self.codes = codes
        self.chain = ""
        # The line's end stays open here too, so that consoles can come and go.
        self.far_end, self.line = os.openpty()
        self.path = os.ttyname(self.line)
        threading.Thread(target=self.serve, daemon=True).start()

    def serve(self):
        for request in open(self.far_end, closefd=False, errors="replace"):
            tag, _, command = request.strip().partition(" ")
            self.send(f"{tag} {self.run(command)}\r\n")

    def send(self, text):
        os.write(self.far_end, text.encode())

    def run(self, command):
        if command == "CAPTURE":
            self.chain = bits_of(self.codes)
            return "OK"
        verb, _, bits = command.partition(" ")
        if verb != "SHIFT" or not 1 <= len(bits) <= 256 or bits.strip("01"):
            return "ERR unknown request"
        passing = self.chain + bits
        self.chain = passing[len(bits):]
        return f"OK {passing[:len(bits)]}"


if __name__ == "__main__":
    link, *codes = sys.argv[1:]
    adapter = FakeAdapter(codes)
    if os.path.islink(link):
        os.remove(link)
    os.symlink(adapter.path, link)
    time.sleep(3600)
