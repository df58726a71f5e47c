#!/usr/bin/env python3
"""Closes the built program's terminal straight after an edit, which still has to be saved."""
import fcntl
import json
import os
import pty
import select
import signal
import struct
import subprocess
import termios


def wait_for(terminal, text):
    output = b""
    while text.encode() not in output:
        assert select.select([terminal], [], [], 30)[0], f"it didn't show {text!r}"
        output += os.read(terminal, 1 << 16)


terminal, child_side = pty.openpty()
fcntl.ioctl(child_side, termios.TIOCSWINSZ, struct.pack("HHHH", 24, 80, 0, 0))
program = subprocess.Popen(
    [os.environ["PROGRAM"], "area.json"],
    stdin=child_side, stdout=child_side, stderr=child_side,
    env={**os.environ, "TERM": "xterm-256color"},
)
try:
    wait_for(terminal, "An empty map")
    os.write(terminal, b"x")
    wait_for(terminal, "Sapins")
    os.close(terminal)
    assert program.wait(30) == -signal.SIGHUP
finally:
    program.kill()

with open("area.json") as file:
    area = json.load(file)
assert [len(area[part]) for part in ("junctions", "lifts", "runs")] == [10, 6, 12]
