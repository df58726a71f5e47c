#!/usr/bin/env python3
"""Closes the built program's terminal straight after an edit, which still mustn't be lost."""
import fcntl
import glob
import json
import os
import pty
import select
import signal
import struct
import subprocess
import termios


def wait_for(terminal, text):
    output = b""
    while text.encode() not in output:
        assert select.select([terminal], [], [], 30)[0], f"it didn't show {text!r}"
        output += os.read(terminal, 1 << 16)


def draw_and_hang_up(meanwhile=lambda: None):
    terminal, child_side = pty.openpty()
    fcntl.ioctl(child_side, termios.TIOCSWINSZ, struct.pack("HHHH", 24, 80, 0, 0))
    program = subprocess.Popen(
        [os.environ["PROGRAM"], "area.json"],
        stdin=child_side, stdout=child_side, stderr=child_side,
        env={**os.environ, "TERM": "xterm-256color"},
    )
    try:
        wait_for(terminal, "An empty map")
        meanwhile()
        os.write(terminal, b"x")
        wait_for(terminal, "Sapins")
        os.close(terminal)
        assert program.wait(30) == -signal.SIGHUP
    finally:
        program.kill()


def holds_example(path):
    with open(path) as file:
        area = json.load(file)
    return [len(area[part]) for part in ("junctions", "lifts", "runs")] == [10, 6, 12]


draw_and_hang_up()
assert holds_example("area.json")

# Now something else takes the file's name, so the area has to be kept in another.
os.remove("area.json")
draw_and_hang_up(meanwhile=lambda: open("area.json", "x").close())
assert os.path.getsize("area.json") == 0
copies = [path for path in glob.glob("**/*.json", recursive=True) if path != "area.json"]
assert len(copies) == 1 and holds_example(copies[0]), "the area isn't in any file"
