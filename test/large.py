#!/usr/bin/env python3
"""Runs the built program on an area several times the size of the largest real one.

The junctions form one long chain, listed in the order that's slowest to search, so that the way
home from its far end has 2,000 links.
"""
import fcntl
import json
import os
import pty
import re
import select
import struct
import subprocess
import termios
import time

JUNCTIONS = 2000
VILLAGES = 10
REDRAW = "\x0c"  # Ctrl-L


def make_area():
    names = [f"J{i}" for i in range(JUNCTIONS)] + ["Home"]
    junctions = [
        {"name": name, "x": i % 50, "y": i // 50, "altitude": 4000 - i}
        for i, name in enumerate(names)
    ]
    for junction in junctions[-VILLAGES:]:
        junction["village"] = True

    def run(name, start, end, difficulty):
        return {"name": name, "from": start, "to": end, "difficulty": difficulty, "minutes": 1}

    runs = [run(f"Step {i}", names[i], names[i + 1], "blue") for i in range(JUNCTIONS)]
    runs += [run(f"Leap {i}", names[i], names[i + 2], "black") for i in range(JUNCTIONS - 1)]
    lifts = [
        {"name": f"Lift {i}", "from": names[i], "to": names[i - 1], "closes": "16:30",
         "queue_minutes": 9, "ride_minutes": 3}
        for i in range(1, JUNCTIONS + 1)
    ]
    return {"junctions": junctions, "lifts": lifts, "runs": runs}


def press(terminal, keys, expected):
    """Types the keys, waits for the text, and prints how long that took.

    It types nothing while it waits, not even Ctrl-L, since any key clears a notice and puts off the
    next frame. Only changes are drawn, so the text has to be new.
    """
    start, output = time.monotonic(), b""
    os.write(terminal, keys.encode())
    while expected.encode() not in output:
        assert time.monotonic() - start < 30, f"{keys!r} didn't show {expected!r}"
        if select.select([terminal], [], [], 0.5)[0]:
            output += os.read(terminal, 1 << 16)
    print(f"{keys!r}: {time.monotonic() - start:.2f} s")


with open("area.json", "w") as file:
    json.dump(make_area(), file)

terminal, child_side = pty.openpty()
fcntl.ioctl(child_side, termios.TIOCSWINSZ, struct.pack("HHHH", 50, 160, 0, 0))
program = subprocess.Popen(
    [os.environ["PROGRAM"], "area.json"],
    stdin=child_side, stdout=child_side, stderr=child_side,
    env={**os.environ, "TERM": "xterm-256color"},
)
try:
    press(terminal, "", "J0, 4000 m")
    press(terminal, "\r", "Leave J0 at any time")
    press(terminal, "\r c", "Step 0 is closed. Blue to J1991: 1 junction cut off")
    press(terminal, "g", "Lift 1000")
    press(terminal, REDRAW, "Step 0 is closed. Gates changed for J1991: 1 of 2000.")
    press(terminal, "p", "The signs are in gate-signs.txt")
    press(terminal, "g", "Step 0 to J1")

    with open("area.json", "a") as file:
        file.write(" ")
    press(terminal, "", "The file has changed.")
    press(terminal, "p", "Not printed: something else")
    os.truncate("area.json", os.path.getsize("area.json") - 1)
    os.rename("gate-signs.txt", "first-signs.txt")

    press(terminal, "t23:59\r120\r", "Off the runs by 23:59. Times keep 120 min in hand.")
    press(terminal, "p", "The signs are in gate-signs.txt")
    os.write(terminal, b"q")
    deadline = time.monotonic() + 30
    while program.poll() is None and time.monotonic() < deadline:
        if select.select([terminal], [], [], 0.1)[0]:
            os.read(terminal, 1 << 16)
    assert program.returncode == 0
finally:
    program.kill()

with open("area.json") as file:
    assert [run["name"] for run in json.load(file)["runs"] if run.get("closed")] == ["Step 0"]
with open("first-signs.txt", encoding="utf-8") as file:
    signs = file.read()
assert signs.count("Closed runs: Step 0.") == JUNCTIONS
assert signs.count("16:20") > JUNCTIONS * VILLAGES
with open("gate-signs.txt", encoding="utf-8") as file:
    signs = file.read()
assert signs.count("Times keep 120 min in hand.\nClosed runs: Step 0.") == JUNCTIONS
assert "16:20" not in signs and signs.count("14:20") > JUNCTIONS
rows = "\n".join(re.findall(r"^(?:J\d+|Home)  .*", signs, re.MULTILINE))
assert rows.count("\n") + 1 == JUNCTIONS * VILLAGES
assert set(re.findall(r"\d\d:\d(\d)", rows)) == {"0", "5"}
