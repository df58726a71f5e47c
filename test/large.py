#!/usr/bin/env python3
"""Runs the built program on an area several times the size of the largest real one.

The junctions form one long chain, listed in the order that's slowest to search, so that the way
home from its far end has 2,000 links.
"""
import json
import os
import re
import time

from running import Program

JUNCTIONS = 2000
VILLAGES = 10
REDRAW = "\x0c"  # Ctrl-L


def make_area():
    names = [f"J{i}" for i in range(JUNCTIONS)] + ["Home"]
    junctions = [
        {"name": name, "x": i % 50, "y": i // 50, "altitude": 4000 - i}
        for i, name in enumerate(names)
    ]
    for junction in junctions[-VILLAGES:]:
        junction["village"] = True

    def run(name, start, end, difficulty):
        return {"name": name, "from": start, "to": end, "difficulty": difficulty, "minutes": 1}

    runs = [run(f"Step {i}", names[i], names[i + 1], "blue") for i in range(JUNCTIONS)]
    runs += [run(f"Leap {i}", names[i], names[i + 2], "black") for i in range(JUNCTIONS - 1)]
    lifts = [
        {"name": f"Lift {i}", "from": names[i], "to": names[i - 1], "closes": "16:30",
         "queue_minutes": 9, "ride_minutes": 3}
        for i in range(1, JUNCTIONS + 1)
    ]
    return {"junctions": junctions, "lifts": lifts, "runs": runs}


def press(program, keys, expected):
    """Types the keys, waits for the text, and prints how long that took."""
    start = time.monotonic()
    program.type(keys)
    program.wait_for(expected)
    print(f"{keys!r}: {time.monotonic() - start:.2f} s")


with open("area.json", "w") as file:
    json.dump(make_area(), file)

with Program(columns=160, rows=50) as program:
    press(program, "", "J0, 4000 m")
    press(program, "\r", "Leave J0 at any time")
    press(program, "\r c", "Step 0 is closed. Blue to J1991: 1 junction cut off")
    press(program, "g", "Lift 1000")
    press(program, REDRAW, "Step 0 is closed. Gates changed for J1991: 1 of 2000.")
    press(program, "p", "The signs are in gate-signs.txt")
    press(program, "g", "Step 0 to J1")

    with open("area.json", "a") as file:
        file.write(" ")
    press(program, "", "The file has changed.")
    press(program, "p", "Not printed: something else")
    os.truncate("area.json", os.path.getsize("area.json") - 1)
    os.rename("gate-signs.txt", "first-signs.txt")

    press(program, "t23:59\r120\r", "Off the runs by 23:59. Times keep 120 min in hand.")
    press(program, "p", "The signs are in gate-signs.txt")
    program.type("q")
    assert program.wait_for_exit() == 0

with open("area.json") as file:
    assert [run["name"] for run in json.load(file)["runs"] if run.get("closed")] == ["Step 0"]
with open("first-signs.txt", encoding="utf-8") as file:
    signs = file.read()
assert signs.count("Closed runs: Step 0.") == JUNCTIONS
assert signs.count("16:20") > JUNCTIONS * VILLAGES
with open("gate-signs.txt", encoding="utf-8") as file:
    signs = file.read()
assert signs.count("Times keep 120 min in hand.\nClosed runs: Step 0.") == JUNCTIONS
assert "16:20" not in signs and signs.count("14:20") > JUNCTIONS
rows = "\n".join(re.findall(r"^(?:J\d+|Home)  .*", signs, re.MULTILINE))
assert rows.count("\n") + 1 == JUNCTIONS * VILLAGES
assert set(re.findall(r"\d\d:\d(\d)", rows)) == {"0", "5"}
