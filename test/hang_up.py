#!/usr/bin/env python3
"""Closes the built program's terminal straight after an edit, which still mustn't be lost."""
import glob
import json
import os
import signal

from running import Program


def draw_and_hang_up(meanwhile=lambda: None):
    with Program() as program:
        program.wait_for("An empty map")
        meanwhile()
        program.type("x")
        program.wait_for("Sapins")
        program.hang_up()
        assert program.wait_for_exit() == -signal.SIGHUP


def holds_example(path):
    with open(path) as file:
        area = json.load(file)
    return [len(area[part]) for part in ("junctions", "lifts", "runs")] == [10, 6, 12]


draw_and_hang_up()
assert holds_example("area.json")

# Now something else takes the file's name, so the area has to be kept in another.
os.remove("area.json")
draw_and_hang_up(meanwhile=lambda: open("area.json", "x").close())
assert os.path.getsize("area.json") == 0
copies = [path for path in glob.glob("**/*.json", recursive=True) if path != "area.json"]
assert len(copies) == 1 and holds_example(copies[0]), "the area isn't in any file"
