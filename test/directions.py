#!/usr/bin/env python3
"""Prints signs with right-to-left names, and has ICU lay them out, as it does for browsers."""
import ctypes
import ctypes.util
import json
import os
import random
import re
import sys
import unicodedata

from running import Program

LIBRARY = ctypes.util.find_library("icuuc")
if not LIBRARY or ".so." not in LIBRARY:
    with open(os.environ["SKIP_FILE"], "w") as file:
        file.write("ICU isn't installed")
    sys.exit(0)

ICU = ctypes.CDLL(LIBRARY)
AUTOMATIC, LEFT_TO_RIGHT = 0xFE, 0  # the direction of a whole line


def icu(name):
    """ICU's functions have its version at the end of their names."""
    return getattr(ICU, f"{name}_{LIBRARY.split('.')[2]}")


def visible(text):
    return "".join(char for char in text if unicodedata.category(char) != "Cf")


def laid_out(line, direction=AUTOMATIC):
    """Returns the line's visible characters, from left to right."""
    icu("ubidi_open").restype = ctypes.c_void_p
    layout, error = ctypes.c_void_p(icu("ubidi_open")()), ctypes.c_int(0)
    units = line.encode("utf-16-le")
    output = ctypes.create_string_buffer(len(units))
    icu("ubidi_setPara")(layout, units, len(units) // 2, direction, None, ctypes.byref(error))
    icu("ubidi_writeReordered")(layout, output, len(units) // 2, 0, ctypes.byref(error))
    icu("ubidi_close")(layout)
    assert error.value <= 0  # Below 0 is only a warning, that the output has no closing zero.
    return visible(output.raw.decode("utf-16-le"))


def printed_lines(area):
    with open("area.json", "w") as file:
        json.dump(area, file)
    with Program() as program:
        program.wait_for("Last Lift Home")
        program.type("p")
        program.wait_for("gate-signs.txt")
    with open("gate-signs.txt", encoding="utf-8") as file:
        return file.read().splitlines()


def run(name, start, end, difficulty, minutes):
    return {"name": name, "from": start, "to": end, "difficulty": difficulty, "minutes": minutes}


def make_area(top, vale, low, chair):
    return {
        "dusk": "16:33",
        "junctions": [
            {"name": top, "x": 3, "y": 0, "altitude": 2000},
            {"name": vale, "x": 6, "y": 6, "altitude": 1000, "village": True},
            {"name": low, "x": 0, "y": 7, "altitude": 800},
        ],
        "lifts": [{"name": chair, "from": low, "to": top, "closes": "16:00",
                   "queue_minutes": 7, "ride_minutes": 10}],
        "runs": [run("Long", top, vale, "blue", 33), run("Short", top, vale, "red", 9),
                 run("Road", top, vale, "green", 60)],
    }


for village in ["فاريا", "חרמון"]:
    lines = [laid_out(line) for line in printed_lines(make_area("Top", village, "مزار", "Chair"))]
    assert lines[7].split() == [village[::-1], "15:15", "15:40", "15:50", "15:50"], lines[7]
    assert lines[2] == "مزار"[::-1] + " to Top, 10 min, queue 7 min", lines[2]

# Whatever the names, a line looks as it would if each were laid out alone and put in its place.
WORDS = ["فاريا", "مزار", "חרמון", "חֶרְמוֹן", "ދިވެހި", "ߒߞߏ", "ﻻﻙ", "𞤀𞤣𞤤", "١٢", "۱۲", "2000", "Ski", "山",
         "(", ")", "!", "-"]


def random_names(rng, count):
    names = set()
    while len(names) < count:
        name = " ".join(rng.choices(WORDS, k=rng.randint(1, 3)))
        if not any(name in other or other in name for other in names) and not name.isascii():
            names.add(name)
    return rng.sample(sorted(names), count)


def columns_of_cells(line):
    """Returns where each level's cell starts, in a viewer that ignores direction."""
    starts = [match.end() for match in re.finditer("  +", line)]
    return [
        sum(2 if unicodedata.east_asian_width(char) == "W" else 1
            for char in visible(line[:start]) if unicodedata.category(char) != "Mn")
        for start in starts
    ]


for seed in range(60):
    names = random_names(random.Random(seed), 7)
    top, vale, low, chair, *closed = names
    area = make_area(top, vale, low, chair)
    area["junctions"][2]["village"] = True
    area["runs"] += [
        {**run(name, top, vale, "black", 5), "closed": True} for name in closed + closed[-1:]
    ]

    lines = printed_lines(area)
    any_name = "|".join(map(re.escape, names))
    for line in lines:
        expected = re.sub(any_name, lambda name: laid_out(name[0]), visible(line))
        for direction in [AUTOMATIC, LEFT_TO_RIGHT]:
            assert laid_out(line, direction) == expected, f"seed {seed}: {line!a}"
    assert columns_of_cells(lines[6]) == columns_of_cells(lines[7]) == columns_of_cells(lines[8])
