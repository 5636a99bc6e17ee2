#!/usr/bin/env python3
"""Times $PROGRAM with a full set of gears and loose tolerances, where a mistyped limit lets little or nothing fit."""
import json
import os
import random
import subprocess
from pathlib import Path

from random_jobs import random_machine
from reference import DISTANCES

MACHINE = json.loads((Path(__file__).parent.parent / "examples/lathe.json").read_text())["machine"]
PITCHES = [f"{pitch} mm" for pitch in (0.5, 0.7, 0.8, 1, 1.25, 1.5, 1.75, 2, 2.5, 3)]
MAX_SECONDS = 10  # many times what a job needs, so that a slow machine passes


def chart(machine, tolerance):
    source = json.dumps({
        "machine": machine,
        "gears": list(range(20, 121)),
        "threads": [
            {"name": f"T{number}", "pitch": pitch, "length_mm": 25, "tolerance_mm": tolerance}
            for number, pitch in enumerate(PITCHES, 1)
        ],
    })
    print(source, flush=True)
    return subprocess.check_output([os.environ["PROGRAM"]], input=source, text=True, timeout=MAX_SECONDS)


ALL_MISSING = """\
Setup chart for a lead of 3 mm

Thread  Pitch    Length  Match    A  B  C  D  Cuts  Error  Drive-stud  Stud-screw  Drive-screw
T1      0.5 mm       25  missing
T2      0.7 mm       25  missing
T3      0.8 mm       25  missing
T4      1 mm         25  missing
T5      1.25 mm      25  missing
T6      1.5 mm       25  missing
T7      1.75 mm      25  missing
T8      2 mm         25  missing
T9      2.5 mm       25  missing
T10     3 mm         25  missing

10 threads are missing. No single extra gear of 18 to 200 teeth would help.

A is on the drive shaft, B and C are on the stud, and D is on the lead screw.
Two gears turn the screw the other way from four, so set the reverser to suit.
Lengths are in mm. Error is over the whole length, and + means too long.
"""

near = {"min": 45, "max": 200}
too_far = {"drive_to_screw": {"min": 850, "max": 1100}, "drive_to_stud": near, "stud_to_screw": near}
for tolerance in (0.05, 2.5, 25):
    assert chart(MACHINE | {"spacing_mm": too_far}, tolerance) == ALL_MISSING

# Any limit may have its point in the wrong place. The stud's may be so wide that it's the gears that fall short.
for seed in range(12):
    rng = random.Random(seed)
    machine = random_machine(rng) | {"idler": rng.random() < 0.5}
    spacing = machine["spacing_mm"]
    if seed % 2:
        spacing["drive_to_stud"]["max"] = spacing["stud_to_screw"]["max"] = 2000

    for name in DISTANCES:
        for slip in (10, 0.1):
            limits = {end: round(slip * distance, 6) for end, distance in spacing[name].items()}
            chart(machine | {"spacing_mm": spacing | {name: limits}}, tolerance=25)

# Only the largest gears reach the lead screw, and only with an extra one.
for least in (390, 400, 410):
    barely = too_far | {"drive_to_screw": {"min": least, "max": 1100}, "stud_to_screw": {"min": 45, "max": 300}}
    assert "Add one new" in chart(MACHINE | {"spacing_mm": barely}, tolerance=25)
