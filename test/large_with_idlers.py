#!/usr/bin/env python3
"""Times $PROGRAM with 101 gears and 100 threads of both hands on fixed shafts, and compares its chart."""
import json
from pathlib import Path

from reference import checked_chart

MAX_SECONDS = 60  # many times what the job needs, so that a slow machine passes
PITCHES = [f"{4 + step / 2} tpi" for step in range(30)] + [f"{(10 + step) / 20} mm" for step in range(69)]
PITCHES += ["15 mm"]  # left-hand, which takes a 125 that isn't owned

machine = json.loads((Path(__file__).parent.parent / "examples/lathe.json").read_text())["machine"]
machine["spacing_mm"]["drive_to_screw"] = {"min": 112.5, "max": 112.5}  # where two gears of 150 teeth in all mesh
job = {
    "machine": machine | {"idler": True, "direction": {"stud_cuts": "right", "reverser": False}},
    "gears": list(range(20, 121)),
    "threads": [
        {"name": "t", "pitch": pitch, "length_mm": 100, "tolerance_mm": 0.0005, "hand": hand}
        for pitch, hand in zip(PITCHES, 25 * ["right", "right", "right", "left"], strict=True)
    ],
}

lines = checked_chart(job, timeout=MAX_SECONDS)
assert {4 - line.split()[6:10].count("-") for line in lines if "exact" in line} == {2, 3, 4}
assert any("Add one" in line for line in lines)
