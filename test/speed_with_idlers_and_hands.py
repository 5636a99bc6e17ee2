#!/usr/bin/env python3
"""Times $PROGRAM with 101 gears and 100 threads of both hands on fixed shafts, and compares its chart."""
from compare import checked_chart
from program import gears_in
from sample_jobs import FULL_SET, example, with_limits

MAX_SECONDS = 60  # many times what the job needs, so that a slow machine passes
PITCHES = [f"{4 + step / 2} tpi" for step in range(30)] + [f"{(10 + step) / 20} mm" for step in range(69)]
PITCHES += ["15 mm"]  # left-hand, which takes a 125 that isn't owned

# This is where two gears of 150 teeth in all mesh.
machine = with_limits(example("lathe")["machine"], drive_to_screw=(112.5, 112.5))
job = {
    "machine": machine | {"idler": True, "direction": {"stud_cuts": "right", "reverser": False}},
    "gears": FULL_SET,
    "threads": [
        {"name": "t", "pitch": pitch, "length_mm": 100, "tolerance_mm": 0.0005, "hand": hand}
        for pitch, hand in zip(PITCHES, 25 * ["right", "right", "right", "left"], strict=True)
    ],
}

chart = checked_chart(job, timeout=MAX_SECONDS)
assert {len(gears_in(row)) for row in chart.setups() if row["Match"] == "exact"} == {2, 3, 4}
assert chart.advice
