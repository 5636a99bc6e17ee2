#!/usr/bin/env python3
"""Times $PROGRAM with a full set of gears and loose tolerances, where a mistyped limit lets little or nothing fit."""
import random

from program import Chart, run
from random_jobs import random_machine
from sample_jobs import ANY_SIZE, FULL_SET, example, threads_of, with_limits

PITCHES = [f"{pitch} mm" for pitch in (0.5, 0.7, 0.8, 1, 1.25, 1.5, 1.75, 2, 2.5, 3)]

# These are many times what a job needs, so that a slow machine passes.
MAX_SECONDS = 10
MAX_SECONDS_FOR_ANY_SIZE = 60


def job_for(machine, tolerance, pitches=PITCHES):
    return {"machine": machine, "gears": FULL_SET, "threads": threads_of(pitches, length_mm=25, tolerance_mm=tolerance)}


ALL_MISSING = """\
Setup chart for a lead of 3 mm

Thread  Pitch    Length  Match    A  B  C  D  Cuts  Error  Drive-stud  Stud-screw  Drive-screw
T1      0.5 mm       25  missing
T2      0.7 mm       25  missing
T3      0.8 mm       25  missing
T4      1 mm         25  missing
T5      1.25 mm      25  missing
T6      1.5 mm       25  missing
T7      1.75 mm      25  missing
T8      2 mm         25  missing
T9      2.5 mm       25  missing
T10     3 mm         25  missing

10 threads are missing. No single extra gear of 18 to 200 teeth would help.

A is on the drive shaft, B and C are on the stud, and D is on the lead screw.
Two gears turn the screw the other way from four, so set the reverser to suit.
Lengths are in mm. Error is over the whole length, and + means too long.
"""

# With 850 typed for 85, no train reaches the lead screw, whatever the tolerance or the range of the extra gear.
too_far = with_limits(example("lathe")["machine"], drive_to_screw=(850, 1100))
with_roomy_stud = with_limits(too_far, drive_to_stud=(45, 200), stud_to_screw=(45, 200))
for tolerance in (0.05, 2.5, 25):
    assert run(job_for(with_roomy_stud, tolerance), timeout=MAX_SECONDS) == ALL_MISSING

job = job_for(too_far, tolerance=0.25, pitches=[f"{count} tpi" for count in range(8, 28)]) | {"extra_gear": ANY_SIZE}
chart = Chart(run(job, timeout=MAX_SECONDS_FOR_ANY_SIZE))
assert chart.summary == "20 threads are missing. No single extra gear of 1 to 65535 teeth would help."

# Any limit may have its point in the wrong place. The stud's may be so wide that it's the gears that fall short.
for seed in range(12):
    rng = random.Random(seed)
    machine = random_machine(rng) | {"idler": rng.random() < 0.5}
    spacing = machine["spacing_mm"]
    if seed % 2:
        spacing["drive_to_stud"]["max"] = spacing["stud_to_screw"]["max"] = 2000

    for name, limits in spacing.items():
        for slip in (10, 0.1):
            slipped = round(slip * limits["min"], 6), round(slip * limits["max"], 6)
            run(job_for(with_limits(machine, **{name: slipped}), tolerance=25), timeout=MAX_SECONDS)

# Only the largest gears reach the lead screw, and only with an extra one.
for least in (390, 400, 410):
    barely = with_limits(with_roomy_stud, drive_to_screw=(least, 1100), stud_to_screw=(45, 300))
    assert Chart(run(job_for(barely, tolerance=25), timeout=MAX_SECONDS)).advice.kind == "new"
