#!/usr/bin/env python3
"""Times $PROGRAM with a full set of gears, on machines where many pairs mesh but few trains fit."""
import random

from program import run
from sample_jobs import ANY_SIZE, FULL_SET, example, threads_of, with_limits

MACHINE = example("lathe")["machine"]
MAX_SECONDS = 60  # many times what a job needs, so that a slow machine passes

# Each of these rules out most trains in its own way, though their pairs mesh.
WIDE = (45, 300)
FAR = (180, 300)  # too far for two of the gears
CRAMPED = [
    # Only a large extra gear reaches the lead screw, and then many trains do.
    lambda rng: {"drive_to_screw": (rng.randint(356, 400), 400), "drive_to_stud": WIDE, "stud_to_screw": WIDE},
    # A and D hit each other's shafts.
    lambda rng: {"drive_to_screw": (1, rng.randint(20, 30))},
    # C hits the drive shaft.
    lambda rng: {"drive_to_stud": (30, rng.randint(60, 80)), "stud_to_screw": (130, 300), "drive_to_screw": FAR},
    # B hits the lead screw.
    lambda rng: {"stud_to_screw": (30, rng.randint(60, 80)), "drive_to_stud": (130, 300), "drive_to_screw": FAR},
]

for seed, spacing in enumerate(2 * CRAMPED):
    rng = random.Random(seed)
    machine = with_limits(MACHINE, **spacing(rng))
    pitches = [f"{rng.randint(4, 40)} tpi" for _ in range(5)]
    threads = threads_of(pitches, length_mm=25, tolerance_mm=rng.choice([0.25, 1]))
    run({"machine": machine, "gears": FULL_SET, "extra_gear": ANY_SIZE, "threads": threads}, timeout=MAX_SECONDS)
