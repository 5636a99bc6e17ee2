#!/usr/bin/env python3
"""Times $PROGRAM with a full set of gears, on machines where many pairs mesh but few trains fit."""
import json
import os
import random
import subprocess
from pathlib import Path

from reference import ANY_SIZE

EXAMPLE = json.loads((Path(__file__).parent.parent / "examples/lathe.json").read_text())
GEARS = list(range(20, 121))
MAX_SECONDS = 60  # many times what a job needs, so that a slow machine passes


def chart(spacing, pitches, tolerance):
    limits = {name: {"min": low, "max": high} for name, (low, high) in spacing.items()}
    source = json.dumps({
        "machine": EXAMPLE["machine"] | {"spacing_mm": EXAMPLE["machine"]["spacing_mm"] | limits},
        "gears": GEARS,
        "extra_gear": ANY_SIZE,
        "threads": [{"name": "t", "pitch": pitch, "length_mm": 25, "tolerance_mm": tolerance} for pitch in pitches],
    })
    print(source, flush=True)
    return subprocess.check_output([os.environ["PROGRAM"]], input=source, text=True, timeout=MAX_SECONDS)


# With 850 typed for 85, no train reaches the lead screw.
mistyped = chart({"drive_to_screw": (850, 1100)}, [f"{count} tpi" for count in range(8, 28)], tolerance=0.25)
assert "20 threads are missing. No single extra gear of 1 to 65535 teeth would help." in mistyped

# Each of these rules out most trains in its own way, though their pairs mesh.
WIDE = (45, 300)
FAR = (180, 300)  # too far for two of the gears
CRAMPED = [
    # Only a large extra gear reaches the lead screw, and then many trains do.
    lambda rng: {"drive_to_screw": (rng.randint(356, 400), 400), "drive_to_stud": WIDE, "stud_to_screw": WIDE},
    # A and D hit each other's shafts.
    lambda rng: {"drive_to_screw": (1, rng.randint(20, 30))},
    # C hits the drive shaft.
    lambda rng: {"drive_to_stud": (30, rng.randint(60, 80)), "stud_to_screw": (130, 300), "drive_to_screw": FAR},
    # B hits the lead screw.
    lambda rng: {"stud_to_screw": (30, rng.randint(60, 80)), "drive_to_stud": (130, 300), "drive_to_screw": FAR},
]

for seed, spacing in enumerate(2 * CRAMPED):
    rng = random.Random(seed)
    chart(spacing(rng), [f"{rng.randint(4, 40)} tpi" for _ in range(5)], tolerance=rng.choice([0.25, 1]))
