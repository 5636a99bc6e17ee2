#!/usr/bin/env python3
"""Times $PROGRAM with a full set of gears, on machines where many pairs mesh but few trains fit."""
import json
import os
import subprocess
from pathlib import Path

EXAMPLE = json.loads((Path(__file__).parent.parent / "examples/lathe.json").read_text())
GEARS = list(range(20, 121))
MAX_SECONDS = 60  # many times what a job needs, so that a slow machine passes


def chart(spacing, pitches, tolerance):
    limits = {name: {"min": low, "max": high} for name, (low, high) in spacing.items()}
    source = json.dumps({
        "machine": EXAMPLE["machine"] | {"spacing_mm": EXAMPLE["machine"]["spacing_mm"] | limits},
        "gears": GEARS,
        "threads": [{"name": "t", "pitch": pitch, "length_mm": 25, "tolerance_mm": tolerance} for pitch in pitches],
    })
    print(source, flush=True)
    return subprocess.check_output([os.environ["PROGRAM"]], input=source, text=True, timeout=MAX_SECONDS)


# With 850 typed for 85, no train reaches the lead screw.
mistyped = chart({"drive_to_screw": (850, 1100)}, [f"{count} tpi" for count in range(8, 28)], tolerance=0.25)
assert "20 threads are missing. No single extra gear would help." in mistyped
