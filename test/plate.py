#!/usr/bin/env python3
"""Compares $PROGRAM's plate with the reference's, on seeded jobs and a full set of gears. Pass a number to try more."""
import json
import os
import random
import subprocess
import sys
from pathlib import Path

from random_jobs import PITCHES, random_job_with_hands
from reference import Reference


def checked_table(job):
    """Returns the words of the plate's titles and rows, once it agrees with the reference and the chart's legend."""
    source = json.dumps(job)
    plate, chart = (
        subprocess.check_output([os.environ["PROGRAM"], *options], input=source, text=True)
        for options in (["--plate"], [])
    )
    legend = chart.split("\n\n")[-1].splitlines()
    expected = "\n".join(Reference(source).plate(legend[:-1])) + "\n"
    assert plate == expected, f"printed:\n{plate}\nexpected:\n{expected}\njob: {source}"
    return [line.split() for line in plate.split("\n\n")[1].splitlines()]


example = json.loads((Path(__file__).parent.parent / "examples/idler_and_hands.json").read_text())
threads = [
    {"name": "t", "pitch": pitch, "length_mm": 100, "tolerance_mm": tolerance, "hand": hand}
    for tolerance in (0, 0.0005)
    for pitch in PITCHES
    for hand in ("right", "left")
]
assert len(checked_table(example | {"gears": list(range(20, 121)), "threads": threads})) > len(PITCHES)

seen = set()
for seed in range(int(sys.argv[1]) if sys.argv[1:] else 40):
    rng = random.Random(seed)
    job = random_job_with_hands(rng)

    # Other customers want some of the same threads, but exactly.
    job["threads"] += [thread | {"name": "again", "tolerance_mm": 0} for thread in rng.sample(job["threads"], 5)]
    rng.shuffle(job["threads"])
    titles, *rows = checked_table(job)
    seen.add(" ".join(titles).replace("A B C D", "gears") if rows else "no rows")

# Jobs in which nothing could be cut would agree too.
assert seen == {"no rows"} | {
    f"Pitch {hand}Match gears{error}{reverser}"
    for hand, reverser in (("", ""), ("Hand ", ""), ("Hand ", " Reverser"))
    for error in ("", " Error")
}, seen
