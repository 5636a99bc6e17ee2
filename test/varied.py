#!/usr/bin/env python3
"""Compares $PROGRAM's whole chart with the reference's, on seeded jobs of a real size. Pass a number to try more."""
import json
import random
import sys
from collections import Counter
from pathlib import Path

from random_jobs import PITCHES, random_job
from reference import ANY_SIZE, DISTANCES, checked_chart


def outcomes(chart):
    """Yields the kinds of line that a chart has."""
    for cells in map(str.split, chart):
        if "Add" in cells:
            yield f"{cells[-7]} gear"
            yield "gear above 127" if int(cells[-6].removesuffix("-tooth")) > 127 else "gear up to 127"
        elif cells[4:5] in (["exact"], ["approximate"]):
            yield f"{cells[4]} {cells[2]}"
            yield "two gears" if cells[6] == "-" else "four gears"
        elif "help." in cells:
            yield "no gear helps"


example = json.loads((Path(__file__).parent.parent / "examples/lathe.json").read_text())
checked_chart(example)

# With a full set and no tolerance, many threads are missing and many gears would help.
spacing = {name: {"min": 60, "max": 200} for name in DISTANCES}
checked_chart({
    "machine": example["machine"] | {"lead": "4 tpi", "spacing_mm": spacing},
    "gears": list(range(20, 121)),
    "extra_gear": ANY_SIZE,
    "threads": [{"name": "t", "pitch": pitch, "length_mm": 100} for pitch in PITCHES],
})

seen = Counter()
for seed in range(int(sys.argv[1]) if sys.argv[1:] else 60):
    seen.update(outcomes(checked_chart(random_job(random.Random(seed)))))

# Jobs in which nothing could be cut would agree too.
print(seen)
assert seen.keys() == {
    *(f"{label} {unit}" for label in ("exact", "approximate") for unit in ("mm", "in", "tpi")),
    "two gears", "four gears", "new gear", "more gear", "gear above 127", "gear up to 127", "no gear helps",
}
