#!/usr/bin/env python3
"""Compares $PROGRAM's whole chart with the reference's, on jobs with idlers and hands. Pass a number to try more."""
import random
import sys
from collections import Counter
from fractions import Fraction

from random_jobs import random_job
from reference import checked_chart, millimeters


def drawn_job(rng):
    job = random_job(rng, max_gears=14) if rng.random() < 0.5 else random_job(rng, max_gears=5, tolerances=(0, 0.25, 1))
    if rng.random() < 0.75:
        del job["extra_gear"]

    machine = job["machine"]
    machine["idler"] = rng.random() < 0.85
    if rng.random() < 0.7:
        machine["direction"] = {"stud_cuts": rng.choice(["right", "left"]), "reverser": rng.random() < 0.5}
        for thread in job["threads"][2:]:
            thread["hand"] = rng.choice(["right", "left"])

    # Half of the pitches are what two ends would cut, of which one may not be owned.
    sizes = job["gears"] + [rng.randint(15, 130)]
    for thread in job["threads"][::2]:
        thread["pitch"] = f"{millimeters(machine['lead']) * Fraction(*rng.sample(sizes, 2))} mm"
    return job


def outcomes(job):
    """Yields the kinds of setup that the job's chart has."""
    extra, direction = None, job["machine"].get("direction")
    for cells in map(str.split, checked_chart(job)):
        if "Add" in cells:
            kind, extra = cells[-7], cells[-6].removesuffix("-tooth")
        elif "exact" in cells or "approximate" in cells:
            gears = [teeth for teeth in (cells[6:10] if direction else cells[5:9]) if teeth != "-"]
            yield len(gears), "no direction" if not direction else cells[-1] if direction["reverser"] else "no reverser"
            if extra and len(gears) == 3:
                yield kind, "idler" if gears[1] == extra else "end"


seen = Counter()
for seed in range(int(sys.argv[1]) if sys.argv[1:] else 100):
    seen.update(outcomes(drawn_job(random.Random(seed))))

# Jobs in which nothing could be cut would agree too.
print(seen)
assert seen.keys() >= {
    *((count, turning) for count in (2, 3, 4) for turning in ("no direction", "no reverser", "forward", "reverse")),
    ("new", "idler"), ("new", "end"),
}
