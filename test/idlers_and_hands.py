#!/usr/bin/env python3
"""Compares $PROGRAM's whole chart with the reference's, on jobs with idlers and hands. Pass a number to try more."""
import random
import sys
from collections import Counter

from random_jobs import random_job_with_hands
from reference import checked_chart


def outcomes(job):
    """Yields the kinds of setup that the job's chart has."""
    extra, direction = None, job["machine"].get("direction")
    for cells in map(str.split, checked_chart(job)):
        if "Add" in cells:
            kind, extra = cells[-7], cells[-6].removesuffix("-tooth")
        elif "exact" in cells or "approximate" in cells:
            gears = [teeth for teeth in (cells[6:10] if direction else cells[5:9]) if teeth != "-"]
            yield len(gears), "no direction" if not direction else cells[-1] if direction["reverser"] else "no reverser"
            if extra and len(gears) == 3:
                yield kind, "idler" if gears[1] == extra else "end"


seen = Counter()
for seed in range(int(sys.argv[1]) if sys.argv[1:] else 100):
    seen.update(outcomes(random_job_with_hands(random.Random(seed))))

# Jobs in which nothing could be cut would agree too.
print(seen)
assert seen.keys() >= {
    *((count, turning) for count in (2, 3, 4) for turning in ("no direction", "no reverser", "forward", "reverse")),
    ("new", "idler"), ("new", "end"),
}
