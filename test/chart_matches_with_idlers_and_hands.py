#!/usr/bin/env python3
"""Compares $PROGRAM's whole chart with the reference's, on jobs with idlers and hands. Pass a number to try more."""
from compare import checked_chart
from program import gears_in
from random_jobs import random_job_with_hands, seeded_jobs


def outcomes(chart):
    """Yields the kinds of setup that a chart has, and where the extra gear goes in a train of three."""
    for row in chart.setups():
        yield len(gears_in(row)), row.get("Reverser", "no reverser") if "Hand" in row else "no direction"

    for row in chart.gained:
        if len(gears_in(row)) == 3:
            yield chart.advice.kind, "idler" if int(row["B"]) == chart.advice.teeth else "end"


seen = {outcome for job in seeded_jobs(random_job_with_hands, 100) for outcome in outcomes(checked_chart(job))}

# Jobs in which nothing could be cut would agree too.
assert seen >= {
    *((count, turning) for count in (2, 3, 4) for turning in ("no direction", "no reverser", "forward", "reverse")),
    ("new", "idler"), ("new", "end"),
}, seen
