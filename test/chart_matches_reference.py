#!/usr/bin/env python3
"""Compares $PROGRAM's whole chart with the reference's, on seeded jobs of a real size. Pass a number to try more."""
from compare import checked_chart
from program import gears_in
from random_jobs import PITCHES, random_job, seeded_jobs
from sample_jobs import ANY_SIZE, FULL_SET, example, threads_of, with_all_limits


def outcomes(chart):
    """Yields the kinds of setup and advice that a chart has."""
    for row in chart.setups():
        _, unit = row["Pitch"].split()
        yield f"{row['Match']} {unit}"
        yield f"{len(gears_in(row))} gears"

    if chart.advice:
        yield f"{chart.advice.kind} gear"
        yield "gear above 127" if chart.advice.teeth > 127 else "gear up to 127"
    elif chart.summary.endswith("would help."):
        yield "no gear helps"


lathe = example("lathe")
checked_chart(lathe)

# With a full set and no tolerance, many threads are missing and many gears would help.
checked_chart({
    "machine": with_all_limits(lathe["machine"], 60, 200) | {"lead": "4 tpi"},
    "gears": FULL_SET,
    "extra_gear": ANY_SIZE,
    "threads": threads_of(PITCHES, length_mm=100),
})

seen = {outcome for job in seeded_jobs(random_job, 60) for outcome in outcomes(checked_chart(job))}

# Jobs in which nothing could be cut would agree too.
assert seen == {
    *(f"{label} {unit}" for label in ("exact", "approximate") for unit in ("mm", "in", "tpi")),
    "2 gears", "4 gears", "new gear", "more gear", "gear above 127", "gear up to 127", "no gear helps",
}, seen
