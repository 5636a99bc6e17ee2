#!/usr/bin/env python3
"""Compares $PROGRAM's whole chart with the reference's, where tolerances are so loose that the fit decides."""
from compare import checked_chart
from random_jobs import random_job, seeded_jobs


def loose_job(rng):
    """The reference is slow on these, so they have few gears."""
    return random_job(rng, max_gears=10, tolerances=(0.05, 0.25, 1))


charts = [checked_chart(job) for job in seeded_jobs(loose_job, 60)]
assert any(chart.advice for chart in charts)
