#!/usr/bin/env python3
"""Compares $PROGRAM's whole chart with the reference's, where tolerances are so loose that it's the fit that decides."""
import random

from random_jobs import random_job
from reference import checked_chart

# The reference is slow on these, so they have few gears.
jobs = [random_job(random.Random(seed), max_gears=10, tolerances=(0.05, 0.25, 1)) for seed in range(60)]
lines = [line for job in jobs for line in checked_chart(job)]
assert any("Add one" in line for line in lines)
