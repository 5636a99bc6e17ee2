#!/usr/bin/env python3
"""Compares $PROGRAM's whole chart with the reference's on jobs with no extra_gear, and times it on very wide limits."""
from compare import checked_chart
from random_jobs import random_job, seeded_jobs
from sample_jobs import FULL_SET, example, with_all_limits

MAX_SECONDS = 30  # many times what a job needs, but less than trying every size takes at 100 m


def job_with_no_range(rng):
    job = random_job(rng)
    del job["extra_gear"]
    return job


lathe = example("lathe")
for widest in (9_999, 100_000):
    machine = with_all_limits(lathe["machine"], 45, widest)
    checked_chart(lathe | {"machine": machine, "gears": FULL_SET}, timeout=MAX_SECONDS)

charts = [checked_chart(job) for job in seeded_jobs(job_with_no_range, 60)]
assert any(chart.advice for chart in charts) and any("18 to 200" in chart.summary for chart in charts)
