#!/usr/bin/env python3
"""Compares $PROGRAM's whole chart with the reference's on jobs with no extra_gear, and times it on very wide limits."""
import json
import random
from pathlib import Path

from random_jobs import random_job
from reference import DISTANCES, checked_chart

MAX_SECONDS = 30  # many times what a job needs, but less than trying every size takes at 100 m

example = json.loads((Path(__file__).parent.parent / "examples/lathe.json").read_text())
for widest in (9_999, 100_000):
    machine = example["machine"] | {"spacing_mm": {name: {"min": 45, "max": widest} for name in DISTANCES}}
    checked_chart(example | {"machine": machine, "gears": list(range(20, 121))}, timeout=MAX_SECONDS)

lines = []
for seed in range(60):
    job = random_job(random.Random(seed))
    del job["extra_gear"]
    lines += checked_chart(job)

assert any("Add one" in line for line in lines) and any("18 to 200" in line for line in lines)
