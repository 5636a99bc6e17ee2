#!/usr/bin/env python3
"""Compares $PROGRAM's plate with the reference's, on seeded jobs and a full set of gears. Pass a number to try more."""
from compare import checked_plate
from random_jobs import PITCHES, random_job_with_hands, seeded_jobs
from sample_jobs import FULL_SET, example


def job_with_repeats(rng):
    """Other customers want some of the same threads, but exactly."""
    job = random_job_with_hands(rng)
    job["threads"] += [thread | {"name": "again", "tolerance_mm": 0} for thread in rng.sample(job["threads"], 5)]
    rng.shuffle(job["threads"])
    return job


def titles_of(rows):
    return " ".join(rows[0].keys()) if rows else "no rows"


threads = [
    {"name": "t", "pitch": pitch, "length_mm": 100, "tolerance_mm": tolerance, "hand": hand}
    for tolerance in (0, 0.0005)
    for pitch in PITCHES
    for hand in ("right", "left")
]
assert len(checked_plate(example("idler_and_hands") | {"gears": FULL_SET, "threads": threads})) >= len(PITCHES)

seen = {titles_of(checked_plate(job)) for job in seeded_jobs(job_with_repeats, 40)}

# Jobs in which nothing could be cut would agree too.
assert seen == {"no rows"} | {
    f"Pitch {hand}Match A B C D{error}{reverser}"
    for hand, reverser in (("", ""), ("Hand ", ""), ("Hand ", " Reverser"))
    for error in ("", " Error")
}, seen
