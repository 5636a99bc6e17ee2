"""Draws jobs for the scripts that compare charts with the reference's."""
import random
import sys
from fractions import Fraction

from reference import INCH, millimeters
from sample_jobs import ANY_SIZE

LEADS = ["1.5 mm", "3 mm", "6 mm", "4 tpi", "8 tpi", "11.5 tpi", "1/4 in", "0.1 in", "9.424778 mm"]
MODULES = [0.7, 1, 1.25, 1.411111, 1.5875, 2]
PITCHES = [f"{pitch} mm" for pitch in (0.35, 0.5, 0.8, 1, 1.25, 1.75, 2.5, 4, "1/3", 3.141593)]
PITCHES += [f"{count} tpi" for count in (4.5, 8, 11.5, 13, 19, 20, 27, 32, 56)]
PITCHES += ["3/16 in", "1/12 in", "0.025 in"]


def seeded_jobs(draw, count):
    """Draws one job for each seed. A number on the script's command line takes the place of the count."""
    return [draw(random.Random(seed)) for seed in range(int(sys.argv[1]) if sys.argv[1:] else count)]


def random_machine(rng):
    module = rng.choice(MODULES)

    def limits(least, widths):
        """These are in teeth at first, so that pairs often mesh right at a limit."""
        low = rng.choice(least)
        return {"min": round(module * low / 2, 6), "max": round(module * (low + rng.choice(widths)) / 2, 6)}

    return {
        "lead": rng.choice(LEADS),
        "module_mm": module,
        "shaft_diameter_mm": round(module * rng.randint(4, 16), 6),
        "clearance_mm": rng.choice([0.000001, 0.5, 2]),
        "spacing_mm": {
            "drive_to_screw": limits(range(80, 200, 5), [0, 10, 100, 200]),
            "drive_to_stud": limits(range(40, 110, 5), [0, 60, 120, 250, 250]),
            "stud_to_screw": limits(range(40, 110, 5), [0, 60, 120, 250, 250]),
        },
    }


def random_pitch(rng, lead, gears, wished_for):
    """Returns a usual pitch, or one that three of the gears and one that's wished for would cut."""
    if rng.random() < 0.5:
        return rng.choice(PITCHES)

    train = rng.sample(gears, 3) + [rng.choice(wished_for)]
    rng.shuffle(train)
    pitch = millimeters(lead) * Fraction(train[0] * train[2], train[1] * train[3])
    return rng.choice([f"{pitch} mm", f"{pitch / INCH} in", f"{INCH / pitch} tpi"])


def random_job(rng, max_gears=30, tolerances=(0, 0, 0.0005, 0.01)):
    machine = random_machine(rng)
    gears = rng.choices(range(15, 131, rng.choice([1, 5])), k=rng.randint(4, max_gears))
    wished_for = [rng.choice(gears), rng.randint(10, 127), rng.randint(128, 200)]
    threads = [
        {
            "name": f"t{number}",
            "pitch": random_pitch(rng, machine["lead"], gears, wished_for),
            "length_mm": rng.choice([6.35, 25, 100, 1200.5]),
            "tolerance_mm": rng.choice(tolerances),
        }
        for number in range(10)
    ]
    job = {"machine": machine, "gears": gears, "threads": threads, "extra_gear": ANY_SIZE}
    if rng.random() < 0.25:
        job["extra_gear"] = {"min": rng.randint(1, 60), "max": rng.randint(60, 130)}
    return job


def random_job_with_hands(rng):
    job = random_job(rng, max_gears=14) if rng.random() < 0.5 else random_job(rng, max_gears=5, tolerances=(0, 0.25, 1))
    if rng.random() < 0.75:
        del job["extra_gear"]

    machine = job["machine"]
    machine["idler"] = rng.random() < 0.85
    if rng.random() < 0.7:
        machine["direction"] = {"stud_cuts": rng.choice(["right", "left"]), "reverser": rng.random() < 0.5}
        for thread in job["threads"][2:]:
            thread["hand"] = rng.choice(["right", "left"])

    # Half of the pitches are what two ends would cut, of which one may not be owned.
    sizes = job["gears"] + [rng.randint(15, 130)]
    for thread in job["threads"][::2]:
        thread["pitch"] = f"{millimeters(machine['lead']) * Fraction(*rng.sample(sizes, 2))} mm"
    return job
