#!/usr/bin/env python3
"""Runs $PROGRAM on a hobbing machine's full set of gears, compares its chart, and checks each printed setup."""
from collections import Counter
from fractions import Fraction

from reference import ANY_SIZE, checked_chart

GEARS = list(range(20, 121))
LEAD, LENGTH, TOLERANCE = 6, 100, Fraction("0.0005")
SPACING = {"drive_to_stud": (30, 150), "stud_to_screw": (30, 150), "drive_to_screw": (60, 100)}
PITCHES = {f"inch{step}": f"{4 + step / 4} tpi" for step in range(90)}
PITCHES |= {f"metric{step}": f"{1 + step / 4} mm" for step in range(10)}


def run():
    job = {
        "machine": {
            "lead": f"{LEAD} mm",
            "module_mm": 1,
            "shaft_diameter_mm": 12,
            "clearance_mm": 1,
            "spacing_mm": {name: {"min": low, "max": high} for name, (low, high) in SPACING.items()},
        },
        "gears": GEARS,
        "extra_gear": ANY_SIZE,
        "threads": [
            {"name": name, "pitch": pitch, "length_mm": LENGTH, "tolerance_mm": float(TOLERANCE)}
            for name, pitch in PITCHES.items()
        ],
    }
    return checked_chart(job)


def check_fit(gears, distances):
    from_drive, from_screw, span = distances
    for distance, (low, high) in zip(distances, SPACING.values()):
        assert distance is None or low <= distance <= high

    if len(gears) == 2:
        assert 2 * span == sum(gears)
        nearest_shafts = [span, span]
    else:
        assert (2 * from_drive, 2 * from_screw) == (sum(gears[:2]), sum(gears[2:]))
        assert abs(from_drive - from_screw) <= span <= from_drive + from_screw
        from_stud = min(from_drive, from_screw)
        nearest_shafts = [min(from_drive, span), from_stud, from_stud, min(from_screw, span)]

    for teeth, distance in zip(gears, nearest_shafts):
        assert distance - Fraction(teeth + 2, 2) - 6 >= 1


def check_setup(cells, inventory):
    _, number, unit, _, label, a, b, c, d, cuts, shown_error, *distances = cells
    gears = [int(teeth) for teeth in (a, b, c, d) if teeth != "-"]
    assert Counter(gears) <= Counter(inventory)
    check_fit(gears, [None if distance == "-" else Fraction(distance) for distance in distances])

    cut = Fraction(LEAD)
    for driver, driven in zip(gears[::2], gears[1::2]):
        cut *= Fraction(driver, driven)
    wanted = Fraction(number) if unit == "mm" else Fraction("25.4") / Fraction(number)
    error = LENGTH / wanted * (cut - wanted)
    assert label == ("exact" if cut == wanted else "approximate")
    assert abs(Fraction(cuts) - cut) <= Fraction("0.0000005")
    assert abs(Fraction(shown_error) - error) < Fraction("0.000001")
    assert abs(error) <= abs(Fraction(shown_error)) <= TOLERANCE


inventory, missing, labels = GEARS, set(), Counter()
for line in run():
    print(line)
    cells = line.split()
    if "-tooth" in line:
        inventory = GEARS + [int(line.split("-tooth")[0].split()[-1])]
        promised = int(cells[-2])
        assert int(cells[0]) == len(missing)
    elif cells and cells[0] in PITCHES:
        assert cells[1:3] == PITCHES[cells[0]].split()
        labels[cells[4]] += 1
        if cells[4] == "missing":
            missing.add(cells[0])
        else:
            check_setup(cells, inventory)
            assert (cells[0] in missing) == (inventory is not GEARS)

assert labels.keys() == {"exact", "approximate", "missing"}
assert labels.total() == len(PITCHES) + promised
