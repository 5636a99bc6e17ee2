#!/usr/bin/env python3
"""Runs $PROGRAM on a hobbing machine's full set of gears, compares its chart, and checks each printed setup."""
from collections import Counter
from fractions import Fraction

from compare import checked_chart
from program import gears_in
from sample_jobs import ANY_SIZE, FULL_SET

LEAD, LENGTH, TOLERANCE = 6, 100, Fraction("0.0005")
SPACING = {"drive_to_stud": (30, 150), "stud_to_screw": (30, 150), "drive_to_screw": (60, 100)}
PITCHES = {f"inch{step}": f"{4 + step / 4} tpi" for step in range(90)}
PITCHES |= {f"metric{step}": f"{1 + step / 4} mm" for step in range(10)}

JOB = {
    "machine": {
        "lead": f"{LEAD} mm",
        "module_mm": 1,
        "shaft_diameter_mm": 12,
        "clearance_mm": 1,
        "spacing_mm": {name: {"min": low, "max": high} for name, (low, high) in SPACING.items()},
    },
    "gears": FULL_SET,
    "extra_gear": ANY_SIZE,
    "threads": [
        {"name": name, "pitch": pitch, "length_mm": LENGTH, "tolerance_mm": float(TOLERANCE)}
        for name, pitch in PITCHES.items()
    ],
}


def check_fit(gears, distances):
    from_drive, from_screw, span = distances
    for distance, (low, high) in zip(distances, SPACING.values()):
        assert distance is None or low <= distance <= high

    if len(gears) == 2:
        assert 2 * span == sum(gears)
        nearest_shafts = [span, span]
    else:
        assert (2 * from_drive, 2 * from_screw) == (sum(gears[:2]), sum(gears[2:]))
        assert abs(from_drive - from_screw) <= span <= from_drive + from_screw
        from_stud = min(from_drive, from_screw)
        nearest_shafts = [min(from_drive, span), from_stud, from_stud, min(from_screw, span)]

    for teeth, distance in zip(gears, nearest_shafts):
        assert distance - Fraction(teeth + 2, 2) - 6 >= 1


def check_setup(row, inventory):
    assert row["Pitch"] == PITCHES[row["Thread"]]
    gears, distances = gears_in(row), [row[title] for title in ("Drive-stud", "Stud-screw", "Drive-screw")]
    assert Counter(gears) <= Counter(inventory)
    check_fit(gears, [None if distance == "-" else Fraction(distance) for distance in distances])

    cut = Fraction(LEAD)
    for driver, driven in zip(gears[::2], gears[1::2]):
        cut *= Fraction(driver, driven)
    number, unit = row["Pitch"].split()
    wanted = Fraction(number) if unit == "mm" else Fraction("25.4") / Fraction(number)
    error = LENGTH / wanted * (cut - wanted)
    shown_error = Fraction(row["Error"])
    assert row["Match"] == ("exact" if cut == wanted else "approximate")
    assert abs(Fraction(row["Cuts"]) - cut) <= Fraction("0.0000005")
    assert abs(shown_error - error) < Fraction("0.000001")
    assert abs(error) <= abs(shown_error) <= TOLERANCE


chart = checked_chart(JOB)
print(chart.text)
assert [(row["Thread"], row["Pitch"]) for row in chart.rows] == list(PITCHES.items())
assert {row["Match"] for row in chart.rows + chart.gained} == {"exact", "approximate", "missing"}

missing = {row["Thread"] for row in chart.rows if row["Match"] == "missing"}
for row in chart.rows:
    if row["Thread"] not in missing:
        check_setup(row, FULL_SET)

assert (chart.advice.missing, chart.advice.promised) == (len(missing), len(chart.gained))
for row in chart.gained:
    assert row["Thread"] in missing
    check_setup(row, FULL_SET + [chart.advice.teeth])
