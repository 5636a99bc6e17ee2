"""Runs $PROGRAM on a job, and compares the page that it prints with the reference's."""
import json

from program import Chart, read_table, run
from reference import Reference


def checked_chart(job, timeout=None):
    """Returns the chart, once it agrees with the reference's in all but its titles, legend and alignment."""
    source, chart = json.dumps(job), Chart(run(job, timeout=timeout))
    lines = chart.text.removesuffix(chart.legend).splitlines()
    printed = [" ".join(line.split()) for line in lines if line and not line.startswith("Thread ")]
    for got, expected in zip(printed, Reference(source).chart(), strict=True):
        assert got == expected, f"printed:  {got}\nexpected: {expected}\njob: {source}"
    return chart


def checked_plate(job):
    """Returns the plate's rows, once it agrees with the reference's, and its legend begins as the chart's does."""
    source, plate = json.dumps(job), run(job, "--plate")
    *shared_legend, _ = Chart(run(job)).legend.splitlines()
    expected = "\n".join(Reference(source).plate(shared_legend)) + "\n"
    assert plate == expected, f"printed:\n{plate}\nexpected:\n{expected}\njob: {source}"
    _, table, _ = plate.split("\n\n")
    return read_table(table)
