"""The parts of jobs that several scripts use."""
import json
from pathlib import Path

FULL_SET = list(range(20, 121))  # the 101 gears of a hobbing machine
ANY_SIZE = {"min": 1, "max": 65535}


def example(name):
    return json.loads((Path(__file__).parent.parent / "examples" / f"{name}.json").read_text())


def with_limits(machine, **limits):
    """Returns the machine with a (min, max) for each distance that's named, and the others as they were."""
    changed = {name: {"min": low, "max": high} for name, (low, high) in limits.items()}
    return machine | {"spacing_mm": machine["spacing_mm"] | changed}


def with_all_limits(machine, low, high):
    return with_limits(machine, **dict.fromkeys(machine["spacing_mm"], (low, high)))


def threads_of(pitches, **fields):
    """Returns a thread for each pitch, named T1, T2 and so on."""
    return [{"name": f"T{number}", "pitch": pitch} | fields for number, pitch in enumerate(pitches, 1)]
