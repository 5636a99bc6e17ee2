"""Starts $PROGRAM, and reads the tables that it prints."""
import json
import os
import re
import subprocess
from collections import namedtuple

# Its kind is "new" for a size that isn't owned, and "more" for another copy.
Advice = namedtuple("Advice", "missing kind teeth promised")
ADVICE = re.compile(r"(\d+) threads? (?:is|are) missing\. Add one (new|more) (\d+)-tooth gear to make (\d+) possible:")


def run(job, *options, timeout=None):
    """Returns what the program prints for the job."""
    source = json.dumps(job)
    try:
        return subprocess.check_output([os.environ["PROGRAM"], *options], input=source, text=True, timeout=timeout)
    except subprocess.SubprocessError as error:
        error.add_note(f"job: {source}")
        raise


def read_table(text):
    """Returns each row as a dict of its cells, by title. A missing thread's row has none after Match."""
    titles, *rows = (re.split(" {2,}", line) for line in text.splitlines())
    return [dict(zip(titles, cells, strict=cells[-1] != "missing")) for cells in rows]


def gears_in(row):
    """Returns the row's two, three or four gears, in order from the drive shaft to the lead screw."""
    return [int(row[title]) for title in "ABCD" if row[title] != "-"]


class Chart:
    """A printed chart. `rows` is its first table, and `gained` is the one under its advice, if it has any."""

    def __init__(self, text):
        self.text = text
        _, first, self.summary, *second, self.legend = text.split("\n\n")
        self.rows, self.gained, self.advice = read_table(first), [], None
        if second:
            missing, kind, teeth, promised = ADVICE.fullmatch(self.summary).groups()
            self.advice = Advice(int(missing), kind, int(teeth), int(promised))
            [self.gained] = map(read_table, second)

    def setups(self):
        """Returns the rows of both tables that have gears."""
        return [row for row in self.rows + self.gained if row["Match"] != "missing"]
