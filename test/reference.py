"""Works out a job's whole chart and plate another way, for the scripts to compare with the program's.

It shares no code with src/, and has no floats. The program looks up one pair of gears from the other. This instead
finds the products A*C and B*D whose ratio is within tolerance, and tries every way to make them. It tries every
size as an idler.
"""
import json
from bisect import bisect_left, bisect_right
from collections import Counter, defaultdict
from decimal import Decimal
from fractions import Fraction
from itertools import product
from math import ceil, floor, prod

INCH = Fraction("25.4")
DISTANCES = ["drive_to_stud", "stud_to_screw", "drive_to_screw"]


def millimeters(pitch):
    number, unit = pitch.split()
    return {"mm": Fraction(number), "in": Fraction(number) * INCH, "tpi": INCH / Fraction(number)}[unit]


def decimal(value):
    return f"{Decimal(value.numerator) / value.denominator:f}"


def six_places(millionths):
    return f"{millionths // 10**6}.{millionths % 10**6:06}"


def signed(error):
    return f"{'+' if error > 0 else '-'}{six_places(ceil(abs(error) * 10**6))}" if error else "0"


class Products:
    """Groups of gears, in order of the product of their teeth."""

    def __init__(self, groups):
        self.groups = defaultdict(list)
        for group in groups:
            self.groups[prod(group)].append(group)
        self.products = sorted(self.groups)

    def driving(self, driven, low, high):
        """Yields each train of these drivers and those driven gears whose ratio is from low to high."""
        for bottom, driven_groups in driven.groups.items():
            start = bisect_left(self.products, -(-low.numerator * bottom // low.denominator))
            end = bisect_right(self.products, high.numerator * bottom // high.denominator)
            for top in self.products[start:end]:
                for drivers, followers in product(self.groups[top], driven_groups):
                    yield tuple(teeth for pair in zip(drivers, followers) for teeth in pair)


class Reference:
    def __init__(self, source):
        job = json.loads(source, parse_float=Fraction)
        self.machine, self.threads, self.stock = job["machine"], job["threads"], Counter(job["gears"])
        self.lead, self.module = millimeters(self.machine["lead"]), Fraction(self.machine["module_mm"])
        self.spacing = {name: (limits["min"], limits["max"]) for name, limits in self.machine["spacing_mm"].items()}
        self.direction = self.machine.get("direction")

        # A larger gear would reach past the farthest that another shaft can be.
        most = ceil(2 * max(high for _, high in self.spacing.values()) / self.module)
        extras = job.get("extra_gear", {"min": 18, "max": 200})
        self.extras = range(extras["min"], min(extras["max"], most) + 1)
        self.sizes_tried = f"{extras['min']} to {extras['max']} teeth"

        owned = list(self.stock)
        new = [teeth for teeth in self.extras if teeth not in self.stock and self.can_be_bored(teeth)]
        ones, twos = Products(product(owned)), Products(product(owned, owned))
        new_ones, new_twos = Products(product(new)), Products([*product(owned, new), *product(new, owned)])
        self.owned_sizes = [(ones, ones), (twos, twos)]
        self.one_new_size = [(ones, new_ones), (new_ones, ones), (twos, new_twos), (new_twos, twos)]
        self.idlers = owned + new if self.machine.get("idler") else []

    def can_be_bored(self, teeth):
        return self.module * (teeth - Fraction("2.5")) > self.machine["shaft_diameter_mm"]

    def has_room_for_stud(self, train, span):
        """The places that clear each gear make a ring around its shaft, and the two rings have to meet."""
        rings = []
        for teeth, name in zip(train, ("drive_to_stud", "stud_to_screw")):
            low, high = self.spacing[name]
            clear = (self.module * (teeth + 2) + self.machine["shaft_diameter_mm"]) / 2 + self.machine["clearance_mm"]
            rings.append((max(low, clear), high))

        return all(
            inner <= outer and span <= outer + other_outer and inner <= span + other_outer
            for (inner, outer), (_, other_outer) in (rings, rings[::-1])
        )

    def distances(self, train):
        """Returns the distances between the shafts, by name, or None if the train doesn't fit."""
        meshed = [self.module * sum(pair) / 2 for pair in (train[:2], train[-2:])]
        if len(train) == 2:
            if not self.has_room_for_stud(train, meshed[0]):
                return None
            apart, shafts = {"drive_to_screw": meshed[0]}, ["drive", "screw"]
        else:
            span = Fraction(min(sum(meshed), self.spacing["drive_to_screw"][1]))
            if span < abs(meshed[0] - meshed[1]):
                return None
            apart = {"drive_to_stud": meshed[0], "stud_to_screw": meshed[1], "drive_to_screw": span}
            shafts = ["drive", *("stud" for _ in train[1:-1]), "screw"]
            between_ends = span - self.module * (train[0] + 2) / 2 - self.module * (train[-1] + 2) / 2
            if len(train) == 3 and between_ends < self.machine["clearance_mm"]:
                return None

        for name, distance in apart.items():
            low, high = self.spacing[name]
            largest = max(teeth for teeth, shaft in zip(train, shafts) if shaft in name)
            gap = distance - (self.module * (largest + 2) + self.machine["shaft_diameter_mm"]) / 2
            if not low <= distance <= high or gap < self.machine["clearance_mm"]:
                return None
        return apart

    def reverser(self, thread, train):
        """Returns how a reverser would have to be set."""
        forward_cuts = self.direction["stud_cuts"]
        if len(train) == 2:
            forward_cuts = {"left": "right", "right": "left"}[forward_cuts]
        return "forward" if forward_cuts == thread.get("hand", "right") else "reverse"

    def cut(self, train):
        if len(train) == 3:
            return self.lead * Fraction(train[0], train[2])
        return self.lead * Fraction(prod(train[::2]), prod(train[1::2]))

    def error(self, thread, train):
        wanted = millimeters(thread["pitch"])
        return thread["length_mm"] / wanted * (self.cut(train) - wanted)

    def by_lacking_gears(self, thread, choices):
        """Groups the trains that are within the thread's tolerance by the gears that they lack."""
        ratio = millimeters(thread["pitch"]) / self.lead
        slack = ratio * thread.get("tolerance_mm", 0) / thread["length_mm"]
        found = defaultdict(list)
        for drivers, driven in choices:
            for train in drivers.driving(driven, ratio - slack, ratio + slack):
                with_idlers = [(train[0], idler, train[1]) for idler in self.idlers] if len(train) == 2 else []
                for gears in train, *with_idlers:
                    found[tuple((Counter(gears) - self.stock).elements())].append(gears)
        return found

    def best(self, thread, trains):
        if self.direction and not self.direction["reverser"]:
            trains = [train for train in trains if self.reverser(thread, train) == "forward"]
        ranked = sorted(trains, key=lambda train: (abs(self.error(thread, train)), len(train), sum(train), train))
        return next(filter(self.distances, ranked), None)

    def best_owned(self, thread):
        return self.best(thread, self.by_lacking_gears(thread, self.owned_sizes)[()])

    def best_extra(self, missing):
        """Returns the gear, and the threads that it gives with their trains, of which there may be none."""
        gains = defaultdict(list)
        for thread in missing:
            found = self.by_lacking_gears(thread, self.owned_sizes + self.one_new_size)
            for extra in self.extras:
                if train := self.best(thread, found[extra,]):
                    gains[extra].append((thread, train))

        def rank(extra):
            return len(gains[extra]), sum(self.error(*setup) == 0 for setup in gains[extra]), -extra

        extra = max(self.extras, key=rank, default=None)
        return extra, gains[extra]

    def row(self, thread, train):
        hand = [thread.get("hand", "right")] if self.direction else []
        wanted = " ".join([thread["name"], thread["pitch"], *hand, decimal(Fraction(thread["length_mm"]))])
        if train is None:
            return f"{wanted} missing"

        error, apart = self.error(thread, train), self.distances(train)
        a, *on_stud, d = train
        return " ".join(map(str, [
            wanted, "approximate" if error else "exact", a, *[*on_stud, "-", "-"][:2], d,
            six_places(floor(self.cut(train) * 10**6 + Fraction(1, 2))),
            signed(error),
            *(decimal(apart[name]) if name in apart else "-" for name in DISTANCES),
            *([self.reverser(thread, train)] if self.direction and self.direction["reverser"] else []),
        ]))

    def chart(self):
        """Returns the chart's lines, without its titles, legend or alignment."""
        setups = [(thread, self.best_owned(thread)) for thread in self.threads]
        lines = [f"Setup chart for a lead of {self.machine['lead']}", *(self.row(*setup) for setup in setups)]
        missing = [thread for thread, train in setups if train is None]
        if not missing:
            return lines + ["No thread is missing, so no extra gear is needed."]

        summary = f"{len(missing)} {'thread is' if len(missing) == 1 else 'threads are'} missing."
        extra, gained = self.best_extra(missing)
        if not gained:
            return lines + [f"{summary} No single extra gear of {self.sizes_tried} would help."]

        gear = f"one {'more' if extra in self.stock else 'new'} {extra}-tooth gear"
        lines.append(f"{summary} Add {gear} to make {len(gained)} possible:")
        return lines + [self.row(*setup) for setup in gained]

    def plate(self, legend):
        """Returns the plate's lines as they're printed, given those that it shares with the chart's legend."""
        rows = []
        for thread in self.threads:
            if train := self.best_owned(thread):
                a, *on_stud, d = map(str, train)
                b, c = [*on_stud, "-", "-"][:2]
                row = {
                    "Pitch": thread["pitch"], "Hand": thread.get("hand", "right"),
                    "Match": "approximate" if self.error(thread, train) else "exact", "A": a, "B": b, "C": c, "D": d,
                    "Error": signed(self.error(thread | {"length_mm": 100}, train)),
                    "Reverser": self.direction and self.reverser(thread, train),
                }
                if row not in rows:
                    rows.append(row)

        titles = ["Pitch", *(["Hand"] if self.direction else []), "Match", "A", "B", "C", "D"]
        if any(row["Match"] == "approximate" for row in rows):
            titles.append("Error")
        if rows and self.direction and self.direction["reverser"]:
            titles.append("Reverser")
        columns = []
        for title in titles:
            cells = [title, *(row[title] for row in rows)]
            pad = str.rjust if title in ("A", "B", "C", "D", "Error") else str.ljust
            columns.append([pad(cell, max(map(len, cells))) for cell in cells])

        table = ["  ".join(cells).rstrip() for cells in zip(*columns)]
        lines = [f"Change gears for a lead of {self.machine['lead']}", "", *table, "", *legend]
        if len(set(self.spacing["drive_to_screw"])) > 1:
            lines.append("With gears on the stud, set A and D as far apart as the machine and the gears allow.")
        if "Error" in titles:
            lines.append("Error is in mm for each 100 mm of thread, and + means too long.")
        return lines
