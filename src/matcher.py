"""Matches gear ratios to threads, in exact fractions. This is the Python side of matcher.stet.

Until it's chosen, a train is a tuple of its gears, in order from the drive shaft to the lead screw.
"""
from bisect import bisect_left, bisect_right
from collections import Counter, defaultdict
from copy import copy
from fractions import Fraction
from itertools import accumulate, chain, compress
from math import inf
from operator import attrgetter

from stet import Pair, Train


def ratio_of(gears):
    match gears:
        case (a, d) | (a, _, d):
            return Fraction(a, d)
        case a, b, c, d:
            return Fraction(a * c, b * d)


def train_of(gears):
    match gears:
        case a, d:
            return Train.two(Pair(a, d))
        case a, idler, d:
            return Train.three(Pair(a, d), idler)
        case a, b, c, d:
            return Train.four(Pair(a, b), Pair(c, d))


def lacking(gears, stock):
    """Lists each copy of a gear that the train needs and the stock doesn't have."""
    return [teeth for teeth in set(gears) for _ in range(gears.count(teeth) - stock[teeth])]


class Window:
    """The ratio that cuts a thread exactly, and how far from it a ratio may be."""

    def __init__(self, thread, lead):
        pitch = Fraction(thread.pitch.numerator, thread.pitch.denominator)
        self.ratio = pitch / Fraction(lead.numerator, lead.denominator)
        self.allow(self.ratio * Fraction(thread.tolerance_mm) / Fraction(thread.length_mm))

    def allow(self, error):
        self.max_error = error
        self.low = (self.ratio - error).as_integer_ratio()
        self.high = (self.ratio + error).as_integer_ratio()

    def rank(self, gears):
        """Returns the train's error, and then what breaks a tie. The least is best."""
        return abs(ratio_of(gears) - self.ratio), len(gears), sum(gears), gears


class SortedPairs:
    """Pairs in order of their ratios, so that half of a train can be looked up from the other half.

    The index is in floats, which compare many times faster than fractions. Each float is one division of two
    integers, so it's correctly rounded, and rounding keeps order. A lookup may therefore return a pair too many,
    which Choice rejects, but never one too few.
    """

    def __init__(self, pairs):
        self.pairs = sorted(pairs, key=lambda pair: pair.driver / pair.driven)
        self.index = [driver / driven for driver, driven in self.pairs]

    def without(self, sizes):
        """Returns the pairs that have no gear of these sizes."""
        is_kept = list(map(sizes.isdisjoint, self.pairs))
        rest = copy(self)
        rest.pairs, rest.index = list(compress(self.pairs, is_kept)), list(compress(self.index, is_kept))
        return rest

    def completing(self, window, driver=1, driven=1):
        """Returns the pairs that bring a ratio of driver / driven into the window."""
        (low_top, low_bottom), (high_top, high_bottom) = window.low, window.high
        start = bisect_left(self.index, low_top * driven / (low_bottom * driver))
        end = bisect_right(self.index, high_top * driven / (high_bottom * driver), start)
        return self.pairs[start:end]


class Choice:
    """The best train in the window, of those offered so far."""

    def __init__(self, window):
        self.window = window
        self.train = self.rank = self.error = None

    def offer(self, gears):
        """Returns whether the gears became the best train."""
        rank = self.window.rank(gears)
        error = rank[0]
        if error > self.window.max_error or (self.rank is not None and rank >= self.rank):
            return False

        self.train, self.rank, self.error = train_of(gears), rank, error
        return True


class Frontier:
    """Looks up the greatest y of the points whose x is at most a given one."""

    def __init__(self, points):
        ordered = sorted(points)
        self.xs = [x for x, _ in ordered]
        self.ys = list(accumulate((y for _, y in ordered), max, initial=-inf))

    def greatest_up_to(self, x):
        return self.ys[bisect_right(self.xs, x)]


def with_partners(halves, pairs, on_stud):
    """Returns the halves that admit one of the pairs, and the pairs that one of the halves admits.

    The rest are in no train that fits, and a wide window would have each half try each pair to find that out.
    """
    # With both signs turned, this finds the fewest teeth that are asked for by a half that allows a size on the stud.
    asked = Frontier((-half.max_on_stud, -half.min_teeth) for half in halves)
    fewest = {size: -asked.greatest_up_to(-size) for size in set(map(on_stud, pairs))}

    admitted, most = [], defaultdict(int)
    for pair in pairs:
        size, teeth = on_stud(pair), pair.driver + pair.driven
        if teeth >= fewest[size]:
            admitted.append(pair)
            if teeth > most[size]:
                most[size] = teeth

    offered = Frontier(most.items())
    return [half for half in halves if offered.greatest_up_to(half.max_on_stud) >= half.min_teeth], admitted


class Places:
    """The pairs that can go in each place of a train, and the owned halves that make a train of four with them."""

    def __init__(self, search, twos, ends, first, second):
        self.first_halves, second = with_partners(search.first_halves, second, attrgetter("driver"))
        self.second_halves, first = with_partners(search.second_halves, first, attrgetter("driven"))
        self.direct, self.first, self.second = map(SortedPairs, (twos, first, second))
        self.ends, self.idlers = SortedPairs(ends), ends

    @classmethod
    def owned(cls, search):
        first, second = ([half.pair for half in halves] for halves in (search.first_halves, search.second_halves))
        return cls(search, search.twos, search.ends, first, second)

    def without(self, sizes):
        rest = copy(self)
        rest.direct, rest.first, rest.second, rest.ends = (
            pairs.without(sizes) for pairs in (self.direct, self.first, self.second, self.ends)
        )
        return rest

    def fitting(self, ends, sizes):
        """Returns the positions of the idlers that fit between the ends, in a sorted list of sizes."""
        idlers = self.idlers[ends]
        return range(bisect_left(sizes, idlers.min), bisect_right(sizes, idlers.max))


def twos(window, direct):
    return map(tuple, direct.completing(window))


def threes(window, places, inventory):
    """Yields the trains of three in the window that are worth trying, of those whose idler is of an owned size.

    The smallest idler that's in stock wins. The ends can use up two sizes at most, so it's among the first three.
    """
    sizes = sorted(set(inventory))
    for ends in places.ends.completing(window):
        for at in places.fitting(ends, sizes)[:3]:
            yield ends.driver, sizes[at], ends.driven


def threes_with_new_idler(window, owned, stock, new_sizes):
    """Yields the best train for each new size as an idler. The best ends go first, and take each size that fits."""
    sizes = sorted(new_sizes)
    usable = [ends for ends in owned.ends.completing(window) if owned.fitting(ends, sizes) and not lacking(ends, stock)]
    for ends in sorted(usable, key=window.rank):
        for at in reversed(owned.fitting(ends, sizes)):
            yield ends.driver, sizes.pop(at), ends.driven


def fours_from_first(window, halves, seconds):
    """Yields each train of four that fits and is in the window, which the caller may narrow as it goes."""
    for first, max_on_stud, min_teeth in halves:
        for second in seconds.completing(window, *first):
            if second.driver <= max_on_stud and second.driver + second.driven >= min_teeth:
                yield first + second


def fours_from_second(window, halves, firsts):
    for second, max_on_stud, min_teeth in halves:
        for first in firsts.completing(window, *second):
            if first.driven <= max_on_stud and first.driver + first.driven >= min_teeth:
                yield first + second


def owned_trains(window, routes, search, owned):
    if routes.direct:
        yield from twos(window, owned.direct)
    if routes.by_stud:
        yield from threes(window, owned, search.inventory)
        yield from fours_from_first(window, owned.first_halves, owned.second)


def trains_with_new_size(window, routes, search, new):
    """There are many more new pairs than owned ones, so it's always the new half that's looked up."""
    if routes.direct:
        yield from twos(window, new.direct)
    if routes.by_stud:
        yield from threes(window, new, search.inventory)
        yield from fours_from_first(window, new.first_halves, new.second)
        yield from fours_from_second(window, new.second_halves, new.first)


def best_trains(search):
    stock, owned = Counter(search.inventory), Places.owned(search)

    def best_train(thread, routes):
        window = Window(thread, search.lead)
        choice = Choice(window)
        for gears in owned_trains(window, routes, search, owned):
            if not lacking(gears, stock) and choice.offer(gears):
                window.allow(choice.error)
        return choice.train

    return list(map(best_train, search.threads, search.routes))


def widening(first, last):
    """Yields errors that grow until the last."""
    while first < last:
        yield first
        first *= 8
    yield last


def best_trains_by_extra(search, extras):
    stock, owned, new = Counter(search.inventory), Places.owned(search), Places(search, *extras.places)

    def best_by_extra(thread, routes):
        window = Window(thread, search.lead)
        choices, found = defaultdict(lambda: Choice(window)), {}

        # A loose tolerance can admit millions of trains. So the window starts at about the gap between two owned
        # pairs' ratios. A new size drops out once it has a train, since a wider window can't give it a better one.
        for error in widening(window.ratio / (1 + len(stock) ** 2), window.max_error):
            window.allow(error)
            unmatched = new.without(found.keys() - stock.keys()) if found else new

            # The extra gear is either another copy of a size that's owned, or a new size.
            for gears in chain(
                owned_trains(window, routes, search, owned),
                trains_with_new_size(window, routes, search, unmatched),
                threes_with_new_idler(window, owned, stock, extras.new_sizes - found.keys()) if routes.by_stud else (),
            ):
                match lacking(gears, stock):
                    case [extra] if extras.sizes.min <= extra <= extras.sizes.max:
                        if choices[extra].offer(gears):
                            found[extra] = choices[extra].train
        return found

    by_thread = list(map(best_by_extra, search.threads, search.routes))
    return {extra: [found.get(extra) for found in by_thread] for extra in set().union(*by_thread)}
