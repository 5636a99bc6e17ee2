"""Matches gear ratios to threads, in exact fractions. This is the Python side of matcher.stet.

Until it's chosen, a train is a tuple of its gears, in order from the drive shaft to the lead screw. A Window is the
ratios that a search will accept, and Trains looks up the trains in a window. matcher.stet calls best_trains and
best_trains_by_extra, which keep the train with the best Rank.
"""
from bisect import bisect_left, bisect_right
from collections import Counter, defaultdict, namedtuple
from copy import copy
from fractions import Fraction
from functools import partial
from itertools import accumulate, chain, compress, repeat
from math import inf
from operator import attrgetter

from stet import Pair, Train


def ratio_of(gears):
    match gears:
        case (a, d) | (a, _, d):
            return Fraction(a, d)
        case a, b, c, d:
            return Fraction(a * c, b * d)


def train_of(gears):
    match gears:
        case a, d:
            return Train.two(Pair(a, d))
        case a, idler, d:
            return Train.three(Pair(a, d), idler)
        case a, b, c, d:
            return Train.four(Pair(a, b), Pair(c, d))


def lacking(gears, stock):
    """Lists each copy of a gear that the train needs and the stock doesn't have."""
    return [teeth for teeth in set(gears) for _ in range(gears.count(teeth) - stock[teeth])]


# A train's error in ratio, and then what breaks a tie. The least is best.
Rank = namedtuple("Rank", "error count teeth gears")


class Window:
    """The ratio that cuts a thread exactly, and how far from it a ratio may be. A window never changes."""

    def __init__(self, ratio, max_error):
        self.ratio, self.max_error = ratio, max_error
        self.low, self.high = (ratio - max_error).as_integer_ratio(), (ratio + max_error).as_integer_ratio()

    def rank(self, gears):
        return Rank(abs(ratio_of(gears) - self.ratio), len(gears), sum(gears), gears)

    def prefers(self, rank, best):
        """Returns whether a train is in the window and beats the best so far, which may be None."""
        return (best is None or rank < best) and rank.error <= self.max_error


def tolerance_of(thread, lead):
    """Returns the window of the ratios that are within the thread's tolerance."""
    ratio = Fraction(thread.pitch.numerator, thread.pitch.denominator) / Fraction(lead.numerator, lead.denominator)
    return Window(ratio, ratio * Fraction(thread.tolerance_mm) / Fraction(thread.length_mm))


class SortedPairs:
    """Pairs in order of their ratios, so that half of a train can be looked up from the other half.

    The index is in floats, which compare many times faster than fractions. Each float is one division of two
    integers, so it's correctly rounded, and rounding keeps order. A lookup may therefore return a pair too many,
    which Window.prefers rejects, but never one too few.
    """

    def __init__(self, pairs):
        self.pairs = sorted(pairs, key=lambda pair: pair.driver / pair.driven)
        self.index = [pair.driver / pair.driven for pair in self.pairs]

    def without(self, sizes):
        """Returns the pairs that have no gear of these sizes."""
        is_kept = list(map(sizes.isdisjoint, self.pairs))
        rest = copy(self)
        rest.pairs, rest.index = list(compress(self.pairs, is_kept)), list(compress(self.index, is_kept))
        return rest

    def completing(self, window, driver=1, driven=1):
        """Returns the pairs that bring a ratio of driver / driven into the window."""
        (low_top, low_bottom), (high_top, high_bottom) = window.low, window.high
        low, high = low_top * driven / (low_bottom * driver), high_top * driven / (high_bottom * driver)
        start = bisect_left(self.index, low)

        # Most lookups find nothing, and needn't search for where it ends.
        if start == len(self.index) or self.index[start] > high:
            return ()
        return self.pairs[start:bisect_right(self.index, high, start)]


def fewest_teeth_asked(halves, sizes):
    """For each size on the stud, returns the fewest teeth in all that a half which allows it asks of a pair."""
    halves = sorted(halves, key=attrgetter("max_on_stud"))
    fewest, asked = inf, {}
    for size in sorted(sizes, reverse=True):
        while halves and halves[-1].max_on_stud >= size:
            fewest = min(fewest, halves.pop().min_teeth)
        asked[size] = fewest
    return asked


def satisfied(halves, offered):
    """Returns the halves that admit some pair, given the most teeth that a pair offers for each size on the stud."""
    sizes = sorted(offered)
    most_before = list(accumulate((offered[size] for size in sizes), max, initial=-inf))
    return [half for half in halves if most_before[bisect_right(sizes, half.max_on_stud)] >= half.min_teeth]


def with_partners(halves, pairs, on_stud):
    """Returns the halves that admit one of the pairs, and the pairs that one of the halves admits.

    The rest are in no train that fits, and a wide window would have each half try each pair to find that out.
    """
    asked = fewest_teeth_asked(halves, set(map(on_stud, pairs)))

    # There can be millions of pairs, so one pass both picks them and notes what they offer.
    admitted, offered = [], defaultdict(int)
    for pair in pairs:
        size, teeth = on_stud(pair), pair.driver + pair.driven
        if teeth >= asked[size]:
            admitted.append(pair)
            if teeth > offered[size]:
                offered[size] = teeth
    return satisfied(halves, offered), admitted


class Fours:
    """The trains of four that fit, and have one of the halves in one place and one of the pairs in the other."""

    def __init__(self, halves, pairs, is_half_first):
        self.is_half_first = is_half_first
        self.halves, pairs = with_partners(halves, pairs, on_stud=attrgetter("driver" if is_half_first else "driven"))
        self.pairs = SortedPairs(pairs)

    def without(self, sizes):
        rest = copy(self)
        rest.pairs = self.pairs.without(sizes)
        return rest

    def with_half(self, half, window):
        known, max_on_stud, min_teeth = half
        pairs = self.pairs.completing(window, known.driver, known.driven)
        if self.is_half_first:
            for second in pairs:
                if second.driver <= max_on_stud and second.driver + second.driven >= min_teeth:
                    yield known + second
        else:
            for first in pairs:
                if first.driven <= max_on_stud and first.driver + first.driven >= min_teeth:
                    yield first + known


class Trains:
    """Some of the trains that fit the machine, ready to be looked up by ratio. They may not be in stock."""

    def __init__(self, inventory, twos, ends, fours):
        self.owned_sizes = sorted(set(inventory))
        self.twos, self.ends, self.idlers, self.fours = SortedPairs(twos), SortedPairs(ends), ends, fours

    def without(self, sizes):
        """Returns the trains that have no gear of these sizes, which mustn't be owned ones."""
        rest = copy(self)
        rest.twos, rest.ends = self.twos.without(sizes), self.ends.without(sizes)
        rest.fours = [fours.without(sizes) for fours in self.fours]
        return rest

    def lookups(self, routes):
        """Yields functions that each give some of the trains in a window, and between them all that the routes allow.

        There's one for each half, so that a caller can use a narrower window for the next.
        """
        if routes.direct:
            yield self.twos_in
        if routes.by_stud:
            yield self.threes_in
            for fours in self.fours:
                yield from map(partial, repeat(fours.with_half), fours.halves)

    def within(self, window, routes):
        for lookup in self.lookups(routes):
            yield from lookup(window)

    def twos_in(self, window):
        return map(tuple, self.twos.completing(window))

    def threes_in(self, window):
        """Yields the trains of three that are worth trying, of those whose idler is of an owned size.

        The smallest idler that's in stock wins. The ends can use up two sizes at most, so it's among the first three.
        """
        for ends in self.ends.completing(window):
            for at in self.fitting(ends, self.owned_sizes)[:3]:
                yield ends.driver, self.owned_sizes[at], ends.driven

    def fitting(self, ends, sizes):
        """Returns the positions of the idlers that fit between the ends, in a sorted list of sizes."""
        idlers = self.idlers[ends]
        return range(bisect_left(sizes, idlers.min), bisect_right(sizes, idlers.max))


def trains_of_owned_sizes(search):
    seconds = [half.pair for half in search.second_halves]
    return Trains(search.inventory, search.twos, search.ends, [Fours(search.first_halves, seconds, is_half_first=True)])


def trains_with_new_size(search, places):
    """There are many more new pairs than owned ones, so it's always the new pair that's looked up."""
    fours = [
        Fours(search.first_halves, places.second, is_half_first=True),
        Fours(search.second_halves, places.first, is_half_first=False),
    ]
    return Trains(search.inventory, places.twos, places.ends, fours)


def best_train(window, routes, owned, stock):
    """Returns the best train that's in stock, or None."""
    best = None
    for lookup in owned.lookups(routes):
        for gears in lookup(window):
            if not lacking(gears, stock) and window.prefers(rank := window.rank(gears), best):
                # No train that's less accurate can win now, so the lookups that remain get a narrower window.
                best, window = rank, Window(window.ratio, rank.error)
    return train_of(best.gears) if best else None


def best_trains(search):
    stock, owned = Counter(search.inventory), trains_of_owned_sizes(search)
    return [
        best_train(tolerance_of(thread, search.lead), routes, owned, stock)
        for thread, routes in zip(search.threads, search.routes)
    ]


def widening(tolerance, size_count):
    """Yields windows that grow to the whole tolerance, from about the gap between two owned pairs' ratios."""
    error = tolerance.ratio / (1 + size_count**2)
    while error < tolerance.max_error:
        yield Window(tolerance.ratio, error)
        error *= 8
    yield tolerance


class ExtraGearSearch:
    """Finds the trains that lack just one gear, which is either another copy of an owned size or a new size."""

    def __init__(self, search, extras):
        self.stock, self.allowed, self.new_sizes = Counter(search.inventory), extras.sizes, set(extras.new_sizes)
        self.owned, self.new = trains_of_owned_sizes(search), trains_with_new_size(search, extras.places)

    def best_by_extra(self, tolerance, routes):
        """Returns one thread's best train for each extra gear that gives it one."""
        best = {}

        # A loose tolerance can admit millions of trains, so the window starts narrow. A new size is settled once it
        # has a train, since a wider window can't give it a better one.
        for window in widening(tolerance, len(self.stock)):
            for gears in self.candidates(window, routes, settled=best.keys() & self.new_sizes):
                match lacking(gears, self.stock):
                    case [extra] if self.allowed.min <= extra <= self.allowed.max:
                        if window.prefers(rank := window.rank(gears), best.get(extra)):
                            best[extra] = rank
        return {extra: train_of(rank.gears) for extra, rank in best.items()}

    def candidates(self, window, routes, settled):
        """Returns the trains in the window that are worth trying, but none with a new size that's settled."""
        new = self.new.without(settled) if settled else self.new
        return chain(
            self.owned.within(window, routes),
            new.within(window, routes),
            self.threes_with_new_idler(window, self.new_sizes - settled) if routes.by_stud else (),
        )

    def threes_with_new_idler(self, window, new_sizes):
        """Yields the best train for each size as an idler. The best ends go first, and take each size that fits."""
        sizes = sorted(new_sizes)
        usable = [
            ends
            for ends in self.owned.ends.completing(window)
            if self.owned.fitting(ends, sizes) and not lacking(ends, self.stock)
        ]
        for ends in sorted(usable, key=window.rank):
            for at in reversed(self.owned.fitting(ends, sizes)):
                yield ends.driver, sizes.pop(at), ends.driven


def best_trains_by_extra(search, extras):
    finder = ExtraGearSearch(search, extras)
    by_thread = [
        finder.best_by_extra(tolerance_of(thread, search.lead), routes)
        for thread, routes in zip(search.threads, search.routes)
    ]
    return {extra: [trains.get(extra) for trains in by_thread] for extra in set().union(*by_thread)}
