"""Matches gear ratios to threads, in exact fractions. This is the Python side of matcher.stet.

Until it's chosen, a train is a tuple of its gears, in order from the drive shaft to the lead screw.
"""
from bisect import bisect_left, bisect_right
from collections import Counter, defaultdict
from copy import copy
from fractions import Fraction
from functools import partial
from itertools import accumulate, chain, compress, repeat, starmap
from math import inf
from operator import add, attrgetter

from stet import Pair, Train


def ratio_of(gears):
    match gears:
        case (a, d) | (a, _, d):
            return Fraction(a, d)
        case a, b, c, d:
            return Fraction(a * c, b * d)


def train_of(gears):
    match gears:
        case a, d:
            return Train.two(Pair(a, d))
        case a, idler, d:
            return Train.three(Pair(a, d), idler)
        case a, b, c, d:
            return Train.four(Pair(a, b), Pair(c, d))


def lacking(gears, stock):
    """Lists each copy of a gear that the train needs and the stock doesn't have."""
    return [teeth for teeth in set(gears) for _ in range(gears.count(teeth) - stock[teeth])]


class Window:
    """The ratio that cuts a thread exactly, and how far from it a ratio may be."""

    def __init__(self, thread, lead):
        pitch = Fraction(thread.pitch.numerator, thread.pitch.denominator)
        self.ratio = pitch / Fraction(lead.numerator, lead.denominator)
        self.allow(self.ratio * Fraction(thread.tolerance_mm) / Fraction(thread.length_mm))

    def allow(self, error):
        self.max_error = error
        self.low = (self.ratio - error).as_integer_ratio()
        self.high = (self.ratio + error).as_integer_ratio()

    def rank(self, gears):
        """Returns the train's error, and then what breaks a tie. The least is best."""
        return abs(ratio_of(gears) - self.ratio), len(gears), sum(gears), gears


class SortedPairs:
    """Pairs in order of their ratios, so that half of a train can be looked up from the other half.

    The index is in floats, which compare many times faster than fractions. Each float is one division of two
    integers, so it's correctly rounded, and rounding keeps order. A lookup may therefore return a pair too many,
    which Choice rejects, but never one too few.
    """

    def __init__(self, pairs):
        self.pairs = sorted(pairs, key=lambda pair: pair.driver / pair.driven)
        self.index = [driver / driven for driver, driven in self.pairs]

    def without(self, sizes):
        """Returns the pairs that have no gear of these sizes."""
        is_kept = list(map(sizes.isdisjoint, self.pairs))
        rest = copy(self)
        rest.pairs, rest.index = list(compress(self.pairs, is_kept)), list(compress(self.index, is_kept))
        return rest

    def completing(self, window, driver=1, driven=1):
        """Returns the pairs that bring a ratio of driver / driven into the window."""
        (low_top, low_bottom), (high_top, high_bottom) = window.low, window.high
        low, high = low_top * driven / (low_bottom * driver), high_top * driven / (high_bottom * driver)
        start = bisect_left(self.index, low)

        # Most lookups find nothing, and needn't search for where it ends.
        if start == len(self.index) or self.index[start] > high:
            return ()
        return self.pairs[start:bisect_right(self.index, high, start)]


class Choice:
    """The best train in the window, of those offered so far."""

    def __init__(self, window):
        self.window = window
        self.train = self.rank = self.error = None

    def offer(self, gears):
        """Returns whether the gears became the best train."""
        rank = self.window.rank(gears)
        error = rank[0]
        if error > self.window.max_error or (self.rank is not None and rank >= self.rank):
            return False

        self.train, self.rank, self.error = train_of(gears), rank, error
        return True


def admitted_pairs(pairs, halves, on_stud):
    """Returns the pairs that one of the halves admits."""
    halves = sorted(halves, key=attrgetter("max_on_stud"))
    limits = [half.max_on_stud for half in halves]

    # The halves that allow a size on the stud are those from some position on. This is the fewest teeth that they ask.
    fewest_from = list(accumulate((half.min_teeth for half in reversed(halves)), min, initial=inf))[::-1]
    fewest = {size: fewest_from[bisect_left(limits, size)] for size in set(map(on_stud, pairs))}
    return [pair for pair in pairs if pair.driver + pair.driven >= fewest[on_stud(pair)]]


def admitting_halves(halves, pairs, on_stud):
    """Returns the halves that admit one of the pairs."""
    most = defaultdict(int)
    for size, teeth in zip(map(on_stud, pairs), starmap(add, pairs)):
        if teeth > most[size]:
            most[size] = teeth

    # The sizes that a half allows on the stud are those before some position. This is the most teeth that they offer.
    sizes = sorted(most)
    most_before = list(accumulate((most[size] for size in sizes), max, initial=-inf))
    return [half for half in halves if most_before[bisect_right(sizes, half.max_on_stud)] >= half.min_teeth]


class Fours:
    """The trains of four that fit, and have one of the halves in one place and one of the pairs in the other."""

    def __init__(self, halves, pairs, is_half_first):
        self.is_half_first = is_half_first
        on_stud = attrgetter("driver" if is_half_first else "driven")

        # Those with no partner are left out now, or a wide window would have each half try each pair in vain.
        pairs = admitted_pairs(pairs, halves, on_stud)
        self.halves = admitting_halves(halves, pairs, on_stud)
        self.pairs = SortedPairs(pairs)

    def without(self, sizes):
        rest = copy(self)
        rest.pairs = self.pairs.without(sizes)
        return rest

    def with_half(self, half, window):
        known, max_on_stud, min_teeth = half
        pairs = self.pairs.completing(window, known.driver, known.driven)
        if self.is_half_first:
            for second in pairs:
                if second.driver <= max_on_stud and second.driver + second.driven >= min_teeth:
                    yield known + second
        else:
            for first in pairs:
                if first.driven <= max_on_stud and first.driver + first.driven >= min_teeth:
                    yield first + known


class Trains:
    """Some of the trains that fit the machine, ready to be looked up by ratio. They may not be in stock."""

    def __init__(self, inventory, twos, ends, fours):
        self.owned_sizes = sorted(set(inventory))
        self.twos, self.ends, self.idlers, self.fours = SortedPairs(twos), SortedPairs(ends), ends, fours

    def without(self, sizes):
        """Returns the trains that have no gear of these sizes, which mustn't be owned ones."""
        rest = copy(self)
        rest.twos, rest.ends = self.twos.without(sizes), self.ends.without(sizes)
        rest.fours = [fours.without(sizes) for fours in self.fours]
        return rest

    def lookups(self, routes):
        """Yields functions that each give some of the trains in a window, and between them all that the routes allow.

        There's one for each half, so that a caller can use a narrower window for the next.
        """
        if routes.direct:
            yield self.twos_in
        if routes.by_stud:
            yield self.threes_in
            for fours in self.fours:
                yield from map(partial, repeat(fours.with_half), fours.halves)

    def within(self, window, routes):
        for lookup in self.lookups(routes):
            yield from lookup(window)

    def twos_in(self, window):
        return map(tuple, self.twos.completing(window))

    def threes_in(self, window):
        """Yields the trains of three that are worth trying, of those whose idler is of an owned size.

        The smallest idler that's in stock wins. The ends can use up two sizes at most, so it's among the first three.
        """
        for ends in self.ends.completing(window):
            for at in self.fitting(ends, self.owned_sizes)[:3]:
                yield ends.driver, self.owned_sizes[at], ends.driven

    def fitting(self, ends, sizes):
        """Returns the positions of the idlers that fit between the ends, in a sorted list of sizes."""
        idlers = self.idlers[ends]
        return range(bisect_left(sizes, idlers.min), bisect_right(sizes, idlers.max))


def trains_of_owned_sizes(search):
    seconds = [half.pair for half in search.second_halves]
    return Trains(search.inventory, search.twos, search.ends, [Fours(search.first_halves, seconds, is_half_first=True)])


def trains_with_new_size(search, places):
    """There are many more new pairs than owned ones, so it's always the new pair that's looked up."""
    fours = [
        Fours(search.first_halves, places.second, is_half_first=True),
        Fours(search.second_halves, places.first, is_half_first=False),
    ]
    return Trains(search.inventory, places.twos, places.ends, fours)


def threes_with_new_idler(window, owned, stock, new_sizes):
    """Yields the best train for each new size as an idler. The best ends go first, and take each size that fits."""
    sizes = sorted(new_sizes)
    usable = [ends for ends in owned.ends.completing(window) if owned.fitting(ends, sizes) and not lacking(ends, stock)]
    for ends in sorted(usable, key=window.rank):
        for at in reversed(owned.fitting(ends, sizes)):
            yield ends.driver, sizes.pop(at), ends.driven


def best_trains(search):
    stock, owned = Counter(search.inventory), trains_of_owned_sizes(search)

    def best_train(thread, routes):
        window = Window(thread, search.lead)
        choice = Choice(window)
        for gears in owned.within(window, routes):
            if not lacking(gears, stock) and choice.offer(gears):
                window.allow(choice.error)
        return choice.train

    return list(map(best_train, search.threads, search.routes))


def widening(first, last):
    """Yields errors that grow until the last."""
    while first < last:
        yield first
        first *= 8
    yield last


def best_trains_by_extra(search, extras):
    stock = Counter(search.inventory)
    owned, new = trains_of_owned_sizes(search), trains_with_new_size(search, extras.places)

    def best_by_extra(thread, routes):
        window = Window(thread, search.lead)
        choices, found = defaultdict(lambda: Choice(window)), {}

        # A loose tolerance can admit millions of trains. So the window starts at about the gap between two owned
        # pairs' ratios. A new size drops out once it has a train, since a wider window can't give it a better one.
        for error in widening(window.ratio / (1 + len(stock) ** 2), window.max_error):
            window.allow(error)
            unmatched = new.without(found.keys() - stock.keys()) if found else new

            # The extra gear is either another copy of a size that's owned, or a new size.
            for gears in chain(
                owned.within(window, routes),
                unmatched.within(window, routes),
                threes_with_new_idler(window, owned, stock, extras.new_sizes - found.keys()) if routes.by_stud else (),
            ):
                match lacking(gears, stock):
                    case [extra] if extras.sizes.min <= extra <= extras.sizes.max:
                        if choices[extra].offer(gears):
                            found[extra] = choices[extra].train
        return found

    by_thread = list(map(best_by_extra, search.threads, search.routes))
    return {extra: [found.get(extra) for found in by_thread] for extra in set().union(*by_thread)}
