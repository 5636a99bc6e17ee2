"""Matches gear ratios to threads, in exact fractions. This is the Python side of matcher.stet."""
from bisect import bisect_left, bisect_right
from collections import Counter
from fractions import Fraction
from math import prod

from stet import Train


def ratio_of(*pairs):
    return Fraction(prod(pair.driver for pair in pairs), prod(pair.driven for pair in pairs))


def gears_of(pairs):
    return [teeth for pair in pairs for teeth in pair]


def lacking(pairs, stock):
    """Lists each copy of a gear that the pairs need and the stock doesn't have."""
    gears = gears_of(pairs)
    return [teeth for teeth in set(gears) for _ in range(gears.count(teeth) - stock[teeth])]


def target_of(thread, lead):
    """Returns the ratio that cuts the thread exactly, and how far from it a ratio may be."""
    ratio = Fraction(thread.pitch.numerator, thread.pitch.denominator) / Fraction(lead.numerator, lead.denominator)
    return ratio, ratio * Fraction(thread.tolerance_mm) / Fraction(thread.length_mm)


class SortedPairs:
    """Pairs in order of their ratios, so that half of a train can be looked up from the other half."""

    def __init__(self, pairs):
        self.pairs = sorted(pairs, key=ratio_of)
        self.ratios = [ratio_of(pair) for pair in self.pairs]

    def __iter__(self):
        return zip(self.ratios, self.pairs)

    def between(self, low, high):
        start = bisect_left(self.ratios, low)
        if start == len(self.ratios) or self.ratios[start] > high:
            return []  # This is the usual case, and it needs no second search.
        return self.pairs[start : bisect_right(self.ratios, high, start)]


class Choice:
    """The best train that fits, of those offered so far. Only a ratio from low to high can improve on it."""

    def __init__(self, ratio, slack, fits):
        self.ratio, self.fits = ratio, fits
        self.low, self.high = ratio - slack, ratio + slack
        self.train = self.rank = None

    def offer(self, pairs):
        gears = gears_of(pairs)
        error = abs(ratio_of(*pairs) - self.ratio)
        rank = (error, len(gears), sum(gears), gears)
        if self.rank is not None and rank >= self.rank:
            return

        train = Train.two(*pairs) if len(pairs) == 1 else Train.four(*pairs)
        if self.fits(train):
            self.train, self.rank = train, rank
            self.low, self.high = self.ratio - error, self.ratio + error


class Places:
    """The pairs that can mesh in each place of a train."""

    def __init__(self, meshes):
        self.direct, self.first, self.second = map(SortedPairs, (meshes.direct, meshes.first, meshes.second))


def twos(window, direct):
    return ((pair,) for pair in direct.between(window.low, window.high))


def fours(window, firsts, seconds):
    """Yields the trains whose ratios are in the window, which the caller may narrow as it goes."""
    for ratio, first in firsts:
        for second in seconds.between(window.low / ratio, window.high / ratio):
            yield first, second


def best_trains(search, fits):
    stock, owned = Counter(search.inventory), Places(search.meshes)

    def best_train(thread):
        choice = Choice(*target_of(thread, search.lead), fits)
        for trains in twos(choice, owned.direct), fours(choice, owned.first, owned.second):
            for pairs in trains:
                if not lacking(pairs, stock):
                    choice.offer(pairs)
        return choice.train

    return [best_train(thread) for thread in search.threads]
