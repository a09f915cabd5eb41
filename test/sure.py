#!/usr/bin/env python3
# Runs the built program, $PROGRAM, with --sure on charts of sixteen species. It follows every path
# of the printed key in exact fractions, and checks where it stops, its endings and its figures.
import math
import random
import re
from fractions import Fraction
from functools import cache

from hard_charts import close, scattered
from program import csv_of, key_for, read_couplets

SPECIES = range(16)
FEATURES = {"yes": (0, 0), "either": (0, 1), "no": (1, 1)}


def feature(rng, either):
    return rng.choices(list(FEATURES), [(1 - either) / 2, either, (1 - either) / 2], k=len(SPECIES))


def steps(number):
    return int(number.replace(".", ""))


def range_of(cell):
    return FEATURES.get(cell) or tuple(map(steps, cell.split("-")))


def rounded_down(part):
    tenths = math.floor(1000 * part)
    return f"{tenths // 10}.{tenths % 10}%"


class Chart:
    def __init__(self, rng, columns, percent):
        self.frequencies = [rng.choice([0, 1, 2, 5, 20, 20, 50, 100]) for _ in SPECIES]
        self.costs = [rng.choice([0, 1, 1, 2, 2, 3, 4, 5]) for _ in columns]
        self.columns = columns
        self.ranges = [list(map(range_of, cells)) for cells in columns]
        self.percent = percent

    def printed_key(self, seconds):
        text = csv_of(self.frequencies, self.costs, zip(*self.columns))
        return key_for(text, "--sure", self.percent, seconds=seconds)

    def within(self, t, species, window):
        low, high = self.ranges[t][species]
        return max(low, window[0]), min(high, window[1])

    def can_narrow(self, t, candidates, window=(-math.inf, math.inf)):
        return len({self.within(t, s, window) for s in candidates}) > 1

    # `parts` has, for each candidate, the part of its specimens that give the answers so far.
    def narrowed(self, parts, t, before, after):
        def count(species, window):
            low, high = self.within(t, species, window)
            return high - low + 1

        left = [s for s in parts if count(s, after) > 0]
        return {s: parts[s] * Fraction(count(s, after), count(s, before)) for s in left}

    def weights(self, parts):
        return {s: self.frequencies[s] * part for s, part in parts.items()}

    def is_sure(self, parts):
        weights = self.weights(parts).values()
        return 100 * max(weights) >= self.percent * sum(weights) > 0

    def ending(self, parts):
        weights = self.weights(parts)
        total = sum(weights.values())
        names = []
        for s in sorted(weights, key=lambda s: (-weights[s], s)):
            share = ""
            if len(weights) > 1 and total > 0:
                percent = math.floor(100 * weights[s] / total + Fraction(1, 2))
                share = " (" + {0: "<1", 100: ">99"}.get(percent, str(percent)) + "%)"
            names.append(f"S{s}{share}")
        return " or ".join(names)

    # Tries every trait next, with each run of readings between the ends of its ranges.
    def lowest_cost(self):
        @cache
        def total(items, unpaid):
            parts = dict(items)
            weight = sum(self.weights(parts).values())
            if weight == 0 or self.is_sure(parts):
                return 0
            totals = []
            for t in (t for t in unpaid if self.can_narrow(t, parts)):
                ends = (self.ranges[t][s] for s in parts)
                edges = sorted({edge for low, high in ends for edge in (low, high + 1)})
                runs = [(first, after - 1) for first, after in zip(edges, edges[1:])]
                results = [self.narrowed(parts, t, (-math.inf, math.inf), run) for run in runs]
                rest = sum(total(tuple(left.items()), unpaid - {t}) for left in results)
                totals.append(self.costs[t] * weight + rest)
            return min(totals, default=0)

        start = tuple((s, Fraction(1)) for s in SPECIES)
        return total(start, frozenset(range(len(self.costs)))) / Fraction(sum(self.frequencies))


# Returns the printed key's exact cost.
def check(chart, printed):
    questions, leads = read_couplets(printed, steps)
    named_first, behind = {s: 0 for s in SPECIES}, set()

    def total_from(target, parts, windows):
        is_midway = any(chart.can_narrow(t, parts, window) for t, window in windows.items())
        unpaid = (t for t in range(len(chart.costs)) if t not in windows)
        can_go_on = any(chart.can_narrow(t, parts) for t in unpaid)
        if not is_midway and (chart.is_sure(parts) or not can_go_on):
            assert target == chart.ending(parts), (target, chart.ending(parts))
            first, *others = map(int, re.findall(r"S(\d+)", target))
            named_first[first] += parts[first]
            behind.update(others)
            return 0

        number = target.removeprefix("go to ")
        t, limit = questions[number]
        assert (t in windows) == is_midway, number
        low, high = windows.get(t, (-math.inf, math.inf))
        sides = [(low, min(high, limit)), (max(low, limit + 1), high)]
        left = [chart.narrowed(parts, t, (low, high), side) for side in sides]
        assert left[0] and left[1] and left[0].keys() != left[1].keys(), number
        total = 0 if is_midway else chart.costs[t] * sum(chart.weights(parts).values())
        for letter, side, rest in zip("ab", sides, left):
            total += total_from(leads[number, letter], rest, {**windows, t: side})
        return total

    everyone = Fraction(sum(chart.frequencies))
    cost = total_from("go to 1", {s: Fraction(1) for s in SPECIES}, {}) / everyone
    lines = printed.splitlines()
    assert abs(Fraction(lines[0].split()[-1]) - cost) <= Fraction(1, 20000), lines[0]
    right = rounded_down(sum(chart.weights(named_first).values()) / everyone)
    assert lines[1].endswith(f" sure. The first name is right for {right} of specimens."), right
    risks = [(str(s), rounded_down(named_first[s])) for s in sorted(behind)]
    assert re.findall(r"  S(\d+) \(first for (\S+) of its specimens\)", printed) == risks
    return cost


rng = random.Random(1)
for percent in 51, 75, 90, 99:
    chart = Chart(rng, [feature(rng, 0.2) for _ in range(4)] + [close(rng, 16)], percent)
    assert check(chart, chart.printed_key(seconds=10)) == chart.lowest_cost(), percent

# Nine features and four overlapping measurements. These take a second or two, and the limit leaves
# room for a slow machine.
for percent, either in (60, 0.5), (80, 0.1), (95, 0.2), (99, 0.35):
    for measurement in close, scattered:
        columns = [feature(rng, either) for _ in range(9)] + [measurement(rng, 16) for _ in range(4)]
        chart = Chart(rng, columns, percent)
        check(chart, chart.printed_key(seconds=20))

# More traits than have bits in the search.
chart = Chart(rng, [feature(rng, 0.05) for _ in range(70)], 90)
chart.costs = [1 + cost for cost in chart.costs]
check(chart, chart.printed_key(seconds=60))

# Many features that all cost the same, so that only the bound can rule one out.
for percent in 51, 70, 95:
    chart = Chart(rng, [feature(rng, 0.2) for _ in range(200)], percent)
    chart.costs = [1] * 200
    check(chart, chart.printed_key(seconds=60))
