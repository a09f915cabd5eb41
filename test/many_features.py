#!/usr/bin/env python3
# Checks that the built program, $PROGRAM, soon finds the key to sixteen species with many features.
import random
from functools import cache

from program import csv_of, key_for

# Half of the ten seconds that such a chart may take. Unlike a clock, it's the same on any machine.
EFFORT = 5


def quick_key(rows, frequencies, costs, *options):
    return key_for(csv_of(frequencies, costs, rows), "--effort", EFFORT, *options, seconds=60)


def check_gets_key(rows, frequencies, costs, *options):
    assert quick_key(rows, frequencies, costs, *options).startswith("Key to 16 species, ")


def printed_cost(rows, frequencies, costs, *options):
    return float(quick_key(rows, frequencies, costs, *options).splitlines()[0].split()[-1])


def hybrid_of(one, other):
    return [a if a == b else "either" for a, b in zip(one, other)]


# The last species are hybrids, each of two of the first.
def with_hybrids(rng, features, hybrids=1):
    rows = [rng.choices(["yes", "no"], k=features) for _ in range(16 - hybrids)]
    return rows + [hybrid_of(rows[2 * h], rows[2 * h + 1]) for h in range(hybrids)]


def with_either(rng, features, weights=(2, 2, 1)):
    return [rng.choices(["yes", "no", "either"], weights, k=features) for _ in range(16)]


# All the same, from 1 to 50, with the last far rarer or far commoner, and falling off steeply.
def frequency_lists(rng):
    falling = [round(1000 / rank**1.5) for rank in rng.sample(range(1, 17), 16)]
    varied = [rng.randint(1, 50) for _ in range(16)]
    return [[1] * 16, varied, [100] * 15 + [1], [1] * 15 + [30], falling]


# A search with no bounds, for a chart in which every cost is 1 and only the last species varies. It
# has a bit for each species, and `halved` counts the observed features in which that one varies.
def plain_cost(rows, frequencies):
    hybrid = 1 << 15
    sides = [
        [sum(1 << s for s, cell in enumerate(cells) if cell != other) for other in ("no", "yes")]
        for cells in zip(*rows)
    ]

    @cache
    def total(left, halved):
        splits = [(yes & left, no & left) for yes, no in sides]
        rests = [
            sum(total(part, halved + bool(yes & no) if part & hybrid else 0) for part in (yes, no))
            for yes, no in set(splits)
            if left not in (yes, no)
        ]
        if left & hybrid and left != hybrid:
            if splits.count((left, hybrid)) + splits.count((hybrid, left)) > halved:
                rests.append(total(left, halved + 1))
        weights = frequencies[:15] + [frequencies[15] / 2**halved]
        return sum(w for s, w in enumerate(weights) if left >> s & 1) + min(rests) if rests else 0

    return total((1 << 16) - 1, 0) / sum(frequencies)


assert printed_cost(with_hybrids(random.Random(1), 200), [1] * 16, [1] * 200) == 15.2422
assert printed_cost(with_either(random.Random(1), 200), [1] * 16, [1] * 200, "--sure", "95") == 4

rng = random.Random(2)
for frequencies in frequency_lists(rng):
    check_gets_key(with_hybrids(rng, 200), frequencies, [1] * 200)
    rows = with_hybrids(rng, 200)
    check_gets_key(rows, frequencies, [rng.randint(100, 200) for _ in range(200)])
    check_gets_key(with_hybrids(rng, 50, hybrids=3), frequencies, [1] * 50)

    rows = with_hybrids(rng, 50)
    assert abs(printed_cost(rows, frequencies, [1] * 50) - plain_cost(rows, frequencies)) < 0.000051

# Two hybrids that have a parent in common.
for frequencies in frequency_lists(rng)[:2]:
    rows = with_hybrids(rng, 200)
    rows[14] = hybrid_of(rows[0], rows[2])
    check_gets_key(rows, frequencies, [1] * 200)

# A hybrid, where the other species vary in a few features too.
rows = with_either(rng, 200, weights=(19, 19, 2))
rows[15] = hybrid_of(rows[0], rows[1])
check_gets_key(rows, [1] * 16, [1] * 200, "--sure", "95")

# A key that may stop sooner never costs more.
for frequencies in frequency_lists(rng):
    for rows in [
        with_either(rng, 200),
        with_either(rng, 200, weights=(9, 9, 2)),
        with_either(rng, 200, weights=(1, 1, 1)),
        with_hybrids(rng, 200),
        with_hybrids(rng, 50, hybrids=3),
    ]:
        ones = [1] * len(rows[0])
        percents = rng.randint(51, 74), rng.randint(75, 99)
        low, high = (printed_cost(rows, frequencies, ones, "--sure", p) for p in percents)
        assert low <= high, (frequencies, percents)
