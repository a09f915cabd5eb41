#!/usr/bin/env python3
# Runs the built program, $PROGRAM, on charts of sixteen species and many traits. It pushes every
# species' ranges through the printed key, in exact fractions, and checks each ending and the cost.
# It also checks that each question is needed, and which pairs are reported.
import math
import random
from collections import namedtuple
from decimal import Decimal
from fractions import Fraction
from functools import cache
from itertools import combinations

from program import csv_of, key_for, read_couplets

SPECIES = range(16)

# A feature's ranges are of 0 for yes and 1 for no, and a measurement's are in tenths.
Trait = namedtuple("Trait", "cost is_feature ranges")


def feature(rng, top_cost, either):
    ranges = [(0, 1) if rng.random() < either else rng.choice([(0, 0), (1, 1)]) for _ in SPECIES]
    return Trait(rng.randint(1, top_cost), True, ranges)


def measurement(rng, width):
    lows = [rng.randint(-500, 500) for _ in SPECIES]
    ranges = [(low, low + rng.randint(width // 2, width)) for low in lows]
    return Trait(rng.randint(1, 9), False, ranges)


def cell(trait, species):
    low, high = trait.ranges[species]
    if trait.is_feature:
        return ["yes", "either", "no"][low + high]
    return f"{low / 10:.1f}..{high / 10:.1f}"


def in_tenths(number):
    return int(Decimal(number) * 10)


def overlap(one, other):
    return max(one[0], other[0]) <= min(one[1], other[1])


def pairs_section(traits):
    lines = []
    for a, b in combinations(SPECIES, 2):
        if all(overlap(trait.ranges[a], trait.ranges[b]) for trait in traits):
            are_twins = all(trait.ranges[a] == trait.ranges[b] for trait in traits)
            extent = "no specimen" if are_twins else "only some specimens"
            lines.append(f"  S{a} and S{b} ({extent} can be told apart)")
    if not lines:
        return ["Every pair of species can be told apart."]
    return ["Pairs that no trait reliably separates:"] + lines


# The lowest expected cost, for features with no "either". A question then splits the species left
# in two, so this tries every split of every set of them, with a bit for each species.
def lowest_cost(frequencies, traits):
    splits = [(t.cost, sum(1 << s for s in SPECIES if t.ranges[s] == (0, 0))) for t in traits]

    @cache
    def total(left):
        weight = sum(frequencies[s] for s in SPECIES if left >> s & 1)
        useful = ((cost, left & yes) for cost, yes in splits if 0 != left & yes != left)
        return min((c * weight + total(part) + total(left ^ part) for c, part in useful), default=0)

    return Fraction(total((1 << len(SPECIES)) - 1), sum(frequencies))


def check(name, rng, traits):
    frequencies = [rng.randint(1, 100) for _ in SPECIES]
    rows = [[cell(trait, s) for trait in traits] for s in SPECIES]
    printed = key_for(csv_of(frequencies, [trait.cost for trait in traits], rows), seconds=120)
    questions, leads = read_couplets(printed, in_tenths)

    # The expected cost for the specimens of one species whose readings are within `box`.
    def cost_from(target, box, paid):
        if not target.startswith("go to "):
            listed = target.split(" or ")
            for s in SPECIES:
                pairs = [(trait.ranges[s], part) for trait, part in zip(traits, box)]
                if f"S{s}" in listed:
                    assert all(a <= low and high <= b for (a, b), (low, high) in pairs), (name, s)
                else:
                    assert any(high < a or b < low for (a, b), (low, high) in pairs), (name, s)
            return 0

        number = target.removeprefix("go to ")
        t, limit = questions[number]
        low, high = box[t]
        cost = 0 if t in paid else traits[t].cost
        for side, (a, b) in ("a", (low, min(high, limit))), ("b", (max(low, limit + 1), high)):
            if a <= b:
                rest = cost_from(leads[number, side], box[:t] + [(a, b)] + box[t + 1:], paid | {t})
                cost += Fraction(b - a + 1, high - low + 1) * rest
        return cost

    costs = [cost_from("go to 1", [trait.ranges[s] for trait in traits], set()) for s in SPECIES]
    expected = sum(f * cost for f, cost in zip(frequencies, costs)) / Fraction(sum(frequencies))
    title = printed.splitlines()[0]
    assert abs(Fraction(title.split()[-1]) - expected) <= Fraction(1, 20000), (name, title)
    if all(t.is_feature and (0, 1) not in t.ranges for t in traits):
        assert expected == lowest_cost(frequencies, traits), name

    # On every path, each answer leaves some species, and the two don't leave the same ones.
    def check_questions(target, candidates, windows):
        if not target.startswith("go to "):
            return
        number = target.removeprefix("go to ")
        t, limit = questions[number]
        low, high = windows.get(t, (-math.inf, math.inf))
        parts = [(low, min(high, limit)), (max(low, limit + 1), high)]
        left = [[s for s in candidates if overlap(traits[t].ranges[s], part)] for part in parts]
        assert left[0] and left[1] and left[0] != left[1], (name, number)
        for side, species, part in zip("ab", left, parts):
            check_questions(leads[number, side], species, {**windows, t: part})

    check_questions("go to 1", SPECIES, {})
    assert printed.split("\n\n")[2].splitlines() == pairs_section(traits), name


rng = random.Random(1)
check("200 features", rng, [feature(rng, 1, 0) for _ in range(200)])
check("100 variable features", rng, [feature(rng, 1, 0.1) for _ in range(100)])
check("20 measurements", rng, [measurement(rng, 500) for _ in range(20)])
check("5 wide measurements", rng, [measurement(rng, 900) for _ in range(5)])
mixed = [feature(rng, 9, 0.15) for _ in range(20)] + [measurement(rng, 900) for _ in range(10)]
check("both kinds", rng, mixed)
check("40 features with different costs", rng, [feature(rng, 9, 0) for _ in range(40)])

# Few traits leave many lookalikes, and the first and last species are made the same.
vague = [feature(rng, 9, 0.3) for _ in range(3)] + [measurement(rng, 900) for _ in range(2)]
for trait in vague:
    trait.ranges[-1] = trait.ranges[0]
assert {"no", "only"} == {line.split("(")[1].split()[0] for line in pairs_section(vague)[1:]}
check("lookalikes", rng, vague)
