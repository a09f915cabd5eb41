#!/usr/bin/env python3
# Runs the built program, $PROGRAM, on charts of sixteen species and many traits. It pushes every
# species' ranges through the printed key, in exact fractions, and checks each ending and the cost.
import os
import random
import re
import subprocess
from collections import namedtuple
from decimal import Decimal
from fractions import Fraction

SPECIES = range(16)
LEAD = re.compile(r" *(\d+)([ab])  T(\d+): (?:yes|no|(\S+) or less|more than \S+) +-> (.*)")

# A feature's ranges are of 0 for yes and 1 for no, and a measurement's are in tenths.
Trait = namedtuple("Trait", "cost is_feature ranges")


def feature(rng, top_cost, either):
    ranges = [(0, 1) if rng.random() < either else rng.choice([(0, 0), (1, 1)]) for _ in SPECIES]
    return Trait(rng.randint(1, top_cost), True, ranges)


def measurement(rng, width):
    lows = [rng.randint(-500, 500) for _ in SPECIES]
    ranges = [(low, low + rng.randint(width // 2, width)) for low in lows]
    return Trait(rng.randint(1, 9), False, ranges)


def cell(trait, species):
    low, high = trait.ranges[species]
    if trait.is_feature:
        return ["yes", "either", "no"][low + high]
    return f"{low / 10:.1f}..{high / 10:.1f}"


def run(frequencies, traits):
    rows = [["species", "frequency"] + [f"T{t}" for t in range(len(traits))]]
    rows.append(["cost", ""] + [str(trait.cost) for trait in traits])
    rows += [[f"S{s}", str(frequencies[s])] + [cell(trait, s) for trait in traits] for s in SPECIES]
    chart = "".join(",".join(row) + "\n" for row in rows)
    command = [os.environ["PROGRAM"], "-"]
    return subprocess.check_output(command, input=chart, text=True, timeout=120).splitlines()


def check(name, rng, traits):
    frequencies = [rng.randint(1, 100) for _ in SPECIES]
    lines = run(frequencies, traits)
    questions, leads = {}, {}
    for number, side, t, limit, target in (m.groups() for m in map(LEAD.fullmatch, lines) if m):
        leads[number, side] = target
        if side == "a":
            questions[number] = (int(t), int(Decimal(limit or 0) * 10))

    # The expected cost for the specimens of one species whose readings are within `box`.
    def cost_from(target, box, paid):
        if not target.startswith("go to "):
            listed = target.split(" or ")
            for s in SPECIES:
                pairs = [(trait.ranges[s], part) for trait, part in zip(traits, box)]
                if f"S{s}" in listed:
                    assert all(a <= low and high <= b for (a, b), (low, high) in pairs), (name, s)
                else:
                    assert any(high < a or b < low for (a, b), (low, high) in pairs), (name, s)
            return 0

        number = target.removeprefix("go to ")
        t, limit = questions[number]
        low, high = box[t]
        cost = 0 if t in paid else traits[t].cost
        for side, (a, b) in ("a", (low, min(high, limit))), ("b", (max(low, limit + 1), high)):
            if a <= b:
                rest = cost_from(leads[number, side], box[:t] + [(a, b)] + box[t + 1:], paid | {t})
                cost += Fraction(b - a + 1, high - low + 1) * rest
        return cost

    costs = [cost_from("go to 1", [trait.ranges[s] for trait in traits], set()) for s in SPECIES]
    expected = sum(f * cost for f, cost in zip(frequencies, costs)) / Fraction(sum(frequencies))
    assert abs(Fraction(lines[0].split()[-1]) - expected) <= Fraction(1, 20000), (name, lines[0])


rng = random.Random(1)
check("200 features", rng, [feature(rng, 1, 0) for _ in range(200)])
check("100 variable features", rng, [feature(rng, 1, 0.1) for _ in range(100)])
check("20 measurements", rng, [measurement(rng, 500) for _ in range(20)])
check("5 wide measurements", rng, [measurement(rng, 900) for _ in range(5)])
mixed = [feature(rng, 9, 0.15) for _ in range(20)] + [measurement(rng, 900) for _ in range(10)]
check("both kinds", rng, mixed)
