#!/usr/bin/env python3
# Checks that the built program, $PROGRAM, soon finds the key to sixteen species with many features.
import os
import random
import subprocess

# Half of the ten seconds that such a chart may take. Unlike a clock, it's the same on any machine.
EFFORT = 5


def lowest_cost(rows, frequencies, costs, *options):
    lines = [["species", "frequency"] + [f"t{t}" for t in range(len(costs))], ["cost", ""] + costs]
    lines += [[f"S{s}", frequencies[s]] + row for s, row in enumerate(rows)]
    chart = "".join(",".join(map(str, line)) + "\n" for line in lines)
    command = [os.environ["PROGRAM"], "--effort", str(EFFORT), *options, "-"]
    printed = subprocess.check_output(command, input=chart, text=True, timeout=60)
    return float(printed.splitlines()[0].split()[-1])


# The last species are hybrids, each of two of the first.
def with_hybrids(rng, features, hybrids=1):
    rows = [rng.choices(["yes", "no"], k=features) for _ in range(16 - hybrids)]
    for h in range(hybrids):
        rows.append([a if a == b else "either" for a, b in zip(rows[2 * h], rows[2 * h + 1])])
    return rows


assert lowest_cost(with_hybrids(random.Random(1), 200), [1] * 16, [1] * 200) == 15.2422
