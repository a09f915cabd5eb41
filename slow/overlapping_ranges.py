#!/usr/bin/env python3
# slow/overlapping_ranges.py PROGRAM
#
# Checks that sixteen species with 200 ranges that all overlap take at most 2 GB by default.
import random
import resource
import subprocess
import sys

rng = random.Random(2)
rows = [["species", "frequency"] + [f"t{t}" for t in range(200)], ["cost", ""] + ["1"] * 200]
for s in range(16):
    cells = [f"{rng.randint(100, 499)}-{rng.randint(501, 900)}" for _ in range(200)]
    rows.append([f"S{s}", "1"] + cells)

chart = "".join(",".join(row) + "\n" for row in rows)
done = subprocess.run([sys.argv[1], "-"], input=chart, text=True, capture_output=True)
peak = resource.getrusage(resource.RUSAGE_CHILDREN).ru_maxrss * 1024
assert done.returncode == 4 and peak <= 2_000_000_000, (done.returncode, peak)
