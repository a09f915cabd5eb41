#!/usr/bin/env python3
# Checks that the built program, $PROGRAM, takes no more memory than its effort allows. What it
# remembers of a state grows with the length of the path, so the charts differ in that.
import random
import resource

from hard_charts import close, draw, nested, overlapping, variable
from program import run

EFFORT = 4

# 60 MB for each unit, and a little for the chart and the program itself.
ALLOWED = EFFORT * 60_000_000 + 10_000_000

rng = random.Random(1)
for style, species, traits, options in [
    (overlapping, 16, 70, []),
    (overlapping, 16, 150, []),
    (overlapping, 16, 200, []),
    (overlapping, 4, 190, []),
    (nested, 4, 400, []),
    (close, 2, 200, []),
    (overlapping, 16, 200, ["--sure", "95"]),
    (variable, 16, 200, ["--sure", "99"]),
]:
    done = run(draw(rng, style, species, traits), "--effort", EFFORT, *options, seconds=60)
    peak = resource.getrusage(resource.RUSAGE_CHILDREN).ru_maxrss * 1024
    case = (style.__name__, species, traits, options)
    assert done.returncode == 4 and peak <= ALLOWED, (case, peak)
