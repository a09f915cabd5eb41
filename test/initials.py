#!/usr/bin/env python3
# Checks that --initials changes nothing but the genus in the built program's largest keys.
import random

from hard_charts import close, draw
from program import key_for

# A key of many pages, and one whose sixteen names each have 100,000 letters.
rng = random.Random(1)
for genus, traits in ("Parus", 5), ("P" + "a" * 100_000, 1):
    chart = draw(rng, close, 16, traits, species_name=f"{genus} s")
    for options in [], ["--sure", "95"]:
        full = key_for(chart, *options, seconds=120)
        assert genus in full
        short = key_for(chart, "--initials", *options, seconds=120)
        assert short == full.replace(genus, "P."), (traits, options)
