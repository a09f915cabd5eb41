#!/usr/bin/env python3
# Checks that --initials changes nothing but the genus in the built program's largest keys.
import os
import random
import subprocess

from hard_charts import close, draw


def run(chart, *options):
    command = [os.environ["PROGRAM"], *options, "-"]
    return subprocess.check_output(command, input=chart, text=True, timeout=120)


# A key of many pages, and one whose sixteen names each have 100,000 letters.
rng = random.Random(1)
for genus, traits in ("Parus", 5), ("P" + "a" * 100_000, 1):
    chart = draw(rng, close, 16, traits, species_name=f"{genus} s")
    for options in [], ["--sure", "95"]:
        full = run(chart, *options)
        assert genus in full
        assert run(chart, "--initials", *options) == full.replace(genus, "P."), (traits, options)
