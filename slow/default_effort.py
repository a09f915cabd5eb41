#!/usr/bin/env python3
# slow/default_effort.py PROGRAM [SEED [--sure P]]
#
# Checks that each hard chart gets its key or is given up on within a minute and 2 GB, at the
# default effort. It takes about ten minutes, and needs a machine that isn't busy.
import subprocess
import sys
from pathlib import Path

sys.path.append(str(Path(__file__).resolve().parent.parent / "test"))
from hard_charts import hard_charts, memory_filling_chart

program, seed = sys.argv[1], int(sys.argv[2]) if sys.argv[2:] else 1
command = ["time", "--format", "%e %M", "timeout", "60", program, *sys.argv[3:], "-"]


def check(name, chart, exit_codes):
    done = subprocess.run(
        command, input=chart, text=True, stdout=subprocess.DEVNULL, stderr=subprocess.PIPE
    )
    seconds, kibibytes = map(float, done.stderr.split()[-2:])
    gigabytes = kibibytes * 1024 / 1e9
    print(f"exit {done.returncode}  {seconds:4.1f} s  {gigabytes:.2f} GB  {name}", flush=True)
    assert done.returncode in exit_codes and gigabytes < 2


check("the chart that fills memory", memory_filling_chart(), exit_codes=[4])
for name, chart in hard_charts(seed):
    check(name, chart, exit_codes=[0, 4])
