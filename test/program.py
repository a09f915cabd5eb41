# What the scripts share: writing a chart, running the built program, $PROGRAM, and reading its key.
import os
import re
import subprocess

LEAD = re.compile(r" *(\d+)([ab])  T(\d+): (?:yes|no|(\S+) or less|more than \S+) +-> (.*)")


# `rows` has each species' cells. The species are named S0, S1 and so on, and the traits T0, T1.
def csv_of(frequencies, costs, rows, species_name="S", first_trait="T0"):
    lines = [["species", "frequency", first_trait] + [f"T{t}" for t in range(1, len(costs))]]
    lines.append(["cost", "", *costs])
    lines += [[f"{species_name}{s}", frequencies[s], *cells] for s, cells in enumerate(rows)]
    return "".join(",".join(map(str, line)) + "\n" for line in lines)


def run(chart, *options, seconds):
    command = [os.environ["PROGRAM"], *map(str, options), "-"]
    return subprocess.run(command, input=chart, text=True, capture_output=True, timeout=seconds)


# Returns what's printed for a chart that has to get its key.
def key_for(chart, *options, seconds):
    done = run(chart, *options, seconds=seconds)
    assert (done.returncode, done.stderr) == (0, ""), (done.returncode, done.stderr)
    return done.stdout


# Returns each couplet's trait and threshold by its number, and where each line leads by its number
# and letter. `steps` turns a printed measurement into a whole number. A feature's threshold is 0.
def read_couplets(printed, steps):
    questions, leads = {}, {}
    for lead in filter(None, map(LEAD.fullmatch, printed.splitlines())):
        number, letter, t, limit, target = lead.groups()
        leads[number, letter] = target
        if letter == "a":
            questions[number] = (int(t), steps(limit) if limit else 0)
    return questions, leads
