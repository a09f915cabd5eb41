#!/usr/bin/env python3
# Checks that the built program, $PROGRAM, gives up on charts that are too much for its effort.
from hard_charts import hard_charts
from program import run

REFUSAL = "idkey: too many traits overlap, so remove some or raise --effort\n"

THREE_CLOSE_SPECIES = """\
species,frequency,m1,m2,m3,m4,m5,m6,m7,m8,m9,m10,m11,m12,m13,m14,m15,m16,m17,m18,m19,m20,m21,m22,m23,m24,m25,m26,m27,m28,m29,m30
cost,,2,4,4,5,1,5,4,3,4,5,2,5,5,5,1,3,1,3,1,1,2,4,3,2,1,4,5,3,2,3
S1,20,12.9-15.1,11.2-13.5,19.3-23.7,17.1-21.0,17.4-21.3,15.6-18.9,25.2-29.8,34.1-41.6,34.0-40.9,24.2-28.9,33.7-40.3,25.0-30.1,35.4-43.0,32.6-38.3,25.8-30.6,17.3-20.9,9.1-10.6,37.0-43.2,20.4-24.4,19.3-23.5,18.0-21.7,29.8-35.8,10.1-11.9,14.8-17.6,31.2-38.6,16.7-20.1,20.8-25.1,13.9-16.4,29.2-34.8,19.8-24.0
S2,43,13.3-15.6,11.9-14.3,18.9-23.3,17.1-20.7,18.7-22.7,15.7-19.1,27.1-31.9,32.9-39.3,32.0-37.4,24.6-29.7,34.2-41.9,27.4-32.3,35.2-42.9,34.9-41.0,26.6-31.8,17.8-20.8,8.5-9.9,36.5-42.9,21.5-24.9,18.5-22.4,18.0-21.0,30.9-37.3,10.0-11.6,14.5-17.7,34.0-41.2,17.5-20.8,21.1-25.1,13.6-16.5,32.3-39.0,18.8-22.4
S3,50,13.6-16.1,11.3-13.8,19.8-23.7,16.3-20.2,18.5-22.5,15.3-18.8,27.7-33.7,34.8-41.9,32.9-38.5,24.2-29.7,34.1-41.5,26.0-30.7,36.8-44.5,33.0-39.6,25.7-30.7,17.8-21.3,9.3-10.9,36.6-44.7,20.6-24.2,18.8-22.9,17.5-21.0,31.0-37.7,10.0-12.2,15.0-17.3,34.0-39.8,16.1-19.9,20.7-25.3,14.1-17.1,32.3-39.5,19.1-22.7
"""


# Returns the key, or None if the program gave up. The time limit leaves room for a slow machine.
def key_or_none(chart, options=(), effort=None):
    limit = ["--effort", effort] if effort else []
    done = run(chart, *options, *limit, seconds=10 + 6 * min(effort or 30, 30))
    if done.returncode == 4:
        assert (done.stdout, done.stderr) == ("", REFUSAL)
        return None
    assert (done.returncode, done.stderr) == (0, ""), done.stderr
    return done.stdout


assert key_or_none(THREE_CLOSE_SPECIES) is None
assert key_or_none(THREE_CLOSE_SPECIES, effort=1) is None
assert key_or_none(THREE_CLOSE_SPECIES, ["--sure", "95"], effort=1) is None

# Whichever part of the work is too much, the program stops in time. A key that it does print is the
# same as with no limit to speak of.
for options in [], ["--sure", "95"]:
    keys = 0
    for name, chart in hard_charts(seed=1):
        print(name, *options, flush=True)
        key = key_or_none(chart, options, effort=1)
        if key is not None:
            assert key == key_or_none(chart, options, effort=1_000_000)
            keys += 1
    assert keys > 0
