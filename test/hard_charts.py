# Draws charts that are hard in each of the ways that we know, for the scripts that try --effort.
import random

from program import csv_of


def close(rng, count):
    mean = rng.uniform(10, 40)
    sizes = [(mean * rng.uniform(0.95, 1.05), rng.uniform(0.07, 0.11)) for _ in range(count)]
    return [f"{size * (1 - spread):.1f}-{size * (1 + spread):.1f}" for size, spread in sizes]


def scattered(rng, count):
    lows = [rng.randint(0, 1000) for _ in range(count)]
    return [f"{low}-{low + rng.randint(450, 900)}" for low in lows]


def nested(rng, count):
    below, above = (sorted(rng.sample(range(1, 500), count)) for _ in range(2))
    return [f"{500 - low}-{500 + high}" for low, high in zip(below, above)]


def overlapping(rng, count):
    return [f"{rng.randint(100, 499)}-{rng.randint(501, 900)}" for _ in range(count)]


def variable(rng, count):
    return rng.choices(["yes", "no", "either"], [1, 1, 18], k=count)


# `style` is one of the functions above, which draw a trait's cells. `names` are as for `csv_of`.
def draw(rng, style, species, traits, is_free=False, **names):
    columns = [style(rng, species) for _ in range(traits)]
    costs = [0 if is_free else rng.randint(1, 5) for _ in columns]
    frequencies = [rng.randint(1, 50) for _ in range(species)]
    return csv_of(frequencies, costs, zip(*columns), **names)


# Sixteen species with 200 ranges that all overlap, and equal frequencies and costs. It once took
# over 2 GB to give up on.
def memory_filling_chart():
    rng = random.Random(2)
    return csv_of([1] * 16, [1] * 200, [overlapping(rng, 200) for _ in range(16)])


# Yields each chart with a name. Free traits need little search, so their work is in building the
# key, and with long names it's in the printing. Ranges that all overlap take the most memory.
def hard_charts(seed):
    rng = random.Random(seed)
    for style in close, scattered, variable:
        for species, traits in (2, 1000), (4, 100), (5, 1000), (16, 9), (16, 30), (16, 1000):
            name = f"{species} species with {traits} {style.__name__} traits"
            yield name, draw(rng, style, species, traits)
            yield f"{name}, all free", draw(rng, style, species, traits, is_free=True)
    yield "4 species with 250 nested traits", draw(rng, nested, 4, 250)
    yield "long species names", draw(rng, close, 16, 5, species_name="S" * 1_000_000)
    yield "one long trait name", draw(rng, close, 16, 5, first_trait="T" * 1_000_000)
    for species, traits in (4, 190), (16, 150), (16, 200):
        name = f"{species} species with {traits} overlapping traits"
        yield name, draw(rng, overlapping, species, traits)
