"""Draws odd papers for the scripts beside it, and tries a script on many seeds."""
import itertools
import sys
from collections import Counter

from checker import NO_INK, WHITE, Paper


def random_levels(rng):
    # Lines next to the ends make cells that are one level wide.
    choices = [1, 254, *rng.sample(range(2, 254), 8)]
    return sorted([0, 255, *rng.sample(choices, rng.randint(0, 5))])


def random_source(rng, levels, gain):
    """Returns a smooth source, with noise. Some grays are rich or blank, and white may have ink."""
    noise, solid, tint = rng.choice([0, 2, 12]), rng.randint(200, 255), rng.randint(1, 12)
    rich_share = rng.choice([0, 0.4, 1])
    source = {}
    for color in itertools.product(levels, repeat=3):
        darkness = [(1 - level / 255) ** gain for level in color]
        gray = min(darkness)
        exact = [255 * (each - gray) for each in darkness] + [solid * gray]
        inks = [min(255, round(ink) + rng.randint(0, noise)) for ink in exact]
        if len(set(color)) == 1:
            inks[:3] = [0, 0, 0]
            if rng.random() < rich_share:
                inks[rng.randrange(3)] = tint
        source[color] = inks
    if rng.random() < 0.5:
        source[WHITE] = NO_INK
    if len(levels) > 2 and rng.random() < 0.3:
        source[(rng.choice(levels[1:-1]),) * 3] = NO_INK
    return source


def random_papers(rng):
    """Returns papers that are alike enough to share fairly often."""
    levels, gain = random_levels(rng), rng.choice([1, 1.3, 2])
    limit = rng.choice([rng.randint(0, 255), rng.randint(256, 510), 1020])
    papers = []
    for at in range(rng.randint(1, 5)):
        source = random_source(rng, rng.choice([levels, random_levels(rng)]), gain)
        own_limit = max(0, limit - rng.choice([0, rng.randint(0, 40), rng.randint(0, 400)]))
        tolerance = rng.choice([rng.randint(0, 15), rng.randint(16, 80), rng.randint(81, 255)])
        papers.append(Paper(f"paper{at}", own_limit, tolerance, source))
    return papers


def try_seeds(try_one, default_count):
    seen = Counter()
    for seed in range(int(sys.argv[1]) if len(sys.argv) > 1 else default_count):
        try:
            try_one(seed, seen)
        except Exception:
            print(f"failed with seed {seed}", file=sys.stderr)
            raise

    # Without this, a change to the generator or to the grouping could leave a case untried.
    assert min(seen.values()) >= 10, seen
