#!/usr/bin/env python3
"""Checks the built program on generated papers, by checker.py: odd_papers.py [COUNT]"""
import itertools
import os
import random
import re
import sys
from collections import Counter

sys.dont_write_bytecode = True
import checker
from checker import BLACK, NO_INK, WHITE, Paper, black_only_grays, levels_of, pure_blacks


def random_levels(rng):
    # Lines next to the ends make cells that are one level wide.
    choices = [1, 254, *rng.sample(range(2, 254), 8)]
    return sorted([0, 255, *rng.sample(choices, rng.randint(0, 5))])


def random_source(rng, levels, gain):
    """Returns a smooth source, with noise. Some grays are rich or blank, and white may have ink."""
    noise, solid, tint = rng.choice([0, 2, 12]), rng.randint(200, 255), rng.randint(1, 12)
    rich_share = rng.choice([0, 0.4, 1])
    source = {}
    for color in itertools.product(levels, repeat=3):
        darkness = [(1 - level / 255) ** gain for level in color]
        gray = min(darkness)
        exact = [255 * (each - gray) for each in darkness] + [solid * gray]
        inks = [min(255, round(ink) + rng.randint(0, noise)) for ink in exact]
        if len(set(color)) == 1:
            inks[:3] = [0, 0, 0]
            if rng.random() < rich_share:
                inks[rng.randrange(3)] = tint
        source[color] = inks
    if rng.random() < 0.5:
        source[WHITE] = NO_INK
    if len(levels) > 2 and rng.random() < 0.3:
        source[(rng.choice(levels[1:-1]),) * 3] = NO_INK
    return source


def random_papers(rng):
    """Returns papers that are alike enough to share fairly often."""
    levels, gain = random_levels(rng), rng.choice([1, 1.3, 2])
    limit = rng.choice([rng.randint(0, 255), rng.randint(256, 510), 1020])
    papers = []
    for at in range(rng.randint(1, 5)):
        source = random_source(rng, rng.choice([levels, random_levels(rng)]), gain)
        own_limit = max(0, limit - rng.choice([0, rng.randint(0, 40), rng.randint(0, 400)]))
        tolerance = rng.choice([rng.randint(0, 15), rng.randint(16, 80), rng.randint(81, 255)])
        papers.append(Paper(f"paper{at}", own_limit, tolerance, source))
    return papers


def write_papers(folder, papers, rng):
    os.makedirs(folder, exist_ok=True)
    with open(f"{folder}/papers.csv", "w") as listing:
        print("paper,file,ink_limit,tolerance", file=listing)
        for name, limit, tolerance, source in papers:
            print(name, f"{name}.csv", limit, tolerance, sep=",", file=listing)
            with open(f"{folder}/{name}.csv", "w") as table:
                print("r,g,b,c,m,y,k", file=table)
                for color in rng.sample(list(source), len(source)):
                    print(*color, *source[color], sep=",", file=table)


def features(group):
    """Says which of the cases that this script is for came up in one table."""
    limit, blacks = min(paper.limit for paper in group), pure_blacks(group)
    is_shared = len(group) > 1
    return {
        "sources with different levels share": len({tuple(levels_of(p)) for p in group}) > 1,
        "a paper has both kinds of gray": any(1 < len(black_only_grays(p)) < 256 for p in group),
        "white is cleared in a shared table": is_shared
        and any(paper.source[WHITE] != NO_INK for paper in group),
        "another paper's limit cuts a source": any(
            paper.limit > limit and max(map(sum, paper.source.values())) > limit for paper in group
        ),
        "a limit cuts pure black in a shared table": is_shared and max(blacks, default=0) > limit,
        "a rich black is darker than the pure one": 0 < len(blacks)
        and max(blacks) < min(limit, max(paper.source[BLACK][3] for paper in group)),
        "different pure blacks share": len({min(black, limit) for black in blacks}) > 1,
    }


def try_seed(seed, seen):
    rng = random.Random(seed)
    papers = random_papers(rng)
    lines, tables, top = rng.randint(2, 7), rng.randint(1, len(papers)), rng.choice([0, 3, 400])
    write_papers("papers", papers, rng)
    process, written = checker.run("papers", lines, tables, top)

    seen["there are too few tables"] += process.returncode == 1
    if process.returncode == 1:
        assert (process.stdout, written) == ("", "earlier")
        enough = int(re.search(r"They fit in (\d+):", process.stderr)[1])
        assert tables < enough <= len(papers)
        one_fewer, _ = checker.run("papers", lines, enough - 1, top)
        assert one_fewer.returncode == 1
        tables = enough
        process, written = checker.run("papers", lines, tables, top)

    for group in checker.check(papers, lines, tables, top, process, written):
        for feature, is_there in features(group).items():
            seen[feature] += is_there
    seen["a paper is over its tolerance"] += process.stderr != ""


def try_seeds(try_one, default_count):
    seen = Counter()
    for seed in range(int(sys.argv[1]) if len(sys.argv) > 1 else default_count):
        try:
            try_one(seed, seen)
        except Exception:
            print(f"failed with seed {seed}", file=sys.stderr)
            raise

    # Without this, a change to the generator or to the grouping could leave a case untried.
    assert min(seen.values()) >= 10, seen


if __name__ == "__main__":
    try_seeds(try_seed, 150)
