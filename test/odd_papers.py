#!/usr/bin/env python3
"""Checks the built program on generated papers, by checker.py: odd_papers.py [COUNT]"""
import random
import sys

sys.dont_write_bytecode = True
import checker
import program
from checker import BLACK, NO_INK, WHITE, black_only_grays, levels_of, pure_blacks
from generated import random_papers, try_seeds


def features(group):
    """Says which of the cases that this script is for came up in one table."""
    limit, blacks = min(paper.limit for paper in group), pure_blacks(group)
    is_shared = len(group) > 1
    return {
        "sources with different levels share": len({tuple(levels_of(p)) for p in group}) > 1,
        "a paper has both kinds of gray": any(1 < len(black_only_grays(p)) < 256 for p in group),
        "white is cleared in a shared table": is_shared
        and any(paper.source[WHITE] != NO_INK for paper in group),
        "another paper's limit cuts a source": any(
            paper.limit > limit and max(map(sum, paper.source.values())) > limit for paper in group
        ),
        "a limit cuts pure black in a shared table": is_shared and max(blacks, default=0) > limit,
        "a rich black is darker than the pure one": 0 < len(blacks)
        and max(blacks) < min(limit, max(paper.source[BLACK][3] for paper in group)),
        "different pure blacks share": len({min(black, limit) for black in blacks}) > 1,
    }


def try_seed(seed, seen):
    rng = random.Random(seed)
    papers = random_papers(rng)
    lines, tables, top = rng.randint(2, 7), rng.randint(1, len(papers)), rng.choice([0, 3, 400])
    program.save_papers("papers", papers, rng)
    enough, process, written = program.run_with_enough_tables("papers", lines, tables, top)
    assert enough <= len(papers)
    seen["there are too few tables"] += enough > tables

    for group in checker.check(papers, lines, enough, top, process, written):
        for feature, is_there in features(group).items():
            seen[feature] += is_there
    seen["a paper is over its tolerance"] += process.stderr != ""


try_seeds(try_seed, 150)
