#!/usr/bin/env python3
"""Checks --bits on generated papers, against the tables that they get without it:
fewer_bits.py [COUNT]"""
import functools
import itertools
import json
import random
import sys

sys.dont_write_bytecode = True
import checker
import program
from generated import random_papers, try_seeds


@functools.cache
def nearest(amount, bits):
    return checker.nearest(amount, checker.storable(bits))


def stored(fitted, limit, bits):
    """Rounds an entry as README.md and NOTES.md say."""
    amounts = checker.storable(bits)
    entry = [max(each for each in amounts if each <= ink) for ink in fitted]
    for ink in sorted([3, 0, 1, 2], key=lambda ink: entry[ink] - fitted[ink]):
        if sum(entry) - entry[ink] + nearest(fitted[ink], bits) <= limit:
            entry[ink] = nearest(fitted[ink], bits)
    return entry


def excess(group, grid, entries):
    """Returns the worst error relative to its paper's tolerance, which is above 1 if it's over."""
    return max(checker.shifts_of(p, grid, entries)[0][0] / (p.tolerance + 0.5) for p in group)


def check_entry(fitted, entry, limit, bits, seen):
    closest = [nearest(ink, bits) for ink in fitted]
    seen["the nearest amounts are over the limit"] += sum(closest) > limit
    seen["the nearest amounts just meet the limit"] += sum(closest) == limit != sum(fitted)
    if sum(closest) <= limit:
        assert entry == closest, (fitted, entry)
        return

    def shift(inks):
        return max(abs(a - b) for a, b in zip(inks, fitted))

    amounts = checker.storable(bits)
    floors = [max(each for each in amounts if each <= ink) for ink in fitted]
    ways = [list(way) for way in itertools.product(*zip(floors, closest)) if sum(way) <= limit]
    assert entry in ways and shift(entry) == min(map(shift, ways)), (fitted, entry)

    # No amount went down that had room to go up.
    assert all(way == entry for way in ways if all(a >= b for a, b in zip(way, entry)))


def try_seed(seed, seen):
    rng = random.Random(seed)
    papers, lines, bits = random_papers(rng), rng.randint(2, 6), rng.randint(1, 7)
    program.save_papers("papers", papers, rng)
    usual, usual_written = program.run("papers", lines, len(papers), 3)
    eight, eight_written = program.run("papers", lines, len(papers), 3, "--bits", 8)
    assert (eight.stdout, eight.stderr) == (usual.stdout, usual.stderr)
    assert eight_written == usual_written

    tables, process, written = program.run_with_enough_tables("papers", lines, 1, 3, "--bits", bits)
    seen["there are too few tables"] += tables > 1

    groups = checker.check(papers, lines, tables, 3, process, written, bits=bits)
    before, after = json.loads(usual_written), json.loads(written)
    assert after["grid"] == before["grid"]
    fitted = {tuple(table["papers"]): table["entries"] for table in before["tables"]}
    for group, table in zip(groups, after["tables"]):
        names, limit = tuple(table["papers"]), min(paper.limit for paper in group)
        seen["rounding changes a group"] += names not in fitted
        seen["a rounded table is shared"] += len(group) > 1
        if names not in fitted:
            continue

        rounded = [stored(exact, limit, bits) for exact in fitted[names]]
        for exact, entry in zip(fitted[names], rounded):
            check_entry(exact, entry, limit, bits, seen)

        # The table is only another if the rounded one misses a tolerance, and this one is closer.
        seen["a table is fitted again"] += table["entries"] != rounded
        if table["entries"] != rounded:
            was, now = (excess(group, after["grid"], each) for each in (rounded, table["entries"]))
            assert was > 1 and now < was, (was, now)


try_seeds(try_seed, 150)
