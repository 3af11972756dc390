#!/usr/bin/env python3
"""Checks what the built program writes against the rules, with an interpolator of its own."""
import bisect
import csv
import json
import os
import subprocess
import sys
from fractions import Fraction

sys.dont_write_bytecode = True
sys.path.insert(0, os.path.join(os.path.dirname(__file__), "..", "sample"))
import make_papers


def printed(grid, entries, color):
    """Walks across the color's cell, as README.md says that the printer does."""
    size = len(grid)
    corner = [min(bisect.bisect_right(grid, level), size - 1) - 1 for level in color]
    along = [Fraction(v - grid[i], grid[i + 1] - grid[i]) for v, i in zip(color, corner)]

    def entry():
        return entries[(corner[0] * size + corner[1]) * size + corner[2]]

    inks = entry()
    for axis in sorted(range(3), key=lambda axis: -along[axis]):
        before = entry()
        corner[axis] += 1
        inks = [ink + along[axis] * (b - a) for ink, a, b in zip(inks, before, entry())]
    return [int(ink + Fraction(1, 2)) for ink in inks]


def wanted(color, inks, limit):
    if color == [255, 255, 255]:
        return [0, 0, 0, 0]
    if sum(inks) <= limit:
        return inks
    black = min(inks[3], limit)
    scale = Fraction(limit - black, max(sum(inks[:3]), 1))
    totals = [int(sum(inks[:n]) * scale + Fraction(1, 2)) for n in range(4)]
    return [totals[n + 1] - totals[n] for n in range(3)] + [black]


make_papers.write_papers("papers", 18)
command = [os.environ["PROGRAM"], "papers", "--lines", "9", "--tables", "3", "-o", "out.json"]
report = subprocess.run(command, check=True, capture_output=True, text=True).stdout
with open("out.json") as file:
    output = json.load(file)

grid = output["grid"]
assert len(grid) == 9 and grid == sorted(set(grid)) and (grid[0], grid[-1]) == (0, 255)
groups = [table["papers"] for table in output["tables"]]
assert groups == [["gloss", "satin"], ["matte", "card"], ["plain"]], groups

for name, limit, tolerance, *_ in make_papers.PAPERS:
    [entries] = [table["entries"] for table in output["tables"] if name in table["papers"]]
    assert len(entries) == 9**3
    for entry in entries:
        assert all(type(ink) is int and 0 <= ink <= 255 for ink in entry) and sum(entry) <= limit
    assert printed(grid, entries, [255] * 3) == [0, 0, 0, 0]
    assert printed(grid, entries, [0] * 3) == [0, 0, 0, 255]
    assert all(printed(grid, entries, [level] * 3)[:3] == [0, 0, 0] for level in range(256))

    worst = 0
    with open(f"papers/{name}.csv") as file:
        for row in list(csv.reader(file))[1:]:
            color, inks = [int(n) for n in row[:3]], [int(n) for n in row[3:]]
            pairs = zip(printed(grid, entries, color), wanted(color, inks, limit))
            worst = max(worst, *(abs(a - b) for a, b in pairs))
    assert worst <= tolerance, (name, worst)

    # A paper's first line in the report is its summary, and its second is its largest shift.
    summary, shift, *_ = [line.split() for line in report.splitlines() if line.startswith(name)]
    assert int(summary[5]) == worst and int(shift[1]) == worst, (name, worst, summary, shift)
