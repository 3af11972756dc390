"""Checks what the built program writes against the rules, with an interpolator of its own."""
import bisect
import itertools
import json
from collections import namedtuple
from fractions import Fraction

BLACK, WHITE, NO_INK = (0, 0, 0), (255, 255, 255), [0, 0, 0, 0]

# `source` maps each color that has an entry to its four inks.
Paper = namedtuple("Paper", "name limit tolerance source")

# What a run with --keep has to give: the grid, the first tables and the lines under "Grid lines".
Update = namedtuple("Update", "grid tables changes")


def printed(grid, entries, color):
    """Walks across the color's cell, as README.md says that the printer does."""
    size = len(grid)
    corner = [min(bisect.bisect_right(grid, level), size - 1) - 1 for level in color]
    along = [Fraction(v - grid[i], grid[i + 1] - grid[i]) for v, i in zip(color, corner)]

    def entry():
        return entries[(corner[0] * size + corner[1]) * size + corner[2]]

    inks = entry()
    for axis in sorted(range(3), key=lambda axis: -along[axis]):
        before = entry()
        corner[axis] += 1
        inks = [ink + along[axis] * (b - a) for ink, a, b in zip(inks, before, entry())]
    return [int(ink + Fraction(1, 2)) for ink in inks]


def wanted(color, inks, limit):
    if color == WHITE:
        return NO_INK
    if sum(inks) <= limit:
        return inks
    black = min(inks[3], limit)
    scale = Fraction(limit - black, max(sum(inks[:3]), 1))
    totals = [int(sum(inks[:n]) * scale + Fraction(1, 2)) for n in range(4)]
    return [totals[n + 1] - totals[n] for n in range(3)] + [black]


def storable(bits):
    return [int(Fraction(255 * i, 2**bits - 1) + Fraction(1, 2)) for i in range(2**bits)]


def nearest(amount, amounts):
    return min(amounts, key=lambda other: (abs(other - amount), -other))


def is_black_only(inks):
    return inks[:3] == [0, 0, 0]


def levels_of(paper):
    return sorted({red for red, _, _ in paper.source})


def black_only_grays(paper):
    """Returns the gray levels that NOTES.md counts as black-only."""
    levels = levels_of(paper)
    inks = {level: paper.source[level, level, level] for level in levels}
    stored = set()
    for level in levels:
        inked = [inks[other] for other in levels if other <= level and inks[other] != NO_INK]
        if not inked or is_black_only(inked[-1]):
            stored.add(level)

    spans = [
        range(a + 1, b)
        for a, b in zip(levels, levels[1:])
        if b in stored and (a in stored or inks[a] == NO_INK and b < 255)
    ]
    return stored.union(*spans)


def pure_blacks(group):
    return [paper.source[BLACK][3] for paper in group if is_black_only(paper.source[BLACK])]


def fitted_black(group, bits):
    """Returns the pure black of a table that's fitted for these papers."""
    limit = min(paper.limit for paper in group)
    return nearest(max(pure_blacks(group)), [each for each in storable(bits) if each <= limit])


def check_table(grid, entries, group, bits, is_kept):
    """Checks the rules for bits, white, grays and the limit, and for black if it was fitted."""
    limit, amounts = min(paper.limit for paper in group), storable(bits)
    assert len(entries) == len(grid) ** 3
    for entry in entries:
        assert len(entry) == 4 and all(type(ink) is int and ink in amounts for ink in entry)
        assert sum(entry) <= limit, (entry, limit)

    assert printed(grid, entries, WHITE) == NO_INK
    if pure_blacks(group) and not is_kept:
        assert printed(grid, entries, BLACK) == [0, 0, 0, fitted_black(group, bits)]
    for level in set().union(*map(black_only_grays, group)):
        assert is_black_only(printed(grid, entries, [level] * 3)), level

    # Rounding adds the most halfway between lines.
    halfway = [(a + b) // 2 for a, b in zip(grid, grid[1:])]
    for color in itertools.product(halfway, repeat=3):
        assert sum(printed(grid, entries, color)) <= limit + 2, color


def shifts_of(paper, grid, entries):
    """Returns (shift, color, wanted, printed) for each source entry, in the report's order."""
    shifts = []
    for color, inks in paper.source.items():
        ideal, actual = wanted(color, inks, paper.limit), printed(grid, entries, color)
        shifts.append((max(abs(a - b) for a, b in zip(ideal, actual)), color, ideal, actual))
    return sorted(shifts, key=lambda shift: (-shift[0], shift[1]))


def check_summary(row, paper, number, shifts):
    worst = shifts[0][0]
    cut = sum(sum(inks) > paper.limit for inks in paper.source.values())
    assert row[:6] == list(map(str, [paper.name, number, paper.limit, cut, paper.tolerance, worst]))
    mean = Fraction(sum(shift[0] for shift in shifts), len(shifts))
    assert abs(Fraction(row[6]) - mean) <= Fraction(1, 200), (row, float(mean))
    notes = ["over", "tolerance"] * (worst > paper.tolerance)
    assert row[7:] == notes + ["white", "cleared"] * (paper.source[WHITE] != NO_INK), row


def check(papers, lines, max_tables, top, process, written, update=None, bits=8):
    """Checks the file, the report and the warnings of a run. Returns the groups of papers."""
    assert process.returncode == 0, process.stderr
    output = json.loads(written)
    grid, tables = output["grid"], output["tables"]
    assert len(grid) == lines and grid == sorted(set(grid)) and (grid[0], grid[-1]) == (0, 255)
    known = set().union(*map(levels_of, papers))
    if update:
        assert grid == update.grid and tables[: len(update.tables)] == update.tables
    else:
        assert known >= set(grid) if len(known) >= lines else known <= set(grid)

    assert len(tables) <= max_tables
    names = [name for table in tables for name in table["papers"]]
    assert sorted(names) == sorted(paper.name for paper in papers)
    groups = [[paper for paper in papers if paper.name in table["papers"]] for table in tables]
    for at, (table, group) in enumerate(zip(tables, groups)):
        assert table["papers"] == [paper.name for paper in group]
        check_table(grid, table["entries"], group, bits, is_kept=update and at < len(update.tables))

    heading, summary, *rest = process.stdout.split("\n\n")
    changes = update.changes if update else []
    assert heading.split("\n") == ["Grid lines: " + " ".join(map(str, grid)), *changes]
    rows = [line.split() for line in summary.splitlines()[1:]]
    assert len(rows) == len(papers)
    listed, warnings = [], []
    for paper, row in zip(papers, rows):
        [at] = [at for at, table in enumerate(tables) if paper.name in table["papers"]]
        shifts = shifts_of(paper, grid, tables[at]["entries"])
        check_summary(row, paper, at + 1, shifts)
        if shifts[0][0] > paper.tolerance:
            assert groups[at] == [paper], f"{paper.name} shares a table, and is over its tolerance"
            problem = "is over its tolerance, even with a table of its own"
            warnings.append(f"refit: warning: {paper.name} {problem}")
        for shift, *columns in shifts[:top]:
            if shift > 0:
                listed.append([paper.name, str(shift), *(",".join(map(str, c)) for c in columns)])

    assert [line.split() for line in "".join(rest).splitlines()[2:]] == listed
    assert process.stderr.splitlines() == warnings
    return groups
