#!/usr/bin/env python3
"""Checks --keep and --redo on generated changes, against a plain model: updates.py [COUNT]"""
import json
import random
import re
import sys

sys.dont_write_bytecode = True
import checker
import program
from checker import BLACK, NO_INK, WHITE, black_only_grays, is_black_only, printed, pure_blacks
from generated import random_papers, try_seeds


def worst_error(paper, grid, entries):
    return checker.shifts_of(paper, grid, entries)[0][0]


def failed_checks(paper, grid, entries, bits):
    """Returns a word from the message for each check that fails."""
    grays = [printed(grid, entries, [level] * 3) for level in black_only_grays(paper)]
    passes = {
        "bits": {ink for entry in entries for ink in entry} <= set(checker.storable(bits)),
        "white": printed(grid, entries, WHITE) == NO_INK,
        "gray": all(map(is_black_only, grays)),
        "limit": max(map(sum, entries)) <= paper.limit,
        "tolerance": worst_error(paper, grid, entries) <= paper.tolerance,
    }
    return [check for check in passes if not passes[check]]


def is_too_light(paper, grid, entries, bits):
    if not pure_blacks([paper]):
        return False
    return printed(grid, entries, BLACK)[3] < checker.fitted_black([paper], bits)


def model(papers, shipped, redo, bits, seen):
    """Returns the first failed check of each paper that's refused, and the kept tables."""
    grid, refused, kept, joinable = shipped["grid"], {}, [], []
    for table in shipped["tables"]:
        group = [p for p in papers if p.name in table["papers"] and p.name not in redo]
        seen["a table is freed"] += not group
        if not group:
            continue
        kept.append({"papers": [paper.name for paper in group], "entries": table["entries"]})
        failures = {p.name: failed_checks(p, grid, table["entries"], bits) for p in group}
        is_excused = list(failures.values()) == [["tolerance"]]
        seen["a kept paper is alone and over its tolerance"] += is_excused
        if not is_excused:
            refused.update({name: checks[0] for name, checks in failures.items() if checks})
            joinable.append(kept[-1])

    staying = [name for table in kept for name in table["papers"]]
    for paper in [] if refused else [paper for paper in papers if paper.name not in staying]:
        passing = [t for t in joinable if not failed_checks(paper, grid, t["entries"], bits)]
        choices = [t for t in passing if not is_too_light(paper, grid, t["entries"], bits)]
        seen["a lighter black keeps a paper out"] += choices != passing
        seen["a new paper has a choice of tables"] += len(choices) > 1
        if choices:
            best = min(choices, key=lambda each: worst_error(paper, grid, each["entries"]))
            best["papers"].append(paper.name)

    for table in kept:
        table["papers"] = [paper.name for paper in papers if paper.name in table["papers"]]
    return {paper.name: refused[paper.name] for paper in papers if paper.name in refused}, kept


def changes(papers, shipped, redo, output):
    """Returns the report's lines under "Grid lines"."""
    before, after = (
        {name: table["entries"] for table in file["tables"] for name in table["papers"]}
        for file in (shipped, output)
    )

    def moved(paper):
        prints = [
            [ink for color in paper.source for ink in printed(output["grid"], entries, color)]
            for entries in (before[paper.name], after[paper.name])
        ]
        return max(abs(a - b) for a, b in zip(*prints))

    lists = {
        "Kept": [p.name for p in papers if p.name in before and p.name not in redo],
        "Redone": [f"{p.name} (moved {moved(p)})" for p in papers if p.name in redo],
        "Dropped": [name for name in before if name not in after],
    }
    return [f"{label}: {', '.join(items)}" for label, items in lists.items() if items]


def changed_papers(rng, papers):
    """Drops some papers, alters some and adds some, and puts them in another order."""

    def altered(paper):
        limit = rng.choice([paper.limit, 1020, max(0, paper.limit - rng.randint(1, 30))])
        source = rng.choice([paper, rng.choice(papers)]).source
        return paper._replace(limit=limit, tolerance=rng.randint(0, 255), source=source)

    now = [altered(p) if rng.random() < 0.2 else p for p in papers if rng.random() < 0.85]
    now = [p._replace(tolerance=p.tolerance // 8) if rng.random() < 0.2 else p for p in now]
    now += [altered(rng.choice(papers))._replace(name=f"new{n}") for n in range(rng.randint(1, 3))]
    return rng.sample(now, len(now))


def edit(rng, shipped):
    """Changes the tables' order, and sometimes an amount, which is often in a gray entry."""
    rng.shuffle(shipped["tables"])
    size = len(shipped["grid"])
    if rng.random() < 0.3:
        node = rng.choice([rng.randrange(size**3), *range(0, size**3, size * size + size + 1)])
        rng.choice(shipped["tables"])["entries"][node][rng.randrange(4)] = rng.choice([1, 40, 255])


def expect_same_again(lines, tables, bits, written):
    with open("again.json", "w") as file:
        file.write(written)
    process, again = program.run("papers", lines, tables, 0, "--keep", "again.json", "--bits", bits)
    assert (process.returncode, again) == (0, written), process.stderr


def try_seed(seed, seen, shipped_bits=8, bits=8):
    rng = random.Random(seed)
    papers, lines = random_papers(rng), rng.randint(2, 5)
    program.save_papers("papers", papers, rng)
    _, written = program.run("papers", lines, len(papers), 0, "--bits", shipped_bits)
    expect_same_again(lines, len(papers), shipped_bits, written)

    shipped = json.loads(written)
    edit(rng, shipped)
    with open("shipped.json", "w") as file:
        json.dump(shipped, file, indent=rng.choice([None, 1]))
    papers = changed_papers(rng, papers)
    program.save_papers("papers", papers, rng)
    redo = [paper.name for paper in papers if "new" not in paper.name and rng.random() < 0.15]

    def run(tables):
        options = ["--bits", bits] + [word for name in redo for word in ("--redo", name)]
        return program.run("papers", lines, tables, 3, "--keep", "shipped.json", *options)

    # Redoing the papers that are named has to be enough.
    refused, kept = model(papers, shipped, redo, bits, seen)
    for check in ["white", "gray", "limit", "tolerance"] + ["bits"] * (bits < 8):
        seen[f"a kept paper is refused for its {check}"] += check in refused.values()
    if refused:
        process, written = run(1)
        assert (process.returncode, process.stdout, written) == (2, "", "earlier")
        for line, (name, check) in zip(process.stderr.splitlines(), refused.items(), strict=True):
            assert re.fullmatch(f"refit: {name} .*{check}.* --redo {name}", line), (line, check)
        redo += refused
        refused, kept = model(papers, shipped, redo, bits, seen)
        assert not refused

    refusals = []
    for tables in range(1, len(papers) + 1):
        process, written = run(tables)
        if process.returncode != 1:
            break
        assert (process.stdout, written) == ("", "earlier")
        refusals.append(process.stderr)

    assert process.returncode == 0, process.stderr
    output = json.loads(written)
    update = checker.Update(shipped["grid"], kept, changes(papers, shipped, redo, output))
    groups = checker.check(papers, lines, tables, 3, process, written, update, bits)
    seen["new papers share a new table"] += any(len(group) > 1 for group in groups[len(kept) :])
    listed = ", ".join(" + ".join(paper.name for paper in group) for group in groups)
    assert all(text.endswith(f"They fit in {tables}: {listed}\n") for text in refusals), refusals
    expect_same_again(lines, tables, bits, written)


def try_with_bits(seed, seen):
    """Tries a seed as it is, and then for a printer with fewer bits, which may be a new model."""
    try_seed(seed, seen)
    rng = random.Random(f"bits {seed}")
    bits = rng.randint(1, 7)
    try_seed(seed, seen, rng.choice([bits, bits, rng.randint(1, 8)]), bits)


try_seeds(try_with_bits, 150)
