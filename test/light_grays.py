#!/usr/bin/env python3
"""A source makes its grays from colored inks, which round to nothing just short of white."""
import itertools
import json
import random
import sys

sys.dont_write_bytecode = True
import checker
import program

levels = [round(255 * line / 32) for line in range(33)]
source = {
    color: [round(255 * (1 - level / 255) ** 2.2) for level in color] + [0]
    for color in itertools.product(levels, repeat=3)
}
assert source[247, 247, 247] == checker.NO_INK

# A trace of ink in that one gray should make no difference.
for lightest in [checker.NO_INK, [1, 1, 1, 0]]:
    paper = checker.Paper("photo", 765, 20, {**source, (247, 247, 247): lightest})
    program.save_papers("papers", [paper], random.Random(1))
    process, written = program.run("papers", lines=4, tables=1, top=3)
    checker.check([paper], 4, 1, 3, process, written)
    output = json.loads(written)
    worst = checker.shifts_of(paper, output["grid"], output["tables"][0]["entries"])[0]
    assert worst[0] <= 8, worst
