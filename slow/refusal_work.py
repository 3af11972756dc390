#!/usr/bin/env python3
"""A refusal may do twice the work of the run that it suggests, for drawn families of papers. It
counts time on the processor, so run it on an idle machine, in an empty folder."""
import os
import random
import resource
import sys

sys.dont_write_bytecode = True
sys.path[:0] = [os.path.join(os.path.dirname(__file__), "..", each) for each in ("sample", "test")]
import make_papers
import program

os.environ["STET_CORES"] = "1"  # So that no time goes to waiting for another core.


def timed(tables, bits):
    before = resource.getrusage(resource.RUSAGE_CHILDREN).ru_utime
    process, _ = program.run("papers", 7, tables, 0, "--bits", bits, "--keep", "grid.json")
    return process, resource.getrusage(resource.RUSAGE_CHILDREN).ru_utime - before


# The grid is given, since searching for it would hide the work of fitting.
with open("grid.json", "w") as file:
    file.write('{"grid":[0,32,64,112,159,207,255],"tables":[]}')

for bits in [5, 6, 8]:
    rng = random.Random(bits)
    rows = [(f"p{n}", 720, 8, rng.uniform(1.3, 1.8), rng.uniform(0.6, 0.8)) for n in range(30)]
    make_papers.write_papers("papers", 17, rows)
    refusal, refusing = timed(1, bits)
    enough = program.tables_needed(refusal)
    answer, answering = timed(enough, bits)
    print(f"{bits} bits, {enough} tables: {refusing:.2f} s against {answering:.2f} s")
    assert answer.returncode == 0 and enough >= 6
    assert refusing <= 2 * answering
