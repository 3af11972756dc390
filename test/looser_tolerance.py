#!/usr/bin/env python3
"""With 6 bits, the sample's plain meets a tolerance of 14, and so it has to meet looser ones."""
import os
import sys

sys.dont_write_bytecode = True
sys.path.insert(0, os.path.join(os.path.dirname(__file__), "..", "sample"))
import checker
import make_papers
import program

_, limit, _, gain, black_share = make_papers.PAPERS[4]
for tolerances in [[14], [15], [16], [14, 24]]:
    rows = [(f"plain{each}", limit, each, gain, black_share) for each in tolerances]
    make_papers.write_papers("papers", 17, rows)
    process, written = program.run("papers", 5, 1, 3, "--bits", 6)
    checker.check(program.load_papers("papers"), 5, 1, 3, process, written, bits=6)
    assert process.stderr == "", process.stderr
