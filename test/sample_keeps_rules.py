#!/usr/bin/env python3
"""Checks the built program's output for the sample papers, by checker.py."""
import os
import sys

sys.dont_write_bytecode = True
sys.path.insert(0, os.path.join(os.path.dirname(__file__), "..", "sample"))
import checker
import make_papers
import program

make_papers.write_papers("papers", 18)
process, written = program.run("papers", lines=9, tables=3, top=5)
groups = checker.check(program.load_papers("papers"), 9, 3, 5, process, written)
names = [[paper.name for paper in group] for group in groups]
assert names == [["gloss", "satin"], ["matte", "card"], ["plain"]], names

# Even the paper that has a table of its own is within its tolerance.
assert process.stderr == ""
