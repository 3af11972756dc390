"""Runs the built program, $PROGRAM, for the scripts, and saves and loads its folders of papers."""
import csv
import os
import re
import subprocess

from checker import Paper


def save_papers(folder, papers, rng):
    """Writes each paper's rows in a random order."""
    os.makedirs(folder, exist_ok=True)
    with open(f"{folder}/papers.csv", "w") as listing:
        print("paper,file,ink_limit,tolerance", file=listing)
        for name, limit, tolerance, source in papers:
            print(name, f"{name}.csv", limit, tolerance, sep=",", file=listing)
            with open(f"{folder}/{name}.csv", "w") as table:
                print("r,g,b,c,m,y,k", file=table)
                for color in rng.sample(list(source), len(source)):
                    print(*color, *source[color], sep=",", file=table)


def load_papers(folder):
    def rows(name):
        with open(f"{folder}/{name}") as file:
            return list(csv.DictReader(file))

    def source(name):
        return {tuple(int(r[c]) for c in "rgb"): [int(r[c]) for c in "cmyk"] for r in rows(name)}

    return [
        Paper(row["paper"], int(row["ink_limit"]), int(row["tolerance"]), source(row["file"]))
        for row in rows("papers.csv")
    ]


def run(folder, lines, tables, top, *more):
    """Returns the finished process, and what's then in the output file, which had "earlier"."""
    with open("out.json", "w") as file:
        file.write("earlier")
    options = ["--lines", lines, "--tables", tables, "--top", top, "-o", "out.json", *more]
    command = [os.environ["PROGRAM"], folder, *map(str, options)]
    process = subprocess.run(command, capture_output=True, text=True, timeout=120)
    with open("out.json") as file:
        return process, file.read()


def tables_needed(refusal):
    """Returns the number of tables that a refused run says the papers fit in."""
    assert refusal.returncode == 1, refusal.stderr
    return int(re.search(r"They fit in (\d+):", refusal.stderr)[1])


def run_with_enough_tables(folder, lines, tables, top, *more):
    """Runs again if it's refused, with the number of tables that it names, having checked that one
    fewer is refused too. Returns the last number of tables, and then what `run` does."""
    process, written = run(folder, lines, tables, top, *more)
    if process.returncode != 1:
        return tables, process, written

    assert (process.stdout, written) == ("", "earlier")
    enough = tables_needed(process)
    assert enough > tables
    one_fewer, _ = run(folder, lines, enough - 1, top, *more)
    assert one_fewer.returncode == 1
    return enough, *run(folder, lines, enough, top, *more)
