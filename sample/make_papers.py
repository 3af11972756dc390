"""Writes a folder of made-up papers: python3 make_papers.py FOLDER [LEVELS]"""
import os
import sys

# name, ink limit, tolerance, dot gain, how much of the gray in a color is printed with black
PAPERS = [
    ("gloss", 720, 8, 1.30, 0.70),
    ("satin", 700, 8, 1.34, 0.70),
    ("matte", 560, 10, 1.70, 0.80),
    ("card", 540, 10, 1.76, 0.80),
    ("plain", 420, 16, 2.20, 1.00),
]


def separate(r, g, b, gain, black_share):
    """Returns the four inks for a color. Grays use only black."""
    c, m, y = 1 - r / 255, 1 - g / 255, 1 - b / 255
    gray = min(c, m, y)
    neutrality = (1 - (max(c, m, y) - gray)) ** 2
    k = gray * (black_share + (1 - black_share) * neutrality)
    removed = gray * neutrality
    return [round(255 * ink**gain) for ink in (c - removed, m - removed, y - removed, k)]


def write_papers(folder, level_count, papers=PAPERS):
    levels = [round(255 * i / (level_count - 1)) for i in range(level_count)]
    os.makedirs(folder, exist_ok=True)
    with open(f"{folder}/papers.csv", "w") as listing:
        print("paper,file,ink_limit,tolerance", file=listing)
        for name, limit, tolerance, gain, black_share in papers:
            print(name, f"{name}.csv", limit, tolerance, sep=",", file=listing)
            with open(f"{folder}/{name}.csv", "w") as table:
                table.write("r,g,b,c,m,y,k\n")
                for r in levels:
                    for g in levels:
                        for b in levels:
                            c, m, y, k = separate(r, g, b, gain, black_share)
                            table.write(f"{r},{g},{b},{c},{m},{y},{k}\n")


if __name__ == "__main__":
    write_papers(sys.argv[1], int(sys.argv[2]) if len(sys.argv) > 2 else 33)
