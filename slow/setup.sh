# The shell scripts here begin by reading this. It gives them a folder, $work, until they exit.
set -eu

sample=$(cd "$(dirname "$0")/../sample" && pwd)
work=$(mktemp -d)
trap 'rm -r "$work"' EXIT

# write_papers LEVELS [PAPERS] fills $work/papers. PAPERS is a list in Python, like the one in
# sample/make_papers.py. Without it, they're gloss and satin.
write_papers() {
  PYTHONPATH=$sample python3 -B -c \
    "import make_papers as m; m.write_papers('$work/papers', $1, ${2:-m.PAPERS[:2]})"
}
