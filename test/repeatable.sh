#!/bin/sh
# The same input gives the same tables, report and warnings, however many cores do the work and
# whatever order the rows are in.
set -eu

# Sources of 35 levels are too large for the grid search to try whole, so it draws a sample.
python3 "$(dirname "$0")/../sample/make_papers.py" papers 35
mkdir reversed
cp papers/papers.csv reversed
for file in $(tail -n +2 papers/papers.csv | cut -d , -f 2); do
  { head -n 1 "papers/$file"; tail -n +2 "papers/$file" | sort -r; } > "reversed/$file"
done

# run NAME FOLDER CORES LINES
run() {
  mkdir "$1"
  STET_CORES=$3 "$PROGRAM" "$2" --lines "$4" --tables 5 --top 50 -o "$1/tables.json" \
    > "$1/report" 2> "$1/warnings"
}

# With 9 lines papers share. With 4 they miss their tolerances, so each fit takes many rounds.
for lines in 9 4; do
  run "first$lines" papers 4 "$lines"
  run "again$lines" papers 4 "$lines"
  run "one_core$lines" papers 1 "$lines"
  run "reversed$lines" reversed 3 "$lines"
  for other in again one_core reversed; do diff -r "first$lines" "$other$lines"; done
done

grep -q '"papers":\["gloss","satin"\]' first9/tables.json
grep -q 'over its tolerance' first4/warnings
