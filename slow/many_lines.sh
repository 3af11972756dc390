#!/bin/sh
# Runs $PROGRAM on dense sources with many lines. Its limits on time are for four idle cores. It
# takes about five minutes, and needs 800 MB of disk.
. "$(dirname "$0")/setup.sh"

# run LEVELS LINES gives gloss and satin two minutes to be at most 3 off, in one table.
run() {
  write_papers "$1"
  timeout 120 "$PROGRAM" "$work/papers" --lines "$2" --tables 1 --top 0 -o "$work/tables.json" \
    > "$work/report"
  cat "$work/report"
  test "$(awk '$1 ~ /gloss|satin/ && $6 <= 3' "$work/report" | wc -l)" = 2
}

run 129 65
run 256 33

# A search that takes under half a minute isn't cut short, so this is the grid of a full one.
run 129 25
lines='0 12 22 34 44 54 64 74 84 96 108 118 128 141 155 165 179 189 201 211 223 233 243 253 255'
test "$(head -n 1 "$work/report")" = "Grid lines: $lines"
