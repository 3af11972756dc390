#!/bin/sh
# Runs $PROGRAM on two sources that have an entry for every color. It takes a few minutes, mostly
# to write them, and needs 800 MB of disk.
. "$(dirname "$0")/setup.sh"

write_papers 256
"$PROGRAM" "$work/papers" --lines 17 --tables 1 -o "$work/tables.json"
grep -q '"papers":\["gloss","satin"\]' "$work/tables.json"

# Satin is redone, and joins the table that gloss keeps.
"$PROGRAM" "$work/papers" --lines 17 --tables 1 --keep "$work/tables.json" --redo satin \
  -o "$work/again.json"
cmp "$work/tables.json" "$work/again.json"

# With 6 bits, they still share a table.
"$PROGRAM" "$work/papers" --lines 17 --tables 1 --bits 6 -o "$work/small.json"
grep -q '"papers":\["gloss","satin"\]' "$work/small.json"
