#!/bin/sh
# Has $PROGRAM refuse forty papers, which may take twice as long as the run that it suggests. It
# takes about two minutes, and needs idle cores.
. "$(dirname "$0")/setup.sh"

write_papers 65 "[(f'p{i}', 720, 7, 1.3 + i % 10 / 20, 0.6 + i // 10 / 20) for i in range(40)]"

# run TABLES
run() {
  "$PROGRAM" "$work/papers" --lines 9 --tables "$1" --bits 5 -o "$work/tables.json" > /dev/null
}

start=$(date +%s)
code=0
run 3 2> "$work/refusal" || code=$?
test "$code" = 1
refused=$(date +%s)
enough=$(sed 's/.*They fit in \([0-9]*\):.*/\1/' "$work/refusal")
run "$enough"
written=$(date +%s)

echo "The refusal took $((refused - start)) s, and $enough tables took $((written - refused)) s."
test $((refused - start)) -le $((2 * (written - refused)))
