#!/bin/sh
# Runs README.md's examples with the built program, $PROGRAM. It starts in an empty folder.
set -eu

python3 "$(dirname "$0")/../sample/make_papers.py" papers
"$PROGRAM" papers --lines 9 --tables 3 -o tables.json > report
grep -q '"papers":\["gloss"' tables.json

# Each paper's worst error has to be within these.
for bound in gloss:5 satin:6 matte:6 card:7 plain:8; do
  worst=$(awk -v paper="${bound%:*}" '$1 == paper { print $6; exit }' report)
  test "$worst" -le "${bound#*:}" || { echo "the worst error is $worst, for $bound" >&2; exit 1; }
done

# A printer with fewer bits has the same grid, and the same papers share.
"$PROGRAM" papers --lines 9 --tables 3 --bits 5 -o small.json > small_report
test "$(head -n 1 small_report)" = "$(head -n 1 report)"
grep -q '"papers":\["gloss","satin"\].*"papers":\["matte","card"\]' small.json

# In the update, card's limit is lowered, plain is dropped and luster is added.
cp -r papers changed
sed '/^plain,/d; /^card,/s/540/440/' papers/papers.csv > changed/papers.csv
echo luster,satin.csv,700,8 >> changed/papers.csv
code=0
"$PROGRAM" changed --lines 9 --tables 3 --keep tables.json -o next.json 2> err || code=$?
test "$code" = 2
grep -q 'Try --redo card' err
"$PROGRAM" changed --lines 9 --tables 3 --keep tables.json --redo card -o next.json > report
grep -q '^Kept: gloss, satin, matte$' report
grep -q '"papers":\["gloss","satin","luster"\]' next.json

# Keeping that output, with nothing changed, writes it again.
"$PROGRAM" changed --lines 9 --tables 3 --keep next.json -o again.json > report
cmp next.json again.json
