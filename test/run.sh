#!/bin/sh
# Runs the built program, $PROGRAM, on the sample papers. It starts in an empty folder.
set -eu

python3 "$(dirname "$0")/../sample/make_papers.py" papers
"$PROGRAM" papers --lines 9 --tables 3 -o tables.json > report
grep -q '"papers":\["gloss"' tables.json

# That's README.md's example. Each paper's worst error has to be within these.
for bound in gloss:5 satin:6 matte:6 card:7 plain:8; do
  worst=$(awk -v paper="${bound%:*}" '$1 == paper { print $6; exit }' report)
  test "$worst" -le "${bound#*:}" || { echo "the worst error is $worst, for $bound" >&2; exit 1; }
done

# That's README.md's printer with fewer bits. It has the same grid, and the same papers share.
"$PROGRAM" papers --lines 9 --tables 3 --bits 5 -o small.json > small_report
test "$(head -n 1 small_report)" = "$(head -n 1 report)"
grep -q '"papers":\["gloss","satin"\].*"papers":\["matte","card"\]' small.json

# A link is another way for the output to name an input.
ln -s papers/gloss.csv link
code=0
"$PROGRAM" papers --lines 9 --tables 3 -o link 2> err || code=$?
test "$code" = 2
grep -q 'the output would replace it' err

# A run that can't print its report fails, and so it has to keep the last output.
echo earlier > kept.json
code=0
"$PROGRAM" papers --lines 5 --tables 5 -o kept.json > /dev/full 2> err || code=$?
test "$code" = 3
test "$(cat kept.json)" = earlier

# The tables can go to a pipe.
"$PROGRAM" papers --lines 9 --tables 3 -o /dev/stdout | cat > piped
head -n 1 piped | cmp - tables.json
grep -q '^Grid lines' piped

# They can go to a pipe that isn't standard output, as with `-o >(gzip)`, or to a named one.
"$PROGRAM" papers --lines 9 --tables 3 -o /dev/fd/3 3>&1 > /dev/null | cmp - tables.json
mkfifo named
timeout 60 cat named > from_named &
"$PROGRAM" papers --lines 9 --tables 3 -o named
wait $!
cmp from_named tables.json

# A file that's only reached through a descriptor can't be replaced in one step, so it's kept.
code=0
"$PROGRAM" papers --lines 9 --tables 3 -o /dev/fd/3 3>> kept.json > /dev/full 2> err || code=$?
test "$code" = 3
test "$(cat kept.json)" = earlier

# That's README.md's update. Card's limit is lowered, plain is dropped and luster is added.
sed -i '/^plain,/d; s/^card,card.csv,540/card,card.csv,440/' papers/papers.csv
echo luster,satin.csv,700,8 >> papers/papers.csv
code=0
"$PROGRAM" papers --lines 9 --tables 3 --keep tables.json -o next.json 2> err || code=$?
test "$code" = 2
grep -q 'Try --redo card' err
"$PROGRAM" papers --lines 9 --tables 3 --keep tables.json --redo card -o next.json > report
grep -q '^Kept: gloss, satin, matte$' report
grep -q '"papers":\["gloss","satin","luster"\]' next.json

# The kept file can come through a pipe, but the output can't replace it through a link.
cat next.json | "$PROGRAM" papers --lines 9 --tables 3 --keep /dev/stdin -o again.json > report
cmp next.json again.json
ln -s next.json latest
code=0
"$PROGRAM" papers --lines 9 --tables 3 --keep latest -o next.json 2> err || code=$?
test "$code" = 2
grep -q 'the output would replace it' err
