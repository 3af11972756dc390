#!/bin/sh
# Gives the built program, $PROGRAM, links, pipes and devices in place of plain files. It starts in
# an empty folder.
set -eu

python3 "$(dirname "$0")/../sample/make_papers.py" papers
"$PROGRAM" papers --lines 9 --tables 3 -o tables.json > report

# A link is another way for the output to name an input.
ln -s papers/gloss.csv link
code=0
"$PROGRAM" papers --lines 9 --tables 3 -o link 2> err || code=$?
test "$code" = 2
grep -q 'the output would replace it' err

# A run that can't print its report fails, and so it has to keep the last output.
echo earlier > kept.json
code=0
"$PROGRAM" papers --lines 5 --tables 5 -o kept.json > /dev/full 2> err || code=$?
test "$code" = 3
test "$(cat kept.json)" = earlier

# The tables can go to a pipe.
"$PROGRAM" papers --lines 9 --tables 3 -o /dev/stdout | cat > piped
head -n 1 piped | cmp - tables.json
grep -q '^Grid lines' piped

# They can go to a pipe that isn't standard output, as with `-o >(gzip)`, or to a named one.
"$PROGRAM" papers --lines 9 --tables 3 -o /dev/fd/3 3>&1 > /dev/null | cmp - tables.json
mkfifo named
timeout 60 cat named > from_named &
"$PROGRAM" papers --lines 9 --tables 3 -o named
wait $!
cmp from_named tables.json

# A file that's only reached through a descriptor can't be replaced in one step, so it's kept.
code=0
"$PROGRAM" papers --lines 9 --tables 3 -o /dev/fd/3 3>> kept.json > /dev/full 2> err || code=$?
test "$code" = 3
test "$(cat kept.json)" = earlier

# The kept file can come through a pipe, but the output can't replace it through a link.
cat tables.json | "$PROGRAM" papers --lines 9 --tables 3 --keep /dev/stdin -o again.json > report
cmp tables.json again.json
ln -s tables.json latest
code=0
"$PROGRAM" papers --lines 9 --tables 3 --keep latest -o tables.json 2> err || code=$?
test "$code" = 2
grep -q 'the output would replace it' err
