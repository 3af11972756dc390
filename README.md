# refit

Refits dense RGB-to-CMYK tables, one for each paper type, into the few small tables that a cheaper
printer holds. It puts the shared grid's lines where the errors are worst, applies each paper's ink
limit, lets similar papers share a table, and reports the colors that shift most.

## Running it

    stet build
    python3 sample/make_papers.py tmp/papers
    tmp/main tmp/papers --lines 9 --tables 3 --top 1 -o tmp/tables.json

`--lines` is how many grid lines the printer has on each axis, `--tables` is how many tables it
holds, and `--top` is how many colors to list for each paper. That prints:

    Grid lines: 0 16 40 72 104 135 175 215 255

    paper  table  ink limit  entries cut  tolerance  worst  mean
    gloss      1        720            0          8      4  1.65
    satin      1        700            0          8      5  1.74
    matte      2        560            0         10      5  1.80
    card       2        540            0         10      6  1.80
    plain      3        420          987         16      7  1.15

    Colors that shift most:
    paper  shift  rgb        wanted cmyk   printed cmyk
    gloss      4  48,48,56   9,9,5,180     13,13,6,180
    satin      5  56,56,64   8,8,4,169     13,13,6,170
    matte      5  40,48,80   44,38,16,122  41,33,15,120
    card       6  48,64,64   9,4,4,147     15,6,6,149
    plain      7  24,24,247  205,205,0,0   198,198,0,0

"Entries cut" counts the source entries that were over the ink limit. An error, or shift, is the
largest difference in any one ink between what's printed and what's wanted, which is the source
after the paper's own limit.

It exits with 0 if the tables were written, 1 if it found no way to fit the papers in that many
tables, 2 for bad input, and 3 if the tables or the report couldn't be written. The report is
printed before the new tables replace the old, so a run that can't print it changes nothing. A paper
that's over its tolerance even with a table of its own gets a warning, and is still written.

With exit code 1, the message names the fewest tables that it would accept, and their groups, as in
"They fit in 3: a + e, b + g, c + d + f".

## Printers that store fewer bits

`--bits N` is how many bits the printer has for each ink amount, from 1 to 8, which is the default.
It can then store the 2^N amounts 255 × i / (2^N − 1), each to the nearest whole number. With 2 bits
those are 0, 85, 170 and 255.

    tmp/main tmp/papers --lines 9 --tables 3 --bits 5 --top 0 -o tmp/small.json

That prints:

    Grid lines: 0 16 40 72 104 135 175 215 255

    paper  table  ink limit  entries cut  tolerance  worst  mean
    gloss      1        720            0          8      7  2.63
    satin      1        700            0          8      7  3.20
    matte      2        560            0         10      7  2.70
    card       2        540            0         10      8  2.74
    plain      3        420          987         16     10  2.67

- **Each fitted amount becomes the nearest that can be stored,** or the larger of two that are
  equally near. The grid is the same as without `--bits`, and amounts are still from 0 to 255.
- **The ink limit comes first.** Where rounding up would put an entry over it, some of that entry's
  amounts go down instead, even pure black's.
- **The rounding counts as error,** so fewer papers may share. With `--bits 4`, these five need a
  table each, and gloss and satin get warnings.
- **If the rounded table is outside a tolerance, it's fitted again,** with just the amounts that can
  be stored, and the closer of the two is used. That search may still miss a table that would do.

## Updating shipped tables

A plain run refits everything, so adding one paper can move the others' colors. To prevent that,
pass the output that shipped to `--keep`. Here plain is dropped, card's limit is lowered, and luster
is added:

    sed -i '/^plain,/d; s/^card,card.csv,540/card,card.csv,440/' tmp/papers/papers.csv
    echo luster,satin.csv,700,8 >> tmp/papers/papers.csv
    tmp/main tmp/papers --lines 9 --tables 3 --top 0 --keep tmp/tables.json -o tmp/next.json

That exits with 2, since card's table now has too much ink for it:

    refit: card can't keep its table: it has an entry over the paper's ink limit. Try --redo card

With `--redo card` added, it prints:

    Grid lines: 0 16 40 72 104 135 175 215 255
    Kept: gloss, satin, matte
    Redone: card (moved 46)
    Dropped: plain

    paper   table  ink limit  entries cut  tolerance  worst  mean
    gloss       1        720            0          8      4  1.65
    satin       1        700            0          8      5  1.74
    matte       2        560            0         10      5  1.80
    card        3        440         1290         10      8  1.13
    luster      1        700            0          8      5  1.74

"Moved" is the largest difference in one ink between what the paper's old and new tables print, at
its source entries.

- **A paper that's in both lists is kept,** unless a `--redo` names it. The grid and its table don't
  change, even in their pure black. The table has to pass four checks for the paper as it is now:
  white has no ink, its black-only grays stay so, every entry is within its limit, and it's within
  its tolerance. If a table's only kept paper fails just the last, it gets the usual warning, and no
  paper joins it. A kept table is never rounded, so its papers have to be redone if it has an amount
  that can't be stored with `--bits`. The file doesn't record the bits, so pass them on each update.
- **Any other paper is new.** It joins a kept table that passes those checks for it, and prints its
  pure black no lighter than a table of its own would, after its limit and the rounding. Of several,
  it takes the one with its smallest worst error, and then the earliest. The papers that are left
  get new tables, on the kept grid.
- **Kept tables come first,** in their old order, and count toward `--tables` and "They fit in N". A
  table with no kept paper is freed, so the later ones move up.

`--lines` has to be the size of the kept grid, and the output can't replace the kept file.

## Files

The folder has a `papers.csv`. Ink amounts run from 0 to 255, and the limit (on the sum of all four)
and the tolerance are in the same units, so a limit of 280% is 714.

    paper,file,ink_limit,tolerance
    gloss,gloss.csv,720,8

Each paper's file has the columns `r,g,b,c,m,y,k`, all whole numbers from 0 to 255. It has a row, in
any order, for every combination of its levels. Those include 0 and 255, and are the same for red,
green and blue, but can be uneven and can differ between papers.

The output is JSON. With n lines, the entry for the lines (r, g, b) is at `(r * n + g) * n + b`.

    {"grid":[0,32,…,255],"tables":[{"papers":["gloss","satin"],"entries":[[0,0,0,255],…]},…]}

The printer interpolates tetrahedrally, rounding each ink to the nearest whole number. The tables
wouldn't suit a trilinear one, which would put color in the black-only grays. NOTES.md lists the
other choices that were made.

## Limits

- **Errors are only measured at a paper's source entries.** A coarse paper can be well over its
  tolerance between them, with no warning.
- **One bad source entry can spoil the grid for every paper,** since the lines go to the worst
  errors.
- **The chosen lines can be a few steps worse than evenly spaced ones,** and so miss a tolerance
  that those would meet.
- **A warning still exits with 0, however large the error.** With `--bits 1` and an ink limit under
  255, a table has no ink at all.
- **An update without `--bits` fits its new tables for 8 bits,** with no warning, whatever shipped.
- **A lone kept paper's warning is about the table that it kept.** `--redo` may bring it within its
  tolerance.
- **Extra columns in a paper's file are ignored,** so any inks beyond these four are lost.
- **A file that's cut inside its last number is accepted,** so a last 255 may be read as 25.

## What's proved, and what isn't

**Proved** of the tables that are chosen, for any papers and any kept file (the claims on `make`, in
src/plan.stet):
- A kept paper has the grid and the entries that it shipped with, so it prints every color as it
  did.
- Every amount is one that can be stored in the `--bits` given to this run.
- White uses no ink.
- A gray whose source entry uses only black ink still does, as does any gray between two such
  entries that are neighbors. A gray entry with no ink is one of those if the nearest darker one
  that has ink is, or there's none.
- A paper has a pure black if its source uses only black ink for the color black. That color is
  then printed with no other ink.
- In a new table, pure black is the darkest one among its papers, rounded to the nearest storable
  amount. If that's over any of their ink limits, it's the most that can be stored within them all.
  With few bits, that can be no ink.
- A new paper that joins a kept table gets a pure black no lighter than a table of its own would
  store.
- Every stored entry is four whole numbers, within the ink limit of each paper that uses it. No
  color between the entries is more than 2 over that limit.
- All the tables have one grid, of `--lines` lines.

Also proved:
- If the papers are refused and said to fit in N tables, then with the same `--lines`, `--bits`,
  `--keep` and `--redo` they're refused for every smaller number, and for none from N up
  (`names_the_fewest_tables`, in src/plan.stet).
- The shipped grid, names and entries are the ones in the JSON that was read from the kept file.
- A kept paper is only refused its table if that has an amount that can't be stored, or fails the
  check for white, grays, ink limit or tolerance (`kept_tables`, in src/keeping.stet).
- Rounding an entry gives each ink its nearest storable amount, unless those add up to more than the
  limit. Then some may be rounded down instead. With 8 bits it changes nothing (`stored`, in
  src/storage.stet).
- The amounts that the program takes to be printed are those of textbook tetrahedral interpolation,
  with halves rounded up. src/interpolation.stet defines them, apart from the code.
- A paper wants no ink for white, and its source entry for any other color. An entry that's over
  the paper's limit is first cut to just that limit. Cyan, magenta and yellow shrink in proportion,
  to within rounding, and black is cut last.
- The JSON reads back as the chosen grid and entries, and each table names just the papers that use
  it. That's the text which the command hands to `deliver`, the only function that writes files.
- The kept file is read only after a check has found that it isn't the output. The same protection
  for papers.csv and the papers' files is only tested.

**Checked on every run,** before anything is written, since the search for groups isn't proved and
a kept file can hold anything:
- Each paper that shares a table is within its tolerance at every source entry. The check is proved
  to test exactly that, by the printed and wanted amounts above.
- A kept table keeps the rules above for bits, white, grays and ink limits, or the run is refused.
- Each paper has just one table, and there are no more than `--tables`.

The proofs start from the papers as they were read, and end before the file is saved. They're about
runs that end with tables or a refusal, and don't say that any run does. They put no bound on the
errors of a paper that has a table to itself, so watch for its warning. Nor do they bound any
paper's errors between its source entries, or say that a real printer interpolates this way.

**Only tested:**
- Reading the CSV, the report, the warnings and the exit codes.
- The words of the refusal, and that the groups which it lists are the ones that N tables get.
- With `--keep`: refusing bad input, naming every paper that fails and which check, letting a lone
  paper off its tolerance, which table a new paper joins, the order of the tables, and that keeping
  an output with nothing changed writes the same file.
- With `--bits`: that the grid is the one without it, that the table is too, once rounded, unless
  that misses a tolerance and another is closer, and which amounts go down at the limit.
- That grays keep their colored inks where no black-only gray needs them gone.
- Which way a colored ink's share is rounded when the limit cuts it.
- Saving the file, and that a failed run keeps the last output. If the disk fails or the run is
  killed during the save itself, the file is the old one or the new one, and never a part.
- That the same input gives the same output, on any number of cores and with the rows of a paper's
  file in any order. The compiler does check that the plan, the JSON and the report use no clock or
  outside randomness.
- That papers which can share do, and how good the grid and the entries are. Those come from
  searches that may miss the best answer. So exit code 1 or a warning doesn't show that no tables
  would do. The fit can miss a table that has a few steps to spare, with `--bits` or without, so a
  looser tolerance can now and then fail where a tighter one passes. The grid search tries many
  starts, but it may still miss the best grid, and it judges a grid by quick tables that only
  approximate the fitted ones. Of drawn smooth sources of 33 levels that some grid of 4 to 9 lines
  holds exactly, at least nine in ten have to come out with a worst error of 1 or less.

test/checker.py checks the built program's file, report and warnings with an interpolator of its
own. It gets the sample papers, and 150 generated sets that have uneven levels, rich grays, inked
whites and limits that cut a shared table. To try more sets, run this in an empty folder:

    PROGRAM=PROJECT/tmp/main PROJECT/test/odd_papers.py 3000

test/updates.py does the same for 150 generated updates, some with an edited file, and compares them
with a plain model of `--keep` and `--redo`, with 8 bits and with fewer. test/fewer_bits.py compares
the tables of 150 sets with and without `--bits`. Both take a count too. The scripts in slow/ check
the largest inputs and the times below, and are run by hand, with PROGRAM set in the same way.

## Speed

On four cores, with 9 lines, five papers of 33 levels take two or three seconds, nearly all of it to
search for the grid, and forty take up to half a minute. That search stops after about a minute's
work, however large the input. An update has no grid to search for, so the one above takes a tenth
of a second.

A refusal tries each number of tables until one works, but fits no group twice. Forty papers of 65
levels are refused in about 45 seconds, and written in about 35 (slow/long_refusal.sh).

Two papers that have all 256 levels take one or two minutes and 800 MB, with 17 lines or 33
(slow/largest.sh and slow/many_lines.sh). Fitting a table takes about 300 bytes for each of its
entries, and each core may be fitting one.
