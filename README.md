# refit

A printer driver has a large table for each type of paper, which says how much cyan, magenta, yellow
and black ink to use for a red, green and blue color. A cheaper printer can only hold a few small
tables. This command makes those small tables from the large ones. It keeps each paper within its
ink limit, protects blank paper and black text, lets similar papers share a table, and reports the
colors that shift most.

## The words used here

- A **table** gives ink amounts, from 0 to 255, for just some colors. Its **grid lines** are the
  levels of red, green and blue that it covers, and they're the same for all three. It has an
  **entry** of four amounts wherever three lines cross, so 9 lines make 729 entries. The printer
  mixes the nearest entries for any other color. All of its tables have the same grid.
- A paper's **source** is its large table.
- A paper's **ink limit** is the most that an entry's four amounts may add up to. A limit of 280%
  is 714.
- A paper **wants** the inks of its source, cut down to its limit, and no ink for white.
- An **error**, or shift, is the largest difference in any one ink between what's printed for a
  color and what's wanted. A paper's **tolerance** is the largest error that it accepts. Papers only
  share a table if each is within its tolerance at every entry of its source.
- A **black-only gray** is one that the source's entries make from black ink alone. Some grays with
  no ink count too, and NOTES.md says which.
- A paper has a **pure black** if its source uses no colored ink for the color black. Otherwise it
  has a rich black.

## The input files

The papers are in one folder, and its `papers.csv` lists them:

    paper,file,ink_limit,tolerance
    gloss,gloss.csv,720,8

Each paper's file is its source. It has the columns `r,g,b,c,m,y,k`, which are all whole numbers
from 0 to 255. It needs a row, in any order, for every combination of its levels. Those include 0
and 255, and are the same for red, green and blue, but they can be uneven and can differ between
papers.

## Running it

Run the examples from the top of the project, in order. This one builds the program, makes up five
papers, and fits them to a printer that holds three tables of nine lines:

    stet build
    python3 sample/make_papers.py tmp/papers
    tmp/main tmp/papers --lines 9 --tables 3 --top 1 -o tmp/tables.json

The program puts the lines where the errors are worst, writes the tables to the file that `-o`
names, and prints this report:

    Grid lines: 0 16 40 72 104 135 175 215 255

    paper  table  ink limit  entries cut  tolerance  worst  mean
    gloss      1        720            0          8      4  1.65
    satin      1        700            0          8      5  1.74
    matte      2        560            0         10      5  1.80
    card       2        540            0         10      6  1.80
    plain      3        420          987         16      7  1.15

    Colors that shift most:
    paper  shift  rgb        wanted cmyk   printed cmyk
    gloss      4  48,48,56   9,9,5,180     13,13,6,180
    satin      5  56,56,64   8,8,4,169     13,13,6,170
    matte      5  40,48,80   44,38,16,122  41,33,15,120
    card       6  48,64,64   9,4,4,147     15,6,6,149
    plain      7  24,24,247  205,205,0,0   198,198,0,0

"Entries cut" counts the source entries that were over the ink limit. "Worst" and "mean" are the
paper's errors at its source entries. A row ends with "white cleared" if the source had ink for
white. `--top` is how many colors to list for each paper, and is 5 if you leave it out.

The output is JSON. With n lines, the entry for the lines (r, g, b) is at `(r * n + g) * n + b`.

    {"grid":[0,16,…,255],"tables":[{"papers":["gloss","satin"],"entries":[[0,0,0,255],…]},…]}

The printer has to mix the entries by tetrahedral interpolation, and round each ink to the nearest
whole number. The tables wouldn't suit a trilinear printer, which would put color in the black-only
grays. NOTES.md lists the other choices that were made.

The program exits with 0 if the tables were written, 1 if it found no way to fit the papers in that
many tables, 2 for bad input, and 3 if the tables or the report couldn't be written. The report is
printed before the new tables replace the old, so a run that can't print it changes nothing. A paper
that's over its tolerance even with a table of its own gets a warning, and is still written.

With exit code 1, the message names the fewest tables that it would accept, and their groups, as in
"They fit in 3: a + e, b + g, c + d + f".

## Printers that store fewer bits

`--bits N` is how many bits the printer has for each ink amount, from 1 to 8, which is the default.
It can then store the 2^N amounts 255 × i / (2^N − 1), each to the nearest whole number. With 2 bits
those are 0, 85, 170 and 255.

    tmp/main tmp/papers --lines 9 --tables 3 --bits 5 --top 0 -o tmp/small.json

That prints:

    Grid lines: 0 16 40 72 104 135 175 215 255

    paper  table  ink limit  entries cut  tolerance  worst  mean
    gloss      1        720            0          8      7  2.63
    satin      1        700            0          8      7  3.20
    matte      2        560            0         10      7  2.70
    card       2        540            0         10      8  2.74
    plain      3        420          987         16     10  2.67

- **Each fitted amount becomes the nearest that can be stored,** or the larger of two that are
  equally near. The grid is the same as without `--bits`, and amounts are still from 0 to 255.
- **The ink limit comes first.** Where rounding up would put an entry over it, some of that entry's
  amounts go down instead, even pure black's.
- **The rounding counts as error,** so fewer papers may share. With `--bits 4`, these five need a
  table each, and gloss and satin get warnings.
- **If the rounded table is outside a tolerance, it's fitted again,** with just the amounts that can
  be stored, and the closer of the two is used. That search may still miss a table that would do.

## Updating shipped tables

A plain run refits everything, so adding one paper can move the others' colors. To prevent that,
pass the output that shipped to `--keep`. This example updates the first one's tables, for a copy of
the papers in which plain is dropped, card's limit is lowered, and luster is added:

    python3 sample/make_papers.py tmp/changed
    sed '/^plain,/d; /^card,/s/540/440/' tmp/papers/papers.csv > tmp/changed/papers.csv
    echo luster,satin.csv,700,8 >> tmp/changed/papers.csv
    tmp/main tmp/changed --lines 9 --tables 3 --top 0 --keep tmp/tables.json -o tmp/next.json

That exits with 2, since card's table now has too much ink for it:

    refit: card can't keep its table: it has an entry over the paper's ink limit. Try --redo card

`--redo` lets a paper have another table:

    tmp/main tmp/changed --lines 9 --tables 3 --top 0 --keep tmp/tables.json --redo card \
      -o tmp/next.json

That prints:

    Grid lines: 0 16 40 72 104 135 175 215 255
    Kept: gloss, satin, matte
    Redone: card (moved 46)
    Dropped: plain

    paper   table  ink limit  entries cut  tolerance  worst  mean
    gloss       1        720            0          8      4  1.65
    satin       1        700            0          8      5  1.74
    matte       2        560            0         10      5  1.80
    card        3        440         1290         10      8  1.13
    luster      1        700            0          8      5  1.74

"Moved" is the largest difference in one ink between what the paper's old and new tables print, at
its source entries.

- **A paper that's in both lists is kept,** unless a `--redo` names it. The grid and its table don't
  change, even in their pure black. The table has to pass four checks for the paper as it is now:
  white has no ink, its black-only grays stay so, every entry is within its limit, and it's within
  its tolerance. If a table's only kept paper fails just the last, it gets the usual warning, and no
  paper joins it. A kept table is never rounded, so its papers have to be redone if it has an amount
  that can't be stored with `--bits`. The file doesn't record the bits, so pass them on each update.
- **Any other paper is new.** It joins a kept table that passes those checks for it, and prints its
  pure black no lighter than a table of its own would, after its limit and the rounding. Of several,
  it takes the one with its smallest worst error, and then the earliest. The papers that are left
  get new tables, on the kept grid.
- **Kept tables come first,** in their old order, and count toward `--tables` and "They fit in N". A
  table with no kept paper is freed, so the later ones move up.

`--lines` has to be the size of the kept grid, and the output can't replace the kept file.

## Limits

- **Errors are only measured at a paper's source entries.** A coarse paper can be well over its
  tolerance between them, with no warning.
- **One bad source entry can spoil the grid for every paper,** since the lines go to the worst
  errors.
- **The chosen lines can be a few steps worse than evenly spaced ones,** and so miss a tolerance
  that those would meet.
- **The order of papers.csv can change how many tables are needed.** The search builds a group one
  paper at a time, so it can miss a group of three if two of them can't share without the third.
  In src/command/pure_black.tests, matte, bond and photo fit in one table, but the run exits with 1
  if bond is listed first.
- **A warning still exits with 0, however large the error.** With `--bits 1` and an ink limit under
  255, a table has no ink at all.
- **An update without `--bits` fits its new tables for 8 bits,** with no warning, whatever shipped.
- **A lone kept paper's warning is about the table that it kept.** `--redo` may bring it within its
  tolerance.
- **Extra columns in a paper's file are ignored,** so any inks beyond these four are lost.
- **A file that's cut inside its last number is accepted,** so a last 255 may be read as 25.

## What's proved, and what isn't

The compiler proves some rules for every input, the program checks some as it runs, and the rest are
only tested.

**These are proved** of the tables that are chosen, for any papers and any kept file. They're the
claims on `make`, in src/plan.stet, and src/rules.stet defines their terms.
- A kept paper has the grid and the entries that it shipped with, so it prints every color as it
  did.
- Every amount is one that can be stored in the `--bits` given to this run.
- White uses no ink.
- A black-only gray is printed with no colored ink.
- If a paper has a pure black, the color black is printed with no other ink.
- In a new table, pure black is the darkest one among its papers, rounded to the nearest storable
  amount. If that's over any of their ink limits, it's the most that can be stored within them all.
  With few bits, that can be no ink.
- A new paper that joins a kept table gets a pure black no lighter than a table of its own would
  store.
- Every stored entry is four whole numbers, within the ink limit of each paper that uses it. No
  color between the entries is more than 2 over that limit.
- All the tables have one grid, of `--lines` lines.

These are proved too:
- If the papers are refused and said to fit in N tables, then with the same `--lines`, `--bits`,
  `--keep` and `--redo` they're refused for every smaller number, and for none from N up
  (`names_the_fewest_tables`, in src/plan.stet).
- The shipped grid, names and entries are the ones in the JSON that was read from the kept file.
- A kept paper is only refused its table if that has an amount that can't be stored, or fails the
  check for white, grays, ink limit or tolerance (`kept_tables`, in src/keeping.stet).
- Rounding an entry gives each ink its nearest storable amount, unless those add up to more than the
  limit. Then some may be rounded down instead. With 8 bits it changes nothing (`stored`, in
  src/storage.stet).
- The amounts that the program takes to be printed are those of textbook tetrahedral interpolation,
  with halves rounded up. src/interpolation.stet defines them, apart from the code.
- A paper wants no ink for white, and its source entry for any other color. An entry that's over
  the paper's limit is first cut to just that limit. Cyan, magenta and yellow shrink in proportion,
  to within rounding, and black is cut last.
- The JSON reads back as the chosen grid and entries, and each table names just the papers that use
  it. That's the text which the command hands to `deliver`, the only function that writes files.
- The kept file is read only after a check has found that it isn't the output. The same protection
  for papers.csv and the papers' files is only tested.

**These are checked on every run,** before anything is written, since the search for groups isn't
proved and a kept file can hold anything:
- Each paper that shares a table is within its tolerance at every source entry. The check is proved
  to test exactly that, by the printed and wanted amounts above.
- A kept table keeps the rules above for bits, white, grays and ink limits, or the run is refused.
- Each paper has just one table, and there are no more than `--tables`.

The proofs start from the papers as they were read, and end before the file is saved. They're about
runs that end with tables or a refusal, and don't say that any run does. They put no bound on the
errors of a paper that has a table to itself, so watch for its warning. Nor do they bound any
paper's errors between its source entries, or say that a real printer interpolates this way.

**These are only tested:**
- The CSV files are read correctly, and the report, the warnings and the exit codes are right.
- A refusal has the right words, and the groups that it lists are the ones that N tables get.
- With `--keep`, bad input is refused, and every paper that fails is named with its check. A lone
  paper is let off its tolerance, a new paper joins the right table, and the tables are in order.
  Keeping an output with nothing changed writes the same file.
- With `--bits`, the grid is the one without it. So is the table, once it's rounded, unless that
  misses a tolerance and another is closer. The right amounts go down at the limit.
- Grays keep their colored inks where no black-only gray needs them gone.
- A colored ink's share is rounded the right way when the limit cuts it.
- The file is saved, and a failed run keeps the last output. If the disk fails or the run is killed
  during the save itself, the file is the old one or the new one, and never a part.
- The same input gives the same output, on any number of cores and with the rows of a paper's file
  in any order. The compiler does check that the plan, the JSON and the report use no clock or
  outside randomness.
- Papers that can share do, and the grid and the entries are good. Those come from searches that may
  miss the best answer, so exit code 1 or a warning doesn't show that no tables would do. The fit
  can miss a table that has a few steps to spare, with `--bits` or without, so a looser tolerance
  can now and then fail where a tighter one passes. The grid search tries many starts, but it may
  still miss the best grid, and it judges a grid by quick tables that only approximate the fitted
  ones. Of drawn smooth sources of 33 levels that some grid of 4 to 9 lines holds exactly, at least
  nine in ten have to come out with a worst error of 1 or less.

## Running the checks

`stet prove` proves the claims, and `stet test --scripts` runs the tests and the scripts in test/.

test/checker.py checks the built program's file, report and warnings with an interpolator of its
own. It gets the sample papers, and 150 generated sets that have uneven levels, rich grays, inked
whites and limits that cut a shared table. To try more sets, give test/odd_papers.py a count:

    mkdir -p tmp/check
    (cd tmp/check && PROGRAM=../main ../../test/odd_papers.py 1000)

test/updates.py does the same for 150 generated updates, some with an edited file, and compares them
with a plain model of `--keep` and `--redo`, with 8 bits and with fewer. test/fewer_bits.py compares
the tables of 150 sets with and without `--bits`. Both take a count too. The scripts in slow/ check
the largest inputs and the times below, and are run by hand in the same way.

## Speed

On four cores, with 9 lines, five papers of 33 levels take two or three seconds, nearly all of it to
search for the grid, and forty take up to half a minute. That search stops after about a minute's
work, however large the input. An update has no grid to search for, so the one above takes a tenth
of a second.

A refusal tries each number of tables until one works, but fits no group twice. Forty papers of 65
levels are refused in about 45 seconds, and written in about 35 (slow/long_refusal.sh).

Two papers that have all 256 levels take one or two minutes and 800 MB, with 17 lines or 33
(slow/largest.sh and slow/many_lines.sh). Fitting a table takes about 300 bytes for each of its
entries, and each core may be fitting one.
