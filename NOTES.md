# Notes

## Rules that must always hold
1. White uses no ink, on any paper.
2. A gray that used only black ink still does, even if it falls between grid lines.
3. Every stored entry is four whole numbers, whose sum is within the ink limit of every paper that
   uses the table.
4. Papers share a table only if each stays within its tolerance at every one of its source entries.
5. What's written fits the printer: every paper has a table, there are no more tables than it holds,
   and they all have the same grid, of the size that it takes.
6. A run that fails leaves the last output as it was, and no run overwrites its own input. The one
   exception is a disk failure or a kill during the save, which may leave the whole new file.
7. If a run says that the papers fit in N tables, the same command succeeds with `--tables N`, and
   exits with 1 with any fewer. That includes a run with `--keep`, where N counts the kept tables.
8. A kept paper prints every color exactly as it did with the file that `--keep` names.
9. The other rules hold whatever that file holds, and it counts as an input.
10. Every amount in the output is one that the printer can store in `--bits` bits.
11. The report and the warnings describe the tables just as they're written.

## Other rules
- The printer interpolates tetrahedrally, rounds each ink to the nearest whole number, and has the
  same lines for red, green and blue. A gray then depends only on gray entries, which rule 2 needs.
- An error is the largest difference in any one ink, on the scale of 0 to 255. It's measured from the
  paper's source after its own limit is applied and white is cleared. Ink that's lost to another
  paper's lower limit, in a shared table, does count.
- A paper that misses its tolerance even with a table of its own gets that table and a warning, and
  the run exits with 0 however large the error is.
- A gray source entry is black-only if black is its only ink. A blank one goes by the nearest darker
  gray entry that has ink, and is black-only if there's none. The grays between two neighboring
  entries are black-only if both entries are. They also are if the darker entry is blank and the
  lighter one is black-only, since the source prints them with black alone, unless the lighter one
  is white, whose ink is cleared. In a fitted table, the gray entries on both sides of a black-only
  gray lose their colored inks, even if one was a rich black.
- If a source uses ink for white, that's cleared, and the report says "white cleared".
- If a source uses only black ink for the color black, that amount is kept exactly. A shared table
  has the largest such amount among its papers. Only the table's ink limit can lower it. A paper
  with a rich black gets that black too if it shares the table, and the difference counts as error.
  A kept table's black stays as shipped, whatever its papers now want, and that counts as error too.
  With `--bits`, a fitted table's black is then rounded like any other amount.
- An ink limit shrinks cyan, magenta and yellow in proportion, and cuts black only after they're gone.
- A shared table is fitted within the lowest ink limit of its papers.
- With `--bits`, a table is fitted as it is without, and then each amount goes to the nearest that
  the printer can store, or the larger of two. If that table is outside a tolerance, the fit starts
  again with storable amounts alone. The second table is taken only if its worst error, relative to
  the tolerances, is smaller. Whether papers can share is judged after that.
- Rule 3 outranks that rounding. If it would put an entry over the table's limit, some amounts go
  down to the next that can be stored. Those with the farthest to fall go up first, each if there's
  room, and ties are in the order black, cyan, magenta, yellow.
- A kept table is never rounded (rule 8). If it has an amount that the printer can't store, its kept
  papers are refused. A table that's freed may have any amounts.
- The limit applies to stored entries. Between them, the printer's rounding can add up to 2 in all.
- Papers share where they can, even if the printer has tables to spare. The search for fewer groups
  stops once they fit the printer.
- The groups that "They fit in N" lists are the ones that `--tables N` writes. N is the fewest that
  this program accepts, so a table that its fit misses doesn't count.
- The grid is chosen before the groups, from each paper's errors relative to its tolerance. Its lines
  are at levels that some source has, unless the printer takes more lines than that. With `--keep`,
  it's the kept file's grid, even if no paper is kept.
- The grid search starts again up to 60 times, and stops at a grid that's exact. It may use a few
  seconds on four cores, or four times the work of its first start if that's more. After about a
  minute's work it takes the best grid so far, even in its first start. It counts work and not time,
  so a slower machine takes longer and finds the same grid.
- A table is fitted for the least squared error. Some of that is given up for the worst entries only
  while a paper is over its tolerance.
- The same input always gives the same output. In the report, tables are numbered from 1 in the order
  of the output file, equal shifts are in order of red, green and blue, and a shift of 0 isn't listed.
- An output that's a pipe or a device, such as /dev/stdout, is written directly, and before the
  report. A descriptor such as /dev/fd/3 is refused if it leads to a file that isn't empty. If the
  reader closes /dev/stdout before the tables end, the run exits with 141, as other tools do.
- A paper's file has to be inside the folder, with no `..` in its path and no link that leads out.
  Two papers may name the same file, but not have the same name.
- A kept table's grays are checked by what they print, so a trace of color that rounds away passes.
- A kept paper that's refused is named with the first check that it fails, in the order bits, white,
  grays, limit, tolerance. That refusal comes before one for too few tables.
- A redone paper is new in every way, so it may join the table that it had, if another paper keeps
  that.
- Papers are matched to the kept file by their exact names, so a renamed one is dropped and new.
- The kept file may be laid out in any way. A field that the output doesn't have, a field that's
  given twice and a number written as 3.0 are refused. A table that names no paper is freed.
