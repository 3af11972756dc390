# Notes

## Rules that must always hold
They hold with any options, and whatever the file that `--keep` names has in it.
1. White uses no ink, on any paper.
2. A gray that used only black ink still does, even if it falls between grid lines.
3. Every stored entry is four whole numbers, whose sum is within the ink limit of every paper that
   uses the table.
4. Papers share a table only if each stays within its tolerance at every one of its source entries.
5. What's written fits the printer: every paper has a table, there are no more tables than it holds,
   they all have the same grid, of the size that it takes, and it can store every amount in `--bits`
   bits.
6. A run that fails leaves the last output as it was, and no run overwrites its own input, which
   includes the kept file. The one exception is a disk failure or a kill during the save, which may
   leave the whole new file.
7. If a run says that the papers fit in N tables, the same command succeeds with `--tables N`, and
   exits with 1 with any fewer.
8. A kept paper prints every color exactly as it did with the kept file.
9. The report and the warnings describe the tables just as they're written.

## Other rules
These are the ones that neither SPEC.md nor README.md gives.

### Grays and black
- A gray source entry is black-only if black is its only ink. A blank one goes by the nearest darker
  gray entry that has ink, and is black-only if there's none. The grays between two neighboring
  entries are black-only if both entries are. They also are if the darker entry is blank and the
  lighter one is black-only, since the source prints them with black alone, unless the lighter one
  is white, whose ink is cleared.
- In a fitted table, the gray entries on both sides of a black-only gray lose their colored inks,
  even if one was a rich black. A kept table's grays are checked by what they print, so a trace of
  color that rounds away passes.
- A paper with a rich black gets a pure one if it shares a fitted table with a paper that has one.

### Choosing the grid and the tables
- The grid is chosen before the groups, from each paper's errors relative to its tolerance. Its
  lines are at levels that some source has, unless the printer takes more lines than that.
- The grid search starts again up to 60 times, and stops at a grid that's exact. It may use a few
  seconds on four cores, or four times the work of its first start if that's more. When its work is
  used up, even in its first start, it takes the best grid so far. It counts work and not time, so a
  slower machine takes longer and finds the same grid.
- Papers share where they can, even if the printer has tables to spare. The search for fewer groups
  stops once they fit the printer.
- A table is fitted for the least squared error. Some of that is given up for the worst entries only
  while a paper is over its tolerance.
- Whatever a paper loses to a shared or kept table counts as its error. That includes ink that's cut
  by another paper's lower limit, and a black that isn't its own.
- With `--bits`, the second fit is the closer one only if its worst error, relative to the
  tolerances, is smaller.
- If rounding up would put an entry over its limit, the amounts with the farthest to fall go up
  first, each if there's room, and ties are in the order black, cyan, magenta, yellow. The others
  go down to the next that can be stored.

### Updates
- Papers are matched to the kept file by their exact names, so a renamed one is dropped and new. A
  redone paper is new in every way, so it may join the table that it had, if another paper keeps
  that.
- The kept file's grid is used even if no paper is kept. A table that's freed may have any amounts.
- A kept paper that's refused is named with the first check that it fails, in the order bits, white,
  grays, limit, tolerance. That refusal comes before one for too few tables.
- The kept file may be laid out in any way, and a table in it may name no paper. A field that the
  output doesn't have, a field that's given twice and a number written as 3.0 are refused.

### Files and the report
- A paper's file has to be inside the folder, with no `..` in its path and no link that leads out.
  Two papers may name the same file, but not have the same name.
- An output that's a pipe or a device, such as /dev/stdout, is written directly, and before the
  report. A descriptor such as /dev/fd/3 is refused if it leads to a file that isn't empty. If the
  reader closes /dev/stdout before the tables end, the run exits with 141, as other tools do.
- In the report, tables are numbered from 1 in the order of the output file, equal shifts are in
  order of red, green and blue, and a shift of 0 isn't listed.
