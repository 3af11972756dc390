# Reviews

## 2027-01-09, after `--bits`

I found one bug, which is slowness. I saw no wrong table or report, no lost file and no panic.

I tried:
- New seeds of the three generated checks: 1,000 sets of papers, 300 updates and 300 with `--bits`.
- Odd CSV, odd paper names, bad `--bits` values, and kept files that were cut short, doubled or
  edited.
- Outputs that are links, pipes, devices or inputs, and a closed or full standard output.
- Inked whites, rich blacks, one wild entry, sources with different levels, the same source twice,
  and runs of neighboring tolerances with 5, 6 and 8 bits.
- Up to 80 papers, most often with too few tables, and up to 256 levels and 65 lines.

### Bug: a dense source with 33 or more lines takes many minutes, for no real gain

    cd sample
    python3 -B -c "import make_papers as m; m.write_papers('../tmp/dense', 256, m.PAPERS[:2])"
    ../tmp/main ../tmp/dense --lines 33 --tables 1 -o ../tmp/tables.json

This should take at most the "one or two minutes" that README.md gives for two such papers, with
no limit on the lines. It took nearly 7 minutes on four cores, and printed nothing meanwhile. Given
evenly spaced lines, by `--keep` of `{"grid":[0,8,16,…,255],"tables":[]}`, the same program takes 26
seconds, and its errors are no worse. With 129 levels and 65 lines, it took over 16 minutes.

| papers | levels | `--lines` | time | worst errors | time on even lines | worst errors on those |
|-|-|-|-|-|-|-|
| 2 | 129 | 65 | 987 s | 2, 2 | 6 s | 2, 3 |
| 2 | 256 | 33 | 400 s | 3, 3 | 26 s | 2, 3 |
| 2 | 129 | 33 | 73 s | 2, 2 | 3 s | 2, 3 |
| 5 | 65 | 33 | 55 s | 2, 2, 3, 3, 3 | 2 s | 2, 3, 3, 3, 4 |

Every tolerance is 8 or more. NOTES.md allows the search four times the work of its first start, but
sets no limit on that start.

### For the owner to decide

These follow the notes or the tickets, but could hurt a user. The first five use the papers from
`python3 sample/make_papers.py FOLDER 17`, with just the named ones in papers.csv.

1. **With `--bits`, a looser tolerance can fail where a tighter one passes.** With `--lines 5
   --tables 1 --bits 6`, plain meets a tolerance of 14. At 15 or 16 it gets the same grid, an error
   of 17, and the warning that it's over "even with a table of its own". Listed twice, with
   tolerances of 14 and 24, it exits with 1 and "They fit in 2", though the first table suits both.
   Should the fit go on until the rounded table is within tolerance?
2. **An update that leaves out `--bits` writes tables that the printer can't store, with no
   warning.** Ship gloss with `--lines 9 --bits 5`, add plain, and run `--keep` without `--bits`. It
   exits with 0, and 2,125 of the 2,916 amounts in plain's table don't fit in 5 bits. Should the
   output record the bits?
3. **With `--bits`, a paper can be refused its twin's kept table.** Set gloss's pure black to 248,
   ship it with `--lines 9 --tables 1 --bits 6`, and add a second paper with the same file, limit
   and tolerance. `--keep` exits with 1 and "They fit in 2". This is NOTES.md's open question.
4. **A lone kept paper's warning can mislead.** Ship gloss with `--lines 9`, point it at plain.csv,
   and run `--keep`. It exits with 0, 51 off, and says it's over "even with a table of its own". Yet
   `--redo` brings it to 5. Should that warning suggest `--redo`?
5. **One bad entry can spoil the grid for every paper.** With `--lines 5`, gloss and plain have worst
   errors of 8 and 16. Change gloss's entry for 64,128,191 to 255,255,0,0, and the lines become 0 16
   175 239 255. Gloss is still 92 off, and plain, which didn't change, is now 36 off. Both get
   warnings. Should a paper that can't meet its tolerance decide the grid?
6. **A table that prints nothing at all still exits with 0.** With `--bits 1` and an ink limit under
   255, every entry has no ink, even pure black. There's only the usual warning.
7. **Extra columns in a paper's file are ignored without a word.** A six-ink table, with columns
   `lc` and `lm`, loses those inks, and the report doesn't count them as error.

## 2027-01-09, a second look

I found one more bug, which is also slowness. I saw no wrong table or report, no lost data and no
panic. The program hasn't changed since the review above, so its bug and its questions stand.

I tried:
- The commit before `--bits` against this one, with and without `--bits 8`, on 400 generated sets
  and an update of each that was written. Every file, message and exit code was the same.
- 150 sets of papers that a known table suits, with no tolerance to spare. On that table's grid, 149
  shared one, and the last needed 2 more. Twins at the very edge of a tolerance shared in all of 125
  runs.
- 120 other kinds of source, with composite grays, rich blacks, clipped colors and noise, against
  evenly spaced lines. Also errors between source entries, and papers.csv in other orders.
- Up to 100 papers that differ ink by ink, and 256 levels with tolerances that can't be met.
- Signals during a run, six runs that write one file, a reader that stalls for a minute, hard and
  dangling links, the program piped into itself, and a file cut inside its last number.

### Bug: refusing many papers takes minutes, above all with `--bits`

    cd sample
    python3 -B -c "import make_papers as m; m.write_papers('../tmp/many', 65,
      [(f'p{i}', 720, 7, 1.3 + i % 10 / 20, 0.6 + i // 10 / 20) for i in range(40)])"
    ../tmp/main ../tmp/many --lines 9 --tables 3 --bits 5 -o ../tmp/tables.json

It rightly exits with 1 and "They fit in 16", but only after four and a half minutes of silence on
four cores. That should take about a minute. With `--tables 16`, the program writes the tables in
45 seconds. README.md does say that a refusal takes longer, but the answer doesn't need that time: a
scratch copy with a small change printed the same message, byte for byte, in 56 seconds.

| papers | levels | they fit in | refusal | with that many tables | refusal by the scratch copy |
|-|-|-|-|-|-|
| 40, as above | 65 | 16 | 268 s | 45 s | 56 s |
| 60, by the same line | 33 | 21 | 90 s | 19 s | 22 s |
| 60, with a random gain for each ink | 33 | 24 | 230 s | 28 s | 38 s |

All three have `--lines 9 --bits 5`. It's milder with 8 bits, where 80 papers of 17 levels that fit
in 18 tables were refused in 66 seconds.

### For the owner to decide

These follow README.md and NOTES.md, but could hurt a user. They're numbered on from those above.

8. **Light grays can print as blank paper, if the source makes its grays from colored inks.** Take
   33 levels, where cyan is 255 × (1 − r/255)^2.2 rounded, magenta and yellow are alike, and there's
   no black, with a limit of 765 and a tolerance of 20. Gray 247 rounds to no ink, so it counts as
   black-only, and the gray entry below it loses all its ink. With `--lines 4`, every gray from 175
   up is blank, where 175 wants 20,20,20,0. The report lists that shift, and there's no warning. If
   247 has 1,1,1,0 instead, the worst error falls from 20 to 8. Should a gray with no ink count?
9. **A file that's cut inside its last number is accepted.** Write gloss's rows from white down to
   black, and drop the last two bytes. Pure black is then stored as 25 in place of 255, with exit
   code 0, a worst error of 4 and no warning. Should a last row with no line end get a warning?
10. **A printer that interpolates trilinearly would put color in the protected grays.** README.md
    requires a tetrahedral printer, but SPEC.md doesn't say which kind it is. Read trilinearly,
    the table for gloss in README.md's first example prints gray 56 as 28,28,28,158. Which is it?
11. **A coarse paper can be well over its tolerance between its entries.** Take the sample's gloss
    at 17 levels, and its plain at 6 levels with a tolerance of 4, with `--lines 5 --tables 2`. The
    report gives plain a worst error of 4, and there's no warning. Yet 0,112,175 is stored as
    247,66,14,14, where plain's own source interpolates to 233,62,16,22. Should the report show the
    errors at the stored entries too?
12. **The chosen lines can miss a tolerance that evenly spaced ones meet.** The paper from
    `write_papers(FOLDER, 17, [('a', 560, 8, 0.8, 0.7)])` is 10 off with `--lines 9`, and gets the
    warning. On 0 32 64 96 128 159 191 223 255, given by `--keep`, it's 8 off. Of the 120 sources
    above, five were 2 to 4 worse than on even lines. Should even lines be fitted too, as a fallback?
