# Reviews

## 2027-01-09, after `--bits`

I found one bug, which is slowness. I saw no wrong table or report, no lost file and no panic.

I tried:
- New seeds of the three generated checks: 1,000 sets of papers, 300 updates and 300 with `--bits`.
- Odd CSV, odd paper names, bad `--bits` values, and kept files that were cut short, doubled or
  edited.
- Outputs that are links, pipes, devices or inputs, and a closed or full standard output.
- Inked whites, rich blacks, one wild entry, sources with different levels, the same source twice,
  and runs of neighboring tolerances with 5, 6 and 8 bits.
- Up to 80 papers, most often with too few tables, and up to 256 levels and 65 lines.

### Bug: a dense source with 33 or more lines takes many minutes, for no real gain

    cd sample
    python3 -B -c "import make_papers as m; m.write_papers('../tmp/dense', 256, m.PAPERS[:2])"
    ../tmp/main ../tmp/dense --lines 33 --tables 1 -o ../tmp/tables.json

This should take at most the "one or two minutes" that README.md gives for two such papers, with
no limit on the lines. It took nearly 7 minutes on four cores, and printed nothing meanwhile. Given
evenly spaced lines, by `--keep` of `{"grid":[0,8,16,…,255],"tables":[]}`, the same program takes 26
seconds, and its errors are no worse. With 129 levels and 65 lines, it took over 16 minutes.

| papers | levels | `--lines` | time | worst errors | time on even lines | worst errors on those |
|-|-|-|-|-|-|-|
| 2 | 129 | 65 | 987 s | 2, 2 | 6 s | 2, 3 |
| 2 | 256 | 33 | 400 s | 3, 3 | 26 s | 2, 3 |
| 2 | 129 | 33 | 73 s | 2, 2 | 3 s | 2, 3 |
| 5 | 65 | 33 | 55 s | 2, 2, 3, 3, 3 | 2 s | 2, 3, 3, 3, 4 |

Every tolerance is 8 or more. NOTES.md allows the search four times the work of its first start, but
sets no limit on that start.

### For the owner to decide

These follow the notes or the tickets, but could hurt a user. The first five use the papers from
`python3 sample/make_papers.py FOLDER 17`, with just the named ones in papers.csv.

1. **With `--bits`, a looser tolerance can fail where a tighter one passes.** With `--lines 5
   --tables 1 --bits 6`, plain meets a tolerance of 14. At 15 or 16 it gets the same grid, an error
   of 17, and the warning that it's over "even with a table of its own". Listed twice, with
   tolerances of 14 and 24, it exits with 1 and "They fit in 2", though the first table suits both.
   Should the fit go on until the rounded table is within tolerance?
2. **An update that leaves out `--bits` writes tables that the printer can't store, with no
   warning.** Ship gloss with `--lines 9 --bits 5`, add plain, and run `--keep` without `--bits`. It
   exits with 0, and 2,125 of the 2,916 amounts in plain's table don't fit in 5 bits. Should the
   output record the bits?
3. **With `--bits`, a paper can be refused its twin's kept table.** Set gloss's pure black to 248,
   ship it with `--lines 9 --tables 1 --bits 6`, and add a second paper with the same file, limit
   and tolerance. `--keep` exits with 1 and "They fit in 2". This is NOTES.md's open question.
4. **A lone kept paper's warning can mislead.** Ship gloss with `--lines 9`, point it at plain.csv,
   and run `--keep`. It exits with 0, 51 off, and says it's over "even with a table of its own". Yet
   `--redo` brings it to 5. Should that warning suggest `--redo`?
5. **One bad entry can spoil the grid for every paper.** With `--lines 5`, gloss and plain have worst
   errors of 8 and 16. Change gloss's entry for 64,128,191 to 255,255,0,0, and the lines become 0 16
   175 239 255. Gloss is still 92 off, and plain, which didn't change, is now 36 off. Both get
   warnings. Should a paper that can't meet its tolerance decide the grid?
6. **A table that prints nothing at all still exits with 0.** With `--bits 1` and an ink limit under
   255, every entry has no ink, even pure black. There's only the usual warning.
7. **Extra columns in a paper's file are ignored without a word.** A six-ink table, with columns
   `lc` and `lm`, loses those inks, and the report doesn't count them as error.
