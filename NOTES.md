# Notes

## Open questions about the spec
- **How does the printer interpolate?** The spec doesn't say. We assume tetrahedral interpolation,
  with each ink rounded to the nearest whole number, on a grid that has the same lines for red,
  green and blue. A gray then depends only on gray entries. A trilinear printer would mix colored
  neighbors into it, so rules 2 and 4 wouldn't hold there.
- **Does the ink that a limit takes away count as error?** We assume that it doesn't. A paper's
  error is measured from its source after its own limit is applied and white is cleared. Ink that's
  lost to another paper's lower limit, in a shared table, does count.
- **What is an error?** The tables hold no color measurements, so we take the largest difference in
  any one ink, on the same scale of 0 to 255.
- **What if a paper misses its tolerance even with a table of its own?** The spec only makes the
  tolerance a condition for sharing. So that paper gets its own table, with a warning.

## Rules that must always hold
1. White uses no ink, on any paper.
2. A gray that used only black ink still does, even if it falls between grid lines.
3. Every stored entry is four whole numbers, whose sum is within the ink limit of every paper that
   uses the table.
4. Papers share a table only if each stays within its tolerance at every one of its source entries.
5. What's written fits the printer: every paper has a table, there are no more tables than it holds,
   and they all have the same grid, of the size that it takes.
6. A run that fails leaves the last output as it was, and no run overwrites its own input.
