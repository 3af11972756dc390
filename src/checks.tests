import ./fit
import ./helpers { grid_with, paper_of, random_source }
import ./inks { InkLimit, Inks }

// Returns a table with a line at 100, these inks for the gray there, and no others.
fn with_middle(inks: Inks) -> ColorTable {
  ColorTable.filled_by(grid_with([100]), at => if at == gray(100) { inks } else { no_ink })
}

test "white has to be blank, even if the source's isn't" {
  var inked = with_middle(no_ink)
  inked.entries[26][each(0..4)] = 1
  expect first_failed(paper_of(inked, tolerance: 255), inked) == :white
}

test "a black-only gray is checked where the source has no entry" {
  blank = paper_of(ColorTable.filled_by(grid_with([]), _ => no_ink), tolerance: 255)
  expect first_failed(blank, with_middle([0, 0, 1, 0])) == :grays
  expect first_failed(blank, with_middle([0, 0, 0, 9])) is none
}

test "grays are judged by what's printed" {
  // The source's only black-only grays are white and those up to 20.
  source = ColorTable.filled_by(grid_with([20, 100]), at => {
    if at == gray(100) { [2, 0, 0, 0] } else { no_ink }
  })

  paper = paper_of(source, tolerance: 255)
  expect first_failed(paper, with_middle([2, 0, 0, 0])) is none
  expect first_failed(paper, with_middle([3, 0, 0, 0])) == :grays
}

test "the limit and the tolerance can be met exactly" {
  (source, reduced) = (with_middle([0, 0, 0, 40]), with_middle([0, 0, 0, 50]))
  expect first_failed(paper_of(source, ink_limit: 50, tolerance: 10), reduced) is none
  expect first_failed(paper_of(source, ink_limit: 49, tolerance: 10), reduced) == :limit
  expect first_failed(paper_of(source, ink_limit: 50, tolerance: 9), reduced) == :tolerance
  expect first_failed(paper_of(source, ink_limit: 49, tolerance: 9), reduced) == :limit
}

test "a table that's fitted for a paper can fail only its tolerance" (
  dense: [u8; 2],
  coarse: u8,
  seed: u8,
  ink_limit: InkLimit,
) {
  paper = paper_of(random_source(grid_with(dense), seed), ink_limit, tolerance: 200)
  failed = first_failed(paper, fit.fitted(grid_with([coarse]), [paper], bits: 8))
  expect failed is none or failed == :tolerance
}
