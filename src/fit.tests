import ./grid { gray }
import ./helpers { expect_protected, grid_with, paper_of, random_source }
import ./inks { InkLimit }

test "a sampled table protects white, grays and the limit" (
  dense: [u8; 4],
  coarse: [u8; 2],
  seed: u8,
  ink_limit: InkLimit,
) {
  paper = paper_of(random_source(grid_with(dense), seed), ink_limit)
  expect_protected(paper, sampled(grid_with(coarse), paper))
}

// Its grays use only black ink from 128 up, and darker ones add the other three.
fn rich_black_paper() -> Paper {
  paper_of(ColorTable.filled_by(grid_with([64, 128, 192]), at => {
    if at.red < 128 { [90, 80, 70, 255 - at.red] } else { [0, 0, 0, 255 - at.red] }
  }))
}

test "a rich black stays rich if a line separates it from the black-only grays" {
  expect sampled(grid_with([128]), rich_black_paper()).lookup(gray(0)) == [90, 80, 70, 255]
}

test "a rich black gives way if a black-only gray is in its cell" {
  expect sampled(grid_with([192]), rich_black_paper()).lookup(gray(0)) == [0, 0, 0, 255]
}
