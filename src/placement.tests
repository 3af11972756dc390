import ./helpers { grid_with, paper_of, random_table }

type FewLines = Int where 2 <= it <= 9

test "the grid has as many lines as the printer takes" (
  first: [u8; 3],
  second: [u8; 1],
  count: FewLines,
) {
  papers = [
    paper_of(random_table(grid_with(first), 1)),
    paper_of(random_table(grid_with(second), 2)),
  ]
  expect choose_grid(papers, count).levels.size == count
}

test "spare lines split the widest gaps" {
  papers = [paper_of(random_table(grid_with([15]), 1))]
  expect choose_grid(papers, 5).levels == [0, 15, 75, 135, 255]
  expect choose_grid(papers, 256).levels.size == 256
}
