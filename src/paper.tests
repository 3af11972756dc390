import ./grid { gray }
import ./helpers { grid_with, paper_of, random_table }

test "a paper wants its source within its limit, and no ink on white" {
  heavy = paper_of(ColorTable.filled_by(grid_with([]), _ => [100, 100, 100, 100]), ink_limit: 250)
  expect heavy.wanted(gray(254)) == [50, 50, 50, 100]
  expect heavy.wanted(white) == no_ink
}

test "a sample is what's wanted at its color" (inner: [u8; 2], seed: u8, ink_limit: InkLimit) {
  random = paper_of(random_table(grid_with(inner), seed), ink_limit)
  for node in 0..random.sample_count() {
    expect random.sample(node).wanted == random.wanted(random.sample(node).color)
  }
}

test "one ink at one entry is enough to break a tolerance" {
  var source = ColorTable.filled_by(grid_with([128]), _ => no_ink)
  source.entries[each(0..26)][each(0..4)] = 5
  blank = ColorTable.filled_by(grid_with([]), _ => no_ink)
  expect paper_of(source, tolerance: 5).tolerates(blank)
  expect not paper_of(source, tolerance: 4).tolerates(blank)
}
