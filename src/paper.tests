import ./grid { gray }
import ./helpers { cyan_paper, grid_with, paper_of, random_table }
import ./inks { per_ink }

test "a paper wants its source within its limit, and no ink on white" {
  heavy = paper_of(ColorTable.filled_by(grid_with([]), _ => [100, 100, 100, 100]), ink_limit: 250)
  expect heavy.wanted(gray(254)) == [50, 50, 50, 100]
  expect heavy.wanted(white) == no_ink
}

test "a sample is what's wanted at its color" (inner: [u8; 2], seed: u8, ink_limit: InkLimit) {
  random = paper_of(random_table(grid_with(inner), seed), ink_limit)
  for node in 0..random.sample_count() {
    expect random.sample(node).wanted == random.wanted(random.sample(node).color)
  }
}

test "one ink at one entry is enough to break a tolerance" {
  var source = ColorTable.filled_by(grid_with([128]), _ => no_ink)
  source.entries[each(0..26)][each(0..4)] = 5
  blank = ColorTable.filled_by(grid_with([]), _ => no_ink)
  expect paper_of(source, tolerance: 5).tolerates(blank)
  expect not paper_of(source, tolerance: 4).tolerates(blank)
}

test "papers clash at a node that has no storable amount for them both" {
  // With 4 bits, the amounts near these are 85 and 102.
  (cyan, tolerance): (u8, u8) = each((95, 6), (95, 7), (92, 6), (92, 7))
  paper = cyan_paper(cyan, tolerance)
  loose = Paper { ..paper, tolerance: 50 }
  expect paper.clashes_with(loose, grid_with([]), 4) == (tolerance == 6)
  expect not paper.clashes_with(loose, grid_with([]), 8)
}

test "papers don't clash if some stored table suits them, with nothing to spare" (
  dense: [u8; 2],
  other_line: u8,
  seeds: [u8; 3],
  bits: Bits,
) {
  var hidden = random_table(grid_with([dense[0], other_line]), seeds[2])
  for edit inks in hidden.entries { inks = storage.stored(inks, 1020, bits) }
  hidden.entries[hidden.entries.size - 1] = no_ink
  papers = [0, 1].map(at => {
    noise = random_table(grid_with(dense), seeds[at])
    paper = paper_of(ColorTable.filled_by(noise.grid, color => {
      (inks, added) = (hidden.lookup(color), noise.lookup(color))
      per_ink(ink => u8((Int(inks[ink]) + added[ink] % 7 - 3).clamp(0, 255)))
    }))

    Paper { ..paper, tolerance: paper.worst_error_in(hidden) }
  })

  expect not papers[0].clashes_with(papers[1], hidden.grid, bits)
}
