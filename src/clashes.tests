import ./color_table { ColorTable }
import ./helpers { cyan_paper, grid_with, paper_of, random_table }
import ./inks { no_ink, per_ink }

test "papers clash at a node that has no storable amount for them both" {
  // With 4 bits, the amounts near these are 85 and 102.
  (cyan, tolerance): (u8, u8) = each((95, 6), (95, 7), (92, 6), (92, 7))
  paper = cyan_paper(cyan, tolerance)
  loose = Paper { ..paper, tolerance: 50 }
  expect clash(paper, loose, grid_with([]), 4) == (tolerance == 6)
  expect not clash(paper, loose, grid_with([]), 8)
}

test "papers don't clash if some stored table suits them, with nothing to spare" (
  dense: [u8; 2],
  other_line: u8,
  seeds: [u8; 3],
  bits: Bits,
) {
  var hidden = random_table(grid_with([dense[0], other_line]), seeds[2])
  for edit inks in hidden.entries { inks = storage.stored(inks, 1020, bits) }
  hidden.entries[hidden.entries.size - 1] = no_ink
  papers = [0, 1].map(at => {
    noise = random_table(grid_with(dense), seeds[at])
    paper = paper_of(ColorTable.filled_by(noise.grid, color => {
      (inks, added) = (hidden.lookup(color), noise.lookup(color))
      per_ink(ink => u8((Int(inks[ink]) + added[ink] % 7 - 3).clamp(0, 255)))
    }))

    Paper { ..paper, tolerance: paper.worst_error_in(hidden) }
  })

  expect not clash(papers[0], papers[1], hidden.grid, bits)
}
