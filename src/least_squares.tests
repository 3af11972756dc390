import ./constraints { unconstrained }
import ./inks { no_ink }
import ./helpers { grid_with, paper_of, random_table }

type Small = Int where 0 <= it <= 6

test "the nearest inks within a limit are as near as any" (
  thirds: [Small; 4],
  weights: [Small; 4],
  steps: Small,
) {
  (bits, step): (Bits, Int) = each((8, 1), (4, 17))
  ideal = per_ink(ink => F64(step * (thirds[ink] * 2 - 2)) / 3.0)
  stiffness = per_ink(ink => F64(weights[ink] + 1))
  limit = steps * step + step / 2
  found = nearest_within(ideal, stiffness, limit, bits)
  expect total(found) <= limit
  for code in 0..625 {
    other = per_ink(ink => u8(code / 5.pow(ink) % 5 * step))
    if total(other) > limit { continue }
    expect cost_of(found, ideal, stiffness) <= cost_of(other, ideal, stiffness) + 1e-9
  }
}

fn cost_of(inks: Inks, ideal: PerInk, stiffness: PerInk) -> F64 {
  [0, 1, 2, 3].sum(ink => stiffness[ink] * (F64(inks[ink]) - ideal[ink]).powi(2))
}

// This works straight from the samples, without the equations.
fn squared_error(samples: [Sample], grid: Grid, entries: [Inks], ink: Int) -> F64 {
  samples.sum(sample => {
    blend = grid.blend(sample.color)
    mixed = [0, 1, 2, 3].sum(corner => blend.weights[corner] * entries[blend.nodes[corner]][ink])
    (F64(mixed) / F64(blend.whole) - F64(sample.wanted[ink])).powi(2)
  })
}

test "after relaxing, no single step lowers the squared error" (inner: [u8; 3], seed: u8) {
  paper = paper_of(random_table(grid_with(inner), seed))
  samples = List.filled_by(paper.sample_count(), node => paper.sample(node))
  coarse = grid_with(inner[..1])
  var equations = Equations.new(coarse), entries = List.filled(coarse.node_count(), no_ink)
  for sample in samples { equations.add(coarse, sample, [1.0, 2.0, 3.0, 4.0]) }
  equations.relax(unconstrained(coarse), edit entries)

  ink = seed % 4
  least = squared_error(samples, coarse, entries, ink)
  for node in 0..entries.size {
    for step in [-1, 1] {
      var moved = copy entries
      moved[node][ink] = u8.of(Int(entries[node][ink]) + step) else continue
      expect squared_error(samples, coarse, moved, ink) >= least - 1e-6
    }
  }
}
