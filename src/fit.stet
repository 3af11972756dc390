// Chooses a reduced table's entries.
import ./color_table { ColorTable }
import ./constraints { Constraints }
import ./grid { Grid }
import ./inks { per_ink }
import ./least_squares { Equations }
import ./paper { Paper, Sample }
import ./rules
import ./storage { Bits, are_storable, full_bits }

// Returns a quick table, which copies what the paper wants at each node. It's for judging a grid,
// which doesn't depend on the printer's bits.
pub fn sampled(grid: Grid, paper: Paper) -> ColorTable {
  sampled_within(Constraints.new(grid, [paper], full_bits), grid, paper)
}

fn sampled_within(constraints: Constraints, grid: Grid, paper: Paper) -> ColorTable {
  require constraints.holds.size == grid.node_count()
  claim result.grid == grid and constraints.allow_all(result.entries)

  entries = List.filled_by(grid.node_count(), node => {
    constraints.apply(node, paper.wanted(grid.color(node)))
  })

  ColorTable { grid, entries }
}

// Returns a table for these papers to share, or for one to have alone. For a printer with fewer
// bits, that's their full table with its amounts rounded. If it's then outside a tolerance, they're
// fitted again with just the amounts that can be stored, and get whichever table is closer.
pub fn fitted(grid: Grid, group: [Paper], bits: Bits) -> ColorTable {
  require group.size > 0
  claim result.grid == grid and are_storable(result.entries, bits)
  claim every paper in group { rules.is_protected(paper, result) }
  claim rules.has_fitted_black(group, result.entry(0, 0, 0), bits)

  full = fitted_in_rounds(Constraints.new(grid, group, full_bits), grid, group)
  if bits == full_bits { return full }

  constraints = Constraints.new(grid, group, bits)
  rounded = rounded_within(constraints, full)
  excess = excess_in(rounded, group)
  if excess < 1.0 { return rounded }

  again = fitted_in_rounds(constraints, grid, group)
  if excess_in(again, group) < excess { again } else { rounded }
}

fn rounded_within(constraints: Constraints, full: ColorTable) -> ColorTable {
  require constraints.holds.size == full.entries.size
  claim result.grid == full.grid and constraints.allow_all(result.entries)

  entries = List.filled_by(full.entries.size, node => constraints.apply(node, full.entries[node]))
  ColorTable { grid: full.grid, entries }
}

fn excess_in(reduced: ColorTable, group: [Paper]) -> F64 {
  worst_excess(group, group.map(paper => paper.errors_in(reduced)))
}

// The fit gives up after this many rounds in a row that don't lower the worst error.
const patience = 40

// A round only adds weight to entries whose excess is above this share of the worst. Adding it to
// every miss would favor none of them, in a table that has many. The share has to be below 1, or
// even the worst would get none. Its exact value is a choice, and another gives other tables.
const worst_share = 0.8

// It starts with the table that's closest on average. While that's outside a tolerance, each round
// adds weight to the worst entries and fits again, which gives up some of the average for them.
fn fitted_in_rounds(constraints: Constraints, grid: Grid, group: [Paper]) -> ColorTable {
  require constraints.holds.size == grid.node_count()
  claim result.grid == grid and constraints.allow_all(result.entries)

  var equations = equations_for(grid, group), reduced = sampled_within(constraints, grid, group[0])
  var best = reduced, best_excess = F64.infinity(), best_round = 0, round = 0
  var misses = group.map(paper => List<Miss?>.filled(paper.sample_count(), none))
  while round - best_round <= patience {
    // Every round's table is within the constraints.
    invariant reduced.grid == grid and constraints.allow_all(reduced.entries)

    // So whichever is best is too.
    invariant best.grid == grid and constraints.allow_all(best.entries)

    round += 1
    equations.relax(constraints, edit reduced.entries)
    errors = group.map(paper => paper.errors_in(reduced))
    excess = worst_excess(group, errors)
    if excess < best_excess { (best, best_excess, best_round) = (reduced, excess, round) }
    if excess < 1.0 { break }

    bar = max(1.0, worst_share * excess)
    for at, paper in group {
      add_misses(edit equations, edit misses[at], paper, reduced, errors[at], bar)
    }
  }

  best
}

// Returns the largest excess, which is an error as a multiple of its paper's allowance.
fn worst_excess(group: [Paper], errors: [List<u8>]) -> F64 {
  var worst = 0.0
  for at, paper in group {
    error = errors[at].max() else panic("every source has entries")
    worst = max(worst, F64(error) / paper.allowance())
  }

  worst
}

// A source entry that was above the bar in the last round, and how often its step has been doubled.
data Miss { error: u8, doublings: u8 }

// This is enough for one entry to outweigh the densest source. It keeps the weights finite when an
// entry can't be helped.
const max_doublings = 30

// Adds weight to each ink of each entry whose excess is above `bar`. The steps start small, since
// large ones make the fit swing from one side of a narrow tolerance to the other. An entry's step
// doubles whenever the last one didn't help it, as when another paper has far more entries nearby.
fn add_misses(
  edit equations: Equations,
  edit misses: [Miss?],
  paper: Paper,
  reduced: ColorTable,
  errors: [u8],
  bar: F64,
) {
  // In a denser source, an entry has more neighbors to outweigh. These numbers came from trials.
  density = F64(paper.sample_count()) / F64(reduced.entries.size)
  first_step = max(2.0, density / 25.0) * weight_of(paper)
  allowed = bar * paper.allowance()
  for node, error in errors {
    if F64(error) <= allowed {
      misses[node] = none
      continue
    }

    doublings = match misses[node] {
      some(last) if error >= last.error => min(last.doublings + 1, max_doublings)
      some(last) => last.doublings
      none => 0
    }

    misses[node] = Miss { error, doublings }
    step = first_step * 2.0.powi(doublings)
    sample = paper.sample(node)
    printed = reduced.lookup(sample.color)
    weight = per_ink(ink => {
      if (F64(printed[ink]) - F64(sample.wanted[ink])).abs() > allowed { step } else { 0.0 }
    })

    equations.add(reduced.grid, sample, weight)
  }
}

// A stricter paper counts for more.
fn weight_of(paper: Paper) -> F64 { 1.0 / paper.allowance().powi(2) }

// A node's own color counts for this much of a source entry. Where a source has few entries near a
// node, that stops it from swinging far to suit them.
const anchor_weight = 0.1

fn equations_for(grid: Grid, group: [Paper]) -> Equations {
  var equations = Equations.new(grid)
  for paper in group {
    weight = weight_of(paper)
    for node in 0..paper.sample_count() { equations.add(grid, paper.sample(node), [weight; 4]) }
    for node in 0..grid.node_count() {
      color = grid.color(node)
      anchor = Sample { color, wanted: paper.wanted(color) }
      equations.add(grid, anchor, [weight * anchor_weight; 4])
    }
  }

  equations
}
