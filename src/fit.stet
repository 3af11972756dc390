// Chooses a reduced table's entries.
import ./color_table { ColorTable }
import ./constraints { Constraints }
import ./grid { Grid }
import ./inks { no_ink }
import ./least_squares { Equations }
import ./paper { Paper, Sample }

// Returns a quick table, which copies what the paper wants at each node.
pub fn sampled(grid: Grid, paper: Paper) -> ColorTable {
  constraints = Constraints.new(grid, [paper])
  entries = List.filled_by(grid.node_count(), node => {
    constraints.apply(node, paper.wanted(grid.color(node)))
  })

  ColorTable { grid, entries }
}

// Returns a table for these papers to share, or for one to have alone.
pub fn fitted(grid: Grid, group: [Paper]) -> ColorTable {
  require group.size > 0

  constraints = Constraints.new(grid, group)
  var reduced = sampled(grid, group[0])
  equations_for(grid, group).relax(constraints, edit reduced.entries)
  reduced
}

// A node's own color counts for this much of a source entry. Where a source has few entries near a
// node, that stops it from swinging far to suit them.
const anchor_weight = 0.1

fn equations_for(grid: Grid, group: [Paper]) -> Equations {
  var equations = Equations.new(grid)
  for paper in group {
    weight = 1.0 / paper.allowance().powi(2)
    for node in 0..paper.sample_count() { equations.add(grid, paper.sample(node), [weight; 4]) }
    for node in 0..grid.node_count() {
      color = grid.color(node)
      anchor = Sample { color, wanted: paper.wanted(color) }
      equations.add(grid, anchor, [weight * anchor_weight; 4])
    }
  }

  equations
}
