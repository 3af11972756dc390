// Chooses a reduced table's entries.
import ./color_table { ColorTable }
import ./constraints { Constraints }
import ./grid { Grid }
import ./paper { Paper }

// Returns a quick table, which copies what the paper wants at each node.
pub fn sampled(grid: Grid, paper: Paper) -> ColorTable {
  constraints = Constraints.new(grid, [paper])
  entries = List.filled_by(grid.node_count(), node => {
    constraints.apply(node, paper.wanted(grid.color(node)))
  })

  ColorTable { grid, entries }
}
