// Returns constraints that allow any inks at every node, even white.
pub fn unconstrained(grid: Grid) -> Constraints {
  Constraints { ink_limit: 1020, holds: List.filled(grid.node_count(), Hold.free), bits: 8 }
}
