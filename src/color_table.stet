// A table of inks at a grid's nodes. The dense sources and the printer's small tables are both
// this.
import ./grid { Color, Grid }
import ./inks { Inks, no_ink }

pub data ColorTable { grid: Grid, entries: List<Inks> } where entries.size == grid.node_count()

pub fn ColorTable.filled_by(take grid: Grid, inks_for: fn(Color) -> Inks) -> ColorTable {
  entries = List.filled_by(grid.node_count(), node => inks_for(grid.color(node)))
  ColorTable { grid, entries }
}

// Returns the inks that the printer uses for this color. Halves round up.
pub fn ColorTable.lookup(self, color: Color) -> Inks {
  blend = @grid.blend(color)
  var mixed = no_ink
  for ink in 0..4 {
    var sum = blend.whole / 2
    for corner in 0..4 {
      sum += blend.weights[corner] * @entries[blend.nodes[corner]][ink]
    }

    mixed[ink] = u8(sum / blend.whole)
  }

  mixed
}
