// A table of inks at a grid's nodes. The dense sources and the printer's small tables are both
// this.
import ./grid { Color, Grid }
import ./inks { Inks, is_black_only, no_ink }

pub data ColorTable { grid: Grid, entries: List<Inks> } where entries.size == grid.node_count()

pub fn ColorTable.filled_by(take grid: Grid, inks_for: fn(Color) -> Inks) -> ColorTable {
  entries = List.filled_by(grid.node_count(), node => inks_for(grid.color(node)))
  ColorTable { grid, entries }
}

// Returns the inks that the printer uses for this color. Halves round up.
pub fn ColorTable.lookup(self, color: Color) -> Inks {
  blend = @grid.blend(color)
  var mixed = no_ink
  for ink in 0..4 {
    var sum = blend.whole / 2
    for corner in 0..4 {
      sum += blend.weights[corner] * @entries[blend.nodes[corner]][ink]
    }

    mixed[ink] = u8(sum / blend.whole)
  }

  mixed
}

// Returns true if every entry that's mixed into this color uses only black ink. That's stricter
// than testing what `lookup` gives, in which a trace of color may have been rounded away.
pub fn ColorTable.mixes_only_black(self, color: Color) -> Bool {
  blend = @grid.blend(color)
  [0, 1, 2, 3].all(
    corner => blend.weights[corner] == 0 or is_black_only(@entries[blend.nodes[corner]])
  )
}
