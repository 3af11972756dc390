// Grids and tables that several modules' tests use.
import random
import ./color_table { ColorTable }
import ./grid { Grid }

// Returns a grid with lines at 0, 255 and these levels, which may be in any order.
pub fn grid_with(inner: [u8]) -> Grid {
  var levels: List<u8> = [0, 255]
  for level in inner { levels.push_unique(level) }
  Grid.new(levels.sorted())
}

pub fn random_table(grid: Grid, seed: u8) -> ColorTable {
  var rng = random.new(seed)
  ColorTable.filled_by(grid, _ => {
    [u8(rng.below(256)), u8(rng.below(256)), u8(rng.below(256)), u8(rng.below(256))]
  })
}
