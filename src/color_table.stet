// A table of inks at a grid's nodes. The dense sources and the printer's small tables are both
// this.
part proofs/color_table

import ./grid { Blend, Color, Grid, cell_of_line, gray }
import ./inks { InkLimit, Inks, is_black_only, no_ink, total }
import ./interpolation

pub data ColorTable { grid: Grid, entries: List<Inks> } where entries.size == grid.node_count()

pub fn ColorTable.filled_by(take grid: Grid, inks_for: fn(Color) -> Inks) -> ColorTable {
  entries = List.filled_by(grid.node_count(), node => inks_for(grid.color(node)))
  ColorTable { grid, entries }
}

// The entry where these three lines cross, at the position that README.md gives.
pub spec fn ColorTable.entry(self, red: Int, green: Int, blue: Int) -> Inks {
  require @grid.has_lines(red, green, blue)

  size = @grid.levels.size
  @entries[(red * size + green) * size + blue]
}

// Returns the inks that the printer uses for this color. Halves round up.
pub fn ColorTable.lookup(self, color: Color) -> Inks {
  claim never panics
  claim terminates
  claim every ink in 0..4 { result[ink] == interpolation.printed(self, color, ink) }

  // A gray has none of an ink that isn't in the gray entries around it.
  claim if color == gray(color.red) {
    (darker, lighter) = @grays_around(color.red)
    every ink in 0..4 {
      if darker[ink] == 0 and lighter[ink] == 0 { result[ink] == 0 }
    }
  }

  blend = @grid.blend(color)
  var mixed = no_ink
  for ink in 0..4 {
    invariant every done in 0..ink { mixed[done] == interpolation.printed(self, color, done) }

    var sum = blend.whole / 2
    for corner in 0..4 {
      sum += blend.weights[corner] * @entries[blend.nodes[corner]][ink]
    }

    prove sum == blend.whole / 2 + @weighted_sum(blend, ink)
    proof blend_is_tetrahedral(self, color, ink)
    proof rounding_agrees(@weighted_sum(blend, ink), blend.whole)
    mixed[ink] = u8(sum / blend.whole)
  }

  mixed
}

// Returns the gray entries on either side of this gray, or its own entry twice if it has one.
pub fn ColorTable.grays_around(self, level: u8) -> (Inks, Inks) {
  claim never panics

  (low, high) = @grid.lines_around(level)
  (@entries[@grid.gray_node(low)], @entries[@grid.gray_node(high)])
}

fn ColorTable.gray_entry(self, line: Int) -> Inks {
  require 0 <= line < @grid.levels.size
  claim never panics
  claim result == @entry(line, line, line)

  @entries[@grid.gray_node(line)]
}

// True if the gray entry on this line uses only black ink. One that has no ink goes by the nearest
// darker one that has some, if there is one.
spec fn ColorTable.is_black_only_line(self, line: Int) -> Bool {
  require 0 <= line < @grid.levels.size
  decreases line

  inks = @entry(line, line, line)
  if inks == no_ink and line > 0 { @is_black_only_line(line - 1) } else { is_black_only(inks) }
}

// True if this gray has a black-only entry, or lies between two such neighbors, or if it mixes no
// ink with a lighter black-only entry. White isn't such an entry, since its ink is cleared.
pub spec fn ColorTable.stores_black_only_gray(self, level: u8) -> Bool {
  levels = @grid.levels
  any low in 0..levels.size, high in 0..levels.size {
    low <= high <= low + 1
      and levels[low] <= level <= levels[high]
      and @is_black_only_line(high)
      and (@is_black_only_line(low)
        or (@entry(low, low, low) == no_ink and levels[low] < level and levels[high] < 255))
  }
}

// This is stricter than testing what `lookup` gives, in which a trace of color may be rounded away.
pub fn ColorTable.has_black_only_gray(self, level: u8) -> Bool {
  claim never panics
  claim result == @stores_black_only_gray(level)

  (low, high) = @grid.lines_around(level)
  @has_black_only_line(high)
    and (@has_black_only_line(low) or (@gray_entry(low) == no_ink and @grid.levels[high] < 255))
}

fn ColorTable.has_black_only_line(self, line: Int) -> Bool {
  require 0 <= line < @grid.levels.size
  claim never panics
  claim terminates
  claim result == @is_black_only_line(line)

  var inked = line
  while inked > 0 and @gray_entry(inked) == no_ink { inked -= 1 }

  is_black_only(@gray_entry(inked))
}
