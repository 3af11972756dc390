// A table of inks at a grid's nodes. The dense sources and the printer's small tables are both
// this.
part proofs/color_table

import ./grid { Blend, Color, Grid, cell_of_line, gray, white }
import ./inks { InkLimit, Inks, is_black_only, no_ink, total }
import ./interpolation
import ./rules

pub data ColorTable { grid: Grid, entries: List<Inks> } where entries.size == grid.node_count()

pub fn ColorTable.filled_by(take grid: Grid, inks_for: fn(Color) -> Inks) -> ColorTable {
  entries = List.filled_by(grid.node_count(), node => inks_for(grid.color(node)))
  ColorTable { grid, entries }
}

// The entry where these three lines cross, at the position that README.md gives.
pub spec fn ColorTable.entry(self, red: Int, green: Int, blue: Int) -> Inks {
  require @grid.has_lines(red, green, blue)

  size = @grid.levels.size
  @entries[(red * size + green) * size + blue]
}

// Returns the inks that the printer uses for this color. Halves round up.
pub fn ColorTable.lookup(self, color: Color) -> Inks {
  claim never panics
  claim terminates
  claim every ink in 0..4 { result[ink] == interpolation.printed(self, color, ink) }

  // A gray has none of an ink that isn't in the gray entries around it.
  claim if color == gray(color.red) {
    (darker, lighter) = @grays_around(color.red)
    every ink in 0..4 {
      if darker[ink] == 0 and lighter[ink] == 0 { result[ink] == 0 }
    }
  }

  blend = @grid.blend(color)
  var mixed = no_ink
  for ink in 0..4 {
    invariant every done in 0..ink { mixed[done] == interpolation.printed(self, color, done) }

    var sum = blend.whole / 2
    for corner in 0..4 {
      sum += blend.weights[corner] * @entries[blend.nodes[corner]][ink]
    }

    prove sum == blend.whole / 2 + @weighted_sum(blend, ink)
    proof blend_is_tetrahedral(self, color, ink)
    proof rounding_agrees(@weighted_sum(blend, ink), blend.whole)
    mixed[ink] = u8(sum / blend.whole)
  }

  mixed
}

// Returns the gray entries on either side of this gray, or its own entry twice if it has one.
pub fn ColorTable.grays_around(self, level: u8) -> (Inks, Inks) {
  claim never panics

  (low, high) = @grid.lines_around(level)
  (@entries[@grid.gray_node(low)], @entries[@grid.gray_node(high)])
}

fn ColorTable.gray_entry(self, line: Int) -> Inks {
  require 0 <= line < @grid.levels.size
  claim never panics
  claim result == @entry(line, line, line)

  @entries[@grid.gray_node(line)]
}

// This is stricter than testing what `lookup` gives, in which a trace of color may be rounded away.
pub fn ColorTable.has_black_only_gray(self, level: u8) -> Bool {
  claim never panics
  claim result == rules.is_black_only_gray(self, level)

  (darker, lighter) = @grid.lines_around(level)
  if not @has_black_only_line(lighter) { return false }

  is_blank = @gray_entry(darker) == no_ink
  is_cleared = gray(@grid.levels[lighter]) == white
  @has_black_only_line(darker) or (is_blank and not is_cleared)
}

fn ColorTable.has_black_only_line(self, line: Int) -> Bool {
  require 0 <= line < @grid.levels.size
  claim never panics
  claim terminates
  claim result == rules.is_black_only_line(self, line)

  var inked = line
  while inked > 0 and @gray_entry(inked) == no_ink { inked -= 1 }

  is_black_only(@gray_entry(inked))
}
