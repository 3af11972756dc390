// Lemmas about the amounts that `lookup` gives.
part of color_table

spec fn ColorTable.weighted_sum(self, blend: Blend, ink: Int) -> Int {
  require 0 <= ink < 4, every node in blend.nodes { 0 <= node < @entries.size }

  blend.weights[0] * @entries[blend.nodes[0]][ink]
    + blend.weights[1] * @entries[blend.nodes[1]][ink]
    + blend.weights[2] * @entries[blend.nodes[2]][ink]
    + blend.weights[3] * @entries[blend.nodes[3]][ink]
}

// The order that `blend` sorts its edges into is the case that the textbook picks, even in a tie.
proof fn blend_is_tetrahedral(stored: ColorTable, color: Color, ink: Int) {
  require 0 <= ink < 4
  claim stored.grid.blend(color).whole == interpolation.volume(stored, color)
  claim stored.weighted_sum(stored.grid.blend(color), ink)
    == interpolation.unrounded(stored, color, ink)

  grid = stored.grid
  blend = grid.blend(color)
  (x, y, z) = (grid.cell_of(color.red), grid.cell_of(color.green), grid.cell_of(color.blue))
  (r, g, b) = interpolation.shares(stored, color)
  whole = blend.whole
  prove stored.entries[blend.nodes[0]] == stored.entry(x, y, z)
  prove stored.entries[blend.nodes[3]] == stored.entry(x + 1, y + 1, z + 1)
  if r >= g >= b {
    prove blend.weights == [whole - r, r - g, g - b, b]
    prove stored.entries[blend.nodes[1]] == stored.entry(x + 1, y, z)
    prove stored.entries[blend.nodes[2]] == stored.entry(x + 1, y + 1, z)
  } else if r >= b >= g {
    prove blend.weights == [whole - r, r - b, b - g, g]
    prove stored.entries[blend.nodes[1]] == stored.entry(x + 1, y, z)
    prove stored.entries[blend.nodes[2]] == stored.entry(x + 1, y, z + 1)
  } else if g >= r >= b {
    prove blend.weights == [whole - g, g - r, r - b, b]
    prove stored.entries[blend.nodes[1]] == stored.entry(x, y + 1, z)
    prove stored.entries[blend.nodes[2]] == stored.entry(x + 1, y + 1, z)
  } else if g >= b >= r {
    prove blend.weights == [whole - g, g - b, b - r, r]
    prove stored.entries[blend.nodes[1]] == stored.entry(x, y + 1, z)
    prove stored.entries[blend.nodes[2]] == stored.entry(x, y + 1, z + 1)
  } else if b >= r >= g {
    prove blend.weights == [whole - b, b - r, r - g, g]
    prove stored.entries[blend.nodes[1]] == stored.entry(x, y, z + 1)
    prove stored.entries[blend.nodes[2]] == stored.entry(x + 1, y, z + 1)
  } else {
    prove blend.weights == [whole - b, b - g, g - r, r]
    prove stored.entries[blend.nodes[1]] == stored.entry(x, y, z + 1)
    prove stored.entries[blend.nodes[2]] == stored.entry(x, y + 1, z + 1)
  }
}

proof fn rounding_agrees(sum: Int, whole: Int) {
  require sum >= 0, whole > 0
  claim (whole / 2 + sum) / whole == (2 * sum + whole) / (2 * whole)
}

// Interpolation can't put much more ink on the paper than the entries have. Each of the four inks
// is rounded up by a half at most.
pub proof fn rounding_adds_two_at_most(stored: ColorTable, color: Color, limit: InkLimit) {
  require every entry in stored.entries { total(entry) <= limit }
  claim total(stored.lookup(color)) <= limit + 2

  blend = stored.grid.blend(color)
  mixed = stored.lookup(color)
  prove every ink in 0..4 {
    2 * mixed[ink] * blend.whole <= 2 * stored.weighted_sum(blend, ink) + blend.whole
  } by {
    blend_is_tetrahedral(stored, color, ink)
  }

  prove every corner in 0..4 {
    blend.weights[corner] * total(stored.entries[blend.nodes[corner]])
      <= blend.weights[corner] * limit
  }

  prove stored.weighted_sum(blend, 0)
      + stored.weighted_sum(blend, 1)
      + stored.weighted_sum(blend, 2)
      + stored.weighted_sum(blend, 3)
    <= limit * blend.whole
}

// A color that has an entry is printed with just that entry.
pub proof fn entries_print_exactly(stored: ColorTable, red: Int, green: Int, blue: Int) {
  require stored.grid.has_lines(red, green, blue)
  claim stored.lookup(stored.grid.crossing(red, green, blue)) == stored.entry(red, green, blue)

  color = stored.grid.crossing(red, green, blue)
  cell_of_line(stored.grid, red)
  cell_of_line(stored.grid, green)
  cell_of_line(stored.grid, blue)
  whole = interpolation.volume(stored, color)
  prove every ink in 0..4 {
    interpolation.unrounded(stored, color, ink) == whole * stored.entry(red, green, blue)[ink]
  }

  prove every ink in 0..4 {
    interpolation.printed(stored, color, ink) == stored.entry(red, green, blue)[ink]
  }
}

// A gray has none of an ink that isn't in the gray entries around it.
pub proof fn gray_prints_as_stored(stored: ColorTable, level: u8, ink: Int) {
  require 0 <= ink < 4
  claim {
    (darker, lighter) = stored.grays_around(level)
    if darker[ink] == 0 and lighter[ink] == 0 {
      interpolation.printed(stored, gray(level), ink) == 0
    }
  }

  blend_is_tetrahedral(stored, gray(level), ink)
}
