// What the printer does with a table, in the textbook's form. This is only for claims, and it
// shares no code with `Grid.blend` or `ColorTable.lookup`, so that a slip in those can't change it
// too.
import ./color_table { ColorTable }
import ./grid { Color }

// Returns how much of one ink the printer uses for this color. Halves round up.
pub spec fn printed(stored: ColorTable, color: Color, ink: Int) -> Int {
  require 0 <= ink < 4

  whole = volume(stored, color)
  (2 * unrounded(stored, color, ink) + whole) / (2 * whole)
}

// The volume of the color's cell. Fractions are multiplied by this, which makes them whole numbers.
pub spec fn volume(stored: ColorTable, color: Color) -> Int {
  claim result > 0

  width(stored, color.red) * width(stored, color.green) * width(stored, color.blue)
}

// Returns the exact amount, times the cell's volume.
pub spec fn unrounded(stored: ColorTable, color: Color, ink: Int) -> Int {
  require 0 <= ink < 4

  (red, green, blue) = (color.red, color.green, color.blue)
  (r, g, b) = shares(stored, color)

  // The amounts at the cell's corners. `c100` is a line further than `c000` in red, and so on.
  (x, y, z) = (stored.grid.cell_of(red), stored.grid.cell_of(green), stored.grid.cell_of(blue))
  c000 = Int(stored.entry(x, y, z)[ink])
  c001 = Int(stored.entry(x, y, z + 1)[ink])
  c010 = Int(stored.entry(x, y + 1, z)[ink])
  c011 = Int(stored.entry(x, y + 1, z + 1)[ink])
  c100 = Int(stored.entry(x + 1, y, z)[ink])
  c101 = Int(stored.entry(x + 1, y, z + 1)[ink])
  c110 = Int(stored.entry(x + 1, y + 1, z)[ink])
  c111 = Int(stored.entry(x + 1, y + 1, z + 1)[ink])

  // There's a case for each of the cell's six tetrahedra.
  volume(stored, color) * c000
    + if r >= g >= b {
      r * (c100 - c000) + g * (c110 - c100) + b * (c111 - c110)
    } else if r >= b >= g {
      r * (c100 - c000) + b * (c101 - c100) + g * (c111 - c101)
    } else if g >= r >= b {
      g * (c010 - c000) + r * (c110 - c010) + b * (c111 - c110)
    } else if g >= b >= r {
      g * (c010 - c000) + b * (c011 - c010) + r * (c111 - c011)
    } else if b >= r >= g {
      b * (c001 - c000) + r * (c101 - c001) + g * (c111 - c101)
    } else {
      b * (c001 - c000) + g * (c011 - c001) + r * (c111 - c011)
    }
}

// Returns how far the color is across its cell on each axis, times the cell's volume.
pub spec fn shares(stored: ColorTable, color: Color) -> (Int, Int, Int) {
  (red, green, blue) = (color.red, color.green, color.blue)
  (
    offset(stored, red) * width(stored, green) * width(stored, blue),
    width(stored, red) * offset(stored, green) * width(stored, blue),
    width(stored, red) * width(stored, green) * offset(stored, blue),
  )
}

spec fn offset(stored: ColorTable, level: u8) -> Int {
  level - stored.grid.levels[stored.grid.cell_of(level)]
}

spec fn width(stored: ColorTable, level: u8) -> Int {
  claim result > 0

  cell = stored.grid.cell_of(level)
  stored.grid.levels[cell + 1] - stored.grid.levels[cell]
}
