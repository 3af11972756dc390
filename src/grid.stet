// A grid over the cube of input colors, and the printer's way of blending its nodes.

pub data Color { red: u8, green: u8, blue: u8 }

pub fn gray(level: u8) -> Color { Color { red: level, green: level, blue: level } }

pub const white = gray(255)

// Where a grid's lines are. They rise from 0 to 255.
pub type Levels = List<u8>
  where 2 <= it.size <= 256
    and it[0] == 0
    and it[it.size - 1] == 255
    and every i in 1..it.size { it[i - 1] < it[i] }

// Red, green and blue have the same lines. That puts every gray on the diagonal of a cell, where
// it depends only on the gray nodes at the two ends.
//
// Nodes are numbered with red changing slowest and blue fastest.
pub type Grid {
  pub readonly levels: Levels,
  cells: [u8; 256],  // For each input level, the line at which its cell starts.
}
  claim every level in 0..256 { is_in_cell(@levels, @cells[level], level) }

// Each level is in just one cell. The last cell also has its upper line, 255.
spec fn is_in_cell(levels: [u8], cell: Int, level: Int) -> Bool {
  0 <= cell < levels.size - 1
    and levels[cell] <= level
    and (level < levels[cell + 1] or level == 255 and cell + 2 == levels.size)
}

// The line at which this level's cell starts.
pub spec fn Grid.cell_of(self, level: u8) -> Int {
  claim 0 <= result < @levels.size - 1 and @levels[result] <= level <= @levels[result + 1]

  @cells[level]
}

// A line starts a cell, apart from the last, which ends one.
pub proof fn cell_of_line(grid: Grid, line: Int) {
  require 0 <= line < grid.levels.size
  claim grid.cell_of(grid.levels[line]) == min(line, grid.levels.size - 2)
}

pub fn Grid.new(take levels: Levels) -> Grid {
  claim result.levels == old levels

  var cells = [u8(0); 256], cell = 0
  for level in 0..256 {
    invariant is_in_cell(levels, cell, max(level - 1, 0))

    if cell + 2 < levels.size and levels[cell + 1] <= level { cell += 1 }
    cells[level] = u8(cell)
  }

  Grid { levels, cells }
}

pub fn Grid.node_count(self) -> Int { @levels.size * @levels.size * @levels.size }

pub spec fn Grid.has_lines(self, red: Int, green: Int, blue: Int) -> Bool {
  0 <= red < @levels.size and 0 <= green < @levels.size and 0 <= blue < @levels.size
}

// The color where these three lines cross.
pub spec fn Grid.crossing(self, red: Int, green: Int, blue: Int) -> Color {
  require @has_lines(red, green, blue)

  Color { red: @levels[red], green: @levels[green], blue: @levels[blue] }
}

// Returns the node where these three lines cross.
pub fn Grid.node(self, red: Int, green: Int, blue: Int) -> Int {
  (red * @levels.size + green) * @levels.size + blue
}

pub fn Grid.gray_node(self, line: Int) -> Int {
  require 0 <= line < @levels.size
  claim 0 <= result < @node_count()

  @node(line, line, line)
}

// Returns the lines just below and above this level, or the same line twice if the level is on it.
pub fn Grid.lines_around(self, level: u8) -> (Int, Int) {
  claim never panics
  claim 0 <= result.0 <= result.1 < @levels.size
  claim if result.0 == result.1 {
    @levels[result.0] == level
  } else {
    result.1 == result.0 + 1 and @levels[result.0] < level < @levels[result.1]
  }

  // No other line is as near, on either side.
  claim every line in 0..@levels.size {
    (@levels[line] <= level) == (line <= result.0)
      and (@levels[line] >= level) == (line >= result.1)
  }

  at = @locate(level)
  (at.cell + Int(at.offset == at.width), at.cell + Int(at.offset > 0))
}

// The three lines that cross at this node.
pub spec fn Grid.lines_of(self, node: Int) -> (Int, Int, Int) {
  opaque

  require 0 <= node < @node_count()
  claim @has_lines(result.0, result.1, result.2)
  claim node == (result.0 * @levels.size + result.1) * @levels.size + result.2

  size = @levels.size
  (node / size / size, node / size % size, node % size)
}

// Any three lines cross at a node of their own.
pub proof fn node_has_lines(grid: Grid, red: Int, green: Int, blue: Int) {
  require grid.has_lines(red, green, blue)
  claim 0 <= grid.node(red, green, blue) < grid.node_count()
  claim grid.lines_of(grid.node(red, green, blue)) == (red, green, blue)
}

pub fn Grid.color(self, node: Int) -> Color {
  require 0 <= node < @node_count()
  claim never panics
  claim {
    (red, green, blue) = @lines_of(node)
    result == @crossing(red, green, blue)
  }

  size = @levels.size
  Color {
    red: @levels[node / size / size],
    green: @levels[node / size % size],
    blue: @levels[node % size],
  }
}

// A color as a mix of four nodes, in rising order. Node `nodes[i]` has the share
// `weights[i] / whole`, which is exact.
pub data Blend { nodes: [Int; 4], weights: [Int; 4], whole: Int }

// One edge of a cell: how far a color is along it, and what crossing it adds to a node's number.
data Edge { share: Int, stride: Int }

// Tetrahedral interpolation walks from the darkest corner of the color's cell to the lightest,
// first crossing the edge that the color is furthest along.
pub fn Grid.blend(self, color: Color) -> Blend {
  claim never panics
  claim 0 < result.whole <= 255 * 255 * 255
  claim result.weights[0] + result.weights[1] + result.weights[2] + result.weights[3]
    == result.whole
  claim every corner in 0..4 {
    result.weights[corner] >= 0 and 0 <= result.nodes[corner] < @node_count()
  }

  // A gray is a mix of just the gray nodes around it.
  claim if color == gray(color.red) {
    (low, high) = @lines_around(color.red)
    every corner in 0..4 {
      result.weights[corner] == 0
        or result.nodes[corner] == @gray_node(low)
        or result.nodes[corner] == @gray_node(high)
    }
  }

  (red, green, blue) = (@locate(color.red), @locate(color.green), @locate(color.blue))
  whole = red.width * green.width * blue.width
  var first = Edge { share: red.offset * green.width * blue.width, stride: @node(1, 0, 0) }
  var second = Edge { share: red.width * green.offset * blue.width, stride: @node(0, 1, 0) }
  var third = Edge { share: red.width * green.width * blue.offset, stride: 1 }
  if first.share < second.share { swap(edit first, edit second) }
  if second.share < third.share { swap(edit second, edit third) }
  if first.share < second.share { swap(edit first, edit second) }

  start = @node(red.cell, green.cell, blue.cell)
  Blend {
    nodes: [
      start,
      start + first.stride,
      start + first.stride + second.stride,
      start + first.stride + second.stride + third.stride,
    ],
    weights: [
      whole - first.share,
      first.share - second.share,
      second.share - third.share,
      third.share,
    ],
    whole,
  }
}

// An input level is `offset` past the start of a cell that's `width` wide.
data Position { cell: Int, offset: Int, width: Int }

fn Grid.locate(self, level: u8) -> Position {
  claim 0 <= result.cell < @levels.size - 1
  claim 0 <= result.offset <= result.width and 0 < result.width <= 255

  cell = Int(@cells[level])
  start = Int(@levels[cell])
  Position { cell, offset: level - start, width: @levels[cell + 1] - start }
}
