// A grid over the cube of input colors, and the printer's way of blending its nodes.

pub data Color { red: u8, green: u8, blue: u8 }

pub fn gray(level: u8) -> Color { Color { red: level, green: level, blue: level } }

pub const white = gray(255)

// Where a grid's lines are. They rise from 0 to 255.
pub type Levels = List<u8>
  where 2 <= it.size <= 256
    and it[0] == 0
    and it[it.size - 1] == 255
    and every i in 1..it.size { it[i - 1] < it[i] }

// Red, green and blue have the same lines. That puts every gray on the diagonal of a cell, where
// it depends only on the gray nodes at the two ends.
//
// Nodes are numbered with red changing slowest and blue fastest.
pub type Grid {
  pub readonly levels: Levels,
  cells: [u8; 256],  // For each input level, the line at which its cell starts.
}

pub fn Grid.new(take levels: Levels) -> Grid {
  var cells = [u8(0); 256], cell = 0
  for level in 0..256 {
    if cell + 2 < levels.size and levels[cell + 1] <= level { cell += 1 }
    cells[level] = u8(cell)
  }

  Grid { levels, cells }
}

pub fn Grid.node_count(self) -> Int { @levels.size * @levels.size * @levels.size }

// Returns the node where these three lines cross.
pub fn Grid.node(self, red: Int, green: Int, blue: Int) -> Int {
  (red * @levels.size + green) * @levels.size + blue
}

pub fn Grid.color(self, node: Int) -> Color {
  size = @levels.size
  Color {
    red: @levels[node / size / size],
    green: @levels[node / size % size],
    blue: @levels[node % size],
  }
}

// A color as a mix of four nodes, in rising order. Node `nodes[i]` has the share
// `weights[i] / whole`, which is exact.
pub data Blend { nodes: [Int; 4], weights: [Int; 4], whole: Int }

// One edge of a cell: how far a color is along it, and what crossing it adds to a node's number.
data Edge { share: Int, stride: Int }

// Tetrahedral interpolation walks from the darkest corner of the color's cell to the lightest,
// first crossing the edge that the color is furthest along.
pub fn Grid.blend(self, color: Color) -> Blend {
  (red, green, blue) = (@locate(color.red), @locate(color.green), @locate(color.blue))
  whole = red.width * green.width * blue.width
  var first = Edge { share: red.offset * green.width * blue.width, stride: @node(1, 0, 0) }
  var second = Edge { share: red.width * green.offset * blue.width, stride: @node(0, 1, 0) }
  var third = Edge { share: red.width * green.width * blue.offset, stride: 1 }
  if first.share < second.share { swap(edit first, edit second) }
  if second.share < third.share { swap(edit second, edit third) }
  if first.share < second.share { swap(edit first, edit second) }

  start = @node(red.cell, green.cell, blue.cell)
  Blend {
    nodes: [
      start,
      start + first.stride,
      start + first.stride + second.stride,
      start + first.stride + second.stride + third.stride,
    ],
    weights: [
      whole - first.share,
      first.share - second.share,
      second.share - third.share,
      third.share,
    ],
    whole,
  }
}

// An input level is `offset` past the start of a cell that's `width` wide.
data Position { cell: Int, offset: Int, width: Int }

fn Grid.locate(self, level: u8) -> Position {
  cell = Int(@cells[level])
  start = Int(@levels[cell])
  Position { cell, offset: level - start, width: @levels[cell + 1] - start }
}
