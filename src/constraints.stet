// What a reduced table's entries may be, whatever that does to its errors.
import ./grid { Grid, gray, white }
import ./inks { InkLimit, Inks, black, is_black_only, limited, no_ink }
import ./paper { Paper }

pub type Hold = free | black_only | exactly(black: u8)

// The constraints on a table that a group of papers uses. There's a hold for each node.
pub data Constraints { ink_limit: InkLimit, holds: List<Hold> }

pub fn Constraints.new(grid: Grid, group: [Paper]) -> Constraints {
  var ink_limit: InkLimit = 1020
  for paper in group { ink_limit = min(ink_limit, paper.ink_limit) }

  // A gray between two lines is a mix of both their nodes, so it holds them both.
  var holds = List.filled(grid.node_count(), Hold.free)
  for level in 0..256 {
    if not has_black_only_gray(group, u8(level)) { continue }
    blend = grid.blend(gray(u8(level)))
    for corner in 0..4 {
      if blend.weights[corner] > 0 { holds[blend.nodes[corner]] = :black_only }
    }
  }

  if pure_black(group) is some(amount) { holds[0] = :exactly(amount) }
  holds[holds.size - 1] = :exactly(0)
  Constraints { ink_limit, holds }
}

fn has_black_only_gray(group: [Paper], level: u8) -> Bool {
  group.any(paper => paper.source.mixes_only_black(gray(level)))
}

// Returns the most ink that a paper uses for the color black, of those that use only black ink for
// it. A fit would otherwise lighten text to help the colors around it.
fn pure_black(group: [Paper]) -> u8? {
  blacks = group.map(paper => paper.source.entries[0])
  blacks.filter(inks => is_black_only(inks)).map(inks => inks[black]).max()
}

// Returns these inks, changed as far as they have to be for this node to store them.
pub fn Constraints.apply(self, node: Int, inks: Inks) -> Inks {
  held: Inks = match @holds[node] {
    :free => inks
    :black_only => [0, 0, 0, inks[black]]
    :exactly(amount) => [0, 0, 0, amount]
  }

  limited(held, @ink_limit)
}
