// What a reduced table's entries may be, whatever that does to its errors.
import ./grid { Grid }
import ./inks { InkLimit, Inks, black, is_black_only, limited, total }
import ./paper { Paper }
import ./rules
import ./storage { Bits, is_storable }

pub type Hold = free | black_only | exactly(black: u8)

// The constraints on a table that a group of papers uses. There's a hold for each node.
pub type Constraints {
  pub readonly ink_limit: InkLimit,
  pub readonly holds: List<Hold>,
  pub readonly bits: Bits,
}
  // An exact amount has already been cut and rounded.
  claim every hold in @holds {
    if hold is :exactly(amount) { amount <= @ink_limit and is_storable(amount, @bits) }
  }

pub fn Constraints.new(grid: Grid, group: [Paper], bits: Bits) -> Constraints {
  require group.size > 0
  claim result.suit(grid, group) and result.bits == bits
  claim any paper in group { result.ink_limit == paper.ink_limit }
  claim match result.holds[0] {
    :exactly(amount) => rules.fitted_black(group, bits) == amount
    :free | :black_only => rules.fitted_black(group, bits) is none
  }

  var holds = List.filled(grid.node_count(), Hold.free)
  for level in 0..256 {
    invariant every done in 0..level, paper in group { holds_gray(holds, grid, paper, u8(done)) }

    if not group.any(paper => paper.source.has_black_only_gray(u8(level))) { continue }

    // A gray between two lines is a mix of both their entries, so it holds them both.
    (low, high) = grid.lines_around(u8(level))
    holds[grid.gray_node(low)] = :black_only
    holds[grid.gray_node(high)] = :black_only
  }

  if black_to_hold(group, bits) is some(amount) { holds[grid.gray_node(0)] = :exactly(amount) }
  holds[grid.gray_node(grid.levels.size - 1)] = :exactly(0)
  Constraints { ink_limit: limit_for(group), holds, bits }
}

// True if these constraints are strict enough for every paper in the group.
pub spec fn Constraints.suit(self, grid: Grid, group: [Paper]) -> Bool {
  @holds.size == grid.node_count()
    and @holds[grid.gray_node(grid.levels.size - 1)] == :exactly(0)
    and every paper in group {
      @ink_limit <= paper.ink_limit and every level: u8 { holds_gray(@holds, grid, paper, level) }
    }
}

spec fn holds_gray(holds: [Hold], grid: Grid, paper: Paper, level: u8) -> Bool {
  (low, high) = grid.lines_around(level)
  holds.size == grid.node_count()
    and if rules.is_black_only_gray(paper.source, level) {
      holds[grid.gray_node(low)] is not :free and holds[grid.gray_node(high)] is not :free
    }
}

pub spec fn Constraints.allow(self, node: Int, inks: Inks) -> Bool {
  total(inks) <= @ink_limit
    and (every ink in 0..4 { is_storable(inks[ink], @bits) })
    and match @holds[node] {
      :free => true
      :black_only => is_black_only(inks)
      :exactly(amount) => inks == [0, 0, 0, amount]
    }
}

pub spec fn Constraints.allow_all(self, entries: [Inks]) -> Bool {
  entries.size == @holds.size and every node in 0..entries.size { @allow(node, entries[node]) }
}

// Returns the ink for the color black in a table that's fitted for these papers, if any of them
// uses only black ink for it. A fit would otherwise lighten text to help the colors around it.
pub fn black_to_hold(group: [Paper], bits: Bits) -> u8? {
  claim result == rules.fitted_black(group, bits)

  blacks = group.map(paper => paper.source.entries[0]).filter(inks => is_black_only(inks))
  darkest = try blacks.map(inks => inks[black]).max()
  limit = limit_for(group)
  storage.stored(limited([0, 0, 0, darkest], limit), limit, bits)[black]
}

fn limit_for(group: [Paper]) -> InkLimit {
  group.map(paper => paper.ink_limit).min() else panic("the group has a paper")
}

// Returns these inks, changed as far as they have to be for this node to store them.
pub fn Constraints.apply(self, node: Int, inks: Inks) -> Inks {
  claim @allow(node, result)

  held: Inks = match @holds[node] {
    :free => inks
    :black_only => [0, 0, 0, inks[black]]
    :exactly(amount) => return [0, 0, 0, amount]
  }

  storage.stored(limited(held, @ink_limit), @ink_limit, @bits)
}
