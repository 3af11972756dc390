// A quick way to see that two papers can't share a table, without fitting one.
import ./grid { Color, Grid }
import ./inks { difference }
import ./paper { Paper }
import ./storage { Bits, full_bits, rounded_up }

// Returns true if the two want inks so far apart, at an entry that both have, that no table on this
// grid could suit them both.
pub fn clash(one: Paper, other: Paper, grid: Grid, bits: Bits) -> Bool {
  if one.source.grid.levels != other.source.grid.levels { return false }
  reach = Int(one.tolerance) + other.tolerance
  for node in 0..one.sample_count() {
    if difference(one.sample(node).wanted, other.sample(node).wanted) > reach { return true }
  }

  // A node's own color is printed with just its entry, which has to be storable too.
  if bits == full_bits { return false }
  levels = grid.levels.filter(level => one.source.grid.levels.has(level))
  for red in levels {
    for green in levels {
      if levels.any(blue => not can_agree(one, other, Color { red, green, blue }, bits)) {
        return true
      }
    }
  }

  false
}

// True if each ink has a storable amount that's within both papers' tolerances for this color.
fn can_agree(one: Paper, other: Paper, color: Color, bits: Bits) -> Bool {
  (ones, others) = (one.wanted(color), other.wanted(color))
  [0, 1, 2, 3].all(ink => {
    least = max(Int(ones[ink]) - one.tolerance, Int(others[ink]) - other.tolerance)
    most = min(Int(ones[ink]) + one.tolerance, Int(others[ink]) + other.tolerance)
    rounded_up(u8(max(least, 0)), bits) <= most
  })
}
