// Finds storable entries whose interpolated inks are close to a set of weighted samples.
import ./constraints { Constraints }
import ./grid { Grid }
import ./inks { InkLimit, Inks, per_ink, total }
import ./paper { Sample }
import ./storage { Bits, is_storable, rounded_down, rounded_up }

// One number for each ink.
pub type PerInk = [F64; 4]

// The normal equations of the weighted squared error. A node is only blended with the other corners
// of its cells, so they're sparse, and their size doesn't depend on the number of samples.
pub type Equations {
  rows: List<Row>,
  offsets: [Int; 8],    // From a cell's darkest corner to each of its corners, in node numbers.
  corner_at: List<u8>,  // The inverse of `offsets`.
}

// `links[i]` couples a node to the one that's `offsets[i]` after it, so `links[0]` is the diagonal.
data Row { links: [PerInk; 8], pull: PerInk }

pub fn Equations.new(grid: Grid) -> Equations {
  var offsets = [0; 8], corner_at = List.filled(grid.node(1, 1, 1) + 1, u8(0))
  for corner in 0..8 {
    offsets[corner] = grid.node(corner / 4, corner / 2 % 2, corner % 2)
    corner_at[offsets[corner]] = u8(corner)
  }

  empty = Row { links: [[0.0; 4]; 8], pull: [0.0; 4] }
  Equations { rows: List.filled(grid.node_count(), empty), offsets, corner_at }
}

// Adding a sample again adds to its weight.
pub fn Equations.add(edit self, grid: Grid, sample: Sample, weight: PerInk) {
  blend = grid.blend(sample.color)
  var shares = [0.0; 4]
  for corner in 0..4 {
    shares[corner] = F64(blend.weights[corner]) / F64(blend.whole)
  }

  for from in 0..4 {
    edit row = @rows[blend.nodes[from]]
    for ink in 0..4 {
      row.pull[ink] += weight[ink] * shares[from] * F64(sample.wanted[ink])
    }

    for to in from..4 {
      edit link = row.links[@corner_at[blend.nodes[to] - blend.nodes[from]]]
      for ink in 0..4 { link[ink] += weight[ink] * shares[from] * shares[to] }
    }
  }
}

// Sweeps usually stop changing anything well before this. It only ends a cycle of exact ties.
const max_sweeps = 100

// Gives each node in turn its best allowed entry, with its neighbors fixed, until none changes.
// Every node has to have a sample with some weight.
pub fn Equations.relax(self, constraints: Constraints, edit entries: [Inks]) {
  proved require constraints.allow_all(entries)
  claim constraints.allow_all(entries)

  for _ in 0..max_sweeps {
    var has_changed = false
    for node in 0..entries.size {
      ideal = @ideal(node, entries)
      stiffness = @rows[node].links[0]
      best = match constraints.holds[node] {
        :free => nearest_within(ideal, stiffness, constraints.ink_limit, constraints.bits)
        :black_only | :exactly(_) => constraints.apply(node, rounded(ideal, constraints.bits))
      }

      if best != entries[node] { has_changed = true }
      entries[node] = best
    }

    if not has_changed { return }
  }
}

// Returns the best entry for this node if it could be any numbers at all.
fn Equations.ideal(self, node: Int, entries: [Inks]) -> PerInk {
  var pull = @rows[node].pull
  for corner in 1..8 {
    // At the cube's faces these aren't real neighbors, but their links are zero.
    (before, after) = (node - @offsets[corner], node + @offsets[corner])
    for ink in 0..4 {
      if before >= 0 {
        pull[ink] -= @rows[before].links[corner][ink] * F64(entries[before][ink])
      }

      if after < entries.size {
        pull[ink] -= @rows[node].links[corner][ink] * F64(entries[after][ink])
      }
    }
  }

  for ink in 0..4 { pull[ink] /= @rows[node].links[0][ink] }
  pull
}

// Returns the nearest storable amounts. An ideal one can overshoot them all, so it's clamped.
fn rounded(ideal: PerInk, bits: Bits) -> Inks {
  per_ink(ink => {
    below = rounded_down(u8(ideal[ink].floor().to_int_clamped(0, 255)), bits)
    above = rounded_up(u8(ideal[ink].ceil().to_int_clamped(0, 255)), bits)
    if ideal[ink] - F64(below) < F64(above) - ideal[ink] { below } else { above }
  })
}

// Returns the storable inks within the limit that have the least sum of
// stiffness * (amount - ideal)^2. That's convex in each ink, so it's enough to keep taking away the
// step that costs least for its size. Where the steps differ in size, the answer is only close.
fn nearest_within(ideal: PerInk, stiffness: PerInk, limit: InkLimit, bits: Bits) -> Inks {
  claim total(result) <= limit
  claim every ink in 0..4 { is_storable(result[ink], bits) }

  var inks = rounded(ideal, bits)
  while total(inks) > limit {
    var cheapest = 0, least_cost = F64.infinity()
    for ink in 0..4 {
      if inks[ink] == 0 { continue }
      step = inks[ink] - rounded_down(inks[ink] - 1, bits)
      cost = stiffness[ink] * (ideal[ink] - F64(inks[ink]) + F64(step) / 2.0)
      if cost < least_cost { (cheapest, least_cost) = (ink, cost) }
    }

    inks[cheapest] = rounded_down(inks[cheapest] - 1, bits)
  }

  inks
}
