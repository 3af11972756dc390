// Ink amounts, and how an ink limit cuts them.

// Cyan, magenta, yellow and black, each from 0 for none to 255 for solid.
pub type Inks = [u8; 4]

// The most that the four amounts may add up to.
pub type InkLimit = Int where 0 <= it <= 1020

pub const black = 3  // Black's position in an Inks.
pub const no_ink: Inks = [0, 0, 0, 0]

// Returns a value for each of the four inks, given its position.
pub fn per_ink<T>(value: fn(Int) -> T) -> [T; 4] { [value(0), value(1), value(2), value(3)] }

pub fn total(inks: Inks) -> Int {
  claim result == inks.sum()

  Int(inks[0]) + inks[1] + inks[2] + inks[3]
}

// This is also true of no ink at all.
pub fn is_black_only(inks: Inks) -> Bool {
  claim result == every ink in 0..4 { ink == black or inks[ink] == 0 }

  inks[0] == 0 and inks[1] == 0 and inks[2] == 0
}

// Returns the largest difference in any one ink. Errors and tolerances are measured this way.
pub fn difference(a: Inks, b: Inks) -> Int {
  claim every ink in 0..4 { -result <= a[ink] - b[ink] <= result }
  claim any ink in 0..4 { result == a[ink] - b[ink] or result == b[ink] - a[ink] }

  gaps = per_ink(ink => (Int(a[ink]) - b[ink]).abs())
  max(max(gaps[0], gaps[1]), max(gaps[2], gaps[3]))
}

// Cuts the inks down to the limit. Black darkens the most for its amount, so it's the last to go.
// The other three shrink in proportion, which keeps the hue.
pub fn limited(inks: Inks, limit: InkLimit) -> Inks {
  claim never panics
  claim if total(inks) <= limit { result == inks }
  claim total(result) == min(total(inks), limit)
  claim every ink in 0..4 { result[ink] <= inks[ink] }
  claim result[black] == min(inks[black], limit)

  // Each colored ink is less than one step from its exact share of what's left for the three.
  claim every ink in 0..3 {
    (before, after) = (total(inks) - inks[black], total(result) - result[black])
    before == 0 or -before < result[ink] * before - inks[ink] * after < before
  }

  if total(inks) <= limit { return inks }
  if inks[black] >= limit { return [0, 0, 0, u8(limit)] }

  // Rounding the running totals, and not each ink, makes the three add up to exactly `room`.
  room = limit - inks[black]
  colored = total(inks) - inks[black]
  cyan = (Int(inks[0]) * room + colored / 2) / colored
  cyan_and_magenta = ((Int(inks[0]) + inks[1]) * room + colored / 2) / colored
  [u8(cyan), u8(cyan_and_magenta - cyan), u8(room - cyan_and_magenta), inks[black]]
}
