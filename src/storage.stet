// The ink amounts that a printer can store, and how an entry is rounded to them.
import ./inks { InkLimit, Inks, black, per_ink, total }

// How many bits the printer has for each amount.
pub type Bits = Int where 1 <= it <= 8

// The printer's steps are numbered from 0 for no ink, up to this for solid.
table last_step(bits: Bits) -> Int {
  1 => 1
  2 => 3
  3 => 7
  4 => 15
  5 => 31
  6 => 63
  7 => 127
  8 => 255
}

// Returns the storable amounts on either side of this one, or itself twice if it's storable.
fn amounts_around(amount: u8, bits: Bits) -> (u8, u8) {
  last = last_step(bits)
  step = Int(amount) * last / 255
  below = (255 * step + last / 2) / last
  if below == amount { return (amount, amount) }
  above = (255 * (step + 1) + last / 2) / last
  if above == amount { (amount, amount) } else { (u8(below), u8(above)) }
}

fn rounded_down(amount: u8, bits: Bits) -> u8 { amounts_around(amount, bits).0 }

// Of two storable amounts that are equally near, it returns the larger.
fn nearest(amount: u8, bits: Bits) -> u8 {
  (below, above) = amounts_around(amount, bits)
  if amount - below < above - amount { below } else { above }
}

pub fn can_store(entries: [Inks], bits: Bits) -> Bool {
  entries.all(inks => inks.all(amount => rounded_down(amount, bits) == amount))
}

// Gives each ink its nearest storable amount, as far as the limit allows. If there isn't room for
// them all to go up, those with the farthest to fall go first, which keeps the worst shift least.
pub fn stored(inks: Inks, limit: InkLimit, bits: Bits) -> Inks {
  require total(inks) <= limit

  closest = per_ink(ink => nearest(inks[ink], bits))
  if total(closest) <= limit { return closest }

  floors = per_ink(ink => rounded_down(inks[ink], bits))
  var chosen = floors
  for ink in [black, 0, 1, 2].sorted_by(ink => Int(floors[ink]) - inks[ink]) {
    if total(chosen) - chosen[ink] + closest[ink] <= limit { chosen[ink] = closest[ink] }
  }

  chosen
}
