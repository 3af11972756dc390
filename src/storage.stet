// The ink amounts that a printer can store, and how an entry is rounded to them.
import ./inks { InkLimit, Inks, black, is_black_only, per_ink, total }
import ./rules

// How many bits the printer has for each amount.
pub type Bits = Int where 1 <= it <= 8

// With this many, every amount from 0 to 255 can be stored.
pub const full_bits: Bits = 8

// True if 255 * step / (2^bits - 1) is less than a half from this amount.
spec fn is_amount_at(amount: Int, step: Int, bits: Bits) -> Bool {
  last = (1 << bits) - 1
  -last < 2 * (amount * last - 255 * step) < last
}

pub spec fn is_storable(amount: Int, bits: Bits) -> Bool {
  opaque

  any step in 0..(1 << bits) { is_amount_at(amount, step, bits) }
}

pub spec fn are_storable(entries: [Inks], bits: Bits) -> Bool {
  opaque

  every entry in entries, ink in 0..4 { is_storable(entry[ink], bits) }
}

// Returns the storable amounts on either side of this one, or itself twice if it's storable.
fn amounts_around(amount: u8, bits: Bits) -> (u8, u8) {
  claim never panics
  claim result.0 <= amount <= result.1
  claim is_storable(result.0, bits) and is_storable(result.1, bits)
  claim every other: u8 {
    if is_storable(other, bits) {
      if other <= amount { other <= result.0 } and if other >= amount { other >= result.1 }
    }
  }

  if bits == full_bits { return (amount, amount) }  // The searches ask this millions of times.

  last = (1 << bits) - 1  // The printer's steps run from 0 for no ink to this for solid.
  step = Int(amount) * last / 255
  (below, above) = ((255 * step + last / 2) / last, (255 * (step + 1) + last / 2) / last)

  // These two are storable and enclose the amount, and nothing between them is storable.
  prove 0 <= step < (1 << bits)
    and below <= amount <= above
    and (below == amount or (step + 1 < (1 << bits) and above <= 255))

  prove is_amount_at(below, step, bits) and is_amount_at(above, step + 1, bits)
  prove every at in 0..(1 << bits), other: u8 {
    if is_amount_at(other, at, bits) { other <= below or other >= above }
  }

  if amount == below or amount == above { (amount, amount) } else { (u8(below), u8(above)) }
}

pub fn rounded_down(amount: u8, bits: Bits) -> u8 { amounts_around(amount, bits).0 }

pub fn rounded_up(amount: u8, bits: Bits) -> u8 { amounts_around(amount, bits).1 }

// Of two storable amounts that are equally near, it returns the larger.
pub fn nearest(amount: u8, bits: Bits) -> u8 {
  claim never panics
  claim terminates
  claim is_storable(result, bits)
  claim every other: u8 {
    (gap, other_gap) = ((Int(result) - amount).abs(), (Int(other) - amount).abs())
    if is_storable(other, bits) { gap < other_gap or (gap == other_gap and result >= other) }
  }

  (below, above) = amounts_around(amount, bits)
  if amount - below < above - amount { below } else { above }
}

pub fn can_store(entries: [Inks], bits: Bits) -> Bool {
  claim result == are_storable(entries, bits)

  entries.all(inks => inks.all(amount => rounded_down(amount, bits) == amount))
}

// Gives each ink its nearest storable amount, as far as the limit allows. If there isn't room for
// them all to go up, those with the farthest to fall go first, which keeps the worst shift least.
pub fn stored(inks: Inks, limit: InkLimit, bits: Bits) -> Inks {
  require total(inks) <= limit
  claim total(result) <= limit
  claim every ink in 0..4 { is_storable(result[ink], bits) }
  claim if bits == full_bits { result == inks }

  claim if is_black_only(inks) {
    result == [0, 0, 0, rules.stored_black(inks[black], limit, bits)]
  }

  // The limit is the only reason not to take the nearest, and then an amount just rounds down.
  claim if total(per_ink(ink => nearest(inks[ink], bits))) <= limit {
    every ink in 0..4 { result[ink] == nearest(inks[ink], bits) }
  }

  claim every ink in 0..4 {
    result[ink] == nearest(inks[ink], bits) or result[ink] == rounded_down(inks[ink], bits)
  }

  closest = per_ink(ink => nearest(inks[ink], bits))
  if total(closest) <= limit { return closest }

  floors = per_ink(ink => rounded_down(inks[ink], bits))
  var chosen = floors
  for ink in [black, 0, 1, 2].sorted_by(ink => Int(floors[ink]) - inks[ink]) {
    if total(chosen) - chosen[ink] + closest[ink] <= limit { chosen[ink] = closest[ink] }
  }

  chosen
}
