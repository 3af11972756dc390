import ./inks { difference }

// Lists the storable amounts in rising order, by README.md's formula.
fn listed(bits: Bits) -> List<Int> {
  count = 2.pow(bits)
  List.filled_by(count, at => (255.0 * F64(at) / F64(count - 1)).round().to_int_clamped(0, 255))
}

expect listed(2) == [0, 85, 170, 255]
expect listed(6)[..3] + listed(6)[10..12] + listed(6)[62..] == [0, 4, 8, 40, 45, 251, 255]

test "every amount goes to the nearest that's listed, and the larger of two" {
  bits = each(1..=8)
  amounts = listed(bits)
  for amount in 0..256 {
    best = amounts.min_by(other => ((other - amount).abs(), -other)) else panic("there are some")
    expect stored([u8(amount); 4], 1020, bits) == [u8(best); 4]
    expect can_store([[0; 4], [0, 0, 0, u8(amount)]], bits) == amounts.has(amount)
  }
}

test "rounding up can meet the limit exactly, but not pass it" {
  expect stored([150, 160, 0, 0], 340, bits: 2) == [170, 170, 0, 0]
  expect stored([150, 160, 0, 0], 339, bits: 2) == [85, 170, 0, 0]
  expect stored([0, 0, 0, 250], 254, bits: 1) == [0, 0, 0, 0]
}

test "of inks with as far to fall, black goes up first, and then the others in order" {
  expect stored([128; 4], 512, bits: 2) == [170, 85, 85, 170]
}

test "an ink with a smaller step can use room that the one before it couldn't" {
  // With 6 bits, 40 is followed by 45, and 0 by 4.
  expect stored([3, 43, 2, 0], 49, bits: 6) == [4, 45, 0, 0]
  expect stored([3, 43, 2, 0], 48, bits: 6) == [4, 40, 4, 0]
}

type Slack = Int where 0 <= it <= 40

test "no way to round within the limit has a smaller shift" (inks: Inks, bits: Bits, slack: Slack) {
  limit = min(total(inks) + slack, 1020)
  chosen = stored(inks, limit, bits)
  expect total(chosen) <= limit and chosen.all(amount => listed(bits).has(amount))
  for ways in 0..16 {
    other = per_ink(ink => {
      (below, above) = amounts_around(inks[ink], bits)
      if (ways >> ink) % 2 == 0 { below } else { above }
    })

    if total(other) <= limit { expect difference(chosen, inks) <= difference(other, inks) }
  }
}
