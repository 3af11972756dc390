expect difference([10, 20, 30, 40], [12, 13, 30, 45]) == 7
expect difference([0, 0, 0, 255], no_ink) == 255

test "inks within the limit are left alone" {
  expect limited([10, 20, 30, 40], 100) == [10, 20, 30, 40]
}

test "the colored inks give way before black does" {
  expect limited([200, 100, 100, 200], 400) == [100, 50, 50, 200]
  expect limited([200, 100, 100, 200], 150) == [0, 0, 0, 150]
  expect limited([255, 255, 255, 255], 0) == no_ink
}

test "each colored ink keeps its share, to within one step" (inks: Inks, limit: InkLimit) {
  cut = limited(inks, limit)
  before = total(inks) - inks[black]
  after = total(cut) - cut[black]
  for ink in 0..3 {
    expect (Int(cut[ink]) * before - Int(inks[ink]) * after).abs() <= before
  }
}

test "a share that isn't whole goes to the nearest step" {
  expect limited([100, 100, 100, 0], 200) == [67, 66, 67, 0]
  expect limited([10, 0, 90, 5], 22) == [2, 0, 15, 5]
}
