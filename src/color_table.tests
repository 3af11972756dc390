import ./grid { gray }
import ./helpers { grid_with, random_table }

test "a node's color gives its entry" (inner: [u8; 3], seed: u8) {
  random = random_table(grid_with(inner), seed)
  for node, entry in random.entries { expect random.lookup(random.grid.color(node)) == entry }
}

test "inks that are linear in the color come out exactly" (inner: [u8; 4], color: Color) {
  linear = ColorTable.filled_by(grid_with(inner), at => [255 - at.red, at.green, at.blue, 7])
  expect linear.lookup(color) == [255 - color.red, color.green, color.blue, 7]
}

test "a gray uses only gray nodes" (inner: [u8; 4], level: u8) {
  loud = ColorTable.filled_by(grid_with(inner), at => {
    if at == gray(at.red) { [0, 0, 0, at.red] } else { [255, 255, 255, 255] }
  })

  expect loud.lookup(gray(level)) == [0, 0, 0, level]
}

test "a color mixes the four corners of its tetrahedron" {
  // The color is 0.8, 0.2 and 0.6 of the way along, so the walk crosses red, blue and then green.
  var cube = ColorTable.filled_by(grid_with([]), _ => [255, 255, 255, 255])
  cube.entries[0b000] = [100, 0, 0, 0]
  cube.entries[0b100] = [0, 100, 0, 0]
  cube.entries[0b101] = [0, 0, 100, 0]
  cube.entries[0b111] = [0, 0, 0, 100]
  expect cube.lookup(Color { red: 204, green: 51, blue: 153 }) == [20, 20, 40, 20]
}

test "halves round up" {
  steps = ColorTable.filled_by(grid_with([2]), at => [0, 0, 0, u8(Int(at.red > 0))])
  expect steps.lookup(gray(1)) == [0, 0, 0, 1]
}

test "a gray is black-only at such an entry, or between two of them" {
  var source = ColorTable.filled_by(grid_with([50, 100, 150, 200]), _ => [0, 0, 0, 9])
  tint = each(0..3)
  for line in [0, 3, 5] { source.entries[source.grid.node(line, line, line)][tint] = 1 }
  for level in 0..256 {
    expect source.has_black_only_gray(u8(level)) == (50 <= level <= 100 or level == 200)
  }
}

test "a gray with no ink is black-only if the nearest darker one with ink is, or there's none" {
  var source = ColorTable.filled_by(grid_with([50, 100, 150, 200]), _ => no_ink)
  (at_50, at_100, is_pure): (Inks, Inks, Bool) = each(
    (no_ink, no_ink, true),
    ([0, 0, 0, 9], no_ink, true),
    ([0, 1, 0, 9], no_ink, false),
    ([0, 1, 0, 9], [0, 0, 0, 1], true),
    ([0, 0, 0, 9], [1, 0, 0, 0], false),
  )

  source.entries[source.grid.gray_node(1)] = at_50
  source.entries[source.grid.gray_node(2)] = at_100
  for level in 100..256 { expect source.has_black_only_gray(u8(level)) == is_pure }
}

test "rounding can add 2 to the entries' total" {
  ends = ColorTable.filled_by(grid_with([2]), at => if at.red == 0 {
    [9, 9, 0, 0]
  } else {
    [0, 0, 9, 9]
  })

  expect ends.entries.all(entry => total(entry) == 18)
  expect ends.lookup(gray(1)) == [5, 5, 5, 5]
}
