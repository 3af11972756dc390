import random
import ./checks
import ./grid { Color, gray }
import ./helpers { blown_up, expect_protected, grid_by, grid_with, paper_of, random_source }
import ./inks { InkLimit, no_ink }

test "a sampled table protects white, grays and the limit" (
  dense: [u8; 4],
  coarse: [u8; 2],
  seed: u8,
  ink_limit: InkLimit,
) {
  paper = paper_of(random_source(grid_with(dense), seed), ink_limit)
  expect_protected(paper, sampled(grid_with(coarse), paper))
}

// Its grays use only black ink from 128 up, and darker ones add the other three.
fn rich_black_paper() -> Paper {
  paper_of(ColorTable.filled_by(grid_with([64, 128, 192]), at => {
    if at.red < 128 { [90, 80, 70, 255 - at.red] } else { [0, 0, 0, 255 - at.red] }
  }))
}

test "a rich black stays rich if a line separates it from the black-only grays" {
  expect sampled(grid_with([128]), rich_black_paper()).lookup(gray(0)) == [90, 80, 70, 255]
}

test "a rich black gives way if a black-only gray is in its cell" {
  expect sampled(grid_with([192]), rich_black_paper()).lookup(gray(0)) == [0, 0, 0, 255]
}

test "a fitted table protects white, grays and the limit for every paper in it" (
  dense: [[u8; 2]; 2],
  coarse: [u8; 2],
  seeds: [u8; 2],
  ink_limits: [InkLimit; 2],
) {
  group = [0, 1].map(at => paper_of(random_source(grid_with(dense[at]), seeds[at]), ink_limits[at]))
  reduced = fitted(grid_with(coarse), group, bits: 8)
  for paper in group { expect_protected(paper, reduced) }
}

test "a source that fits on the grid is kept exactly" (inner: [u8; 3], seed: u8, limit: InkLimit) {
  paper = paper_of(random_source(grid_with(inner), seed), limit)
  expect paper.tolerates(fitted(grid_with(inner), [paper], bits: 8))
}

test "a gray made of colored inks keeps them, though they round to nothing near white" {
  composite = paper_of(ColorTable.filled_by(grid_with([128]), at => [(255 - at.red) / 4; 4]))
  expect composite.source.lookup(gray(254)) == [0, 0, 0, 0]
  expect fitted(grid_with([128]), [composite], bits: 8).lookup(gray(128)) == [31, 31, 31, 31]
}

type GrayKind = blank | black_ink | colored

// Its gray entries are of these kinds, from the color black up to white.
fn paper_with_grays(kinds: [GrayKind]) -> Paper {
  var source = ColorTable.filled_by(grid_with([50, 100, 150, 200]), _ => [30, 30, 30, 30])
  for line, kind in kinds {
    source.entries[source.grid.gray_node(line)] = match kind {
      :blank => no_ink
      :black_ink => [0, 0, 0, 60]
      :colored => [60, 60, 60, 0]
    }
  }

  paper_of(source, tolerance: 255)
}

test "a source with no gray of black ink loses no color, wherever its grays are blank" (
  are_blank: [Bool; 4],
  white: GrayKind,
  coarse: [u8; 2],
) {
  between = are_blank.map(is_blank => if is_blank { GrayKind.blank } else { :colored })
  paper = paper_with_grays([GrayKind.colored] + between + [white])
  plain_copy = ColorTable.filled_by(grid_with(coarse), at => paper.wanted(at))
  expect sampled(plain_copy.grid, paper) == plain_copy
  expect checks.first_failed(paper, plain_copy) is none
}

test "a gray that the source prints with black ink alone gets no color, whatever is around it" (
  kinds: [GrayKind; 5],
  coarse: [u8; 2],
) {
  paper = paper_with_grays(kinds + [GrayKind.blank])
  reduced = fitted(grid_with(coarse), [paper], bits: 8)
  for level in 0..256 {
    inks = paper.source.lookup(gray(u8(level)))
    if inks[..3] == [0, 0, 0] and inks[3] > 0 {
      expect reduced.lookup(gray(u8(level)))[..3] == [0, 0, 0]
    }
  }
}

// Its black ink falls away fast, so a straight line through it would start well below `solid`.
fn steep_paper(solid: u8, ink_limit: InkLimit = 1020, cyan: u8 = 0) -> Paper {
  source = ColorTable.filled_by(grid_with([64, 128, 192]), at => {
    if at == gray(0) { [cyan, 0, 0, solid] } else { [0, 0, 0, 0] }
  })

  paper_of(source, ink_limit)
}

test "pure black isn't lightened, alone or in a shared table" {
  coarse = grid_with([])
  expect fitted(coarse, [steep_paper(240)], bits: 8).lookup(gray(0)) == [0, 0, 0, 240]
  expect fitted(coarse, [steep_paper(240), steep_paper(250)], bits: 8).lookup(gray(0))
    == [0, 0, 0, 250]
}

test "pure black is cut to the table's limit, whichever paper that comes from" {
  coarse = grid_with([])
  (solid, thin) = (steep_paper(240), steep_paper(100, ink_limit: 200))
  expect fitted(coarse, [steep_paper(240, ink_limit: 239)], bits: 8).lookup(gray(0))
    == [0, 0, 0, 239]
  expect fitted(coarse, [steep_paper(240, ink_limit: 240)], bits: 8).lookup(gray(0))
    == [0, 0, 0, 240]
  expect fitted(coarse, [solid, thin], bits: 8).lookup(gray(0)) == [0, 0, 0, 200]
  expect fitted(coarse, [thin, solid], bits: 8).lookup(gray(0)) == [0, 0, 0, 200]
}

test "a rich black in a shared table doesn't change the pure one" {
  coarse = grid_with(each([], [64]))
  (pure, rich) = (steep_paper(200), steep_paper(each(100, 255), cyan: 60))
  expect fitted(coarse, [pure, rich], bits: 8).lookup(gray(0)) == [0, 0, 0, 200]
  expect fitted(coarse, [rich, pure], bits: 8).lookup(gray(0)) == [0, 0, 0, 200]
}

test "the average gives way to bring one entry within the tolerance" {
  // The closest table on average is almost blank, and misses this entry by about 20.
  spike = Color { red: 96, green: 160, blue: 32 }
  source = ColorTable.filled_by(grid_by(32), at => {
    [0, 0, 0, if at == spike { 20 } else { 0 }]
  })

  paper = paper_of(source, tolerance: 12)
  expect paper.tolerates(fitted(grid_with([128]), [paper], bits: 8))
}

// Returns a paper that's within `noise` of the hidden table. It's nearly always on the high side,
// so a fit that follows the average misses the rest.
fn noisy_paper(hidden: ColorTable, noise: u8, edit rng: random.Rng) -> Paper {
  source = ColorTable.filled_by(grid_by(32), at => {
    exact = hidden.lookup(at)
    per_ink(ink => {
      amount = exact[ink]
      if rng.below(30) == 0 { amount - min(amount, noise) } else { amount + noise }
    })
  })

  paper_of(source, tolerance: noise + 1)
}

test "two papers share when a table exists that has one step to spare" {
  var rng = random.new(each(0..10))
  var hidden =
    ColorTable.filled_by(grid_with([128]), _ => { per_ink(_ => u8(30 + rng.below(190))) })

  hidden.entries[26] = [0, 0, 0, 0]
  group = [noisy_paper(hidden, 3, edit rng), noisy_paper(hidden, 8, edit rng)]
  reduced = fitted(hidden.grid, group, bits: 8)
  for paper in group { expect paper.tolerates(reduced) }
}

// Returns a paper that's up to `gap` from the hidden table, with `slack` to spare in its tolerance.
fn paper_beside(hidden: ColorTable, dense: Grid, gap: Int, slack: Int) -> Paper {
  var moved = copy hidden
  for edit inks in moved.entries[..hidden.entries.size - 1] {
    inks = per_ink(ink => u8(Int(inks[ink]) + if ink % 2 == 0 { gap } else { -gap }))
  }

  paper_of(ColorTable.filled_by(dense, at => moved.lookup(at)), tolerance: u8(gap.abs() + slack))
}

// The seeds are fixed, since the fit is a search and doesn't find every table that exists.
test "a paper shares a table that has two steps to spare, however the others outweigh it" {
  (dense, copies) = each((grid_by(8), 1), (grid_by(2, last: 60), 1), (grid_by(16), 6))
  sparse = each(grid_with([]), grid_by(64), grid_by(30))
  var rng = random.new(each(0..4))
  coarse = grid_with([u8(16 + rng.below(200))])
  var hidden = ColorTable.filled_by(coarse, _ => { per_ink(_ => u8(80 + rng.below(120))) })
  hidden.entries[26] = [0, 0, 0, 0]

  group = List.filled(copies, paper_beside(hidden, dense, 2 + rng.below(10), slack: 2))
    + [paper_beside(hidden, sparse, -2 - rng.below(10), slack: 2)]
  for paper in group { expect paper.tolerates(hidden) }
  reduced = fitted(coarse, group, bits: 8)
  for paper in group { expect paper.tolerates(reduced) }
}

// Returns a paper that's off the hidden table by another amount at each node, and has two steps
// to spare in its tolerance.
fn paper_around(hidden: ColorTable, edit rng: random.Rng) -> Paper {
  gap = rng.between(2, 14)
  var moved = copy hidden
  for edit inks in moved.entries[..hidden.entries.size - 1] {
    inks = per_ink(ink => u8(Int(inks[ink]) + rng.between(-gap, gap)))
  }

  paper = paper_of(blown_up(moved, grid_by(rng.between(30, 200))))
  Paper { ..paper, tolerance: paper.worst_error_in(hidden) + 2 }
}

test "a table that has two steps to spare is found, however few bits it's stored in" {
  bits = each(2..=8)
  var rng = random.new(each(0..20))
  hidden = ColorTable.filled_by(grid_with([u8(rng.between(60, 200))]), at => {
    inks = per_ink(_ => u8(rng.between(60, 200)))
    if at == gray(255) { no_ink } else { storage.stored(inks, 1020, bits) }
  })

  group = List.filled_by(rng.between(1, 3), _ => paper_around(hidden, edit rng))
  reduced = fitted(hidden.grid, group, bits)
  for paper in group { expect paper.tolerates(reduced) }
}

test "with fewer bits, a table is the usual one rounded, unless that misses and it's closer" (
  dense: [[u8; 2]; 2],
  coarse: u8,
  seeds: [u8; 2],
  ink_limits: [InkLimit; 2],
  tolerance: u8,
  bits: Bits,
) {
  group = [0, 1][..each(1, 2)].map(at => {
    paper_of(random_source(grid_with(dense[at]), seeds[at]), ink_limits[at], tolerance)
  })

  (usual, reduced) =
    (fitted(grid_with([coarse]), group, bits: 8), fitted(grid_with([coarse]), group, bits))
  limit = ink_limits[..group.size].min() else panic("there's a paper")
  rounded = ColorTable {
    ..usual,
    entries: usual.entries.map(inks => storage.stored(inks, limit, bits)),
  }

  if reduced != rounded {
    expect not group.all(paper => paper.tolerates(rounded))
    expect worst_error(group, reduced) < worst_error(group, rounded)
  }

  expect storage.can_store(reduced.entries, bits)
  for paper in group { expect_protected(paper, reduced) }
}

fn worst_error(group: [Paper], reduced: ColorTable) -> u8 {
  group.map(paper => paper.worst_error_in(reduced)).max() else panic("there's a paper")
}

test "pure black goes to the nearest amount that's within the table's limit" {
  (solid, ink_limit, printed): (u8, InkLimit, u8) =
    each((212, 1020, 170), (213, 1020, 255), (213, 255, 255), (213, 254, 170), (255, 169, 85))

  group = [steep_paper(solid), steep_paper(10, ink_limit)]
  expect fitted(grid_with([]), group, bits: 2).lookup(gray(0)) == [0, 0, 0, printed]
}
