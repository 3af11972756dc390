import ./color_table { ColorTable }
import ./grid { Color, gray }
import ./helpers { blown_up, grid_by, grid_with, paper_of, random_table, separated }

type FewLines = Int where 2 <= it <= 9

test "the grid has as many lines as the printer takes" (
  first: [u8; 3],
  second: [u8; 1],
  count: FewLines,
) {
  papers = [
    paper_of(random_table(grid_with(first), 1)),
    paper_of(random_table(grid_with(second), 2)),
  ]
  expect choose_grid(papers, count).levels.size == count
}

test "spare lines split the widest gaps" {
  papers = [paper_of(random_table(grid_with([15]), 1))]
  expect choose_grid(papers, 5).levels == [0, 15, 75, 135, 255]
  expect choose_grid(papers, 256).levels.size == 256
}

// Returns an amount that's straight on either side of a bend at this level.
fn bent(level: u8, bend: u8) -> u8 { bend - min(level, bend) }

test "lines go to the bends, whichever paper and axis they're in" {
  dense = grid_by(15)
  papers = [
    paper_of(ColorTable.filled_by(dense, at => [bent(at.red, 30), 0, 0, 0])),
    paper_of(ColorTable.filled_by(dense, at => [0, bent(at.green, 45), bent(at.blue, 225), 0])),
  ]

  expect choose_grid(papers, 5).levels == [0, 30, 45, 225, 255]
}

test "a scarce line goes to the stricter paper" {
  dense = grid_by(15)
  dark = ColorTable.filled_by(dense, at => [0, 0, 0, bent(at.red, 60)])
  light = ColorTable.filled_by(dense, at => [0, 0, 0, bent(at.red, 195)])
  expect choose_grid([paper_of(dark), paper_of(light, tolerance: 50)], 3).levels == [0, 60, 255]
  expect choose_grid([paper_of(dark, tolerance: 50), paper_of(light)], 3).levels == [0, 195, 255]
}

test "a line separates a rich black from the black-only grays" {
  rich = ColorTable.filled_by(grid_by(15), at => {
    amount = bent(max(at.red, max(at.green, at.blue)), 30) * 4
    [amount, amount, amount, 255 - at.red]
  })

  expect choose_grid([paper_of(rich)], 3).levels == [0, 30, 255]
}

test "a bend is found in a source that's too large to try whole" {
  large = paper_of(ColorTable.filled_by(grid_by(7, last: 245), at => [0, 0, 0, bent(at.blue, 49)]))
  expect large.sample_count() > 40_000
  expect choose_grid([large], 3, max_probes: 40_000).levels == [0, 49, 255]
}

// Returns a paper that uses ink for just this color.
fn spot_paper(dense: Grid, spot: Color) -> Paper {
  paper_of(ColorTable.filled_by(dense, at => [0, 0, if at == spot { 40 } else { 0 }, 0]))
}

test "lines go to one odd entry in a source that's too large to try whole" {
  large = spot_paper(grid_by(7, last: 245), Color { red: 255, green: 255, blue: 70 })
  expect large.tolerates(fit.sampled(choose_grid([large], 9), large))
}

test "an odd entry gets its lines, wherever it is and however few entries are drawn" {
  dense = grid_by(15)
  level = dense.levels[each(1..17)]
  spot = each(
    Color { red: 255, green: 255, blue: level },
    Color { red: level, green: 0, blue: level },
    Color { red: 0, green: level, blue: 255 },
  )

  papers = [paper_of(ColorTable.filled_by(dense, _ => [0, 0, 0, 0])), spot_paper(dense, spot)]
  chosen = choose_grid(papers, 9, max_probes: each(1, 300))
  expect papers[1].tolerates(fit.sampled(chosen, papers[1]))
}

fn evenly_spaced(count: Int) -> Grid {
  grid_with(List.filled_by(count, line => u8((255 * line + (count - 1) / 2) / (count - 1))))
}

fn smooth_table(grid: Grid, edit rng: random.Rng) -> ColorTable {
  (gain, black_share) = (1.0 + 1.4 * rng.float(), 0.6 + 0.4 * rng.float())
  ColorTable.filled_by(grid, at => separated(at, gain, black_share))
}

// The seeds are fixed here and below, since a search may miss.
test "nine in ten smooth sources that some grid holds exactly come out within one step" {
  set_time_limit(120s)
  count = each(4..=9)
  var rng = random.new(count), misses = 0
  dense = evenly_spaced(33)
  for _ in 0..10 {
    hidden = grid_with(rng.sample(dense.levels[1..32], count - 2))
    paper = paper_of(blown_up(smooth_table(hidden, edit rng), dense), tolerance: 1)
    if not paper.tolerates(fit.fitted(choose_grid([paper], count), [paper], bits: 8)) {
      misses += 1
    }
  }

  expect misses <= 1
}

// Says how bad a grid is, from every entry of every source.
fn badness(grid: Grid, papers: [Paper]) -> Int {
  papers.sum(paper => paper.errors_in(fit.sampled(grid, paper)).sum(error => Int(error).pow(6)))
}

test "where no grid is exact, small sources get the best of all the grids" {
  var rng = random.new(each(0..20))
  dense = evenly_spaced(10)
  papers = List.filled_by(rng.between(1, 3), _ => {
    paper_of(smooth_table(dense, edit rng), ink_limit: rng.between(400, 760))
  })

  count = rng.between(4, 7)
  chosen = badness(choose_grid(papers, count), papers)
  var subsets: List<List<u8>> = [[]]
  for level in dense.levels[1..9] { subsets.append(subsets.map(subset => subset + [level])) }
  for inner in subsets {
    if inner.size == count - 2 { expect chosen <= badness(grid_with(inner), papers) }
  }
}

test "a search ends within one move of its budget, wherever that runs out" (
  seed: u8,
  count: FewLines,
  thousands: u8,
) {
  var rng = random.new(seed)
  dense = evenly_spaced(11)
  papers = List.filled_by(rng.between(1, 2), _ => paper_of(smooth_table(dense, edit rng)))
  budget = 1000 * Int(thousands)
  probes = papers.map(paper => probes_of(paper, 200))
  var search = GridSearch { papers, candidates: dense.levels, probes, budget }
  expect search.best_levels(count).size == count

  // A move scores a grid for each level. A few more are scored to finish, each with three cores
  // idle.
  one_grid = search.probes.sum(drawn => drawn.size + count.pow(3) + 256)
  expect search.work
    <= budget + (dense.levels.size + 20) * one_grid + 3 * papers.size * dense.node_count()
}
