// Chooses where the shared grid's lines go.
import parallel
import random
import ./fit
import ./grid { Grid }
import ./paper { Paper, Sample }

// How many lines the printer's grid has on each axis.
pub type LineCount = Int where 2 <= it <= 256

// Starts with evenly spaced lines, and moves them to where the errors are worst.
//
// Hundreds of grids are tried, so a large source is stood in for by a draw of `max_probes` entries.
// The default is enough for all of a source with 33 levels. The draw may miss the worst entries, so
// those join it each time the lines settle, until it has them.
pub fn choose_grid(papers: [Paper], count: LineCount, max_probes: Size = 40_000) -> Grid {
  claim result.levels.size == count

  candidates = candidate_levels(papers, count)
  var probes = papers.map(paper => probes_of(paper, max_probes)), levels = spread(candidates, count)
  loop {
    levels = settled(levels, candidates, papers, probes)
    grid = Grid.new(copy levels)
    var has_grown = false
    for at, paper in papers {
      missed = worse_than(probes[at], paper, grid)
      if not missed.is_empty() { has_grown = true }
      probes[at].append(missed)
    }

    if not has_grown { return grid }
  }
}

// Takes each inner line out in turn, and puts it back wherever it removes the most error, until no
// such move helps. So lines drift from the levels that interpolate well to those that don't.
fn settled(start: [u8], candidates: [u8], papers: [Paper], probes: [List<Sample>]) -> List<u8> {
  claim result.size == start.size

  var levels = copy start, cost = cost_of(start, papers, probes), has_moved = true
  while has_moved {
    has_moved = false
    for line in 1..start.size - 1 {
      unused = candidates.filter(level => not levels.has(level))
      trials = unused.map(level => moved(levels, line, level))
      costs = parallel.map(trials, trial => cost_of(trial, papers, probes))
      if costs.find_min_by(each => each) is some(best) and costs[best] < cost {
        (levels, cost, has_moved) = (trials[best], costs[best], true)
      }
    }
  }

  levels
}

fn moved(levels: [u8], line: Int, level: u8) -> List<u8> {
  claim result.size == levels.size

  var others = copy levels
  others[line] = level
  others.sorted()
}

// Scores a grid by the errors of quick tables on it. The high power lets the worst errors decide.
// A plain maximum wouldn't do: with two equally bad places, no single move would lower it.
fn cost_of(levels: [u8], papers: [Paper], probes: [List<Sample>]) -> F64 {
  grid = Grid.new(copy levels)
  var cost = 0.0
  for at, paper in papers {
    reduced = fit.sampled(grid, paper)
    for probe in probes[at] {
      cost += (F64(probe.error_in(reduced)) / paper.allowance()).powi(6)
    }
  }

  cost
}

fn probes_of(paper: Paper, max_probes: Size) -> List<Sample> {
  count = paper.sample_count()
  if count <= max_probes { return List.filled_by(count, node => paper.sample(node)) }

  // Chance would miss most of the grays, whose errors can be the largest since they're protected.
  var rng = random.new(1)
  dense = paper.source.grid
  List.filled_by(max_probes, _ => paper.sample(rng.below(count)))
    + List.filled_by(dense.levels.size, line => paper.sample(dense.node(line, line, line)))
}

// Returns the source entries whose errors on this grid are larger than any probe's. One step more
// is only rounding, and isn't worth another search.
fn worse_than(probes: [Sample], paper: Paper, grid: Grid) -> List<Sample> {
  reduced = fit.sampled(grid, paper)
  worst = probes.map(probe => probe.error_in(reduced)).max() else panic("every source has entries")
  var found = List<Sample>()
  for node, error in paper.errors_in(reduced) {
    if error > worst + 1 { found.push(paper.sample(node)) }
  }

  found
}

// Returns the levels at which some source has entries, in order, since nothing new is known between
// them. If those are too few, it splits the widest gaps.
fn candidate_levels(papers: [Paper], count: LineCount) -> List<u8> {
  var levels: List<u8> = [0, 255]
  for paper in papers {
    for level in paper.source.grid.levels { levels.push_unique(level) }
  }

  levels.sort()
  while levels.size < count {
    var widest = 1
    for at in 2..levels.size {
      if levels[at] - levels[at - 1] > levels[widest] - levels[widest - 1] { widest = at }
    }

    levels.insert(widest, u8((Int(levels[widest - 1]) + levels[widest]) / 2))
  }

  levels
}

// Picks `count` evenly spaced candidates, including the first and the last.
fn spread(candidates: [u8], count: LineCount) -> List<u8> {
  gaps = count - 1
  List.filled_by(count, line => candidates[(line * (candidates.size - 1) + gaps / 2) / gaps])
}
