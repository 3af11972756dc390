// Chooses where the shared grid's lines go.
import parallel
import random
import ./fit
import ./grid { Grid }
import ./paper { Paper, Sample }

// How many lines the printer's grid has on each axis.
pub type LineCount = Int where 2 <= it <= 256

const max_restarts = 60

// The search may always do this many lookups, which take two to four seconds on four cores. Time
// itself can't be the limit, since the same input has to give the same grid.
const min_budget = 400_000_000

// Even the first start stops at this many. They take from half a minute, with the smallest tables,
// to a minute.
const max_budget = 6_000_000_000

// Thousands of grids are tried, so a large source is stood in for by a draw of `max_probes`
// entries. The default is enough for all of a source with 33 levels.
pub fn choose_grid(papers: [Paper], count: LineCount, max_probes: Size = 40_000) -> Grid {
  claim result.levels.size == count

  candidates = candidate_levels(papers, count)
  var search = GridSearch {
    papers,
    candidates,
    probes: papers.map(each => probes_of(each, max_probes)),
  }

  Grid.new(search.best_levels(count))
}

// Draws new places for a run of neighboring inner lines, which may be all of them.
fn scattered(levels: [u8], candidates: [u8], edit rng: random.Rng) -> List<u8> {
  claim result.size == levels.size

  length = rng.between(1, levels.size - 2)
  first = rng.between(1, levels.size - 1 - length)
  room = candidates.filter(level => levels[first - 1] < level < levels[first + length])
  var drawn = copy levels
  for at, level in rng.sample(room, length).sorted() { drawn[first + at] = level }
  drawn
}

type GridSearch {
  papers: [Paper],
  candidates: [u8],
  probes: List<List<Sample>>,  // For each paper, the source entries that a grid is scored by.
  work: Int = 0,               // About how many lookups it has done.
  budget: Int = max_budget,
}
  claim @budget <= max_budget

fn GridSearch.is_spent(self) -> Bool { @work >= @budget }

// Starts with evenly spaced lines, and moves them to where the errors are worst. Moving one line at
// a time often stops at a poor grid, so it then scatters some of the best grid's lines and starts
// again, for as long as the budget lasts.
fn GridSearch.best_levels(edit self, count: LineCount) -> List<u8> {
  claim result.size == count

  var best = @improved(spread(@candidates, count))
  if count == 2 or count == @candidates.size { return best }  // There's no other grid.

  // An input so large that one start uses up the usual budget may still get a few more.
  @budget = min(@budget, max(min_budget, 4 * @work))
  var rng = random.new(1)
  for _ in 0..max_restarts {
    if @is_spent() or @cost_of(best) == 0.0 { break }
    found = @improved(scattered(best, @candidates, edit rng))

    // The best grid is scored again, since there may be more probes now.
    if @cost_of(found) < @cost_of(best) { best = found }
  }

  best
}

// Moves these lines until they settle. The probes may miss the worst entries, so those join them
// each time that it does, until they have them.
fn GridSearch.improved(edit self, start: [u8]) -> List<u8> {
  claim result.size == start.size

  var levels = copy start
  loop {
    levels = @settled(levels)
    grid = Grid.new(copy levels)
    var has_grown = false
    for at, paper in @papers {
      missed = worse_than(@probes[at], paper, grid)
      if not missed.is_empty() { has_grown = true }
      @probes[at].append(missed)
      @work += paper.sample_count()
    }

    if not has_grown { return levels }
  }
}

// Takes each inner line out in turn, and puts it back wherever it removes the most error, until no
// such move helps. So lines drift from the levels that interpolate well to those that don't.
fn GridSearch.settled(edit self, start: [u8]) -> List<u8> {
  claim result.size == start.size

  var levels = copy start, cost = @cost_of(start), has_moved = true
  while has_moved {
    has_moved = false
    for line in 1..start.size - 1 {
      if @is_spent() { return levels }
      unused = @candidates.filter(level => not levels.has(level))
      trials = unused.map(level => moved(levels, line, level))
      costs = @costs_of(trials, bar: cost)
      if costs.find_min_by(each => each) is some(best) and costs[best] < cost {
        (levels, cost, has_moved) = (trials[best], costs[best], true)
      }
    }
  }

  levels
}

fn moved(levels: [u8], line: Int, level: u8) -> List<u8> {
  claim result.size == levels.size

  var others = copy levels
  others[line] = level
  others.sorted()
}

fn GridSearch.cost_of(edit self, levels: [u8]) -> F64 {
  @costs_of([copy levels], bar: F64.infinity())[0]
}

// Scores these grids side by side, and counts the work. A cost is only exact if it's below `bar`.
fn GridSearch.costs_of(edit self, trials: [List<u8>], bar: F64) -> List<F64> {
  scores = parallel.map(trials, trial => @score(trial, bar))

  // Three of the four cores may sit idle while the slowest trial ends, and that takes time too.
  slowest = scores.map(score => score.work).max() else 0
  @work += scores.sum(score => score.work) + 3 * slowest
  scores.map(score => score.cost)
}

data Score { cost: F64, work: Int }

// Scores a grid by the errors of quick tables on it. The high power lets the worst errors decide.
// A plain maximum wouldn't do: with two equally bad places, no single move would lower it.
// Most grids are far worse than the one to beat, so it stops as soon as the cost reaches `bar`.
fn GridSearch.score(self, levels: [u8], bar: F64) -> Score {
  grid = Grid.new(copy levels)
  var cost = 0.0, work = 0
  for at, paper in @papers {
    reduced = fit.sampled(grid, paper)
    work += grid.node_count() + 256  // It looks up each node, and each gray.
    for probe in @probes[at] {
      cost += (F64(probe.error_in(reduced)) / paper.allowance()).powi(6)
      work += 1
      if cost >= bar { return Score { cost, work } }
    }
  }

  Score { cost, work }
}

fn probes_of(paper: Paper, max_probes: Size) -> List<Sample> {
  count = paper.sample_count()
  if count <= max_probes { return List.filled_by(count, node => paper.sample(node)) }

  // Chance would miss most of the grays, whose errors can be the largest since they're protected.
  var rng = random.new(1)
  dense = paper.source.grid
  List.filled_by(max_probes, _ => paper.sample(rng.below(count)))
    + List.filled_by(dense.levels.size, line => paper.sample(dense.node(line, line, line)))
}

// Returns the source entries whose errors on this grid are larger than any probe's. One step more
// is only rounding, and isn't worth another search.
fn worse_than(probes: [Sample], paper: Paper, grid: Grid) -> List<Sample> {
  reduced = fit.sampled(grid, paper)
  worst = probes.map(probe => probe.error_in(reduced)).max() else panic("every source has entries")
  var found = List<Sample>()
  for node, error in paper.errors_in(reduced) {
    if error > worst + 1 { found.push(paper.sample(node)) }
  }

  found
}

// Returns the levels at which some source has entries, in order, since nothing new is known between
// them. If those are too few, it splits the widest gaps.
fn candidate_levels(papers: [Paper], count: LineCount) -> List<u8> {
  var levels: List<u8> = [0, 255]
  for paper in papers {
    for level in paper.source.grid.levels { levels.push_unique(level) }
  }

  levels.sort()
  while levels.size < count {
    var widest = 1
    for at in 2..levels.size {
      if levels[at] - levels[at - 1] > levels[widest] - levels[widest - 1] { widest = at }
    }

    levels.insert(widest, u8((Int(levels[widest - 1]) + levels[widest]) / 2))
  }

  levels
}

// Picks `count` evenly spaced candidates, including the first and the last.
fn spread(candidates: [u8], count: LineCount) -> List<u8> {
  gaps = count - 1
  List.filled_by(count, line => candidates[(line * (candidates.size - 1) + gaps / 2) / gaps])
}
