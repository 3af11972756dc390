// Grids, tables and papers that several modules' tests use.
import random
import ./color_table { ColorTable }
import ./grid { Color, Grid, gray }
import ./inks { InkLimit, Inks, per_ink }
import ./paper { Paper }
import ./shipped { ShippedTable }

// Returns a grid with lines at 0, 255 and these levels, which may be in any order.
pub fn grid_with(inner: [u8]) -> Grid {
  var levels: List<u8> = [0, 255]
  for level in inner { levels.push_unique(level) }
  Grid.new(levels.sorted())
}

// Returns a grid whose inner lines are every `step` up to `last`.
pub fn grid_by(step: Int, last: Int = 240) -> Grid {
  grid_with(List.filled_by(last / step, at => u8((at + 1) * step)))
}

pub fn random_table(grid: Grid, seed: u8) -> ColorTable {
  var rng = random.new(seed)
  ColorTable.filled_by(grid, _ => {
    [u8(rng.below(256)), u8(rng.below(256)), u8(rng.below(256)), u8(rng.below(256))]
  })
}

// Returns a random table in which about half of the gray entries use only black ink.
pub fn random_source(grid: Grid, seed: u8) -> ColorTable {
  var source = random_table(grid, seed)
  for line in 0..grid.levels.size {
    edit entry = source.entries[grid.node(line, line, line)]
    if entry[0] % 2 == 0 { entry = [0, 0, 0, entry[3]] }
  }

  source
}

// Returns a source with one drawn cyan and magenta for every color. Two of them are often near
// enough to share a table, and often not.
pub fn two_ink_source(edit rng: random.Rng) -> ColorTable {
  (cyan, magenta) = (u8(100 + rng.below(35)), u8(100 + rng.below(35)))
  ColorTable.filled_by(grid_with([]), _ => [cyan, magenta, 0, 0])
}

// Returns the smooth inks that sample/make_papers.py gives a color.
pub fn separated(color: Color, gain: F64, black_share: F64) -> Inks {
  darkness = [color.red, color.green, color.blue].map(level => 1.0 - F64(level) / 255.0)
  least = min(darkness[0], min(darkness[1], darkness[2]))
  most = max(darkness[0], max(darkness[1], darkness[2]))
  neutrality = (1.0 - (most - least)).powi(2)
  amounts = darkness.map(each => each - least * neutrality)
    + [least * (black_share + (1.0 - black_share) * neutrality)]
  per_ink(ink => u8((255.0 * amounts[ink].pow(gain)).round().to_int_clamped(0, 255)))
}

// Returns a dense table that the coarse one holds exactly.
pub fn blown_up(coarse: ColorTable, dense: Grid) -> ColorTable {
  ColorTable.filled_by(dense, at => coarse.lookup(at))
}

pub fn paper_of(
  source: ColorTable,
  ink_limit: InkLimit = 1020,
  tolerance: u8 = 0,
  name: Str = "plain",
) -> Paper {
  Paper { name, ink_limit, tolerance, source: Frozen.of(source) }
}

// Returns a paper that wants this much cyan for every color but white.
pub fn cyan_paper(
  cyan: u8,
  tolerance: u8 = 5,
  ink_limit: InkLimit = 1020,
  inner: [u8] = [],
  name: Str = "plain",
) -> Paper {
  paper_of(ColorTable.filled_by(grid_with(inner), _ => [cyan, 0, 0, 0]), ink_limit, tolerance, name)
}

// Returns a shipped table for these papers, whose names have spaces between them.
pub fn shipping(names: Str, reduced: ColorTable) -> ShippedTable {
  ShippedTable { papers: names.words().map(name => "{name}"), reduced }
}

// Checks the rules for white, grays and the ink limit, by what the printer would do.
pub fn expect_protected(paper: Paper, reduced: ColorTable) {
  expect reduced.lookup(gray(255)) == [0, 0, 0, 0]
  levels = paper.source.grid.levels
  for line, level in levels {
    if not has_black_only_entry(paper.source, line) { continue }
    is_next_too = level < 255 and has_black_only_entry(paper.source, line + 1)
    last = if is_next_too { levels[line + 1] } else { level }
    for between in Int(level)..=Int(last) {
      expect reduced.lookup(gray(u8(between)))[..3] == [0, 0, 0]
    }
  }

  for entry in reduced.entries { expect entry.sum(ink => Int(ink)) <= paper.ink_limit }
}

pub fn csv_of(source: ColorTable) -> Text {
  var text = "r,g,b,c,m,y,k\n"
  for node, inks in source.entries {
    at = source.grid.color(node)
    text.add("{at.red},{at.green},{at.blue},{inks[0]},{inks[1]},{inks[2]},{inks[3]}\n")
  }

  text
}

fn has_black_only_entry(source: ColorTable, line: Int) -> Bool {
  inks = source.entries[source.grid.node(line, line, line)]
  if inks == [0, 0, 0, 0] and line > 0 { return has_black_only_entry(source, line - 1) }
  inks[..3] == [0, 0, 0]
}
