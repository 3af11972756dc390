// Chooses where the shared grid's lines go.
import ./grid { Grid }
import ./paper { Paper }

// How many lines the printer's grid has on each axis.
pub type LineCount = Int where 2 <= it <= 256

pub fn choose_grid(papers: [Paper], count: LineCount) -> Grid {
  Grid.new(spread(candidate_levels(papers, count), count))
}

// Returns the levels at which some source has entries, in order, since nothing new is known between
// them. If those are too few, it splits the widest gaps.
fn candidate_levels(papers: [Paper], count: LineCount) -> List<u8> {
  var levels: List<u8> = [0, 255]
  for paper in papers {
    for level in paper.source.grid.levels { levels.push_unique(level) }
  }

  levels.sort()
  while levels.size < count {
    var widest = 1
    for at in 2..levels.size {
      if levels[at] - levels[at - 1] > levels[widest] - levels[widest - 1] { widest = at }
    }

    levels.insert(widest, u8((Int(levels[widest - 1]) + levels[widest]) / 2))
  }

  levels
}

// Picks `count` evenly spaced candidates, including the first and the last.
fn spread(candidates: [u8], count: LineCount) -> List<u8> {
  gaps = count - 1
  List.filled_by(count, line => candidates[(line * (candidates.size - 1) + gaps / 2) / gaps])
}
