// A paper type, and how far a table strays from what that paper wants.
import parallel
import ./color_table { ColorTable }
import ./grid { Color, node_has_lines, white }
import ./inks { InkLimit, Inks, difference, limited, no_ink }
import ./rules

pub data Paper {
  name: Text,
  ink_limit: InkLimit,
  tolerance: u8,
  source: Frozen<ColorTable>,  // Groups of papers are copied often, and this is large.
}

// Returns what the paper should ideally get for any color: its source within its ink limit, and
// nothing for white.
pub fn Paper.wanted(self, color: Color) -> Inks {
  if color == white { no_ink } else { limited(@source.lookup(color), @ink_limit) }
}

// Errors are divided by this to compare them across papers. The result is above 1 just when the
// error is over the tolerance, and the half keeps that true for a tolerance of 0.
pub fn Paper.allowance(self) -> F64 { F64(@tolerance) + 0.5 }

// One source entry's color, and the inks that are wanted there.
pub data Sample { color: Color, wanted: Inks }

pub fn Paper.sample_count(self) -> Int { @source.entries.size }

pub fn Paper.sample(self, node: Int) -> Sample {
  require 0 <= node < @sample_count()
  claim never panics
  claim {
    (red, green, blue) = @source.grid.lines_of(node)
    result.color == @source.grid.crossing(red, green, blue)
      and result.wanted == rules.wanted_at(self, red, green, blue)
  }

  color = @source.grid.color(node)
  wanted = if color == white { no_ink } else { limited(@source.entries[node], @ink_limit) }
  Sample { color, wanted }
}

pub fn Sample.error_in(self, reduced: ColorTable) -> Int {
  claim never panics
  claim terminates
  claim result == rules.shift(reduced, @color, @wanted)

  difference(reduced.lookup(@color), @wanted)
}

// Returns the error at each source entry.
pub fn Paper.errors_in(self, reduced: ColorTable) -> List<u8> {
  claim result.size == @sample_count()
  claim every node, error in result { error == @sample(node).error_in(reduced) }

  parallel.filled_by(@sample_count(), node => u8(@sample(node).error_in(reduced)))
}

pub fn Paper.worst_error_in(self, reduced: ColorTable) -> u8 {
  @errors_in(reduced).max() else panic("every source has entries")
}

pub fn Paper.tolerates(self, reduced: ColorTable) -> Bool {
  claim never panics
  claim result == rules.is_within_tolerance(self, reduced)
  claim result
    == every node in 0..@source.entries.size { @sample(node).error_in(reduced) <= @tolerance }

  for node in 0..@sample_count() {
    if @sample(node).error_in(reduced) > @tolerance { return false }
  }

  // The loop has been to every crossing of the source's lines.
  spec size = @source.grid.levels.size
  prove every red in 0..size, green in 0..size, blue in 0..size {
    rules.shift(
      reduced,
      @source.grid.crossing(red, green, blue),
      rules.wanted_at(self, red, green, blue),
    ) <= @tolerance
  } by {
    node_has_lines(@source.grid, red, green, blue)
  }

  true
}
