// A paper type, and how far a table strays from what that paper wants.
import parallel
import ./color_table { ColorTable }
import ./grid { Color, gray, white }
import ./inks { InkLimit, Inks, difference, is_black_only, limited, no_ink, total }

pub data Paper {
  name: Text,
  ink_limit: InkLimit,
  tolerance: u8,
  source: Frozen<ColorTable>,  // Groups of papers are copied often, and this is large.
}

// Returns what the paper should ideally get for any color: its source within its ink limit, and
// nothing for white.
pub fn Paper.wanted(self, color: Color) -> Inks {
  if color == white { no_ink } else { limited(@source.lookup(color), @ink_limit) }
}

// Errors are divided by this to compare them across papers. The result is above 1 just when the
// error is over the tolerance, and the half keeps that true for a tolerance of 0.
pub fn Paper.allowance(self) -> F64 { F64(@tolerance) + 0.5 }

// One source entry's color, and the inks that are wanted there.
pub data Sample { color: Color, wanted: Inks }

pub fn Paper.sample_count(self) -> Int { @source.entries.size }

pub fn Paper.sample(self, node: Int) -> Sample {
  color = @source.grid.color(node)
  wanted = if color == white { no_ink } else { limited(@source.entries[node], @ink_limit) }
  Sample { color, wanted }
}

pub fn Sample.error_in(self, reduced: ColorTable) -> Int {
  difference(reduced.lookup(@color), @wanted)
}

// Returns the error at each source entry.
pub fn Paper.errors_in(self, reduced: ColorTable) -> List<u8> {
  parallel.filled_by(@sample_count(), node => u8(@sample(node).error_in(reduced)))
}

// The rules for white, grays and the ink limit, as they apply to a table's entries.
pub spec fn Paper.is_protected_by(self, reduced: ColorTable) -> Bool {
  reduced.grays_around(255) == (no_ink, no_ink)
    and every level: u8 {
      if @source.has_black_only_gray(level) { reduced.has_black_only_gray(level) }
    }
    and every entry in reduced.entries { total(entry) <= @ink_limit }
}

pub fn Paper.tolerates(self, reduced: ColorTable) -> Bool {
  claim result
    == every node in 0..@source.entries.size { @sample(node).error_in(reduced) <= @tolerance }

  for node in 0..@sample_count() {
    if @sample(node).error_in(reduced) > @tolerance { return false }
  }

  true
}

// Returns true if the two want inks so far apart, at an entry that both have, that no table could
// suit them both.
pub fn Paper.clashes_with(self, other: Paper) -> Bool {
  if @source.grid.levels != other.source.grid.levels { return false }
  reach = Int(@tolerance) + other.tolerance
  for node in 0..@sample_count() {
    if difference(@sample(node).wanted, other.sample(node).wanted) > reach { return true }
  }

  false
}
