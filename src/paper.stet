// A paper type, and how far a table strays from what that paper wants.
import parallel
import ./color_table { ColorTable, gray_prints_as_stored }
import ./grid { Color, gray, node_has_lines, white }
import ./inks { InkLimit, Inks, black, difference, is_black_only, limited, no_ink, total }
import ./interpolation
import ./storage { Bits, is_most_within, is_storable, nearest }

pub data Paper {
  name: Text,
  ink_limit: InkLimit,
  tolerance: u8,
  source: Frozen<ColorTable>,  // Groups of papers are copied often, and this is large.
}

// Returns what the paper should ideally get for any color: its source within its ink limit, and
// nothing for white.
pub fn Paper.wanted(self, color: Color) -> Inks {
  if color == white { no_ink } else { limited(@source.lookup(color), @ink_limit) }
}

// Errors are divided by this to compare them across papers. The result is above 1 just when the
// error is over the tolerance, and the half keeps that true for a tolerance of 0.
pub fn Paper.allowance(self) -> F64 { F64(@tolerance) + 0.5 }

// One source entry's color, and the inks that are wanted there.
pub data Sample { color: Color, wanted: Inks }

pub fn Paper.sample_count(self) -> Int { @source.entries.size }

// What the paper wants where these three lines of its source cross.
pub spec fn Paper.wanted_at(self, red: Int, green: Int, blue: Int) -> Inks {
  require @source.grid.has_lines(red, green, blue)

  last = @source.grid.levels.size - 1
  if red == last and green == last and blue == last { return [0, 0, 0, 0] }
  limited(@source.entry(red, green, blue), @ink_limit)
}

pub fn Paper.sample(self, node: Int) -> Sample {
  require 0 <= node < @sample_count()
  claim never panics
  claim {
    (red, green, blue) = @source.grid.lines_of(node)
    result.color == @source.grid.crossing(red, green, blue)
      and result.wanted == @wanted_at(red, green, blue)
  }

  color = @source.grid.color(node)
  wanted = if color == white { no_ink } else { limited(@source.entries[node], @ink_limit) }
  Sample { color, wanted }
}

// The largest difference in any one ink between what's printed for a color and what's wanted.
pub spec fn shift(reduced: ColorTable, color: Color, wanted: Inks) -> Int {
  opaque

  gaps = [0, 1, 2, 3].map(ink => (interpolation.printed(reduced, color, ink) - wanted[ink]).abs())
  max(max(gaps[0], gaps[1]), max(gaps[2], gaps[3]))
}

pub fn Sample.error_in(self, reduced: ColorTable) -> Int {
  claim never panics
  claim terminates
  claim result == shift(reduced, @color, @wanted)

  difference(reduced.lookup(@color), @wanted)
}

// Returns the error at each source entry.
pub fn Paper.errors_in(self, reduced: ColorTable) -> List<u8> {
  claim result.size == @sample_count()
  claim every node, error in result { error == @sample(node).error_in(reduced) }

  parallel.filled_by(@sample_count(), node => u8(@sample(node).error_in(reduced)))
}

pub fn Paper.worst_error_in(self, reduced: ColorTable) -> u8 {
  @errors_in(reduced).max() else panic("every source has entries")
}

// The rules for white, grays and the ink limit, as they apply to a table's entries.
pub spec fn Paper.is_protected_by(self, reduced: ColorTable) -> Bool {
  reduced.grays_around(255) == (no_ink, no_ink)
    and every level: u8 {
      (darker, lighter) = reduced.grays_around(level)
      if @source.has_black_only_gray(level) { is_black_only(darker) and is_black_only(lighter) }
    }
    and every entry in reduced.entries { total(entry) <= @ink_limit }
}

// The same rules, by what the table prints. A trace of color in an entry may round away.
pub spec fn Paper.prints_safely_with(self, reduced: ColorTable) -> Bool {
  opaque

  (every ink in 0..4 { interpolation.printed(reduced, white, ink) == 0 })
    and (every level: u8 { @keeps_gray_with(reduced, level) })
    and every entry in reduced.entries { total(entry) <= @ink_limit }
}

pub spec fn Paper.keeps_gray_with(self, reduced: ColorTable, level: u8) -> Bool {
  if @source.has_black_only_gray(level) {
    every ink in 0..black { interpolation.printed(reduced, gray(level), ink) == 0 }
  }
}

pub proof fn protected_prints_safely(paper: Paper, reduced: ColorTable) {
  claim if paper.is_protected_by(reduced) { paper.prints_safely_with(reduced) }

  prove every ink in 0..4, level: u8 {
    (darker, lighter) = reduced.grays_around(level)
    if darker[ink] == 0 and lighter[ink] == 0 {
      interpolation.printed(reduced, gray(level), ink) == 0
    }
  } by {
    gray_prints_as_stored(reduced, level, ink)
  }
}

// The amount that the source gives the color black, if it uses only black ink for that.
pub spec fn Paper.pure_black(self) -> u8? {
  inks = @source.entry(0, 0, 0)
  if is_black_only(inks) { inks[black] } else { none }
}

// The rule for pure black, where `inks` is the entry for it in a table that `group` uses.
pub spec fn Paper.keeps_pure_black(self, inks: Inks, group: [Paper], bits: Bits) -> Bool {
  amount = @pure_black() else return true
  is_black_only(inks)
    and (inks[black] >= nearest(amount, bits)
      or any other in group { is_most_within(inks[black], other.ink_limit, bits) })
    and any other in group {
      other.pure_black() is some(most) and inks[black] <= nearest(most, bits)
    }
}

// The rule for pure black, for a new paper that joins a kept table. That has to be as dark as a
// table of its own, which has the nearest storable amount or else the most within its limit.
pub spec fn Paper.is_black_enough_with(self, reduced: ColorTable, bits: Bits) -> Bool {
  opaque

  amount = @pure_black() else return true
  printed = interpolation.printed(reduced, gray(0), black)
  printed >= nearest(amount, bits) or every other: u8 {
    if is_storable(other, bits) and other <= @ink_limit { printed >= other }
  }
}

// The rule for tolerances, which covers every source entry.
pub spec fn Paper.is_within_tolerance(self, reduced: ColorTable) -> Bool {
  size = @source.grid.levels.size
  every red in 0..size, green in 0..size, blue in 0..size {
    shift(reduced, @source.grid.crossing(red, green, blue), @wanted_at(red, green, blue))
      <= @tolerance
  }
}

pub fn Paper.tolerates(self, reduced: ColorTable) -> Bool {
  claim never panics
  claim result == @is_within_tolerance(reduced)
  claim result
    == every node in 0..@source.entries.size { @sample(node).error_in(reduced) <= @tolerance }

  for node in 0..@sample_count() {
    if @sample(node).error_in(reduced) > @tolerance { return false }
  }

  // The loop has been to every crossing of the source's lines.
  spec size = @source.grid.levels.size
  prove every red in 0..size, green in 0..size, blue in 0..size {
    shift(reduced, @source.grid.crossing(red, green, blue), @wanted_at(red, green, blue))
      <= @tolerance
  } by {
    node_has_lines(@source.grid, red, green, blue)
  }

  true
}
