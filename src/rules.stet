// The rules that a table has to keep for a paper. These are only for claims, and are named there
// in full, as in `rules.prints_safely`, which tells them from the code that they judge.
part proofs/rules

import ./color_table { ColorTable, gray_prints_as_stored }
import ./grid { Color, gray, white }
import ./inks { InkLimit, Inks, black, is_black_only, limited, no_ink, total }
import ./interpolation
import ./paper { Paper }
import ./storage { Bits, is_storable, nearest }

// What the paper wants where these three lines of its source cross.
pub spec fn wanted_at(paper: Paper, red: Int, green: Int, blue: Int) -> Inks {
  require paper.source.grid.has_lines(red, green, blue)

  last = paper.source.grid.levels.size - 1
  if red == last and green == last and blue == last { return [0, 0, 0, 0] }
  limited(paper.source.entry(red, green, blue), paper.ink_limit)
}

// The largest difference in any one ink between what's printed for a color and what's wanted.
pub spec fn shift(reduced: ColorTable, color: Color, wanted: Inks) -> Int {
  opaque

  gaps = [0, 1, 2, 3].map(ink => (interpolation.printed(reduced, color, ink) - wanted[ink]).abs())
  max(max(gaps[0], gaps[1]), max(gaps[2], gaps[3]))
}

// The rule for tolerances, which covers every source entry.
pub spec fn is_within_tolerance(paper: Paper, reduced: ColorTable) -> Bool {
  size = paper.source.grid.levels.size
  every red in 0..size, green in 0..size, blue in 0..size {
    shift(reduced, paper.source.grid.crossing(red, green, blue), wanted_at(paper, red, green, blue))
      <= paper.tolerance
  }
}

// True if the source uses only black ink for this gray, which is on a line or between two.
pub spec fn is_black_only_gray(source: ColorTable, level: u8) -> Bool {
  levels = source.grid.levels
  (any line in 0..levels.size { levels[line] == level and is_black_only_line(source, line) })
    or any line in 1..levels.size {
      levels[line - 1] < level < levels[line] and is_black_only_between(source, line - 1, line)
    }
}

// True if the gray entry on this line uses only black ink. A blank one goes by the nearest darker
// one that has ink, if there is one.
pub spec fn is_black_only_line(source: ColorTable, line: Int) -> Bool {
  require 0 <= line < source.grid.levels.size
  decreases line

  inks = source.entry(line, line, line)
  if inks == no_ink and line > 0 { return is_black_only_line(source, line - 1) }
  is_black_only(inks)
}

// True if the grays between two neighboring lines use only black ink.
spec fn is_black_only_between(source: ColorTable, darker: Int, lighter: Int) -> Bool {
  require 0 <= darker < lighter < source.grid.levels.size

  // A blank entry adds no color to the mix, even if it follows colored ones, so the lighter entry
  // decides alone. White can't, since its ink is cleared.
  is_blank = source.entry(darker, darker, darker) == no_ink
  if is_blank and gray(source.grid.levels[lighter]) != white {
    is_black_only_line(source, lighter)
  } else {
    is_black_only_line(source, darker) and is_black_only_line(source, lighter)
  }
}

// The rules for white, grays and the ink limit, as they apply to a table's entries.
pub spec fn is_protected(paper: Paper, reduced: ColorTable) -> Bool {
  reduced.grays_around(255) == (no_ink, no_ink)
    and every level: u8 {
      (darker, lighter) = reduced.grays_around(level)
      if is_black_only_gray(paper.source, level) {
        is_black_only(darker) and is_black_only(lighter)
      }
    }
    and every entry in reduced.entries { total(entry) <= paper.ink_limit }
}

// The same rules, by what the table prints. A trace of color in an entry may round away.
pub spec fn prints_safely(paper: Paper, reduced: ColorTable) -> Bool {
  opaque

  (every ink in 0..4 { interpolation.printed(reduced, white, ink) == 0 })
    and (every level: u8 { keeps_gray(paper, reduced, level) })
    and every entry in reduced.entries { total(entry) <= paper.ink_limit }
}

pub spec fn keeps_gray(paper: Paper, reduced: ColorTable, level: u8) -> Bool {
  if is_black_only_gray(paper.source, level) {
    every ink in 0..black { interpolation.printed(reduced, gray(level), ink) == 0 }
  }
}

// The amount that the source gives the color black, if it uses only black ink for that.
spec fn pure_black(paper: Paper) -> u8? {
  inks = paper.source.entry(0, 0, 0)
  if is_black_only(inks) { inks[black] } else { none }
}

// What a table stores for a pure black: the nearest storable amount, or else the most that can be
// stored within the limit.
pub spec fn stored_black(amount: u8, limit: InkLimit, bits: Bits) -> u8 {
  closest = nearest(amount, bits)
  if closest <= limit { closest } else { most_within(u8(limit), bits) }
}

spec fn most_within(limit: u8, bits: Bits) -> u8 {
  claim is_storable(result, bits) and result <= limit
  claim every other: u8 {
    if is_storable(other, bits) and other <= limit { other <= result }
  }

  decreases limit

  if limit == 0 or is_storable(limit, bits) { limit } else { most_within(limit - 1, bits) }
}

// The pure black of a table that's fitted for these papers, if any of them has one.
pub spec fn fitted_black(group: [Paper], bits: Bits) -> u8? {
  amount = darkest_black(group) else return none
  limit = lowest_limit(group) else return none
  stored_black(amount, limit, bits)
}

spec fn darkest_black(group: [Paper]) -> u8? {
  opaque

  claim result is none or any paper in group { pure_black(paper) == result }
  claim every paper in group {
    if pure_black(paper) is some(amount) { result is some(most) and most >= amount }
  }

  group.filter_map(paper => pure_black(paper)).max()
}

spec fn lowest_limit(group: [Paper]) -> InkLimit? {
  opaque

  claim result is none or any paper in group { paper.ink_limit == result }
  claim every paper in group { result is some(least) and least <= paper.ink_limit }

  group.map(paper => paper.ink_limit).min()
}

// The rule for pure black in a table that's fitted for these papers, which gives it these inks.
pub spec fn has_fitted_black(group: [Paper], inks: Inks, bits: Bits) -> Bool {
  if fitted_black(group, bits) is some(amount) { inks == [0, 0, 0, amount] }
}

// The rule for a new paper that joins a kept table, which has to be as dark as a table of its own.
pub spec fn is_black_enough(paper: Paper, reduced: ColorTable, bits: Bits) -> Bool {
  opaque

  if fitted_black([paper], bits) is some(own) {
    interpolation.printed(reduced, gray(0), black) >= own
  }
}
