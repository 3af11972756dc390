// Lemmas about the rules.
part of rules

pub proof fn protected_prints_safely(paper: Paper, reduced: ColorTable) {
  claim if is_protected(paper, reduced) { prints_safely(paper, reduced) }

  prove every ink in 0..4, level: u8 {
    (darker, lighter) = reduced.grays_around(level)
    if darker[ink] == 0 and lighter[ink] == 0 {
      interpolation.printed(reduced, gray(level), ink) == 0
    }
  } by {
    gray_prints_as_stored(reduced, level, ink)
  }
}

// Only which papers are in a group matters to its pure black.
pub proof fn same_papers_same_black(one: [Paper], other: [Paper], bits: Bits) {
  require every paper in one { other.has(paper) }, every paper in other { one.has(paper) }
  claim fitted_black(one, bits) == fitted_black(other, bits)
}
