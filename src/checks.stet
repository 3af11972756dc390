// The checks that a table has to pass for a paper, when it wasn't fitted for that paper as it is
// now.
import ./color_table { ColorTable }
import ./grid { gray, white }
import ./inks { is_black_only, no_ink, total }
import ./paper { Paper }
import ./rules

pub table Check | failure: LogLine {
  bits          | "it has an amount that can't be stored with this --bits"
  white         | "it prints white with ink"
  grays         | "it prints a black-only gray with colored ink"
  limit         | "it has an entry over the paper's ink limit"
  tolerance     | "it's outside the paper's tolerance"
}

// Tries the four checks that depend on the paper, which are all but `bits`. The tolerance comes
// last, so if that's the answer, the table fails none of the others.
pub fn first_failed(paper: Paper, reduced: ColorTable) -> Check? {
  claim (result is none or result == :tolerance) == rules.prints_safely(paper, reduced)
  claim (result is none)
    == (rules.prints_safely(paper, reduced) and rules.is_within_tolerance(paper, reduced))

  if reduced.lookup(white) != no_ink { return :white }
  for level in 0..256 {
    invariant every done: u8 {
      if done < level { rules.keeps_gray(paper, reduced, done) }
    }

    is_pure = paper.source.has_black_only_gray(u8(level))
    if is_pure and not is_black_only(reduced.lookup(gray(u8(level)))) { return :grays }
  }

  if reduced.entries.any(entry => total(entry) > paper.ink_limit) { return :limit }
  if not paper.tolerates(reduced) { return :tolerance }
  none
}
