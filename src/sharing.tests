import random
import ./helpers { grid_with, paper_of, two_ink_source }

test "a search finds the same groups whatever is known, and fits none that's known" {
  var rng = random.new(each(0..20))
  papers = List.filled_by(8, _ => paper_of(two_ink_source(edit rng), tolerance: 7))
  sharing = Sharing.new(grid_with([]), papers, bits: each(6, 8))
  unable = Sharing { ..sharing, clashes: [] }  // It panics if it has to try any group.
  var known: Known = Map()
  for allowed in 0..=papers.size {
    var blank: Known = Map()
    found = sharing.split(allowed, edit blank)
    expect sharing.split(allowed, edit known) == found
    expect unable.split(allowed, edit known) == found
  }
}
