type Member = Int where 0 <= it < 6
type GroupCount = Int where 1 <= it <= 4

fn split(paper_count: Size, max_groups: Int, is_tolerated: fn(Group) -> Bool) -> List<Group>? {
  var search = GroupSearch.new(paper_count, max_groups)
  while not search.is_over() {
    answers = search.questions.map(group => is_tolerated(group))
    search = search.answered(answers)
  }

  search.found
}

fn avoids(clashes: [List<Int>], group: [Int]) -> Bool {
  not clashes.any(clash => clash.all(paper => group.has(paper)))
}

// Tries every way to put six papers into `count` groups.
fn has_split(clashes: [List<Int>], count: Int) -> Bool {
  for code in 0..count.pow(6) {
    var groups = List.filled(count, List<Int>())
    for paper in 0..6 { groups[code / count.pow(paper) % count].push(paper) }
    if groups.all(group => group.size < 2 or avoids(clashes, group)) { return true }
  }

  false
}

// A clash names up to three papers, and no group may have them all.
test "finds a split whenever there is one" (triples: List<[Member; 3]>, count: GroupCount) {
  clashes = triples.map(triple => triple.map(paper => Int(paper)))
  found = split(6, count, group => avoids(clashes, group))
  expect (found is not none) == has_split(clashes, count)
  groups = found else return
  expect groups.size <= count
  expect groups.flat_map(group => group).sorted() == [0, 1, 2, 3, 4, 5]
  expect groups.all(group => group.size == 1 or avoids(clashes, group))
}

test "papers share even when there are tables to spare" {
  expect split(4, 4, group => group.all(paper => paper % 2 == group[0] % 2)) == [[0, 2], [1, 3]]
}

test "it goes back on a first choice that would need another table" {
  // Only these can share, so pairing 0 with 1 leaves the other two alone.
  pairs: List<Group> = [[0, 1], [0, 2], [0, 3], [1, 2]]
  expect split(4, 4, group => group.size == 1 or pairs.has(group)) == [[0, 1], [2], [3]]
  expect split(4, 2, group => group.size == 1 or pairs.has(group)) == [[0, 3], [1, 2]]
}

test "many alike papers don't slow down finding that a few others can't fit" {
  expect split(40, 3, group => group.count(paper => paper >= 36) <= 1) is none
}
