// Splits papers into groups that can each share a table. Papers are just numbers here.
import parallel

// Its papers are in rising order.
pub type Group = List<Int>

// Trying a group means fitting a table, so the search remembers the answers.
pub type Search { paper_count: Size, verdicts: Map<Group, Bool>, refused: List<Group> }

pub fn Search.new(paper_count: Size) -> Search {
  Search { paper_count, verdicts: Map(), refused: [] }
}

// Returns at most `max_groups` groups that have each paper once, or none if there's no such split.
// A group of several passes `is_tolerated`, and a paper may always be alone. It takes for granted
// that adding a paper to a group that fails doesn't make it pass.
pub fn Search.split(
  edit self,
  max_groups: Int,
  is_tolerated: pure fn(Group) -> Bool,
) -> List<Group>? {
  everyone = List.filled_by(@paper_count, paper => paper)

  // One fit rules out every group for a paper that fails even when it's alone.
  @try_groups(everyone.map(paper => [paper]), is_tolerated)

  // Trying every split of all the papers would take too long. So that's only done for the ones that
  // a quick pass has been stuck on. If even they can't be split, nor can the whole set.
  var awkward = List<Int>()
  loop {
    var groups = try @place_any_way(awkward, [], max_groups, is_tolerated)
    others = everyone.filter(paper => not awkward.has(paper))
    stuck =
      @place_quickly(others, edit groups, max_groups, is_tolerated) else return groups.sorted()
    awkward.push(stuck)
  }
}

// Puts each paper in the first group that takes it, or else in a new one. Returns the paper that
// it's stuck on, if it runs out of groups.
fn Search.place_quickly(
  edit self,
  take papers: List<Int>,
  edit groups: List<Group>,
  max_groups: Int,
  is_tolerated: pure fn(Group) -> Bool,
) -> Int? {
  var waiting = papers
  while @most_constrained(waiting, groups, is_tolerated) is some(next) {
    if @openings(groups, next).first() is some(at) {
      groups[at] = joined(groups[at], next)
    } else if groups.size < max_groups {
      groups.push([next])
    } else {
      return next
    }

    waiting.retain(paper => paper != next)
  }

  none
}

// Tries every way to add the waiting papers to these groups, and returns the first that works.
fn Search.place_any_way(
  edit self,
  waiting: [Int],
  groups: [Group],
  max_groups: Int,
  is_tolerated: pure fn(Group) -> Bool,
) -> List<Group>? {
  next = @most_constrained(waiting, groups, is_tolerated) else return copy groups
  others = waiting.filter(paper => paper != next)
  for at in @openings(groups, next) {
    var grown = copy groups
    grown[at] = joined(groups[at], next)
    if @place_any_way(others, grown, max_groups, is_tolerated) is some(found) { return found }
  }

  if groups.size >= max_groups { return none }
  @place_any_way(others, groups + [[next]], max_groups, is_tolerated)
}

// Returns the waiting paper that has the fewest groups to join, so that a dead end shows early.
fn Search.most_constrained(
  edit self,
  waiting: [Int],
  groups: [Group],
  is_tolerated: pure fn(Group) -> Bool,
) -> Int? {
  @try_groups(waiting.flat_map(paper => groups.map(group => joined(group, paper))), is_tolerated)
  waiting.min_by(paper => @openings(groups, paper).size)
}

// Returns the positions of the groups that this paper can join.
fn Search.openings(self, groups: [Group], paper: Int) -> List<Int> {
  List.filled_by(groups.size, at => at).filter(at => {
    @verdicts.get(joined(groups[at], paper)) else panic("`most_constrained` has tried it")
  })
}

fn joined(group: Group, paper: Int) -> Group { (group + [paper]).sorted() }

// Finds a verdict for each of these groups that has none yet.
fn Search.try_groups(edit self, groups: [Group], is_tolerated: pure fn(Group) -> Bool) {
  var untried = List<Group>()
  for group in groups {
    if @verdicts.has(group) { continue }
    if @refused.any(part => part.all(paper => group.has(paper))) {
      @verdicts[group] = false
    } else {
      untried.push(group)
    }
  }

  for at, verdict in parallel.map(untried, group => is_tolerated(group)) {
    @verdicts[untried[at]] = verdict
    if not verdict { @refused.push(untried[at]) }
  }
}
