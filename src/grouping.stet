// Splits papers into groups that can each share a table. Papers are just numbers here.

// Its papers are in rising order.
pub type Group = List<Int>

// Some papers have been put in groups, and others are waiting. The quick pass only ever takes its
// first choice.
data Way { groups: List<Group>, waiting: List<Int>, is_quick: Bool }

// Looks for at most `max_groups` groups that have each paper once. Trying a group means fitting a
// table, so the search stops to ask its caller which of `questions` can share. A paper may always
// be alone. It takes for granted that adding a paper to a group that fails doesn't make it pass.
//
// Trying every split of all the papers would take too long. So that's only done for the awkward
// ones, which a quick pass has been stuck on. If even they can't be split, nor can the whole set.
pub type Search {
  paper_count: Size,
  max_groups: Int,
  pub readonly questions: List<Group>,
  pub readonly found: List<Group>? = none,  // It stays none if there's no such split.
  ways: List<Way>,                          // Those that are left to try, with the next one last.
  awkward: List<Int> = [],
  verdicts: Map<Group, Bool> = Map(),
  refused: List<Group> = [],
}

pub fn Search.new(paper_count: Size, max_groups: Int) -> Search {
  // One fit rules out every group for a paper that fails even when it's alone.
  questions: List<Group> = List.filled_by(paper_count, paper => [paper])
  Search {
    paper_count,
    max_groups,
    questions,
    ways: [Way { groups: [], waiting: [], is_quick: false }],
  }
}

pub fn Search.is_over(self) -> Bool { @ways.is_empty() }

// Takes an answer for each question, and goes on until it has more or is over.
pub fn Search.answered(take self, answers: [Bool]) -> Search {
  require answers.size == @questions.size

  for at, group in @questions {
    @verdicts[group] = answers[at]
    if not answers[at] { @refused.push(group) }
  }

  while @ways.pop() is some(way) {
    @ask_about(way.waiting.flat_map(paper => way.groups.map(group => joined(group, paper))))
    if not @questions.is_empty() {
      @ways.push(way)
      break
    }

    @follow(way)
  }

  self
}

// Makes questions of the groups that have no verdict yet, and have no part that was refused.
fn Search.ask_about(edit self, groups: [Group]) {
  @questions.clear()
  for group in groups {
    if @verdicts.has(group) { continue }
    if @refused.any(part => part.all(paper => group.has(paper))) {
      @verdicts[group] = false
    } else {
      @questions.push(group)
    }
  }
}

// Places the waiting paper that has the fewest groups to join, so that a dead end shows early.
fn Search.follow(edit self, way: Way) {
  next = way.waiting.min_by(paper => @openings(way.groups, paper).size) else return @finish(way)
  var choices = @openings(way.groups, next).map(at => {
    var grown = copy way.groups
    grown[at] = joined(grown[at], next)
    grown
  })

  if way.groups.size < @max_groups { choices.push(way.groups + [[next]]) }
  waiting = way.waiting.filter(paper => paper != next)
  if not way.is_quick {
    for groups in reverse choices { @ways.push(Way { groups, waiting, is_quick: false }) }
  } else if choices.first() is some(groups) {
    @ways = [Way { groups, waiting, is_quick: true }]
  } else {
    @awkward.push(next)
    @ways = [Way { groups: [], waiting: @awkward, is_quick: false }]
  }
}

// No paper is waiting. If it's the awkward ones that have been placed, the quick pass comes next.
fn Search.finish(edit self, way: Way) {
  if way.is_quick {
    @found = way.groups.sorted()
    return
  }

  waiting = List.filled_by(@paper_count, paper => paper).filter(paper => not @awkward.has(paper))
  @ways = [Way { groups: way.groups, waiting, is_quick: true }]
}

// Returns the positions of the groups that this paper can join.
fn Search.openings(self, groups: [Group], paper: Int) -> List<Int> {
  List.filled_by(groups.size, at => at).filter(at => {
    @verdicts.get(joined(groups[at], paper)) else panic("it has been asked about")
  })
}

fn joined(group: Group, paper: Int) -> Group { (group + [paper]).sorted() }
