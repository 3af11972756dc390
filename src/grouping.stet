// Splits papers into groups that can each share a table. Papers are just numbers here.

// Its papers are in rising order.
pub type Group = List<Int>

// Some papers have been put in groups, and others are waiting.
data Draft { groups: List<Group>, waiting: List<Int> }

// Trying every split of all the papers would take too long, so two passes take turns.
// - The quick pass gives each waiting paper its first choice. If that places them all, the search
//   is over. If a paper has no choice, it's called awkward, and the thorough pass comes next.
// - The thorough pass tries every split of just the awkward papers. The quick pass then starts
//   again from the first that works. If even they can't be split, nor can the whole set.
type Pass = quick | thorough | over

// Looks for at most `max_groups` groups that have each paper once. Trying a group means fitting a
// table, so the search stops to ask its caller which of `questions` can share. A paper may always
// be alone. It takes for granted that adding a paper to a group that fails doesn't make it pass.
pub type GroupSearch {
  paper_count: Size,
  max_groups: Int,
  pub readonly questions: List<Group>,
  pub readonly found: List<Group>? = none,  // It stays none if there's no such split.
  pass: Pass,
  draft: Draft,
  untried: List<Draft> = [],  // What the thorough pass can go back to, with the next one last.
  awkward: List<Int> = [],

  // The answers to this search's questions, and a refusal for each group that wasn't asked about
  // since a part of it is in `refused`. Those are guesses, so no other search may use them.
  verdicts: Map<Group, Bool> = Map(),
  refused: List<Group> = [],
}

pub fn GroupSearch.new(paper_count: Size, max_groups: Int) -> GroupSearch {
  // One fit rules out every group for a paper that fails even when it's alone.
  questions: List<Group> = List.filled_by(paper_count, paper => [paper])
  draft = Draft { groups: [], waiting: List.filled_by(paper_count, paper => paper) }
  GroupSearch { paper_count, max_groups, questions, pass: :quick, draft }
}

pub fn GroupSearch.is_over(self) -> Bool { @pass == :over }

// Takes an answer for each question, and goes on until it has more or is over.
pub fn GroupSearch.answered(take self, answers: [Bool]) -> GroupSearch {
  require answers.size == @questions.size

  for at, group in @questions {
    @verdicts[group] = answers[at]
    if not answers[at] { @refused.push(group) }
  }

  @questions.clear()
  while not @is_over() {
    @ask_about_draft()
    if not @questions.is_empty() { break }
    if @pass == :quick { @step_quickly() } else { @step_thoroughly() }
  }

  self
}

// Asks about each group that a waiting paper would make by joining, unless it has a verdict or a
// part that was refused.
fn GroupSearch.ask_about_draft(edit self) {
  grown = @draft.waiting.flat_map(paper => @draft.groups.map(group => with_paper(group, paper)))
  for group in grown {
    if @verdicts.has(group) { continue }
    if @refused.any(part => part.all(paper => group.has(paper))) {
      @verdicts[group] = false
    } else {
      @questions.push(group)
    }
  }
}

fn GroupSearch.step_quickly(edit self) {
  paper = @next_paper() else {
    @found = @draft.groups.sorted()
    @pass = :over
    return
  }

  if @choices_for(paper).first() is some(first) {
    @draft = first
  } else {
    @awkward.push(paper)
    @start_thorough_pass()
  }
}

fn GroupSearch.step_thoroughly(edit self) {
  paper = @next_paper() else return @start_quick_pass()
  for choice in reverse @choices_for(paper) { @untried.push(choice) }
  if @untried.pop() is some(next) { @draft = next } else { @pass = :over }
}

fn GroupSearch.start_thorough_pass(edit self) {
  @pass = :thorough
  @draft = Draft { groups: [], waiting: @awkward }
  @untried.clear()
}

// The awkward papers keep the groups that they've just been given, and the others wait again.
fn GroupSearch.start_quick_pass(edit self) {
  @pass = :quick
  @draft.waiting =
    List.filled_by(@paper_count, paper => paper).filter(paper => not @awkward.has(paper))
}

// Returns the waiting paper that has the fewest groups to join, so that a dead end shows early.
fn GroupSearch.next_paper(self) -> Int? { @draft.waiting.min_by(paper => @openings(paper).size) }

// Returns a draft for each group that this paper can join, and then one in which it starts a new
// group, if there's room.
fn GroupSearch.choices_for(self, paper: Int) -> List<Draft> {
  waiting = @draft.waiting.filter(other => other != paper)
  var choices = @openings(paper).map(at => {
    var groups = copy @draft.groups
    groups[at] = with_paper(groups[at], paper)
    Draft { groups, waiting }
  })

  if @draft.groups.size < @max_groups {
    choices.push(Draft { groups: @draft.groups + [[paper]], waiting })
  }

  choices
}

// Returns the positions of the groups that this paper can join.
fn GroupSearch.openings(self, paper: Int) -> List<Int> {
  List.filled_by(@draft.groups.size, at => at).filter(at => {
    @verdicts.get(with_paper(@draft.groups[at], paper)) else panic("it has been asked about")
  })
}

fn with_paper(group: Group, paper: Int) -> Group { (group + [paper]).sorted() }
