// Finds which papers can share a table on one grid, and splits them into such groups.
part proofs/sharing

import parallel
import ./clashes { clash }
import ./fit
import ./grid { Grid }
import ./grouping { Group, GroupSearch }
import ./paper { Paper }
import ./storage { Bits }

pub type Sharing { grid: Grid, papers: List<Paper>, bits: Bits, clashes: List<List<Bool>> }

pub fn Sharing.new(grid: Grid, take papers: List<Paper>, bits: Bits) -> Sharing {
  // Most pairs are plainly too different, which is much quicker to see than that a fit fails.
  clashes = parallel.map(papers, paper => papers.map(other => clash(paper, other, grid, bits)))
  Sharing { grid, papers, bits, clashes }
}

// Whether each group that has been fitted can share. Finding that out is nearly all of a search's
// work, so this lasts from one number of tables to the next. It can't stand in for a search's own
// verdicts, from which that search guesses others. Given more of them, it would guess differently,
// and its groups would depend on the searches before it. So this only answers what a search asks.
type Known = Map<Group, Bool>

// Returns groups for this many tables, or else for the fewest tables that it finds any for.
pub fn Sharing.groups_for(self, tables: Int) -> List<Group> {
  claim (result.size <= tables and @ends_with(tables, result)) or @is_fewest(result)

  var known: Known = Map()
  if tables >= 0 and @split(tables, edit known) is some(groups) { return groups }

  // A fit may miss a table that exists, so one number's failure says nothing sure about another's.
  // Every run that gets here tries them in the same order, and so stops at the same groups.
  for allowed in 0..@papers.size + 1 {
    invariant @agrees_with(known) and every fewer in 0..allowed { @ends_with(fewer, none) }

    if @split(allowed, edit known) is some(groups) { return groups }
  }

  panic("each paper can have a table of its own")
}

// The search starts afresh, so that its answer doesn't depend on which numbers were tried before.
fn Sharing.split(self, allowed: Int, edit known: Known) -> List<Group>? {
  proved require allowed >= 0 and @agrees_with(known)
  claim @agrees_with(known) and @ends_with(allowed, result)
  claim if result is some(groups) { groups.size <= allowed }

  var search = GroupSearch.new(@papers.size, allowed)
  spec var rounds = 0
  while not search.is_over() {
    invariant identical(@search_after(allowed, rounds), some(search))

    answers = @answers_to(search.questions, edit known)
    search = search.answered(answers)
    spec rounds += 1
  }

  prove @ends_by(allowed, Rounds { count: rounds }, search.found)
  groups = try search.found
  if groups.size > allowed { panic("the search keeps to the number that's allowed") }
  groups
}

fn Sharing.answers_to(self, questions: [Group], edit known: Known) -> List<Bool> {
  proved require @agrees_with(known)
  claim @agrees_with(known)
  claim result == questions.map(group => @allows(group))

  answers = parallel.map(questions, group => known.get(group) else @can_share(group))
  for at, group in questions { known[group] = answers[at] }
  answers
}

fn Sharing.can_share(self, group: Group) -> Bool {
  if group.any(a => group.any(b => @clashes[a][b])) { return false }
  members = group.map(at => @papers[at])
  reduced = fit.fitted(@grid, members, @bits)
  members.all(paper => paper.tolerates(reduced))
}
