// Why remembering fits can't change which groups a number of tables gets.
part of sharing

// To a proof, each of these is none if its call doesn't return.
fn Sharing.verdict(self, group: Group) -> Bool? { @can_share(group) }

fn started(paper_count: Size, allowed: Int) -> GroupSearch? {
  GroupSearch.new(paper_count, allowed)
}

fn stepped(search: GroupSearch, answers: [Bool]) -> GroupSearch? { search.answered(answers) }

spec fn Sharing.allows(self, group: Group) -> Bool {
  opaque

  @verdict(group) == true
}

spec fn Sharing.agrees_with(self, known: Known) -> Bool {
  every group, answer in known { answer == @allows(group) }
}

// Where the search is after so many rounds of questions, if each group is fitted when it's asked.
spec fn Sharing.search_after(self, allowed: Int, rounds: Int) -> GroupSearch? {
  if rounds <= 0 { return started(@papers.size, allowed) }
  search = @search_after(allowed, rounds - 1) else return none
  if search.is_over() { return search }
  stepped(search, search.questions.map(group => @allows(group)))
}

// An `any` over Int covers only 64 bits, and nothing proves that a search ends within so many
// rounds. The Int in a spec's record has no limit.
spec data Rounds { count: Int }

spec fn Sharing.ends_by(self, allowed: Int, rounds: Rounds, found: List<Group>?) -> Bool {
  rounds.count >= 0
    and @search_after(allowed, rounds.count) is some(search)
    and search.is_over()
    and search.found == found
}

pub spec fn Sharing.ends_with(self, allowed: Int, found: List<Group>?) -> Bool {
  opaque

  allowed >= 0 and any rounds: Rounds { @ends_by(allowed, rounds, found) }
}

// These are the groups of the first search that finds any, counting up from no tables.
pub spec fn Sharing.is_fewest(self, groups: List<Group>) -> Bool {
  opaque

  any allowed in groups.size..@papers.size + 1 {
    @ends_with(allowed, groups) and every fewer in 0..allowed { @ends_with(fewer, none) }
  }
}

proof fn stays_over(sharing: Sharing, allowed: Int, rounds: Int, later: Int) {
  require 0 <= rounds <= later
  require sharing.search_after(allowed, rounds) is some(search) and search.is_over()
  claim identical(sharing.search_after(allowed, later), sharing.search_after(allowed, rounds))
  decreases later

  if later > rounds { stays_over(sharing, allowed, rounds, later - 1) }
}

proof fn ends_one_way(sharing: Sharing, allowed: Int, one: List<Group>?, other: List<Group>?) {
  about sharing.ends_with(allowed, one), sharing.ends_with(allowed, other)
  claim if sharing.ends_with(allowed, one) and sharing.ends_with(allowed, other) { one == other }

  prove every first: Rounds, second: Rounds {
    if sharing.ends_by(allowed, first, one) and sharing.ends_by(allowed, second, other) {
      one == other
    }
  } by {
    stays_over(sharing, allowed, min(first.count, second.count), max(first.count, second.count))
  }
}

// Whatever number a run starts from, it names the same fewest groups, and finds none for fewer.
pub proof fn fewest_is_the_same(sharing: Sharing, one: List<Group>, other: List<Group>) {
  about sharing.is_fewest(one), sharing.is_fewest(other)
  claim if sharing.is_fewest(one) and sharing.is_fewest(other) { one == other }
}

pub proof fn fewer_find_none(
  sharing: Sharing,
  fewest: List<Group>,
  allowed: Int,
  found: List<Group>?,
) {
  about sharing.is_fewest(fewest), sharing.ends_with(allowed, found)
  claim if sharing.is_fewest(fewest)
      and sharing.ends_with(allowed, found)
      and allowed < fewest.size {
    found is none
  }
}
