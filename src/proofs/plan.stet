// Why a plan keeps the rules, given what's claimed of its kept tables and its new ones.
part of plan

// The plan has a table for each group, which just that group's papers use. The kept tables come
// first, and the others were fitted.
spec fn Plan.is_made_of(
  self,
  papers: [Paper],
  kept: [KeptTable],
  groups: [Group],
  bits: Bits,
) -> Bool {
  kept.size <= groups.size
    and @tables.size == groups.size
    and @table_of.size == papers.size
    and (every at, position in @table_of {
      0 <= position < groups.size and groups[position].has(at)
    })
    and (every position, group in groups, at in group {
      0 <= at < papers.size and @table_of[at] == position
    })
    and (every position, each in kept {
      groups[position] == each.group and @tables[position] == each.reduced and each.suits(papers)
    })
    and every position in kept.size..groups.size {
      suits(@tables[position], papers, groups[position], bits)
    }
}

proof fn every_table_is_safe(
  plan: Plan,
  papers: [Paper],
  kept: [KeptTable],
  groups: [Group],
  bits: Bits,
) {
  require plan.is_made_of(papers, kept, groups, bits)
  claim every at, paper in papers { rules.prints_safely(paper, plan.tables[plan.table_of[at]]) }
  claim every at, paper in papers, level: u8 {
    rules.keeps_gray(paper, plan.tables[plan.table_of[at]], level)
  }

  claim every at, paper in papers, color: Color {
    total(plan.tables[plan.table_of[at]].lookup(color)) <= paper.ink_limit + 2
  }

  prove every at, paper in papers {
    rules.prints_safely(paper, plan.tables[plan.table_of[at]])
  } by {
    rules.protected_prints_safely(paper, plan.tables[plan.table_of[at]])
  }

  prove every at, paper in papers, color: Color {
    total(plan.tables[plan.table_of[at]].lookup(color)) <= paper.ink_limit + 2
  } by {
    rounding_adds_two_at_most(plan.tables[plan.table_of[at]], color, paper.ink_limit)
  }
}

proof fn new_tables_have_their_black(
  plan: Plan,
  papers: [Paper],
  kept: [KeptTable],
  groups: [Group],
  bits: Bits,
) {
  require plan.is_made_of(papers, kept, groups, bits)
  claim every position in kept.size..plan.tables.size {
    printed = plan.tables[position].lookup(gray(0))
    rules.has_fitted_black(plan.users_of(position, papers), printed, bits)
  } by {
    entries_print_exactly(plan.tables[position], 0, 0, 0)
    group_is_its_users(plan, papers, position, groups[position], bits)
  }
}

proof fn group_is_its_users(plan: Plan, papers: [Paper], position: Int, group: Group, bits: Bits) {
  require plan.table_of.size == papers.size, every at in group { 0 <= at < papers.size }
  require every at in 0..papers.size { group.has(at) == (plan.table_of[at] == position) }
  claim rules.fitted_black(plan.users_of(position, papers), bits)
    == rules.fitted_black(group.map(at => papers[at]), bits)

  // Each paper in the group passes the filter in `users_of`.
  using = range_list(0, papers.size).filter(at => plan.table_of.get(at) == position)
  prove every at in group { range_list(0, papers.size)[at] == at and using.has(at) }

  rules.same_papers_same_black(plan.users_of(position, papers), group.map(at => papers[at]), bits)
}

proof fn kept_tables_come_first(
  plan: Plan,
  papers: [Paper],
  kept: [KeptTable],
  groups: [Group],
  bits: Bits,
  update: Update?,
) {
  require plan.is_made_of(papers, kept, groups, bits)
  require match update {
    some(asked) => keeping.are_as_shipped(kept, papers, asked)
    none => kept.size == 0
  }

  claim every position in 0..plan.tables.size {
    plan.keeps_table(position, papers, update) == (position < kept.size)
  }
}
