// Decides which shipped tables stay, and which papers use them.
import ./checks { Check }
import ./color_table { ColorTable }
import ./constraints { black_to_hold }
import ./grid { gray }
import ./grouping { Group }
import ./inks { black }
import ./paper { Paper }
import ./rules
import ./shipped { Update }
import ./storage { Bits, are_storable }

pub data KeptTable { reduced: ColorTable, group: Group }

// These kept papers can't stay in their tables. They're in the order of the list of papers.
pub data CantKeep { misfits: List<Misfit> }
pub data Misfit { paper: Int, check: Check }

// It's safe for each of its papers, and those that share it are within their tolerances.
pub spec fn KeptTable.suits(self, papers: [Paper]) -> Bool {
  every at in @group {
    0 <= at < papers.size and rules.prints_safely(papers[at], @reduced) and every other in @group {
      other == at or rules.is_within_tolerance(papers[at], @reduced)
    }
  }
}

// Each of these tables has a kept paper, and each kept paper is with the table that it shipped
// with.
pub spec fn are_as_shipped(kept: [KeptTable], papers: [Paper], update: Update) -> Bool {
  (every each in kept {
    each.reduced.grid == update.shipped.grid
      and any at, paper in papers { each.group.has(at) and update.keeps(paper.name) }
  })
    and every at, paper in papers, earlier in update.shipped.tables {
      if earlier.papers.has(paper.name) and not update.redo.has(paper.name) {
        any each in kept { each.group.has(at) and each.reduced == earlier.reduced }
      }
    }
}

spec fn is_misfit(paper: Paper, update: Update, bits: Bits) -> Bool {
  not update.redo.has(paper.name) and any earlier in update.shipped.tables {
    earlier.papers.has(paper.name) and fails_a_check(paper, earlier.reduced, bits)
  }
}

spec fn fails_a_check(paper: Paper, reduced: ColorTable, bits: Bits) -> Bool {
  opaque

  not are_storable(reduced.entries, bits) or not passes(paper, reduced)
}

spec fn passes(paper: Paper, reduced: ColorTable) -> Bool {
  rules.prints_safely(paper, reduced) and rules.is_within_tolerance(paper, reduced)
}

// Returns the tables that have a kept paper, in the order that they were shipped in. Their
// groups include the new papers that join them.
pub fn kept_tables(papers: [Paper], update: Update, bits: Bits) -> List<KeptTable> {
  claim if succeeds { are_as_shipped(result, papers, update) }
  claim if succeeds {
    every each in result {
      each.suits(papers) and are_storable(each.reduced.entries, bits)
    }
  }

  claim if succeeds {
    every each in result, at in each.group {
      update.keeps(papers[at].name) or rules.is_black_enough(papers[at], each.reduced, bits)
    }
  }

  // It only refuses a paper that's kept, and whose table really fails a check.
  claim if fails CantKeep { misfits } {
    misfits.size > 0 and every misfit in misfits {
      0 <= misfit.paper < papers.size and is_misfit(papers[misfit.paper], update, bits)
    }
  }

  kept = still_used(papers, update)
  misfits = kept.flat_map(each => each.misfits(papers, bits))
  if not misfits.is_empty() {
    prove every misfit in misfits {
      0 <= misfit.paper < papers.size and is_misfit(papers[misfit.paper], update, bits)
    }

    fail CantKeep { misfits: misfits.sorted_by(each => each.paper) }
  }

  prove every each in kept {
    each.suits(papers) and are_storable(each.reduced.entries, bits)
  }

  with_new_papers(papers, update, kept, bits)
}

fn still_used(papers: [Paper], update: Update) -> List<KeptTable> {
  claim are_as_shipped(result, papers, update)
  claim every each in result, at in each.group {
    0 <= at < papers.size
      and update.keeps(papers[at].name)
      and any earlier in update.shipped.tables {
        earlier.papers.has(papers[at].name) and earlier.reduced == each.reduced
      }
  }

  staying = List.filled_by(papers.size, at => at).filter(at => update.keeps(papers[at].name))
  update.shipped.tables.filter_map(each => {
    group = staying.filter(at => each.papers.has(papers[at].name))
    if group.is_empty() { none } else { KeptTable { reduced: each.reduced, group } }
  })
}

fn KeptTable.misfits(self, papers: [Paper], bits: Bits) -> List<Misfit> {
  proved require @group.size > 0 and every at in @group { 0 <= at < papers.size }
  claim if result.is_empty() { @suits(papers) and are_storable(@reduced.entries, bits) }
  claim every misfit in result {
    @group.has(misfit.paper)
      and 0 <= misfit.paper < papers.size
      and fails_a_check(papers[misfit.paper], @reduced, bits)
  }

  // Rounding the table would change what its papers print.
  if not storage.can_store(@reduced.entries, bits) {
    return @group.map(paper => Misfit { paper, check: :bits })
  }

  @group.filter_map(paper => {
    check = try checks.first_failed(papers[paper], @reduced)

    // A paper that's alone only gets a warning, as it does in a table that was fitted for it.
    if check == :tolerance and @group.size == 1 { none } else { Misfit { paper, check } }
  })
}

fn with_new_papers(
  papers: [Paper],
  update: Update,
  kept: [KeptTable],
  bits: Bits,
) -> List<KeptTable> {
  proved require every each in kept { each.suits(papers) }
  claim result.size == kept.size
  claim every position, each in result {
    each.reduced == kept[position].reduced
      and each.suits(papers)
      and (every at in kept[position].group { each.group.has(at) })
      and every at in each.group {
        kept[position].group.has(at) or rules.is_black_enough(papers[at], each.reduced, bits)
      }
  }

  // A paper that's over its tolerance has to stay alone.
  open = List.filled_by(kept.size, position => position).filter(position => {
    kept[position].group.all(at => papers[at].tolerates(kept[position].reduced))
  })

  choices = papers.map(paper => {
    if update.keeps(paper.name) { none } else { best_table(paper, kept, open, bits) }
  })

  prove every position in open {
    0 <= position < kept.size and every at in kept[position].group {
      rules.is_within_tolerance(papers[at], kept[position].reduced)
    }
  }

  prove every at, choice in choices {
    if choice is some(position) {
      open.has(position) and may_join(papers[at], kept[position].reduced, bits)
    }
  }

  List.filled_by(kept.size, position => KeptTable {
    ..kept[position],
    group: with_joiners(kept[position].group, choices, position),
  })
}

// Returns the group and the papers that chose its table, in order.
fn with_joiners(group: Group, choices: [Int?], position: Int) -> Group {
  claim every at in result {
    0 <= at < choices.size and (group.has(at) or choices[at] == position)
  }

  claim every at in group {
    if 0 <= at < choices.size { result.has(at) }
  }

  List.filled_by(choices.size, at => at).filter(at => group.has(at) or choices[at] == position)
}

// Of equally good tables, it returns the earliest.
fn best_table(paper: Paper, kept: [KeptTable], open: [Int], bits: Bits) -> Int? {
  claim if result is some(position) {
    0 <= position < kept.size
      and open.has(position)
      and may_join(paper, kept[position].reduced, bits)
  }

  open
    .filter(position => can_join(paper, kept[position].reduced, bits))
    .min_by(position => paper.worst_error_in(kept[position].reduced))
}

spec fn may_join(paper: Paper, reduced: ColorTable, bits: Bits) -> Bool {
  passes(paper, reduced) and rules.is_black_enough(paper, reduced, bits)
}

fn can_join(paper: Paper, reduced: ColorTable, bits: Bits) -> Bool {
  claim result == may_join(paper, reduced, bits)

  if black_to_hold([paper], bits) is some(own) and reduced.lookup(gray(0))[black] < own {
    return false
  }

  checks.first_failed(paper, reduced) is none
}
