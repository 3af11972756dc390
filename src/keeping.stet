// Decides which shipped tables stay, and which papers use them.
import ./checks { Check }
import ./color_table { ColorTable }
import ./grid { gray }
import ./grouping { Group }
import ./inks { black, is_black_only }
import ./paper { Paper }
import ./shipped { Update }

pub data KeptTable { reduced: ColorTable, group: Group }

// These kept papers can't stay in their tables. They're in the order of the list of papers.
pub data CantKeep { misfits: List<Misfit> }
pub data Misfit { paper: Int, check: Check }

// Returns the tables that have a kept paper, in the order that they were shipped in. Their
// groups include the new papers that join them.
pub fn kept_tables(papers: [Paper], update: Update) -> List<KeptTable> {
  kept = still_used(papers, update)
  misfits = kept.flat_map(each => each.misfits(papers))
  if not misfits.is_empty() {
    fail CantKeep { misfits: misfits.sorted_by(each => each.paper) }
  }

  with_new_papers(papers, update, kept)
}

fn still_used(papers: [Paper], update: Update) -> List<KeptTable> {
  staying = List.filled_by(papers.size, at => at).filter(at => update.keeps(papers[at].name))
  update.shipped.tables.filter_map(each => {
    group = staying.filter(at => each.papers.has(papers[at].name))
    if group.is_empty() { none } else { KeptTable { reduced: each.reduced, group } }
  })
}

fn KeptTable.misfits(self, papers: [Paper]) -> List<Misfit> {
  @group.filter_map(paper => {
    check = try checks.first_failed(papers[paper], @reduced)

    // A paper that's alone only gets a warning, as it does in a table that was fitted for it.
    if check == :tolerance and @group.size == 1 { none } else { Misfit { paper, check } }
  })
}

fn with_new_papers(papers: [Paper], update: Update, kept: [KeptTable]) -> List<KeptTable> {
  // A paper that's over its tolerance has to stay alone.
  open = List.filled_by(kept.size, position => position).filter(position => {
    kept[position].group.all(at => papers[at].tolerates(kept[position].reduced))
  })

  choices: List<Int?> = papers.map(paper => {
    if update.keeps(paper.name) { return none }
    open
      .filter(position => can_join(paper, kept[position].reduced))
      .min_by(position => paper.worst_error_in(kept[position].reduced))
  })

  everyone = List.filled_by(papers.size, at => at)
  List.filled_by(kept.size, position => KeptTable {
    ..kept[position],
    group: everyone.filter(at => kept[position].group.has(at) or choices[at] == position),
  })
}

fn can_join(paper: Paper, reduced: ColorTable) -> Bool {
  is_lighter = reduced.lookup(gray(0))[black] < paper.wanted(gray(0))[black]
  if paper.source.has_black_only_gray(0) and is_lighter { return false }
  checks.first_failed(paper, reduced) is none
}
