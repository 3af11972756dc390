// Decides which shipped tables stay, and which papers use them.
import ./checks { Check }
import ./color_table { ColorTable }
import ./grouping { Group }
import ./paper { Paper }
import ./shipped { Update }

pub data KeptTable { reduced: ColorTable, group: Group }

// These kept papers can't stay in their tables. They're in the order of the list of papers.
pub data CantKeep { misfits: List<Misfit> }
pub data Misfit { paper: Int, check: Check }

// Returns the tables that have a kept paper, in the order that they were shipped in.
pub fn kept_tables(papers: [Paper], update: Update) -> List<KeptTable> {
  kept = still_used(papers, update)
  misfits = kept.flat_map(each => each.misfits(papers))
  if not misfits.is_empty() {
    fail CantKeep { misfits: misfits.sorted_by(each => each.paper) }
  }

  kept
}

fn still_used(papers: [Paper], update: Update) -> List<KeptTable> {
  staying = List.filled_by(papers.size, at => at).filter(at => update.keeps(papers[at].name))
  update.shipped.tables.filter_map(each => {
    group = staying.filter(at => each.papers.has(papers[at].name))
    if group.is_empty() { none } else { KeptTable { reduced: each.reduced, group } }
  })
}

fn KeptTable.misfits(self, papers: [Paper]) -> List<Misfit> {
  @group.filter_map(paper => {
    check = try checks.first_failed(papers[paper], @reduced)

    // A paper that's alone only gets a warning, as it does in a table that was fitted for it.
    if check == :tolerance and @group.size == 1 { none } else { Misfit { paper, check } }
  })
}
