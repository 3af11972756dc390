// Puts the steps together: one grid, a few tables, and a table for each paper.
part proofs/plan

import parallel
import ./color_table { ColorTable, entries_print_exactly, rounding_adds_two_at_most }
import ./fit
import ./grid { Color, Grid, gray, white }
import ./grouping { Group }
import ./inks { is_black_only, no_ink, total }
import ./keeping { CantKeep, KeptTable }
import ./paper { Paper }
import ./placement { LineCount }
import ./rules
import ./sharing { Sharing }
import ./shipped { Update }
import ./storage { Bits, are_storable }

pub type TableCount = Int where it >= 1

pub data Printer { lines: LineCount, max_tables: TableCount, bits: Bits }

pub data Plan {
  grid: Grid,
  tables: List<ColorTable>,
  table_of: List<Int>,  // For each paper, the position of its table.
}

// The papers didn't fit in the printer. They would with a table for each of these groups, and
// not with fewer.
pub data TooFewTables { groups: List<Group> }

// It uses no clock, random seed or other port, so the same input always gives the same plan.
pub fn make(papers: [Paper], printer: Printer, update: Update? = none) -> Plan uses nothing {
  require if update is some(asked) { asked.shipped.grid.levels.size == printer.lines }

  // The plan fits the printer, and every paper has a table.
  claim if succeeds {
    result.grid.levels.size == printer.lines
      and result.tables.size <= printer.max_tables
      and every reduced in result.tables { reduced.grid == result.grid }
      and result.table_of.size == papers.size
      and every position in result.table_of { 0 <= position < result.tables.size }
  }

  // Every amount is one that the printer can store.
  claim if succeeds {
    every reduced in result.tables { are_storable(reduced.entries, printer.bits) }
  }

  // A kept paper has the very table that it shipped with, and so it prints every color as it did.
  claim if succeeds and update is some(asked) {
    result.grid == asked.shipped.grid
      and every at, paper in papers, earlier in asked.shipped.tables {
        if earlier.papers.has(paper.name) and not asked.redo.has(paper.name) {
          result.tables[result.table_of[at]] == earlier.reduced
        }
      }
  }

  // White uses no ink. Here and below, `lookup` always returns, as its own claims say.
  claim if succeeds {
    every at in 0..papers.size {
      if result.tables[result.table_of[at]].lookup(white) returns printed { printed == no_ink }
    }
  }

  // A gray that used only black ink still does.
  claim if succeeds {
    every at, paper in papers, level: u8 {
      if result.tables[result.table_of[at]].lookup(gray(level)) returns printed {
        if rules.is_black_only_gray(paper.source, level) { is_black_only(printed) }
      }
    }
  }

  // In a table that isn't kept, pure black is the darkest among the papers that use it, stored
  // within the lowest of their limits.
  claim if succeeds {
    every position, reduced in result.tables {
      if reduced.lookup(gray(0)) returns printed {
        result.keeps_table(position, papers, update)
          or rules.has_fitted_black(result.users_of(position, papers), printed, printer.bits)
      }
    }
  }

  // In a kept table, a new paper's pure black is no lighter than in a table of its own.
  claim if succeeds and update is some(asked) {
    every at, paper in papers {
      position = result.table_of[at]
      if result.keeps_table(position, papers, update) and not asked.keeps(paper.name) {
        rules.is_black_enough(paper, result.tables[position], printer.bits)
      }
    }
  }

  // Every entry is within the ink limit of each paper that uses it.
  claim if succeeds {
    every at, paper in papers {
      every entry in result.tables[result.table_of[at]].entries { total(entry) <= paper.ink_limit }
    }
  }

  // No color gets more than 2 over the limit, wherever it falls between the entries.
  claim if succeeds {
    every at, paper in papers, color: Color {
      if result.tables[result.table_of[at]].lookup(color) returns printed {
        total(printed) <= paper.ink_limit + 2
      }
    }
  }

  // A paper that shares a table is within its tolerance.
  claim if succeeds {
    every at in 0..papers.size, other in 0..papers.size {
      if at != other and result.table_of[at] == result.table_of[other] {
        rules.is_within_tolerance(papers[at], result.tables[result.table_of[at]])
      }
    }
  }

  (grid, kept) = match update {
    some(asked) => (asked.shipped.grid, keeping.kept_tables(papers, asked, printer.bits))
    none => (placement.choose_grid(papers, printer.lines), List<KeptTable>())
  }

  groups =
    choose_groups(grid, papers, kept.map(each => each.group), printer.max_tables, printer.bits)
  tables =
    kept.map(each => each.reduced) + tables_for(grid, papers, groups[kept.size..], printer.bits)
  chosen = Plan { grid, tables, table_of: positions(groups, papers.size) }

  proof every_table_is_safe(chosen, papers, kept, groups, printer.bits)
  proof new_tables_have_their_black(chosen, papers, kept, groups, printer.bits)
  proof kept_tables_come_first(chosen, papers, kept, groups, printer.bits, update)
  chosen
}

// True if a kept paper uses the table at this position.
spec fn Plan.keeps_table(self, position: Int, papers: [Paper], update: Update?) -> Bool {
  update is some(asked)
    and any at, paper in papers { @table_of.get(at) == position and asked.keeps(paper.name) }
}

// The papers that use the table at this position.
spec fn Plan.users_of(self, position: Int, papers: [Paper]) -> [Paper] {
  range_list(0, papers.size).filter(at => @table_of.get(at) == position).map(at => papers[at])
}

// If the papers are said to fit in some number of tables, then a printer with the same lines and
// bits is refused just when it holds fewer than that.
pub proof fn names_the_fewest_tables(
  papers: [Paper],
  refused: Printer,
  other: Printer,
  update: Update?,
) {
  require other.lines == refused.lines and other.bits == refused.bits
  require if update is some(asked) { asked.shipped.grid.levels.size == refused.lines }

  claim if make(papers, refused, update) fails TooFewTables { groups } {
    (if make(papers, other, update) returns _ { other.max_tables >= groups.size })
      and if make(papers, other, update) fails TooFewTables { .. } {
        other.max_tables < groups.size
      }
      and if make(papers, other, update) fails CantKeep { .. } { false }
  }
}

// Returns the position of each paper's group.
fn positions(groups: [Group], paper_count: Size) -> List<Int> {
  claim result.size == paper_count
  claim every at, position in result { 0 <= position < groups.size and groups[position].has(at) }
  claim every at in 0..paper_count, position, group in groups {
    if group.has(at) { result[at] == position }
  }

  List.filled_by(paper_count, paper => {
    first = groups.find_where(group => group.has(paper)) else panic("every paper is in a group")
    if groups.find_last_where(group => group.has(paper)) != first {
      panic("no paper is in two groups")
    }

    first
  })
}

fn tables_for(grid: Grid, papers: [Paper], groups: [Group], bits: Bits) -> List<ColorTable> {
  claim result.size == groups.size
  claim every position, reduced in result {
    reduced.grid == grid and suits(reduced, papers, groups[position], bits)
  }

  parallel.map(groups, group => table_for(grid, papers, group, bits))
}

spec fn suits(reduced: ColorTable, papers: [Paper], group: Group, bits: Bits) -> Bool {
  are_storable(reduced.entries, bits)
    and (every at in group { 0 <= at < papers.size })
    and rules.has_fitted_black(group.map(at => papers[at]), reduced.entry(0, 0, 0), bits)
    and every at in group {
      rules.is_protected(papers[at], reduced)
        and if group.size > 1 { rules.is_within_tolerance(papers[at], reduced) }
    }
}

// The search has already fitted each shared table once. This checks the one that will be written,
// so that no mistake in the search can make papers share a table that's wrong for them.
fn table_for(grid: Grid, papers: [Paper], group: Group, bits: Bits) -> ColorTable {
  claim result.grid == grid and suits(result, papers, group, bits)

  reduced = fit.fitted(grid, members(papers, group), bits)
  if group.size > 1 and not group.all(at => papers[at].tolerates(reduced)) {
    panic("the search only returns groups that can share")
  }

  reduced
}

// Returns the kept tables' groups, and then groups of the papers that are left.
fn choose_groups(
  grid: Grid,
  papers: [Paper],
  kept: [Group],
  max_tables: TableCount,
  bits: Bits,
) -> List<Group> {
  claim if succeeds {
    kept.size <= result.size <= max_tables and result[..kept.size] == kept
  }

  waiting = List.filled_by(papers.size, at => at).filter(at => not kept.any(group => group.has(at)))
  found = Sharing.new(grid, members(papers, waiting), bits).groups_for(max_tables - kept.size)
  groups = kept + found.map(group => group.map(at => waiting[at]))
  if groups.size > max_tables { fail TooFewTables { groups } }
  groups
}

fn members(papers: [Paper], group: Group) -> List<Paper> { group.map(at => papers[at]) }
