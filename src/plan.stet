// Puts the steps together: one grid, a few tables, and a table for each paper.
import parallel
import ./color_table { ColorTable }
import ./fit
import ./grid { Grid }
import ./grouping { Group }
import ./paper { Paper }
import ./placement { LineCount }

pub type TableCount = Int where it >= 1

pub data Printer { lines: LineCount, max_tables: TableCount }

pub data Plan {
  grid: Grid,
  tables: List<ColorTable>,
  table_of: List<Int>,  // For each paper, the position of its table.
}

// The papers didn't fit in the printer. They would with a table for each of these groups.
pub data TooFewTables { groups: List<Group> }

pub fn make(papers: [Paper], printer: Printer) -> Plan {
  grid = placement.choose_grid(papers, printer.lines)
  groups = choose_groups(grid, papers, printer.max_tables)
  tables = parallel.map(groups, group => fit.fitted(grid, members(papers, group)))
  table_of = List.filled_by(papers.size, paper => {
    groups.find_where(group => group.has(paper)) else panic("every paper is in a group")
  })

  Plan { grid, tables, table_of }
}

fn choose_groups(grid: Grid, papers: [Paper], max_tables: TableCount) -> List<Group> {
  // Most pairs are plainly too different, which is much quicker to see than that a fit fails.
  clashes = parallel.map(papers, paper => papers.map(other => paper.clashes_with(other)))
  var search = grouping.Search.new(papers.size)
  for allowed in [max_tables, papers.size] {
    groups = search.split(allowed, group => {
      not group.any(a => group.any(b => clashes[a][b]))
        and is_tolerated(grid, members(papers, group))
    }) else continue

    if groups.size > max_tables { fail TooFewTables { groups } }
    return groups
  }

  panic("each paper can have a table of its own")
}

fn members(papers: [Paper], group: Group) -> List<Paper> { group.map(at => papers[at]) }

fn is_tolerated(grid: Grid, group: [Paper]) -> Bool {
  reduced = fit.fitted(grid, group)
  group.all(paper => paper.tolerates(reduced))
}
