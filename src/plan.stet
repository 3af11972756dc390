// Puts the steps together: one grid, a few tables, and a table for each paper.
import ./color_table { ColorTable }
import ./fit
import ./grid { Grid }
import ./paper { Paper }
import ./placement { LineCount }

pub data Plan {
  grid: Grid,
  tables: List<ColorTable>,
  table_of: List<Int>,  // For each paper, the position of its table.
}

pub fn make(papers: [Paper], lines: LineCount) -> Plan {
  grid = placement.choose_grid(papers, lines)
  tables = papers.map(paper => fit.fitted(grid, [paper]))
  Plan { grid, tables, table_of: List.filled_by(papers.size, at => at) }
}
