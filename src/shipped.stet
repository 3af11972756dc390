// The tables of an earlier output, which customers already rely on.
import ./color_table { ColorTable }
import ./grid { Grid }

pub data ShippedTable { papers: List<Text>, reduced: ColorTable }

pub data Shipped { grid: Grid, tables: List<ShippedTable> }
  where every each in tables { each.reduced.grid == grid }

// What `--keep` and `--redo` ask for.
pub data Update { shipped: Shipped, redo: List<Text> }

pub fn Shipped.has(self, name: Text) -> Bool { @tables.any(each => each.papers.has(name)) }

// Of the papers that are listed now, those that aren't kept are new.
pub fn Update.keeps(self, name: Text) -> Bool { @shipped.has(name) and not @redo.has(name) }
