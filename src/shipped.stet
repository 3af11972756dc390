// The tables of an earlier output, which customers already rely on.
import ./color_table { ColorTable }
import ./grid { Grid }

pub data ShippedTable { papers: List<Text>, reduced: ColorTable }

pub data Shipped { grid: Grid, tables: List<ShippedTable> }
  where every each in tables { each.reduced.grid == grid }
