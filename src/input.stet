// Reads the list of papers and their dense tables, which are both CSV.
import csv
import ./color_table { ColorTable }
import ./grid { Color, Grid }
import ./inks { InkLimit, no_ink }

pub type Problem =
  | no_papers
  | repeated_paper(Text)
  | missing_color(Color)
  | repeated_color(Color, line: Int)

pub Problem is Shown {
  fn text(self) -> LogLine {
    match self {
      :no_papers => "no papers are listed"
      :repeated_paper(name) => "the paper {name} is listed twice"
      :missing_color(at) => "there's no row for the color {at.red},{at.green},{at.blue}"
      :repeated_color(at, line) => "line {line} repeats the color {at.red},{at.green},{at.blue}"
    }
  }
}

type Name = Text where not it.is_blank(), "can't be blank"

// One row of the list of papers.
pub data Listing { paper: Name, file: Name, ink_limit: InkLimit, tolerance: u8 }

Listing is csv.Csv

const trimmed = csv.RecordOptions { trim_cells: true }

pub fn parse_listings(text: Str) -> List<Listing> {
  listings = csv.decode<Listing>(text, ',', trimmed)
  if listings.is_empty() { fail Problem.no_papers }

  var names = Set<Text>()
  for listing in listings {
    if not names.add(listing.paper) { fail Problem.repeated_paper(listing.paper) }
  }

  listings
}

data Row { r: u8, g: u8, b: u8, c: u8, m: u8, y: u8, k: u8 }

Row is csv.Csv

// The table's grid has a line at 0, at 255 and at every level that a row names. There has to be one
// row for each node of that grid, in any order.
pub fn parse_source(text: Str) -> ColorTable {
  var reader = csv.named_reader(text, ','), rows = List<(Row, Int)>()
  while reader.next() { rows.push((reader.decode<Row>(trimmed), reader.line)) }

  var is_used = [false; 256]
  (is_used[0], is_used[255]) = (true, true)
  for (row, _) in rows {
    (is_used[row.r], is_used[row.g], is_used[row.b]) = (true, true, true)
  }

  var levels = List<u8>(), line_of = [0; 256]
  for level in 0..256 {
    line_of[level] = levels.size
    if is_used[level] { levels.push(u8(level)) }
  }

  grid = Grid.new(levels)
  var entries = List.filled(grid.node_count(), no_ink)
  var is_filled = List.filled(grid.node_count(), false)
  for (row, line) in rows {
    node = grid.node(line_of[row.r], line_of[row.g], line_of[row.b])
    if is_filled[node] { fail Problem.repeated_color(grid.color(node), line) }
    entries[node] = [row.c, row.m, row.y, row.k]
    is_filled[node] = true
  }

  if is_filled.find(false) is some(node) { fail Problem.missing_color(grid.color(node)) }
  ColorTable { grid, entries }
}
