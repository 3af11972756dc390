import random
import ./helpers { csv_of, grid_with, random_table }

fn source_problem(text: Str) -> Text {
  _ = parse_source(text) catch e { return "{e}" }
  "none"
}

fn listing_problem(rows: Str) -> Text {
  _ = parse_listings("paper,file,ink_limit,tolerance\n{rows}") catch e { return "{e}" }
  "none"
}

fn corners() -> Text { csv_of(ColorTable.filled_by(grid_with([]), _ => no_ink)) }

test "a source reads back with its rows in any order" (inner: [u8; 2], seed: u8) {
  source = random_table(grid_with(inner), seed)
  var lines = csv_of(source).lines().map(line => "{line}"), rng = random.new(seed)
  rng.shuffle(edit lines[1..])
  expect parse_source(lines.join("\r\n")).entries == source.entries
  expect parse_source(lines.join("\n")).grid.levels == source.grid.levels
}

test "columns are found by name" {
  expect parse_source(
    corners().replace("r,g,b,c,m,y,k\n0,0,0,0", "r, g, b, k, m, y, c\n0,0,0, 9")
  ).entries[0] == [0, 0, 0, 9]
}

test "a source has to have each node once" {
  expect source_problem("") == "there's no row for the color 0,0,0"
  expect source_problem(corners().replace("0,255,255,0,0,0,0\n", ""))
    == "there's no row for the color 0,255,255"
  expect source_problem(corners() + "9,0,0,0,0,0,0") == "there's no row for the color 0,0,9"
  expect source_problem(corners() + "255,0,0,1,1,1,1") == "line 10 repeats the color 255,0,0"
}

test "an amount has to be a whole number from 0 to 255" {
  amount = each("256", "-1", "1.5", "", "x")
  expect parse_source("r,g,b,c,m,y,k\n0,0,0,{amount},0,0,0") fails csv.RecordError { .. }
}

test "papers are listed once each, with limits in range" {
  expect parse_listings("paper,file,ink_limit,tolerance\nPhoto gloss, gloss.csv, 700, 4\n")
    == [Listing { paper: "Photo gloss", file: "gloss.csv", ink_limit: 700, tolerance: 4 }]
  expect listing_problem("") == "no papers are listed"
  expect listing_problem("a,a.csv,1,1\na,b.csv,1,1") == "the paper a is listed twice"
  expect listing_problem("a,a.csv,1021,1") == "ink_limit: must be 0 to 1020, on line 2"
  expect listing_problem(" ,a.csv,1,1") == "paper: can't be blank, on line 2"
}
