import ./helpers { grid_with, paper_of, random_table }

test "an output reads back as the tables that were written" (inner: [u8; 2], seed: u8) {
  grid = grid_with(inner)
  (first, second) = (random_table(grid, seed), random_table(grid, ~seed))
  papers = ["gloss", "\"thin\" 80\n", "satin"].map(name => paper_of(first, name: name))
  read = decode(encode(papers, Plan { grid, tables: [first, second], table_of: [1, 0, 1] }))
  expect read.grid.levels == grid.levels
  expect read.tables.map(each => each.papers) == [["\"thin\" 80\n"], ["gloss", "satin"]]
  expect read.tables.map(each => each.reduced.entries) == [first.entries, second.entries]
}

const blank = "[0,0,0,0],".repeat(7) + "[0,0,0,0]"

const valid = `{"grid":[0,255],"tables":[{"papers":["a","b"],"entries":[`
  + blank
  + `]},{"papers":["c"],"entries":[[1,2,3,4],`
  + blank[10..]
  + `]}]}`

expect decode(valid).tables[1].reduced.entries[0] == [1, 2, 3, 4]
expect decode(json.pretty(valid)) == decode(valid)
expect decode(valid.replace(`"c"`, "")).tables[1].papers == []

test "the grid has to rise from 0 to 255" {
  grid =
    each("", "0", "255", "1,255", "0,254", "255,0", "0,9,9,255", "0,9,8,255", "0,511", "-256,255")
  expect decode(valid.replace("[0,255]", "[{grid}]")) fails Problem.bad_grid
}

test "each table needs an entry for every node" {
  expect decode(valid.replace("[1,2,3,4],", "")) fails Problem.wrong_count(2, 7, 8)
  expect decode(valid.replace("[1,2,3,4]", "[1,2,3,4],[1,2,3,4]")) fails Problem.wrong_count(
    2,
    9,
    8,
  )
  expect decode(valid.replace("[0,255]", "[0,9,255]")) fails Problem.wrong_count(1, 8, 27)
}

test "an entry is four whole numbers from 0 to 255" {
  rest = each(",256", ",-1", ",1.5", ",4.0", `,"4"`, ",null", ",true", "", ",4,5")
  expect decode(valid.replace("[1,2,3,4]", "[1,2,3{rest}]")) fails json.Error { .. }
}

test "a paper can't be named twice, in one table or in two" {
  expect decode(valid.replace(each(`"b"`, `"c"`), `"a"`)) fails Problem.repeated_paper("a")
}

test "other JSON is refused" {
  text = each(
    "",
    "[]",
    `{"grid":[0,255]}`,
    `{"grid":[0,255],"tables":[],"tables":[]}`,
    `{"grid":[0,255],"tables":[],"note":1}`,
    valid[..valid.size - 1],
    valid + valid,
    valid.replace(`"papers":["c"],`, ""),
  )

  expect decode(text) fails json.Error { .. }
}
