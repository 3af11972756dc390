// These go through `plan.make`, to see where each paper ends up.
import ./grid { white }
import ./helpers { cyan_paper, grid_with, paper_of, random_source, shipping }
import ./inks { InkLimit, Inks, no_ink }
import ./plan { Plan, Printer, TooFewTables }
import ./shipped { Shipped, ShippedTable }

// Returns a table with these inks for every color but white.
fn flat(inks: Inks, inner: [u8] = []) -> ColorTable {
  ColorTable.filled_by(grid_with(inner), at => if at == white { no_ink } else { inks })
}

fn cyan(amount: u8) -> ColorTable { flat([amount, 0, 0, 0]) }

fn updated(
  papers: [Paper],
  tables: [ShippedTable],
  redo: [Text] = [],
  max_tables: Int = 9,
  bits: Bits = 8,
) -> Plan {
  grid = tables[0].reduced.grid
  update = Update { shipped: Shipped { grid, tables: copy tables }, redo: copy redo }
  plan.make(papers, Printer { lines: grid.levels.size, max_tables, bits }, update)
}

test "kept tables come first, in their old order and unchanged" {
  papers = [
    cyan_paper(200, name: "new"),
    cyan_paper(52, name: "b"),
    cyan_paper(53, name: "a"),
    cyan_paper(51, name: "c"),
  ]
  chosen = updated(papers, [shipping("a", cyan(50)), shipping("c b", cyan(51))])
  expect chosen.table_of == [2, 1, 0, 1]
  expect chosen.tables == [cyan(50), cyan(51), cyan(200)]
}

test "a table is freed when its papers are dropped or redone" {
  tables = [shipping("gone a", cyan(50)), shipping("", cyan(70)), shipping("b lost", cyan(90))]
  chosen = updated(
    [cyan_paper(51, name: "a"), cyan_paper(91, name: "b")],
    tables,
    redo: ["a"],
    max_tables: 2,
  )
  expect chosen.table_of == [1, 0]
  expect chosen.tables == [cyan(90), cyan(51)]
}

test "the grid stays, even if no paper does" {
  chosen = updated([cyan_paper(0, name: "new")], [shipping("gone", flat(no_ink, inner: [77]))])
  expect chosen.grid.levels == [0, 77, 255]
}

test "every kept paper that fails a check is named" {
  papers = [
    cyan_paper(90, ink_limit: 89, name: "c"),
    cyan_paper(55, name: "a"),
    cyan_paper(56, name: "b"),
  ]
  expect updated(
    papers,
    [shipping("a b", cyan(50)), shipping("c", cyan(90))],
    max_tables: 1,
  ) fails CantKeep {
    misfits: [Misfit { paper: 0, check: :limit }, Misfit { paper: 2, check: :tolerance }],
  }
}

test "a table's only kept paper may be over its tolerance, but fail nothing else" {
  tables = [shipping("a b gone", cyan(50))]
  chosen = updated([cyan_paper(99, name: "a"), cyan_paper(50, name: "b")], tables, redo: ["b"])
  expect chosen.table_of == [0, 1] and chosen.tables[0] == cyan(50)
  expect updated([cyan_paper(10, ink_limit: 49, name: "a")], tables) fails CantKeep {
    misfits: [Misfit { paper: 0, check: :limit }],
  }
}

test "a kept paper's pure black stays as shipped, and the difference is error" {
  tables = [shipping("a b", flat([0, 0, 0, 250]))]
  papers = ["a", "b"].map(name => paper_of(flat([0, 0, 0, 255]), tolerance: 5, name: name))
  expect updated(papers, tables).tables == [flat([0, 0, 0, 250])]
  expect updated([papers[0], Paper { ..papers[1], tolerance: 4 }], tables) fails CantKeep {
    misfits: [Misfit { paper: 1, check: :tolerance }],
  }
}

test "too few tables counts and lists the kept ones" {
  tables = [shipping("b", cyan(50)), shipping("a", cyan(51))]
  (a, b) = (cyan_paper(51, name: "a"), cyan_paper(50, name: "b"))
  expect updated([a, b], tables, max_tables: 1) fails TooFewTables { groups: [[1], [0]] }
  expect updated([a, b], tables, max_tables: 2).table_of == [1, 0]

  papers = [
    cyan_paper(100, name: "c"),
    a,
    cyan_paper(200, name: "d"),
    b,
    cyan_paper(101, name: "e"),
  ]
  expect updated(papers, tables, max_tables: each(1..4)) fails TooFewTables {
    groups: [[3], [1], [0, 4], [2]],
  }

  expect updated(papers, tables, max_tables: 4).table_of == [2, 1, 3, 0, 2]
}

test "a new paper joins the table with its smallest worst error, and then the earliest" {
  tables = [shipping("c", cyan(56)), shipping("b", cyan(52)), shipping("a", cyan(50))]
  kept = [cyan_paper(50, name: "a"), cyan_paper(52, name: "b"), cyan_paper(56, name: "c")]
  (amount, position) = each((45, 2), (51, 1), (53, 1), (54, 0), (61, 0), (62, 3), (44, 3))
  expect updated([cyan_paper(u8(amount), name: "new")] + kept, tables).table_of
    == [position, 2, 1, 0]
}

test "the worst error decides, and not the mean" {
  var spiky = cyan(50)
  spiky.entries[3] = [53, 0, 0, 0]
  papers = [cyan_paper(50, name: "a"), cyan_paper(52, name: "b"), cyan_paper(50, name: "new")]
  expect updated(papers, [shipping("a", spiky), shipping("b", cyan(52))]).table_of == [0, 1, 1]
}

test "a new paper passes over a nearer table that fails a check" {
  papers = [
    cyan_paper(51, name: "a"),
    cyan_paper(46, name: "b"),
    cyan_paper(50, ink_limit: 50, name: "new"),
  ]
  expect updated(papers, [shipping("a", cyan(51)), shipping("b", cyan(46))]).table_of == [0, 1, 1]
}

test "no paper joins a freed table, or one whose paper is over its tolerance" {
  tables = [shipping("gone", cyan(51)), shipping("a", cyan(51))]
  chosen = updated([cyan_paper(57, name: "a"), cyan_paper(50, name: "new")], tables)
  expect chosen.table_of == [0, 1] and chosen.tables == [cyan(51), cyan(50)]
}

test "a kept paper stays where it is, and a redone one chooses again" {
  tables = [shipping("a b", cyan(50)), shipping("c", cyan(54))]
  papers = [cyan_paper(50, name: "a"), cyan_paper(54, name: "b"), cyan_paper(54, name: "c")]
  expect updated(papers, tables).table_of == [0, 0, 1]
  expect updated(papers, tables, redo: ["b"]).table_of == [0, 1, 1]
  expect updated(papers, tables, redo: ["a"]).table_of == [0, 0, 1]
}

test "a new paper's pure black can get darker, but not lighter than it wants" {
  shipped = flat([0, 0, 0, 250])
  (inks, ink_limit, position): (Inks, InkLimit, Int) = each(
    ([0, 0, 0, 249], 1020, 0),
    ([0, 0, 0, 250], 1020, 0),
    ([0, 0, 0, 251], 1020, 1),
    ([0, 0, 0, 255], 250, 0),   // Its own limit has lightened what it wants.
    ([1, 0, 0, 251], 1020, 0),  // It has no pure black.
  )

  papers = [paper_of(shipped, name: "a"), paper_of(flat(inks), ink_limit, 9, "new")]
  expect updated(papers, [shipping("a", shipped)]).table_of == [0, position]
}

test "a kept table that the printer can't store is refused, for a lone paper too" {
  papers = [
    cyan_paper(52, name: "a"),
    cyan_paper(51, name: "b"),
    cyan_paper(99, name: "c"),
    cyan_paper(52, name: "d"),
  ]
  tables = [shipping("c", cyan(50)), shipping("b", cyan(51)), shipping("a d", cyan(52))]
  expect updated(papers, tables, redo: ["d"], bits: 4) fails CantKeep {
    misfits: [Misfit { paper: 0, check: :bits }, Misfit { paper: 2, check: :bits }],
  }
}

test "a freed table may have any amounts, and only new tables are rounded" {
  papers = [
    cyan_paper(100, name: "a"),
    cyan_paper(60, tolerance: 9, name: "b"),
    cyan_paper(53, name: "new"),
  ]
  tables = [shipping("gone", cyan(53)), shipping("a", cyan(100)), shipping("b", cyan(51))]
  chosen = updated(papers, tables, redo: ["a"], bits: 4)
  expect chosen.table_of == [1, 0, 0] and chosen.tables == [cyan(51), cyan(102)]
}

test "the pure black that a new paper wants is rounded as in a table of its own" {
  shipped = flat([0, 0, 0, 247])
  (amount, position): (u8, Int) = each((247, 0), (248, 0), (249, 1))
  papers = [paper_of(shipped, name: "a"), paper_of(flat([0, 0, 0, amount]), 1020, 9, "new")]
  chosen = updated(papers, [shipping("a", shipped)], bits: 6)
  expect chosen.table_of == [0, position] and chosen.tables[0] == shipped
}

test "a paper joins its twin's kept table, whatever was rounded or cut in that" (
  inner: u8,
  seed: u8,
  solid: u8,
  ink_limit: u8,
  bits: Bits,
) {
  var source = random_source(grid_with([inner]), seed)
  source.entries[0] = [0, 0, 0, solid]
  paper = paper_of(source, each(Int(ink_limit), 1020), tolerance: 255, name: "a")
  shipped = plan.make([paper], Printer { lines: 2, max_tables: 1, bits }).tables[0]
  twins = [paper, Paper { ..paper, name: "twin" }]
  expect updated(twins, [shipping("a", shipped)], bits: bits).table_of == [0, 0]
}
