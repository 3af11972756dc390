import random
import ./helpers {
  cyan_paper, expect_protected, grid_by, grid_with, paper_of, random_source, two_ink_source,
}
import ./inks { InkLimit }

const roomy = Printer { lines: 2, max_tables: 9, bits: 8 }

test "papers share right up to the edge of their tolerances" {
  sharing = make([cyan_paper(100, 2), cyan_paper(110, 8)], roomy)
  expect sharing.table_of == [0, 0]
  expect sharing.tables[0].entries[0] == [102, 0, 0, 0]
  expect make([cyan_paper(100, 2), cyan_paper(111, 8)], roomy).table_of == [0, 1]
}

test "a paper isn't drawn in by being like a third one" {
  chain = [cyan_paper(100, 5), cyan_paper(110, 5), cyan_paper(120, 5)]
  expect make(chain, roomy).table_of == [0, 0, 1]
}

test "a shared table has the lower limit, and what that costs the other paper counts" {
  sharing = make([cyan_paper(100, 10), cyan_paper(100, 10, ink_limit: 90)], roomy)
  expect sharing.table_of == [0, 0]
  expect sharing.tables[0].entries[0] == [90, 0, 0, 0]
  expect make([cyan_paper(100, 10), cyan_paper(100, 10, ink_limit: 89)], roomy).table_of == [0, 1]
}

test "sources with different levels can share" {
  three_lines = Printer { lines: 3, max_tables: 1, bits: 8 }
  expect make([cyan_paper(9, 0), cyan_paper(9, 0, inner: [200])], three_lines).table_of == [0, 0]
}

// Returns a paper whose cyan falls in a straight line from `most`, with a level every `step`.
fn ramp_paper(most: Int, step: Int) -> Paper {
  paper_of(
    ColorTable.filled_by(grid_by(step), at => [u8(most * (255 - at.red) / 255), 0, 0, 0]),
    tolerance: 12,
  )
}

test "a paper with few entries shares with one that has many" {
  // A ramp from 108 is within 9 of both.
  papers = [ramp_paper(100, step: 8), ramp_paper(116, step: 255)]
  expect make(papers, Printer { lines: 2, max_tables: 1, bits: 8 }).table_of == [0, 0]
}

test "identical papers don't share a table that's outside their tolerance" {
  twin = cyan_paper(100, 3, inner: [200])
  expect make([twin, twin], roomy).table_of == [0, 1]
}

test "too few tables is a failure that says what would fit" {
  papers = [cyan_paper(10, 1), cyan_paper(50, 1), cyan_paper(11, 1), cyan_paper(90, 1)]
  expect make(papers, Printer { lines: 2, max_tables: 2, bits: 8 }) fails TooFewTables {
    groups: [[0, 2], [1], [3]],
  }
}

test "every refusal names the fewest tables that are accepted, and the groups that get them" {
  var rng = random.new(each(0..200))
  papers = List.filled_by(rng.between(4, 9), _ => {
    paper_of(two_ink_source(edit rng), tolerance: u8(rng.between(5, 9)))
  })

  var refusals = List<List<Group>>()
  for max_tables in 1..=papers.size {
    chosen = make(papers, Printer { lines: 2, max_tables, bits: 8 }) catch TooFewTables(e) {
      expect refusals.size == max_tables - 1  // No smaller printer was accepted.
      refusals.push(e.groups)
      continue
    }

    if max_tables > refusals.size + 1 { continue }
    for groups in refusals {
      expect groups.size == max_tables
      expect positions(groups, papers.size) == chosen.table_of
    }
  }

  expect refusals.size < papers.size
}

type Few = Int where 2 <= it <= 4
type Variant = Int where 0 <= it <= 2

// The papers come from only a few sources, so that they often share.
data Recipe { variant: Variant, ink_limit: InkLimit, tolerance: u8 }

test "every plan keeps the rules" (
  recipes: [Recipe; 3],
  inner: [u8; 2],
  lines: Few,
  max_tables: Few,
) {
  papers = recipes.map(recipe => {
    source = random_source(grid_with(inner[..recipe.variant]), u8(recipe.variant))
    paper_of(source, recipe.ink_limit, recipe.tolerance)
  })

  chosen = make(papers, Printer { lines, max_tables, bits: 8 }) catch TooFewTables(e) {
    expect max_tables < e.groups.size <= papers.size
    return
  }

  expect chosen.tables.size <= max_tables and chosen.grid.levels.size == lines
  for at, paper in papers {
    reduced = chosen.tables[chosen.table_of[at]]
    expect reduced.grid.levels == chosen.grid.levels
    expect_protected(paper, reduced)
    if chosen.table_of.count(other => other == chosen.table_of[at]) > 1 {
      expect paper.tolerates(reduced)
    }
  }
}

test "papers share only if the rounded table suits them" {
  // With 4 bits, the amounts near these are 85 and 102.
  four_bits = Printer { ..roomy, bits: 4 }
  sharing = make([cyan_paper(95, 7), cyan_paper(96, 7)], four_bits)
  expect sharing.table_of == [0, 0] and sharing.tables[0].entries[0] == [102, 0, 0, 0]

  papers = [cyan_paper(95, 6), cyan_paper(96, 7)]
  expect make(papers, roomy).table_of == [0, 0]
  expect make(papers, four_bits).table_of == [0, 1]
  expect make(papers, Printer { ..four_bits, max_tables: 1 }) fails TooFewTables {
    groups: [[0], [1]],
  }
}

test "another paper's limit can keep a shared amount from going up, and that counts" {
  four_bits = Printer { ..roomy, bits: 4 }
  thin = cyan_paper(100, 15, ink_limit: 101)
  sharing = make([cyan_paper(100, 15), thin], four_bits)
  expect sharing.table_of == [0, 0] and sharing.tables[0].entries[0] == [85, 0, 0, 0]
  expect make([cyan_paper(100, 14), thin], four_bits).table_of == [0, 1]
}
