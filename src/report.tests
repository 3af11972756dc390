import ./helpers { grid_with, paper_of }
import ./shipped { Shipped, ShippedTable }

test "the largest errors are those that a sort would find" (errors: List<u8>, count: u8) {
  shifted = List.filled_by(errors.size, at => at).filter(at => errors[at] > 0)
  expect largest(errors, count) == shifted.sorted_by(at => -Int(errors[at])).first_items(count)
}

test "each paper is measured against its own table" {
  coarse = grid_with([])
  var bumpy = ColorTable.filled_by(grid_with([128]), _ => no_ink)
  bumpy.entries[1] = [9, 0, 0, 0]
  bumpy.entries[5] = [0, 30, 10, 0]
  bumpy.entries[9] = [0, 0, 0, 2]
  flat = ColorTable.filled_by(coarse, at => if at == white { no_ink } else { [5, 5, 5, 5] })
  papers = [
    paper_of(ColorTable.filled_by(coarse, _ => [5, 5, 5, 5]), name: "flat"),
    paper_of(bumpy, ink_limit: 20, tolerance: 14, name: "bumpy"),
  ]

  blank = ColorTable.filled_by(coarse, _ => no_ink)
  expect describe(papers, Plan { grid: coarse, tables: [blank, flat], table_of: [1, 0] }, 2) == """
    Grid lines: 0 255

    paper  table  ink limit  entries cut  tolerance  worst  mean
    flat       2       1020            0          0      0  0.00  white cleared
    bumpy      1         20            1         14     15  0.96  over tolerance

    Colors that shift most:
    paper  shift  rgb        wanted cmyk  printed cmyk
    bumpy     15  0,128,255  0,15,5,0     0,0,0,0
    bumpy      9  0,0,128    9,0,0,0      0,0,0,0

    """
}

test "an update lists who was kept, redone and dropped" {
  grid = grid_with([100])
  blank = ColorTable.filled_by(grid, _ => no_ink)
  var spot = blank
  spot.entries[13] = [0, 24, 0, 7]

  // Matte's source has no entry at the spot, and its nearest is halfway there.
  halfway = ColorTable.filled_by(grid_with([50]), _ => [9, 9, 9, 9])
  papers = ["gloss", "matte", "new", "satin", "card"].map(name => paper_of(halfway, name: name))
  tables = [
    ShippedTable { papers: ["satin", "plain", "card", "gloss"], reduced: blank },
    ShippedTable { papers: ["bond\n", "matte"], reduced: spot },
  ]

  update = Update { shipped: Shipped { grid, tables: copy tables[..] }, redo: ["card", "matte"] }
  text = describe(papers, Plan { grid, tables: [blank], table_of: [0, 0, 0, 0, 0] }, 0, update)
  expect text.cut_text("\n\npaper ").0 == """
    Grid lines: 0 100 255
    Kept: gloss, satin
    Redone: matte (moved 12), card (moved 0)
    Dropped: plain, bond\u{FFFD}
    """
}

test "a line that would name no paper is left out" {
  blank = ColorTable.filled_by(grid_with([]), _ => no_ink)
  (papers, plan) = ([paper_of(blank)], Plan { grid: blank.grid, tables: [blank], table_of: [0] })
  update = Update { shipped: Shipped { grid: blank.grid, tables: [] }, redo: [] }
  expect describe(papers, plan, 5, update) == describe(papers, plan, 5)
}
