import ./helpers { grid_with, paper_of }

test "the largest errors are those that a sort would find" (errors: List<u8>, count: u8) {
  shifted = List.filled_by(errors.size, at => at).filter(at => errors[at] > 0)
  expect largest(errors, count) == shifted.sorted_by(at => -Int(errors[at])).first_items(count)
}

test "each paper is measured against its own table" {
  coarse = grid_with([])
  var bumpy = ColorTable.filled_by(grid_with([128]), _ => no_ink)
  bumpy.entries[1] = [9, 0, 0, 0]
  bumpy.entries[5] = [0, 30, 10, 0]
  bumpy.entries[9] = [0, 0, 0, 2]
  flat = ColorTable.filled_by(coarse, at => if at == white { no_ink } else { [5, 5, 5, 5] })
  papers = [
    paper_of(ColorTable.filled_by(coarse, _ => [5, 5, 5, 5]), name: "flat"),
    paper_of(bumpy, ink_limit: 20, tolerance: 14, name: "bumpy"),
  ]

  blank = ColorTable.filled_by(coarse, _ => no_ink)
  expect describe(papers, Plan { grid: coarse, tables: [blank, flat], table_of: [1, 0] }, 2) == """
    Grid lines: 0 255

    paper  table  ink limit  entries cut  tolerance  worst  mean
    flat       2       1020            0          0      0  0.00  white cleared
    bumpy      1         20            1         14     15  0.96  over tolerance

    Colors that shift most:
    paper  shift  rgb        wanted cmyk  printed cmyk
    bumpy     15  0,128,255  0,15,5,0     0,0,0,0
    bumpy      9  0,0,128    9,0,0,0      0,0,0,0

    """
}
