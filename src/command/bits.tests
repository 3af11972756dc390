// Printers that store fewer bits.
import server/scenarios { CommandResult, read_file, run_command, write_file }
import ../color_table { ColorTable }
import ../helpers { grid_with }
import ../main {
  command, expect_refusal, keeping_command, news, old_output, smooth, with_papers, write_source,
}

// It has 204 of each colored ink that a corner of the cube needs, apart from cyan's own corner.
fn corners(cyan: u8) -> ColorTable {
  ColorTable {
    grid: grid_with([]),
    entries: [
      [0, 0, 0, 255],
      [204, 204, 0, 0],
      [204, 0, 204, 0],
      [cyan, 0, 0, 0],
      [0, 204, 204, 0],
      [0, 204, 0, 0],
      [0, 0, 204, 0],
      [0, 0, 0, 0],
    ],
  }
}

test "--bits takes only a whole number from 1 to 8" with scenarios {
  with_papers("plain,plain.csv,400,0", () => {
    for bits in ["0", "9", "-1", "4.0", "four", "99999999999999999999", ""] {
      result = run_command("{command} --bits {bits}")
      expect result.exit_code == 2 and result.stdout == "" and result.stderr.contains("--bits")
      expect read_file("out.json") == "earlier"
    }
  })
}

test "rounding doesn't take an entry over the ink limit" with scenarios {
  with_papers("plain,plain.csv,400,99", () => {
    expect run_command("{command} --bits 4").exit_code == 0
    expect read_file("out.json")
      == `{"grid":[0,255],"tables":[{"papers":["plain"],"entries":[[0,0,0,255],[204,187,0,0],`
        + `[204,0,187,0],[204,0,0,0],[0,204,187,0],[0,204,0,0],[0,0,204,0],[0,0,0,0]]}]}`
        + "\n"
  })
}

test "the report counts the rounding to 4 bits as error" with scenarios {
  with_papers("gloss,gloss.csv,720,10\nplain,plain.csv,600,10", () => {
    write_source("gloss", smooth(1.3))
    write_source("plain", smooth(2.2, black_share: 1.0))
    expect run_command("in --lines 3 --tables 2 --bits 4 --top 3 -o tables.json") == CommandResult {
      stdout: """
        Grid lines: 0 100 255

        paper  table  ink limit  entries cut  tolerance  worst  mean
        gloss      1        720            0         10      5  2.56
        plain      2        600            0         10      7  1.56

        Colors that shift most:
        paper  shift  rgb        wanted cmyk     printed cmyk
        gloss      5  0,0,100    183,183,73,102  187,187,68,102
        gloss      5  0,100,0    183,73,183,102  187,68,187,102
        gloss      5  0,100,100  183,73,73,102   187,68,68,102
        plain      7  0,0,100    146,146,31,85   153,153,34,85
        plain      7  0,100,0    146,31,146,85   153,34,153,85
        plain      7  0,100,100  146,31,31,85    153,34,34,85

        """,
    }
  })
}

test "ties go up with 6 bits, the result can be kept, and 8 bits round nothing" with scenarios {
  matte = """
    r,g,b,c,m,y,k
    0,0,0,0,0,0,250
    0,0,255,240,200,2,6
    0,255,0,229,1,242,0
    0,255,255,254,0,0,0
    255,0,0,0,231,243,43
    255,0,255,3,253,0,0
    255,255,0,0,42,255,0
    255,255,255,0,0,0,0
    """

  rounded = """
    Grid lines: 0 255

    paper  table  ink limit  entries cut  tolerance  worst  mean
    matte      1        720            0          4      2  1.50

    Colors that shift most:
    paper  shift  rgb        wanted cmyk   printed cmyk
    matte      2  0,0,255    240,200,2,6   239,202,4,8
    matte      2  0,255,0    229,1,242,0   231,0,243,0
    matte      2  255,0,0    0,231,243,43  0,231,243,45
    matte      2  255,0,255  3,253,0,0     4,255,0,0
    matte      2  255,255,0  0,42,255,0    0,40,255,0
    matte      1  0,0,0      0,0,0,250     0,0,0,251
    matte      1  0,255,255  254,0,0,0     255,0,0,0

    """

  with_papers("matte,matte.csv,720,4", () => {
    write_file("in/matte.csv", matte)
    expect run_command("in --lines 2 --tables 1 --bits 6 --top 8 -o tables.json")
      == CommandResult { stdout: rounded }
    expect read_file("tables.json")
      == `{"grid":[0,255],"tables":[{"papers":["matte"],"entries":[[0,0,0,251],[239,202,4,8],`
        + `[231,0,243,0],[255,0,0,0],[0,231,243,45],[4,255,0,0],[0,40,255,0],[0,0,0,0]]}]}`
        + "\n"
    expect run_command("in --lines 2 --tables 1 --bits 6 --keep tables.json --top 8 -o again.json")
      == CommandResult { stdout: rounded.replace("0 255\n", "0 255\nKept: matte\n") }
    expect read_file("again.json") == read_file("tables.json")
    expect run_command("in --lines 2 --tables 1 --bits 8 --top 8 -o tables.json") == CommandResult {
      stdout: """
        Grid lines: 0 255

        paper  table  ink limit  entries cut  tolerance  worst  mean
        matte      1        720            0          4      0  0.00

        """,
    }
  })
}

test "a paper that rounding takes over its tolerance is warned of" with scenarios {
  card = """
    r,g,b,c,m,y,k
    0,0,0,0,0,0,230
    0,0,255,255,128,0,0
    0,255,0,127,0,255,0
    0,255,255,255,0,0,0
    255,0,0,0,213,212,0
    255,0,255,0,255,42,0
    255,255,0,0,43,255,0
    255,255,255,0,0,0,0
    """

  warning = "refit: warning: card is over its tolerance, even with a table of its own\n"
  with_papers("card,card.csv,1020,20", () => {
    write_file("in/card.csv", card)
    expect run_command("in --lines 2 --tables 1 --bits 2 --top 8 -o tables.json") == CommandResult {
      stdout: """
        Grid lines: 0 255

        paper  table  ink limit  entries cut  tolerance  worst   mean
        card       1       1020            0         20     42  29.38  over tolerance

        Colors that shift most:
        paper  shift  rgb        wanted cmyk  printed cmyk
        card      42  0,0,255    255,128,0,0  255,170,0,0
        card      42  0,255,0    127,0,255,0  85,0,255,0
        card      42  255,0,0    0,213,212,0  0,255,170,0
        card      42  255,0,255  0,255,42,0   0,255,0,0
        card      42  255,255,0  0,43,255,0   0,85,255,0
        card      25  0,0,0      0,0,0,230    0,0,0,255

        """,
      stderr: warning,
    }

    expect run_command("in --lines 2 --tables 1 --bits 1 --top 8 -o tables.json") == CommandResult {
      stdout: """
        Grid lines: 0 255

        paper  table  ink limit  entries cut  tolerance  worst   mean
        card       1       1020            0         20    127  50.88  over tolerance

        Colors that shift most:
        paper  shift  rgb        wanted cmyk  printed cmyk
        card     127  0,0,255    255,128,0,0  255,255,0,0
        card     127  0,255,0    127,0,255,0  0,0,255,0
        card      43  255,0,0    0,213,212,0  0,255,255,0
        card      43  255,255,0  0,43,255,0   0,0,255,0
        card      42  255,0,255  0,255,42,0   0,255,0,0
        card      25  0,0,0      0,0,0,230    0,0,0,255

        """,
      stderr: warning,
    }
  })
}

test "papers share a stored amount that isn't the nearest to their usual fit" with scenarios {
  with_papers("gloss,gloss.csv,720,14\nplain,plain.csv,720,30", () => {
    write_source("gloss", corners(105))
    write_source("plain", corners(133))
    expect run_command("in --lines 2 --tables 1 --bits 4 --top 3 -o tables.json") == CommandResult {
      stdout: """
        Grid lines: 0 255

        paper  table  ink limit  entries cut  tolerance  worst  mean
        gloss      1        720            0         14     14  1.75
        plain      1        720            0         30     14  1.75

        Colors that shift most:
        paper  shift  rgb        wanted cmyk  printed cmyk
        gloss     14  0,255,255  105,0,0,0    119,0,0,0
        plain     14  0,255,255  133,0,0,0    119,0,0,0

        """,
    }
  })
}

test "a table that shipped with more bits has to be redone" with scenarios {
  with_papers("plain,plain.csv,400,99", () => {
    write_file("old.json", old_output)
    expect_refusal(
      "{keeping_command} --bits 4",
      2,
      "plain can't keep its table: it has an amount that can't be stored with this --bits. "
        + "Try --redo plain",
    )
    result = run_command("{keeping_command} --bits 4 --redo plain")
    expect result.exit_code == 0 and result.stdout.contains("Redone: plain (moved 13)\n")
  })
}

test "the program's own table is redone for fewer bits, within its limit" with scenarios {
  with_papers("news,news.csv,400,20", () => {
    write_file("in/news.csv", news)
    expect run_command("in --lines 2 --tables 1 -o tables.json") == CommandResult {
      stdout: """
        Grid lines: 0 255

        paper  table  ink limit  entries cut  tolerance  worst  mean
        news       1        400            2         20      0  0.00  white cleared

        """,
    }

    expect read_file("tables.json")
      == `{"grid":[0,255],"tables":[{"papers":["news"],"entries":[[0,0,0,238],[210,156,0,34],`
        + `[204,0,187,0],[221,0,0,0],[0,200,200,0],[0,204,0,0],[0,0,238,0],[0,0,0,0]]}]}`
        + "\n"

    update = "in --lines 2 --tables 1 --bits 4 --keep tables.json -o out.json"
    expect_refusal(
      update,
      2,
      "news can't keep its table: it has an amount that can't be stored with this --bits. "
        + "Try --redo news",
    )
    expect run_command("{update} --redo news") == CommandResult {
      stdout: """
        Grid lines: 0 255
        Redone: news (moved 13)

        paper  table  ink limit  entries cut  tolerance  worst  mean
        news       1        400            2         20     13  2.38  white cleared

        Colors that shift most:
        paper  shift  rgb      wanted cmyk   printed cmyk
        news      13  255,0,0  0,200,200,0   0,204,187,0
        news       6  0,0,255  210,156,0,34  204,153,0,34

        """,
    }
  })
}
