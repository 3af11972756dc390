// These tests run the real main on a simulated machine.
import server/scenarios {
  CommandResult, check_all_or_nothing, read_file, run_command, start_command, write_file,
}
import ./color_table { ColorTable }
import ./grid { gray }
import ./helpers { blown_up, csv_of, grid_with, separated, shipping }
import ./inks { Inks }
import ./shipped { ShippedTable }

const header = "paper,file,ink_limit,tolerance\n"

// Its white has a little yellow in it, and its red has 500 in all.
const plain = """
  r,g,b,c,m,y,k
  0,0,0,0,0,0,255
  0,0,255,200,200,0,0
  0,255,0,200,0,200,0
  0,255,255,200,0,0,0
  255,0,0,0,250,250,0
  255,0,255,0,200,0,0
  255,255,0,0,0,200,0
  255,255,255,0,0,3,0
  """

const command = "in --lines 2 --tables 2 -o out.json"

// Runs a test's commands on a machine that has these rows in its list of papers.
fn with_papers(rows: Str, scene: fn()) {
  list = header + rows
  scenarios.run(
    main,
    autostart: false,
    files: [("in/papers.csv", list), ("in/plain.csv", plain), ("out.json", "earlier")],
    scene,
  )
}

fn expect_refusal(arguments: Str, exit_code: u8, message: Str) {
  expect run_command(arguments) == CommandResult { exit_code, stderr: "refit: {message}\n" }
  expect read_file("out.json") == "earlier"
}

test "the output has the grid, and each table with its papers" with scenarios {
  with_papers("plain,plain.csv,400,0", () => {
    expect run_command(command) == CommandResult {
      stdout: """
        Grid lines: 0 255

        paper  table  ink limit  entries cut  tolerance  worst  mean
        plain      1        400            1          0      0  0.00  white cleared

        """,
    }

    expect read_file("out.json")
      == `{"grid":[0,255],"tables":[{"papers":["plain"],"entries":[[0,0,0,255],[200,200,0,0],`
        + `[200,0,200,0],[200,0,0,0],[0,200,200,0],[0,200,0,0],[0,0,200,0],[0,0,0,0]]}]}`
        + "\n"
  })
}

test "a paper that misses its tolerance alone is written, with a warning" with scenarios {
  with_papers("spot,spot.csv,400,1", () => {
    var spot = ColorTable.filled_by(grid_with([128]), _ => [0, 0, 0, 0])
    spot.entries[13] = [0, 0, 0, 80]
    write_file("in/spot.csv", csv_of(spot))
    result = run_command("{command} --top 1")
    expect result.exit_code == 0
    expect result.stdout.ends_with("spot      80  128,128,128  0,0,0,80     0,0,0,0\n")
    expect result.stderr
      == "refit: warning: spot is over its tolerance, even with a table of its own\n"
    expect read_file("out.json") != "earlier"
  })
}

test "similar papers are listed under one table" with scenarios {
  with_papers("a,plain.csv,500,1\nthin,plain.csv,100,1\nb,plain.csv,499,1", () => {
    expect run_command(command).exit_code == 0
    written = read_file("out.json") else ""
    expect written.contains(`"tables":[{"papers":["a","b"],"entries":[[0,0,0,255],`)
    expect written.contains(`{"papers":["thin"],"entries":[[0,0,0,100],`)
  })
}

test "nothing is written if the printer has too few tables" with scenarios {
  with_papers("a,plain.csv,500,1\nthin,plain.csv,100,1\nb,plain.csv,499,1", () => {
    expect_refusal(
      "in --lines 2 --tables 1 -o out.json",
      1,
      "found no way to fit the papers in --tables 1 within their tolerances. They fit in 2: a + b, thin",
    )
  })
}

// Each paper's name, and how much cyan and magenta it uses. Putting each in the first group that
// takes it makes four groups, but three will do.
const seven: List<(Text, u8, u8)> = [
  ("a", 130, 130),
  ("b", 120, 120),
  ("c", 100, 120),
  ("d", 100, 130),
  ("e", 130, 140),
  ("f", 110, 130),
  ("g", 110, 110),
]

test "the refusal names the fewest tables, and the groups that they'd have" with scenarios {
  with_papers(seven.map(((name, _, _)) => "{name},{name}.csv,720,7\n").join(""), () => {
    for (name, cyan, magenta) in seven {
      source = ColorTable.filled_by(grid_with([]), at => {
        [if at.red == 0 { cyan } else { 0 }, if at.green == 0 { magenta } else { 0 }, 0, 0]
      })

      write_file("in/{name}.csv", csv_of(source))
    }

    for tables in [1, 2] {
      expect_refusal(
        "in --lines 2 --tables {tables} -o out.json",
        1,
        "found no way to fit the papers in --tables {tables} within their tolerances. "
          + "They fit in 3: a + e, b + g, c + d + f",
      )
    }

    expect run_command("in --lines 2 --tables 3 --top 0 -o out.json") == CommandResult {
      stdout: """
        Grid lines: 0 255

        paper  table  ink limit  entries cut  tolerance  worst  mean
        a          1        720            0          7      5  2.50
        b          2        720            0          7      5  3.75
        c          3        720            0          7      7  4.25
        d          3        720            0          7      3  2.25
        e          1        720            0          7      5  2.50
        f          3        720            0          7      7  4.25
        g          2        720            0          7      5  3.75

        """,
    }
  })
}

// Writes a smooth source that's blown up from the `coarse` inner lines to the `dense` ones.
fn write_blown_up(file: Str, coarse: [u8], dense: [u8], gain: F64) {
  hidden = ColorTable.filled_by(grid_with(coarse), at => separated(at, gain, black_share: 0.7))
  write_file("in/{file}", csv_of(blown_up(hidden, grid_with(dense))))
}

const every_32: List<u8> = [32, 64, 96, 128, 160, 192, 224]

test "a source that four lines hold exactly gets those lines" with scenarios {
  with_papers("plain,plain.csv,720,0", () => {
    write_blown_up("plain.csv", [42, 128], [42, 85, 128, 170, 213], gain: 2.2)
    expect run_command("in --lines 4 --tables 1 -o out.json") == CommandResult {
      stdout: """
        Grid lines: 0 42 128 255

        paper  table  ink limit  entries cut  tolerance  worst  mean
        plain      1        720            0          0      0  0.00

        """,
    }
  })
}

test "a source that five lines hold exactly gets those lines" with scenarios {
  with_papers("plain,plain.csv,720,0", () => {
    write_blown_up("plain.csv", [32, 96, 160], every_32, gain: 2.2)
    expect run_command("in --lines 5 --tables 1 -o out.json") == CommandResult {
      stdout: """
        Grid lines: 0 32 96 160 255

        paper  table  ink limit  entries cut  tolerance  worst  mean
        plain      1        720            0          0      0  0.00

        """,
    }
  })
}

test "two papers get the grid on which they can share an exact table" with scenarios {
  with_papers("matte,matte.csv,720,0\ncard,card.csv,700,0", () => {
    for file in ["matte.csv", "card.csv"] { write_blown_up(file, [64, 128], every_32, gain: 1.8) }
    expect run_command("in --lines 4 --tables 1 -o out.json") == CommandResult {
      stdout: """
        Grid lines: 0 64 128 255

        paper  table  ink limit  entries cut  tolerance  worst  mean
        matte      1        720            0          0      0  0.00
        card       1        700            0          0      0  0.00

        """,
    }
  })
}

test "bad input is named, and the last output is kept" with scenarios {
  with_papers("plain,plain.csv,400,0\nmatte,matte.csv,400,0", () => {
    expect_refusal(command, 2, `"in/matte.csv": no such file or folder`)
    write_file("in/matte.csv", plain.replace("255,0,0,0,250", "255,0,0,0,256"))
    expect_refusal(command, 2, `"matte.csv": m: must be from 0 to 255, on line 6`)
    write_file("in/papers.csv", header + "plain,../out.json,400,0")
    expect_refusal(command, 2, `"../out.json": isn't a path inside the papers' folder`)
    write_file("in/papers.csv", header)
    expect_refusal(command, 2, `"papers.csv": no papers are listed`)
  })
}

test "a paper's file can be named in any way that stays inside the folder" with scenarios {
  name = each("./plain.csv", "more/plain.csv", "./more//plain.csv")
  with_papers("plain,{name},400,0", () => {
    write_file("in/more/plain.csv", plain)
    expect run_command(command).exit_code == 0
  })
}

test "the output can't replace an input" with scenarios {
  name = each("papers.csv", "plain.csv", "second.csv", "./third.csv")
  with_papers("plain,plain.csv,400,0\nsecond,second.csv,400,0\nthird,./third.csv,400,0", () => {
    write_file("in/second.csv", plain)
    write_file("in/third.csv", plain)
    before = read_file("in/{name}")
    expect_refusal(
      "in --lines 2 --tables 2 -o in/{name}",
      2,
      "\"{name}\": the output would replace it",
    )
    expect read_file("in/{name}") == before
  })
}

test "an output that can't be written is an error" with scenarios {
  with_papers("plain,plain.csv,400,0", () => {
    expect_refusal(
      "in --lines 2 --tables 2 -o gone/out.json",
      3,
      `"gone/out.json": no such file or folder`,
    )
  })
}

test "a run that can't print its report keeps the last output" with scenarios {
  with_papers("plain,plain.csv,400,0", () => {
    process = start_command(command)
    process.close_output()
    expect process.wait_for_exit(10s) == 3
    expect read_file("out.json") == "earlier"
    expect process.stderr()
      == "refit: the report couldn't be printed, so the tables weren't written: "
        + "\"standard output\": it's closed\n"
  })
}

test "a printer needs at least two lines and one table" with scenarios {
  with_papers("plain,plain.csv,400,0", () => {
    expect run_command("in --lines 1 --tables 2 -o out.json").exit_code == 2
    expect run_command("in --lines 2 --tables 0 -o out.json").exit_code == 2
  })
}

test "whatever fails, the output is the old one or the new one" with scenarios {
  with_papers("plain,plain.csv,400,0", () => check_all_or_nothing(command))
}

// It's `plain` under a limit of 400, apart from a little more cyan in blue.
const old_output = `{"grid":[0,255],"tables":[{"papers":["plain","gone"],"entries":[[0,0,0,255],`
  + `[203,197,0,0],[200,0,200,0],[200,0,0,0],[0,200,200,0],[0,200,0,0],[0,0,200,0],[0,0,0,0]]}]}`
  + "\n"

const keeping_command = "{command} --keep old.json"

test "a kept table is written as it was, unless its paper is redone" with scenarios {
  with_papers("plain,plain.csv,400,3", () => {
    write_file("old.json", old_output)
    expect run_command(keeping_command).exit_code == 0
    expect read_file("out.json") == old_output.replace(`,"gone"`, "")
    expect run_command("{keeping_command} --redo plain --redo plain").exit_code == 0
    expect read_file("out.json") == old_output.replace(`,"gone"`, "").replace("203,197", "200,200")
    expect read_file("old.json") == old_output
  })
}

test "each kept paper that's refused is named, with a check and a remedy" with scenarios {
  with_papers("gone,plain.csv,400,2\nplain,plain.csv,399,9", () => {
    write_file("old.json", old_output)
    expect_refusal(
      keeping_command,
      2,
      "gone can't keep its table: it's outside the paper's tolerance. Try --redo gone\nrefit: "
        + "plain can't keep its table: it has an entry over the paper's ink limit. Try --redo plain",
    )
  })
}

test "an edited table can't ink white or tint a gray" with scenarios {
  (entry, edited, failure) = each(
    ("[0,0,0,0]", "[0,0,0,1]", "it prints white with ink"),
    ("[0,0,0,255]", "[0,1,0,255]", "it prints a black-only gray with colored ink"),
  )

  with_papers("plain,plain.csv,400,9", () => {
    write_file("old.json", old_output.replace(entry, edited))
    expect_refusal(keeping_command, 2, "plain can't keep its table: {failure}. Try --redo plain")
  })
}

test "a file that can't be kept is named, with the reason" with scenarios {
  with_papers("plain,plain.csv,400,3", () => {
    expect_refusal(keeping_command, 2, `"old.json": no such file or folder`)
    for (part, edited, reason) in [
      ("[0,255]", "[0,254]", "the grid doesn't rise from 0 to 255"),
      ("[203,197,0,0],", "", "table 1 needs 8 entries, and has 7"),
      ("203", "256", `"tables[0].entries[1][0]": must be 0 to 255`),
      ("gone", "plain", "the paper plain is named twice"),
    ] {
      write_file("old.json", old_output.replace(part, edited))
      expect_refusal(keeping_command, 2, "\"old.json\": {reason}")
    }

    expect_refusal("{command} --keep ./out.json", 2, `"./out.json": the output would replace it`)
  })
}

test "the options have to agree with the kept file" with scenarios {
  with_papers("plain,plain.csv,400,3\nnew,plain.csv,400,3", () => {
    write_file("old.json", old_output)
    expect_refusal(
      "in --lines 3 --tables 2 -o out.json --keep old.json",
      2,
      `"old.json": its grid has 2 lines, but --lines is 3`,
    )
    expect_refusal("{keeping_command} --redo new", 2, "--redo new: that paper isn't in old.json")
    expect_refusal(
      "{keeping_command} --redo gone",
      2,
      "--redo gone: that paper isn't in papers.csv",
    )
    expect_refusal("{command} --redo plain", 2, "--redo needs --keep (see --help)")
  })
}

test "whatever fails in an update, the output is the old one or the new one" with scenarios {
  with_papers("plain,plain.csv,400,3", () => {
    write_file("old.json", old_output)
    check_all_or_nothing(keeping_command)
  })
}

// Next come the cases of the ticket that added --keep.

fn smooth(gain: F64, inner: [u8] = [100], black_share: F64 = 0.7) -> ColorTable {
  ColorTable.filled_by(grid_with(inner), at => separated(at, gain, black_share))
}

fn with_entry(take source: ColorTable, node: Int, inks: Inks) -> ColorTable {
  source.entries[node] = inks
  source
}

fn write_source(name: Str, source: ColorTable) { write_file("in/{name}.csv", csv_of(source)) }

// Returns the output file that has these tables. It doesn't use the program's own encoder.
fn output_of(tables: [ShippedTable]) -> Text {
  levels = tables[0].reduced.grid.levels.map(level => "{level}").join(",")
  objects = tables.map(each => {
    names = each.papers.map(name => "\"{name}\"").join(",")
    entries = each.reduced.entries.map(inks => "[{inks[0]},{inks[1]},{inks[2]},{inks[3]}]")
    "\{\"papers\":[{names}],\"entries\":[{entries.join(",")}]}"
  })

  "\{\"grid\":[{levels}],\"tables\":[{objects.join(",")}]}\n"
}

const five_levels: List<u8> = [50, 100, 180]

// It has a rich black, and a little more color in the dark entries around that.
fn photo() -> ColorTable {
  var source = with_entry(smooth(1.0), 0, [153, 153, 153, 255])
  for node in [1, 3, 4, 9, 10, 12, 13] {
    for ink in 0..3 { source.entries[node][ink] += 3 }
  }

  source
}

test "papers are added to shipped tables, and keeping the result changes nothing" with scenarios {
  listed = """
    photo,photo.csv,700,6
    luster,luster.csv,700,40
    matte,matte.csv,600,32
    gloss,gloss.csv,720,30
    satin,satin.csv,700,30
    """

  with_papers(listed, () => {
    write_source("photo", photo())
    for (name, gain) in [("gloss", 1.3), ("satin", 1.34), ("luster", 1.55), ("matte", 1.6)] {
      write_source(name, smooth(gain, five_levels))
    }

    gloss = shipping("gloss satin", smooth(1.3))
    write_file("shipped.json", output_of([gloss, shipping("matte", smooth(1.6))]))
    expect run_command("in --lines 3 --tables 4 --keep shipped.json --top 1 -o tables.json")
      == CommandResult {
        stdout: """
          Grid lines: 0 100 255
          Kept: matte, gloss, satin

          paper   table  ink limit  entries cut  tolerance  worst   mean
          photo       3        700            1          6      0   0.00
          luster      2        700            0         40     31  13.58
          matte       2        600            0         32     31  14.55
          gloss       1        720            0         30     27  10.34
          satin       1        700            0         30     26  11.93

          Colors that shift most:
          paper   shift  rgb      wanted cmyk    printed cmyk
          luster     31  0,0,180  245,245,33,23  214,214,27,40
          matte      31  0,0,180  245,245,31,22  214,214,27,40
          gloss      27  0,0,180  247,247,46,34  220,220,35,49
          satin      26  0,0,180  246,246,44,32  220,220,35,49

          """,
      }

    written = output_of([
      gloss,
      shipping("luster matte", smooth(1.6)),
      shipping("photo", with_entry(photo(), 0, [148, 149, 148, 255])),
    ])

    expect read_file("tables.json") == written
    expect run_command("in --lines 3 --tables 3 --keep tables.json --top 0 -o again.json")
      == CommandResult {
        stdout: """
          Grid lines: 0 100 255
          Kept: photo, luster, matte, gloss, satin

          paper   table  ink limit  entries cut  tolerance  worst   mean
          photo       3        700            1          6      0   0.00
          luster      2        700            0         40     31  13.58
          matte       2        600            0         32     31  14.55
          gloss       1        720            0         30     27  10.34
          satin       1        700            0         30     26  11.93

          """,
      }

    expect read_file("again.json") == written
    expect_refusal(
      "in --lines 3 --tables 3 --keep tables.json -o ./tables.json",
      2,
      `"tables.json": the output would replace it`,
    )
    expect_refusal(
      "in --lines 3 --tables 1 --keep shipped.json -o tables.json",
      1,
      "found no way to fit the papers in --tables 1 within their tolerances. "
        + "They fit in 3: gloss + satin, luster + matte, photo",
    )
    expect read_file("tables.json") == written
  })
}

// Its pure black is a little short of solid.
fn smooth_with_pale_black() -> ColorTable {
  with_entry(smooth(2.4, black_share: 1.0), 0, [0, 0, 0, 250])
}

test "a limit, a tinted gray or a lighter black keeps a new paper out" with scenarios {
  listed = """
    gloss,gloss.csv,720,8
    matte,matte.csv,720,8
    plain,plain.csv,720,8
    thin,thin.csv,619,8
    card,card.csv,720,8
    bond,bond.csv,720,8
    film,film.csv,620,8
    """

  with_papers(listed, () => {
    (gloss, matte) = (smooth(1.0), with_entry(smooth(1.6), 13, [2, 2, 2, 115]))
    write_source("gloss", gloss)
    write_source("matte", matte)
    write_source("plain", smooth_with_pale_black())
    write_source("thin", gloss)
    write_source("card", smooth(1.6))
    write_source("bond", smooth(2.4, black_share: 1.0))
    write_source("film", with_entry(gloss, 0, [0, 0, 0, 247]))
    write_file("shipped.json", output_of([
      shipping("gloss", gloss),
      shipping("matte", matte),
      shipping("plain", smooth_with_pale_black()),
    ]))
    expect run_command("in --lines 3 --tables 6 --keep shipped.json --top 1 -o tables.json")
      == CommandResult {
        stdout: """
          Grid lines: 0 100 255
          Kept: gloss, matte, plain

          paper  table  ink limit  entries cut  tolerance  worst  mean
          gloss      1        720            0          8      0  0.00
          matte      2        720            0          8      0  0.00
          plain      3        720            0          8      0  0.00
          thin       4        619            3          8      0  0.00
          card       5        720            0          8      0  0.00
          bond       6        720            0          8      0  0.00
          film       1        620            0          8      8  0.30

          Colors that shift most:
          paper  shift  rgb    wanted cmyk  printed cmyk
          film       8  0,0,0  0,0,0,247    0,0,0,255

          """,
      }
  })
}

test "a paper whose limit was lowered has to be redone" with scenarios {
  with_papers("matte,matte.csv,480,30\ngloss,gloss.csv,720,8\nsatin,satin.csv,700,8", () => {
    for (name, gain) in [("gloss", 1.3), ("satin", 1.34), ("matte", 1.6)] {
      write_source(name, smooth(gain))
    }

    write_file("shipped.json", output_of([
      shipping("plain", smooth_with_pale_black()),
      shipping("matte", smooth(1.6)),
      shipping("gloss satin", smooth(1.3)),
    ]))
    expect_refusal(
      "in --lines 3 --tables 3 --keep shipped.json -o tables.json",
      2,
      "matte can't keep its table: it has an entry over the paper's ink limit. Try --redo matte",
    )
    expect run_command(
      "in --lines 3 --tables 2 --keep shipped.json --redo matte --top 0 -o tables.json"
    )
      == CommandResult {
        stdout: """
          Grid lines: 0 100 255
          Kept: gloss, satin
          Redone: matte (moved 15)
          Dropped: plain

          paper  table  ink limit  entries cut  tolerance  worst  mean
          matte      2        480            3         30      0  0.00
          gloss      1        720            0          8      0  0.00
          satin      1        700            0          8      3  1.63

          """,
      }
  })
}

test "a kept paper that's alone and over its tolerance is warned of, and stays alone"
    with scenarios {
  with_papers("gloss,gloss.csv,720,2\nsatin,satin.csv,700,8", () => {
    write_source("gloss", smooth(1.3, five_levels))
    write_source("satin", smooth(1.34))
    gloss = shipping("gloss", smooth(1.3))
    write_file("shipped.json", output_of([gloss]))
    expect run_command("in --lines 3 --tables 2 --keep shipped.json --top 1 -o tables.json")
      == CommandResult {
        stdout: """
          Grid lines: 0 100 255
          Kept: gloss

          paper  table  ink limit  entries cut  tolerance  worst   mean
          gloss      1        720            0          2     27  10.34  over tolerance
          satin      2        700            0          8      0   0.00

          Colors that shift most:
          paper  shift  rgb      wanted cmyk    printed cmyk
          gloss     27  0,0,180  247,247,46,34  220,220,35,49

          """,
        stderr: "refit: warning: gloss is over its tolerance, even with a table of its own\n",
      }

    expect read_file("tables.json") == output_of([gloss, shipping("satin", smooth(1.34))])
  })
}

test "--bits takes only a whole number from 1 to 8" with scenarios {
  with_papers("plain,plain.csv,400,0", () => {
    for bits in ["0", "9", "-1", "4.0", "four", "99999999999999999999", ""] {
      result = run_command("{command} --bits {bits}")
      expect result.exit_code == 2 and result.stdout == "" and result.stderr.contains("--bits")
      expect read_file("out.json") == "earlier"
    }
  })
}

test "rounding doesn't take an entry over the ink limit" with scenarios {
  with_papers("plain,plain.csv,400,99", () => {
    expect run_command("{command} --bits 4").exit_code == 0
    expect read_file("out.json")
      == `{"grid":[0,255],"tables":[{"papers":["plain"],"entries":[[0,0,0,255],[204,187,0,0],`
        + `[204,0,187,0],[204,0,0,0],[0,204,187,0],[0,204,0,0],[0,0,204,0],[0,0,0,0]]}]}`
        + "\n"
  })
}

test "a table that shipped with more bits has to be redone" with scenarios {
  with_papers("plain,plain.csv,400,99", () => {
    write_file("old.json", old_output)
    expect_refusal(
      "{keeping_command} --bits 4",
      2,
      "plain can't keep its table: it has an amount that can't be stored with this --bits. "
        + "Try --redo plain",
    )
    result = run_command("{keeping_command} --bits 4 --redo plain")
    expect result.exit_code == 0 and result.stdout.contains("Redone: plain (moved 13)\n")
  })
}

// Then the cases of the ticket that added --bits.

test "the report counts the rounding to 4 bits as error" with scenarios {
  with_papers("gloss,gloss.csv,720,10\nplain,plain.csv,600,10", () => {
    write_source("gloss", smooth(1.3))
    write_source("plain", smooth(2.2, black_share: 1.0))
    expect run_command("in --lines 3 --tables 2 --bits 4 --top 3 -o tables.json") == CommandResult {
      stdout: """
        Grid lines: 0 100 255

        paper  table  ink limit  entries cut  tolerance  worst  mean
        gloss      1        720            0         10      5  2.56
        plain      2        600            0         10      7  1.56

        Colors that shift most:
        paper  shift  rgb        wanted cmyk     printed cmyk
        gloss      5  0,0,100    183,183,73,102  187,187,68,102
        gloss      5  0,100,0    183,73,183,102  187,68,187,102
        gloss      5  0,100,100  183,73,73,102   187,68,68,102
        plain      7  0,0,100    146,146,31,85   153,153,34,85
        plain      7  0,100,0    146,31,146,85   153,34,153,85
        plain      7  0,100,100  146,31,31,85    153,34,34,85

        """,
    }
  })
}

test "ties go up with 6 bits, the result can be kept, and 8 bits round nothing" with scenarios {
  matte = """
    r,g,b,c,m,y,k
    0,0,0,0,0,0,250
    0,0,255,240,200,2,6
    0,255,0,229,1,242,0
    0,255,255,254,0,0,0
    255,0,0,0,231,243,43
    255,0,255,3,253,0,0
    255,255,0,0,42,255,0
    255,255,255,0,0,0,0
    """

  rounded = """
    Grid lines: 0 255

    paper  table  ink limit  entries cut  tolerance  worst  mean
    matte      1        720            0          4      2  1.50

    Colors that shift most:
    paper  shift  rgb        wanted cmyk   printed cmyk
    matte      2  0,0,255    240,200,2,6   239,202,4,8
    matte      2  0,255,0    229,1,242,0   231,0,243,0
    matte      2  255,0,0    0,231,243,43  0,231,243,45
    matte      2  255,0,255  3,253,0,0     4,255,0,0
    matte      2  255,255,0  0,42,255,0    0,40,255,0
    matte      1  0,0,0      0,0,0,250     0,0,0,251
    matte      1  0,255,255  254,0,0,0     255,0,0,0

    """

  with_papers("matte,matte.csv,720,4", () => {
    write_file("in/matte.csv", matte)
    expect run_command("in --lines 2 --tables 1 --bits 6 --top 8 -o tables.json")
      == CommandResult { stdout: rounded }
    expect read_file("tables.json")
      == `{"grid":[0,255],"tables":[{"papers":["matte"],"entries":[[0,0,0,251],[239,202,4,8],`
        + `[231,0,243,0],[255,0,0,0],[0,231,243,45],[4,255,0,0],[0,40,255,0],[0,0,0,0]]}]}`
        + "\n"
    expect run_command("in --lines 2 --tables 1 --bits 6 --keep tables.json --top 8 -o again.json")
      == CommandResult { stdout: rounded.replace("0 255\n", "0 255\nKept: matte\n") }
    expect read_file("again.json") == read_file("tables.json")
    expect run_command("in --lines 2 --tables 1 --bits 8 --top 8 -o tables.json") == CommandResult {
      stdout: """
        Grid lines: 0 255

        paper  table  ink limit  entries cut  tolerance  worst  mean
        matte      1        720            0          4      0  0.00

        """,
    }
  })
}

test "a paper that rounding takes over its tolerance is warned of" with scenarios {
  card = """
    r,g,b,c,m,y,k
    0,0,0,0,0,0,230
    0,0,255,255,128,0,0
    0,255,0,127,0,255,0
    0,255,255,255,0,0,0
    255,0,0,0,213,212,0
    255,0,255,0,255,42,0
    255,255,0,0,43,255,0
    255,255,255,0,0,0,0
    """

  warning = "refit: warning: card is over its tolerance, even with a table of its own\n"
  with_papers("card,card.csv,1020,20", () => {
    write_file("in/card.csv", card)
    expect run_command("in --lines 2 --tables 1 --bits 2 --top 8 -o tables.json") == CommandResult {
      stdout: """
        Grid lines: 0 255

        paper  table  ink limit  entries cut  tolerance  worst   mean
        card       1       1020            0         20     42  29.38  over tolerance

        Colors that shift most:
        paper  shift  rgb        wanted cmyk  printed cmyk
        card      42  0,0,255    255,128,0,0  255,170,0,0
        card      42  0,255,0    127,0,255,0  85,0,255,0
        card      42  255,0,0    0,213,212,0  0,255,170,0
        card      42  255,0,255  0,255,42,0   0,255,0,0
        card      42  255,255,0  0,43,255,0   0,85,255,0
        card      25  0,0,0      0,0,0,230    0,0,0,255

        """,
      stderr: warning,
    }

    expect run_command("in --lines 2 --tables 1 --bits 1 --top 8 -o tables.json") == CommandResult {
      stdout: """
        Grid lines: 0 255

        paper  table  ink limit  entries cut  tolerance  worst   mean
        card       1       1020            0         20    127  50.88  over tolerance

        Colors that shift most:
        paper  shift  rgb        wanted cmyk  printed cmyk
        card     127  0,0,255    255,128,0,0  255,255,0,0
        card     127  0,255,0    127,0,255,0  0,0,255,0
        card      43  255,0,0    0,213,212,0  0,255,255,0
        card      43  255,255,0  0,43,255,0   0,0,255,0
        card      42  255,0,255  0,255,42,0   0,255,0,0
        card      25  0,0,0      0,0,0,230    0,0,0,255

        """,
      stderr: warning,
    }
  })
}

// The rest are the cases of the ticket about light grays and needless refusals.

// It has no black. Each colored ink follows its own axis, and runs out at `blank_from`.
fn fading(blank_from: u8) -> ColorTable {
  amounts: Map<u8, u8> = Map.of_pairs([(0, 255), (128, 60)])
  ColorTable.filled_by(grid_with([128, blank_from]), at => {
    [amounts.get(at.red) else 0, amounts.get(at.green) else 0, amounts.get(at.blue) else 0, 0]
  })
}

// The same inks on a grid that has no line where they run out.
fn fading_on_three_lines() -> ColorTable {
  ColorTable.filled_by(grid_with([128]), at => fading(240).lookup(at))
}

test "grays of colored inks keep them, though the lightest has no ink" with scenarios {
  with_papers("photo,photo.csv,765,2", () => {
    write_source("photo", fading(254))
    expect run_command("in --lines 3 --tables 1 --top 3 -o tables.json") == CommandResult {
      stdout: """
        Grid lines: 0 128 255

        paper  table  ink limit  entries cut  tolerance  worst  mean
        photo      1        765            0          2      0  0.00

        """,
    }

    expect read_file("tables.json") == output_of([shipping("photo", fading_on_three_lines())])
  })
}

test "a kept table may tint a gray with no ink that follows colored ones" with scenarios {
  with_papers("photo,photo.csv,765,8", () => {
    write_source("photo", fading(240))
    write_file("shipped.json", output_of([shipping("photo", fading_on_three_lines())]))
    expect run_command("in --lines 3 --tables 1 --keep shipped.json --top 1 -o tables.json")
      == CommandResult {
        stdout: """
          Grid lines: 0 128 255
          Kept: photo

          paper  table  ink limit  entries cut  tolerance  worst  mean
          photo      1        765            0          8      7  4.05

          Colors that shift most:
          paper  shift  rgb      wanted cmyk  printed cmyk
          photo      7  0,0,240  255,255,0,0  255,255,7,0

          """,
      }
  })
}

test "a kept table can't tint a gray with no ink that follows black-only ones" with scenarios {
  with_papers("plain,plain.csv,765,8", () => {
    source = with_entry(with_entry(fading(240), 0, [0, 0, 0, 255]), 21, [0, 0, 0, 60])
    tinted = ColorTable.filled_by(grid_with([128, 240, 248]), at => {
      if at == gray(248) { [2, 2, 2, 0] } else { source.lookup(at) }
    })

    write_source("plain", source)
    write_file("shipped.json", output_of([shipping("plain", tinted)]))
    expect_refusal(
      "in --lines 5 --tables 1 --keep shipped.json --top 0 -o out.json",
      2,
      "plain can't keep its table: it prints a black-only gray with colored ink. Try --redo plain",
    )
  })
}

// It has 204 of each colored ink that a corner of the cube needs, apart from cyan's own corner.
fn corners(cyan: u8) -> ColorTable {
  ColorTable {
    grid: grid_with([]),
    entries: [
      [0, 0, 0, 255],
      [204, 204, 0, 0],
      [204, 0, 204, 0],
      [cyan, 0, 0, 0],
      [0, 204, 204, 0],
      [0, 204, 0, 0],
      [0, 0, 204, 0],
      [0, 0, 0, 0],
    ],
  }
}

test "papers share a stored amount that isn't the nearest to their usual fit" with scenarios {
  with_papers("gloss,gloss.csv,720,14\nplain,plain.csv,720,30", () => {
    write_source("gloss", corners(105))
    write_source("plain", corners(133))
    expect run_command("in --lines 2 --tables 1 --bits 4 --top 3 -o tables.json") == CommandResult {
      stdout: """
        Grid lines: 0 255

        paper  table  ink limit  entries cut  tolerance  worst  mean
        gloss      1        720            0         14     14  1.75
        plain      1        720            0         30     14  1.75

        Colors that shift most:
        paper  shift  rgb        wanted cmyk  printed cmyk
        gloss     14  0,255,255  105,0,0,0    119,0,0,0
        plain     14  0,255,255  133,0,0,0    119,0,0,0

        """,
    }
  })
}

// Its black is pure, and each other corner has 117 of the colored inks that it needs.
fn bond(solid: u8) -> ColorTable {
  with_entry(
    ColorTable.filled_by(grid_with([]), at => {
      amounts = [at.red, at.green, at.blue].map(level => if level == 0 { u8(117) } else { 0 })
      [amounts[0], amounts[1], amounts[2], 0]
    }),
    0,
    [0, 0, 0, solid],
  )
}

test "a twin joins a kept table whose pure black was rounded down" with scenarios {
  with_papers("bond,bond.csv,720,8\ncopy,bond.csv,720,8\nthin,thin.csv,250,8", () => {
    write_source("bond", bond(248))
    write_source("thin", bond(255))
    write_file("shipped.json", output_of([shipping("bond", bond(247))]))
    expect run_command(
      "in --lines 2 --tables 1 --bits 6 --keep shipped.json --top 1 -o tables.json"
    )
      == CommandResult {
        stdout: """
          Grid lines: 0 255
          Kept: bond

          paper  table  ink limit  entries cut  tolerance  worst  mean
          bond       1        720            0          8      1  0.13
          copy       1        720            0          8      1  0.13
          thin       1        250            1          8      3  0.38

          Colors that shift most:
          paper  shift  rgb    wanted cmyk  printed cmyk
          bond       1  0,0,0  0,0,0,248    0,0,0,247
          copy       1  0,0,0  0,0,0,248    0,0,0,247
          thin       3  0,0,0  0,0,0,250    0,0,0,247

          """,
      }
  })
}

test "a paper whose own table would have a darker black gets that table" with scenarios {
  with_papers("bond,bond.csv,720,8\ndark,dark.csv,720,8", () => {
    write_source("bond", bond(248))
    write_source("dark", bond(249))
    write_file("shipped.json", output_of([shipping("bond", bond(247))]))
    expect run_command(
      "in --lines 2 --tables 2 --bits 6 --keep shipped.json --top 1 -o tables.json"
    )
      == CommandResult {
        stdout: """
          Grid lines: 0 255
          Kept: bond

          paper  table  ink limit  entries cut  tolerance  worst  mean
          bond       1        720            0          8      1  0.13
          dark       2        720            0          8      2  0.25

          Colors that shift most:
          paper  shift  rgb    wanted cmyk  printed cmyk
          bond       1  0,0,0  0,0,0,248    0,0,0,247
          dark       2  0,0,0  0,0,0,249    0,0,0,251

          """,
      }
  })
}
