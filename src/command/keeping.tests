// Updates of shipped tables, by --keep and --redo.
import server/scenarios { CommandResult, check_all_or_nothing, read_file, run_command, write_file }
import ../color_table { ColorTable }
import ../helpers { shipping }
import ../main {
  command, expect_refusal, keeping_command, old_output, output_of, smooth, with_entry, with_papers,
  write_source,
}

const five_levels: List<u8> = [50, 100, 180]

// It has a rich black, and a little more color in the dark entries around that.
fn photo() -> ColorTable {
  var source = with_entry(smooth(1.0), 0, [153, 153, 153, 255])
  for node in [1, 3, 4, 9, 10, 12, 13] {
    for ink in 0..3 { source.entries[node][ink] += 3 }
  }

  source
}

// Its pure black is a little short of solid.
fn smooth_with_pale_black() -> ColorTable {
  with_entry(smooth(2.4, black_share: 1.0), 0, [0, 0, 0, 250])
}

test "a kept table is written as it was, unless its paper is redone" with scenarios {
  with_papers("plain,plain.csv,400,3", () => {
    write_file("old.json", old_output)
    expect run_command(keeping_command).exit_code == 0
    expect read_file("out.json") == old_output.replace(`,"gone"`, "")
    expect run_command("{keeping_command} --redo plain --redo plain").exit_code == 0
    expect read_file("out.json") == old_output.replace(`,"gone"`, "").replace("203,197", "200,200")
    expect read_file("old.json") == old_output
  })
}

test "papers are added to shipped tables, and keeping the result changes nothing" with scenarios {
  listed = """
    photo,photo.csv,700,6
    luster,luster.csv,700,40
    matte,matte.csv,600,32
    gloss,gloss.csv,720,30
    satin,satin.csv,700,30
    """

  with_papers(listed, () => {
    write_source("photo", photo())
    for (name, gain) in [("gloss", 1.3), ("satin", 1.34), ("luster", 1.55), ("matte", 1.6)] {
      write_source(name, smooth(gain, five_levels))
    }

    gloss = shipping("gloss satin", smooth(1.3))
    write_file("shipped.json", output_of([gloss, shipping("matte", smooth(1.6))]))
    expect run_command("in --lines 3 --tables 4 --keep shipped.json --top 1 -o tables.json")
      == CommandResult {
        stdout: """
          Grid lines: 0 100 255
          Kept: matte, gloss, satin

          paper   table  ink limit  entries cut  tolerance  worst   mean
          photo       3        700            1          6      0   0.00
          luster      2        700            0         40     31  13.58
          matte       2        600            0         32     31  14.55
          gloss       1        720            0         30     27  10.34
          satin       1        700            0         30     26  11.93

          Colors that shift most:
          paper   shift  rgb      wanted cmyk    printed cmyk
          luster     31  0,0,180  245,245,33,23  214,214,27,40
          matte      31  0,0,180  245,245,31,22  214,214,27,40
          gloss      27  0,0,180  247,247,46,34  220,220,35,49
          satin      26  0,0,180  246,246,44,32  220,220,35,49

          """,
      }

    written = output_of([
      gloss,
      shipping("luster matte", smooth(1.6)),
      shipping("photo", with_entry(photo(), 0, [148, 149, 148, 255])),
    ])

    expect read_file("tables.json") == written
    expect run_command("in --lines 3 --tables 3 --keep tables.json --top 0 -o again.json")
      == CommandResult {
        stdout: """
          Grid lines: 0 100 255
          Kept: photo, luster, matte, gloss, satin

          paper   table  ink limit  entries cut  tolerance  worst   mean
          photo       3        700            1          6      0   0.00
          luster      2        700            0         40     31  13.58
          matte       2        600            0         32     31  14.55
          gloss       1        720            0         30     27  10.34
          satin       1        700            0         30     26  11.93

          """,
      }

    expect read_file("again.json") == written
    expect_refusal(
      "in --lines 3 --tables 3 --keep tables.json -o ./tables.json",
      2,
      `"tables.json": the output would replace it`,
    )
    expect_refusal(
      "in --lines 3 --tables 1 --keep shipped.json -o tables.json",
      1,
      "found no way to fit the papers in --tables 1 within their tolerances. "
        + "They fit in 3: gloss + satin, luster + matte, photo",
    )
    expect read_file("tables.json") == written
  })
}

test "a limit, a tinted gray or a lighter black keeps a new paper out" with scenarios {
  listed = """
    gloss,gloss.csv,720,8
    matte,matte.csv,720,8
    plain,plain.csv,720,8
    thin,thin.csv,619,8
    card,card.csv,720,8
    bond,bond.csv,720,8
    film,film.csv,620,8
    """

  with_papers(listed, () => {
    (gloss, matte) = (smooth(1.0), with_entry(smooth(1.6), 13, [2, 2, 2, 115]))
    write_source("gloss", gloss)
    write_source("matte", matte)
    write_source("plain", smooth_with_pale_black())
    write_source("thin", gloss)
    write_source("card", smooth(1.6))
    write_source("bond", smooth(2.4, black_share: 1.0))
    write_source("film", with_entry(gloss, 0, [0, 0, 0, 247]))
    write_file("shipped.json", output_of([
      shipping("gloss", gloss),
      shipping("matte", matte),
      shipping("plain", smooth_with_pale_black()),
    ]))
    expect run_command("in --lines 3 --tables 6 --keep shipped.json --top 1 -o tables.json")
      == CommandResult {
        stdout: """
          Grid lines: 0 100 255
          Kept: gloss, matte, plain

          paper  table  ink limit  entries cut  tolerance  worst  mean
          gloss      1        720            0          8      0  0.00
          matte      2        720            0          8      0  0.00
          plain      3        720            0          8      0  0.00
          thin       4        619            3          8      0  0.00
          card       5        720            0          8      0  0.00
          bond       6        720            0          8      0  0.00
          film       1        620            0          8      8  0.30

          Colors that shift most:
          paper  shift  rgb    wanted cmyk  printed cmyk
          film       8  0,0,0  0,0,0,247    0,0,0,255

          """,
      }
  })
}

test "a kept paper that's alone and over its tolerance is warned of, and stays alone"
    with scenarios {
  with_papers("gloss,gloss.csv,720,2\nsatin,satin.csv,700,8", () => {
    write_source("gloss", smooth(1.3, five_levels))
    write_source("satin", smooth(1.34))
    gloss = shipping("gloss", smooth(1.3))
    write_file("shipped.json", output_of([gloss]))
    expect run_command("in --lines 3 --tables 2 --keep shipped.json --top 1 -o tables.json")
      == CommandResult {
        stdout: """
          Grid lines: 0 100 255
          Kept: gloss

          paper  table  ink limit  entries cut  tolerance  worst   mean
          gloss      1        720            0          2     27  10.34  over tolerance
          satin      2        700            0          8      0   0.00

          Colors that shift most:
          paper  shift  rgb      wanted cmyk    printed cmyk
          gloss     27  0,0,180  247,247,46,34  220,220,35,49

          """,
        stderr: "refit: warning: gloss is over its tolerance, even with a table of its own\n",
      }

    expect read_file("tables.json") == output_of([gloss, shipping("satin", smooth(1.34))])
  })
}

test "a paper whose limit was lowered has to be redone" with scenarios {
  with_papers("matte,matte.csv,480,30\ngloss,gloss.csv,720,8\nsatin,satin.csv,700,8", () => {
    for (name, gain) in [("gloss", 1.3), ("satin", 1.34), ("matte", 1.6)] {
      write_source(name, smooth(gain))
    }

    write_file("shipped.json", output_of([
      shipping("plain", smooth_with_pale_black()),
      shipping("matte", smooth(1.6)),
      shipping("gloss satin", smooth(1.3)),
    ]))
    expect_refusal(
      "in --lines 3 --tables 3 --keep shipped.json -o tables.json",
      2,
      "matte can't keep its table: it has an entry over the paper's ink limit. Try --redo matte",
    )
    expect run_command(
      "in --lines 3 --tables 2 --keep shipped.json --redo matte --top 0 -o tables.json"
    )
      == CommandResult {
        stdout: """
          Grid lines: 0 100 255
          Kept: gloss, satin
          Redone: matte (moved 15)
          Dropped: plain

          paper  table  ink limit  entries cut  tolerance  worst  mean
          matte      2        480            3         30      0  0.00
          gloss      1        720            0          8      0  0.00
          satin      1        700            0          8      3  1.63

          """,
      }
  })
}

test "each kept paper that's refused is named, with a check and a remedy" with scenarios {
  with_papers("gone,plain.csv,400,2\nplain,plain.csv,399,9", () => {
    write_file("old.json", old_output)
    expect_refusal(
      keeping_command,
      2,
      "gone can't keep its table: it's outside the paper's tolerance. Try --redo gone\nrefit: "
        + "plain can't keep its table: it has an entry over the paper's ink limit. Try --redo plain",
    )
  })
}

test "an edited table can't ink white or tint a gray" with scenarios {
  (entry, edited, failure) = each(
    ("[0,0,0,0]", "[0,0,0,1]", "it prints white with ink"),
    ("[0,0,0,255]", "[0,1,0,255]", "it prints a black-only gray with colored ink"),
  )

  with_papers("plain,plain.csv,400,9", () => {
    write_file("old.json", old_output.replace(entry, edited))
    expect_refusal(keeping_command, 2, "plain can't keep its table: {failure}. Try --redo plain")
  })
}

test "a file that can't be kept is named, with the reason" with scenarios {
  with_papers("plain,plain.csv,400,3", () => {
    expect_refusal(keeping_command, 2, `"old.json": no such file or folder`)
    for (part, edited, reason) in [
      ("[0,255]", "[0,254]", "the grid doesn't rise from 0 to 255"),
      ("[203,197,0,0],", "", "table 1 needs 8 entries, and has 7"),
      ("203", "256", `"tables[0].entries[1][0]": must be 0 to 255`),
      ("gone", "plain", "the paper plain is named twice"),
    ] {
      write_file("old.json", old_output.replace(part, edited))
      expect_refusal(keeping_command, 2, "\"old.json\": {reason}")
    }

    expect_refusal("{command} --keep ./out.json", 2, `"./out.json": the output would replace it`)
  })
}

test "the options have to agree with the kept file" with scenarios {
  with_papers("plain,plain.csv,400,3\nnew,plain.csv,400,3", () => {
    write_file("old.json", old_output)
    expect_refusal(
      "in --lines 3 --tables 2 -o out.json --keep old.json",
      2,
      `"old.json": its grid has 2 lines, but --lines is 3`,
    )
    expect_refusal("{keeping_command} --redo new", 2, "--redo new: that paper isn't in old.json")
    expect_refusal(
      "{keeping_command} --redo gone",
      2,
      "--redo gone: that paper isn't in papers.csv",
    )
    expect_refusal("{command} --redo plain", 2, "--redo needs --keep (see --help)")
  })
}

test "whatever fails in an update, the output is the old one or the new one" with scenarios {
  with_papers("plain,plain.csv,400,3", () => {
    write_file("old.json", old_output)
    check_all_or_nothing(keeping_command)
  })
}
