// Which grays have to be printed with black ink alone.
import server/scenarios { CommandResult, read_file, run_command, write_file }
import ../color_table { ColorTable }
import ../grid { gray }
import ../helpers { grid_with, shipping }
import ../inks { Inks, no_ink }
import ../main { expect_refusal, output_of, with_entry, with_papers, write_source }

// It has no black. Each colored ink follows its own axis, and runs out at `blank_from`.
fn fading(blank_from: u8) -> ColorTable {
  amounts: Map<u8, u8> = Map.of_pairs([(0, 255), (128, 60)])
  ColorTable.filled_by(grid_with([128, blank_from]), at => {
    [amounts.get(at.red) else 0, amounts.get(at.green) else 0, amounts.get(at.blue) else 0, 0]
  })
}

// The same inks on a grid that has no line where they run out.
fn fading_on_three_lines() -> ColorTable {
  ColorTable.filled_by(grid_with([128]), at => fading(240).lookup(at))
}

// It has colored inks for black, these inks for the grays that are listed, and no other ink.
fn film(inner: [u8], grays: [(u8, Inks)]) -> ColorTable {
  ColorTable.filled_by(grid_with(inner), at => {
    for (level, inks) in grays {
      if at == gray(level) { return inks }
    }

    if at == gray(0) { [90, 90, 90, 0] } else { no_ink }
  })
}

test "grays of colored inks keep them, though the lightest has no ink" with scenarios {
  with_papers("photo,photo.csv,765,2", () => {
    write_source("photo", fading(254))
    expect run_command("in --lines 3 --tables 1 --top 3 -o tables.json") == CommandResult {
      stdout: """
        Grid lines: 0 128 255

        paper  table  ink limit  entries cut  tolerance  worst  mean
        photo      1        765            0          2      0  0.00

        """,
    }

    expect read_file("tables.json") == output_of([shipping("photo", fading_on_three_lines())])
  })
}

test "a kept table may tint a gray with no ink that follows colored ones" with scenarios {
  with_papers("photo,photo.csv,765,8", () => {
    write_source("photo", fading(240))
    write_file("shipped.json", output_of([shipping("photo", fading_on_three_lines())]))
    expect run_command("in --lines 3 --tables 1 --keep shipped.json --top 1 -o tables.json")
      == CommandResult {
        stdout: """
          Grid lines: 0 128 255
          Kept: photo

          paper  table  ink limit  entries cut  tolerance  worst  mean
          photo      1        765            0          8      7  4.05

          Colors that shift most:
          paper  shift  rgb      wanted cmyk  printed cmyk
          photo      7  0,0,240  255,255,0,0  255,255,7,0

          """,
      }
  })
}

test "a kept table can't tint a gray with no ink that follows black-only ones" with scenarios {
  with_papers("plain,plain.csv,765,8", () => {
    source = with_entry(with_entry(fading(240), 0, [0, 0, 0, 255]), 21, [0, 0, 0, 60])
    tinted = ColorTable.filled_by(grid_with([128, 240, 248]), at => {
      if at == gray(248) { [2, 2, 2, 0] } else { source.lookup(at) }
    })

    write_source("plain", source)
    write_file("shipped.json", output_of([shipping("plain", tinted)]))
    expect_refusal(
      "in --lines 5 --tables 1 --keep shipped.json --top 0 -o out.json",
      2,
      "plain can't keep its table: it prints a black-only gray with colored ink. Try --redo plain",
    )
  })
}

test "a kept table can't tint the grays between a blank one and black ink" with scenarios {
  with_papers("film,film.csv,720,20", () => {
    write_source("film", film([100, 200], [(200, [0, 0, 0, 8])]))
    tinted = film([100, 150, 200], [(150, [2, 2, 2, 0]), (200, [0, 0, 0, 8])])
    write_file("shipped.json", output_of([shipping("film", tinted)]))
    expect_refusal(
      "in --lines 5 --tables 1 --keep shipped.json -o out.json",
      2,
      "film can't keep its table: it prints a black-only gray with colored ink. Try --redo film",
    )
  })
}

test "a kept table may tint those grays if the black ink is white's" with scenarios {
  with_papers("film,film.csv,720,20", () => {
    write_source("film", film([100], [(255, [0, 0, 0, 8])]))
    tinted = film([100, 150], [(150, [2, 2, 2, 0])])
    write_file("shipped.json", output_of([shipping("film", tinted)]))
    expect run_command("in --lines 4 --tables 1 --keep shipped.json -o tables.json")
      == CommandResult {
        stdout: """
          Grid lines: 0 100 150 255
          Kept: film

          paper  table  ink limit  entries cut  tolerance  worst  mean
          film       1        720            0         20      0  0.00  white cleared

          """,
      }
  })
}
