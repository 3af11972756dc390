// How much ink the color black gets.
import server/scenarios { CommandResult, run_command, write_file }
import ../color_table { ColorTable }
import ../helpers { grid_with, shipping }
import ../main { output_of, with_entry, with_papers, write_source }

// Its black is pure, and each other corner has 117 of the colored inks that it needs.
fn bond(solid: u8) -> ColorTable {
  with_entry(
    ColorTable.filled_by(grid_with([]), at => {
      amounts = [at.red, at.green, at.blue].map(level => if level == 0 { u8(117) } else { 0 })
      [amounts[0], amounts[1], amounts[2], 0]
    }),
    0,
    [0, 0, 0, solid],
  )
}

test "a twin joins a kept table whose pure black was rounded down" with scenarios {
  with_papers("bond,bond.csv,720,8\ncopy,bond.csv,720,8\nthin,thin.csv,250,8", () => {
    write_source("bond", bond(248))
    write_source("thin", bond(255))
    write_file("shipped.json", output_of([shipping("bond", bond(247))]))
    expect run_command(
      "in --lines 2 --tables 1 --bits 6 --keep shipped.json --top 1 -o tables.json"
    )
      == CommandResult {
        stdout: """
          Grid lines: 0 255
          Kept: bond

          paper  table  ink limit  entries cut  tolerance  worst  mean
          bond       1        720            0          8      1  0.13
          copy       1        720            0          8      1  0.13
          thin       1        250            1          8      3  0.38

          Colors that shift most:
          paper  shift  rgb    wanted cmyk  printed cmyk
          bond       1  0,0,0  0,0,0,248    0,0,0,247
          copy       1  0,0,0  0,0,0,248    0,0,0,247
          thin       3  0,0,0  0,0,0,250    0,0,0,247

          """,
      }
  })
}

test "a paper whose own table would have a darker black gets that table" with scenarios {
  with_papers("bond,bond.csv,720,8\ndark,dark.csv,720,8", () => {
    write_source("bond", bond(248))
    write_source("dark", bond(249))
    write_file("shipped.json", output_of([shipping("bond", bond(247))]))
    expect run_command(
      "in --lines 2 --tables 2 --bits 6 --keep shipped.json --top 1 -o tables.json"
    )
      == CommandResult {
        stdout: """
          Grid lines: 0 255
          Kept: bond

          paper  table  ink limit  entries cut  tolerance  worst  mean
          bond       1        720            0          8      1  0.13
          dark       2        720            0          8      2  0.25

          Colors that shift most:
          paper  shift  rgb    wanted cmyk  printed cmyk
          bond       1  0,0,0  0,0,0,248    0,0,0,247
          dark       2  0,0,0  0,0,0,249    0,0,0,251

          """,
      }
  })
}
