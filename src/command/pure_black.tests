// How much ink the color black gets.
import server/scenarios { CommandResult, run_command, write_file }
import ../color_table { ColorTable }
import ../helpers { grid_with, shipping }
import ../inks { Inks }
import ../main { expect_refusal, output_of, with_entry, with_papers, write_source }

// It has these inks for black. Each other corner has `amount` of the colored inks that it needs.
fn with_black(inks: Inks, amount: u8 = 120) -> ColorTable {
  colored = ColorTable.filled_by(grid_with([]), at => {
    amounts = [at.red, at.green, at.blue].map(level => if level == 0 { amount } else { 0 })
    [amounts[0], amounts[1], amounts[2], 0]
  })

  with_entry(colored, 0, inks)
}

// Its colored inks can be stored in 6 bits.
fn bond(solid: u8) -> ColorTable { with_black([0, 0, 0, solid], amount: 117) }

fn write_two_pure_and_one_rich() {
  write_source("matte", with_black([0, 0, 0, 250]))
  write_source("bond", with_black([0, 0, 0, 240]))
  write_source("photo", with_black([7, 6, 6, 255]))
}

test "a shared table has the darkest pure black, even for a paper with a rich one" with scenarios {
  with_papers("matte,matte.csv,720,12\nbond,bond.csv,720,12\nphoto,photo.csv,720,12", () => {
    write_two_pure_and_one_rich()
    expect run_command("in --lines 2 --tables 1 -o tables.json") == CommandResult {
      stdout: """
        Grid lines: 0 255

        paper  table  ink limit  entries cut  tolerance  worst  mean
        matte      1        720            0         12      0  0.00
        bond       1        720            0         12     10  1.25
        photo      1        720            0         12      7  0.88

        Colors that shift most:
        paper  shift  rgb    wanted cmyk  printed cmyk
        bond      10  0,0,0  0,0,0,240    0,0,0,250
        photo      7  0,0,0  7,6,6,255    0,0,0,250

        """,
    }
  })
}

// This is a limit that README.md gives. Bond and photo can't share without matte's darker black.
test "the same papers need another table if the lightest black is listed first" with scenarios {
  with_papers("bond,bond.csv,720,12\nmatte,matte.csv,720,12\nphoto,photo.csv,720,12", () => {
    write_two_pure_and_one_rich()
    expect_refusal(
      "in --lines 2 --tables 1 -o out.json",
      1,
      "found no way to fit the papers in --tables 1 within their tolerances. "
        + "They fit in 2: bond + matte, photo",
    )
  })
}

test "one paper's limit cuts another's pure black in the table that they share" with scenarios {
  with_papers("matte,matte.csv,720,12\nthin,thin.csv,244,12", () => {
    write_source("matte", with_black([0, 0, 0, 250]))
    write_source("thin", with_black([0, 0, 0, 236]))
    expect run_command("in --lines 2 --tables 1 -o tables.json") == CommandResult {
      stdout: """
        Grid lines: 0 255

        paper  table  ink limit  entries cut  tolerance  worst  mean
        matte      1        720            0         12      6  0.75
        thin       1        244            0         12      8  1.00

        Colors that shift most:
        paper  shift  rgb    wanted cmyk  printed cmyk
        matte      6  0,0,0  0,0,0,250    0,0,0,244
        thin       8  0,0,0  0,0,0,236    0,0,0,244

        """,
    }
  })
}

test "a twin joins a kept table whose pure black was rounded down" with scenarios {
  with_papers("bond,bond.csv,720,8\ncopy,bond.csv,720,8\nthin,thin.csv,250,8", () => {
    write_source("bond", bond(248))
    write_source("thin", bond(255))
    write_file("shipped.json", output_of([shipping("bond", bond(247))]))
    expect run_command(
      "in --lines 2 --tables 1 --bits 6 --keep shipped.json --top 1 -o tables.json"
    )
      == CommandResult {
        stdout: """
          Grid lines: 0 255
          Kept: bond

          paper  table  ink limit  entries cut  tolerance  worst  mean
          bond       1        720            0          8      1  0.13
          copy       1        720            0          8      1  0.13
          thin       1        250            1          8      3  0.38

          Colors that shift most:
          paper  shift  rgb    wanted cmyk  printed cmyk
          bond       1  0,0,0  0,0,0,248    0,0,0,247
          copy       1  0,0,0  0,0,0,248    0,0,0,247
          thin       3  0,0,0  0,0,0,250    0,0,0,247

          """,
      }
  })
}

test "a paper whose own table would have a darker black gets that table" with scenarios {
  with_papers("bond,bond.csv,720,8\ndark,dark.csv,720,8", () => {
    write_source("bond", bond(248))
    write_source("dark", bond(249))
    write_file("shipped.json", output_of([shipping("bond", bond(247))]))
    expect run_command(
      "in --lines 2 --tables 2 --bits 6 --keep shipped.json --top 1 -o tables.json"
    )
      == CommandResult {
        stdout: """
          Grid lines: 0 255
          Kept: bond

          paper  table  ink limit  entries cut  tolerance  worst  mean
          bond       1        720            0          8      1  0.13
          dark       2        720            0          8      2  0.25

          Colors that shift most:
          paper  shift  rgb    wanted cmyk  printed cmyk
          bond       1  0,0,0  0,0,0,248    0,0,0,247
          dark       2  0,0,0  0,0,0,249    0,0,0,251

          """,
      }
  })
}
