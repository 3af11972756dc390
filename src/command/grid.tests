// Where the lines go.
import server/scenarios { CommandResult, run_command }
import ../color_table { ColorTable }
import ../helpers { blown_up, grid_with, separated }
import ../main { with_papers, write_source }

const every_32: List<u8> = [32, 64, 96, 128, 160, 192, 224]

// Writes a smooth source that's blown up from the `coarse` inner lines to the `dense` ones.
fn write_blown_up(name: Str, coarse: [u8], dense: [u8], gain: F64) {
  hidden = ColorTable.filled_by(grid_with(coarse), at => separated(at, gain, black_share: 0.7))
  write_source(name, blown_up(hidden, grid_with(dense)))
}

test "a source that four lines hold exactly gets those lines" with scenarios {
  with_papers("plain,plain.csv,720,0", () => {
    write_blown_up("plain", [42, 128], [42, 85, 128, 170, 213], gain: 2.2)
    expect run_command("in --lines 4 --tables 1 -o out.json") == CommandResult {
      stdout: """
        Grid lines: 0 42 128 255

        paper  table  ink limit  entries cut  tolerance  worst  mean
        plain      1        720            0          0      0  0.00

        """,
    }
  })
}

test "a source that five lines hold exactly gets those lines" with scenarios {
  with_papers("plain,plain.csv,720,0", () => {
    write_blown_up("plain", [32, 96, 160], every_32, gain: 2.2)
    expect run_command("in --lines 5 --tables 1 -o out.json") == CommandResult {
      stdout: """
        Grid lines: 0 32 96 160 255

        paper  table  ink limit  entries cut  tolerance  worst  mean
        plain      1        720            0          0      0  0.00

        """,
    }
  })
}

test "two papers get the grid on which they can share an exact table" with scenarios {
  with_papers("matte,matte.csv,720,0\ncard,card.csv,700,0", () => {
    for name in ["matte", "card"] { write_blown_up(name, [64, 128], every_32, gain: 1.8) }
    expect run_command("in --lines 4 --tables 1 -o out.json") == CommandResult {
      stdout: """
        Grid lines: 0 64 128 255

        paper  table  ink limit  entries cut  tolerance  worst  mean
        matte      1        720            0          0      0  0.00
        card       1        700            0          0      0  0.00

        """,
    }
  })
}
