// Which papers share a table, and the refusal when there are too few tables.
import server/scenarios { CommandResult, read_file, run_command }
import ../color_table { ColorTable }
import ../helpers { grid_with }
import ../main { command, expect_refusal, with_papers, write_source }

// Each paper's name, and how much cyan and magenta it uses. Putting each in the first group that
// takes it makes four groups, but three will do.
const seven: List<(Text, u8, u8)> = [
  ("a", 130, 130),
  ("b", 120, 120),
  ("c", 100, 120),
  ("d", 100, 130),
  ("e", 130, 140),
  ("f", 110, 130),
  ("g", 110, 110),
]

test "similar papers are listed under one table" with scenarios {
  with_papers("a,plain.csv,500,1\nthin,plain.csv,100,1\nb,plain.csv,499,1", () => {
    expect run_command(command).exit_code == 0
    written = read_file("out.json") else ""
    expect written.contains(`"tables":[{"papers":["a","b"],"entries":[[0,0,0,255],`)
    expect written.contains(`{"papers":["thin"],"entries":[[0,0,0,100],`)
  })
}

test "nothing is written if the printer has too few tables" with scenarios {
  with_papers("a,plain.csv,500,1\nthin,plain.csv,100,1\nb,plain.csv,499,1", () => {
    expect_refusal(
      "in --lines 2 --tables 1 -o out.json",
      1,
      "found no way to fit the papers in --tables 1 within their tolerances. They fit in 2: a + b, thin",
    )
  })
}

test "the refusal names the fewest tables, and the groups that they'd have" with scenarios {
  with_papers(seven.map(((name, _, _)) => "{name},{name}.csv,720,7\n").join(""), () => {
    for (name, cyan, magenta) in seven {
      source = ColorTable.filled_by(grid_with([]), at => {
        [if at.red == 0 { cyan } else { 0 }, if at.green == 0 { magenta } else { 0 }, 0, 0]
      })

      write_source(name, source)
    }

    for tables in [1, 2] {
      expect_refusal(
        "in --lines 2 --tables {tables} -o out.json",
        1,
        "found no way to fit the papers in --tables {tables} within their tolerances. "
          + "They fit in 3: a + e, b + g, c + d + f",
      )
    }

    expect run_command("in --lines 2 --tables 3 --top 0 -o out.json") == CommandResult {
      stdout: """
        Grid lines: 0 255

        paper  table  ink limit  entries cut  tolerance  worst  mean
        a          1        720            0          7      5  2.50
        b          2        720            0          7      5  3.75
        c          3        720            0          7      7  4.25
        d          3        720            0          7      3  2.25
        e          1        720            0          7      5  2.50
        f          3        720            0          7      7  4.25
        g          2        720            0          7      5  3.75

        """,
    }
  })
}
