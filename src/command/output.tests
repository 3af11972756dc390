// What a run writes and prints, and what it leaves when it fails.
import server/scenarios {
  CommandResult, check_all_or_nothing, read_file, run_command, start_command, write_file,
}
import ../color_table { ColorTable }
import ../helpers { grid_with }
import ../main { command, expect_refusal, plain, with_papers, write_source }

test "the output has the grid, and each table with its papers" with scenarios {
  with_papers("plain,plain.csv,400,0", () => {
    expect run_command(command) == CommandResult {
      stdout: """
        Grid lines: 0 255

        paper  table  ink limit  entries cut  tolerance  worst  mean
        plain      1        400            1          0      0  0.00  white cleared

        """,
    }

    expect read_file("out.json")
      == `{"grid":[0,255],"tables":[{"papers":["plain"],"entries":[[0,0,0,255],[200,200,0,0],`
        + `[200,0,200,0],[200,0,0,0],[0,200,200,0],[0,200,0,0],[0,0,200,0],[0,0,0,0]]}]}`
        + "\n"
  })
}

test "a paper that misses its tolerance alone is written, with a warning" with scenarios {
  with_papers("spot,spot.csv,400,1", () => {
    var spot = ColorTable.filled_by(grid_with([128]), _ => [0, 0, 0, 0])
    spot.entries[13] = [0, 0, 0, 80]
    write_source("spot", spot)
    result = run_command("{command} --top 1")
    expect result.exit_code == 0
    expect result.stdout.ends_with("spot      80  128,128,128  0,0,0,80     0,0,0,0\n")
    expect result.stderr
      == "refit: warning: spot is over its tolerance, even with a table of its own\n"
    expect read_file("out.json") != "earlier"
  })
}

test "the output can't replace an input" with scenarios {
  name = each("papers.csv", "plain.csv", "second.csv", "./third.csv")
  with_papers("plain,plain.csv,400,0\nsecond,second.csv,400,0\nthird,./third.csv,400,0", () => {
    write_file("in/second.csv", plain)
    write_file("in/third.csv", plain)
    before = read_file("in/{name}")
    expect_refusal(
      "in --lines 2 --tables 2 -o in/{name}",
      2,
      "\"{name}\": the output would replace it",
    )
    expect read_file("in/{name}") == before
  })
}

test "an output that can't be written is an error" with scenarios {
  with_papers("plain,plain.csv,400,0", () => {
    expect_refusal(
      "in --lines 2 --tables 2 -o gone/out.json",
      3,
      `"gone/out.json": no such file or folder`,
    )
  })
}

test "a run that can't print its report keeps the last output" with scenarios {
  with_papers("plain,plain.csv,400,0", () => {
    process = start_command(command)
    process.close_output()
    expect process.wait_for_exit(10s) == 3
    expect read_file("out.json") == "earlier"
    expect process.stderr()
      == "refit: the report couldn't be printed, so the tables weren't written: "
        + "\"standard output\": it's closed\n"
  })
}

test "whatever fails, the output is the old one or the new one" with scenarios {
  with_papers("plain,plain.csv,400,0", () => check_all_or_nothing(command))
}
