// What the tests in command/ need to run the real main on a simulated machine.
import server/scenarios { CommandResult, read_file, run_command, write_file }
import ./color_table { ColorTable }
import ./helpers { csv_of, grid_with, separated }
import ./inks { Inks }
import ./shipped { ShippedTable }

pub const header = "paper,file,ink_limit,tolerance\n"

// Its white has a little yellow in it, and its red has 500 in all.
pub const plain = """
  r,g,b,c,m,y,k
  0,0,0,0,0,0,255
  0,0,255,200,200,0,0
  0,255,0,200,0,200,0
  0,255,255,200,0,0,0
  255,0,0,0,250,250,0
  255,0,255,0,200,0,0
  255,255,0,0,0,200,0
  255,255,255,0,0,3,0
  """

// Its white has a little yellow in it too. Its blue and its red have more than 400 in all.
pub const news = """
  r,g,b,c,m,y,k
  0,0,0,0,0,0,238
  0,0,255,230,170,0,34
  0,255,0,204,0,187,0
  0,255,255,221,0,0,0
  255,0,0,0,250,250,0
  255,0,255,0,204,0,0
  255,255,0,0,0,238,0
  255,255,255,0,0,3,0
  """

// It's `plain` under a limit of 400, apart from a little more cyan in blue.
pub const old_output =
  `{"grid":[0,255],"tables":[{"papers":["plain","gone"],"entries":[[0,0,0,255],`
    + `[203,197,0,0],[200,0,200,0],[200,0,0,0],[0,200,200,0],[0,200,0,0],[0,0,200,0],[0,0,0,0]]}]}`
    + "\n"

pub const command = "in --lines 2 --tables 2 -o out.json"

pub const keeping_command = "{command} --keep old.json"

// Runs a test's commands on a machine that has these rows in its list of papers.
pub fn with_papers(rows: Str, scene: fn()) {
  list = header + rows
  scenarios.run(
    main,
    autostart: false,
    files: [("in/papers.csv", list), ("in/plain.csv", plain), ("out.json", "earlier")],
    scene,
  )
}

pub fn expect_refusal(arguments: Str, exit_code: u8, message: Str) {
  expect run_command(arguments) == CommandResult { exit_code, stderr: "refit: {message}\n" }
  expect read_file("out.json") == "earlier"
}

pub fn write_source(name: Str, source: ColorTable) { write_file("in/{name}.csv", csv_of(source)) }

// Returns the output file that has these tables. It doesn't use the program's own encoder.
pub fn output_of(tables: [ShippedTable]) -> Text {
  levels = tables[0].reduced.grid.levels.map(level => "{level}").join(",")
  objects = tables.map(each => {
    names = each.papers.map(name => "\"{name}\"").join(",")
    entries = each.reduced.entries.map(inks => "[{inks[0]},{inks[1]},{inks[2]},{inks[3]}]")
    "\{\"papers\":[{names}],\"entries\":[{entries.join(",")}]}"
  })

  "\{\"grid\":[{levels}],\"tables\":[{objects.join(",")}]}\n"
}

pub fn smooth(gain: F64, inner: [u8] = [100], black_share: F64 = 0.7) -> ColorTable {
  ColorTable.filled_by(grid_with(inner), at => separated(at, gain, black_share))
}

pub fn with_entry(take source: ColorTable, node: Int, inks: Inks) -> ColorTable {
  source.entries[node] = inks
  source
}
