// The command. It's the only module that touches files.
import cli
import error
import io
import system
import ./grouping { Group }
import ./input
import ./keeping { CantKeep, Misfit }
import ./output
import ./paper { Paper }
import ./placement { LineCount }
import ./plan { Printer, TableCount, TooFewTables }
import ./report
import ./shipped { Shipped, Update }
import ./storage { Bits }

// Refits dense color tables for a smaller printer. FOLDER holds papers.csv and the tables it names.
data Options {
  folder: cli.File,
  lines: LineCount,    // how many grid lines the printer has on each axis
  tables: TableCount,  // how many tables it can hold
  bits: Bits = 8,      // how many bits it stores for each ink amount
  out: cli.File,       // where to write the reduced tables
  top: Size = 5,       // how many shifted colors to list for each paper
  keep: cli.File?,     // an earlier output, whose papers keep their tables
  redo: List<Text>,    // a paper in that output to treat as new
} where keep is not none or redo.is_empty(), "--redo needs --keep"

Options is cli.Cli {
  folder as "FOLDER",
  lines as "--lines N",
  tables as "--tables N",
  bits as "--bits N",
  out as "-o --out FILE",
  top as "--top N",
  keep as "--keep FILE",
  redo as "--redo PAPER"
}

const list_name = "papers.csv"

// Files are only read by `read_input` and `read_shipped`, and only written by `deliver`.
claim never uses files except [read_input, read_shipped, deliver]

// The plan is for the printer that the command line describes.
claim before plan.make(_, printer, _) {
  any cli.read<Options>(_, _, _, _, _) returned options {
    printer.lines == options.lines
      and printer.max_tables == options.tables
      and printer.bits == options.bits
  }
}

// It keeps tables just when --keep is given. They're the ones that were read from that file, and
// the papers to redo are the ones that --redo names.
claim before plan.make(_, _, update) {
  any cli.read<Options>(_, _, _, _, _) returned options {
    match update {
      none => options.keep is none
      some(asked) => asked.redo == options.redo and any read_shipped(file, _) returned earlier {
        identical(options.keep, some(file)) and identical(earlier, asked.shipped)
      }
    }
  }
}

// The kept file isn't the one that's written.
claim before deliver(out, _, _) {
  every read_shipped(_, kept_apart) returned _ { kept_apart == out }
}

// What's written is the plan that was made, for the papers that were read.
claim before deliver(out, tables, _) {
  any read_papers(_, kept_apart) returned papers {
    kept_apart == out and any plan.make(planned, _, _) returned chosen {
      identical(planned, papers) and any output.encode(named, encoded) returned text {
        identical(named, papers) and identical(encoded, chosen) and text == tables
      }
    }
  }
}

fn invalid(file: Str, reason: Str) -> error.Error {
  error.other("{file}: {system.unquoted_line(reason)}")
}

// Reads a file in the folder of papers, unless the output would replace it.
fn read_input(folder: Path, name: Str, out: Path) -> Text {
  claim never uses files except [Path.resolve_inside, io.is_same_file, io.read_text]
  claim before io.read_text(path, _) { last io.is_same_file(path, out) returned false }

  path = folder.resolve_inside(name) catch :invalid | :has_dot_dot | :absolute_outside {
    fail invalid(name, "isn't a path inside the papers' folder")
  }

  if io.is_same_file(path, out) { fail invalid(name, "the output would replace it") }
  io.read_text(path)
}

fn read_papers(folder: Path, out: Path) -> List<Paper> {
  list = read_input(folder, list_name, out)
  listings = input.parse_listings(list) catch e { fail invalid(list_name, "{e}") }
  listings.map(listing => {
    text = read_input(folder, listing.file, out)
    source = input.parse_source(text) catch e { fail invalid(listing.file, "{e}") }
    Paper {
      name: listing.paper,
      ink_limit: listing.ink_limit,
      tolerance: listing.tolerance,
      source: Frozen.of(source),
    }
  })
}

// Reads the earlier output, unless the new one would replace it.
fn read_shipped(file: cli.File, out: Path) -> Shipped {
  claim never uses files except [io.is_same_file, io.read_text]
  claim before io.read_text(path, _) { last io.is_same_file(path, out) returned false }

  claim if succeeds {
    any io.read_text(read, _) returned text {
      read == file.path() and any output.decode(decoded) returned earlier {
        decoded == text and identical(earlier, result)
      }
    }
  }

  path = file.path()
  if io.is_same_file(path, out) { fail invalid("{file}", "the output would replace it") }
  text = io.read_text(path)
  output.decode(text) catch e { fail invalid("{file}", "{e}") }
}

fn read_update(options: Options, papers: [Paper], out: Path) -> Update? {
  file = try options.keep
  earlier = read_shipped(file, out)
  lines = earlier.grid.levels.size
  if lines != options.lines {
    fail invalid("{file}", "its grid has {lines} lines, but --lines is {options.lines}")
  }

  for name in options.redo {
    if not earlier.has(name) {
      fail error.other("--redo {name}: that paper isn't in {file}")
    }

    if not papers.any(paper => paper.name == name) {
      fail error.other("--redo {name}: that paper isn't in papers.csv")
    }
  }

  Update { shipped: earlier, redo: options.redo }
}

// Prints the report before the new tables replace the last output, so that a run which fails to
// print it has changed nothing.
fn deliver(out: Path, tables: Str, description: Str) {
  claim never uses files except [io.save_with, io.save_or_print]

  io.save_with(out, add => {
    add(tables)
    io.write_stdout(description) catch e {
      fail error.other("the report couldn't be printed, so the tables weren't written: {e}")
    }
  }) catch io.Error { reason: :invalid | :not_file, .. } {
    // A pipe or a device can only be written directly, and holds no last output.
    io.save_or_print(out, add => add(tables))
    io.write_stdout(description)
  }
}

fn refuse_printer(papers: [Paper], printer: Printer, groups: [Group]) -> u8 {
  problem =
    "found no way to fit the papers in --tables {printer.max_tables} within their tolerances"
  remedy = "They fit in {groups.size}: {report.describe_groups(papers, groups)}"
  io.report(1, "refit: {system.unquoted_line(problem)}. {system.unquoted_line(remedy)}")
}

fn refuse_to_keep(papers: [Paper], misfits: [Misfit]) -> u8 {
  for misfit in misfits {
    name = papers[misfit.paper].name
    Log.line("refit: {name} can't keep its table: {misfit.check.failure}. Try --redo {name}")
  }

  2
}

fn main() -> u8 {
  // It succeeds just when the tables were delivered, so nothing may fail after that.
  claim if result == 0 { deliver returned _ } else { deliver never called or deliver failed _ }

  options = cli.read<Options>("refit") catch e { return cli.report(e) }
  out = options.out.path()
  papers = read_papers(options.folder.path(), out) catch e { return io.report(2, "refit: {e}") }
  update = read_update(options, papers, out) catch e { return io.report(2, "refit: {e}") }
  printer = Printer { lines: options.lines, max_tables: options.tables, bits: options.bits }
  chosen = plan.make(papers, printer, update) catch e {
    return match e {
      TooFewTables(needed) => refuse_printer(papers, printer, needed.groups)
      CantKeep(refused) => refuse_to_keep(papers, refused.misfits)
    }
  }

  deliver(
    out,
    output.encode(papers, chosen),
    report.describe(papers, chosen, options.top, update),
  ) catch e {
    return io.report(3, "refit: {e}")
  }

  for at, paper in papers {
    if not paper.tolerates(chosen.tables[chosen.table_of[at]]) {
      Log.line("refit: warning: {paper.name} is over its tolerance, even with a table of its own")
    }
  }

  0
}
