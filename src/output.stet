// The file of reduced tables, which is JSON.
import json { Json }
import ./color_table { ColorTable }
import ./grid { Grid, Levels }
import ./paper { Paper }
import ./plan { Plan }
import ./shipped { Shipped, ShippedTable }

// The grid isn't a list of u8s, nor an entry an array of them, since JSON would write those as
// base64.
data Output is Json { grid: List<Int>, tables: List<StoredTable> }
data StoredTable is Json { papers: List<Text>, entries: List<(u8, u8, u8, u8)> }

pub fn encode(papers: [Paper], plan: Plan) -> Text uses nothing {
  claim json.try_decode<Output>(result) is some(file) and file.describes(papers, plan)

  json.encode(Output.new(papers, plan)) + "\n"
}

// The file has the plan's grid and entries, and each table names just the papers that use it.
spec fn Output.describes(self, papers: [Paper], plan: Plan) -> Bool {
  @grid.size == plan.grid.levels.size
    and (every line, level in plan.grid.levels { @grid[line] == level })
    and @tables.size == plan.tables.size
    and plan.table_of.size >= papers.size
    and every position, stored in @tables {
      stored.papers == range_list(0, papers.size)
          .filter(at => plan.table_of[at] == position)
          .map(at => papers[at].name)
        and stored.entries.size == plan.tables[position].entries.size
        and every node, inks in plan.tables[position].entries {
          (cyan, magenta, yellow, black) = stored.entries[node]
          cyan == inks[0] and magenta == inks[1] and yellow == inks[2] and black == inks[3]
        }
    }
}

fn Output.new(papers: [Paper], plan: Plan) -> Output {
  claim result.describes(papers, plan)

  var tables = plan.tables.map(reduced => StoredTable {
    papers: [],
    entries: reduced.entries.map(inks => (inks[0], inks[1], inks[2], inks[3])),
  })

  spec unnamed = tables
  for at, paper in papers {
    invariant tables.size == unnamed.size and at <= plan.table_of.size
    invariant every position, stored in tables {
      stored.entries == unnamed[position].entries
        and stored.papers == range_list(0, at)
          .filter(done => plan.table_of[done] == position)
          .map(done => papers[done].name)
    }

    tables[plan.table_of[at]].papers.push(paper.name)
  }

  Output { grid: plan.grid.levels.map(level => Int(level)), tables }
}

pub type Problem =
  | bad_grid
  | wrong_count(number: Int, found: Int, needed: Int)
  | repeated_paper(Text)

pub Problem is Shown {
  fn text(self) -> LogLine {
    match self {
      :bad_grid => "the grid doesn't rise from 0 to 255"
      :wrong_count(number, found, needed) =>
        "table {number} needs {needed} entries, and has {found}"
      :repeated_paper(name) => "the paper {name} is named twice"
    }
  }
}

// These are the file's grid, names and entries.
spec fn Output.holds(self, earlier: Shipped) -> Bool {
  @grid.size == earlier.grid.levels.size
    and (every line, level in earlier.grid.levels { @grid[line] == level })
    and @tables.size == earlier.tables.size
    and every position, stored in @tables { stored.holds(earlier.tables[position]) }
}

spec fn StoredTable.holds(self, earlier: ShippedTable) -> Bool {
  @papers == earlier.papers
    and @entries.size == earlier.reduced.entries.size
    and every node, inks in earlier.reduced.entries {
      @entries[node] == (inks[0], inks[1], inks[2], inks[3])
    }
}

// Reads an earlier output, which may have been edited. It's strict, since the printer might read a
// repeated field the other way, and an unknown one would be lost from the next output.
pub fn decode(text: Str) -> Shipped uses nothing {
  claim if succeeds {
    any json.decode_strict<Output>(source, _, _) returned file {
      source == text.bytes and file.holds(result)
    }
  }

  file = json.decode_strict<Output>(text)
  levels = file.grid.map(level => u8.of(level) else fail Problem.bad_grid)
  grid = Grid.new(Levels.of(levels) else fail Problem.bad_grid)

  var names = Set<Text>(), tables = List<ShippedTable>()
  for position, stored in file.tables {
    invariant tables.size == position
    invariant every done, each in tables {
      each.reduced.grid == grid and file.tables[done].holds(each)
    }

    if stored.entries.size != grid.node_count() {
      fail Problem.wrong_count(position + 1, stored.entries.size, grid.node_count())
    }

    for name in stored.papers {
      if not names.add(name) { fail Problem.repeated_paper(name) }
    }

    entries = stored.entries.map(((cyan, magenta, yellow, black)) => [cyan, magenta, yellow, black])
    tables.push(ShippedTable { papers: stored.papers, reduced: ColorTable { grid, entries } })
  }

  Shipped { grid, tables }
}
