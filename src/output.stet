// The file of reduced tables, which is JSON.
import json { Json }
import ./paper { Paper }
import ./plan { Plan }

data Output is Json { grid: List<Int>, tables: List<StoredTable> }

// The amounts aren't u8s, since JSON would write those as base64.
data StoredTable is Json { papers: List<Text>, entries: List<(Int, Int, Int, Int)> }

pub fn encode(papers: [Paper], plan: Plan) -> Text uses nothing {
  claim json.try_decode<Output>(result) is some(file) and file.describes(papers, plan)

  json.encode(Output.new(papers, plan)) + "\n"
}

// The file has the plan's grid and entries, and each table names just the papers that use it.
spec fn Output.describes(self, papers: [Paper], plan: Plan) -> Bool {
  @grid.size == plan.grid.levels.size
    and (every line, level in plan.grid.levels { @grid[line] == level })
    and @tables.size == plan.tables.size
    and plan.table_of.size >= papers.size
    and every position, stored in @tables {
      stored.papers == range_list(0, papers.size)
          .filter(at => plan.table_of[at] == position)
          .map(at => papers[at].name)
        and stored.entries.size == plan.tables[position].entries.size
        and every node, inks in plan.tables[position].entries {
          (cyan, magenta, yellow, black) = stored.entries[node]
          cyan == inks[0] and magenta == inks[1] and yellow == inks[2] and black == inks[3]
        }
    }
}

fn Output.new(papers: [Paper], plan: Plan) -> Output {
  claim result.describes(papers, plan)

  var tables = plan.tables.map(reduced => StoredTable {
    papers: [],
    entries: reduced.entries.map(inks => (Int(inks[0]), Int(inks[1]), Int(inks[2]), Int(inks[3]))),
  })

  spec unnamed = tables
  for at, paper in papers {
    invariant tables.size == unnamed.size and at <= plan.table_of.size
    invariant every position, stored in tables {
      stored.entries == unnamed[position].entries
        and stored.papers == range_list(0, at)
          .filter(done => plan.table_of[done] == position)
          .map(done => papers[done].name)
    }

    tables[plan.table_of[at]].papers.push(paper.name)
  }

  Output { grid: plan.grid.levels.map(level => Int(level)), tables }
}
