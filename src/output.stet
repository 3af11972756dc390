// The file of reduced tables, which is JSON.
import json { Json }
import ./paper { Paper }
import ./plan { Plan }

data Output is Json { grid: List<Int>, tables: List<StoredTable> }

// The amounts aren't u8s, since JSON would write those as base64.
data StoredTable is Json { papers: List<Text>, entries: List<(Int, Int, Int, Int)> }

pub fn encode(papers: [Paper], plan: Plan) -> Text {
  var tables = plan.tables.map(reduced => StoredTable {
    papers: [],
    entries: reduced.entries.map(inks => (Int(inks[0]), Int(inks[1]), Int(inks[2]), Int(inks[3]))),
  })

  for at, paper in papers { tables[plan.table_of[at]].papers.push(paper.name) }
  json.encode(Output { grid: plan.grid.levels.map(level => Int(level)), tables }) + "\n"
}
