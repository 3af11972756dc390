// Tells the user what was chosen, and which colors shift most.
import unicode
import ./color_table { ColorTable }
import ./grid { white }
import ./grouping { Group }
import ./inks { Inks, no_ink, total }
import ./paper { Paper }
import ./plan { Plan }

// `top` is the most colors to list for each paper.
pub fn describe(papers: [Paper], plan: Plan, top: Size) -> Text uses nothing {
  var summary: List<List<Text>> = [
    ["paper", "table", "ink limit", "entries cut", "tolerance", "worst", "mean"],
  ]
  var shifts: List<List<Text>> = [["paper", "shift", "rgb", "wanted cmyk", "printed cmyk"]]
  for at, paper in papers {
    reduced = plan.tables[plan.table_of[at]]
    errors = paper.errors_in(reduced)
    summary.push(summary_row(paper, plan.table_of[at], errors))
    for node in largest(errors, top) { shifts.push(shift_row(paper, node, reduced)) }
  }

  levels = plan.grid.levels.map(level => "{level}").join(" ")
  var text = "Grid lines: {levels}\n\n"
  text.add(unicode.format_table(summary, [:left, :right, :right, :right, :right, :right, :right]))
  if shifts.size > 1 {
    text.add("\nColors that shift most:\n")
    text.add(unicode.format_table(shifts, [:left, :right]))
  }

  text
}

// Names the papers in each group, as in "gloss + satin, matte".
pub fn describe_groups(papers: [Paper], groups: [Group]) -> Text {
  groups.map(group => group.map(at => papers[at].name).join(" + ")).join(", ")
}

fn summary_row(paper: Paper, position: Int, errors: [u8]) -> List<Text> {
  cut = paper.source.entries.count(inks => total(inks) > paper.ink_limit)
  worst = errors.max() else panic("every source has entries")
  mean = F64(errors.sum(error => Int(error))) / F64(errors.size)
  var row: List<Text> = [
    paper.name,
    "{position + 1}",
    "{paper.ink_limit}",
    "{cut}",
    "{paper.tolerance}",
    "{worst}",
    mean.to_fixed(2),
  ]

  if worst > paper.tolerance { row.push("over tolerance") }
  if paper.source.lookup(white) != no_ink { row.push("white cleared") }
  row
}

fn shift_row(paper: Paper, node: Int, reduced: ColorTable) -> List<Text> {
  sample = paper.sample(node)
  [
    paper.name,
    "{sample.error_in(reduced)}",
    "{sample.color.red},{sample.color.green},{sample.color.blue}",
    inks_text(sample.wanted),
    inks_text(reduced.lookup(sample.color)),
  ]
}

fn inks_text(inks: Inks) -> Text { inks.map(amount => "{amount}").join(",") }

// Returns the positions of the `count` largest errors that aren't zero, largest first, with ties in
// order. A source can have 16 million entries, so it scans for each size in place of sorting.
fn largest(errors: [u8], count: Size) -> List<Int> {
  var found = List<Int>()
  for size in reverse 1..=Int(errors.max() else 0) {
    for at, error in errors {
      if found.size == count { return found }
      if error == size { found.push(at) }
    }
  }

  found
}
