// Tells the user what was chosen, and which colors shift most.
import printf
import unicode
import ./color_table { ColorTable }
import ./grid { white }
import ./grouping { Group }
import ./inks { Inks, difference, no_ink, total }
import ./paper { Paper }
import ./plan { Plan }
import ./shipped { Update }

// `top` is the most colors to list for each paper.
pub fn describe(papers: [Paper], plan: Plan, top: Size, update: Update? = none) -> Text
    uses nothing {
  var summary: List<List<Text>> = [
    ["paper", "table", "ink limit", "entries cut", "tolerance", "worst", "mean"],
  ]
  var shifts: List<List<Text>> = [["paper", "shift", "rgb", "wanted cmyk", "printed cmyk"]]
  for at, paper in papers {
    reduced = plan.tables[plan.table_of[at]]
    errors = paper.errors_in(reduced)
    summary.push(summary_row(paper, plan.table_of[at], errors))
    for node in largest(errors, top) { shifts.push(shift_row(paper, node, reduced)) }
  }

  levels = plan.grid.levels.map(level => "{level}").join(" ")
  var text = "Grid lines: {levels}\n"
  if update is some(asked) { text.add(describe_update(papers, plan, asked)) }
  text.add("\n")
  text.add(unicode.format_table(summary, [:left, :right, :right, :right, :right, :right, :right]))
  if shifts.size > 1 {
    text.add("\nColors that shift most:\n")
    text.add(unicode.format_table(shifts, [:left, :right]))
  }

  text
}

fn describe_update(papers: [Paper], plan: Plan, update: Update) -> Text {
  var kept = List<Text>(), redone = List<Text>()
  for at, paper in papers {
    earlier = update.shipped.tables.first_where(each => each.papers.has(paper.name)) else continue
    if update.keeps(paper.name) {
      kept.push(paper.name)
    } else {
      distance = moved(paper, earlier.reduced, plan.tables[plan.table_of[at]])
      redone.push("{paper.name} (moved {distance})")
    }
  }

  dropped = update.shipped.tables
    .flat_map(each => each.papers)
    .filter(name => not papers.any(paper => paper.name == name))
  list_line("Kept", kept) + list_line("Redone", redone) + list_line("Dropped", dropped)
}

// A name could have a line break or an escape in it.
fn list_line(label: Str, items: [Text]) -> Text {
  if items.is_empty() {
    ""
  } else {
    "{label}: {printf.replace_control_chars(items.join(", "))}\n"
  }
}

// Returns the largest difference in what the two tables print, at the paper's source entries.
fn moved(paper: Paper, before: ColorTable, after: ColorTable) -> Int {
  var most = 0
  for node in 0..paper.sample_count() {
    color = paper.source.grid.color(node)
    most = max(most, difference(before.lookup(color), after.lookup(color)))
  }

  most
}

// Names the papers in each group, as in "gloss + satin, matte".
pub fn describe_groups(papers: [Paper], groups: [Group]) -> Text {
  groups.map(group => group.map(at => papers[at].name).join(" + ")).join(", ")
}

fn summary_row(paper: Paper, position: Int, errors: [u8]) -> List<Text> {
  cut = paper.source.entries.count(inks => total(inks) > paper.ink_limit)
  worst = errors.max() else panic("every source has entries")
  mean = F64(errors.sum(error => Int(error))) / F64(errors.size)
  var row: List<Text> = [
    paper.name,
    "{position + 1}",
    "{paper.ink_limit}",
    "{cut}",
    "{paper.tolerance}",
    "{worst}",
    mean.to_fixed(2),
  ]

  if worst > paper.tolerance { row.push("over tolerance") }
  if paper.source.lookup(white) != no_ink { row.push("white cleared") }
  row
}

fn shift_row(paper: Paper, node: Int, reduced: ColorTable) -> List<Text> {
  sample = paper.sample(node)
  [
    paper.name,
    "{sample.error_in(reduced)}",
    "{sample.color.red},{sample.color.green},{sample.color.blue}",
    inks_text(sample.wanted),
    inks_text(reduced.lookup(sample.color)),
  ]
}

fn inks_text(inks: Inks) -> Text { inks.map(amount => "{amount}").join(",") }

// Returns the positions of the `count` largest errors that aren't zero, largest first, with ties in
// order. A source can have 16 million entries, so it scans for each size in place of sorting.
fn largest(errors: [u8], count: Size) -> List<Int> {
  var found = List<Int>()
  for size in reverse 1..=Int(errors.max() else 0) {
    for at, error in errors {
      if found.size == count { return found }
      if error == size { found.push(at) }
    }
  }

  found
}
