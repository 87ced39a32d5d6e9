// The report that a person reads.
import ./analysis { Analysis }
import ./doubts { Doubt }
import ./lineage { CellId }

pub fn text(analysis: Analysis) -> Text {
  [summary(analysis), trees(analysis), doubt_list(analysis)].join("\n")
}

fn summary(analysis: Analysis) -> Text {
  tracks = analysis.film.tracks.size.with_noun("track", "tracks")
  cells = analysis.cells().size.with_noun("cell", "cells")
  divisions =
    analysis.cells().count(cell => cell.daughters is not none).with_noun("division", "divisions")
  """
    {tracks} in frames {analysis.film.first_frame}-{analysis.film.last_frame}: {cells}, {divisions}.
    A cell may move {analysis.motion.max_step.to_fixed(1)} in one frame (--max-step).

    """
}

fn trees(analysis: Analysis) -> Text {
  var output = "Family trees\n"
  for id, cell in analysis.cells() {
    if cell.mother is none { output.add(tree(analysis, id)) }
  }

  output
}

// `lead` goes before the cell's own line, and `indent` before the lines of its descendants.
data Branch { cell: CellId, lead: Text, indent: Text }

// This keeps its own stack, since the input decides how deep a tree is.
fn tree(analysis: Analysis, founder: CellId) -> Text {
  var output = "", pending: List<Branch> = [Branch { cell: founder, lead: "", indent: "" }]
  while pending.pop() is some(branch) {
    output.add("{branch.lead}{describe_cell(analysis, branch.cell)}\n")
    if analysis.cells()[branch.cell].daughters is some((first, second)) {
      indent = branch.indent
      pending.push(Branch { cell: second, lead: "{indent}└─ ", indent: "{indent}   " })
      pending.push(Branch { cell: first, lead: "{indent}├─ ", indent: "{indent}│  " })
    }
  }

  output
}

// People count cells from 1.
pub fn cell_number(id: CellId) -> Int { id + 1 }

fn describe_cell(analysis: Analysis, id: CellId) -> Text {
  cell = analysis.cells()[id]
  frames = "frames {cell.first().frame}-{cell.last().frame}"
  story = "{analysis.origin(id).text}, {analysis.fate(id).text}"
  "cell {cell_number(id)}: {frames}, track {cell.track_names().join(" > ")}, {story}"
}

fn doubt_list(analysis: Analysis) -> Text {
  if analysis.doubts.is_empty() { return "Doubtful joins: none\n" }
  var output = "Doubtful joins, to check by eye\n"
  for index, doubt in analysis.doubts {
    output.add("doubt {index + 1}: {describe_doubt(doubt)}\n")
    for reason in doubt.reasons { output.add("  - {reason.text}\n") }
  }

  output
}

fn describe_doubt(doubt: Doubt) -> Text {
  frames = "frames {doubt.before.frame}-{doubt.after.frame}"
  place = "({doubt.after.blob.x.to_fixed(1)}, {doubt.after.blob.y.to_fixed(1)})"
  tracks = "track {doubt.from.join(" + ")} > {doubt.to.join(" + ")}"
  cells = doubt.cells.map(id => "{cell_number(id)}").join(", ")
  "{frames} at {place}, {tracks}, {doubt.kind.text} of cell {cells}"
}
