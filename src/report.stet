// The report that a person reads.
import ./analysis { Analysis }
import ./lineage { CellId }

pub fn text(analysis: Analysis) -> Text { [summary(analysis), trees(analysis)].join("\n") }

fn summary(analysis: Analysis) -> Text {
  tracks = analysis.film.tracks.size.with_noun("track", "tracks")
  cells = analysis.cells().size.with_noun("cell", "cells")
  divisions =
    analysis.cells().count(cell => cell.daughters is not none).with_noun("division", "divisions")
  """
    {tracks} in frames {analysis.film.first_frame}-{analysis.film.last_frame}: {cells}, {divisions}.
    A cell may move {analysis.motion.max_step.to_fixed(1)} in one frame (--max-step).

    """
}

fn trees(analysis: Analysis) -> Text {
  var output = "Family trees\n"
  for id, cell in analysis.cells() {
    if cell.mother is none { output.add(tree(analysis, id)) }
  }

  output
}

// `lead` goes before the cell's own line, and `indent` before the lines of its descendants.
data Branch { cell: CellId, lead: Text, indent: Text }

// This keeps its own stack, since the input decides how deep a tree is.
fn tree(analysis: Analysis, founder: CellId) -> Text {
  var output = "", pending: List<Branch> = [Branch { cell: founder, lead: "", indent: "" }]
  while pending.pop() is some(branch) {
    output.add("{branch.lead}{describe_cell(analysis, branch.cell)}\n")
    if analysis.cells()[branch.cell].daughters is some((first, second)) {
      indent = branch.indent
      pending.push(Branch { cell: second, lead: "{indent}└─ ", indent: "{indent}   " })
      pending.push(Branch { cell: first, lead: "{indent}├─ ", indent: "{indent}│  " })
    }
  }

  output
}

// People count cells from 1.
pub fn cell_number(id: CellId) -> Int { id + 1 }

fn describe_cell(analysis: Analysis, id: CellId) -> Text {
  cell = analysis.cells()[id]
  frames = "frames {cell.first().frame}-{cell.last().frame}"
  story = "{analysis.origin(id).text}, {analysis.fate(id).text}"
  "cell {cell_number(id)}: {frames}, track {cell.track_names().join(" > ")}, {story}"
}
