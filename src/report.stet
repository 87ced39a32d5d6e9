// The report that a person reads.
import ./analysis { Analysis }
import ./lineage { CellId }

pub fn text(analysis: Analysis) -> Text { [summary(analysis), trees(analysis)].join("\n") }

fn summary(analysis: Analysis) -> Text {
  tracks = analysis.film.tracks.size.with_noun("track", "tracks")
  cells = analysis.cells().size.with_noun("cell", "cells")
  """
    {tracks} in frames {analysis.film.first_frame}-{analysis.film.last_frame}: {cells}.
    A cell may move {analysis.motion.max_step.to_fixed(1)} in one frame (--max-step).

    """
}

fn trees(analysis: Analysis) -> Text {
  var output = "Family trees\n"
  for id in 0..analysis.cells().size { output.add(describe_cell(analysis, id) + "\n") }
  output
}

// People count cells from 1.
pub fn cell_number(id: CellId) -> Int { id + 1 }

fn describe_cell(analysis: Analysis, id: CellId) -> Text {
  cell = analysis.cells()[id]
  frames = "frames {cell.first().frame}-{cell.last().frame}"
  story = "{analysis.origin(id).text}, {analysis.fate(id).text}"
  "cell {cell_number(id)}: {frames}, track {cell.track_names().join(" > ")}, {story}"
}
