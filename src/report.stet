// The report that a person reads.
import unicode
import ./analysis { Analysis }
import ./clock { division_time, times_are_read_off_the_clock }
import ./doubts { Doubt }
import ./film { Film }
import ./generations { Omission, are_doubts_of }
import ./lineage { CellId }
import ./motion { Motion }
import ./picture { radius_of }
import ./statistics { quantile }
import ./verdicts { Verdict }

// `checked` has the verdicts, if there was a file of them.
pub fn text(analysis: Analysis, checked: [Verdict]? = none) -> Text {
  head =
    summary(analysis) + (checked.map(verdicts => tally(verdicts)) else "") + skipped(analysis.film)
  [head, trees(analysis), generation_times(analysis), doubt_list(analysis)].join("\n")
}

fn summary(analysis: Analysis) -> Text {
  tracks = analysis.film.track_count().with_noun("track", "tracks")
  cells = analysis.cells().size.with_noun("cell", "cells")
  divisions =
    analysis.cells().count(cell => cell.daughters is not none).with_noun("division", "divisions")
  (first, last) = analysis.film.file_frames
  step = length(analysis.motion.max_step, analysis.motion)
  """
    {tracks} in frames {first}-{last}: {cells}, {divisions}.
    A cell may move {step} in one frame (--max-step).

    """
}

fn tally(verdicts: [Verdict]) -> Text {
  yes = verdicts.count(verdict => verdict.is_yes)
  "Checked by eye: {yes} yes, {verdicts.size - yes} no.\n"
}

fn skipped(film: Film) -> Text {
  if film.skips.is_empty() { return "" }
  (first, last) = film.file_frames
  "Skipped {film.skips.count_in(first, last).with_noun("frame", "frames")}.\n"
}

fn trees(analysis: Analysis) -> Text {
  var output = "Family trees\n"
  for id, cell in analysis.cells() {
    if cell.mother is none { output.add(tree(analysis, id)) }
  }

  output
}

// `lead` goes before the cell's own line, and `indent` before the lines of its descendants.
data Branch { cell: CellId, lead: Text, indent: Text }

// This keeps its own stack, since the input decides how deep a tree is.
fn tree(analysis: Analysis, founder: CellId) -> Text {
  var output = "", pending: List<Branch> = [Branch { cell: founder, lead: "", indent: "" }]
  while pending.pop() is some(branch) {
    output.add("{branch.lead}{describe_cell(analysis, branch.cell)}\n")
    if analysis.cells()[branch.cell].daughters is some((first, second)) {
      indent = branch.indent
      pending.push(Branch { cell: second, lead: "{indent}└─ ", indent: "{indent}   " })
      pending.push(Branch { cell: first, lead: "{indent}├─ ", indent: "{indent}│  " })
    }
  }

  output
}

// People count cells and doubts from 1.
pub fn number(position: Size) -> Text { "{position + 1}" }

// Six places are enough, and hide the noise in a difference such as 0.3 - 0.1.
pub fn decimal(value: F64) -> Text { value.round_to(6).without_exponent() }

// Lengths may be in any unit, so this has enough places to show a tenth of a radius or of a step.
fn length(value: F64, motion: Motion) -> Text {
  finest = min(radius_of(motion.usual_area), motion.max_step) / 10.0
  value.to_fixed((-finest.log10()).ceil().to_int_clamped(1, 100))
}

fn describe_cell(analysis: Analysis, id: CellId) -> Text {
  cell = analysis.cells()[id]
  frames = "frames {cell.first().frame}-{cell.last().frame}"
  story = "{analysis.origin(id).text}, {analysis.fate(id).text}"
  "cell {number(id)}: {frames}, track {cell.track_names().join(" > ")}, {story}"
}

fn generation_times(analysis: Analysis) -> Text {
  var rows: List<List<Text>> = [["cell", "time", "at least", "at most", "fit for a figure"]]
  var fit = List<F64>()
  for id, timing in analysis.timings {
    if time_row(analysis, id) is some(row) { rows.push(row) }
    if timing is :timed(generation) and generation.is_fit() { fit.push(generation.duration()) }
  }

  var output = "Generation times\n"
  if rows.size > 1 {
    output.add(unicode.format_table(rows, [:right, :right, :right, :right]))
  }

  output.add("Fit for a figure: {fit.size} of {rows.size - 1}")
  if quantile(fit, 0.5) is some(median) { output.add(", with a median of {decimal(median)}") }
  output.add(".\n")

  for omission in Omission.all {
    count = analysis.timings.count(timing => timing == :omitted(omission))
    if count > 0 {
      output.add("No time for {count.with_noun("cell", "cells")}: {omission.text}.\n")
    }
  }

  output
}

// The three texts are the cell's generation time and its bounds, rounded for printing.
pub spec fn are_times_of(
  analysis: Analysis,
  id: Int,
  time: Str,
  at_least: Str,
  at_most: Str,
) -> Bool {
  cells = analysis.cells()
  some(mother) = cells.get(id)?.mother else return false
  (born, divided) = (division_time(cells, mother), division_time(cells, id))
  spells(time, divided - born)
    and spells(at_least, cells[id].last().time - born)
    and spells(at_most, divided - cells[mother].last().time)
}

// The two zeros are equal, but needn't be printed alike.
pub spec fn spells(text: Str, value: F64) -> Bool {
  any same: F64 { same == value and text == decimal(same) }
}

fn time_row(analysis: Analysis, id: CellId) -> List<Text>? {
  claim (result is not none) == (analysis.timings[id] is :timed(_))
  claim if result is some(row) {
    row is [cell, time, at_least, at_most, fit]
      and cell == number(id)
      and are_times_of(analysis, id, time, at_least, at_most)
      and (fit == "yes") == every doubt in analysis.doubts { not doubt.cells.has(id) }
      and analysis.timings[id] is :timed(generation)
      and are_doubts_of(generation.doubts, analysis.doubts, id)
      and (fit == "yes" or fit == referral(generation.doubts))
  }

  :timed(generation) = analysis.timings[id] else return none
  proof times_are_read_off_the_clock(analysis, id)
  [
    number(id),
    decimal(generation.duration()),
    decimal(generation.at_least()),
    decimal(generation.at_most()),
    if generation.is_fit() { "yes" } else { referral(generation.doubts) },
  ]
}

fn referral(doubts: [Size]) -> Text {
  "no, see doubt {doubts.map(index => number(index)).join(", ")}"
}

fn doubt_list(analysis: Analysis) -> Text {
  if analysis.doubts.is_empty() { return "Doubtful joins: none\n" }
  var output = "Doubtful joins, to check by eye\n"
  for index, doubt in analysis.doubts {
    output.add("doubt {number(index)}: {describe_doubt(doubt, analysis.motion)}\n")
    for reason in doubt.reasons { output.add("  - {reason.text}\n") }
  }

  output
}

fn describe_doubt(doubt: Doubt, motion: Motion) -> Text {
  frames = "frames {doubt.before.frame}-{doubt.after.frame}"
  place = "({length(doubt.after.blob.x, motion)}, {length(doubt.after.blob.y, motion)})"
  tracks = "track {doubt.from.join(" + ")} > {doubt.to.join(" + ")}"
  cells = doubt.cells.map(id => number(id)).join(", ")
  "{frames} at {place}, {tracks}, {doubt.kind.text} of cell {cells}"
}
