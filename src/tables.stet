// The results as CSV, for a plotting program or a spreadsheet.
import csv
import ./analysis { Analysis }
import ./clock { division_time, times_are_read_off_the_clock }
import ./doubts { Doubt }
import ./film { Sighting }
import ./generations { are_doubts_of }
import ./lineage { CellId }
import ./report { are_times_of, decimal, number, spells }

// Track names come from the input, so this is the writer that keeps them from running as formulas.
fn table_with(columns: [Text]) -> csv.Writer {
  var writer = csv.Writer.for_people(',', line_ending: :lf)
  writer.write_row(columns)
  writer
}

fn numbers(positions: [Size]) -> Text { positions.map(position => number(position)).join(" ") }

pub fn cells(analysis: Analysis) -> Text {
  var writer = table_with([
    "cell", "mother", "daughters", "tracks", "first_frame", "last_frame", "origin", "fate",
    "why_no_time",
  ])
  for id, cell in analysis.cells() {
    writer.write_row([
      number(id),
      cell.mother.map(mother => number(mother)) else "",
      cell.daughters.map(((a, b)) => numbers([a, b])) else "",
      cell.track_names().join(" > "),
      "{cell.first().frame}",
      "{cell.last().frame}",
      analysis.origin(id).name,
      analysis.fate(id).name,
      if analysis.timings[id] is :omitted(omission) { omission.name } else { "" },
    ])
  }

  writer.take_text()
}

pub fn times(analysis: Analysis) -> Text {
  var writer =
    table_with(["cell", "born", "divided", "time", "at_least", "at_most", "fit", "doubts"])
  for id in 0..analysis.timings.size {
    if time_row(analysis, id) is some(row) { writer.write_row(row) }
  }

  writer.take_text()
}

fn time_row(analysis: Analysis, id: CellId) -> List<Text>? {
  claim (result is not none) == (analysis.timings[id] is :timed(_))
  claim if result is some(row) {
    row is [cell, born, divided, time, at_least, at_most, fit, see]
      and cell == number(id)
      and analysis.cells()[id].mother is some(mother)
      and spells(born, division_time(analysis.cells(), mother))
      and spells(divided, division_time(analysis.cells(), id))
      and are_times_of(analysis, id, time, at_least, at_most)
      and (fit == "yes") == every doubt in analysis.doubts { not doubt.cells.has(id) }
      and analysis.timings[id] is :timed(generation)
      and are_doubts_of(generation.doubts, analysis.doubts, id)
      and see == numbers(generation.doubts)
  }

  :timed(generation) = analysis.timings[id] else return none
  proof times_are_read_off_the_clock(analysis, id)
  [
    number(id),
    decimal(generation.birth.after.time),
    decimal(generation.division.after.time),
    decimal(generation.duration()),
    decimal(generation.at_least()),
    decimal(generation.at_most()),
    if generation.is_fit() { "yes" } else { "no" },
    numbers(generation.doubts),
  ]
}

const doubt_columns: List<Text> = [
  "doubt", "kind", "from_frame", "to_frame", "x", "y", "from_tracks", "to_tracks", "cells",
  "reasons",
]

pub fn doubts(analysis: Analysis) -> Text {
  var writer = table_with(doubt_columns)
  for index, doubt in analysis.doubts { writer.write_row(doubt_row(index, doubt)) }
  writer.take_text()
}

fn doubt_row(index: Size, doubt: Doubt) -> List<Text> {
  [
    number(index),
    doubt.kind.text,
    "{doubt.before.frame}",
    "{doubt.after.frame}",
    "{doubt.after.blob.x}",
    "{doubt.after.blob.y}",
    doubt.from.join(" + "),
    doubt.to.join(" + "),
    numbers(doubt.cells),
    doubt.reasons.map(reason => reason.text).join("; "),
  ]
}

// The doubts that bear on a time, and that a look at the film could settle.
pub fn checklist(analysis: Analysis) -> Text {
  var writer = table_with(doubt_columns + ["was", "verdict"])
  for index, doubt in analysis.doubts {
    if doubt.cells.any(id => analysis.timings[id] is :timed(_)) and doubt.reasons != [:pause] {
      writer.write_row(doubt_row(index, doubt) + [who_was_who(analysis, doubt) else "", ""])
    }
  }

  writer.take_text()
}

// The tracks under which the two cells of a parting went into their touch. A division has none.
fn who_was_who(analysis: Analysis, doubt: Doubt) -> Text? {
  :split(_, a, b) = doubt.shape else return none
  census = analysis.stitched.census
  "{try census.track_before(a)} + {try census.track_before(b)}"
}

// Every sighting, cell by cell, and then those of clumps and skipped frames, which have no cell.
pub fn sightings(analysis: Analysis) -> Text {
  var writer = table_with(["cell", "frame", "time", "track", "x", "y", "area"])
  for id, cell in analysis.cells() {
    for fragment in cell.fragments {
      write_sightings(edit writer, number(id), fragment.track.name, fragment.sightings())
    }
  }

  for clump in analysis.stitched.census.clumps() {
    write_sightings(edit writer, "", clump.track.name, clump.sightings())
  }

  for track in analysis.film.skipped {
    write_sightings(edit writer, "", track.name, track.sightings)
  }

  writer.take_text()
}

fn write_sightings(edit writer: csv.Writer, cell: Str, track: Str, seen: [Sighting]) {
  for sighting in seen {
    writer.write_row([
      cell,
      "{sighting.frame}",
      decimal(sighting.time),
      track,
      "{sighting.blob.x}",
      "{sighting.blob.y}",
      "{sighting.blob.area}",
    ])
  }
}
