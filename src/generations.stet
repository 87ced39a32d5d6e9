// Generation times, and which of them are fit for a figure.
import ./doubts { Doubt }
import ./film { Frame, Sighting }
import ./lineage { Cell, CellId, Lineage }

// A division is dated by `after`, the first sighting of either daughter. It took place some time
// after `before`, the mother's last.
pub data Division { before: Sighting, after: Sighting }

// `doubts` has the positions of the doubts that name the cell.
pub data Generation { birth: Division, division: Division, doubts: List<Size> }

pub fn Generation.duration(self) -> F64 { @division.after.time - @birth.after.time }

pub fn Generation.at_least(self) -> F64 { @division.before.time - @birth.after.time }

pub fn Generation.at_most(self) -> F64 { @division.after.time - @birth.before.time }

pub fn Generation.is_fit(self) -> Bool { @doubts.is_empty() }

pub table Omission | text: Str {
  no_birth         | "birth not seen"
  no_division      | "no division seen"
  birth_in_gap     | "born while out of sight"
  division_in_gap  | "divided while out of sight"
}

pub type Timing = timed(Generation) | omitted(Omission)

// The cell divided, and at most `max_missed` frames went by before both daughters were in sight.
spec fn was_seen_dividing(cells: [Cell], id: Int, max_missed: Int) -> Bool {
  0 <= id < cells.size
    and cells[id].daughters is some((a, b))
    and a < cells.size
    and b < cells.size
    and cells[a].first().frame <= cells[id].last().frame + 1 + max_missed
    and cells[b].first().frame <= cells[id].last().frame + 1 + max_missed
}

// The mother divided, and this is the first frame that shows a daughter.
spec fn divided_in(cells: [Cell], mother: Int, frame: Int) -> Bool {
  0 <= mother < cells.size
    and cells[mother].daughters is some((a, b))
    and a < cells.size
    and b < cells.size
    and frame == min(cells[a].first().frame, cells[b].first().frame)
}

// There's a time exactly when both the birth and the division were observed.
pub spec fn are_given_if_observed(timings: [Timing], cells: [Cell], max_missed: Int) -> Bool {
  timings.size == cells.size and every id, cell in cells {
    (timings[id] is :timed(_))
      == (cell.mother is some(mother)
        and was_seen_dividing(cells, mother, max_missed)
        and was_seen_dividing(cells, id, max_missed))
  }
}

// The positions of the doubts that name the cell, once each and in order.
pub spec fn are_doubts_of(positions: [Size], doubts: [Doubt], cell: Int) -> Bool {
  (every at in positions { at < doubts.size and doubts[at].cells.has(cell) })
    and (every at, doubt in doubts {
      if doubt.cells.has(cell) { positions.has(at) }
    })
    and every i in 1..positions.size { positions[i - 1] < positions[i] }
}

// A time refers to just the doubts that name its cell, and is fit exactly when there are none.
pub spec fn heed_doubts(timings: [Timing], doubts: [Doubt]) -> Bool {
  every id, timing in timings {
    if timing is :timed(generation) {
      are_doubts_of(generation.doubts, doubts, id)
        and generation.is_fit() == every doubt in doubts { not doubt.cells.has(id) }
    }
  }
}

// The division has the mother's last sighting, and the first of whichever daughter was seen first.
spec fn is_division_of(division: Division, cells: [Cell], mother: Int) -> Bool {
  divided_in(cells, mother, division.after.frame)
    and identical(division.before, cells[mother].last())
    and cells[mother].daughters is some((a, b))
    and (identical(division.after, cells[a].first()) or identical(division.after, cells[b].first()))
}

// A generation runs from the mother's division to the cell's own.
pub spec fn run_between_divisions(timings: [Timing], cells: [Cell]) -> Bool {
  every id, timing in timings {
    if timing is :timed(generation) {
      cells.get(id)?.mother is some(mother)
        and is_division_of(generation.birth, cells, mother)
        and is_division_of(generation.division, cells, id)
    }
  }
}

// Returns a Timing for each cell.
pub fn find(lineage: Lineage, doubts: [Doubt], max_missed: Frame) -> List<Timing> {
  claim are_given_if_observed(result, lineage.cells, max_missed)
  claim heed_doubts(result, doubts)
  claim run_between_divisions(result, lineage.cells)

  // It lasts a frame or more, and covers all of the time for which the cell was seen.
  claim every id, timing in result {
    if timing is :timed(generation) {
      generation.birth.after.frame
        <= lineage.cells[id].first().frame
        <= lineage.cells[id].last().frame
        < generation.division.after.frame
    }
  }

  by_cell = doubts_by_cell(doubts, lineage.cells.size)
  List.filled_by(lineage.cells.size, id => timing_of(lineage, id, by_cell[id], max_missed))
}

fn doubts_by_cell(doubts: [Doubt], cell_count: Size) -> List<List<Size>> {
  claim result.size == cell_count
  claim every id, found in result { are_doubts_of(found, doubts, id) }

  var by_cell = List.filled(cell_count, List<Size>())
  for index, doubt in doubts {
    for at, cell in doubt.cells {
      invariant every id, found in by_cell {
        done = if doubt.cells[..at].has(id) { index + 1 } else { index }
        are_doubts_of(found, doubts[..done], id)
      }

      if by_cell[cell].last() != index { by_cell[cell].push(index) }
    }
  }

  by_cell
}

fn timing_of(lineage: Lineage, id: CellId, doubts: [Size], max_missed: Frame) -> Timing {
  mother = lineage.cells[id].mother else return :omitted(:no_birth)
  if lineage.cells[id].daughters is none { return :omitted(:no_division) }
  birth = observed_division(lineage, mother, max_missed) else return :omitted(:birth_in_gap)
  division = observed_division(lineage, id, max_missed) else return :omitted(:division_in_gap)
  :timed(Generation { birth, division, doubts: copy doubts })
}

fn observed_division(lineage: Lineage, mother: CellId, max_missed: Frame) -> Division? {
  (a, b) = try lineage.cells[mother].daughters
  before = lineage.cells[mother].last()
  (one, other) = (lineage.cells[a].first(), lineage.cells[b].first())
  missed = max(one.frame, other.frame) - before.frame - 1
  if missed > max_missed { return none }
  Division { before, after: if other.frame < one.frame { other } else { one } }
}
