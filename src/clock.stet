// What a generation time and its bounds mean on the film's clock. This has only claims.
import ./analysis { Analysis }
import ./film { Time, are_in_step }
import ./fragments { is_from }
import ./lineage { Cell, CellId }

// When a daughter of this cell was first seen.
pub spec fn division_time(cells: [Cell], mother: Int) -> F64 {
  some((a, b)) = cells.get(mother)?.daughters else return 0.0
  (some(one), some(other)) = (cells.get(a), cells.get(b)) else return 0.0
  if other.first().time < one.first().time { other.first().time } else { one.first().time }
}

// A time runs from when the cell or its sister was first seen, to when a daughter was. Its bounds
// move one end or the other back to when the cell that divided there was last seen.
pub proof fn times_are_read_off_the_clock(analysis: Analysis, id: CellId) {
  require id < analysis.timings.size

  spec cells = analysis.cells()
  claim if analysis.timings[id] is :timed(generation) {
    cells[id].mother is some(mother)
      and generation.birth.after.time == division_time(cells, mother)
      and generation.division.after.time == division_time(cells, id)
      and generation.duration() == division_time(cells, id) - division_time(cells, mother)
      and generation.at_least() == cells[id].last().time - division_time(cells, mother)
      and generation.at_most() == division_time(cells, id) - cells[mother].last().time
  }

  all_keep_time(analysis)
}

// A cell divides after it's last seen and before a daughter is. Whenever that really was, the
// generation's true length is within the bounds.
pub proof fn the_truth_is_within_the_bounds(
  analysis: Analysis,
  id: CellId,
  born: Time,
  divided: Time,
) {
  require id < analysis.timings.size

  spec cells = analysis.cells()
  claim if analysis.timings[id] is :timed(generation)
      and cells[id].mother is some(mother)
      and cells[mother].last().time <= born <= division_time(cells, mother)
      and cells[id].last().time <= divided <= division_time(cells, id) {
    generation.at_least() <= divided - born <= generation.at_most()
  }

  if analysis.timings[id] is :timed(generation) {
    (birth, division) = (generation.birth, generation.division)
    wider_is_longer(born, birth.after.time, division.before.time, divided)
    wider_is_longer(birth.before.time, born, divided, division.after.time)
  }
}

pub proof fn no_time_is_negative_or_outside_its_bounds(analysis: Analysis, id: CellId) {
  require id < analysis.timings.size

  claim if analysis.timings[id] is :timed(generation) {
    0.0 <= generation.at_least() <= generation.duration() <= generation.at_most()
      and generation.duration() > 0.0
  }

  all_keep_time(analysis)
  if analysis.timings[id] is :timed(generation) {
    (birth, division) = (generation.birth, generation.division)
    prove birth.before.time < birth.after.time
    spec cell = analysis.cells()[id]
    prove cell.first().frame <= cell.last().frame
    prove birth.after.frame <= cell.first().frame
    prove birth.after.time <= division.before.time
    prove division.before.time < division.after.time
    wider_is_longer(birth.after.time, birth.after.time, division.before.time, division.after.time)
  }
}

// This holds in spite of rounding.
proof fn wider_is_longer(earlier: Time, start: Time, end: Time, later: Time) {
  claim if earlier <= start and end <= later { end - start <= later - earlier }
}

proof fn all_keep_time(analysis: Analysis) {
  claim every one in analysis.cells() {
    every other in analysis.cells() {
      are_in_step(one.first(), other.first())
        and are_in_step(one.first(), other.last())
        and are_in_step(one.last(), other.first())
    }
  }

  prove every cell in analysis.cells() {
    is_from(cell.fragments[0], analysis.film) and is_from(cell.last_fragment(), analysis.film)
  }
}
