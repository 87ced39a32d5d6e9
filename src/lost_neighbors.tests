// Two neighbors that are lost may come back as one blob.
import math
import random
import ./analysis
import ./film
import ./report
import ./scenes { Setup, offspring, still }
import ./summaries { division_count }

const setup = Setup { max_step: 6.0 }

const neighbors = still("a", 0, 9, 94, 100, 100) + still("b", 0, 9, 106, 100, 100)

test "a mother that turns up where two neighbors were lost is doubted" {
  rows = [neighbors, still("c", 14, 24, 100, 100, 200), offspring("", 100, 25, 10, 39)]
  expect report.text(setup.analyze(rows)) == """
    7 tracks in frames 0-39: 7 cells, 2 divisions.
    A cell may move 6.0 in one frame (--max-step).

    Family trees
    cell 1: frames 0-9, track a, there at the start, lost
    cell 2: frames 0-9, track b, there at the start, lost
    cell 3: frames 14-24, track c, appeared, divided
    ├─ cell 4: frames 25-34, track d, born, divided
    │  ├─ cell 6: frames 35-39, track f, born, there at the end
    │  └─ cell 7: frames 35-39, track g, born, there at the end
    └─ cell 5: frames 25-39, track e, born, there at the end

    Generation times
    cell  time  at least  at most  fit for a figure
       4    10         9       11  no, see doubt 1
    Fit for a figure: 0 of 1.
    No time for 3 cells: birth not seen.
    No time for 3 cells: no division seen.

    Doubtful joins, to check by eye
    doubt 1: frames 24-25 at (94.0, 100.0), track c > d + e, division of cell 3, 4, 5
      - the mother may be several cells

    """
}

// Something turns up at 100, y, and splits ten frames later. Its halves go off to opposite sides.
fn comer(track: Str, frame: Int, y: Int, area: Int) -> Text {
  still(track, frame, frame + 9, 100, y, area)
    + scenes.moving("{track}1", frame + 10, frame + 25, 94, y, area / 2, -6)
    + scenes.moving("{track}2", frame + 10, frame + 25, 106, y, area / 2, 6)
}

// The tracks of the mothers that may be several cells. Each of the comers has to have divided.
fn suspected_mothers(lost: Text, comers: [Text], max_gap: film.Frame = 3) -> List<Text> {
  found = Setup { ..setup, max_gap }.analyze([lost, comers.join("")])
  expect division_count(found) == comers.size
  found.doubts.filter(doubt => doubt.reasons.has(:maybe_clump)).flat_map(doubt => copy doubt.from)
}

// Clearly larger than 100 is over 122, and than 140 is over 171.
test "a mother in two lost neighbors' place is doubted exactly if she's clearly larger than each" {
  (other, area) = (each(30, 100, 140), each(100, 122, 123, 171, 172, 600))
  (track, frame) = (each("a", "c"), each(14, 15, 1_000_000))
  lost = still("a", 0, 9, 94, 100, 100) + still("b", 0, 9, 106, 100, other)
  expect suspected_mothers(lost, [comer(track, frame, 100, area)]).size
    == if area > (if other == 140 { 171 } else { 122 }) { 1 } else { 0 }
}

test "two cells are only lost neighbors if they're lost within the gap of each other" {
  (max_gap, later) = (each(0, 3, 6), each(0..=7))
  (left, right) = each((9, 9 + later), (9 + later, 9))
  lost = still("a", 0, left, 94, 100, 100) + still("b", 0, right, 106, 100, 100)
  expect suspected_mothers(lost, [comer("c", 50, 100, 200)], max_gap).is_empty()
    == (later > max_gap)
}

test "two cells are lost neighbors exactly if a blob in the next frame would have been their touch" {
  (apart, later) = (each(6..=25), each(0, 3))
  lost = still("a", 0, 9, 100 - apart, 100, 100) + still("b", 0, 9 + later, 100 + apart, 100, 100)
  at_once = setup.analyze([lost, still("c", 10 + later, 20, 100, 100, 200)])
  expect suspected_mothers(lost, [comer("c", 50, 100, 200)]).is_empty()
    == at_once.stitched.in_clump.is_empty()
}

test "their place is as wide as a lost clump's" {
  (frame, off) = (each(14, 20, 100), each(10..=28))
  clump = still("a", 0, 4, 94, 100, 100)
    + still("b", 0, 4, 106, 100, 100)
    + still("p", 5, 9, 100, 100, 200)
  blob = comer("c", frame, 100 + off, 200)
  is_the_clump = setup.analyze([clump, blob]).cells().all(cell => cell.daughters is none)
  expect suspected_mothers(neighbors, [blob]).is_empty() != is_the_clump
}

test "only the first that's large enough and in their place is doubted" {
  comers = [
    comer("small", 50, 100, 110),
    comer("far", 100, 140, 200),
    comer("first", 150, 100, 200),
    comer("second", 200, 100, 200),
  ]
  expect suspected_mothers(neighbors, comers) == ["first"]
}

test "two that turn up in their place in the same frame are both doubted" {
  expect suspected_mothers(neighbors, [comer("c", 50, 85, 200), comer("d", 50, 115, 200)])
    == ["c", "d"]
}

// The bystander keeps the usual area at 100, so that no large cell is itself in their place.
test "lost neighbors aren't forgotten however many larger ones are lost there later" {
  var lost = neighbors + still("z", 0, 525, 30, 30, 100)
  for i in 1..=20 {
    lost.add(still("l{i}", 20 * i, 20 * i + 9, 70, 100, 900))
    lost.add(still("r{i}", 20 * i, 20 * i + 9, 130, 100, 900))
  }

  expect suspected_mothers(lost, [comer("c", 500, 100, 200)]) == ["c"]
}

// Every two lost cells against every new cell, from the origins and fates that are printed.
fn suspects_the_slow_way(found: analysis.Analysis) -> Set<CellId> {
  ids: List<CellId> = List.filled_by(found.cells().size, id => id)
  lost =
    ids.filter(id => found.fate(id) is :lost | :left | :died).map(id => found.cells()[id].last())
  step = found.motion.max_step
  widest = 2.0 * step + 2.0 * (found.motion.usual_area / math.pi).sqrt()

  var suspected = Set<CellId>()
  for at, a in lost {
    for b in lost[..at] {
      frames_apart = (a.frame - b.frame).abs()
      farthest = 2.0 * (a.blob.radius() + b.blob.radius() + step * F64(frames_apart + 1).sqrt())
      if frames_apart > found.limits.max_gap or a.blob.distance_to(b.blob) > farthest { continue }

      fitting = ids.filter(id => {
        first = found.cells()[id].first()
        wait = first.frame - max(a.frame, b.frame)
        found.origin(id) is :entered | :appeared
          and wait > 0
          and first.blob.area > F64(1.5).sqrt() * max(a.blob.area, b.blob.area)
          and first.blob.distance_to(a.blob.combined_with(b.blob))
            <= min(widest, step * F64(wait).sqrt())
      })

      soonest = fitting.map(id => found.cells()[id].first().frame).min()
      suspected.extend(fitting.filter(id => found.cells()[id].first().frame == soonest))
    }
  }

  suspected
}

test "the suspects among cells that come and go are those of a slow search" (seed: u32) {
  var rng = random.new(Int(seed))
  rows = List.filled_by(60, track => {
    first = rng.below(100)
    (x, y) = (rng.below(70), rng.below(70))
    still("{track}", first, first + rng.below(4), x, y, 40 + 20 * rng.below(12))
  })

  found = Setup { ..setup, max_gap: film.Frame(rng.below(5)) }.analyze(rows)
  expect suspects(found.stitched, found.film.last_frame, found.motion)
    == suspects_the_slow_way(found)
}

test "skipped frames don't count toward the gap between two that are lost" {
  later = each(1..=5)
  (left, right) = each((9, 29 + later), (29 + later, 9))
  lost = still("a", 0, left, 94, 100, 100) + still("b", 0, right, 106, 100, 100)
  found = setup.analyze([lost, comer("c", 50, 100, 200)], skip: "10-29")
  expect found.doubts.any(doubt => doubt.reasons.has(:maybe_clump)) == (later <= 3)
}
