// Compares the times that are called fit, in simulated cultures, with what really happened.
import ./analysis { Analysis }
import ./culture { Conditions, Recording }
import ./film
import ./generations { Generation }
import ./motion { Limits }
import ./picture { Picture }
import ./skips { Range, Skips }

// `lived` counts the cells that were born and divided during the film, in view or not.
// `unwarned` counts the divisions that were really clumps, and that no doubt is about.
data Score { lived: Int = 0, fit: Int = 0, right: Int = 0, divisions: Int = 0, unwarned: Int = 0 }

// Both ends have to be right to the frame.
fn is_right(recording: Recording, found: Analysis, id: Size, generation: Generation) -> Bool {
  start = found.cells()[id].fragments[0]
  some([real]) = recording.truth.get((start.first().frame, start.track.name)) else return false
  life = recording.lives[real]
  not life.is_doomed
    and (life.born, life.ends) == (generation.birth.after.frame, generation.division.after.frame)
}

fn is_unwarned_clump(recording: Recording, found: Analysis, mother: Size) -> Bool {
  end = found.cells()[mother].last_fragment()
  recording.truth[(end.last().frame, end.track.name)].size > 1
    and not found.doubts.any(doubt => doubt.kind == :division and doubt.cells[0] == mother)
}

fn score(conditions: Conditions, skipped: Skips) -> Score {
  var total = Score {}
  for seed in 0..10 {
    recording = culture.record(seed, conditions)
    picture = Picture { width: conditions.side, height: conditions.side }
    found = analysis.analyze(film.parse(recording.csv, picture, 1.0, skipped), Limits {})
    total.lived += recording.lives.count(life => {
      life.mother is not none and not life.is_doomed and life.ends < conditions.frames
    })

    for id, cell in found.cells() {
      if cell.daughters is none { continue }
      total.divisions += 1
      if is_unwarned_clump(recording, found, id) { total.unwarned += 1 }
    }

    for id, timing in found.timings {
      :timed(generation) = timing else continue
      if not generation.is_fit() { continue }
      total.fit += 1
      if is_right(recording, found, id, generation) { total.right += 1 }
    }
  }

  total
}

// The first share keeps the program from being safe by calling nothing fit.
fn expect_percent(
  conditions: Conditions,
  fit_of_lived: Int,
  right_of_fit: Int,
  skipped: Skips = Skips.new(),
) {
  total = score(conditions, skipped)
  expect 100 * total.fit >= fit_of_lived * total.lived
  expect 100 * total.right >= right_of_fit * total.fit
  expect 100 * total.unwarned <= total.divisions
}

test "a sparse culture" { expect_percent(Conditions {}, 47, 99) }

test "quick cells" { expect_percent(Conditions { wander: 3.0 }, 24, 99) }

test "cells that keep their course" {
  expect_percent(Conditions { wander: 1.2, persistence: 0.8 }, 39, 99)
}

test "a noisy tracker" {
  expect_percent(Conditions { miss_rate: 0.1, size_noise: 0.1 }, 20, 99)
}

test "a crowded culture" {
  expect_percent(Conditions { side: 300.0, wander: 2.5 }, 14, 99)
}

test "cells that overlap" {
  expect_percent(Conditions { side: 400.0, wander: 2.5, overlap: 0.6 }, 17, 99)
}

test "a sparse culture with five frames skipped" {
  expect_percent(Conditions {}, 35, 99, Skips.new([Range { first: 60, last: 64 }]))
}
