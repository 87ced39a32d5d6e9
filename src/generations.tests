import ./scenes { Setup, aunt, granddaughters, grandmother, middle, still }
import ./motion

const setup = Setup { interval: 10.0 }

// The timing of the cell between the two divisions.
fn timing_with(life: Text, max_missed: Frame = 0) -> Timing {
  found = setup.analyze([grandmother, life, aunt, granddaughters])
  id = found.cells().find_where(cell => cell.track_names()[0] == "b") else panic("b is a cell")
  find(found.stitched.census.lineage, found.doubts, max_missed)[id]
}

test "only a cell with both a birth and a division has a time" {
  found = setup.analyze([grandmother, middle("b", 10, 29), aunt, granddaughters])
  expect found.timings is [:omitted(:no_birth), :timed(time), :omitted(:no_division), _, _]
    and (time.at_least(), time.duration(), time.at_most()) == (190.0, 200.0, 210.0)
}

test "a sure join in mid-life leaves a time fit, and a doubtful one doesn't" {
  expect timing_with(middle("b", 10, 19) + middle("f", 22, 29)) is :timed(sure) and sure.is_fit()
  expect timing_with(middle("b", 10, 19) + still("f", 20, 29, 43, 50, 140)) is :timed(unsure)
    and unsure.doubts == [0, 1]  // It swelled, so its division is in doubt too.
}

test "a doubt about either division makes the time unfit" {
  (at_birth, at_end) = each((45, 55), (100, 25))
  found = setup.analyze([
    grandmother,
    still("b", 10, 15, 43, 50, at_birth) + still("b", 16, 20, 43, 50, 67) + middle("b", 21, 29),
    aunt,
    still("d", 30, 40, 43, 46, 55) + still("e", 30, 40, 43, 52, at_end),
  ])
  expect found.doubts.map(doubt => doubt.kind) == [:division]
  expect found.timings[1] is :timed(time) and time.doubts == [0]
}

test "there's no time if the birth or the division fell in a gap" {
  expect timing_with(middle("b", 11, 29)) == :omitted(:birth_in_gap)
  expect timing_with(middle("b", 10, 28)) == :omitted(:division_in_gap)
}

test "the user may count a division in a short gap, and the bounds widen" {
  expect timing_with(middle("b", 11, 28), max_missed: 1) is :timed(time)
    and (time.at_least(), time.duration(), time.at_most()) == (180.0, 200.0, 210.0)
  expect timing_with(middle("b", 10, 27), max_missed: 1) == :omitted(:division_in_gap)
}

test "a division is dated by whichever daughter is seen first" {
  (upper, lower) = each((30, 31), (31, 30))
  daughters = still("d", upper, 40, 43, 46, 55) + still("e", lower, 40, 43, 54, 55)
  found = setup.analyze([grandmother, middle("b", 10, 29), aunt, daughters])
  expect found.timings[1] == :omitted(:division_in_gap)
  expect find(found.stitched.census.lineage, found.doubts, 1)[1] is :timed(time)
    and (time.at_least(), time.duration(), time.at_most()) == (190.0, 200.0, 210.0)
}

// Track b goes on as a daughter of this area from frame 30, and she divides in frame 50.
fn handed_on(track: Str, area: Int) -> Text {
  still(track, 30, 49, 43, 47, area)
    + still("g", 50, 60, 40, 47, area / 2)
    + still("h", 50, 60, 46, 47, area / 2)
}

test "a wide limit on size doesn't hide a division whose daughter keeps her mother's number" {
  sister = still("e", 30, 60, 43, 53, 50)
  rows = [grandmother, middle("b", 10, 29), aunt, handed_on("b", 50), sister]
  expect Setup { ..setup, max_size_ratio: 4.5 }.analyze(rows).timings[1] is :timed(time)
    and time.duration() == 200.0
}

test "a cell that halves is doubtful, even if the limit on size allows it" {
  rows = [grandmother, middle("b", 10, 29), aunt, handed_on(each("b", "d"), 50)]
  expect Setup { ..setup, max_size_ratio: 2.1 }.analyze(rows).timings[1] is :timed(time)
    and not time.is_fit()
}

test "no limit on size makes a fit time of two generations" {
  (ratio, area) = (each(1.1, 1.5, 1.8, 2.0, 3.0, 4.5, 100.0), each(35, 44, 50, 56, 65))
  sister = each("", still("e", each(30, 32), 60, 43, 53, 100 - area))
  rows = [grandmother, middle("b", 10, 29), aunt, handed_on(each("b", "d"), area), sister]
  for timing in Setup { ..setup, max_size_ratio: motion.Ratio(ratio) }.analyze(rows).timings {
    expect not (timing is :timed(time) and time.is_fit() and time.duration() != 200.0)
  }
}
