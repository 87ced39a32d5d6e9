import ./scenes { Setup, frame_of, lines_of, still }
import ./summaries { doubted }
import ./analysis
import ./tables

const setup = Setup { interval: 10.0 }

const lost_cell = still("a", 0, 9, 50, 50, 100)
const mother = still("m", 0, 9, 50, 50, 200)
const daughters = still("p", 10, 20, 44, 50, 100) + still("q", 10, 20, 56, 50, 100)

test "a close join and a clean division raise no doubt" {
  expect doubted(setup.analyze([lost_cell, still("b", 12, 20, 52, 50, 105)])).is_empty()
  expect doubted(setup.analyze([mother, daughters])).is_empty()
}

test "a join is doubtful if another would do as well" {
  expect doubted(setup.analyze([
    lost_cell,
    still("b", 12, 20, 47, 50, 100),
    still("c", 12, 20, 53, 50, 100),
  ])) == ["join 9: rival"]
}

// Cells in a row are all lost, and then one more than that turn up halfway between their places.
fn shifted_row(count: Int) -> List<Text> {
  List.filled_by(count, i => still("a{i}", 0, 9, 20 + 12 * i, 50, 100))
    + List.filled_by(count + 1, i => still("b{i}", 13, 20, 14 + 12 * i, 50, 100))
}

test "a row of cells that could have moved either way is doubtful all along" {
  expect doubted(setup.analyze(shifted_row(6))) == List.filled(6, "join 9: rival")
}

test "a change in size is doubtful sooner under a new number than under the same one" {
  expect doubted(setup.analyze([lost_cell, still("b", 10, 20, 50, 50, 140)])) == ["join 9: swelled"]
  expect doubted(setup.analyze([lost_cell, still("a", 10, 20, 50, 50, 140)])).is_empty()
}

test "a track that halves or leaps under its own number is doubtful" {
  expect doubted(setup.analyze([mother, still("m", 10, 20, 47, 50, 100)])) == ["join 9: shrank"]
  expect doubted(setup.analyze([lost_cell, still("a", 10, 20, 90, 50, 100)])) == ["join 9: far"]
}

test "a cell that's found again at the edge may be another" {
  expect doubted(setup.analyze([
    still("a", 0, 9, 3, 50, 100),
    still(each("a", "b"), 12, 20, 3, 50, 100),
  ])) == ["join 9: edge"]
}

test "a cell that was last seen at the edge may have left, though one is found further in" {
  expect doubted(setup.analyze([still("a", 0, 9, 1, 50, 100), still("b", 13, 20, 7, 50, 100)]))
    == ["join 9: edge"]
}

// The cell's radius is between 5 and 6, and the picture is 200 wide.
test "a join is doubtful exactly if the cell touches an edge on either side of the gap" {
  (before, after, side) = (each(2..=8), each(2..=8), each(0..4))
  places = [before, after].map(depth => {
    [(depth, 50), (200 - depth, 50), (50, depth), (50, 200 - depth)][side]
  })

  rows = [
    still("a", 0, 9, places[0].0, places[0].1, 100),
    still(each("a", "b"), 13, 20, places[1].0, places[1].1, 100),
  ]
  expect doubted(setup.analyze(rows)).join("")
    == if min(before, after) <= 5 { "join 9: edge" } else { "" }
}

test "uneven or fleeting daughters are doubtful" {
  expect doubted(setup.analyze([
    mother,
    still("p", 10, 20, 47, 50, 140),
    still("q", 10, 20, 57, 50, 60),
  ])) == ["division 9: uneven"]
  expect doubted(setup.analyze([
    mother,
    still("p", 10, 20, 44, 50, 100),
    still("q", 10, 11, 56, 50, 100),
  ])) == ["division 9: brief"]
}

test "a cell that's split in two for one frame is a doubtful division" {
  split = still("p", 10, 10, 44, 50, 100) + still("q", 10, 10, 56, 50, 100)
  expect doubted(setup.analyze([mother, split, still("n", 11, 20, 50, 50, 200)]))
    == ["division 9: brief"]
}

test "a split that doesn't last is doubtful, though the cell lives to the end of the film" {
  split = still("p", 10, 10, 44, 50, 100) + still("q", 10, 10, 56, 50, 100)
  again = each(12, 30)
  whole = still("n", 11, again - 1, 50, 50, 200)
  real = still("d", again, 40, 44, 50, 100) + still("e", again, 40, 56, 50, 100)
  expect doubted(setup.analyze([mother, split, whole, real])).has("division 9: brief")
}

test "a division in the film's first or last two frames is doubtful" {
  expect doubted(setup.analyze([still("m", each(8, 9), 9, 50, 50, 200), daughters]))
    == ["division 9: brief maybe_clump"]

  last = each(10, 11)
  expect doubted(setup.analyze([
    mother,
    still("p", 10, last, 44, 50, 100),
    still("q", 10, last, 56, 50, 100),
  ])) == ["division 9: brief"]
}

test "a mother that swelled may be a clump" {
  expect doubted(setup.analyze([
    still("m", 0, 4, 50, 50, 100),
    still("m", 5, 9, 50, 50, 200),
    daughters,
  ])) == ["join 4: swelled", "division 9: maybe_clump"]
}

test "a mother that's much larger than the others may be a clump" {
  var rows = List<Text>()
  for i, area in [200, 190, 210, 200, 205, 300] {
    y = 25 + 30 * i
    rows.push(still("m{i}", 0, 9, 50, y, area))
    rows.push(still("p{i}", 10, 20, 44, y, area / 2) + still("q{i}", 10, 20, 56, y, area / 2))
  }

  expect doubted(setup.analyze(rows)) == ["division 9: maybe_clump"]
  expect setup.analyze(rows).doubts[0].from == ["m5"]
}

test "look-alikes may be mixed up after a long touch, but not after a short one" {
  last = each(11, 49)
  rows = [
    still("a", 0, 9, 44, 50, 100) + still("b", 0, 9, 56, 50, 100),
    still("c", 10, last, 50, 50, 200),
    still("d", last + 1, 60, 44, 50, 100) + still("e", last + 1, 60, 56, 50, 100),
  ]
  expect doubted(setup.analyze(rows)).join("")
    == if last == 11 { "" } else { "parting {last}: swapped" }
}

test "a parting whose cells can't be followed names the new cells too" {
  found = setup.analyze([
    still("a", 0, 9, 44, 50, 100) + still("b", 0, 9, 56, 50, 140),
    still("c", 10, 14, 51, 50, 235),
    still("d", 15, 20, 44, 50, 100) + still("a", 15, 20, 56, 50, 140),
  ])
  expect found.doubts.map(doubt => (doubt.kind, doubt.cells.sorted()))
    == [(:unclear_parting, [0, 1, 2, 3])]
}

test "something that turns up and soon splits may be a clump" {
  bystander = still("z", 0, 20, 150, 150, 100)
  expect doubted(setup.analyze([bystander, still("m", 5, 9, 50, 50, 200), daughters]))
    == ["division 9: maybe_clump"]
  expect doubted(setup.analyze([bystander, still("m", 1, 9, 50, 50, 200), daughters])).is_empty()
}

test "a mother that's last seen within the film's first eight frames gives no fit time" {
  found = Setup { max_step: 6.0 }.analyze([
    still("c1", 0, 7, 50, 100, 200) + scenes.offspring("1", 50, 8, 10, 22),
    still("c2", 0, 8, 150, 100, 200) + scenes.offspring("2", 150, 9, 10, 23),
  ])
  expect tables.times(found) == """
    cell,born,divided,time,at_least,at_most,fit,doubts
    3,8,18,10,9,11,no,1
    5,9,19,10,9,11,yes,

    """
}

test "a founder's division is sure exactly if she was watched for over eight frames" {
  (film_start, wait, watched) = (each(0, 1, 1000), each(0, 1, 20), each(3..=12))
  (first, born) = (film_start + wait, film_start + wait + watched)
  rows = [
    still("z", film_start, born + 14, 150, 150, 100),
    still("a", first, first + 1, 50, 100, 200),
    still(each("a", "b"), first + 2, born - 1, 50, 100, 200),
    scenes.offspring("", 50, born, 10, born + 14),
  ]
  expect doubted(setup.analyze(rows)).join("")
    == if watched > 8 { "" } else { "division {born - 1}: maybe_clump" }
}

test "a cell that splits soon after a touch may have divided during it" {
  rows = [
    still("m", 0, 2, 50, 50, 200) + still("a", 0, 2, 50, 64, 100),
    still("c", 3, 5, 50, 55, 300),
    still("n", 6, 9, 50, 50, 200) + still("b", 6, 20, 50, 64, 100),
    daughters,
  ]
  expect doubted(setup.analyze(rows)) == ["division 9: maybe_clump"]
}

test "a division during a pause in the film is doubtful" {
  (interval, reasons) = each((20, 0), (70, 1))
  clock = List.filled_by(21, frame => 10 * frame + if frame >= 10 { interval - 10 } else { 0 })
  found = Setup { clock }.analyze([mother, daughters])
  expect found.doubts.flat_map(doubt => doubt.reasons) == List.filled(reasons, Reason.pause)
}

// Cell b is born in frame 10 and divides in frame 30. From `start` to `end` it's seen as two.
test "no false split of a frame or two gives a wrong fit time, wherever the film ends" {
  (start, length, film_end) = (each(11..=27), each(1, 2), each(0, 1, 2, 30))
  end = start + length - 1
  (upper, after) = each(("p", "n"), ("b", "b"), ("p", "b"))
  rows = [
    scenes.grandmother + scenes.aunt + scenes.granddaughters,
    scenes.middle("b", 10, start - 1) + scenes.middle(after, end + 1, 29),
    still(upper, start, end, 43, 46, 50) + still("q", start, end, 43, 54, 50),
  ]
  shown = lines_of(rows).filter(row => frame_of(row) <= end + film_end)
  for timing in setup.analyze(shown).timings {
    expect not (timing is :timed(time) and time.is_fit() and time.duration() != 200.0)
  }
}

// The family of scenes.tests, with 10 minutes between frames, and a pause just before one of them.
fn paused_family(
  life: Text,
  before: Int,
  minutes: Int,
  max_gap: film.Frame = 3,
) -> analysis.Analysis {
  clock = List.filled_by(41, frame => 10 * frame + if frame >= before { minutes } else { 0 })
  Setup { clock, max_gap }.analyze([scenes.grandmother, life, scenes.aunt, scenes.granddaughters])
}

test "a cell that's followed through a day without pictures has no fit time" {
  life = scenes.middle("b", 10, 19) + scenes.middle(each("f", "b"), 20, 29)
  expect paused_family(life, 20, 1440).timings[1] is :timed(time) and not time.is_fit()
}

test "a time is fit unless the film stops for longer than a cell may be missing" {
  (before, max_gap) = (each(11..=29), each(2, 3, 8))
  life = each(
    scenes.middle("b", 10, 29),
    scenes.middle("b", 10, 17) + scenes.middle("b", 20, 29),
    scenes.middle("b", 10, 17) + scenes.middle("f", 20, 29),
  )
  for lost_frames in [0, max_gap, max_gap + 1, 1000] {
    expect paused_family(life, before, 10 * lost_frames, max_gap).timings[1] is :timed(time)
      and time.is_fit() == (lost_frames <= max_gap)
  }
}
