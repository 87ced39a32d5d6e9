// What becomes of cells when frames are skipped.
import ./blurring
import ./report
import ./scenes { Setup, frame_of, lines_of, moving, offspring, still }
import ./summaries { division_count, doubted, stories }
import ./tables
import ./motion

const setup = Setup { max_step: 6.0 }

const one_cell = still("a", 0, 9, 50, 50, 100)

test "a speck makes no cell, but its track is counted and its sightings are listed" {
  found = setup.analyze([still("a", 0, 2, 50, 50, 100), still("s", 1, 1, 9, 9, 5)], skip: "1")
  expect report.text(found).starts_with("2 tracks in frames 0-2: 1 cell, 0 divisions.")
  expect tables.sightings(found) == """
    cell,frame,time,track,x,y,area
    1,0,0,a,50,50,100
    1,2,2,a,50,50,100
    ,1,1,a,50,50,100
    ,1,1,s,9,9,5

    """
}

test "the film starts and ends with the frames that have a sighting and aren't skipped" {
  rows = [still("s", 0, 1, 9, 9, 5), still("a", 3, 7, 50, 50, 100), still("a", 9, 9, 50, 50, 100)]
  expect stories(setup.analyze(rows, skip: "0-1,9")) == ["a 3-7 at_start at_end"]
  expect setup.refusal(rows, skip: "0-1,3-7,9") == "every sighting is in a skipped frame"
}

test "the report counts the listed frames from the file's first to its last, with rows or not" {
  (list, line) = each(
    ("12", "Skipped 1 frame."),
    ("0-10,19-99", "Skipped 3 frames."),
    ("13-17,14-15", "Skipped 5 frames."),
    ("9,21", "Skipped 0 frames."),
  )
  rows = [still("a", 10, 12, 50, 50, 100), still("a", 18, 20, 50, 50, 100)]
  expect report.text(setup.analyze(rows, skip: list)).lines()[2..4] == [line, ""]
}

test "a bad row is refused in a skipped frame too" {
  (row, message) = each(
    ("5,a,9,9,9", "track a is in frame 5 twice"),
    ("5,s,9,9,0", "area has to be above 0"),
    ("5,s,9,900,9", "9, 900 is outside the picture, so check --width and --height"),
  )
  expect setup.refusal([one_cell, row], skip: "5") == "line 12: {message}"
  expect Setup { clock: [5, 5] }.refusal([still("a", 0, 1, 9, 9, 9)], skip: "1")
    == "line 3: frame 1 has to have a later time than frame 0"
}

test "steps and sizes in skipped frames aren't measured" {
  rows = [
    still("a", 0, 3, 50, 50, 314),
    moving("a", 4, 9, 70, 50, 314, 20),
    still("s", 4, 9, 9, 9, 5),
  ]
  measured = motion.measure(setup.film(rows, skip: "4-9"), motion.Limits {})
  expect measured.max_step.is_near(10.0, 0.01) and measured.usual_area == 314.0
}

test "tracks that are seen together in a skipped frame aren't joined, even through a third" {
  later = still("b", 11, 19, 50, 50, 100)
  expect stories(setup.analyze([one_cell, "10,b,9,9,9\n", later], skip: "10"))
    == ["a>b 0-19 at_start at_end"]
  expect stories(setup.analyze([one_cell, "10,a,50,50,50\n10,b,9,9,9\n", later], skip: "10"))
    == ["a 0-9 at_start lost", "b 11-19 appeared at_end"]

  // They meet before either is followed, after both are, or in between.
  frame = each(0, 15, 30)
  rows = [
    still("a", 1, 9, 50, 50, 100)
      + still("b", 10, 14, 50, 50, 100)
      + still("c", 16, 29, 50, 50, 100),
    "{frame},a,9,9,9\n{frame},c,90,90,9\n",
  ]
  expect stories(setup.analyze(rows, skip: "{frame}"))
    == ["a>b 1-14 at_start lost", "c 16-29 appeared at_end"]
}

test "a cell is followed across any number of skipped frames, and only the others count as its gap" {
  (name, skipped, max_gap) = (each("a", "b"), each(1, 6, 1_000_000_000_000), each(0, 3))
  (before, after) = (each(0..=2), each(0..=2))
  back = 10 + before + skipped + after
  rows = [one_cell, still(name, back, back + 5, 50, 50, 100)]
  found = Setup { ..setup, max_gap }.analyze(rows, skip: "{10 + before}-{9 + before + skipped}")
  expect found.cells().size == if before + after <= max_gap { 1 } else { 2 }
  expect found.doubts.is_empty()
}

// In 16 frames it may move 24, and 70% of that is 16.8.
test "how far it may move goes by all the frames that have passed" {
  (distance, cells, doubts) = each((16, 1, 0), (17, 1, 1), (24, 1, 1), (25, 2, 0))
  found = setup.analyze([one_cell, still("b", 25, 30, 50 + distance, 50, 100)], skip: "10-24")
  expect (found.cells().size, found.doubts.size) == (cells, doubts)
}

// It grows by a tenth in each frame, so it's expected to be about 2.6 times as large.
test "so does how large it should be" {
  before = "0,a,50,50,100\n1,a,50,50,110\n2,a,50,50,121\n"
  expect stories(setup.analyze([before, "12,b,50,50,314\n"], skip: "3-11"))
    == ["a>b 0-12 at_start at_end"]
  expect setup.analyze([before, "12,b,50,50,121\n"], skip: "3-11").cells().size == 2
  expect doubted(setup.analyze([before, "12,a,50,50,121\n"], skip: "3-11")) == ["join 2: shrank"]
}

test "a long run of skipped frames doesn't make neighbors each other's rivals" {
  back = each(15, 50, 5000)
  rows = [
    one_cell + still("b", 0, 9, 50, 70, 100),
    still("a", back, back + 5, 50, 50, 100) + still("b", back, back + 5, 50, 70, 100),
  ]
  found = setup.analyze(rows, skip: "10-{back - 1}")
  expect found.cells().size == 2 and found.doubts.is_empty()
}

test "a join across skipped frames is doubted at the edge, like any other" {
  expect doubted(setup.analyze([still("a", 0, 19, 4, 50, 100)], skip: "10")) == ["join 9: edge"]
}

test "a division in skipped frames is in the tree, but isn't observed" {
  found =
    setup.analyze([still("c", 0, 6, 100, 100, 200), offspring("", 100, 12, 10, 30)], skip: "7-11")
  expect division_count(found) == 2
  expect found.timings[1] == :omitted(:birth_in_gap)
}

test "cells that touch or part in skipped frames haven't divided" {
  rows = [
    still("a", 0, 9, 44, 50, 100) + still("b", 0, 9, 56, 50, 140),
    still("p", 10, 39, 51, 50, 240),
    still("d", 40, 59, 44, 50, 100) + still("e", 40, 59, 56, 50, 140),
  ]
  expect stories(setup.analyze(rows, skip: each("7-14", "20-29", "35-44", "7-14,20-29,35-44")))
    == ["a>d 0-59 at_start at_end", "b>e 0-59 at_start at_end"]
}

// Each is seen alone on one side of the skipped frames, and they're together on the other.
test "two parts may be seen together on the far side of skipped frames, but not just in them" {
  mother = still("m", 0, 9, 50, 50, 200)
  daughters = "10,d,44,50,100\n11,e,56,50,100\n" + still("d", 12, 25, 44, 50, 100)
  expect setup.analyze([mother, daughters, still("e", 20, 25, 56, 50, 100)], skip: "12-19")
      .cells()[0].daughters
    is not none
  expect setup.analyze([mother, daughters, still("e", 12, 19, 56, 50, 100)], skip: "12-19")
      .cells()[0].daughters
    is none

  pair = still("a", 0, 5, 44, 50, 100) + still("b", 0, 5, 56, 50, 100)
  rows = [pair, "14,a,44,50,100\n15,b,56,50,100\n", still("p", 16, 20, 50, 50, 200)]
  expect stories(setup.analyze(rows, skip: "6-13"))
    == ["a 0-14 at_start in_clump", "b 0-15 at_start in_clump"]
}

const family = still("c", 0, 11, 100, 100, 200) + offspring("", 100, 12, 40, 70)

test "skipped frames next to a division don't make its cells hardly seen" {
  found =
    setup.analyze([family], skip: each("3-10", "2-9", "13", "13-20", "14-21", "44-50", "53-60"))
  expect found.doubts.all(doubt => not doubt.reasons.has(:brief))
  expect found.timings[1] is :timed(time) and time.duration() == 40.0
}

test "but daughters that are both missing after those frames are" {
  rows = lines_of([family]).filter(row => not row.starts_with("16,"))
  expect doubted(setup.analyze(rows, skip: "13-15")) == ["division 11: brief"]
}

test "a stop among skipped frames is doubted, and their own time isn't a stop" {
  stop = each(0, 500)
  clock = List.filled_by(30, frame => frame + if frame > 15 { stop } else { 0 })
  found = Setup { clock }.analyze([still("a", 0, 29, 50, 50, 100)], skip: "10-20")
  expect doubted(found).has("join 9: pause") == (stop > 0)
}

test "a track's step across skipped frames can be confirmed or undone" {
  rows = [still("a", 0, 19, 4, 50, 100)]
  expect setup.analyze(rows, ["join,7,14,a,a,,yes"], skip: "8-13").doubts.is_empty()
  expect stories(setup.analyze(rows, ["join,7,14,a,a,,no"], skip: "8-13"))
    == ["a 0-7 at_start left", "a 14-19 entered at_end"]
}

test "a track that a verdict leaves loose is joined up again across skipped frames" {
  rows = [
    still("m", 0, 9, 50, 50, 200),
    still("m", 10, 25, 44, 50, 100),
    still("e", 10, 25, 56, 50, 100),
  ]
  found = setup.analyze(rows, ["division,9,20,m,m + e,,no"], skip: "10-19")
  expect stories(found) == ["m 0-25 at_start at_end", "e 20-25 appeared at_end"]
  expect doubted(found) == ["join 9: shrank replacement"]
}

test "each of a verdict's two tracks is taken at its nearest sighting that isn't skipped" {
  rows = [
    still("m", 0, 9, 50, 50, 200),
    still("d", 10, 25, 20, 90, 30),
    still("e", 10, 25, 150, 50, 30),
  ]
  expect stories(setup.analyze(rows, ["division,9,20,m,d + e,,yes"], skip: "10-12"))
    == ["m 0-9 at_start divided", "d 13-25 born at_end", "e 13-25 born at_end"]
}

test "a verdict on a skipped sighting is refused" {
  (link, track) = each(
    ("join,4,5,a,a", "a"),
    ("join,5,6,a,a", "a"),
    ("join,4,5,a,s", "s"),
    ("division,4,6,a,a + s", "s"),
  )
  expect setup.refusal([one_cell, "5,s,9,9,9"], ["{link},,{each("yes", "no")}"], skip: "5")
    == "seen.csv: line 2: this needs a sighting of track {track} in a frame that's skipped"
}

test "so is a yes to a join of tracks that share a skipped frame" {
  rows = [one_cell, still("b", 9, 19, 50, 50, 100)]
  expect setup.refusal(rows, ["join,8,10,a,b,,yes"], skip: "9")
    == "seen.csv: line 2: this can't be honored, as it joins tracks that are seen together"
}

// Cell d is born in frame 12, and is last seen in frame 51. Each of the seven frames before that
// shows it, misses it or is skipped.
test "a mother may be several cells exactly if she's seen once or twice since a skipped frame" (
  glimpses: [blurring.Glimpse; 7],
) {
  var skipped = List<Text>(), missed = Set<Int>(), seen_since: Int? = none
  for at, glimpse in glimpses {
    match glimpse {
      :seen | :renumbered => seen_since = seen_since.map(count => count + 1)
      :missed => missed.add(44 + at)
      :skipped => {
        skipped.push("{44 + at}")
        seen_since = 0
      }
    }
  }

  rows = lines_of([family]).filter(row => not (row.contains(",d,") and missed.has(frame_of(row))))
  found = Setup { ..setup, max_gap: 7 }.analyze(rows, skip: skipped.join(","))
  is_doubted = seen_since is some(count) and count + 1 <= 2
  expect found.doubts.any(doubt => doubt.reasons.has(:maybe_clump)) == is_doubted
  expect found.timings[1] is :timed(time) and time.duration() == 40.0
  expect tables.cells(found) == tables.cells(setup.analyze([family]))

  checked = Setup { ..setup, max_gap: 7 }.analyze(
    rows,
    ["division,51,52,d,f + g,,yes"],
    skip: skipped.join(","),
  )
  expect checked.doubts.all(doubt => doubt.kind != :division)
}

test "skipped frames after a mother's last sighting, or before the film, don't make her several" {
  expect doubted(setup.analyze([family], skip: "52-53")).is_empty()

  rows = [still("c", 5, 16, 100, 100, 200), offspring("", 100, 17, 2, 30)]
  junk = each("", still("s", 0, 4, 9, 9, 5))
  expect doubted(setup.analyze(rows + [junk], skip: "0-4")) == doubted(setup.analyze(rows))
}
