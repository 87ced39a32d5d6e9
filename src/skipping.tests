// What becomes of cells when frames are skipped.
import ./analysis { Analysis }
import ./blurring
import ./film
import ./picture { Picture }
import ./report
import ./scenes { csv_of, frame_of, moving, offspring, skipping, skips_of, still }
import ./tables
import ./sheet
import ./motion

// Each cell's tracks, frames, origin and fate.
fn stories(found: Analysis) -> List<Text> {
  List.filled_by(found.cells().size, id => {
    cell = found.cells()[id]
    frames = "{cell.first().frame}-{cell.last().frame}"
    "{cell.track_names().join(">")} {frames} {found.origin(id).name} {found.fate(id).name}"
  })
}

// Each doubt's kind and reasons.
fn doubted(found: Analysis) -> List<Text> {
  found.doubts.map(doubt => {
    "{doubt.kind.text}: {doubt.reasons.map(reason => reason.name).join(" ")}"
  })
}

fn refusal(list: Str, rows: [Text], lines: [Text] = []) -> Text {
  _ = skipping(list, rows, lines) catch e { return e.message }
  "accepted"
}

const one_cell = still("a", 0, 9, 50, 50, 100)

test "a speck makes no cell, but its track is counted and its sightings are listed" {
  found = skipping("1", [still("a", 0, 2, 50, 50, 100), still("s", 1, 1, 9, 9, 5)])
  expect report.text(found).starts_with("2 tracks in frames 0-2: 1 cell, 0 divisions.")
  expect tables.sightings(found) == """
    cell,frame,time,track,x,y,area
    1,0,0,a,50,50,100
    1,2,2,a,50,50,100
    ,1,1,a,50,50,100
    ,1,1,s,9,9,5

    """
}

test "the film starts and ends with the frames that have a sighting and aren't skipped" {
  rows = [still("s", 0, 1, 9, 9, 5), still("a", 3, 7, 50, 50, 100), still("a", 9, 9, 50, 50, 100)]
  expect stories(skipping("0-1,9", rows)) == ["a 3-7 at_start at_end"]
  expect refusal("0-1,3-7,9", rows) == "every sighting is in a skipped frame"
}

test "the report counts the listed frames from the file's first to its last, with rows or not" {
  (list, line) = each(
    ("12", "Skipped 1 frame."),
    ("0-10,19-99", "Skipped 3 frames."),
    ("13-17,14-15", "Skipped 5 frames."),
    ("9,21", "Skipped 0 frames."),
  )
  rows = [still("a", 10, 12, 50, 50, 100), still("a", 18, 20, 50, 50, 100)]
  expect report.text(skipping(list, rows)).lines()[2..4] == [line, ""]
}

test "a bad row is refused in a skipped frame too" {
  (row, message) = each(
    ("5,a,9,9,9", "track a is in frame 5 twice"),
    ("5,s,9,9,0", "area has to be above 0"),
    ("5,s,9,900,9", "9, 900 is outside the picture, so check --width and --height"),
  )
  expect refusal("5", [one_cell, row]) == "line 12: {message}"
  timed = "frame,track,x,y,area,time\n0,a,9,9,9,5\n1,a,9,9,9,5\n"
  expect film.parse(
    timed,
    Picture { width: 20.0, height: 20.0 },
    1.0,
    skips_of("1"),
  ) fails sheet.BadInput { message: "line 3: frame 1 has to have a later time than frame 0" }
}

test "steps and sizes in skipped frames aren't measured" {
  rows = [
    still("a", 0, 3, 50, 50, 314),
    moving("a", 4, 9, 70, 50, 314, 20),
    still("s", 4, 9, 9, 9, 5),
  ]
  blurred = film.parse(csv_of(rows), Picture { width: 200.0, height: 200.0 }, 1.0, skips_of("4-9"))
  measured = motion.measure(blurred, motion.Limits {})
  expect measured.max_step.is_near(10.0, 0.01) and measured.usual_area == 314.0
}

test "tracks that are seen together in a skipped frame aren't joined, even through a third" {
  later = still("b", 11, 19, 50, 50, 100)
  expect stories(skipping("10", [one_cell, "10,b,9,9,9\n", later])) == ["a>b 0-19 at_start at_end"]
  expect stories(skipping("10", [one_cell, "10,a,50,50,50\n10,b,9,9,9\n", later]))
    == ["a 0-9 at_start lost", "b 11-19 appeared at_end"]

  // They meet before either is followed, after both are, or in between.
  frame = each(0, 15, 30)
  rows = [
    still("a", 1, 9, 50, 50, 100)
      + still("b", 10, 14, 50, 50, 100)
      + still("c", 16, 29, 50, 50, 100),
    "{frame},a,9,9,9\n{frame},c,90,90,9\n",
  ]
  expect stories(skipping("{frame}", rows)) == ["a>b 1-14 at_start lost", "c 16-29 appeared at_end"]
}

test "a cell is followed across any number of skipped frames, and only the others count as its gap" {
  (name, skipped, max_gap) = (each("a", "b"), each(1, 6, 1_000_000_000_000), each(0, 3))
  (before, after) = (each(0..=2), each(0..=2))
  back = 10 + before + skipped + after
  rows = [one_cell, still(name, back, back + 5, 50, 50, 100)]
  found = skipping("{10 + before}-{9 + before + skipped}", rows, [], max_gap)
  expect found.cells().size == if before + after <= max_gap { 1 } else { 2 }
  expect found.doubts.is_empty()
}

// In 16 frames it may move 24, and 70% of that is 16.8.
test "how far it may move goes by all the frames that have passed" {
  (distance, cells, doubts) = each((16, 1, 0), (17, 1, 1), (24, 1, 1), (25, 2, 0))
  found = skipping("10-24", [one_cell, still("b", 25, 30, 50 + distance, 50, 100)])
  expect (found.cells().size, found.doubts.size) == (cells, doubts)
}

// It grows by a tenth in each frame, so it's expected to be about 2.6 times as large.
test "so does how large it should be" {
  before = "0,a,50,50,100\n1,a,50,50,110\n2,a,50,50,121\n"
  expect stories(skipping("3-11", [before, "12,b,50,50,314\n"])) == ["a>b 0-12 at_start at_end"]
  expect skipping("3-11", [before, "12,b,50,50,121\n"]).cells().size == 2
  expect doubted(skipping("3-11", [before, "12,a,50,50,121\n"])) == ["join: shrank"]
}

test "a long run of skipped frames doesn't make neighbors each other's rivals" {
  back = each(15, 50, 5000)
  rows = [
    one_cell + still("b", 0, 9, 50, 70, 100),
    still("a", back, back + 5, 50, 50, 100) + still("b", back, back + 5, 50, 70, 100),
  ]
  found = skipping("10-{back - 1}", rows)
  expect found.cells().size == 2 and found.doubts.is_empty()
}

test "a join across skipped frames is doubted at the edge, like any other" {
  expect doubted(skipping("10", [still("a", 0, 19, 4, 50, 100)])) == ["join: edge"]
}

test "a division in skipped frames is in the tree, but isn't observed" {
  found = skipping("7-11", [still("c", 0, 6, 100, 100, 200), offspring("", 100, 12, 10, 30)])
  expect found.cells().count(cell => cell.daughters is not none) == 2
  expect found.timings[1] == :omitted(:birth_in_gap)
}

test "cells that touch or part in skipped frames haven't divided" {
  rows = [
    still("a", 0, 9, 44, 50, 100) + still("b", 0, 9, 56, 50, 140),
    still("p", 10, 39, 51, 50, 240),
    still("d", 40, 59, 44, 50, 100) + still("e", 40, 59, 56, 50, 140),
  ]
  expect stories(skipping(each("7-14", "20-29", "35-44", "7-14,20-29,35-44"), rows))
    == ["a>d 0-59 at_start at_end", "b>e 0-59 at_start at_end"]
}

// Each is seen alone on one side of the skipped frames, and they're together on the other.
test "two parts may be seen together on the far side of skipped frames, but not just in them" {
  mother = still("m", 0, 9, 50, 50, 200)
  daughters = "10,d,44,50,100\n11,e,56,50,100\n" + still("d", 12, 25, 44, 50, 100)
  expect skipping("12-19", [mother, daughters, still("e", 20, 25, 56, 50, 100)])
      .cells()[0].daughters
    is not none
  expect skipping("12-19", [mother, daughters, still("e", 12, 19, 56, 50, 100)])
      .cells()[0].daughters
    is none

  pair = still("a", 0, 5, 44, 50, 100) + still("b", 0, 5, 56, 50, 100)
  rows = [pair, "14,a,44,50,100\n15,b,56,50,100\n", still("p", 16, 20, 50, 50, 200)]
  expect stories(skipping("6-13", rows)) == ["a 0-14 at_start in_clump", "b 0-15 at_start in_clump"]
}

const family = still("c", 0, 11, 100, 100, 200) + offspring("", 100, 12, 40, 70)

test "skipped frames next to a division don't make its cells hardly seen" {
  found = skipping(each("3-10", "2-9", "13", "13-20", "14-21", "44-50", "53-60"), [family])
  expect found.doubts.all(doubt => not doubt.reasons.has(:brief))
  expect found.timings[1] is :timed(time) and time.duration() == 40.0
}

test "but daughters that are both missing after those frames are" {
  rows = family.lines().filter(row => not row.starts_with("16,")).map(row => "{row}\n")
  expect doubted(skipping("13-15", rows)) == ["division: brief"]
}

test "a stop among skipped frames is doubted, and their own time isn't a stop" {
  stop = each(0, 500)
  var text = "frame,track,x,y,area,time\n"
  for frame in 0..30 {
    text.add("{frame},a,50,50,100,{frame + if frame > 15 { stop } else { 0 }}\n")
  }

  timed = film.parse(text, Picture { width: 200.0, height: 200.0 }, 1.0, skips_of("10-20"))
  expect doubted(analysis.analyze(timed, motion.Limits {})).has("join: pause") == (stop > 0)
}

test "a track's step across skipped frames can be confirmed or undone" {
  rows = [still("a", 0, 19, 4, 50, 100)]
  expect skipping("8-13", rows, ["join,7,14,a,a,,yes"]).doubts.is_empty()
  expect stories(skipping("8-13", rows, ["join,7,14,a,a,,no"]))
    == ["a 0-7 at_start left", "a 14-19 entered at_end"]
}

test "a track that a verdict leaves loose is joined up again across skipped frames" {
  rows = [
    still("m", 0, 9, 50, 50, 200),
    still("m", 10, 25, 44, 50, 100),
    still("e", 10, 25, 56, 50, 100),
  ]
  found = skipping("10-19", rows, ["division,9,20,m,m + e,,no"])
  expect stories(found) == ["m 0-25 at_start at_end", "e 20-25 appeared at_end"]
  expect doubted(found) == ["join: shrank replacement"]
}

test "each of a verdict's two tracks is taken at its nearest sighting that isn't skipped" {
  rows = [
    still("m", 0, 9, 50, 50, 200),
    still("d", 10, 25, 20, 90, 30),
    still("e", 10, 25, 150, 50, 30),
  ]
  expect stories(skipping("10-12", rows, ["division,9,20,m,d + e,,yes"]))
    == ["m 0-9 at_start divided", "d 13-25 born at_end", "e 13-25 born at_end"]
}

test "a verdict on a skipped sighting is refused" {
  (link, track) = each(
    ("join,4,5,a,a", "a"),
    ("join,5,6,a,a", "a"),
    ("join,4,5,a,s", "s"),
    ("division,4,6,a,a + s", "s"),
  )
  expect refusal("5", [one_cell, "5,s,9,9,9"], ["{link},,{each("yes", "no")}"])
    == "seen.csv: line 2: this needs a sighting of track {track} in a frame that's skipped"
}

test "so is a yes to a join of tracks that share a skipped frame" {
  rows = [one_cell, still("b", 9, 19, 50, 50, 100)]
  expect refusal("9", rows, ["join,8,10,a,b,,yes"])
    == "seen.csv: line 2: this can't be honored, as it joins tracks that are seen together"
}

// Cell d is born in frame 12, and is last seen in frame 51. Each of the seven frames before that
// shows it, misses it or is skipped.
test "a mother may be several cells exactly if she's seen once or twice since a skipped frame" (
  glimpses: [blurring.Glimpse; 7],
) {
  var list = "1000", missed = Set<Int>(), seen_since: Int? = none
  for at, glimpse in glimpses {
    match glimpse {
      :seen | :renumbered => seen_since = seen_since.map(count => count + 1)
      :missed => missed.add(44 + at)
      :skipped => {
        list.add(",{44 + at}")
        seen_since = 0
      }
    }
  }

  rows = family.lines().filter(row => not (row.contains(",d,") and missed.has(frame_of(row))))
  film = rows.map(row => "{row}\n")
  found = skipping(list, film, [], 7)
  is_doubted = seen_since is some(count) and count + 1 <= 2
  expect found.doubts.any(doubt => doubt.reasons.has(:maybe_clump)) == is_doubted
  expect found.timings[1] is :timed(time) and time.duration() == 40.0
  expect tables.cells(found) == tables.cells(scenes.counted_analysis([family]))

  checked = skipping(list, film, ["division,51,52,d,f + g,,yes"], 7)
  expect checked.doubts.all(doubt => doubt.kind != :division)
}

test "skipped frames after a mother's last sighting, or before the film, don't make her several" {
  expect doubted(skipping("52-53", [family])).is_empty()

  rows = [still("c", 5, 16, 100, 100, 200), offspring("", 100, 17, 2, 30)]
  junk = each("", still("s", 0, 4, 9, 9, 5))
  expect doubted(skipping("0-4", rows + [junk])) == doubted(scenes.counted_analysis(rows))
}
