// The whole command, with --skip-frames.
import server/scenarios
import ./command { printed, refused, run, times_header, verdict_columns }
import ./rules
import ./scenes { csv_of, growing, still }

// What the tracker makes of a cell at x, y while it's out of focus.
fn blurred(track: Str, first: Int, last: Int, x: Int, y: Int, area: Int) -> Text {
  var rows = ""
  for frame in first..=last {
    (off, size) = if frame % 2 == 0 { (-25, area / 4) } else { (25, 3 * area) }
    rows.add(still(track, frame, frame, x + off, y + 15, size))
  }

  rows
}

const blurred_family = still("c", 0, 11, 100, 100, 400)
  + still("d", 12, 17, 92, 100, 200)
  + still("e", 12, 17, 108, 100, 200)
  + blurred("d", 18, 23, 92, 100, 200)
  + blurred("e", 18, 23, 108, 100, 200)
  + still("s", 19, 21, 40, 160, 20)
  + still("d", 24, 31, 92, 100, 200)
  + still("e", 24, 37, 108, 100, 200)
  + still("f", 32, 37, 92, 94, 100)
  + still("g", 32, 37, 92, 106, 100)

test "skipping the blurred frames gives a fit time" with scenarios {
  expect run("--skip-frames 18-23", csv_of([blurred_family])) == printed("""
      6 tracks in frames 0-37: 5 cells, 2 divisions.
      A cell may move 8.0 in one frame (--max-step).
      Skipped 6 frames.

      Family trees
      cell 1: frames 0-11, track c, there at the start, divided
      ├─ cell 2: frames 12-31, track d, born, divided
      │  ├─ cell 4: frames 32-37, track f, born, there at the end
      │  └─ cell 5: frames 32-37, track g, born, there at the end
      └─ cell 3: frames 12-37, track e, born, there at the end

      Generation times
      cell  time  at least  at most  fit for a figure
         2    20        19       21  yes
      Fit for a figure: 1 of 1, with a median of 20.
      No time for 1 cell: birth not seen.
      No time for 3 cells: no division seen.

      Doubtful joins: none

      """)
}

test "a generation includes the time of its skipped frames" with scenarios {
  film = csv_of([blurred_family], List.filled_by(38, frame => 10 * frame))
  expect run("--max-step 6 --skip-frames 21-23,18-22 --print times", film)
    == printed(times_header + "2,120,320,200,190,210,yes,\n")
}

test "a new number after skipped frames is joined, doubted or not by its distance" with scenarios {
  film = csv_of([
    still("a", 0, 9, 50, 40, 100) + still("b", 0, 9, 50, 100, 100) + still("c", 0, 9, 50, 160, 100),
    blurred("a", 10, 12, 50, 40, 100) + blurred("p", 13, 15, 58, 40, 100),
    still("p", 16, 24, 58, 40, 100) + still("q", 16, 24, 64, 100, 100),
    still("r", 16, 24, 74, 160, 100),
  ])
  expect run("--max-step 6 --skip-frames 10-15", film) == printed("""
      6 tracks in frames 0-24: 4 cells, 0 divisions.
      A cell may move 6.0 in one frame (--max-step).
      Skipped 6 frames.

      Family trees
      cell 1: frames 0-24, track a > p, there at the start, there at the end
      cell 2: frames 0-24, track b > q, there at the start, there at the end
      cell 3: frames 0-9, track c, there at the start, lost
      cell 4: frames 16-24, track r, appeared, there at the end

      Generation times
      Fit for a figure: 0 of 0.
      No time for 4 cells: birth not seen.

      Doubtful joins, to check by eye
      doubt 1: frames 9-16 at (64.0, 100.0), track b > q, join of cell 2
        - it moved a long way

      """)
}

test "missed frames on either side of skipped ones add up to one gap" with scenarios {
  film = csv_of([
    still("a", 0, 7, 50, 40, 100) + still("p", 17, 24, 50, 40, 100),
    still("b", 0, 7, 50, 100, 100) + still("q", 18, 24, 50, 100, 100),
    still("z", 0, 9, 150, 160, 100) + still("z", 16, 24, 150, 160, 100),
  ])
  expect run("--max-step 6 --skip-frames 13-15,10-13", film) == printed("""
      5 tracks in frames 0-24: 4 cells, 0 divisions.
      A cell may move 6.0 in one frame (--max-step).
      Skipped 6 frames.

      Family trees
      cell 1: frames 0-24, track a > p, there at the start, there at the end
      cell 2: frames 0-7, track b, there at the start, lost
      cell 3: frames 0-24, track z, there at the start, there at the end
      cell 4: frames 18-24, track q, appeared, there at the end

      Generation times
      Fit for a figure: 0 of 0.
      No time for 4 cells: birth not seen.

      Doubtful joins: none

      """)
}

// Sisters f and g are born in frame 30, touch as h and part. Cell n really divides, a frame later.
test "sisters that are born in skipped frames don't pass for their mother" with scenarios {
  film = csv_of([
    still("c", 0, 9, 100, 100, 200) + still("m", 0, 9, 100, 40, 200),
    growing("d", 10, 29, 90, 100, 100, 5) + growing("e", 10, 44, 110, 100, 100, 5),
    growing("n", 10, 36, 90, 40, 100, 5) + growing("o", 10, 44, 112, 40, 100, 5),
    still("f", 30, 33, 90, 94, 100) + still("g", 30, 33, 90, 106, 100),
    still("h", 34, 35, 90, 100, 220),
    still("f", 36, 44, 90, 94, 115) + still("g", 36, 44, 90, 106, 115),
    still("p", 37, 44, 90, 34, 115) + still("q", 37, 44, 90, 46, 115),
  ])
  expect run("--skip-frames 30-33 --print times", film)
    == printed(times_header + "3,10,36,26,25,27,no,1\n5,10,37,27,26,28,yes,\n")
}

const blurred_ends = csv_of([
  blurred("a", 0, 2, 50, 50, 100)
    + blurred("b", 0, 2, 150, 150, 100)
    + still("s", 0, 1, 100, 30, 20),
  still("a", 3, 17, 50, 50, 100) + still("b", 3, 17, 150, 150, 100),
  blurred("a", 18, 19, 50, 50, 100),
])

test "frames can be skipped at the start, and at the end and beyond" with scenarios {
  expect run("--max-step 6 --skip-frames 18-1000000000000,0-2", blurred_ends) == printed("""
      3 tracks in frames 0-19: 2 cells, 0 divisions.
      A cell may move 6.0 in one frame (--max-step).
      Skipped 5 frames.

      Family trees
      cell 1: frames 3-17, track a, there at the start, there at the end
      cell 2: frames 3-17, track b, there at the start, there at the end

      Generation times
      Fit for a figure: 0 of 0.
      No time for 2 cells: birth not seen.

      Doubtful joins: none

      """)
}

test "skipped frames are counted after the verdicts" with scenarios {
  film = csv_of([
    still("a", 0, 11, 100, 100, 200) + still("c", 0, 11, 50, 50, 200),
    "12,x,94,100,100\n12,y,106,100,100\n",
    still("b", 13, 20, 105, 100, 200) + still("d", 13, 20, 57, 50, 200).replace(",57,", ",57.5,"),
  ])
  answers = verdict_columns + "join,11,13,c,d,yes\n"
  options = "--max-step 6 --skip-frames 12 --checked checked.csv"
  expect run(options, film, [("checked.csv", answers)]) == printed("""
      6 tracks in frames 0-20: 2 cells, 0 divisions.
      A cell may move 6.0 in one frame (--max-step).
      Checked by eye: 1 yes, 0 no.
      Skipped 1 frame.

      Family trees
      cell 1: frames 0-20, track a > b, there at the start, there at the end
      cell 2: frames 0-20, track c > d, there at the start, there at the end

      Generation times
      Fit for a figure: 0 of 0.
      No time for 2 cells: birth not seen.

      Doubtful joins: none

      """)
}

test "skipping every other frame doesn't get the warning about how frames count" with scenarios {
  film = csv_of([still("a", 0, 4, 50, 50, 100)])
  expect run("--skip-frames 1,3", film).stderr == ""
}

const twice_blurred = csv_of([
  still("c", 0, 9, 100, 100, 200),
  still("d", 10, 17, 90, 100, 100) + still("d", 18, 19, 115, 115, 300),
  still("d", 20, 23, 90, 100, 100) + "24,d,115,115,300\n" + still("d", 25, 29, 90, 100, 100),
  still("e", 10, 17, 110, 100, 100) + still("e", 18, 19, 135, 115, 300),
  still("e", 20, 23, 110, 100, 100) + "24,e,135,115,300\n" + still("e", 25, 44, 110, 100, 100),
  still("f", 30, 44, 90, 94, 50) + still("g", 30, 44, 90, 106, 50),
])

test "two lists of frames to skip add up" with scenarios {
  expect run("--skip-frames 18-19 --skip-frames 19,24", twice_blurred) == printed("""
      5 tracks in frames 0-44: 5 cells, 2 divisions.
      A cell may move 5.6 in one frame (--max-step).
      Skipped 3 frames.

      Family trees
      cell 1: frames 0-9, track c, there at the start, divided
      ├─ cell 2: frames 10-29, track d, born, divided
      │  ├─ cell 4: frames 30-44, track f, born, there at the end
      │  └─ cell 5: frames 30-44, track g, born, there at the end
      └─ cell 3: frames 10-44, track e, born, there at the end

      Generation times
      cell  time  at least  at most  fit for a figure
         2    20        19       21  yes
      Fit for a figure: 1 of 1, with a median of 20.
      No time for 1 cell: birth not seen.
      No time for 3 cells: no division seen.

      Doubtful joins: none

      """)
}

type Listed = Int where 0 <= it < 20
data Mention { first: Listed, extra: rules.Few, begins_a_list: Bool }

test "just the frames that are listed are skipped, however the lists are split" (
  first: Mention,
  rest: List<Mention>,
) with scenarios {
  mentions = [first] + rest.first_items(6)
  var options = ""
  for at, one in mentions {
    options.add(if at == 0 or one.begins_a_list { " --skip-frames " } else { "," })
    options.add("{one.first}-{one.first + one.extra}")
  }

  film = csv_of([still("a", 0, 29, 50, 50, 100)])
  rows = run("--print sightings{options}", film).stdout.lines()
  for frame in 0..30 {
    is_listed = mentions.any(one => one.first <= frame <= one.first + one.extra)
    expect rows.has("{if is_listed { "" } else { "1" }},{frame},{frame},a,50,50,100")
  }
}

const bad_list = "--skip-frames has to be frames and forward ranges, as in 12,40-45 (see --help)"

test "a bad list exits with 2, and skipping every sighting with 1" with scenarios {
  list = each("3,9-5", "3,", "3-", "-3", "x")
  expect run("--max-step 6 --skip-frames {list}", blurred_ends) == refused(2, bad_list)
  expect run("--max-step 6 --skip-frames 0-19", blurred_ends)
    == refused(1, "every sighting is in a skipped frame")
}

test "a bad list is refused wherever it stands" with scenarios {
  (bad, place) = (each("9-5", "3,", "x"), each(0..3))
  lists = List.filled_by(3, at => "--skip-frames {if at == place { bad } else { "7" }}")
  expect run(lists.join(" "), blurred_ends) == refused(2, bad_list)
}
