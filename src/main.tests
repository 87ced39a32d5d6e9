// These tests run the real main on a simulated machine.
import server/scenarios { CommandResult, run_command }
import ./rules
import ./scenes { aunt, granddaughters, grandmother, growing, middle, moving, still }

const one_cell = "frame,track,x,y,area\n0,a,50,50,100\n1,a,51,50,100\n"
const picture_size = "--width 200 --height 200"

fn with_tool(scene: fn()) {
  scenarios.run(main, autostart: false, files: [("in.csv", one_cell)], scene)
}

test "it reads a file or standard input" with scenarios {
  with_tool(() => {
    from_file = run_command("in.csv {picture_size}")
    expect from_file.exit_code == 0 and from_file.stdout.contains("1 track")
    expect run_command(picture_size, input: one_cell) == from_file
    expect run_command("- {picture_size}", input: one_cell) == from_file
  })
}

test "bad data exits with 1, and a bad command with 2" with scenarios {
  with_tool(() => {
    expect run_command(picture_size, input: one_cell + "2,a,51,50,0\n")
      == CommandResult { exit_code: 1, stderr: "celltrees: line 4: area has to be above 0\n" }
    expect run_command("x {picture_size}")
      == CommandResult { exit_code: 2, stderr: "celltrees: \"x\": no such file or folder\n" }
    expect run_command("in.csv").exit_code == 2
    expect run_command("in.csv --width 0 --height 200").exit_code == 2
  })
}

test "each limit decides whether a fragment is joined" with scenarios {
  input = one_cell + "4,b,56,50,120\n"
  with_tool(() => {
    expect run_command(picture_size, input: input).stdout.contains("track a > b")
    for limit in ["--max-gap 1", "--max-step 2", "--max-size-ratio 1.1"] {
      expect run_command("{picture_size} {limit}", input: input).stdout.contains("2 cells")
    }
  })
}

test "each table can be printed" with scenarios {
  (name, header) = each(
    ("cells", "cell,mother,"),
    ("times", "cell,born,"),
    ("doubts", "doubt,kind,"),
    ("checklist", "doubt,kind,"),
    ("sightings", "cell,frame,"),
  )
  with_tool(() => {
    expect run_command("in.csv {picture_size} --print {name}").stdout.starts_with(header)
  })
}

test "a division in a gap is timed only if the user allows it" with scenarios {
  input = scenes.csv_of([grandmother, middle("b", 10, 28), aunt, granddaughters])
  command = "{picture_size} --interval 2.5 --print times"
  with_tool(() => {
    expect run_command(command, input: input).stdout.lines()[1..].is_empty()
    expect run_command("{command} --max-division-gap 1", input: input).stdout.lines()[1..]
      == ["2,25,75,50,45,52.5,yes,"]
  })
}

test "frames that don't count by 1 get a warning" with scenarios {
  with_tool(() => {
    result = run_command(picture_size, input: "frame,track,x,y,area\n0,a,9,9,9\n10,a,9,9,9\n")
    expect result.exit_code == 0
    expect result.stderr
      == "celltrees: warning: no two frames are in a row, and frames should count by 1\n"
    expect run_command("in.csv {picture_size}").stderr == ""
  })
}

// Runs the tool on a film in which a cell may move 6, with each of the files as --checked.
fn expect_checked(film: Str, files: [(Text, Text)], expected: CommandResult) {
  options = files.map(((name, _)) => "--checked {name}").join(" ")
  with_tool(() => {
    for (name, contents) in files { scenarios.write_file(name, contents) }
    expect run_command("{picture_size} --max-step 6 {options}", input: film) == expected
  })
}

fn expect_report(film: Str, files: [(Text, Text)], report: Str) {
  expect_checked(film, files, CommandResult { exit_code: 0, stdout: report })
}

fn expect_refusal(film: Str, files: [(Text, Text)], message: Str) {
  expect_checked(film, files, CommandResult { exit_code: 1, stderr: "celltrees: {message}\n" })
}

const sisters = scenes.csv_of([scenes.touching_sisters])
const columns = "kind,from_frame,to_frame,from_tracks,to_tracks,verdict\n"

test "a checklist that's answered with yes makes a time fit" with scenarios {
  answers = """
    doubt,kind,from_frame,to_frame,x,y,from_tracks,to_tracks,cells,reasons,was,verdict
    "2","division","5","6","94","100","m","d + e","1 3 4","the mother may be several cells","","yes"
    "3","parting","13","14","101","94","p","q + r","3 4","the two cells may be mixed up","e + d","yes"

    """
  expect_report(sisters, [("checked.csv", answers)], """
      10 tracks in frames 0-32: 6 cells, 2 divisions.
      A cell may move 6.0 in one frame (--max-step).
      Checked by eye: 2 yes, 0 no.

      Family trees
      cell 1: frames 0-5, track m, there at the start, divided
      ├─ cell 3: frames 6-32, track d > r, born, there at the end
      └─ cell 4: frames 6-23, track e > q, born, divided
         ├─ cell 5: frames 24-32, track f, born, there at the end
         └─ cell 6: frames 24-32, track g, born, there at the end
      cell 2: frames 0-32, track z > y, there at the start, there at the end

      Generation times
      cell  time  at least  at most  fit for a figure
         4    18        17       19  yes
      Fit for a figure: 1 of 1, with a median of 18.
      No time for 2 cells: birth not seen.
      No time for 3 cells: no division seen.

      Doubtful joins, to check by eye
      doubt 1: frames 2-3 at (35.0, 30.0), track z > y, join of cell 2
        - it moved a long way

      """)
}

test "a spreadsheet's file swaps two cells, and leaves a doubt for later" with scenarios {
  answers = "kind;from_frame;to_frame;from_tracks;to_tracks;was;verdict;note\r\n"
    + "parting;13;14;p;r + q;e + d;Yes;swapped\r\n"
    + "division;5;6;m;d + e;;;later\r\n"
    + "join;2;3;z;y;;YES;\r\n"
  expect_report(sisters, [("checked.csv", answers)], """
      10 tracks in frames 0-32: 6 cells, 2 divisions.
      A cell may move 6.0 in one frame (--max-step).
      Checked by eye: 2 yes, 0 no.

      Family trees
      cell 1: frames 0-5, track m, there at the start, divided
      ├─ cell 3: frames 6-23, track d > q, born, divided
      │  ├─ cell 5: frames 24-32, track f, born, there at the end
      │  └─ cell 6: frames 24-32, track g, born, there at the end
      └─ cell 4: frames 6-32, track e > r, born, there at the end
      cell 2: frames 0-32, track z > y, there at the start, there at the end

      Generation times
      cell  time  at least  at most  fit for a figure
         3    18        17       19  no, see doubt 1
      Fit for a figure: 0 of 1.
      No time for 2 cells: birth not seen.
      No time for 3 cells: no division seen.

      Doubtful joins, to check by eye
      doubt 1: frames 5-6 at (94.0, 100.0), track m > d + e, division of cell 1, 3, 4
        - the mother may be several cells

      """)
}

test "a rejected division becomes a parting when another file has its touch" with scenarios {
  film = scenes.csv_of([
    still("a", 0, 9, 94, 100, 100) + still("b", 0, 9, 106, 100, 100),
    still("c", 14, 24, 100, 100, 200),
    growing("d", 25, 34, 94, 100, 100, 10) + still("e", 25, 39, 106, 100, 100),
    still("f", 35, 39, 94, 94, 100) + still("g", 35, 39, 94, 106, 100),
  ])
  files: List<(Text, Text)> = [
    ("first.csv", columns + "division,24,25,c,d + e,no\n"),
    ("second.csv", columns + "touch,9,14,a + b,c,yes\n"),
  ]
  expect_report(film, each(files, files.reversed()), """
      7 tracks in frames 0-39: 4 cells, 1 division.
      A cell may move 6.0 in one frame (--max-step).
      Checked by eye: 1 yes, 1 no.

      Family trees
      cell 1: frames 0-34, track a > d, there at the start, divided
      ├─ cell 3: frames 35-39, track f, born, there at the end
      └─ cell 4: frames 35-39, track g, born, there at the end
      cell 2: frames 0-39, track b > e, there at the start, there at the end

      Generation times
      Fit for a figure: 0 of 0.
      No time for 2 cells: birth not seen.
      No time for 2 cells: no division seen.

      Doubtful joins: none

      """)
}

test "links are supplied, and a division that's moved leaves a doubtful join" with scenarios {
  film = scenes.csv_of([
    still("m", 0, 9, 100, 100, 200) + growing("d", 10, 13, 94, 100, 100, 5),
    growing("h", 20, 27, 70, 100, 160, 5) + still("h", 28, 29, 70, 100, 110),
    still("h", 30, 34, 70, 95, 100) + still("k", 30, 34, 70, 107, 100),
    growing("e", 10, 19, 106, 100, 100, 10),
    still("u", 25, 34, 106, 94, 100) + still("v", 25, 34, 106, 106, 100),
  ])
  answers = columns + "division,29,30,h,h + k,yes\njoin,13,20,d,h,yes\ndivision,19,25,e,u + v,yes\n"
  expect_report(film, [("checked.csv", answers)], """
      7 tracks in frames 0-34: 7 cells, 3 divisions.
      A cell may move 6.0 in one frame (--max-step).
      Checked by eye: 3 yes, 0 no.

      Family trees
      cell 1: frames 0-9, track m, there at the start, divided
      ├─ cell 2: frames 10-29, track d > h, born, divided
      │  ├─ cell 6: frames 30-34, track h, born, there at the end
      │  └─ cell 7: frames 30-34, track k, born, there at the end
      └─ cell 3: frames 10-19, track e, born, divided
         ├─ cell 4: frames 25-34, track u, born, there at the end
         └─ cell 5: frames 25-34, track v, born, there at the end

      Generation times
      cell  time  at least  at most  fit for a figure
         2    20        19       21  no, see doubt 1
      Fit for a figure: 0 of 1.
      No time for 1 cell: birth not seen.
      No time for 4 cells: no division seen.
      No time for 1 cell: divided while out of sight.

      Doubtful joins, to check by eye
      doubt 1: frames 27-28 at (70.0, 100.0), track h > h, join of cell 2
        - it shrank, and may have divided
        - it replaces a link that was undone

      """)
}

// The film stops for a long time after frame 14.
fn stopped_film() -> Text {
  rows: List<Text> = [
    still("c", 0, 9, 100, 100, 200) + growing("d", 10, 19, 94, 100, 100, 10),
    still("e", 10, 24, 106, 100, 100) + still("z", 0, 24, 30, 30, 100),
    still("f", 20, 24, 94, 94, 100) + still("g", 20, 24, 94, 106, 100),
  ]
  scenes.csv_of(rows, List.filled_by(25, frame => if frame < 15 { frame } else { frame + 500 }))
}

test "a pause outlasts a yes, and a no cuts a track" with scenarios {
  answers = columns + "join,14,15,d,d,yes\njoin,14,15,z,z,no\njoin,20,21,e,e,no\n"
  expect_report(stopped_film(), [("checked.csv", answers)], """
      6 tracks in frames 0-24: 8 cells, 2 divisions.
      A cell may move 6.0 in one frame (--max-step).
      Checked by eye: 1 yes, 2 no.

      Family trees
      cell 1: frames 0-9, track c, there at the start, divided
      ├─ cell 3: frames 10-19, track d, born, divided
      │  ├─ cell 6: frames 20-24, track f, born, there at the end
      │  └─ cell 7: frames 20-24, track g, born, there at the end
      └─ cell 4: frames 10-20, track e, born, lost
      cell 2: frames 0-14, track z, there at the start, lost
      cell 5: frames 15-24, track z, appeared, there at the end
      cell 8: frames 21-24, track e, appeared, there at the end

      Generation times
      cell  time  at least  at most  fit for a figure
         3   510       509      511  no, see doubt 1
      Fit for a figure: 0 of 1.
      No time for 4 cells: birth not seen.
      No time for 3 cells: no division seen.

      Doubtful joins, to check by eye
      doubt 1: frames 14-15 at (94.0, 100.0), track d > d, join of cell 3
        - the film paused, so a division may be missed or poorly timed
      doubt 2: frames 14-15 at (106.0, 100.0), track e > e, join of cell 4
        - the film paused, so a division may be missed or poorly timed

      """)
}

test "a verdict that's refused exits with 1, and names its file and line" with scenarios {
  expect_refusal(
    stopped_film(),
    [("checked.csv", columns + "division,9,10,c,d + e,yes\njoin,19,20,d,e,yes\n")],
    "checked.csv: line 3: this can't be honored, as it joins tracks that are seen together",
  )
}

test "so does one that divides a clump, contradicts another file or can't be read" with scenarios {
  (second, message) = each(
    ("division,13,14,p,q + r,yes", "this can't be honored, as it divides a clump"),
    ("join,2,3,z,y,no", "this contradicts first.csv: line 2"),
    ("join,2,3,z,y,maybe", "verdict has to be yes or no"),
  )
  files: List<(Text, Text)> = [
    ("first.csv", columns + "join,2,3,z,y,yes\n"),
    ("second.csv", columns + second),
  ]
  expect_refusal(sisters, files, "second.csv: line 2: {message}")
}

test "a missing file of verdicts exits with 2, and one with no rows is counted" with scenarios {
  with_tool(() => {
    expect run_command("in.csv {picture_size} --checked x")
      == CommandResult { exit_code: 2, stderr: "celltrees: \"x\": no such file or folder\n" }
    scenarios.write_file("x", columns)
    expect run_command("in.csv {picture_size} --checked x").stdout.lines()[2]
      == "Checked by eye: 0 yes, 0 no."
  })
}

// What the tracker makes of a cell at x, y while it's out of focus.
fn blurred(track: Str, first: Int, last: Int, x: Int, y: Int, area: Int) -> Text {
  var rows = ""
  for frame in first..=last {
    (off, size) = if frame % 2 == 0 { (-25, area / 4) } else { (25, 3 * area) }
    rows.add(still(track, frame, frame, x + off, y + 15, size))
  }

  rows
}

fn expect_printed(options: Str, film: Str, stdout: Str) {
  with_tool(() => {
    expect run_command("{picture_size} {options}", input: film)
      == CommandResult { exit_code: 0, stdout }
  })
}

const blurred_family = still("c", 0, 11, 100, 100, 400)
  + still("d", 12, 17, 92, 100, 200)
  + still("e", 12, 17, 108, 100, 200)
  + blurred("d", 18, 23, 92, 100, 200)
  + blurred("e", 18, 23, 108, 100, 200)
  + still("s", 19, 21, 40, 160, 20)
  + still("d", 24, 31, 92, 100, 200)
  + still("e", 24, 37, 108, 100, 200)
  + still("f", 32, 37, 92, 94, 100)
  + still("g", 32, 37, 92, 106, 100)

test "skipping the blurred frames gives a fit time" with scenarios {
  expect_printed("--skip-frames 18-23", scenes.csv_of([blurred_family]), """
      6 tracks in frames 0-37: 5 cells, 2 divisions.
      A cell may move 8.0 in one frame (--max-step).
      Skipped 6 frames.

      Family trees
      cell 1: frames 0-11, track c, there at the start, divided
      ├─ cell 2: frames 12-31, track d, born, divided
      │  ├─ cell 4: frames 32-37, track f, born, there at the end
      │  └─ cell 5: frames 32-37, track g, born, there at the end
      └─ cell 3: frames 12-37, track e, born, there at the end

      Generation times
      cell  time  at least  at most  fit for a figure
         2    20        19       21  yes
      Fit for a figure: 1 of 1, with a median of 20.
      No time for 1 cell: birth not seen.
      No time for 3 cells: no division seen.

      Doubtful joins: none

      """)
}

test "a generation includes the time of its skipped frames" with scenarios {
  expect_printed(
    "--max-step 6 --skip-frames 21-23,18-22 --print times",
    scenes.csv_of([blurred_family], List.filled_by(38, frame => 10 * frame)),
    "cell,born,divided,time,at_least,at_most,fit,doubts\n2,120,320,200,190,210,yes,\n",
  )
}

test "a new number after skipped frames is joined, doubted or not by its distance" with scenarios {
  film = scenes.csv_of([
    still("a", 0, 9, 50, 40, 100) + still("b", 0, 9, 50, 100, 100) + still("c", 0, 9, 50, 160, 100),
    blurred("a", 10, 12, 50, 40, 100) + blurred("p", 13, 15, 58, 40, 100),
    still("p", 16, 24, 58, 40, 100) + still("q", 16, 24, 64, 100, 100),
    still("r", 16, 24, 74, 160, 100),
  ])
  expect_printed("--max-step 6 --skip-frames 10-15", film, """
      6 tracks in frames 0-24: 4 cells, 0 divisions.
      A cell may move 6.0 in one frame (--max-step).
      Skipped 6 frames.

      Family trees
      cell 1: frames 0-24, track a > p, there at the start, there at the end
      cell 2: frames 0-24, track b > q, there at the start, there at the end
      cell 3: frames 0-9, track c, there at the start, lost
      cell 4: frames 16-24, track r, appeared, there at the end

      Generation times
      Fit for a figure: 0 of 0.
      No time for 4 cells: birth not seen.

      Doubtful joins, to check by eye
      doubt 1: frames 9-16 at (64.0, 100.0), track b > q, join of cell 2
        - it moved a long way

      """)
}

test "missed frames on either side of skipped ones add up to one gap" with scenarios {
  film = scenes.csv_of([
    still("a", 0, 7, 50, 40, 100) + still("p", 17, 24, 50, 40, 100),
    still("b", 0, 7, 50, 100, 100) + still("q", 18, 24, 50, 100, 100),
    still("z", 0, 9, 150, 160, 100) + still("z", 16, 24, 150, 160, 100),
  ])
  expect_printed("--max-step 6 --skip-frames 13-15,10-13", film, """
      5 tracks in frames 0-24: 4 cells, 0 divisions.
      A cell may move 6.0 in one frame (--max-step).
      Skipped 6 frames.

      Family trees
      cell 1: frames 0-24, track a > p, there at the start, there at the end
      cell 2: frames 0-7, track b, there at the start, lost
      cell 3: frames 0-24, track z, there at the start, there at the end
      cell 4: frames 18-24, track q, appeared, there at the end

      Generation times
      Fit for a figure: 0 of 0.
      No time for 4 cells: birth not seen.

      Doubtful joins: none

      """)
}

const blurred_ends = scenes.csv_of([
  blurred("a", 0, 2, 50, 50, 100)
    + blurred("b", 0, 2, 150, 150, 100)
    + still("s", 0, 1, 100, 30, 20),
  still("a", 3, 17, 50, 50, 100) + still("b", 3, 17, 150, 150, 100),
  blurred("a", 18, 19, 50, 50, 100),
])

test "frames can be skipped at the start, and at the end and beyond" with scenarios {
  expect_printed("--max-step 6 --skip-frames 18-1000000000000,0-2", blurred_ends, """
      3 tracks in frames 0-19: 2 cells, 0 divisions.
      A cell may move 6.0 in one frame (--max-step).
      Skipped 5 frames.

      Family trees
      cell 1: frames 3-17, track a, there at the start, there at the end
      cell 2: frames 3-17, track b, there at the start, there at the end

      Generation times
      Fit for a figure: 0 of 0.
      No time for 2 cells: birth not seen.

      Doubtful joins: none

      """)
}

test "skipped frames are counted after the verdicts" with scenarios {
  film = scenes.csv_of([
    still("a", 0, 11, 100, 100, 200) + still("c", 0, 11, 50, 50, 200),
    "12,x,94,100,100\n12,y,106,100,100\n",
    still("b", 13, 20, 105, 100, 200) + still("d", 13, 20, 57, 50, 200).replace(",57,", ",57.5,"),
  ])
  command = "{picture_size} --max-step 6 --skip-frames 12 --checked checked.csv"
  with_tool(() => {
    scenarios.write_file("checked.csv", columns + "join,11,13,c,d,yes\n")
    expect run_command(command, input: film) == CommandResult {
      exit_code: 0,
      stdout: """
        6 tracks in frames 0-20: 2 cells, 0 divisions.
        A cell may move 6.0 in one frame (--max-step).
        Checked by eye: 1 yes, 0 no.
        Skipped 1 frame.

        Family trees
        cell 1: frames 0-20, track a > b, there at the start, there at the end
        cell 2: frames 0-20, track c > d, there at the start, there at the end

        Generation times
        Fit for a figure: 0 of 0.
        No time for 2 cells: birth not seen.

        Doubtful joins: none

        """,
    }
  })
}

test "a bad list exits with 2, and skipping every sighting with 1" with scenarios {
  list = each("3,9-5", "3,", "3-", "-3", "x")
  with_tool(() => {
    expect run_command("{picture_size} --max-step 6 --skip-frames {list}", input: blurred_ends)
      == CommandResult {
        exit_code: 2,
        stderr: "celltrees: --skip-frames has to be frames and forward ranges, as in 12,40-45 (see --help)\n",
      }

    expect run_command("{picture_size} --max-step 6 --skip-frames 0-19", input: blurred_ends)
      == CommandResult { exit_code: 1, stderr: "celltrees: every sighting is in a skipped frame\n" }
  })
}

test "skipping every other frame doesn't get the warning about how frames count" with scenarios {
  film = scenes.csv_of([still("a", 0, 4, 50, 50, 100)])
  with_tool(() => {
    expect run_command("{picture_size} --skip-frames 1,3", input: film).stderr == ""
  })
}

const times_header = "cell,born,divided,time,at_least,at_most,fit,doubts\n"

test "a track that jumps to 0, 0 doesn't swap two cells that are far from it" with scenarios {
  stray = still("z", 0, 2, 180, 180, 100) + "3,z,0,0,100\n" + still("z", 4, 44, 180, 180, 100)
  film = scenes.csv_of([scenes.passing_swimmers, stray])
  expect_printed("--print times", film, times_header + "4,10,30,20,19,21,yes,\n")
}

const twice_blurred = scenes.csv_of([
  still("c", 0, 9, 100, 100, 200),
  still("d", 10, 17, 90, 100, 100) + still("d", 18, 19, 115, 115, 300),
  still("d", 20, 23, 90, 100, 100) + "24,d,115,115,300\n" + still("d", 25, 29, 90, 100, 100),
  still("e", 10, 17, 110, 100, 100) + still("e", 18, 19, 135, 115, 300),
  still("e", 20, 23, 110, 100, 100) + "24,e,135,115,300\n" + still("e", 25, 44, 110, 100, 100),
  still("f", 30, 44, 90, 94, 50) + still("g", 30, 44, 90, 106, 50),
])

test "two lists of frames to skip add up" with scenarios {
  expect_printed("--skip-frames 18-19 --skip-frames 19,24", twice_blurred, """
      5 tracks in frames 0-44: 5 cells, 2 divisions.
      A cell may move 5.6 in one frame (--max-step).
      Skipped 3 frames.

      Family trees
      cell 1: frames 0-9, track c, there at the start, divided
      ├─ cell 2: frames 10-29, track d, born, divided
      │  ├─ cell 4: frames 30-44, track f, born, there at the end
      │  └─ cell 5: frames 30-44, track g, born, there at the end
      └─ cell 3: frames 10-44, track e, born, there at the end

      Generation times
      cell  time  at least  at most  fit for a figure
         2    20        19       21  yes
      Fit for a figure: 1 of 1, with a median of 20.
      No time for 1 cell: birth not seen.
      No time for 3 cells: no division seen.

      Doubtful joins: none

      """)
}

type Listed = Int where 0 <= it < 20
data Mention { first: Listed, extra: rules.Few, begins_a_list: Bool }

test "just the frames that are listed are skipped, however the lists are split" (
  first: Mention,
  rest: List<Mention>,
) with scenarios {
  mentions = [first] + rest.first_items(6)
  var options = ""
  for at, one in mentions {
    options.add(if at == 0 or one.begins_a_list { " --skip-frames " } else { "," })
    options.add("{one.first}-{one.first + one.extra}")
  }

  film = scenes.csv_of([still("a", 0, 29, 50, 50, 100)])
  with_tool(() => {
    rows = run_command("{picture_size} --print sightings{options}", input: film).stdout.lines()
    for frame in 0..30 {
      is_listed = mentions.any(one => one.first <= frame <= one.first + one.extra)
      expect rows.has("{if is_listed { "" } else { "1" }},{frame},{frame},a,50,50,100")
    }
  })
}

test "a bad list is refused wherever it stands" with scenarios {
  (bad, place) = (each("9-5", "3,", "x"), each(0..3))
  lists = List.filled_by(3, at => "--skip-frames {if at == place { bad } else { "7" }}")
  with_tool(() => {
    expect run_command("in.csv {picture_size} {lists.join(" ")}") == CommandResult {
      exit_code: 2,
      stderr: "celltrees: --skip-frames has to be frames and forward ranges, as in 12,40-45 (see --help)\n",
    }
  })
}

// Sisters f and g are born in frame 30, touch as h and part. Cell n really divides, a frame later.
test "sisters that are born in skipped frames don't pass for their mother" with scenarios {
  film = scenes.csv_of([
    still("c", 0, 9, 100, 100, 200) + still("m", 0, 9, 100, 40, 200),
    growing("d", 10, 29, 90, 100, 100, 5) + growing("e", 10, 44, 110, 100, 100, 5),
    growing("n", 10, 36, 90, 40, 100, 5) + growing("o", 10, 44, 112, 40, 100, 5),
    still("f", 30, 33, 90, 94, 100) + still("g", 30, 33, 90, 106, 100),
    still("h", 34, 35, 90, 100, 220),
    still("f", 36, 44, 90, 94, 115) + still("g", 36, 44, 90, 106, 115),
    still("p", 37, 44, 90, 34, 115) + still("q", 37, 44, 90, 46, 115),
  ])
  expect_printed(
    "--skip-frames 30-33 --print times",
    film,
    times_header + "3,10,36,26,25,27,no,1\n5,10,37,27,26,28,yes,\n",
  )
}

test "a no to a join that swelled leaves the later division doubtful" with scenarios {
  film = scenes.csv_of([
    still("a", 0, 14, 100, 100, 100) + still("a", 15, 29, 100, 100, 200),
    still("q", 30, 49, 100, 94, 100) + still("r", 30, 54, 100, 107, 100),
    still("e", 50, 54, 96, 94, 50) + still("f", 50, 54, 104, 94, 50),
  ])
  with_tool(() => {
    scenarios.write_file("checked.csv", columns + "join,14,15,a,a,no\n")
    expect run_command("{picture_size} --checked checked.csv", input: film) == CommandResult {
      exit_code: 0,
      stdout: """
        5 tracks in frames 0-54: 6 cells, 2 divisions.
        A cell may move 5.6 in one frame (--max-step).
        Checked by eye: 0 yes, 1 no.

        Family trees
        cell 1: frames 0-14, track a, there at the start, lost
        cell 2: frames 15-29, track a, appeared, divided
        ├─ cell 3: frames 30-49, track q, born, divided
        │  ├─ cell 5: frames 50-54, track e, born, there at the end
        │  └─ cell 6: frames 50-54, track f, born, there at the end
        └─ cell 4: frames 30-54, track r, born, there at the end

        Generation times
        cell  time  at least  at most  fit for a figure
           3    20        19       21  no, see doubt 1
        Fit for a figure: 0 of 1.
        No time for 2 cells: birth not seen.
        No time for 3 cells: no division seen.

        Doubtful joins, to check by eye
        doubt 1: frames 29-30 at (100.0, 94.0), track a > q + r, division of cell 2, 3, 4
          - the mother may be several cells

        """,
    }
  })
}

// Clump k is back as z. Cell n turns up at the same time, far off, and has the only generation.
test "a clump that drifts while it's lost isn't a mother" with scenarios {
  film = scenes.csv_of([
    moving("a", 0, 9, 20, 94, 100, 2) + moving("b", 0, 9, 20, 106, 100, 2),
    moving("k", 10, 14, 40, 100, 200, 2) + moving("z", 27, 39, 74, 100, 200, 2),
    moving("c", 40, 49, 100, 94, 100, 2) + moving("d", 40, 54, 100, 106, 100, 2),
    moving("e", 50, 54, 116, 94, 50, 2) + moving("f", 50, 54, 124, 94, 50, 2),
    moving("n", 27, 39, 74, 160, 200, 2),
    moving("u", 40, 49, 100, 154, 100, 2) + moving("v", 40, 54, 100, 166, 100, 2),
    moving("w", 50, 54, 116, 154, 50, 2) + moving("x", 50, 54, 124, 154, 50, 2),
  ])
  expect_printed("--print times", film, times_header + "6,40,50,10,9,11,yes,\n")
}

test "four cells that touch at once and part two and two give no time" with scenarios {
  film = scenes.csv_of([
    still("a", 0, 9, 94, 94, 100) + still("b", 0, 9, 94, 106, 100),
    still("c", 0, 9, 106, 94, 100) + still("d", 0, 9, 106, 106, 100),
    still("k", 10, 14, 100, 100, 400),
    still("ab", 15, 54, 92, 100, 200) + still("cd", 15, 29, 108, 100, 200),
    still("q", 30, 49, 108, 94, 100) + still("r", 30, 54, 108, 106, 100),
    still("e", 50, 54, 104, 94, 50) + still("f", 50, 54, 112, 94, 50),
  ])
  expect_printed("--print times", film, times_header)
}

test "three cells that touch at once join a clump, and new cells come out" with scenarios {
  film = scenes.csv_of([
    still("a", 0, 9, 89, 100, 100),
    still("b", 0, 9, 100, 94, 100) + still("c", 0, 9, 100, 106, 100),
    still("k", 10, 14, 96, 100, 300),
    still("p", 15, 54, 89, 100, 100) + still("bc", 15, 29, 100, 100, 200),
    still("q", 30, 49, 100, 94, 100) + still("r", 30, 54, 100, 106, 100),
    still("e", 50, 54, 96, 94, 50) + still("f", 50, 54, 104, 94, 50),
  ])
  expect_printed("--print cells", film, """
      cell,mother,daughters,tracks,first_frame,last_frame,origin,fate,why_no_time
      1,,,a,0,9,at_start,in_clump,no_birth
      2,,,b,0,9,at_start,in_clump,no_birth
      3,,,c,0,9,at_start,in_clump,no_birth
      4,,,p,15,54,from_clump,at_end,no_birth
      5,,7 8,q,30,49,from_clump,divided,no_birth
      6,,,r,30,54,from_clump,at_end,no_birth
      7,5,,e,50,54,born,at_end,no_division
      8,5,,f,50,54,born,at_end,no_division

      """)
}

test "none of three uneven cells that touch at once is lost" with scenarios {
  film = scenes.csv_of([
    still("a", 0, 9, 84, 100, 200),
    still("b", 0, 9, 100, 94, 100) + still("c", 0, 9, 100, 107, 90),
    still("k", 10, 14, 92, 100, 390),
  ])
  expect_printed("--print cells", film, """
      cell,mother,daughters,tracks,first_frame,last_frame,origin,fate,why_no_time
      1,,,a,0,9,at_start,in_clump,no_birth
      2,,,b,0,9,at_start,in_clump,no_birth
      3,,,c,0,9,at_start,in_clump,no_birth

      """)
}

test "the report says how each cell began and ended" with scenarios {
  film = scenes.csv_of([
    still("a", 0, 9, 50, 50, 100) + "10,a,50,50,85\n11,a,50,50,72\n12,a,50,50,61\n",
    moving("b", 5, 14, 4, 100, 100, 4) + moving("c", 0, 9, 160, 40, 100, 4),
    still("d", 20, 29, 100, 170, 100) + still("z", 0, 29, 150, 150, 100),
  ])
  expect_printed("--max-step 6", film, """
      5 tracks in frames 0-29: 5 cells, 0 divisions.
      A cell may move 6.0 in one frame (--max-step).

      Family trees
      cell 1: frames 0-12, track a, there at the start, died
      cell 2: frames 0-9, track c, there at the start, left the picture
      cell 3: frames 0-29, track z, there at the start, there at the end
      cell 4: frames 5-14, track b, entered the picture, lost
      cell 5: frames 20-29, track d, appeared, there at the end

      Generation times
      Fit for a figure: 0 of 0.
      No time for 5 cells: birth not seen.

      Doubtful joins: none

      """)
}

test "a rival, the edge, and uneven or fleeting daughters are put in words" with scenarios {
  film = scenes.csv_of([
    still("a", 0, 9, 50, 50, 100) + still("e", 0, 9, 3, 100, 100) + still("f", 13, 20, 3, 100, 100),
    still("b", 12, 20, 48, 50, 100) + still("c", 12, 20, 53, 50, 100),
    still("m", 0, 14, 150, 50, 200) + still("n", 0, 15, 150, 150, 200),
    still("p", 15, 20, 147, 50, 140) + still("q", 15, 20, 157, 50, 60),
    still("r", 16, 20, 144, 150, 100) + still("s", 16, 17, 156, 150, 100),
  ])
  expect_printed("--max-step 6 --print doubts", film, """
      doubt,kind,from_frame,to_frame,x,y,from_tracks,to_tracks,cells,reasons
      1,join,9,12,48,50,a,b,1,another match is nearly as good
      2,join,9,13,3,100,e,f,2,"it's at the edge, where another cell could have come in"
      "3","division","14","15","147","50","m","p + q","3 6 7","the daughters are very uneven"
      "4","division","15","16","144","150","n","r + s","4 8 9","the mother or a daughter was hardly seen"

      """)
}

test "the sightings of a clump and of a skipped frame come last, with no cell" with scenarios {
  film = scenes.csv_of([
    still("a", 0, 1, 94, 100, 100) + still("b", 0, 1, 106, 100, 100),
    "2,k,100,100,200\n3,s,20,20,5\n4,d,94,100,100\n4,e,106,100,100\n",
  ])
  expect_printed("--max-step 6 --interval 2.5 --skip-frames 3 --print sightings", film, """
      cell,frame,time,track,x,y,area
      1,0,0,a,94,100,100
      1,1,2.5,a,94,100,100
      1,4,10,d,94,100,100
      2,0,0,b,106,100,100
      2,1,2.5,b,106,100,100
      2,4,10,e,106,100,100
      ,2,5,k,100,100,200
      ,3,7.5,s,20,20,5

      """)
}

test "a division in a gap that's allowed widens the bounds" with scenarios {
  film = scenes.csv_of([
    still("c", 0, 9, 100, 100, 200),
    still("d", 10, 28, 90, 100, 100) + still("e", 10, 44, 110, 100, 100),
    still("f", 30, 44, 90, 94, 50) + still("g", 30, 44, 90, 106, 50),
  ])
  expect_printed(
    "--max-step 6 --interval 5 --max-division-gap 1 --print times",
    film,
    times_header + "2,50,150,100,90,105,yes,\n",
  )
}

test "wider limits join more, but a swelling and an overlap are still doubted" with scenarios {
  film = scenes.csv_of([
    still("a", 0, 9, 50, 40, 100) + still("p", 15, 24, 50, 40, 180),
    still("b", 0, 9, 50, 100, 100) + still("q", 16, 24, 50, 100, 100),
    still("c", 0, 9, 50, 160, 100) + still("r", 12, 24, 50, 160, 210),
    still("u", 0, 9, 144, 100, 100) + still("v", 0, 9, 156, 100, 100),
    still("w", 10, 24, 150, 100, 130),
  ])
  expect_printed("--max-step 6 --max-gap 5 --max-size-ratio 2", film, """
      9 tracks in frames 0-24: 7 cells, 0 divisions.
      A cell may move 6.0 in one frame (--max-step).

      Family trees
      cell 1: frames 0-24, track a > p, there at the start, there at the end
      cell 2: frames 0-9, track b, there at the start, lost
      cell 3: frames 0-9, track c, there at the start, lost
      cell 4: frames 0-9, track u, there at the start, last seen joining a clump
      cell 5: frames 0-9, track v, there at the start, last seen joining a clump
      cell 6: frames 12-24, track r, appeared, there at the end
      cell 7: frames 16-24, track q, appeared, there at the end

      Generation times
      Fit for a figure: 0 of 0.
      No time for 7 cells: birth not seen.

      Doubtful joins, to check by eye
      doubt 1: frames 9-10 at (150.0, 100.0), track u + v > w, touch of cell 4, 5
        - it's small for two cells, so they overlap or one was lost
      doubt 2: frames 9-15 at (50.0, 40.0), track a > p, join of cell 1
        - it swelled, and may be touching another cell

      """)
}

test "a no to two of three that touch at once leaves a doubtful division" with scenarios {
  film = scenes.csv_of([
    still("a", 0, 9, 94, 96, 100) + still("b", 0, 9, 106, 96, 100),
    still("c", 0, 9, 100, 108, 100) + still("k", 10, 29, 100, 100, 300),
    still("d", 30, 39, 93, 100, 150) + still("e", 30, 39, 107, 100, 150),
  ])
  with_tool(() => {
    scenarios.write_file("checked.csv", columns + "touch,9,10,b + c,k,no\n")
    command = "{picture_size} --max-step 6 --checked checked.csv --print doubts"
    expect run_command(command, input: film) == CommandResult {
      exit_code: 0,
      stdout: """
        doubt,kind,from_frame,to_frame,x,y,from_tracks,to_tracks,cells,reasons
        "1","division","29","30","93","100","k","d + e","4 5 6","the mother may be several cells"

        """,
    }
  })
}

test "a no to a touch gets the yes to its parting refused" with scenarios {
  film = scenes.csv_of([
    still("a", 0, 9, 94, 100, 100) + still("b", 0, 9, 106, 100, 100),
    still("k", 10, 14, 100, 100, 200),
    still("d", 15, 24, 94, 100, 100) + still("e", 15, 24, 106, 100, 100),
  ])
  expect_refusal(
    film,
    [("checked.csv", columns + "touch,9,10,a + b,k,no\nparting,14,15,k,d + e,yes\n")],
    "checked.csv: line 3: this can't be honored, as it parts a single cell",
  )
}

test "a track that's in one frame twice is refused" with scenarios {
  film = "frame,track,x,y,area\n0,a,50,50,100\n1,a,50,50,100\n1,a,90,50,100\n"
  expect_refusal(film, [], "line 4: track a is in frame 1 twice")
}
