// The whole command, with --checked.
import server/scenarios
import ./command { printed, refused, run, verdict_columns }
import ./scenes { csv_of, growing, still }

const sisters = csv_of([scenes.touching_sisters])

test "a checklist that's answered with yes makes a time fit" with scenarios {
  answers = """
    doubt,kind,from_frame,to_frame,x,y,from_tracks,to_tracks,cells,reasons,was,verdict
    "2","division","5","6","94","100","m","d + e","1 3 4","the mother may be several cells","","yes"
    "3","parting","13","14","101","94","p","q + r","3 4","the two cells may be mixed up","e + d","yes"

    """
  options = "--max-step 6 --checked checked.csv"
  expect run(options, sisters, [("checked.csv", answers)]) == printed("""
      10 tracks in frames 0-32: 6 cells, 2 divisions.
      A cell may move 6.0 in one frame (--max-step).
      Checked by eye: 2 yes, 0 no.

      Family trees
      cell 1: frames 0-5, track m, there at the start, divided
      ├─ cell 3: frames 6-32, track d > r, born, there at the end
      └─ cell 4: frames 6-23, track e > q, born, divided
         ├─ cell 5: frames 24-32, track f, born, there at the end
         └─ cell 6: frames 24-32, track g, born, there at the end
      cell 2: frames 0-32, track z > y, there at the start, there at the end

      Generation times
      cell  time  at least  at most  fit for a figure
         4    18        17       19  yes
      Fit for a figure: 1 of 1, with a median of 18.
      No time for 2 cells: birth not seen.
      No time for 3 cells: no division seen.

      Doubtful joins, to check by eye
      doubt 1: frames 2-3 at (35.0, 30.0), track z > y, join of cell 2
        - it moved a long way

      """)
}

test "a spreadsheet's file swaps two cells, and leaves a doubt for later" with scenarios {
  answers = "kind;from_frame;to_frame;from_tracks;to_tracks;was;verdict;note\r\n"
    + "parting;13;14;p;r + q;e + d;Yes;swapped\r\n"
    + "division;5;6;m;d + e;;;later\r\n"
    + "join;2;3;z;y;;YES;\r\n"
  options = "--max-step 6 --checked checked.csv"
  expect run(options, sisters, [("checked.csv", answers)]) == printed("""
      10 tracks in frames 0-32: 6 cells, 2 divisions.
      A cell may move 6.0 in one frame (--max-step).
      Checked by eye: 2 yes, 0 no.

      Family trees
      cell 1: frames 0-5, track m, there at the start, divided
      ├─ cell 3: frames 6-23, track d > q, born, divided
      │  ├─ cell 5: frames 24-32, track f, born, there at the end
      │  └─ cell 6: frames 24-32, track g, born, there at the end
      └─ cell 4: frames 6-32, track e > r, born, there at the end
      cell 2: frames 0-32, track z > y, there at the start, there at the end

      Generation times
      cell  time  at least  at most  fit for a figure
         3    18        17       19  no, see doubt 1
      Fit for a figure: 0 of 1.
      No time for 2 cells: birth not seen.
      No time for 3 cells: no division seen.

      Doubtful joins, to check by eye
      doubt 1: frames 5-6 at (94.0, 100.0), track m > d + e, division of cell 1, 3, 4
        - the mother may be several cells

      """)
}

test "a rejected division becomes a parting when another file has its touch" with scenarios {
  film = csv_of([
    still("a", 0, 9, 94, 100, 100) + still("b", 0, 9, 106, 100, 100),
    still("c", 14, 24, 100, 100, 200),
    growing("d", 25, 34, 94, 100, 100, 10) + still("e", 25, 39, 106, 100, 100),
    still("f", 35, 39, 94, 94, 100) + still("g", 35, 39, 94, 106, 100),
  ])
  files: List<(Text, Text)> = [
    ("first.csv", verdict_columns + "division,24,25,c,d + e,no\n"),
    ("second.csv", verdict_columns + "touch,9,14,a + b,c,yes\n"),
  ]
  (one, other) = each(("first.csv", "second.csv"), ("second.csv", "first.csv"))
  expect run("--max-step 6 --checked {one} --checked {other}", film, files) == printed("""
      7 tracks in frames 0-39: 4 cells, 1 division.
      A cell may move 6.0 in one frame (--max-step).
      Checked by eye: 1 yes, 1 no.

      Family trees
      cell 1: frames 0-34, track a > d, there at the start, divided
      ├─ cell 3: frames 35-39, track f, born, there at the end
      └─ cell 4: frames 35-39, track g, born, there at the end
      cell 2: frames 0-39, track b > e, there at the start, there at the end

      Generation times
      Fit for a figure: 0 of 0.
      No time for 2 cells: birth not seen.
      No time for 2 cells: no division seen.

      Doubtful joins: none

      """)
}

test "links are supplied, and a division that's moved leaves a doubtful join" with scenarios {
  film = csv_of([
    still("m", 0, 9, 100, 100, 200) + growing("d", 10, 13, 94, 100, 100, 5),
    growing("h", 20, 27, 70, 100, 160, 5) + still("h", 28, 29, 70, 100, 110),
    still("h", 30, 34, 70, 95, 100) + still("k", 30, 34, 70, 107, 100),
    growing("e", 10, 19, 106, 100, 100, 10),
    still("u", 25, 34, 106, 94, 100) + still("v", 25, 34, 106, 106, 100),
  ])
  answers =
    verdict_columns + "division,29,30,h,h + k,yes\njoin,13,20,d,h,yes\ndivision,19,25,e,u + v,yes\n"
  options = "--max-step 6 --checked checked.csv"
  expect run(options, film, [("checked.csv", answers)]) == printed("""
      7 tracks in frames 0-34: 7 cells, 3 divisions.
      A cell may move 6.0 in one frame (--max-step).
      Checked by eye: 3 yes, 0 no.

      Family trees
      cell 1: frames 0-9, track m, there at the start, divided
      ├─ cell 2: frames 10-29, track d > h, born, divided
      │  ├─ cell 6: frames 30-34, track h, born, there at the end
      │  └─ cell 7: frames 30-34, track k, born, there at the end
      └─ cell 3: frames 10-19, track e, born, divided
         ├─ cell 4: frames 25-34, track u, born, there at the end
         └─ cell 5: frames 25-34, track v, born, there at the end

      Generation times
      cell  time  at least  at most  fit for a figure
         2    20        19       21  no, see doubt 1
      Fit for a figure: 0 of 1.
      No time for 1 cell: birth not seen.
      No time for 4 cells: no division seen.
      No time for 1 cell: divided while out of sight.

      Doubtful joins, to check by eye
      doubt 1: frames 27-28 at (70.0, 100.0), track h > h, join of cell 2
        - it shrank, and may have divided
        - it replaces a link that was undone

      """)
}

// The film stops for a long time after frame 14.
fn stopped_film() -> Text {
  rows: List<Text> = [
    still("c", 0, 9, 100, 100, 200) + growing("d", 10, 19, 94, 100, 100, 10),
    still("e", 10, 24, 106, 100, 100) + still("z", 0, 24, 30, 30, 100),
    still("f", 20, 24, 94, 94, 100) + still("g", 20, 24, 94, 106, 100),
  ]
  csv_of(rows, List.filled_by(25, frame => if frame < 15 { frame } else { frame + 500 }))
}

test "a pause outlasts a yes, and a no cuts a track" with scenarios {
  answers = verdict_columns + "join,14,15,d,d,yes\njoin,14,15,z,z,no\njoin,20,21,e,e,no\n"
  options = "--max-step 6 --checked checked.csv"
  expect run(options, stopped_film(), [("checked.csv", answers)]) == printed("""
      6 tracks in frames 0-24: 8 cells, 2 divisions.
      A cell may move 6.0 in one frame (--max-step).
      Checked by eye: 1 yes, 2 no.

      Family trees
      cell 1: frames 0-9, track c, there at the start, divided
      ├─ cell 3: frames 10-19, track d, born, divided
      │  ├─ cell 6: frames 20-24, track f, born, there at the end
      │  └─ cell 7: frames 20-24, track g, born, there at the end
      └─ cell 4: frames 10-20, track e, born, lost
      cell 2: frames 0-14, track z, there at the start, lost
      cell 5: frames 15-24, track z, appeared, there at the end
      cell 8: frames 21-24, track e, appeared, there at the end

      Generation times
      cell  time  at least  at most  fit for a figure
         3   510       509      511  no, see doubt 1
      Fit for a figure: 0 of 1.
      No time for 4 cells: birth not seen.
      No time for 3 cells: no division seen.

      Doubtful joins, to check by eye
      doubt 1: frames 14-15 at (94.0, 100.0), track d > d, join of cell 3
        - the film paused, so a division may be missed or poorly timed
      doubt 2: frames 14-15 at (106.0, 100.0), track e > e, join of cell 4
        - the film paused, so a division may be missed or poorly timed

      """)
}

test "a no to a join that swelled leaves the later division doubtful" with scenarios {
  film = csv_of([
    still("a", 0, 14, 100, 100, 100) + still("a", 15, 29, 100, 100, 200),
    still("q", 30, 49, 100, 94, 100) + still("r", 30, 54, 100, 107, 100),
    still("e", 50, 54, 96, 94, 50) + still("f", 50, 54, 104, 94, 50),
  ])
  answers = verdict_columns + "join,14,15,a,a,no\n"
  options = "--checked checked.csv"
  expect run(options, film, [("checked.csv", answers)]) == printed("""
      5 tracks in frames 0-54: 6 cells, 2 divisions.
      A cell may move 5.6 in one frame (--max-step).
      Checked by eye: 0 yes, 1 no.

      Family trees
      cell 1: frames 0-14, track a, there at the start, lost
      cell 2: frames 15-29, track a, appeared, divided
      ├─ cell 3: frames 30-49, track q, born, divided
      │  ├─ cell 5: frames 50-54, track e, born, there at the end
      │  └─ cell 6: frames 50-54, track f, born, there at the end
      └─ cell 4: frames 30-54, track r, born, there at the end

      Generation times
      cell  time  at least  at most  fit for a figure
         3    20        19       21  no, see doubt 1
      Fit for a figure: 0 of 1.
      No time for 2 cells: birth not seen.
      No time for 3 cells: no division seen.

      Doubtful joins, to check by eye
      doubt 1: frames 29-30 at (100.0, 94.0), track a > q + r, division of cell 2, 3, 4
        - the mother may be several cells

      """)
}

test "a no to two of three that touch at once leaves a doubtful division" with scenarios {
  film = csv_of([
    still("a", 0, 9, 94, 96, 100) + still("b", 0, 9, 106, 96, 100),
    still("c", 0, 9, 100, 108, 100) + still("k", 10, 29, 100, 100, 300),
    still("d", 30, 39, 93, 100, 150) + still("e", 30, 39, 107, 100, 150),
  ])
  answers = verdict_columns + "touch,9,10,b + c,k,no\n"
  options = "--max-step 6 --checked checked.csv --print doubts"
  expect run(options, film, [("checked.csv", answers)]) == printed("""
      doubt,kind,from_frame,to_frame,x,y,from_tracks,to_tracks,cells,reasons
      "1","division","29","30","93","100","k","d + e","4 5 6","the mother may be several cells"

      """)
}

test "a verdict that's refused exits with 1, and names its file and line" with scenarios {
  answers = verdict_columns + "division,9,10,c,d + e,yes\njoin,19,20,d,e,yes\n"
  options = "--max-step 6 --checked checked.csv"
  expect run(options, stopped_film(), [("checked.csv", answers)]) == refused(
    1,
    "checked.csv: line 3: this can't be honored, as it joins tracks that are seen together",
  )
}

test "so does one that divides a clump, contradicts another file or can't be read" with scenarios {
  (second, message) = each(
    ("division,13,14,p,q + r,yes", "this can't be honored, as it divides a clump"),
    ("join,2,3,z,y,no", "this contradicts first.csv: line 2"),
    ("join,2,3,z,y,maybe", "verdict has to be yes or no"),
  )
  files: List<(Text, Text)> = [
    ("first.csv", verdict_columns + "join,2,3,z,y,yes\n"),
    ("second.csv", verdict_columns + second),
  ]
  expect run("--max-step 6 --checked first.csv --checked second.csv", sisters, files)
    == refused(1, "second.csv: line 2: {message}")
}

test "a no to a touch gets the yes to its parting refused" with scenarios {
  film = csv_of([
    still("a", 0, 9, 94, 100, 100) + still("b", 0, 9, 106, 100, 100),
    still("k", 10, 14, 100, 100, 200),
    still("d", 15, 24, 94, 100, 100) + still("e", 15, 24, 106, 100, 100),
  ])
  answers = verdict_columns + "touch,9,10,a + b,k,no\nparting,14,15,k,d + e,yes\n"
  options = "--max-step 6 --checked checked.csv"
  expect run(options, film, [("checked.csv", answers)])
    == refused(1, "checked.csv: line 3: this can't be honored, as it parts a single cell")
}

test "a missing file of verdicts exits with 2, and one with no rows is counted" with scenarios {
  film = csv_of([still("a", 0, 1, 50, 50, 100)])
  expect run("--checked x", film) == refused(2, "\"x\": no such file or folder")
  expect run("--checked x", film, [("x", verdict_columns)]).stdout.lines()[2]
    == "Checked by eye: 0 yes, 0 no."
}
