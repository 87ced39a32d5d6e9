// The whole command: its input and exit codes, then what it prints, and then its options. The other
// main_ files have verdicts, skipped frames and clumps.
import server/scenarios
import ./command { printed, refused, run, times_header }
import ./scenes { aunt, csv_of, granddaughters, grandmother, middle, moving, still }

const one_cell = "frame,track,x,y,area\n0,a,50,50,100\n1,a,51,50,100\n"

test "it reads a file or standard input" with scenarios {
  from_file = run("in.csv", files: [("in.csv", one_cell)])
  expect from_file.exit_code == 0 and from_file.stdout.contains("1 track")
  expect run("", one_cell) == from_file
  expect run("-", one_cell) == from_file
}

test "bad data exits with 1, and a bad command with 2" with scenarios {
  expect run("", one_cell + "2,a,51,50,0\n") == refused(1, "line 4: area has to be above 0")
  expect run("x") == refused(2, "\"x\": no such file or folder")
  expect run("", one_cell, picture: each("", "--width 0 --height 200")).exit_code == 2
}

test "a track that's in one frame twice is refused" with scenarios {
  film = "frame,track,x,y,area\n0,a,50,50,100\n1,a,50,50,100\n1,a,90,50,100\n"
  expect run("--max-step 6", film) == refused(1, "line 4: track a is in frame 1 twice")
}

test "frames that don't count by 1 get a warning" with scenarios {
  result = run("", "frame,track,x,y,area\n0,a,9,9,9\n10,a,9,9,9\n")
  expect result.exit_code == 0
  expect result.stderr
    == "celltrees: warning: no two frames are in a row, and frames should count by 1\n"
  expect run("", one_cell).stderr == ""
}

test "each table can be printed" with scenarios {
  (name, header) = each(
    ("cells", "cell,mother,"),
    ("times", "cell,born,"),
    ("doubts", "doubt,kind,"),
    ("checklist", "doubt,kind,"),
    ("sightings", "cell,frame,"),
  )
  expect run("--print {name}", one_cell).stdout.starts_with(header)
}

test "the report says how each cell began and ended" with scenarios {
  film = csv_of([
    still("a", 0, 9, 50, 50, 100) + "10,a,50,50,85\n11,a,50,50,72\n12,a,50,50,61\n",
    moving("b", 5, 14, 4, 100, 100, 4) + moving("c", 0, 9, 160, 40, 100, 4),
    still("d", 20, 29, 100, 170, 100) + still("z", 0, 29, 150, 150, 100),
  ])
  expect run("--max-step 6", film) == printed("""
      5 tracks in frames 0-29: 5 cells, 0 divisions.
      A cell may move 6.0 in one frame (--max-step).

      Family trees
      cell 1: frames 0-12, track a, there at the start, died
      cell 2: frames 0-9, track c, there at the start, left the picture
      cell 3: frames 0-29, track z, there at the start, there at the end
      cell 4: frames 5-14, track b, entered the picture, lost
      cell 5: frames 20-29, track d, appeared, there at the end

      Generation times
      Fit for a figure: 0 of 0.
      No time for 5 cells: birth not seen.

      Doubtful joins: none

      """)
}

test "a rival, the edge, and uneven or fleeting daughters are put in words" with scenarios {
  film = csv_of([
    still("a", 0, 9, 50, 50, 100) + still("e", 0, 9, 3, 100, 100) + still("f", 13, 20, 3, 100, 100),
    still("b", 12, 20, 48, 50, 100) + still("c", 12, 20, 53, 50, 100),
    still("m", 0, 14, 150, 50, 200) + still("n", 0, 15, 150, 150, 200),
    still("p", 15, 20, 147, 50, 140) + still("q", 15, 20, 157, 50, 60),
    still("r", 16, 20, 144, 150, 100) + still("s", 16, 17, 156, 150, 100),
  ])
  expect run("--max-step 6 --print doubts", film) == printed("""
      doubt,kind,from_frame,to_frame,x,y,from_tracks,to_tracks,cells,reasons
      1,join,9,12,48,50,a,b,1,another match is nearly as good
      2,join,9,13,3,100,e,f,2,"it's at the edge, where another cell could have come in"
      "3","division","14","15","147","50","m","p + q","3 6 7","the daughters are very uneven"
      "4","division","15","16","144","150","n","r + s","4 8 9","the mother or a daughter was hardly seen"

      """)
}

test "the sightings of a clump and of a skipped frame come last, with no cell" with scenarios {
  film = csv_of([
    still("a", 0, 1, 94, 100, 100) + still("b", 0, 1, 106, 100, 100),
    "2,k,100,100,200\n3,s,20,20,5\n4,d,94,100,100\n4,e,106,100,100\n",
  ])
  expect run("--max-step 6 --interval 2.5 --skip-frames 3 --print sightings", film) == printed("""
      cell,frame,time,track,x,y,area
      1,0,0,a,94,100,100
      1,1,2.5,a,94,100,100
      1,4,10,d,94,100,100
      2,0,0,b,106,100,100
      2,1,2.5,b,106,100,100
      2,4,10,e,106,100,100
      ,2,5,k,100,100,200
      ,3,7.5,s,20,20,5

      """)
}

test "each limit decides whether a fragment is joined" with scenarios {
  film = one_cell + "4,b,56,50,120\n"
  expect run("", film).stdout.contains("track a > b")
  for limit in ["--max-gap 1", "--max-step 2", "--max-size-ratio 1.1"] {
    expect run(limit, film).stdout.contains("2 cells")
  }
}

test "wider limits join more, but a swelling and an overlap are still doubted" with scenarios {
  film = csv_of([
    still("a", 0, 9, 50, 40, 100) + still("p", 15, 24, 50, 40, 180),
    still("b", 0, 9, 50, 100, 100) + still("q", 16, 24, 50, 100, 100),
    still("c", 0, 9, 50, 160, 100) + still("r", 12, 24, 50, 160, 210),
    still("u", 0, 9, 144, 100, 100) + still("v", 0, 9, 156, 100, 100),
    still("w", 10, 24, 150, 100, 130),
  ])
  expect run("--max-step 6 --max-gap 5 --max-size-ratio 2", film) == printed("""
      9 tracks in frames 0-24: 7 cells, 0 divisions.
      A cell may move 6.0 in one frame (--max-step).

      Family trees
      cell 1: frames 0-24, track a > p, there at the start, there at the end
      cell 2: frames 0-9, track b, there at the start, lost
      cell 3: frames 0-9, track c, there at the start, lost
      cell 4: frames 0-9, track u, there at the start, last seen joining a clump
      cell 5: frames 0-9, track v, there at the start, last seen joining a clump
      cell 6: frames 12-24, track r, appeared, there at the end
      cell 7: frames 16-24, track q, appeared, there at the end

      Generation times
      Fit for a figure: 0 of 0.
      No time for 7 cells: birth not seen.

      Doubtful joins, to check by eye
      doubt 1: frames 9-10 at (150.0, 100.0), track u + v > w, touch of cell 4, 5
        - it's small for two cells, so they overlap or one was lost
      doubt 2: frames 9-15 at (50.0, 40.0), track a > p, join of cell 1
        - it swelled, and may be touching another cell

      """)
}

test "a track that jumps to 0, 0 doesn't swap two cells that are far from it" with scenarios {
  stray = still("z", 0, 2, 180, 180, 100) + "3,z,0,0,100\n" + still("z", 4, 44, 180, 180, 100)
  film = csv_of([scenes.passing_swimmers, stray])
  expect run("--print times", film) == printed(times_header + "4,10,30,20,19,21,yes,\n")
}

test "a division in a gap is timed only if the user allows it" with scenarios {
  film = csv_of([grandmother, middle("b", 10, 28), aunt, granddaughters])
  expect run("--interval 2.5 --print times", film) == printed(times_header)
  expect run("--interval 2.5 --print times --max-division-gap 1", film)
    == printed(times_header + "2,25,75,50,45,52.5,yes,\n")
}

test "a division in a gap that's allowed widens the bounds" with scenarios {
  film = csv_of([
    still("c", 0, 9, 100, 100, 200),
    still("d", 10, 28, 90, 100, 100) + still("e", 10, 44, 110, 100, 100),
    still("f", 30, 44, 90, 94, 50) + still("g", 30, 44, 90, 106, 50),
  ])
  expect run("--max-step 6 --interval 5 --max-division-gap 1 --print times", film)
    == printed(times_header + "2,50,150,100,90,105,yes,\n")
}
