// The whole command, on films in which cells touch.
import server/scenarios
import ./command { printed, run, times_header }
import ./scenes { csv_of, moving, still }

test "three cells that touch at once join a clump, and new cells come out" with scenarios {
  film = csv_of([
    still("a", 0, 9, 89, 100, 100),
    still("b", 0, 9, 100, 94, 100) + still("c", 0, 9, 100, 106, 100),
    still("k", 10, 14, 96, 100, 300),
    still("p", 15, 54, 89, 100, 100) + still("bc", 15, 29, 100, 100, 200),
    still("q", 30, 49, 100, 94, 100) + still("r", 30, 54, 100, 106, 100),
    still("e", 50, 54, 96, 94, 50) + still("f", 50, 54, 104, 94, 50),
  ])
  expect run("--print cells", film) == printed("""
      cell,mother,daughters,tracks,first_frame,last_frame,origin,fate,why_no_time
      1,,,a,0,9,at_start,in_clump,no_birth
      2,,,b,0,9,at_start,in_clump,no_birth
      3,,,c,0,9,at_start,in_clump,no_birth
      4,,,p,15,54,from_clump,at_end,no_birth
      5,,7 8,q,30,49,from_clump,divided,no_birth
      6,,,r,30,54,from_clump,at_end,no_birth
      7,5,,e,50,54,born,at_end,no_division
      8,5,,f,50,54,born,at_end,no_division

      """)
}

test "none of three uneven cells that touch at once is lost" with scenarios {
  film = csv_of([
    still("a", 0, 9, 84, 100, 200),
    still("b", 0, 9, 100, 94, 100) + still("c", 0, 9, 100, 107, 90),
    still("k", 10, 14, 92, 100, 390),
  ])
  expect run("--print cells", film) == printed("""
      cell,mother,daughters,tracks,first_frame,last_frame,origin,fate,why_no_time
      1,,,a,0,9,at_start,in_clump,no_birth
      2,,,b,0,9,at_start,in_clump,no_birth
      3,,,c,0,9,at_start,in_clump,no_birth

      """)
}

test "four cells that touch at once and part two and two give no time" with scenarios {
  film = csv_of([
    still("a", 0, 9, 94, 94, 100) + still("b", 0, 9, 94, 106, 100),
    still("c", 0, 9, 106, 94, 100) + still("d", 0, 9, 106, 106, 100),
    still("k", 10, 14, 100, 100, 400),
    still("ab", 15, 54, 92, 100, 200) + still("cd", 15, 29, 108, 100, 200),
    still("q", 30, 49, 108, 94, 100) + still("r", 30, 54, 108, 106, 100),
    still("e", 50, 54, 104, 94, 50) + still("f", 50, 54, 112, 94, 50),
  ])
  expect run("--print times", film) == printed(times_header)
}

// Clump k is back as z. Cell n turns up at the same time, far off, and has the only generation.
test "a clump that drifts while it's lost isn't a mother" with scenarios {
  film = csv_of([
    moving("a", 0, 9, 20, 94, 100, 2) + moving("b", 0, 9, 20, 106, 100, 2),
    moving("k", 10, 14, 40, 100, 200, 2) + moving("z", 27, 39, 74, 100, 200, 2),
    moving("c", 40, 49, 100, 94, 100, 2) + moving("d", 40, 54, 100, 106, 100, 2),
    moving("e", 50, 54, 116, 94, 50, 2) + moving("f", 50, 54, 124, 94, 50, 2),
    moving("n", 27, 39, 74, 160, 200, 2),
    moving("u", 40, 49, 100, 154, 100, 2) + moving("v", 40, 54, 100, 166, 100, 2),
    moving("w", 50, 54, 116, 154, 50, 2) + moving("x", 50, 54, 124, 154, 50, 2),
  ])
  expect run("--print times", film) == printed(times_header + "6,40,50,10,9,11,yes,\n")
}
