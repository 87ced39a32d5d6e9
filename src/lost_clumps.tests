// What turns up where a clump left the picture.
import ./report
import ./scenes { counted_analysis, moving, offspring, still }
import ./tables

// Two cells touch, and their clump is last seen at the edge in frame 8.
const leaving_pair = still("a", 0, 3, 20, 94, 100)
  + still("b", 0, 3, 20, 106, 100)
  + moving("p", 4, 8, 20, 100, 200, -4)

// Something as large comes in there, and splits ten frames later.
fn entering(track: Str, frame: Int) -> Text {
  moving(track, frame, frame + 9, 4, 100, 200, 4) + offspring("", 40, frame + 10, 10, frame + 24)
}

test "a cell that enters long after a clump left there is in the trees" {
  expect report.text(counted_analysis([leaving_pair, entering("c", 100)])) == """
    8 tracks in frames 0-124: 7 cells, 2 divisions.
    A cell may move 6.0 in one frame (--max-step).

    Family trees
    cell 1: frames 0-3, track a, there at the start, last seen joining a clump
    cell 2: frames 0-3, track b, there at the start, last seen joining a clump
    cell 3: frames 100-109, track c, entered the picture, divided
    ├─ cell 4: frames 110-119, track d, born, divided
    │  ├─ cell 6: frames 120-124, track f, born, there at the end
    │  └─ cell 7: frames 120-124, track g, born, there at the end
    └─ cell 5: frames 110-124, track e, born, there at the end

    Generation times
    cell  time  at least  at most  fit for a figure
       4    10         9       11  no, see doubt 1
    Fit for a figure: 0 of 1.
    No time for 3 cells: birth not seen.
    No time for 3 cells: no division seen.

    Doubtful joins, to check by eye
    doubt 1: frames 109-110 at (34.0, 100.0), track c > d + e, division of cell 3, 4, 5
      - the mother may be several cells

    """
}

test "a clump that's back at the edge after missing eight frames is still a clump" {
  expect tables.cells(counted_analysis([leaving_pair, entering("c", 17)])) == """
    cell,mother,daughters,tracks,first_frame,last_frame,origin,fate,why_no_time
    1,,,a,0,3,at_start,in_clump,no_birth
    2,,,b,0,3,at_start,in_clump,no_birth
    3,,5 6,d,27,36,from_clump,divided,no_birth
    4,,,e,27,41,from_clump,at_end,no_birth
    5,3,,f,37,41,born,at_end,no_division
    6,3,,g,37,41,born,at_end,no_division

    """
}
