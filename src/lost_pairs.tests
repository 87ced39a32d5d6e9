// Two neighbors that are lost may come back as one blob.
import ./report
import ./scenes { counted_analysis, offspring, still }

const neighbors = still("a", 0, 9, 94, 100, 100) + still("b", 0, 9, 106, 100, 100)

test "a mother that turns up where two neighbors were lost is doubted" {
  rows = [neighbors, still("c", 14, 24, 100, 100, 200), offspring("", 100, 25, 10, 39)]
  expect report.text(counted_analysis(rows)) == """
    7 tracks in frames 0-39: 7 cells, 2 divisions.
    A cell may move 6.0 in one frame (--max-step).

    Family trees
    cell 1: frames 0-9, track a, there at the start, lost
    cell 2: frames 0-9, track b, there at the start, lost
    cell 3: frames 14-24, track c, appeared, divided
    ├─ cell 4: frames 25-34, track d, born, divided
    │  ├─ cell 6: frames 35-39, track f, born, there at the end
    │  └─ cell 7: frames 35-39, track g, born, there at the end
    └─ cell 5: frames 25-39, track e, born, there at the end

    Generation times
    cell  time  at least  at most  fit for a figure
       4    10         9       11  no, see doubt 1
    Fit for a figure: 0 of 1.
    No time for 3 cells: birth not seen.
    No time for 3 cells: no division seen.

    Doubtful joins, to check by eye
    doubt 1: frames 24-25 at (94.0, 100.0), track c > d + e, division of cell 3, 4, 5
      - the mother may be several cells

    """
}
