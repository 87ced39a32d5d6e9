14 tracks in frames 0-29: 10 cells, 3 divisions.
A cell may move 6.4 in one frame (--max-step).

Family trees
cell 1: frames 0-8, track 1, there at the start, divided
├─ cell 5: frames 9-23, track 1 > 8, born, divided
│  ├─ cell 7: frames 24-29, track 11, born, there at the end
│  └─ cell 8: frames 24-29, track 12, born, there at the end
└─ cell 6: frames 9-25, track 5 > 9, born, divided
   ├─ cell 9: frames 26-29, track 13, born, there at the end
   └─ cell 10: frames 26-29, track 14, born, there at the end
cell 2: frames 0-29, track 2 > 7, there at the start, there at the end
cell 3: frames 0-23, track 3 > 10, there at the start, died
cell 4: frames 0-16, track 4, there at the start, left the picture

Generation times
cell  time  at least  at most  fit for a figure
   5   300       280      320  yes
   6   340       320      360  no, see doubt 1
Fit for a figure: 1 of 2, with a median of 300.
No time for 4 cells: birth not seen.
No time for 4 cells: no division seen.

Doubtful joins, to check by eye
doubt 1: frames 17-20 at (85.5, 60.3), track 5 > 9, join of cell 6
  - it moved a long way
