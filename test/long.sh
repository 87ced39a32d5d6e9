#!/bin/sh
# Runs $PROGRAM on long films of cells that never divide, so that each is made of thousands of
# fragments. Each run takes a second or two, and minutes if a join goes through all of those.
set -eu

# Takes the number of frames, and an awk expression for the number of a cell's track in a frame.
expect_whole_cells() {
  awk 'BEGIN {
    print "frame,track,x,y,area"
    for (frame = 0; frame < '"$1"'; frame++) {
      for (cell = 0; cell < 10; cell++) {
        if (frame % 4 != 3) print frame "," cell "_" ('"$2"') "," 20 + 30 * cell ",50,100"
      }
    }
  }' > long.csv

  timeout 30 "$PROGRAM" long.csv --width 400 --height 100 > out || { echo "too slow: $2"; exit 1; }
  grep -qF ': 10 cells, 0 divisions.' out
}

# A new number in every frame, one number, a new one now and then, and two in turn.
expect_whole_cells 40000 'frame'
expect_whole_cells 40000 '0'
expect_whole_cells 40000 'int(frame / 6)'
expect_whole_cells 8000 'int(frame / 4) % 2'
