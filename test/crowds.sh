#!/bin/sh
# Runs $PROGRAM on one huge clump, and on thousands of lost ones. Each run takes a second or two.
set -eu

# 10,000 cells touch at once, and come apart at once.
awk 'function cells(name, frame,  i) {
  for (i = 0; i < 10000; i++) print frame "," name i "," 100 + 12 * (i % 100) "," 100 + 12 * int(i / 100) ",100"
}
BEGIN {
  print "frame,track,x,y,area"
  cells("a", 0); cells("a", 1)
  print "2,k,694,694,1000000"
  cells("b", 3); cells("b", 4)
}' > huge.csv

timeout 60 "$PROGRAM" huge.csv --width 1500 --height 1500 --print cells > out
[ "$(grep -c ',at_start,in_clump,' out)" = 10000 ]
[ "$(grep -c ',from_clump,at_end,' out)" = 10000 ]

# 5,000 pairs touch in turn, and drift on unseen. Each is back on its course 5,000 frames later, and
# parts. A thousand are out of sight at a time.
awk 'function seen(name, first, last, dy, area,  age) {
  for (age = first; age <= last; age++) {
    print 5 * pair + age "," name pair "," 50 + 2 * age "," 50 + 60 * (pair % 1500) + dy "," area
  }
}
BEGIN {
  print "frame,track,x,y,area"
  for (pair = 0; pair < 5000; pair++) {
    seen("a", 0, 2, -6, 100); seen("b", 0, 2, 6, 100); seen("k", 3, 5, 0, 200)
    seen("z", 5000, 5002, 0, 200); seen("c", 5003, 5005, -6, 100); seen("d", 5003, 5005, 6, 100)
  }
}' > drift.csv

timeout 60 "$PROGRAM" drift.csv --width 11000 --height 91000 > out
grep -qF ': 20,000 cells, 0 divisions.' out
