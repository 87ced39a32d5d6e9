#!/bin/sh
# Runs $PROGRAM on about two million sightings, whose answer is known. At each of 1,600 places, a
# cell divides every 20 frames, and one daughter is soon lost for good. The other is missed for a
# frame in mid-life, and comes back under a new number.
set -eu

awk 'BEGIN {
  print "frame,track,x,y,area"
  for (frame = 0; frame < 1000; frame++) {
    age = frame % 20
    generation = int(frame / 20)
    area = 100 * 2 ^ (age / 20)
    for (place = 0; place < 1600; place++) {
      x = 50 + place % 40 * 50
      y = 50 + int(place / 40) * 50
      name = place "_" generation
      if (age != 10) print frame "," name (age < 10 ? "a" : "b") "," x "," y "," area
      if (generation > 0 && age < 4) print frame "," name "c," x "," y + 8 "," area
    }
  }
}' > large.csv

"$PROGRAM" large.csv --width 2100 --height 2100 > out
grep -qxF 'Fit for a figure: 76800 of 76800, with a median of 20.' out
grep -qxF 'Doubtful joins: none' out

# Six frames are skipped around each miss, which is twice the gap that's allowed.
list=$(awk 'BEGIN { for (at = 7; at < 1000; at += 20) print at "-" at + 5 }' | paste -sd, -)
"$PROGRAM" large.csv --width 2100 --height 2100 --skip-frames "$list" > out
grep -qxF 'Skipped 300 frames.' out
grep -qxF 'Fit for a figure: 76800 of 76800, with a median of 20.' out
grep -qxF 'Doubtful joins: none' out
