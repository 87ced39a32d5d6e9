#!/bin/sh
# Runs $PROGRAM on a crowded dish of 425,000 sightings in 98,000 tracks. Its cells wander, and divide
# every 30 frames. Those in one square of 16 by 16 are seen as one blob. The tracker misses one blob
# in 20, and gives a new number after every miss, touch, parting and division.
set -eu

awk '
function uniform() { seed = seed * 16807 % 2147483647; return seed / 2147483647 }
function noise() { return 2 * (uniform() + uniform() + uniform() - 1.5) }

function watch(  i, square, size, count, order, area, sum_x, sum_y, members, who) {
  count = 0
  for (i = 0; i < cells; i++) {
    if (x[i] < 0 || x[i] > side || y[i] < 0 || y[i] > side) continue
    square = int(x[i] / 16) " " int(y[i] / 16)
    size = 100 * 2 ^ (age[i] / 30)
    if (!(square in area)) order[count++] = square
    area[square] += size
    sum_x[square] += size * x[i]
    sum_y[square] += size * y[i]
    members[square] = members[square] " " i ":" (frame - age[i])
  }

  for (i = 0; i < count; i++) {
    if (uniform() < 0.05) continue
    square = order[i]
    who = members[square]
    if (!(who in seen) || seen[who] != frame - 1) number[who] = ++numbers
    seen[who] = frame
    printf "%d,%d,%.1f,%.1f,%.1f\n", frame, number[who], sum_x[square] / area[square],
      sum_y[square] / area[square], area[square] * (1 + 0.05 * noise())
  }
}

function live(  i, count, angle) {
  count = cells
  for (i = 0; i < count; i++) {
    x[i] += 1.5 * noise()
    y[i] += 1.5 * noise()
    if (++age[i] < 30) continue
    angle = 6.283 * uniform()
    age[i] = age[cells] = 0
    x[cells] = x[i] + 8 * cos(angle)
    y[cells++] = y[i] + 8 * sin(angle)
    x[i] -= 8 * cos(angle)
    y[i] -= 8 * sin(angle)
  }
}

BEGIN {
  seed = 1; cells = 1400; side = 4300
  for (i = 0; i < cells; i++) {
    x[i] = side * uniform(); y[i] = side * uniform(); age[i] = int(30 * uniform())
  }

  print "frame,track,x,y,area"
  for (frame = 0; frame < 100; frame++) { watch(); live() }
}' > dish.csv

"$PROGRAM" dish.csv --width 4300 --height 4300 --print sightings > sightings.csv
"$PROGRAM" dish.csv --width 4300 --height 4300 > report

# Every sighting comes out once.
cut -d, -f1,2 dish.csv | sort > given
cut -d, -f2,4 sightings.csv | sort | cmp given -

# Over a thousand times are fit, and their median is the true one.
grep -qE '^Fit for a figure: [0-9]{4} of [0-9]+, with a median of 30\.$' report

# A yes to each of the checklist's 5,000 rows changes no tree.
"$PROGRAM" dish.csv --width 4300 --height 4300 --print checklist |
  sed -E '2,$s/,("")?$/,yes/' > checked.csv
"$PROGRAM" dish.csv --width 4300 --height 4300 --checked checked.csv > checked_report
grep -qE '^Checked by eye: [0-9]{4} yes, 0 no\.$' checked_report
grep 'cell [0-9]*: frames' report > trees
grep 'cell [0-9]*: frames' checked_report | cmp trees -

# After a no to every doubt, each sighting still comes out once.
"$PROGRAM" dish.csv --width 4300 --height 4300 --print doubts |
  sed '1s/$/,verdict/; 2,$s/$/,no/' > rejected.csv
"$PROGRAM" dish.csv --width 4300 --height 4300 --checked rejected.csv --print sightings > rest.csv
cut -d, -f2,4 rest.csv | sort | cmp given -

# Blurs five frames, by moving each blob and multiplying its area by up to this much.
blur() {
  awk -F, -v OFS=, -v most="$1" 'NR > 1 && $1 >= 50 && $1 <= 54 {
    $3 += ($3 < 2000 ? 1 : -1) * (NR * most % 29)
    $5 *= 1 + NR % most
  } 1' dish.csv
}

# With those skipped, at least 700 times are still fit, whatever is in them.
blur 3 | "$PROGRAM" --width 4300 --height 4300 --skip-frames 50-54 > skipped_report
grep -qE '^Fit for a figure: ([7-9][0-9]{2}|[0-9]{4}) of [0-9]+, with a median of 30\.$' skipped_report
blur 7 | "$PROGRAM" --width 4300 --height 4300 --skip-frames 50-54 | cmp skipped_report -
"$PROGRAM" dish.csv --width 4300 --height 4300 --skip-frames 50-54 --print sightings > rest.csv
cut -d, -f2,4 rest.csv | sort | cmp given -
