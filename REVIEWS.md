# Reviews

## 2027-01-09, of e665e47

### What was tried
- About 4,000 random films with touches, reused numbers, odd track names and skipped frames, each
  through up to three rounds of random verdicts. There was no panic and no lost sighting, the rows'
  order never mattered, and a `yes` to a whole checklist never changed a tree.
- Packed colonies with a known family, under many options. None of their fit times was wrong.
- 6,000 pairs that touch and part around skipped frames. One became a division, as in bug 1.
- Odd CSVs and skip lists, a file cut short, doubled or reached through a link, and the `sightings`
  table piped back in. Each was read rightly, or refused with a reason.
- Films of up to 1.8 million sightings. Only extreme options were slow: 65 s for test/large.sh's
  film with `--max-gap 1000`, and 125 s for test/dish.sh's with `--max-step 100 --max-size-ratio 3`.

### Bugs
Run both inputs through `celltrees --width 200 --height 200`.

**1. A clump that keeps moving while it's lost becomes a sure division, and gives a fit time.**
Everything drifts by 2 a frame, far from the edge. Cells a and b touch as k, which is missing from
12 frames. It's back as z, on its course and at its size, and parts into c and d. Then c divides.

```sh
awk 'function t(n, a, b, dx, y, s) {
  for (f = a; f <= b; f++) print f "," n "," 20 + 2 * f + dx "," y "," s
}
BEGIN { print "frame,track,x,y,area"
  t("a", 0, 9, 0, 94, 100); t("b", 0, 9, 0, 106, 100); t("k", 10, 14, 0, 100, 200)
  t("z", 27, 39, 0, 100, 200); t("c", 40, 49, 0, 94, 100); t("d", 40, 54, 0, 106, 100)
  t("e", 50, 54, -4, 94, 50); t("f", 50, 54, 4, 94, 50) }'
```

- Right: one division and no fit time, as it gives without the drift, or if z is called k. Rule 5 in
  NOTES.md says that two cells that are seen to touch and then part are not a division, and neither
  of its exceptions applies. A later note only looks for a lost clump "where it was", so at least
  the two disagree.
- Got: z "appeared, divided", c has a time of 10 that's fit for a figure, and "Doubtful joins:
  none". It can also happen across skipped frames, if the clump moves too far to be joined.

**2. If the tracker gives a new number in every frame, divisions are doubted for a rival that isn't
there, and no time is fit.** One cell is alone and still, and then divides.

```sh
awk 'BEGIN { print "frame,track,x,y,area"
  for (f = 0; f < 10; f++) print f "," f ",100,100,200"
  for (; f < 15; f++) print f ",a,94,100,100\n" f ",b,106,100,100" }'
```

- Right: no doubt, as with nine frames of the mother, or with `--max-gap 0`. Every join fits
  exactly, and any other reading leaves a sighting unexplained.
- Got: the division and the eight joins before it each have "another match is nearly as good". A
  colony of 9,330 sightings that was numbered this way had some 3,200 such doubts, and 0 of 334
  times fit. With `--max-gap 0`, 311 are fit, and all of those are right.

### For the owner to decide
Each of these was seen, and follows README.md or NOTES.md. The first five give a wrong or unfounded
time that's fit for a figure, with no doubt. A cell with a true generation of 20 frames, 10 apart,
was used for the first three.
- **A cell that the tracker splits in two for three frames has divided,** even if it's then one blob
  again for nine. Its time was 8 frames. Should daughters that merge so soon be doubted?
- **A stop can hide a division.** A stop of 200, which is a whole generation, gave a fit time of 400
  if it fell in four skipped frames that have no rows. So it did with no frame missing, under
  `--max-gap 25`. README.md's limits only warn of the first.
- **So can a slow stretch.** Five intervals of 200 in a row count as steady, though each is a whole
  generation. The time of 1150 was fit.
- **A pair that touches for its first ten frames passes for a mother,** and its cells get times.
- **So does a pair that's lost twice:** once as two neighbors, and again as one blob.
- **A repeated `--skip-frames` drops the earlier lists,** with no warning, though `--checked` adds
  up. Only the count of skipped frames shows it, and the tables don't have that.
- **A `no` that matches no link is counted, and does nothing.** With `from_frame` one too early, or
  `parting` for `division`, the report says "1 no", and the division and its fit time stay.
- **A cell is lost if its old and new numbers share a skipped frame,** with no doubt to point there.
  The ticket names split cells as usual junk. This is the first open question in NOTES.md.
- **`was` can't be swapped if the two cells have the same two numbers after the touch.** Rule 2
  refuses the row, so a tracker's mix-up of that kind can't be put right by a verdict.

## 2027-01-09, of 92c2afd

### What was tried
This looked where the review above didn't. The code is the same, so its findings still stand.
- Touches of three and four cells at once, and what a truthful `no` does to later doubts.
- Simulated cultures with a known family, of cells that wander or swim, with and without skipped
  frames. Then the same with one bad row, or one speck that floats past.
- Films that were turned, given in meters, or begun at frame 1e12. No tree or time changed.
- Long films: numbers from a small pool, a pair that touches 8,000 times with a `no` to each
  parting, and a line of 3,000 generations. Only a number that keeps coming back was slow (bug 5).
- Verdicts as a spreadsheet saves them, with a byte order mark, semicolons and empty rows.

### Bugs
They're numbered from 1 again. For the first four, define this, and run each input through
`celltrees --width 200 --height 200`. Each line is a track: its name, its first and last frames,
x in frame 0, y, area, and how far x moves in a frame.

```sh
film() { echo frame,track,x,y,area
  awk '{ for (f = $2; f <= $3; f++) print f "," $1 "," $4 + $7 * f "," $5 "," $6 }'; }
```

**1. One stray row, far away, swaps other cells with no doubt, and gives a wrong fit time.** Cells a
and b swim past each other while they're missed for three frames, and go on as c and d. Track z sits
in a corner, but the tracker puts it at 0, 0 in one frame.

```sh
printf '%s\n' 'm 0 9 20 91 200 3' 'a 10 19 20 97 100 3' 's 10 34 20 85 100 3' \
  'b 0 19 146 103 100 -3' 'c 23 29 20 97 100 3' 'd 23 39 146 103 100 -3' \
  'e 30 34 16 97 50 3' 'f 30 34 24 97 50 3' 'g 40 44 142 103 50 -3' 'h 40 44 150 103 50 -3' \
  'z 0 44 180 180 100 0' | film | sed 's/^3,z,180,180/3,z,0,0/'
```

- Right: a > c and b > d, with a fit time of 20, as it gives without the `sed`. NOTES.md says that a
  new number is joined by "where the cell was heading", and z is never near these cells.
- Got: a > d and b > c, and a time of 30 that's fit for a figure. The only doubts are on z.
- It's as bad in a large film. In four swimming cultures of 20,000 sightings each, I moved one row
  to 0, 0. Wrong fit times went from 0 of 1,089 to 13 of 1,074. With ten frames skipped, the fit
  times fell from 696 to 270. In cultures that wander, one quick speck cost a seventh of them.

**2. Three cells that touch in the same frame come apart as a sure division, and give a fit time.**
Cells a, b and c touch as k. Then a leaves as p, and later b and c part as q and r. Only q divides.

```sh
printf '%s\n' 'a 0 9 84 100 200' 'b 0 9 100 94 100' 'c 0 9 100 107 90' 'k 10 14 92 100 390' \
  'p 15 54 84 100 200' 'bc 15 29 100 100 190' 'q 30 49 100 94 100' 'r 30 54 100 107 90' \
  'e 50 54 96 94 50' 'f 50 54 104 94 50' | film
```

- Right: one division and no time, since q's birth wasn't seen. That's rule 5, and NOTES.md also
  says that "where three or more touch, their histories end, and new cells come out". Nothing is
  missed here, and the areas add up exactly.
- Got: c is "lost", bc "divided" with no doubt, and q has a time of 20 that's fit for a figure. The
  touch and the first parting are doubted, but don't name q, and aren't on the checklist.
- Four cells of 100 that touch at once, and come apart two and two, also give a fit time.

**3. A truthful `no` clears another doubt, and makes a false time fit.** A blob doubles in one
frame, as when an untracked cell touches it. It parts into q and r, and q divides.

```sh
printf '%s\n' 'a 0 14 100 100 100' 'a 15 29 100 100 200' 'q 30 49 100 94 100' \
  'r 30 54 100 107 100' 'e 50 54 96 94 50' 'f 50 54 104 94 50' | film
```

Without verdicts, the join "swelled, and may be touching another cell", the division's "mother may
be several cells", and q's time isn't fit. Now agree that it's no longer one cell, by `--checked`:

```
kind,from_frame,to_frame,from_tracks,to_tracks,verdict
join,14,15,a,a,no
```

- Right: the division stays doubtful, since nobody has checked it. By NOTES.md, even a `yes` to that
  join leaves it needing "its own verdict", and a `no` is more reason to doubt it.
- Got: "Doubtful joins: none", and q's time of 20 is fit for a figure.

**4. A cell that keeps its course is lost across skipped frames, if it was missed just before.**
Run this one with `--skip-frames 20-29`. The cell is missing from frame 18.

```sh
printf '%s\n' 'a 0 17 20 100 100 3' 'a 19 19 20 100 100 3' 'b 30 40 20 100 100 3' | film
```

- Right: one cell, a > b, since b is exactly "where the cell was heading". It gives that if the row
  for frame 19 is deleted.
- Got: a is "lost" and b "appeared", with no doubt. The same happens if there's just one good frame
  between two runs of skipped ones.

**5. A long film takes minutes if a cell's number changes now and then, and comes back.** Each of ten
still cells has a fresh number in one frame of 20. Use `--width 400 --height 100`.

```sh
awk 'BEGIN { print "frame,track,x,y,area"
  for (f = 0; f < 20000; f++) for (c = 0; c < 10; c++)
    print f "," c "_" (f % 20 == 10 ? f : 0) "," 20 + 30 * c ",50,100" }'
```

- Right: a second or two, as test/long.sh expects of films that are twice as long.
- Got: the right ten cells, after 147 s. Twice the frames take about eight times as long.

### For the owner to decide
Each of these was seen, and follows README.md or NOTES.md, or isn't ruled out by them.
- **A piece of a doubtful split may itself be two cells, and their parting is then sure.** For
  example, a cell divides during a touch, and one daughter stays on the neighbor for over eight
  frames. In 150 crowded cultures, 8 of 2,370 fit times were wrong, and all came about from such a
  piece. Should its own division be doubted too? Bug 2 ends the same way.
- **A division is missed with no doubt if the daughters are large, and one keeps the number.** A
  mother of 200 had daughters of 155 each, as cells that spread again might. The sister "appeared"
  beside her, and two generations of 20 gave one fit time of 40. Should a cell that turns up next to
  another raise a doubt?
- **A cell can slip under its neighbor if it's missed for two frames first.** The blob grew from 100
  to 120, 145, 175 and 200, and then parted. That was a sure division, and gave a fit time.
- **"It swelled" is said of a cell that's half as large as expected,** if it's any larger than it
  was. After 22 skipped frames, a growing cell of 192 was back at 205, having divided. The doubt
  says that it "may be touching another cell", which sends the eye after the wrong thing.
