# Reviews

## 2027-01-09, of e665e47

### What was tried
- About 4,000 random films with touches, reused numbers, odd track names and skipped frames, each
  through up to three rounds of random verdicts. There was no panic and no lost sighting, the rows'
  order never mattered, and a `yes` to a whole checklist never changed a tree.
- Packed colonies with a known family, under many options. None of their fit times was wrong.
- 6,000 pairs that touch and part around skipped frames. One became a division, as in bug 1.
- Odd CSVs and skip lists, a file cut short, doubled or reached through a link, and the `sightings`
  table piped back in. Each was read rightly, or refused with a reason.
- Films of up to 1.8 million sightings. Only extreme options were slow: 65 s for test/large.sh's
  film with `--max-gap 1000`, and 125 s for test/dish.sh's with `--max-step 100 --max-size-ratio 3`.

### Bugs
Run both inputs through `celltrees --width 200 --height 200`.

**1. A clump that keeps moving while it's lost becomes a sure division, and gives a fit time.**
Everything drifts by 2 a frame, far from the edge. Cells a and b touch as k, which is missing from
12 frames. It's back as z, on its course and at its size, and parts into c and d. Then c divides.

```sh
awk 'function t(n, a, b, dx, y, s) {
  for (f = a; f <= b; f++) print f "," n "," 20 + 2 * f + dx "," y "," s
}
BEGIN { print "frame,track,x,y,area"
  t("a", 0, 9, 0, 94, 100); t("b", 0, 9, 0, 106, 100); t("k", 10, 14, 0, 100, 200)
  t("z", 27, 39, 0, 100, 200); t("c", 40, 49, 0, 94, 100); t("d", 40, 54, 0, 106, 100)
  t("e", 50, 54, -4, 94, 50); t("f", 50, 54, 4, 94, 50) }'
```

- Right: one division and no fit time, as it gives without the drift, or if z is called k. Rule 5 in
  NOTES.md says that two cells that are seen to touch and then part are not a division, and neither
  of its exceptions applies. A later note only looks for a lost clump "where it was", so at least
  the two disagree.
- Got: z "appeared, divided", c has a time of 10 that's fit for a figure, and "Doubtful joins:
  none". It can also happen across skipped frames, if the clump moves too far to be joined.

**2. If the tracker gives a new number in every frame, divisions are doubted for a rival that isn't
there, and no time is fit.** One cell is alone and still, and then divides.

```sh
awk 'BEGIN { print "frame,track,x,y,area"
  for (f = 0; f < 10; f++) print f "," f ",100,100,200"
  for (; f < 15; f++) print f ",a,94,100,100\n" f ",b,106,100,100" }'
```

- Right: no doubt, as with nine frames of the mother, or with `--max-gap 0`. Every join fits
  exactly, and any other reading leaves a sighting unexplained.
- Got: the division and the eight joins before it each have "another match is nearly as good". A
  colony of 9,330 sightings that was numbered this way had some 3,200 such doubts, and 0 of 334
  times fit. With `--max-gap 0`, 311 are fit, and all of those are right.

### For the owner to decide
Each of these was seen, and follows README.md or NOTES.md. The first five give a wrong or unfounded
time that's fit for a figure, with no doubt. A cell with a true generation of 20 frames, 10 apart,
was used for the first three.
- **A cell that the tracker splits in two for three frames has divided,** even if it's then one blob
  again for nine. Its time was 8 frames. Should daughters that merge so soon be doubted?
- **A stop can hide a division.** A stop of 200, which is a whole generation, gave a fit time of 400
  if it fell in four skipped frames that have no rows. So it did with no frame missing, under
  `--max-gap 25`. README.md's limits only warn of the first.
- **So can a slow stretch.** Five intervals of 200 in a row count as steady, though each is a whole
  generation. The time of 1150 was fit.
- **A pair that touches for its first ten frames passes for a mother,** and its cells get times.
- **So does a pair that's lost twice:** once as two neighbors, and again as one blob.
- **A repeated `--skip-frames` drops the earlier lists,** with no warning, though `--checked` adds
  up. Only the count of skipped frames shows it, and the tables don't have that.
- **A `no` that matches no link is counted, and does nothing.** With `from_frame` one too early, or
  `parting` for `division`, the report says "1 no", and the division and its fit time stay.
- **A cell is lost if its old and new numbers share a skipped frame,** with no doubt to point there.
  The ticket names split cells as usual junk. This is the first open question in NOTES.md.
- **`was` can't be swapped if the two cells have the same two numbers after the touch.** Rule 2
  refuses the row, so a tracker's mix-up of that kind can't be put right by a verdict.
