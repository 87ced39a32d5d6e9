# celltrees

Software that tracks cells in a time-lapse film often loses a cell, and gives it a new number when
it turns up again. celltrees is a command that stitches those broken tracks into family trees. It
measures each cell's generation time, from its birth to its division, and says which of those times
are fit for a figure. Where it's unsure, it tells you which frames to check by eye.

To try it, run these two commands in this folder. The first builds the program. The second gives it
a tracker's CSV file and the size of the picture, and prints the report below.

    stet build -o celltrees
    ./celltrees examples/dish.csv --width 200 --height 200

```
14 tracks in frames 0-29: 10 cells, 3 divisions.
A cell may move 6.4 in one frame (--max-step).

Family trees
cell 1: frames 0-8, track 1, there at the start, divided
├─ cell 5: frames 9-23, track 1 > 8, born, divided
│  ├─ cell 7: frames 24-29, track 11, born, there at the end
│  └─ cell 8: frames 24-29, track 12, born, there at the end
└─ cell 6: frames 9-25, track 5 > 9, born, divided
   ├─ cell 9: frames 26-29, track 13, born, there at the end
   └─ cell 10: frames 26-29, track 14, born, there at the end
cell 2: frames 0-29, track 2 > 7, there at the start, there at the end
cell 3: frames 0-23, track 3 > 10, there at the start, died
cell 4: frames 0-16, track 4, there at the start, left the picture

Generation times
cell  time  at least  at most  fit for a figure
   5   300       280      320  yes
   6   340       320      360  no, see doubt 1
Fit for a figure: 1 of 2, with a median of 300.
No time for 4 cells: birth not seen.
No time for 4 cells: no division seen.

Doubtful joins, to check by eye
doubt 1: frames 17-20 at (85.5, 60.3), track 5 > 9, join of cell 6
  - it moved a long way
```

Here `track 1 > 8` means that the tracker called one cell 1 and later 8. Cell 5's time can be used
as it is. Cell 6's rests on a doubtful guess, which you can settle as "A round of checking" shows.

## The words used here
- A **blob** is whatever the tracker sees as one thing, and a **sighting** is one blob in one frame.
  A **track** is all of the sightings that have one number.
- A **clump** is a blob of several cells that touch. If it's two known cells, it's a **pair**, and
  they're followed through it. Any other clump is a **crowd**, and the histories of its cells end
  there. A **piece** is a blob that comes out of a clump.
- A **link** says what became of a blob, and there are four kinds. In a **join**, it goes on as the
  same cell or clump. In a **division**, a mother is replaced by two daughters. In a **touch**, two
  or more blobs become a clump, and in a **parting**, a clump comes apart.
- A **doubt** is a link that the program is unsure of. The report calls them all doubtful joins. A
  **verdict** is your `yes` or `no` to a link, once you've looked at the film.

## Input
The program reads a CSV file in UTF-8, or standard input, with a row for each sighting. Commas,
semicolons and tabs all work, but numbers need a decimal point, as in 1.5. Rows may be in any order,
and other columns are ignored.

| Column | What it holds |
|-|-|
| `frame` | A whole number that counts up by 1 |
| `track` | The number or name that your tracker gave |
| `x`, `y` | The center, measured from a corner of the picture |
| `area` | In the units of x and y, squared |
| `time` | Optional, in any unit. Without it, frames are `--interval` apart, which is 1 by default |

| Option | Default | What it sets |
|-|-|-|
| `--width`, `--height` | required | The picture's size, to tell which cells leave it |
| `--max-gap` | 3 | The most frames in a row that a cell may be missing from |
| `--max-step` | measured | The farthest that a cell moves in a frame |
| `--max-size-ratio` | 1.5 | How many times larger or smaller than expected it may be when found again. Past 1.5 it's always doubtful |
| `--max-division-gap` | 0 | The most missed frames at a division that still counts as observed |
| `--checked` | none | A CSV of your verdicts on the doubts. It may be repeated |
| `--skip-frames` | none | The frames that are out of focus, as in `12,40-45`. It may be repeated, and the lists add up |

It exits with 1 for bad data or a verdict that's refused, 2 for a bad option or a file that can't
be read, and 3 if output was lost.

## Output
`--print` gives one CSV table in place of the report. Cells have the same numbers in all of them.

    ./celltrees examples/dish.csv --width 200 --height 200 --print times

| Table | Has a row for each |
|-|-|
| `cells` | cell, with its mother, daughters, origin, fate, and why it has no generation time |
| `times` | generation time, with its bounds, and `fit` as yes or no |
| `doubts` | doubtful join, with the frames and the place to look at |
| `checklist` | doubtful join that bears on a generation time, unless it's only doubted for a pause |
| `sightings` | sighting, with its cell, which is empty while cells touch and in skipped frames |

A time is **reported** if both the cell's birth and its division were observed: the mother is seen
in one frame and both daughters in the next. It's **fit for a figure** if, as well, no doubtful join
lies on that birth, that division or the life between. The bounds allow for a division's happening
at any moment between two frames.

Long generations are likelier to be cut off by the end of the film or broken by a lost sighting, so
the fit times lean short. The program doesn't correct for that.

## Frames that are out of focus
Leave the rows of such frames in the file, and list the frames to skip, as single frames and
inclusive ranges with commas between. They may be in any order, overlap, or lie outside the film.

    ./celltrees examples/dish.csv --width 200 --height 200 --skip-frames 12-14

- The places and sizes in a skipped frame decide nothing, not even the measured `--max-step`. No
  cell begins or ends there, so a speck makes no cell. Bad rows are still refused.
- Skipped frames don't count toward `--max-gap`, so a cell is followed across any number of them.
  How far it may move and how much it should grow go by all the frames that have passed.
- Frames keep their times, so a generation includes the skipped frames within it. A division in them
  isn't observed, so it gives no time unless `--max-division-gap` allows that many frames.
- A division is doubtful if the mother was seen only once or twice since a skipped frame, as she may
  be two sisters that were born in it and touch. Three sightings are enough, and so is a `yes`.
- Two tracks that share a frame are never one cell, even if it's skipped. If the tracker splits a
  cell in two there and goes on with the new number, delete that frame's rows as well.
- "There at the start" and "there at the end" go by the first and last frames that have a sighting
  and aren't skipped. If there's none, it exits with 1.
- The report's first line counts the whole file. `Skipped 3 frames.` counts the listed frames from
  the file's first to its last.

## A round of checking
First print the checklist, which has the doubts that bear on a generation time.

    ./celltrees examples/dish.csv --width 200 --height 200 --print checklist > checklist.csv
    cat checklist.csv

```
doubt,kind,from_frame,to_frame,x,y,from_tracks,to_tracks,cells,reasons,was,verdict
1,join,17,20,85.5,60.3,5,9,6,it moved a long way,,
```

Look at each row's frames and place in the film, and write `yes` or `no` in its last column,
`verdict`. You can do that in a spreadsheet. For this example, the next command writes `yes` in the
only row, and saves the result as checked.csv.

    sed '2s/$/yes/' checklist.csv > checked.csv

Then run the program again with that file, and the same options. The `...` stand for lines that are
left out here.

    ./celltrees examples/dish.csv --width 200 --height 200 --checked checked.csv

```
14 tracks in frames 0-29: 10 cells, 3 divisions.
A cell may move 6.4 in one frame (--max-step).
Checked by eye: 1 yes, 0 no.
...
Fit for a figure: 2 of 2, with a median of 320.
...
Doubtful joins: none
```

A correction can raise new doubts. For another round, print the checklist with `--checked` into a
new file, and then pass both. Cells and doubts are numbered afresh, so a row goes by its `kind`,
`from_frame`, `to_frame`, `from_tracks` and `to_tracks`. Only those and `verdict` are needed, and
rows with no verdict are ignored.

- **`yes`** makes the link, whatever the distance, size or gap, and undoes any that it displaces.
  It's no longer doubtful, except for a pause. A division across a gap still gives no time.
- On a parting, **`was`** has the tracks under which the two cells went into the touch, in the order
  of `to_tracks`. Swap them if they're wrong. Without it, "the two cells may be mixed up" stays.
- **`no`** undoes the link, if it's there and of that kind. To turn a division into a parting, add
  the touch before it.
- You can add a row for a `join`, `division`, `touch` or `parting` that wasn't made, or for a
  track's step from one sighting to its next, which is a join. A lone track has to be seen in its
  frame. Each of two, as in `touch,9,14,a + b,c`, is taken at its sighting in those frames that's
  nearest the other side.
- Where three or more touch at once, a `touch` row names any two of them. A `no` undoes it for them
  all. A `yes` leaves the others in the clump, unless another row undoes that.
- Nothing is guessed anew, except that a track that's left loose at both ends of a step within
  `--max-gap` is joined up again, as a doubt.
- If a blob's touch is undone, its division is doubtful until that has its own verdict. So it is if
  the blob swelled, whatever you say of that link.

A row is refused, with its file and line, if it's malformed, names a track that isn't seen there,
needs a sighting that's skipped or contradicts another. So is a `yes` that joins tracks that are
ever seen together, divides a clump, parts a single cell, or has a `was` that isn't that pair.

One verdict can get another refused. After a `no` to a touch, its blob counts as a single cell, so a
`yes` to that blob's parting is refused because "it parts a single cell". To mend that, add a `yes`
to the touch that did happen, or take out the `yes` to the parting.

## Limits
**A wrong time can be called fit,** with no doubt to warn you, in these cases:
- The tracker splits one cell in two for three frames, which passes for a division.
- Two daughters are large and one keeps her mother's number, so the division is missed.
- A cell is missed for two frames, and then slips under its neighbor little by little.
- A cell that's under a third of a clump's size joins or leaves it alone.
- Two cells touch from their first sighting for over eight frames, and so pass for a mother.
- Two cells are lost twice, first as neighbors and then as one blob.
- Two neighbors are lost before they touch, and drift away. Or a clump turns while it's lost, since
  it's only known by its number, where it was and where it was heading.
- A piece of a doubtful split is itself two cells, whose parting then passes for a sure division.
- A stop in the filming hides a division. A stop goes unnoticed if it's no longer than `--max-gap`
  frames, or if it falls among four or more frames in a row that have no rows. A cell is followed
  across those if they're skipped, or with a `--max-gap` of 4 or more.
- A slow stretch hides a division, since five long intervals in a row count as a change of rate. So
  can a run of skipped frames that's nearly as long as a generation.
- Sisters stick together. They're dated by their parting, so their times and bounds are off.

**Some cells can't be followed:**
- You can't follow a cell through a clump of three or more, even with verdicts. New cells come out.
- Size alone says whether a piece of such a clump is one cell. So a large cell can be left out of
  the trees, and two small ones can give a doubtful division.
- Budding isn't recognized. One daughter may be at most three times the size of the other.
- The more frames in a row are skipped, the further a cell may move, and the likelier it is to be
  taken for another.
- A cell can be lost across skipped frames, with no doubt, if its old and new numbers share one of
  them. So can a moving cell that's seen just once between a missed or skipped frame and them.
- `--max-step` is per frame at any rate of filming. A film may change its rate, but if cells move
  further between the slower frames, set it for those.

**Doubts and verdicts can mislead:**
- A tracker that gives new numbers in every frame can leave no time fit, as rivals are found that
  aren't there. `--max-gap 0` helps.
- "It swelled" can be said of a cell that's much smaller than expected, if it's any larger than it
  was. After many skipped frames, that cell may have divided.
- A `no` that matches no link does nothing, though the report counts it. Check its frames and kind.
- If two cells have the same two numbers after a touch as before it, you can't swap them with `was`,
  since those tracks are seen together.

**Some runs are slow:**
- A number that keeps coming back, between other numbers for the same cell, makes a long film slow.
  Ten such cells over 20,000 frames take minutes.
- Very wide limits, such as `--max-gap 1000` or `--max-step 100`, can take minutes on a large film.

## How sure it is
**These rules are proved** for any input that's accepted, from the rows as they were read, with or
without verdicts. They're about the families that the program chose, and don't say that it chose
rightly.
- Every sighting that isn't skipped is in exactly one cell or one clump, and none is made up.
- Just the sightings in the listed frames are skipped, and no cell has one of them.
- A cell has at most one mother, and a division has exactly two daughters.
- A cell never has two sightings in one frame. Nor does it have two tracks that are ever visible in
  the same frame, even a skipped one.
- Cells that are found to touch become a clump, however many they are, unless a verdict undoes the
  touch. A pair stays one for as long as its blob is followed. No link out of a clump gives birth to
  a cell. But a clump or a piece of one that isn't recognized can pass for a mother with no doubt.
- A cell has a generation time exactly when its birth and its division were observed.
- That time runs, on the film's clock, from the first sighting of the cell or its sister to the
  first of a daughter. It's above 0 and between its bounds. The true time is between them too, if
  the family is right and each cell divided between its last sighting and a daughter's first.
- A doubt names exactly the cells on either side of its link, alone or in a touching pair.
- The report and the `times` table call a time fit exactly when no doubt names its cell. Otherwise
  they refer to just the doubts that do. The time and the bounds in that row are the cell's own.
- A time isn't fit if it rests on a link that was found to have a close rival, to stray too far in
  place or size, or to replace one that was undone, unless that link has a `yes`. Nor is it fit if
  it rests on a parting whose two cells may be mixed up.
- A `yes` only clears the link that its row was matched to. That link can then be doubted only for a
  pause, or because a parting's two cells may be mixed up.

**These are checked on every run.** A mother is out of sight before her daughters are seen, and a
cell that has divided is never continued or divided again. A `yes` is refused unless its link, its
kind and its `was` agree with the cells that were found.

**These jobs are only tested:**
- Reading the CSV into rows, and accepting a good file.
- Noticing a gap, a leap or a sharp change of size within one track. A step that isn't noticed is no
  link, so it's never doubted.
- Choosing the joins and divisions, measuring how well they fit, and finding their rivals. The
  search for a rival isn't exhaustive.
- Measuring how cells move, so that a stray row only costs the cells near it.
- Noticing that cells touch, finding all the pieces of a clump, recognizing one that was lost, and
  telling who is who when a pair parts. Generated touches have up to 14 cells, and vary the sizes,
  the overlap, the numbering, the gaps and the drift. The limits above and NOTES.md have the touches
  that can still pass for a division.
- Finding the other reasons for doubt: the edge, uneven or fleeting daughters, a pause, and a mother
  that may be a clump, as after a swelling or a skipped frame. Pauses on generated clocks, and the
  cells that may be two lost neighbors, are compared with slow models.
- Telling a cell that enters from a clump that left there.
- Reading the lists of frames to skip, counting frames without them, and following cells across
  them. The counts, and a lone cell's gaps, are compared with slow models. Generated films check
  that other places and sizes in skipped frames change no tree, time or doubt.
- Making the checklist, reading verdicts, finding the sightings that a row is about, and making,
  undoing and replacing links. Generated verdicts on generated films are compared with a slow model.
  Those tests also check that the rows' order doesn't matter, and that a `yes` to a whole checklist
  is accepted and changes no tree.
- Picking the frames, place and tracks that a doubt sends you to, and saying how a cell began and
  ended.
- Rounding, the median, and all printing, including the numbers of cells and doubts. Generated films
  check the printed median, that the rules above hold in the printed tables, and that every sighting
  comes out once.

The joins are guesses, so a fit time can still be wrong. In the tests' simulated cultures, which
have missed sightings, touching, death and numbers that are handed on, this is how the fit times
compare with the truth, over 150 to 500 times each. In each, under 1% of divisions are really a
clump and raise no doubt. It hasn't been tried on real films.

| Culture | Generations that got a fit time | Fit times that are right to the frame |
|-|-|-|
| Sparse | 47% | 99.8% |
| Sparse, with five frames in a row skipped | 35% | 100% |
| Cells that keep their course | 40% | 100% |
| Quick cells | 25% | 100% |
| A noisy tracker | 21% | 100% |
| Cells that overlap | 18% | 99.4% |
| Crowded | 15% | 100% |

In the cruder dish of test/dish.sh, where cells pass through one another, 89% of fit times are the
true 30 frames.

## How fast it is
The time depends on how many tracks end near one another, far more than on the number of sightings.
These were measured once or a few times each, on simulated films. It uses one core.

| Film | Sightings | Tracks | Time | Memory |
|-|-|-|-|-|
| Cells that are far apart and never touch (test/large.sh, run for longer) | 5,100,000 | 660,000 | 3 s | 1.3 GB |
| A crowded dish, with touching and lost sightings (test/dish.sh) | 425,000 | 98,000 | 5 s | 115 MB |
| As many cells in a third of the room | 390,000 | 105,000 | 7 s | 120 MB |
| Ten times the crowded dish, in cells and in room | 4,300,000 | 990,000 | 80 s | 1.1 GB |

Verdicts add little. With one on each of its checklist's 53,000 rows, the last film took the same
time and memory. So it did with 12 frames skipped. Every track is joined up again after each run of
skipped frames, so skipping every other frame took the crowded dish three times as long.
