# Notes
README.md explains the words that are used here.

## Rules that must always hold
1. A cell has at most one mother, and a division has exactly two daughters.
2. Tracks that are visible in the same frame, even a skipped one, are never joined as one cell. That
   holds even where the tracker seems to have swapped their numbers.
3. I get a generation time only if both the birth and the division were observed.
4. A time that rests on a doubtful join is never called fit for a figure.
5. Cells that are seen to touch and then part are not a division, however many touch at once. They
   can be a doubtful one if their clump has left the picture and is back under a new number, if I
   undo their touch, or if two small ones come out of a clump together and are taken for one cell.
6. None of my sightings is dropped or counted twice. One in a skipped frame is listed with no cell.
7. An unfit time sends me to exactly the doubts that name its cell, once each and in order.
8. Every verdict is honored in every output, or refused with its line.
9. Answering `yes` to a whole checklist is accepted and changes no tree.
10. Every frame that I list is skipped, and changing the places or sizes in it changes no tree, time
    or doubt.
11. If a blob may be several cells because it swelled, no verdict on that swelling makes its
    division sure. Nor does a `yes` to another link that displaces the swelling. Where a split
    swelled, that goes for both blobs that it led to.

## Other rules

### Input and output
- These are refused, with their line: a used column that's there twice, a track that's in one frame
  twice, times that don't rise with the frames, a cell wholly outside the picture, and a number
  beyond 1e15.
- Times are printed to six decimal places. The report gives lengths to a tenth of a usual cell's
  radius or finer, and the tables give them in full.
- In a CSV table, a track name that a spreadsheet would run as a formula gets a ' in front.

### Following a cell
- A track is cut into fragments at a missed or skipped frame, and wherever it leaps, changes size
  sharply, or moves toward a neighbor that has just vanished. It's joined up again unless a division
  or a touch explains that better. So a daughter may carry her mother's number.
- Only the eight closest fragments are tried at each loose end.
- A number that comes back within `--max-gap` is believed even past the other limits, and is then
  doubtful. After a longer gap it's a new cell, unless it was a clump.
- A new number is joined if it's within `--max-step`, times the square root of the frames that have
  passed, of where the cell was heading. Its size is compared with what the film's usual growth
  predicts. Past 70% of either limit, the join is doubtful.
- A `--max-size-ratio` above 1.5 only lets more be joined. Cuts, doubts and "clearly larger" go by
  1.5 then. Otherwise "clearly larger" means by the square root of that option.
- The measured `--max-step` is 2.5 times the step that nine in ten stay under, and at least a usual
  cell's radius.
- Where a cell was heading goes by its last step, and by how well the film's cells keep their
  course. That's measured without any step that's longer than `--max-step`, or that differs from the
  one before by more than the measured one.
- A join, a touch or a division is doubtful if another explanation is nearly as good. Those are
  found by changing one link, and then each that it displaces, in the likeliest way. One that's
  still nearly as good after eight changes counts as a rival.
- Such a link is also doubtful if it's at the edge of the picture at either end and the track was
  broken, as it is by a skipped frame.
- A cell that vanishes at the edge left the picture. Elsewhere it died if it had lost over 30% of
  its area in its last ten sightings, and otherwise it's lost. A dead cell that stays in sight is
  "there at the end".
- The tracker is taken to report cells that touch the edge. If it drops them, a slow cell that
  leaves is said to be lost, and its joins near the edge aren't doubted.

### Divisions
- Two daughters have to be seen together within `--max-gap`, be side by side, and add up to about
  their mother. If one is over twice the other, the division is doubtful. It's dated by the first
  frame that shows a daughter as a blob of her own, and is in the tree even if it wasn't observed.
- A division is doubtful if the mother or a daughter was seen fewer than three times around it, even
  at the film's start or end, or if one of the daughters' first three frames shows neither. That
  costs fit times, but a tracker may split one cell in two for a frame.
- It's doubtful too if the mother may be several cells. She may be if she:
  - swelled suddenly, or has a blob whose touch I undid
  - came out of a clump unrecognized, or turned up in the place of a clump that has left or of two
    lost neighbors
  - is far larger than the other mothers, given five or more
  - is last seen within eight frames of leaving a pair, of turning up or of the film's start,
    counting that frame. A cell that was born isn't doubted for dividing soon
  - was seen only once or twice since a skipped frame. Those after her last sighting don't count for
    this, nor those before the film's start.
- That suspicion doesn't pass on. If she's lost for more than `--max-gap` and is back as another new
  cell, that one's division can be sure.

### Pauses
- A division is doubtful if the film paused over it. If the time column shows a stop in which more
  than `--max-gap` frames (and more than one) could have been taken at the film's usual rate, every
  cell that's followed across it is doubtful there.
- Five or more intervals in a row, of which the longest is at most twice the shortest, are a steady
  stretch. In looking for pauses and stops, an interval in one counts as no longer than the film's
  usual one, which is the median. Frames with no rows share their elapsed time evenly.

### Touches
- Two cells are "seen to touch" when one blob replaces both within `--max-gap`. Two are only taken
  to touch, or to part, if they're seen together within that gap and neither is over three times the
  other.
- A pair is followed through a touch of any length, by the two cells' sizes and places. If those
  don't say clearly which is which, the parting is doubtful.
- Cells that overlap cover less than their sum. If a cell is lost beside another, and one blob about
  as large as the larger takes the place of both, that's a doubtful touch. If the blob can be joined
  to one of them, it has to be clearly larger than that one, or nearer to the middle of the two.
- A join or a touch may pass over a blob that could be the cell and a neighbor, and land where that
  blob was. It's then doubtful if two things come out of the blob, and otherwise it isn't made.
- Three or more touch at once if one blob replaces them within `--max-gap`, lies over their middle,
  and is within `--max-size-ratio` of their sum. Each has to be near enough to another to touch it.
  One is left out if the rest fit the blob better without it, in both place and size, unless the
  blob lies over it. A speck, of under a fifth of a cell's area, is left out too. This touch
  overrides any link that would pass over the blob. It's never doubted, since no time rests on it.
- When a crowd ends, whatever turns up beside it or its other pieces within `--max-gap` came out of
  it. A piece is still a clump if it's over 1.5 times the usual area, or over 1.5 times what the
  largest cell that went in should have grown to.

### Lost clumps and lost neighbors
- A lost clump is remembered, however long the gap. What turns up under its number, or in its place,
  is still a clump, and new cells come out of it. If that's clearly smaller than the clump, it's a
  cell that came out of one, and the clump stays missing until two such are in sight at once.
- Its place is within two steps and a usual cell's width of where it was, or of where it was
  heading. It heads on from its last step as a cell would, through skipped frames too. If its last
  eight steps gained over 70% of the distance that they covered, it's also expected straight on at
  their mean speed, whatever the other cells do. If it was only seen once, it goes by the steps of
  what it came from. Only the last eight clumps are kept for each place.
- It has left once it's last seen at the edge and is missing from more than eight frames, and more
  than `--max-gap`. It's still known by its number after that. But what turns up in its place is a
  new cell, which entered or appeared, unless it could be another clump that hasn't been missing for
  so long.
- Two cells are lost neighbors if they're near enough to touch, and are lost within `--max-gap` of
  each other. They count even if they seem to have died or left, however unequal they are, and if
  they were never seen together. The first new cell that turns up in their place and is clearly
  larger than each may be both of them, however much later, and so may all that tie for first. Their
  place is their center of mass, with a lost clump's range, and none is forgotten.

### Verdicts
- A row that has the frames and tracks of a link that was made names that link, even if one of its
  two tracks has a nearer sighting. Otherwise each of the two is looked for strictly after the lone
  track's frame, or strictly before it in a touch. Skipped sightings are passed over, and a row that
  needs one is refused even if it says `no`.
- A row may have a table's ' in front of a name, a kind in any letter case, and a + without spaces.
  A name may have a + in it. If two tracks can then be read in two ways, and neither is a link that
  was made, the row is refused.
- `was` is only read on a `yes` to a parting, and doesn't say who is who if its tracks or the row's
  read the same in either order, as 1 and "1 + 1" do. The checklist leaves it empty if rule 2 kept
  either cell from coming out. A crowd that comes apart is a parting too, and a `yes` to that is
  refused only if it has a `was`.
- A `no` goes by the kind that the link has once all earlier links are corrected.
- Verdicts contradict each other if they say `yes` and `no` to one link of one kind, if they say
  `yes` to different links or kinds from one sighting or to one, or if their `was` differs. Both
  lines are named. Of several that can't be honored, the earliest in the film is named.
- Rule 2 outranks a `yes`, even to a join of two clumps. If a `yes` and a guessed join together
  would break it, the later gives way: the `yes` is refused, or a new cell begins at the guess. A
  join that it ruled out doesn't come back once the link in its way is undone, but a `yes` makes it.
- The report's count of verdicts includes repeats, and a `no` to a link that wasn't there.

### Skipped frames
- A list of frames to skip has only digits, hyphens and commas.
- Nothing is missing from a skipped frame, but time passes in it. So it's left out wherever frames
  are counted against `--max-gap`, and from the daughters' first three frames and a lost clump's
  eight, and it makes no link less likely than another. But it counts toward a mother's eight
  frames, and its rows' times still show the film's rate, pauses and stops.
- Cells are numbered as if the skipped rows weren't there. Those rows come last in the `sightings`
  table.
