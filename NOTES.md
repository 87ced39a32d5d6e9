# Notes

## Open questions
- **Should two neighbors that are lost before they touch also be suspected where they were
  heading?** Taken as no, since they were never seen as a clump, and everything else was to stay as
  it is. So if they drift, touch unseen and come back as one blob, its parting is a sure division.

## Rules that must always hold
1. A cell has at most one mother, and a division has exactly two daughters.
2. Tracks that are visible in the same frame, even a skipped one, are never joined as one cell.
3. I get a generation time only if both the birth and the division were observed.
4. A time that rests on a doubtful join is never called fit for a figure.
5. Cells that are seen to touch and then part are not a division, however many touch at once. If
   their clump has left the picture (see below) and is back under a new number, it can be a doubtful
   one. So it can if I undo their touch.
6. None of my sightings is dropped or counted twice. One in a skipped frame is listed with no cell.
7. An unfit time sends me to exactly the doubts that name its cell, once each and in order.
8. Every verdict is honored in every output, or refused with its line.
9. Answering `yes` to a whole checklist is accepted and changes no tree.
10. Changing the places or sizes in skipped frames changes no tree, time or doubt.
11. Every frame that I list is skipped.
12. If a blob may be several cells because it swelled, no verdict on that swelling makes its
    division sure.

## Other rules
- A division across a gap is in the tree, but isn't "observed", and so gives no generation time,
  unless `--max-division-gap` allows it.
- In rule 2, a track is all that has one number. Two numbers that are ever seen together are never
  one cell, even where the tracker seems to have swapped them.
- A track is cut at a missed or skipped frame, and wherever it leaps, changes size sharply, or moves
  toward a neighbor that has just vanished. It's joined up again unless a division or a touch
  explains that better. So a daughter may carry her mother's number.
- A number that comes back within `--max-gap` is believed even past the other limits, and is then
  doubtful. After a longer gap it's a new cell, unless it was a clump.
- A new number is joined if it's within `--max-step`, times the square root of the frames that have
  passed, of where the cell was heading. Its size is compared with what the film's usual growth
  predicts. Past 70% of either limit, the join is doubtful.
- A `--max-size-ratio` above 1.5 only lets more be joined. Cuts, doubts and "clearly larger" go by
  1.5 then, since a greater change may be a division or a touch.
- The measured `--max-step` is 2.5 times the step that nine in ten stay under, and at least a usual
  cell's radius.
- Where a cell was heading goes by its last step, and by how well the film's cells keep their
  course. That's measured without any step that's longer than `--max-step`, or that differs from the
  one before by more than the measured one. So a stray row only costs the cells near it.
- Only the eight closest fragments are tried at each loose end.
- Two daughters have to be seen together within `--max-gap`, be side by side, and add up to about
  their mother. If one is over twice the other it's doubtful, and over three times it isn't a
  division. So budding isn't recognized. Two cells are only taken to touch, or to part, if they're
  seen together as closely and neither is over three times the other.
- Sisters haven't divided while they still touch. A division is dated by the first frame that shows
  two blobs.
- A division is also doubtful if the mother or a daughter was seen fewer than three times around it,
  even at the film's start or end, or if one of the daughters' first three frames shows neither.
  That costs fit times, but a tracker may split one cell in two for a frame.
- It's doubtful too if the film paused over it, or if the mother may be a clump. She may be if she
  swelled suddenly, came out of a clump unrecognized, is far larger than the other mothers (given
  five or more), or is last seen within eight frames of leaving a pair, of turning up or of the
  film's start, counting that frame. A cell that was born isn't doubted for dividing soon.
- A join, a touch or a division is doubtful if another explanation is nearly as good, or if it's at
  the edge of the picture at either end and the track was broken.
- Other explanations are found by changing one link, and then each that it displaces, in the
  likeliest way. One that's still nearly as good after eight changes counts as a rival.
- If the time column shows a stop in which more than `--max-gap` frames (and more than one) could
  have been taken at the film's usual rate, every cell that's followed across it is doubtful there.
- Five or more intervals in a row, of which the longest is at most twice the shortest, are a steady
  stretch. In looking for pauses and stops, an interval in one counts as no longer than the film's
  usual one, which is the median. Frames with no rows share their elapsed time evenly.
- Two cells are followed through a touch of any length, by their sizes and places. If those don't
  say clearly which is which, the parting is doubtful. Where three or more touch, their histories
  end, and new cells come out.
- Three or more touch at once if one blob replaces them within `--max-gap`, lies over their middle,
  and is within `--max-size-ratio` of their sum. Each has to be near enough to another to touch it.
  One is left out if the rest fit the blob better without it, in both place and size, unless the
  blob lies over it. A speck, of under a fifth of a cell's area, is left out too. This touch
  overrides any link that would skip over the blob. It's never doubted, since no time rests on it.
- When a clump of three or more ends, whatever turns up beside it or its other pieces within
  `--max-gap` came out of it. A piece is still a clump if it's over 1.5 times the usual area, or
  over 1.5 times what the largest cell that went in should have grown to.
- Cells that overlap cover less than their sum. If a cell is lost beside another, and one blob about
  as large as the larger takes the place of both, that's a doubtful touch. If the blob can be joined
  to one of them, it has to be clearly larger than that one (by the square root of
  `--max-size-ratio`), or nearer to the middle of the two.
- A join or a touch may skip over a blob that could be the cell and a neighbor, and land on that
  blob. It's then doubtful if two things come out of the blob, and otherwise it isn't made.
- A clump that's lost is remembered, however long the gap. What turns up under its number, where it
  was or where it was heading (within two steps and a usual cell's width), is still a clump, and new
  cells come out of it. If that's clearly smaller than the clump, it's a cell that came out of one,
  whose division is doubtful, and the clump stays missing until two such are in sight at once. Only
  the last eight are kept for each place.
- A lost clump heads on from its last step as a cell would, through skipped frames too. If its last
  eight steps gained over 70% of the distance that they covered, it's also expected straight on at
  their mean speed, whatever the other cells do. If it was only seen once, it goes by the steps of
  what it came from.
- A clump has left once it's last seen at the edge and is missing from more than eight frames, and
  more than `--max-gap`. What would be taken for it or part of it by place alone is then a new cell,
  which entered or appeared, and whose division is doubtful. The clump is still known by its number,
  even after that. And what could be another clump, missing for no longer than that, is that clump.
- Two cells are "seen to touch" when one blob replaces both within `--max-gap`. If two that are near
  enough for that are lost within `--max-gap` of each other, the first new cell that turns up in
  their place and is clearly larger than each is suspected, however much later. Its division is
  doubtful, and the trees don't change. Their place is their center of mass, with a lost clump's
  range, and no pair is forgotten. If several are first in the same frame, all are suspected.
- Those two count as lost even if they seem to have died or left, however unequal they are, and if
  they were never seen together.
- Suspicion doesn't pass on. If a suspect, or what would be taken for a clump that left, is lost for
  more than `--max-gap` and is back as another new cell, that one's division can be sure.
- A cell that vanishes at the edge left the picture. Elsewhere it died if it had lost over 30% of
  its area in its last ten sightings, and otherwise it's lost. A dead cell that stays in sight is
  "there at the end".
- The tracker is taken to report cells that touch the edge. If it drops them, a slow cell that
  leaves is said to be lost, and its joins near the edge aren't doubted.
- These are refused, with their line: a used column that's there twice, a track that's in one frame
  twice, times that don't rise with the frames, a cell wholly outside the picture, and a number
  beyond 1e15.
- Times are printed to six decimal places. The report gives lengths to a tenth of a usual cell's
  radius or finer, and the tables give them in full.
- In a CSV table, a track name that a spreadsheet would run as a formula gets a ' in front.
- A row of verdicts that has the frames and tracks of a link that was made names that link, even if
  one of its two tracks has a nearer sighting. Otherwise each of the two is looked for strictly
  after the lone track's frame, or strictly before it in a touch.
- Verdicts may have that ' in front of a name, a kind in any letter case, and a + without spaces. A
  name may have a + in it. If two tracks can then be read in two ways, and neither is a link that
  was made, the row is refused. If they read the same in either order, as 1 and "1 + 1" do, `was`
  doesn't say who is who.
- `was` is only read on a `yes` to a parting. The checklist leaves it empty if rule 2 kept either
  cell from coming out.
- A `no` goes by the kind that the link has once all earlier links are corrected. A clump of three
  or more that comes apart is a parting, and a `yes` to that is refused only if it has a `was`.
- Verdicts contradict each other if they say `yes` and `no` to one link of one kind, if they say
  `yes` to different links or kinds from one sighting or to one, or if their `was` differs. Both
  lines are named.
- A `yes` to a join of two tracks that are ever seen together is refused even if they're clumps. Of
  several that can't be honored, the earliest in the film is named.
- What turns up after a clump's link is undone is treated like anything else near a clump that
  has ended there.
- The report's count of verdicts includes repeats, and a `no` to a link that wasn't there.
- A blob that swelled stays suspect if a `yes` to another link displaces the swelling. So do both
  pieces of a split that swelled and is undone.
- If a `yes` and a guessed join together would break rule 2, the later gives way. If that's the
  `yes`, it's refused. If it's the guess, a new cell begins there.
- A join that rule 2 ruled out doesn't come back once the link in its way is undone. A `yes` makes
  it.
- Nothing is missing from a skipped frame. So those frames are left out wherever these rules count
  frames against `--max-gap`, and from the daughters' first three frames and a lost clump's eight.
  Nor do they make one link less likely than another.
- Time still passes in skipped frames. They count toward the eight frames after which a mother is no
  longer taken for a clump, and their rows' times still show the film's rate, pauses and stops.
- A mother may also be several cells if she was seen only once or twice since a skipped frame.
  Those after her last sighting don't count for this, nor those before the film's start.
- A track is broken at a skipped frame, so a join across one is doubtful at the edge of the picture.
- A verdict is only about sightings that aren't skipped. A row that needs one that is skipped is
  refused, even if it says `no`.
- Cells are numbered as if the skipped rows weren't there. Those rows come last in the `sightings`
  table.
- A list of frames to skip has only digits, hyphens and commas.
