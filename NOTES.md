# Notes

## Open questions
- **Is a division "observed" if the cells were out of sight when it happened?** Taken as no. The
  mother has to be seen in one frame and both daughters in the next. A division across a gap is in
  the tree, but gives no generation time.
- **Is a "fragment" all that has one track number?** Taken as yes, for the rule about the same
  frame. Two numbers that are ever seen together are never one cell, even where the tracker seems to
  have swapped them.
- **How is a death told from a loss?** Position and size can't say for sure. A cell that shrank
  before it vanished is said to have died, and one that didn't is said to be lost.

## Rules that must always hold
1. A cell has at most one mother, and a division has exactly two daughters.
2. Tracks that are visible in the same frame are never joined as one cell.
3. I get a generation time only if both the birth and the division were observed.
4. A time that rests on a doubtful join is never called fit for a figure.
5. Two cells that are seen to touch and then part are not a division.
6. None of my sightings is dropped or counted twice.
