// Guesses what became of each fragment.
import ./bypasses { without_bypasses }
import ./candidates { best_links }
import ./crowds { with_crowds }
import ./fragments { Fragment }
import ./links { Link, are_guessed, are_separate }
import ./motion { Motion }
import ./neighbors
import ./overlaps { with_overlaps }

// The best scores miss some touches, so three passes repair them. Each works on the ends that those
// before it left loose, which is why their order matters.
pub fn find(fragments: [Fragment], motion: Motion) -> List<Link> {
  claim are_separate(result) and are_guessed(result)

  near = neighbors.find(fragments, motion)
  best = best_links(fragments, near, motion)

  // This comes first, since a cell whose link bypasses its touch doesn't look lost until that's
  // gone.
  direct = without_bypasses(best, fragments, near, motion)
  overlapped = with_overlaps(direct, fragments, near, motion)

  // This comes last. It adds cells to the touches of two that the others found, and the links that
  // it displaces aren't to be made again.
  with_crowds(overlapped, fragments, motion)
}
