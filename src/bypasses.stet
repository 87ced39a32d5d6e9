// Finds the links that pass over a touch, as if their cell had only been missed.
//
// A tracker may give one blob the numbers of its two cells in turn, so that each seems to be found
// again.
import ./fragments { Fragment, are_in_sight_at_once, gap }
import ./links { Link, are_guessed, are_separate }
import ./motion { Motion }
import ./neighbors { Neighbors }
import ./overlaps { overlap }

// Such a link only stands if two things come out of the touch, and it's then doubtful.
pub fn without_bypasses(
  links: [Link],
  fragments: [Fragment],
  near: Neighbors,
  motion: Motion,
) -> List<Link> {
  proved require are_separate(links) and are_guessed(links)
  claim are_separate(result) and are_guessed(result)

  var kept = List<Link>()
  for at, link in links {
    invariant every one in kept {
      any done in 0..at { links[done].shape == one.shape }
    }

    if link.shape is :join(_, to) | :touch(_, to)
        and link.shape.sources()
            .filter_map(from => bypassed_blob(fragments, from, to, near, motion))
          is [blob, ..] {
      has_parted = near.after[blob].any(
        other => other != to and are_in_sight_at_once(fragments[to], fragments[other])
      )
      if has_parted { kept.push(Link { ..link, margin: 0.0 }) }
    } else {
      kept.push(link)
    }
  }

  kept
}

// A blob in the link's gap that could be the cell and a neighbor, if the link lands on that blob.
fn bypassed_blob(
  fragments: [Fragment],
  from: Size,
  to: Size,
  near: Neighbors,
  motion: Motion,
) -> Size? {
  found = fragments[to].first()
  expected = motion.expected(fragments[from].sightings(), found.frame)
  near.before[to].first_where(blob => {
    gap(fragments[from], fragments[blob]) >= 0
      and found.blob.distance_to(fragments[blob].last().blob) < found.blob.distance_to(expected)
      and near.before[blob].any(other => overlap(fragments, from, other, blob, motion) is not none)
  })
}
