// Finds the touches of two cells that overlap.
//
// They cover less than their sum, so their touch fits badly and loses, or isn't tried. That would
// leave a cell lost and the clump free to divide.
import ./fragments { Fragment }
import ./links { Link, are_guessed, are_separate, arrivals_of, departures_of, leads_from, leads_to }
import ./misfits { misfit_as_whole }
import ./motion { Motion }
import ./neighbors { Neighbors, each_two }
import ./parts { Part, cost_as_parts, end_together, frames_of, sum_of }

// Goes back to each fragment that came from one cell or from nowhere, and looks for the lost cells
// that it covers.
pub fn with_overlaps(
  take links: List<Link>,
  fragments: [Fragment],
  near: Neighbors,
  motion: Motion,
) -> List<Link> {
  proved require are_separate(links) and are_guessed(links)
  claim are_separate(result) and are_guessed(result)

  arrivals = arrivals_of(links, fragments.size)
  var is_lost = departures_of(links, fragments.size).map(departure => departure is none)
  for to, arrival in arrivals {
    invariant every from, is_free in is_lost {
      if is_free {
        every link in links { not leads_from(link.shape, from) }
      }
    }

    invariant every later in to..arrivals.size {
      if arrivals[later] is some(id) {
        id < links.size and leads_to(links[id].shape, later)
      } else {
        every link in links { not leads_to(link.shape, later) }
      }
    }

    var joined: Size? = none
    if arrival is some(id) {
      :join(from, _) = links[id].shape else continue
      joined = from
    }

    lost = near.before[to].filter(from => is_lost[from])
    best = best_overlap(fragments, joined, lost, to, motion) else continue
    spec was_lost = is_lost
    for source in best.shape.sources() { is_lost[source] = false }

    // Stating this makes the proof much quicker.
    prove every from, is_free in is_lost {
      if is_free { was_lost[from] and not leads_from(best.shape, from) }
    }

    if arrival is some(id) { links[id] = best } else { links.push(best) }
  }

  links
}

// `joined` is the fragment that `to` has been joined to, if any.
fn best_overlap(
  fragments: [Fragment],
  joined: Size?,
  lost: [Size],
  to: Size,
  motion: Motion,
) -> Link? {
  claim if result is some(link) {
    link.shape is :touch([a, b], whole)
      and whole == to
      and lost.has(b)
      and (joined == a or lost.has(a))
      and link.basis == :guessed
  }

  found = if joined is some(from) {
    lost.filter_map(other => overlap_in_place_of_join(fragments, from, other, to, motion))
  } else {
    each_two(lost).filter_map(((a, b)) => overlap(fragments, a, b, to, motion))
  }

  found.min_by(link => link.misfit.cost())
}

// The whole has to lie over the middle of the two, and be about as large as the larger or more.
pub fn overlap(fragments: [Fragment], a: Size, b: Size, to: Size, motion: Motion) -> Link? {
  claim if result is some(link) { link.shape == :touch([a, b], to) and link.basis == :guessed }

  whole = fragments[to].first()
  one = Part.expected(a, whole.frame, fragments, motion)
  other = Part.expected(b, whole.frame, fragments, motion)
  (both, reach) = (sum_of([one, other]), motion.reach(frames_of([one, other])))

  is_in_place = both.distance_to(whole.blob) <= reach + whole.blob.radius()
  is_in_size = whole.blob.area <= motion.max_size_ratio * both.area
    and not motion.is_clearly_larger(max(one.blob.area, other.blob.area), whole.blob.area)
  are_side_by_side = cost_as_parts(one.blob, other.blob, reach) is not none
  if not (is_in_place and is_in_size and are_side_by_side) { return none }
  if not end_together(fragments[a], fragments[b], motion) { return none }

  misfit = misfit_as_whole([one, other], whole.blob, motion)
  Link { shape: :touch([a, b], to), misfit, margin: none }
}

// A cell may be lost beside one that's only found again. So the join stands, unless the cell came
// back clearly larger, or nearer to the middle of the two than to its own place.
fn overlap_in_place_of_join(
  fragments: [Fragment],
  from: Size,
  lost: Size,
  to: Size,
  motion: Motion,
) -> Link? {
  claim if result is some(link) {
    link.shape == :touch([from, lost], to) and link.basis == :guessed
  }

  whole = fragments[to].first()
  alone = motion.expected(fragments[from].sightings(), whole.frame)
  other = motion.expected(fragments[lost].sightings(), whole.frame)
  has_moved_over = whole.blob.is_drawn_from(alone, other)
  if not (has_moved_over or motion.is_clearly_larger(whole.blob.area, alone.area)) { return none }

  // The join was as good an explanation, so there's no margin.
  Link { ..try overlap(fragments, from, lost, to, motion), margin: 0.0 }
}
