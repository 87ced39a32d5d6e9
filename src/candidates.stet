// Scores every way in which each fragment could go on, and chooses the links that do best together.
import ./choice { Gain, Offer, are_rivals }
import ./fragments { Fragment, gap, missed }
import ./links { Link, Shape, are_guessed, are_separate, clash, close_margin, splits_in_two }
import ./misfits { misfit_as_whole, misfit_between, misfit_of }
import ./motion { Misfit, Motion }
import ./neighbors { Neighbors, each_two }
import ./parts { Part, begin_together, cost_as_parts, end_together, frames_of }

// A link's score is 1 for each loose end that it explains, less the cost of its misfit and gap.
data Candidate { shape: Shape, misfit: Misfit, score: F64 }

const cost_of_missed_frame = 0.1
const same_number_bonus = 1.0

// A link that's allowed at all is better than loose ends, however long its gap.
const least_score = 0.1

const gain_per_point = 1000.0

fn in_gain(score: F64) -> Int {
  (score * gain_per_point).round().to_int() else panic("it's small")
}

pub fn best_links(fragments: [Fragment], near: Neighbors, motion: Motion) -> List<Link> {
  claim are_separate(result) and are_guessed(result)

  candidates = find_candidates(fragments, near, motion)
  offers = candidates.map(candidate => candidate.offer(fragments.size))

  // Links with an end in common want the same slot, so only one of them is chosen.
  prove every i, one in candidates {
    every j, other in candidates {
      if clash(one.shape, other.shape) { are_rivals(offers[i], offers[j]) }
    }
  }

  choice.choose(offers, 2 * fragments.size, in_gain(close_margin)).map(chosen => Link {
    shape: candidates[chosen.offer].shape,
    misfit: candidates[chosen.offer].misfit,
    margin: chosen.margin.map(gain => F64(gain) / gain_per_point),
  })
}

// There's a slot for each fragment's end, and then one for each start.
fn Candidate.offer(self, fragment_count: Size) -> Offer {
  claim match @shape {
    :join(from, to) => result.slots.has(from) and has_slot(result, fragment_count + to)
    :split(from, a, b) => result.slots.has(from)
      and has_slot(result, fragment_count + a)
      and has_slot(result, fragment_count + b)
    :touch(sources, to) => has_slot(result, fragment_count + to)
      and every from in sources { result.slots.has(from) }
  }

  var slots = @shape.sources()
  for target in @shape.targets() { slots.push(fragment_count + target) }
  score = @score.max_ignoring_nan(least_score)
  Offer { slots, gain: Gain(in_gain(score)) }
}

spec fn has_slot(offer: Offer, slot: Int) -> Bool {
  any own in offer.slots { own == slot }
}

fn find_candidates(fragments: [Fragment], near: Neighbors, motion: Motion) -> List<Candidate> {
  claim every candidate in result { splits_in_two(candidate.shape) }

  var candidates = same_number_joins(fragments, motion)
  for id in 0..fragments.size {
    candidates.append(near.after[id].filter_map(to => new_number_join(fragments, id, to, motion)))
    candidates.append(
      each_two(near.after[id]).filter_map(((a, b)) => split(fragments, id, a, b, motion))
    )
    candidates.append(touches(fragments, near.before[id], id, motion))
  }

  candidates
}

fn join(fragments: [Fragment], from: Size, to: Size, motion: Motion) -> Candidate {
  misfit = misfit_between(fragments[from], fragments[to], motion)
  misses = missed(fragments[from], fragments[to], motion)
  score = 2.0 - misfit.cost() - cost_of_missed_frame * F64(misses)
  Candidate { shape: :join(from, to), misfit, score }
}

// The tracker's own word is always a candidate across a short gap, however badly it fits.
fn same_number_joins(fragments: [Fragment], motion: Motion) -> List<Candidate> {
  var candidates = List<Candidate>(), latest = Map<Text, Size>()
  for to, fragment in fragments {
    if latest.get(fragment.track.name) is some(from)
        and missed(fragments[from], fragment, motion) <= motion.max_gap {
      candidate = join(fragments, from, to, motion)
      candidates.push(Candidate { ..candidate, score: candidate.score + same_number_bonus })
    }

    latest[fragment.track.name] = to
  }

  candidates
}

// A track is seen with itself, so this leaves out the joins that keep their number.
fn new_number_join(fragments: [Fragment], from: Size, to: Size, motion: Motion) -> Candidate? {
  candidate = join(fragments, from, to, motion)
  if not motion.allows(candidate.misfit) { return none }
  if fragments[from].track.is_seen_with(fragments[to].track.value) { return none }
  candidate
}

fn split(fragments: [Fragment], from: Size, a: Size, b: Size, motion: Motion) -> Candidate? {
  (whole, one, other) = (fragments[from], fragments[a], fragments[b])
  misfit = misfit_of(:split(from, a, b), fragments, motion)
  if not motion.allows(misfit) or not begin_together(one, other, motion) { return none }

  frames = max(gap(whole, one), gap(whole, other)) + 1
  misses = missed(whole, one, motion) + missed(whole, other, motion)
  cost =
    misfit.cost() + (try cost_as_parts(one.first().blob, other.first().blob, motion.reach(frames)))
  score = 3.0 - cost - cost_of_missed_frame * F64(misses)
  Candidate { shape: :split(from, a, b), misfit, score }
}

// Only touches of two are weighed here. crowds.stet finds those of more.
fn touches(fragments: [Fragment], before: [Size], to: Size, motion: Motion) -> List<Candidate> {
  claim every candidate in result { candidate.shape is :touch(_, _) }

  if before.size < 2 { return [] }
  parts = before.map(from => Part.expected(from, fragments[to].first().frame, fragments, motion))
  var candidates = List<Candidate>()
  for at, other in parts {
    candidates.append(parts[..at].filter_map(one => touch(fragments, one, other, to, motion)))
  }

  candidates
}

fn touch(fragments: [Fragment], a: Part, b: Part, to: Size, motion: Motion) -> Candidate? {
  (one, other, whole) = (fragments[a.fragment], fragments[b.fragment], fragments[to])
  misfit = misfit_as_whole([a, b], whole.first().blob, motion)
  if not motion.allows(misfit) or not end_together(one, other, motion) { return none }

  misses = missed(one, whole, motion) + missed(other, whole, motion)
  cost = misfit.cost() + (try cost_as_parts(a.blob, b.blob, motion.reach(frames_of([a, b]))))
  score = 3.0 - cost - cost_of_missed_frame * F64(misses)
  Candidate { shape: :touch([a.fragment, b.fragment], to), misfit, score }
}
