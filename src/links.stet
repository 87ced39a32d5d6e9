// Decides what became of each fragment, by weighing every way in which it could go on.
import ./choice { Gain, Offer, are_rivals }
import ./crowds
import ./fragments { Fragment, are_in_sight_at_once, gap, missed }
import ./misfits { misfit_between, misfit_of }
import ./motion { Misfit, Motion }
import ./neighbors { Neighbors }
import ./parts { begin_together, cost_as_parts, end_together, expected_parts }

// Fragments are named by their positions, and the earlier ones come first. A split isn't always a
// division, since it may be a clump that comes apart. In a gather, three or more touch at once.
pub type Shape =
  | join(Size, Size)
  | split(Size, Size, Size)
  | merge(Size, Size, Size)
  | gather(List<Size>, Size)

pub fn Shape.sources(self) -> List<Size> {
  match self {
    :join(from, _) | :split(from, _, _) => [from]
    :merge(a, b, _) => [a, b]
    :gather(parts, _) => copy parts
  }
}

pub fn Shape.targets(self) -> List<Size> {
  match self {
    :join(_, to) | :merge(_, _, to) | :gather(_, to) => [to]
    :split(_, a, b) => [a, b]
  }
}

// The same link, with its two fragments in order. A gather is left as it is.
pub fn Shape.in_order(self) -> Shape {
  match self {
    :join(_, _) | :gather(_, _) => self
    :split(from, a, b) => :split(from, min(a, b), max(a, b))
    :merge(a, b, to) => :merge(min(a, b), max(a, b), to)
  }
}

spec fn leads_from(shape: Shape, fragment: Int) -> Bool {
  match shape {
    :join(from, _) | :split(from, _, _) => from == fragment
    :merge(a, b, _) => a == fragment or b == fragment
    :gather(parts, _) => any part in parts { part == fragment }
  }
}

pub spec fn leads_to(shape: Shape, fragment: Int) -> Bool {
  match shape {
    :join(_, to) | :merge(_, _, to) | :gather(_, to) => to == fragment
    :split(_, a, b) => a == fragment or b == fragment
  }
}

// The two have a source or a target in common.
spec fn clash(one: Shape, other: Shape) -> Bool {
  match one {
    :join(from, to) => leads_from(other, from) or leads_to(other, to)
    :split(from, a, b) => leads_from(other, from) or leads_to(other, a) or leads_to(other, b)
    :merge(a, b, to) => leads_from(other, a) or leads_from(other, b) or leads_to(other, to)
    :gather(parts, to) => leads_to(other, to) or any part in parts { leads_from(other, part) }
  }
}

spec fn splits_in_two(shape: Shape) -> Bool {
  if shape is :split(_, a, b) { a != b }
}

// A link's score is 1 for each loose end that it explains, less the cost of its misfit and gap.
data Candidate { shape: Shape, misfit: Misfit, score: F64 }

const cost_of_missed_frame = 0.1
const same_number_bonus = 1.0

// A link that's allowed at all is better than loose ends, however long its gap.
const least_score = 0.1

// A link is `confirmed` if the user said yes to it. A `replacement` joins a track up again where a
// verdict undid a link.
pub type Basis = guessed | confirmed | replacement

// `margin` is how much lower the next best explanation scores, if there is one.
pub data Link { shape: Shape, misfit: Misfit, margin: F64?, basis: Basis = :guessed }

// A link whose margin is under this has a rival that's nearly as good.
pub const close_margin = 0.4

const gain_per_point = 1000.0

fn in_gain(score: F64) -> Int {
  (score * gain_per_point).round().to_int() else panic("it's small")
}

// No fragment is the source of two links, or a target twice.
pub spec fn are_separate(links: [Link]) -> Bool {
  every j, link in links {
    splits_in_two(link.shape)
      and every i, other in links { i == j or not clash(other.shape, link.shape) }
  }
}

pub spec fn are_guessed(links: [Link]) -> Bool {
  every link in links { link.basis == :guessed }
}

// Links that are taken as they come, so long as their ends are free.
pub type LinkSet { pub readonly all: List<Link>, is_source: List<Bool>, is_target: List<Bool> }
  claim are_separate(@all)
  claim every id, is_used in @is_source {
    is_used or every link in @all { not leads_from(link.shape, id) }
  }
  claim every id, is_used in @is_target {
    is_used or every link in @all { not leads_to(link.shape, id) }
  }

pub fn LinkSet.new(fragment_count: Size) -> LinkSet {
  unused = List.filled(fragment_count, false)
  LinkSet { all: [], is_source: unused, is_target: unused }
}

pub fn LinkSet.has_room_for(self, shape: Shape) -> Bool {
  not shape.sources().any(id => @is_source[id]) and not shape.targets().any(id => @is_target[id])
}

// Returns false, and changes nothing, if an earlier link has one of its ends.
pub fn LinkSet.add(edit self, link: Link) -> Bool {
  require if link.shape is :split(_, a, b) { a != b }

  if not @has_room_for(link.shape) { return false }
  for id in link.shape.sources() { @is_source[id] = true }
  for id in link.shape.targets() { @is_target[id] = true }
  @all.push(link)
  true
}

fn LinkSet.into_list(take self) -> List<Link> { take @all }

pub fn find(fragments: [Fragment], motion: Motion) -> List<Link> {
  claim are_separate(result) and are_guessed(result)

  near = neighbors.find(fragments, motion)
  links = without_skipped_touches(best_links(fragments, near, motion), fragments, near, motion)
  with_crowds(with_overlaps(links, fragments, near, motion), fragments, motion)
}

// A gather displaces the links that have its ends.
fn with_crowds(links: [Link], fragments: [Fragment], motion: Motion) -> List<Link> {
  proved require are_separate(links) and are_guessed(links)
  claim are_separate(result) and are_guessed(result)

  var all = LinkSet.new(fragments.size)
  for link in crowds.gatherings(links, fragments, motion) { _ = all.add(link) }
  for link in links { _ = all.add(link) }
  all.into_list()
}

fn best_links(fragments: [Fragment], near: Neighbors, motion: Motion) -> List<Link> {
  claim are_separate(result) and are_guessed(result)

  candidates = find_candidates(fragments, near, motion)
  offers = candidates.map(candidate => candidate.offer(fragments.size))

  // Links with an end in common want the same slot, so only one of them is chosen.
  prove every i, one in candidates {
    every j, other in candidates {
      if clash(one.shape, other.shape) { are_rivals(offers[i], offers[j]) }
    }
  }

  choice.choose(offers, 2 * fragments.size, in_gain(close_margin)).map(chosen => Link {
    shape: candidates[chosen.offer].shape,
    misfit: candidates[chosen.offer].misfit,
    margin: chosen.margin.map(gain => F64(gain) / gain_per_point),
  })
}

// There's a slot for each fragment's end, and then one for each start.
fn Candidate.offer(self, fragment_count: Size) -> Offer {
  claim match @shape {
    :join(from, to) => result.slots.has(from) and has_slot(result, fragment_count + to)
    :split(from, a, b) => result.slots.has(from)
      and has_slot(result, fragment_count + a)
      and has_slot(result, fragment_count + b)
    :merge(a, b, to) =>
      result.slots.has(a) and result.slots.has(b) and has_slot(result, fragment_count + to)
    :gather(parts, to) => has_slot(result, fragment_count + to)
      and every part in parts { result.slots.has(part) }
  }

  var slots = @shape.sources()
  for target in @shape.targets() { slots.push(fragment_count + target) }
  score = @score.max_ignoring_nan(least_score)
  Offer { slots, gain: Gain(in_gain(score)) }
}

spec fn has_slot(offer: Offer, slot: Int) -> Bool {
  any own in offer.slots { own == slot }
}

fn find_candidates(fragments: [Fragment], near: Neighbors, motion: Motion) -> List<Candidate> {
  claim every candidate in result { splits_in_two(candidate.shape) }

  var candidates = same_number_joins(fragments, motion)
  for id in 0..fragments.size {
    candidates.append(near.after[id].filter_map(to => new_number_join(fragments, id, to, motion)))
    candidates.append(
      pairs_of(near.after[id]).filter_map(((a, b)) => split(fragments, id, a, b, motion))
    )
    candidates.append(
      pairs_of(near.before[id]).filter_map(((a, b)) => merge(fragments, a, b, id, motion))
    )
  }

  candidates
}

fn pairs_of(ids: [Size]) -> List<(Size, Size)> {
  claim every pair in result { ids.has(pair.0) and ids.has(pair.1) }

  var pairs = List<(Size, Size)>()
  for i, later in ids {
    for earlier in ids[..i] { pairs.push((earlier, later)) }
  }

  pairs
}

fn join(fragments: [Fragment], from: Size, to: Size, motion: Motion) -> Candidate {
  misfit = misfit_between(fragments[from], fragments[to], motion)
  misses = missed(fragments[from], fragments[to], motion)
  score = 2.0 - misfit.cost() - cost_of_missed_frame * F64(misses)
  Candidate { shape: :join(from, to), misfit, score }
}

// The tracker's own word is always a candidate across a short gap, however badly it fits.
fn same_number_joins(fragments: [Fragment], motion: Motion) -> List<Candidate> {
  var candidates = List<Candidate>(), latest = Map<Text, Size>()
  for to, fragment in fragments {
    if latest.get(fragment.track.name) is some(from)
        and missed(fragments[from], fragment, motion) <= motion.max_gap {
      candidate = join(fragments, from, to, motion)
      candidates.push(Candidate { ..candidate, score: candidate.score + same_number_bonus })
    }

    latest[fragment.track.name] = to
  }

  candidates
}

// A track is seen with itself, so this leaves out the joins that keep their number.
fn new_number_join(fragments: [Fragment], from: Size, to: Size, motion: Motion) -> Candidate? {
  candidate = join(fragments, from, to, motion)
  if not motion.allows(candidate.misfit) { return none }
  if fragments[from].track.is_seen_with(fragments[to].track.value) { return none }
  candidate
}

fn split(fragments: [Fragment], from: Size, a: Size, b: Size, motion: Motion) -> Candidate? {
  (whole, one, other) = (fragments[from], fragments[a], fragments[b])
  frames = max(gap(whole, one), gap(whole, other)) + 1
  misses = missed(whole, one, motion) + missed(whole, other, motion)
  parts = (one.first().blob, other.first().blob)

  misfit = misfit_of(:split(from, a, b), fragments, motion)
  if not motion.allows(misfit) or not begin_together(one, other, motion) { return none }

  cost = misfit.cost() + (try cost_as_parts(parts.0, parts.1, motion.reach(frames)))
  score = 3.0 - cost - cost_of_missed_frame * F64(misses)
  Candidate { shape: :split(from, a, b), misfit, score }
}

fn merge(fragments: [Fragment], a: Size, b: Size, to: Size, motion: Motion) -> Candidate? {
  (one, other, whole) = (fragments[a], fragments[b], fragments[to])
  frames = max(gap(one, whole), gap(other, whole)) + 1
  misses = missed(one, whole, motion) + missed(other, whole, motion)

  misfit = misfit_of(:merge(a, b, to), fragments, motion)
  if not motion.allows(misfit) or not end_together(one, other, motion) { return none }

  parts = expected_parts(one, other, whole.first().frame, motion)
  cost = misfit.cost() + (try cost_as_parts(parts.0, parts.1, motion.reach(frames)))
  score = 3.0 - cost - cost_of_missed_frame * F64(misses)
  Candidate { shape: :merge(a, b, to), misfit, score }
}

// A tracker may give one blob the numbers of its two cells in turn, so that each seems to be found
// again. So a link that skips a touch only stands if two things come out of that, and is doubtful.
fn without_skipped_touches(
  links: [Link],
  fragments: [Fragment],
  near: Neighbors,
  motion: Motion,
) -> List<Link> {
  proved require are_separate(links) and are_guessed(links)
  claim are_separate(result) and are_guessed(result)

  var kept = List<Link>()
  for at, link in links {
    invariant every one in kept {
      any done in 0..at { links[done].shape == one.shape }
    }

    if link.shape is :join(_, to) | :merge(_, _, to)
        and link.shape.sources().filter_map(from => skipped_blob(fragments, from, to, near, motion))
          is [blob, ..] {
      has_parted = near.after[blob].any(
        other => other != to and are_in_sight_at_once(fragments[to], fragments[other])
      )
      if has_parted { kept.push(Link { ..link, margin: 0.0 }) }
    } else {
      kept.push(link)
    }
  }

  kept
}

// A blob in the link's gap that could be the cell and a neighbor, if the link lands on that blob.
fn skipped_blob(
  fragments: [Fragment],
  from: Size,
  to: Size,
  near: Neighbors,
  motion: Motion,
) -> Size? {
  found = fragments[to].first()
  expected = motion.expected(fragments[from].sightings(), found.frame)
  near.before[to].first_where(blob => {
    gap(fragments[from], fragments[blob]) >= 0
      and found.blob.distance_to(fragments[blob].last().blob) < found.blob.distance_to(expected)
      and near.before[blob].any(other => overlap(fragments, from, other, blob, motion) is not none)
  })
}

// Cells that overlap cover less than their sum, so their merge fits badly and loses, or isn't
// tried. That would leave a cell lost and the clump free to divide. So this goes back to each
// fragment that came from one cell or from nowhere, and looks for the lost cells that it covers.
fn with_overlaps(
  take links: List<Link>,
  fragments: [Fragment],
  near: Neighbors,
  motion: Motion,
) -> List<Link> {
  proved require are_separate(links) and are_guessed(links)
  claim are_separate(result) and are_guessed(result)

  arrivals = arrivals_of(links, fragments.size)
  var is_lost = departures_of(links, fragments.size).map(departure => departure is none)
  for to, arrival in arrivals {
    invariant every from, is_free in is_lost {
      if is_free {
        every link in links { not leads_from(link.shape, from) }
      }
    }

    invariant every later in to..arrivals.size {
      if arrivals[later] is some(id) {
        id < links.size and leads_to(links[id].shape, later)
      } else {
        every link in links { not leads_to(link.shape, later) }
      }
    }

    var joined: Size? = none
    if arrival is some(id) {
      :join(from, _) = links[id].shape else continue
      joined = from
    }

    lost = near.before[to].filter(from => is_lost[from])
    best = best_overlap(fragments, joined, lost, to, motion) else continue
    spec was_lost = is_lost
    for source in best.shape.sources() { is_lost[source] = false }

    // Stating this makes the proof much quicker.
    prove every from, is_free in is_lost {
      if is_free { was_lost[from] and not leads_from(best.shape, from) }
    }

    if arrival is some(id) { links[id] = best } else { links.push(best) }
  }

  links
}

// `joined` is the fragment that `to` has been joined to, if any.
fn best_overlap(
  fragments: [Fragment],
  joined: Size?,
  lost: [Size],
  to: Size,
  motion: Motion,
) -> Link? {
  claim if result is some(link) {
    link.shape is :merge(a, b, whole)
      and whole == to
      and lost.has(b)
      and (joined == a or lost.has(a))
      and link.basis == :guessed
  }

  found = if joined is some(from) {
    lost.filter_map(other => overlap_in_place_of_join(fragments, from, other, to, motion))
  } else {
    pairs_of(lost).filter_map(((a, b)) => overlap(fragments, a, b, to, motion))
  }

  found.min_by(link => link.misfit.cost())
}

// For each fragment, the position of the link that leads to it.
pub fn arrivals_of(links: [Link], fragment_count: Size) -> List<Size?> {
  claim result.size == fragment_count
  claim every link in links {
    every to in link.shape.targets() { to < fragment_count }
  }

  claim every to, arrival in result {
    if arrival is some(id) {
      id < links.size and leads_to(links[id].shape, to)
    } else {
      every link in links { not leads_to(link.shape, to) }
    }
  }

  var arrivals: List<Size?> = List.filled(fragment_count, none)
  for id, link in links {
    for target in link.shape.targets() { arrivals[target] = id }
  }

  arrivals
}

// For each fragment, the position of the link that leads on from it.
pub fn departures_of(links: [Link], fragment_count: Size) -> List<Size?> {
  claim every from, departure in result {
    if departure is none {
      every link in links { not leads_from(link.shape, from) }
    }
  }

  var departures: List<Size?> = List.filled(fragment_count, none)
  for id, link in links {
    for source in link.shape.sources() { departures[source] = id }
  }

  departures
}

// The whole has to lie over the middle of the two, and be about as large as the larger or more.
fn overlap(fragments: [Fragment], a: Size, b: Size, to: Size, motion: Motion) -> Link? {
  claim if result is some(link) { link.shape == :merge(a, b, to) and link.basis == :guessed }

  (one, other, whole) = (fragments[a], fragments[b], fragments[to].first())
  frames = max(gap(one, fragments[to]), gap(other, fragments[to])) + 1
  parts = expected_parts(one, other, whole.frame, motion)
  both = parts.0.combined_with(parts.1)

  is_in_place = both.distance_to(whole.blob) <= motion.reach(frames) + whole.blob.radius()
  is_in_size = whole.blob.area <= motion.max_size_ratio * both.area
    and not motion.is_clearly_larger(max(parts.0.area, parts.1.area), whole.blob.area)
  are_side_by_side = cost_as_parts(parts.0, parts.1, motion.reach(frames)) is not none
  if not (is_in_place and is_in_size and are_side_by_side and end_together(one, other, motion)) {
    return none
  }

  Link { shape: :merge(a, b, to), misfit: motion.misfit(both, whole.blob, frames), margin: none }
}

// A cell may be lost beside one that's only found again. So the join stands, unless the cell came
// back clearly larger, or nearer to the middle of the two than to its own place.
fn overlap_in_place_of_join(
  fragments: [Fragment],
  from: Size,
  lost: Size,
  to: Size,
  motion: Motion,
) -> Link? {
  claim if result is some(link) {
    link.shape == :merge(from, lost, to) and link.basis == :guessed
  }

  whole = fragments[to].first()
  alone = motion.expected(fragments[from].sightings(), whole.frame)
  other = motion.expected(fragments[lost].sightings(), whole.frame)
  has_moved_over = whole.blob.is_drawn_from(alone, other)
  if not (has_moved_over or motion.is_clearly_larger(whole.blob.area, alone.area)) { return none }

  // The join was as good an explanation, so there's no margin.
  Link { ..try overlap(fragments, from, lost, to, motion), margin: 0.0 }
}
