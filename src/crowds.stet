// Finds where one blob takes the place of three or more neighbors at once. There are too many such
// groups to weigh them all as links, so this looks among the ends that the links left unexplained.
import ./film { Frame }
import ./fragments { Fragment }
import ./links { Link, LinkSet, Shape, are_guessed, are_separate, arrivals_of, departures_of }
import ./misfits { misfit_of }
import ./motion { Motion }
import ./parts { Part, frames_of, is_speck, neighbors_of, sum_of }
import ./picture { Blob }

// Such a touch displaces the links that have its ends.
pub fn with_crowds(links: [Link], fragments: [Fragment], motion: Motion) -> List<Link> {
  proved require are_separate(links) and are_guessed(links)
  claim are_separate(result) and are_guessed(result)

  var all = LinkSet.new(fragments.size)
  for link in touches_of_many(links, fragments, motion) { _ = all.add(link) }
  for link in links { _ = all.add(link) }
  all.into_list()
}

// Returns a link for each such blob. It may have ends in common with those that are given.
fn touches_of_many(links: [Link], fragments: [Fragment], motion: Motion) -> List<Link> {
  claim every link in result { link.shape is :touch(_, _) and link.basis == :guessed }

  var missing = Missing.new(links, fragments, motion), taken = Set<Size>(), found = List<Link>()
  for to, arrival in arrivals_of(links, fragments.size) {
    whole = fragments[to].first()
    missing.move_to(whole.frame)

    // The link that leads here has some of them, unless an earlier blob has displaced it.
    var linked = List<Part>()
    if arrival is some(id) and not links[id].shape.sources().any(from => taken.has(from)) {
      if links[id].shape is :split(_, _, _) { continue }
      linked =
        links[id].shape.sources().map(from => Part.expected(from, whole.frame, fragments, motion))
    }

    // Nearly every blob is one cell that was found again, and has no room for two more.
    if linked is [joined]
        and is_speck(whole.blob.area - joined.blob.area, joined.blob.area, motion) {
      continue
    }

    parts = parts_of(whole.blob, linked, missing.parts, taken, motion) else continue
    if parts.size < 3 { continue }

    sources = parts.map(part => part.fragment).sorted()
    taken.extend(sources)
    shape = Shape.touch(sources, to)
    found.push(Link { shape, misfit: misfit_of(shape, fragments, motion), margin: none })
  }

  found
}

// The fragments that are out of sight in one frame, and were seen within `max_gap` of it.
type Missing {
  fragments: [Fragment],
  motion: Motion,
  back: List<Frame?>,   // For each fragment, the frame that its link leads to.
  waiting: List<Size>,  // Those that haven't ended yet, with the soonest last.
  frame: Frame = 0,
  parts: List<Part> = [],  // Each is where it's expected, from left to right.
}

fn Missing.new(links: [Link], fragments: [Fragment], motion: Motion) -> Missing {
  back = departures_of(links, fragments.size).map(departure => {
    links[try departure].shape.targets().map(to => fragments[to].first().frame).min()
  })

  var waiting: List<Size> = List.filled_by(fragments.size, id => id)
  waiting.sort_by_int(id => -fragments[id].last().frame)
  Missing { fragments, motion, back, waiting }
}

// The frames have to come in order.
fn Missing.move_to(edit self, frame: Frame) {
  if frame == @frame { return }
  @frame = frame

  var ids = @parts.map(part => part.fragment)
  while @waiting.last() is some(id) and @fragments[id].last().frame < frame {
    ids.push(id)
    @waiting.pop()
  }

  ids.retain(id => {
    not (@back[id] is some(back) and back <= frame)
      and @motion.skips.missed_between(@fragments[id].last().frame, frame) <= @motion.max_gap
  })

  @parts = ids.map(id => Part.expected(id, frame, @fragments, @motion))
  @parts.sort_by(part => part.blob.x)
}

// The neighbors that add up to about the whole, if they explain it better than those that are
// `linked` to it do alone.
fn parts_of(
  whole: Blob,
  linked: [Part],
  others: [Part],
  taken: Set<Size>,
  motion: Motion,
) -> List<Part>? {
  extra = neighbors_of(whole, linked, others, taken, motion)
  if extra.is_empty() { return none }

  var parts = linked + extra
  frames = frames_of(parts)
  while needless(whole, parts, linked.size, frames, motion) is some(at) { _ = parts.remove(at) }

  misfit = motion.misfit(sum_of(parts), whole, frames)
  is_better = linked.is_empty()
    or misfit.is_nearer_than(motion.misfit(sum_of(linked), whole, frames))
    or parts[linked.size..].any(part => whole.covers(part.blob))

  // Its center may be off by as much as that of two cells that overlap.
  is_in_place = sum_of(parts).distance_to(whole) <= motion.reach(frames) + whole.radius()
  if is_better and is_in_place and motion.allows_size(misfit) { parts } else { none }
}

// The position of the part that the rest do best without, if any. The first `kept` are needed. One
// may be partly hidden, so it stays if the whole covers it, or if it helps the place or the size.
fn needless(whole: Blob, parts: [Part], kept: Size, frames: Int, motion: Motion) -> Size? {
  if parts.size == 1 { return none }

  sum = sum_of(parts)
  with_all = motion.misfit(sum, whole, frames)
  var best: Size? = none, least_cost = with_all.cost()
  for at in kept..parts.size {
    rest = motion.misfit(sum.without(parts[at].blob), whole, frames)
    may_be_hidden = motion.allows_size(with_all)
      and (whole.covers(parts[at].blob) or with_all.is_nearer_than(rest))
    if rest.cost() < least_cost and not may_be_hidden { (best, least_cost) = (at, rest.cost()) }
  }

  best
}
