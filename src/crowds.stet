// Finds where one blob takes the place of three or more neighbors at once, and where such a crowd
// comes apart at once. There are too many such groups to weigh them all as links, so this looks
// among the ends that the links left unexplained.
import ./film { Frame }
import ./fragments { Fragment }
import ./links { Link, arrivals_of, departures_of }
import ./misfits { misfit_of }
import ./motion { Motion }
import ./parts { Part, frames_of, sum_of }
import ./picture { Blob, spread_of }

// Returns a link for each such blob. It may have ends in common with those that are given.
pub fn gatherings(links: [Link], fragments: [Fragment], motion: Motion) -> List<Link> {
  claim every link in result { link.shape is :gather(_, _) and link.basis == :guessed }

  var missing = Missing.new(links, fragments, motion), taken = Set<Size>(), found = List<Link>()
  for to, arrival in arrivals_of(links, fragments.size) {
    whole = fragments[to].first()
    missing.move_to(whole.frame)

    // The link that leads here has some of them, unless an earlier blob has displaced it.
    var linked = List<Part>()
    if arrival is some(id) and not links[id].shape.sources().any(from => taken.has(from)) {
      if links[id].shape is :split(_, _, _) { continue }
      linked =
        links[id].shape.sources().map(from => Part.expected(from, whole.frame, fragments, motion))
    }

    // Nearly every blob is one cell that was found again, and has no room for two more.
    if linked is [joined]
        and is_speck(whole.blob.area - joined.blob.area, joined.blob.area, motion) {
      continue
    }

    parts = parts_of(whole.blob, linked, missing.parts, taken, motion) else continue
    if parts.size < 3 { continue }

    sources = parts.map(part => part.fragment).sorted()
    taken.extend(sources)
    misfit = misfit_of(:gather(sources, to), fragments, motion)
    found.push(Link { shape: :gather(sources, to), misfit, margin: none })
  }

  found
}

// The fragments that are out of sight in one frame, and were seen within `max_gap` of it.
type Missing {
  fragments: [Fragment],
  motion: Motion,
  back: List<Frame?>,   // For each fragment, the frame that its link leads to.
  waiting: List<Size>,  // Those that haven't ended yet, with the soonest last.
  frame: Frame = 0,
  parts: List<Part> = [],  // Each is where it's expected, from left to right.
}

fn Missing.new(links: [Link], fragments: [Fragment], motion: Motion) -> Missing {
  back = departures_of(links, fragments.size).map(departure => {
    links[try departure].shape.targets().map(to => fragments[to].first().frame).min()
  })

  var waiting: List<Size> = List.filled_by(fragments.size, id => id)
  waiting.sort_by_int(id => -fragments[id].last().frame)
  Missing { fragments, motion, back, waiting }
}

// The frames have to come in order.
fn Missing.move_to(edit self, frame: Frame) {
  if frame == @frame { return }
  @frame = frame

  var ids = @parts.map(part => part.fragment)
  while @waiting.last() is some(id) and @fragments[id].last().frame < frame {
    ids.push(id)
    @waiting.pop()
  }

  ids.retain(id => {
    not (@back[id] is some(back) and back <= frame)
      and @motion.skips.missed_between(@fragments[id].last().frame, frame) <= @motion.max_gap
  })

  @parts = ids.map(id => Part.expected(id, frame, @fragments, @motion))
  @parts.sort_by(part => part.blob.x)
}

// A crowd's last fragment and frame, and the fragments that its link leads to.
data Ending { frame: Frame, crowd: Size, targets: List<Size> }

// A link only follows a crowd into two pieces. This finds the others.
pub type Pieces {
  fragments: [Fragment],
  motion: Motion,
  loose: List<Size>,  // The fragments that no link leads to.
  endings: Heap<Ending> = Heap(),
  crowds: Map<Size, Size> = Map(),  // For each piece that's been found.
}

pub fn Pieces.new(fragments: [Fragment], arrivals: [Size?], motion: Motion) -> Pieces {
  var loose = List<Size>()
  for id, arrival in arrivals {
    if arrival is none { loose.push(id) }
  }

  Pieces { fragments, motion, loose }
}

pub fn Pieces.add_crowd(edit self, crowd: Size, take targets: List<Size>) {
  ending = Ending { frame: @fragments[crowd].last().frame, crowd, targets }
  @endings.push(ending, (a, b) => a.frame < b.frame)
}

// The crowd that the fragment came out of, if it's one of those that have been added.
pub fn Pieces.crowd_of(edit self, id: Size) -> Size? {
  while @endings.peek()?.frame is some(frame) and frame < @fragments[id].first().frame {
    others = @starts_after(frame)
    while @endings.peek()?.frame == frame {
      ending = @endings.pop((a, b) => a.frame < b.frame) else panic("it was there")
      whole =
        @motion.expected(@fragments[ending.crowd].sightings(), @motion.skips.advance(frame, 1))
      linked = ending.targets.map(to => @part(to, frame))
      for piece in pieces_of(whole, linked, others, @motion) {
        @crowds[piece.fragment] = ending.crowd
      }
    }
  }

  @crowds.get(id)
}

// The loose fragments that begin within `max_gap` of the frame, from left to right.
fn Pieces.starts_after(self, frame: Frame) -> List<Part> {
  latest = @motion.skips.advance(frame, @motion.max_gap + 1)
  start = @loose.partition_point(id => @fragments[id].first().frame <= frame)
  end = @loose.partition_point(id => @fragments[id].first().frame <= latest)
  @loose[start..end].map(id => @part(id, frame)).sorted_by(part => part.blob.x)
}

fn Pieces.part(self, id: Size, after: Frame) -> Part {
  first = @fragments[id].first()
  Part { fragment: id, blob: first.blob, frames: first.frame - after }
}

// The neighbors that add up to about the whole, if they explain it better than those that are
// `linked` to it do alone.
fn parts_of(
  whole: Blob,
  linked: [Part],
  others: [Part],
  taken: Set<Size>,
  motion: Motion,
) -> List<Part>? {
  extra = neighbors_of(whole, linked, others, taken, motion)
  if extra.is_empty() { return none }

  var parts = linked + extra
  frames = frames_of(parts)
  while needless(whole, parts, linked.size, frames, motion) is some(at) { _ = parts.remove(at) }

  misfit = motion.misfit(sum_of(parts), whole, frames)
  is_better = linked.is_empty()
    or misfit.is_nearer_than(motion.misfit(sum_of(linked), whole, frames))
    or parts[linked.size..].any(part => whole.covers(part.blob))

  // Its center may be off by as much as that of two cells that overlap.
  is_in_place = sum_of(parts).distance_to(whole) <= motion.reach(frames) + whole.radius()
  if is_better and is_in_place and motion.allows_size(misfit) { parts } else { none }
}

// Whatever turns up beside a crowd, or beside its other pieces. Those needn't add up, since some
// may have overlapped, or be linked to the crowd next door.
fn pieces_of(whole: Blob, linked: [Part], others: [Part], motion: Motion) -> List<Part> {
  if linked is [joined] and joined.blob.area >= whole.area { return [] }

  loose = beside(whole, 1, whole, others, Set(), motion).map(at => others[at])
    + neighbors_of(whole, linked, others, Set(), motion)
  if loose.is_empty() { return [] }

  // What it's joined to is still the crowd, unless that's clearly smaller.
  loose + linked.filter(piece => motion.is_clearly_larger(whole.area, piece.blob.area))
}

// What has less than this share of a cell's area is a speck, which can't be told from noise.
const speck_share = 0.2

// Clumps can set a small film's usual area, so this also goes by a neighbor's.
fn is_speck(area: F64, neighbors: F64, motion: Motion) -> Bool {
  area < speck_share * min(neighbors, motion.usual_area)
}

// Goes on from the linked parts, or else from the nearest of the others, and from neighbor to
// neighbor until there's twice the whole's area. Those nearest to the whole come first. `others` is
// from left to right.
fn neighbors_of(
  whole: Blob,
  linked: [Part],
  others: [Part],
  taken: Set<Size>,
  motion: Motion,
) -> List<Part> {
  var parts = copy linked, met = Set<Size>(), pending = Heap<(F64, Size)>()
  if linked.is_empty() {
    nearest = beside(whole, 1, whole, others, taken, motion)
        .min_by(at => others[at].blob.distance_to(whole))
      else return []
    met.add(nearest)
    parts.push(others[nearest])
  }

  var area = 0.0, done = 0
  while parts.get(done) is some(part) {
    for at in beside(part.blob, part.frames, whole, others, taken, motion) {
      if met.has(at) { continue }
      met.add(at)
      pending.push((others[at].blob.distance_to(whole), at), (a, b) => a.0 < b.0)
    }

    area += part.blob.area
    done += 1
    if done == parts.size and area <= 2.0 * whole.area {
      (_, next) = pending.pop((a, b) => a.0 < b.0) else break
      parts.push(others[next])
    }
  }

  largest = parts.map(part => part.blob.area).max() else panic("there's a first")
  parts[linked.size..].filter(part => not is_speck(part.blob.area, largest, motion))
}

// The positions of the parts that are near enough to touch this blob.
fn beside(
  blob: Blob,
  frames: Int,
  whole: Blob,
  parts: [Part],
  taken: Set<Size>,
  motion: Motion,
) -> List<Size> {
  reach = motion.reach(frames)
  range = 2.0 * (blob.radius() + whole.radius() + reach)
  var found = List<Size>()
  for at in parts.partition_point(part => part.blob.x < blob.x - range)..parts.size {
    other = parts[at].blob
    if other.x > blob.x + range { break }
    if (other.y - blob.y).abs() > range or taken.has(parts[at].fragment) { continue }
    if spread_of(blob, other, reach) <= 1.0 { found.push(at) }
  }

  found
}

// The position of the part that the rest do best without, if any. The first `kept` are needed. One
// may be partly hidden, so it stays if the whole covers it, or if it helps the place or the size.
fn needless(whole: Blob, parts: [Part], kept: Size, frames: Int, motion: Motion) -> Size? {
  if parts.size == 1 { return none }

  sum = sum_of(parts)
  with_all = motion.misfit(sum, whole, frames)
  var best: Size? = none, least_cost = with_all.cost()
  for at in kept..parts.size {
    rest = motion.misfit(sum.without(parts[at].blob), whole, frames)
    may_be_hidden = motion.allows_size(with_all)
      and (whole.covers(parts[at].blob) or with_all.is_nearer_than(rest))
    if rest.cost() < least_cost and not may_be_hidden { (best, least_cost) = (at, rest.cost()) }
  }

  best
}
