// Blobs that may be the parts of one whole, before a touch or after a split.
import ./film { Frame }
import ./fragments { Fragment }
import ./motion { Motion }
import ./nearby { Placed, within }
import ./picture { Blob, spread_of, widest_spread }

// What may be part of a whole that's so many frames away.
pub data Part { fragment: Size, blob: Blob, frames: Int }

Part is Placed {
  fn place(self) -> (F64, F64) { @blob.place() }
}

// Where the fragment should have got to by a later frame.
pub fn Part.expected(id: Size, frame: Frame, fragments: [Fragment], motion: Motion) -> Part {
  blob = motion.expected(fragments[id].sightings(), frame)
  Part { fragment: id, blob, frames: frame - fragments[id].last().frame }
}

pub fn sum_of(parts: [Part]) -> Blob {
  var sum = parts[0].blob
  for part in parts[1..] { sum = sum.combined_with(part.blob) }
  sum
}

// How far the farthest of them is from the whole.
pub fn frames_of(parts: [Part]) -> Int {
  parts.max_by(part => part.frames)?.frames else panic("no parts")
}

// Two that aren't seen together may be one thing under two numbers. Numbers are reused, so it has
// to be close to the split or the touch.
pub fn begin_together(one: Fragment, other: Fragment, motion: Motion) -> Bool {
  frame = max(one.first().frame, other.first().frame)
  one.track.name != other.track.name
    and one.track.is_seen_with_in(
      other.track.value,
      frame,
      motion.skips.advance(frame, motion.max_gap),
    )
}

pub fn end_together(one: Fragment, other: Fragment, motion: Motion) -> Bool {
  frame = min(one.last().frame, other.last().frame)
  one.track.name != other.track.name
    and one.track.is_seen_with_in(
      other.track.value,
      motion.skips.advance(frame, -motion.max_gap),
      frame,
    )
}

const most_uneven_parts = 3.0

// The parts of one thing are best when they're equal and side by side. Returns none if they're too
// uneven or too far apart.
pub fn cost_as_parts(one: Blob, other: Blob, reach: F64) -> F64? {
  unevenness = one.size_ratio(other).ln() / most_uneven_parts.ln()
  spread = spread_of(one, other, reach)
  if unevenness > 1.0 or spread > 1.0 { return none }
  0.5 * unevenness * unevenness + spread * spread
}

// What has less than this share of a cell's area is a speck, which can't be told from noise.
const speck_share = 0.2

// Clumps can set a small film's usual area, so this also goes by a neighbor's.
pub fn is_speck(area: F64, neighbors: F64, motion: Motion) -> Bool {
  area < speck_share * min(neighbors, motion.usual_area)
}

// Goes on from the linked parts, or else from the nearest of the others, and from neighbor to
// neighbor until there's twice the whole's area. Those nearest to the whole come first. `others` is
// from left to right.
pub fn neighbors_of(
  whole: Blob,
  linked: [Part],
  others: [Part],
  taken: Set<Size>,
  motion: Motion,
) -> List<Part> {
  var parts = copy linked, met = Set<Size>(), pending = Heap<(F64, Size)>()
  if linked.is_empty() {
    nearest = beside(whole, 1, whole, others, taken, motion)
        .min_by(at => others[at].blob.distance_to(whole))
      else return []
    met.add(nearest)
    parts.push(others[nearest])
  }

  var area = 0.0, done = 0
  while parts.get(done) is some(part) {
    for at in beside(part.blob, part.frames, whole, others, taken, motion) {
      if met.has(at) { continue }
      met.add(at)
      pending.push((others[at].blob.distance_to(whole), at), (a, b) => a.0 < b.0)
    }

    area += part.blob.area
    done += 1
    if done == parts.size and area <= 2.0 * whole.area {
      (_, next) = pending.pop((a, b) => a.0 < b.0) else break
      parts.push(others[next])
    }
  }

  largest = parts.map(part => part.blob.area).max() else panic("there's a first")
  parts[linked.size..].filter(part => not is_speck(part.blob.area, largest, motion))
}

// The positions of the parts that are near enough to touch this blob.
pub fn beside(
  blob: Blob,
  frames: Int,
  whole: Blob,
  parts: [Part],
  taken: Set<Size>,
  motion: Motion,
) -> List<Size> {
  reach = motion.reach(frames)

  // A part is taken to be at most as large as the whole, so it can't be further off and still
  // touch.
  range = widest_spread(blob.radius(), whole.radius(), reach)
  within(parts, blob, range).filter(at => {
    spread_of(blob, parts[at].blob, reach) <= 1.0 and not taken.has(parts[at].fragment)
  })
}
