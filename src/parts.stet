// Blobs that may be the parts of one whole, before a touch or after a split.
import ./film { Frame }
import ./fragments { Fragment }
import ./motion { Motion }
import ./picture { Blob, spread_of }

// What may be part of a whole that's so many frames away.
pub data Part { fragment: Size, blob: Blob, frames: Int }

// Where the fragment should have got to by a later frame.
pub fn Part.expected(id: Size, frame: Frame, fragments: [Fragment], motion: Motion) -> Part {
  blob = motion.expected(fragments[id].sightings(), frame)
  Part { fragment: id, blob, frames: frame - fragments[id].last().frame }
}

pub fn sum_of(parts: [Part]) -> Blob {
  var sum = parts[0].blob
  for part in parts[1..] { sum = sum.combined_with(part.blob) }
  sum
}

pub fn frames_of(parts: [Part]) -> Int {
  parts.map(part => part.frames).max() else panic("no parts")
}

pub fn expected_parts(
  one: Fragment,
  other: Fragment,
  frame: Frame,
  motion: Motion,
) -> (Blob, Blob) {
  (motion.expected(one.sightings(), frame), motion.expected(other.sightings(), frame))
}

// Two that aren't seen together may be one thing under two numbers. Numbers are reused, so it has
// to be close to the split or the merge.
pub fn begin_together(one: Fragment, other: Fragment, motion: Motion) -> Bool {
  frame = max(one.first().frame, other.first().frame)
  one.track.name != other.track.name
    and one.track.is_seen_with_in(
      other.track.value,
      frame,
      motion.skips.advance(frame, motion.max_gap),
    )
}

pub fn end_together(one: Fragment, other: Fragment, motion: Motion) -> Bool {
  frame = min(one.last().frame, other.last().frame)
  one.track.name != other.track.name
    and one.track.is_seen_with_in(
      other.track.value,
      motion.skips.advance(frame, -motion.max_gap),
      frame,
    )
}

const most_uneven_parts = 3.0

// The parts of one thing are best when they're equal and side by side. Returns none if they're too
// uneven or too far apart.
pub fn cost_as_parts(one: Blob, other: Blob, reach: F64) -> F64? {
  unevenness = one.size_ratio(other).ln() / most_uneven_parts.ln()
  spread = spread_of(one, other, reach)
  if unevenness > 1.0 or spread > 1.0 { return none }
  0.5 * unevenness * unevenness + spread * spread
}
