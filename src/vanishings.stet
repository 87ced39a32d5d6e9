// Where cells went out of sight, to tell whether one may have slipped under its neighbor.
import ./film { Film, Frame, Sighting }
import ./motion { Motion }
import ./nearby { within }
import ./picture { Blob }

// For each frame, the blobs whose tracks aren't in the next, from left to right.
pub type Vanishings { by_frame: Map<Frame, List<Blob>> }

pub fn find(film: Film) -> Vanishings {
  var by_frame = Map<Frame, List<Blob>>()
  for track in film.tracks {
    for i, sighting in track.sightings {
      if track.sightings.get(i + 1)?.frame == sighting.frame + 1 { continue }
      by_frame.get_or_insert(sighting.frame, []).push(sighting.blob)
    }
  }

  for _, edit blobs in by_frame { blobs.sort_by(blob => blob.x) }
  Vanishings { by_frame }
}

// Whether a cell vanished beside this one just as this one moved toward it, and didn't shrink.
pub fn Vanishings.may_be_under(self, from: Sighting, to: Sighting, motion: Motion) -> Bool {
  if to.blob.area < from.blob.area or to.blob == from.blob { return false }
  blobs = @by_frame.get(from.frame) else return false

  // This allows for a neighbor that's twice as wide.
  range = 3.0 * from.blob.radius() + 2.0 * motion.max_step
  for at in within(blobs, from.blob, range) {
    other = blobs[at]
    apart = from.blob.distance_to(other) - from.blob.radius() - other.radius()
    if apart <= 2.0 * motion.max_step and to.blob.is_drawn_from(from.blob, other) { return true }
  }

  false
}
