// Where something that was lost may turn up, and a grid for finding what's near there.
import ./film { Sighting }
import ./motion { Motion }
import ./picture { Blob, radius_of }

// Whether a blob that was last seen in frame `lost_after` could have got to where this one is.
pub fn is_in_place_of(found: Sighting, lost: Blob, lost_after: Int, motion: Motion) -> Bool {
  lost.distance_to(found.blob) <= min(range(motion), motion.reach(found.frame - lost_after))
}

// A cell's reach grows without end, so it's cut off here, or an old loss would taint the picture.
pub fn range(motion: Motion) -> F64 { 2.0 * motion.max_step + 2.0 * radius_of(motion.usual_area) }

pub type Square = (Int, Int)

const farthest_square = 1_000_000_000

pub fn square_of(blob: Blob, motion: Motion) -> Square {
  (
    (blob.x / range(motion)).floor().to_int_clamped(-farthest_square, farthest_square),
    (blob.y / range(motion)).floor().to_int_clamped(-farthest_square, farthest_square),
  )
}

// Whatever this blob is in the place of was lost in one of the first ring of these.
pub fn squares_around(blob: Blob, motion: Motion, rings: Int = 1) -> List<Square> {
  (column, row) = square_of(blob, motion)
  side = 2 * rings + 1
  List.filled_by(side * side, at => (column - rings + at / side, row - rings + at % side))
}

// Only the latest few clumps are kept for each square, which keeps a crowded film quick.
const most_in_a_square = 8

pub fn keep_latest(edit ids: List<Size>, id: Size) {
  ids.push_unique(id)
  if ids.size > most_in_a_square { _ = ids.remove(0) }
}
