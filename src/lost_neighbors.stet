// Two neighbors that are lost may touch while they're out of sight, and turn up as one blob.
import ./film { Frame, Sighting }
import ./lineage { Cell, CellId }
import ./motion { Motion }
import ./nearby { Placed, within }
import ./picture { spread_of, widest_spread }
import ./places { Square, is_in_place_of, square_of, squares_around }
import ./stitch { Stitched }

// For each two neighbors that were lost together, the first new cell that could be both of them.
pub fn suspects(stitched: Stitched, last_frame: Frame, motion: Motion) -> Set<CellId> {
  var lost = List<Seen>(), new = List<Seen>()
  for id, cell in stitched.census.lineage.cells {
    if cell.mother is none and not stitched.from_clump.has(id) {
      new.push(Seen { cell: id, sighting: cell.first() })
    }

    if cell.daughters is none and not stitched.in_clump.has(id) and cell.last().frame < last_frame {
      lost.push(Seen { cell: id, sighting: cell.last() })
    }
  }

  newcomers = Newcomers.new(new, motion)
  lost.sort_by(seen => (seen.sighting.frame, seen.sighting.blob.x))
  by_frame = lost.chunks_by(seen => seen.sighting.frame)

  var found = Set<CellId>()
  for larger in lost {
    for smaller in smaller_neighbors(larger, by_frame, motion) {
      found.extend(newcomers.first_in_place_of(larger.sighting, smaller))
    }
  }

  found
}

data Seen { cell: CellId, sighting: Sighting }

Seen is Placed {
  fn place(self) -> (F64, F64) { @sighting.blob.place() }
}

// The smaller cells that were lost at about the same time as this one, near enough that a blob in
// the next frame could be their touch. Each item of `by_frame` has one frame's, from left to right.
fn smaller_neighbors(larger: Seen, by_frame: [[Seen]], motion: Motion) -> List<Sighting> {
  (frame, blob) = (larger.sighting.frame, larger.sighting.blob)
  earliest = motion.skips.advance(frame, -motion.max_gap)
  latest = motion.skips.advance(frame, motion.max_gap)
  var neighbors = List<Sighting>()
  for lost in by_frame[by_frame.partition_point(lost => lost[0].sighting.frame < earliest)..] {
    if lost[0].sighting.frame > latest { break }

    reach = motion.reach((lost[0].sighting.frame - frame).abs() + 1)

    // The neighbor is at most as large as this one, so it can't be further off and still touch.
    range = widest_spread(blob.radius(), blob.radius(), reach)
    for at in within(lost, blob, range) {
      seen = lost[at]
      other = seen.sighting.blob
      is_smaller = other.area < blob.area or (other.area == blob.area and seen.cell < larger.cell)
      if is_smaller and spread_of(blob, other, reach) <= 1.0 { neighbors.push(seen.sighting) }
    }
  }

  neighbors
}

// `at` is a position in `all`. `next_larger` is the position in this square's list of the next
// that's larger, so that a search can skip a long run of cells that are too small.
data Entry { at: Size, next_larger: Size = 0 }

// The new cells in order of frame, and for each square, those in it or beside it.
type Newcomers { motion: Motion, all: List<Seen>, near: Map<Square, List<Entry>> }

fn Newcomers.new(take all: List<Seen>, motion: Motion) -> Newcomers {
  all.sort_by_int(seen => seen.sighting.frame)
  var near = Map<Square, List<Entry>>()
  for at, seen in all {
    for square in squares_around(seen.sighting.blob, motion) {
      near.get_or_insert(square, []).push(Entry { at })
    }
  }

  for _, edit entries in near {
    for i in reverse 0..entries.size {
      area = all[entries[i].at].sighting.blob.area
      var next = i + 1
      while entries.get(next) is some(entry) and all[entry.at].sighting.blob.area <= area {
        next = entry.next_larger
      }

      entries[i].next_larger = next
    }
  }

  Newcomers { motion, all, near }
}

// The first that's in the place of the two and clearly larger than each, or several if they tie.
fn Newcomers.first_in_place_of(self, larger: Sighting, smaller: Sighting) -> List<CellId> {
  (both, lost_after) = (larger.blob.combined_with(smaller.blob), max(larger.frame, smaller.frame))
  entries = @near.get(square_of(both, @motion)) else return []

  var first = List<CellId>(), first_frame: Frame? = none
  var next = entries.partition_point(entry => @all[entry.at].sighting.frame <= lost_after)
  while entries.get(next) is some(entry) {
    Seen { cell, sighting } = @all[entry.at]
    if first_frame is some(frame) and frame < sighting.frame { break }

    is_large_enough = @motion.is_clearly_larger(sighting.blob.area, larger.blob.area)
    if is_large_enough and is_in_place_of(sighting, both, lost_after, @motion) {
      first.push(cell)
      first_frame = sighting.frame
    }

    next = if is_large_enough { next + 1 } else { entry.next_larger }
  }

  first
}
