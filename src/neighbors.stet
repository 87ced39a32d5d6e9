// Finds which fragments begin soon after and close to where another ends.
import ./fragments { Fragment }
import ./motion { Motion }
import ./nearby { Placed, within }

// Only this many of the closest are tried for each end, which keeps a crowded film quick.
const most_neighbors = 8

// Both lists have an entry for each fragment, and name fragments by their positions.
pub data Neighbors { after: List<List<Size>>, before: List<List<Size>> }

data Start { frame: Int, x: F64, y: F64, fragment: Size }

Start is Placed {
  fn place(self) -> (F64, F64) { (@x, @y) }
}

// `remoteness` is in steps, and counts a frame of waiting as one, unless it's skipped.
data Neighbor { fragment: Size, remoteness: F64 }

pub fn find(fragments: [Fragment], motion: Motion) -> Neighbors {
  var starts = List<Start>()
  for id, fragment in fragments {
    first = fragment.first()
    starts.push(Start { frame: first.frame, x: first.blob.x, y: first.blob.y, fragment: id })
  }

  starts.sort_by(start => (start.frame, start.x))
  by_frame = starts.chunks_by(start => start.frame)

  var before = List.filled(fragments.size, List<Neighbor>())
  for id, fragment in fragments {
    for next in closest_after(fragment, by_frame, motion) {
      keep_closest(edit before[next.fragment], Neighbor { ..next, fragment: id })
    }
  }

  var after = List.filled(fragments.size, List<Size>())
  for id, earlier in before {
    for neighbor in earlier { after[neighbor.fragment].push(id) }
  }

  Neighbors { after, before: before.map(earlier => earlier.map(neighbor => neighbor.fragment)) }
}

// Each item of `by_frame` has the starts in one frame, from left to right.
fn closest_after(fragment: Fragment, by_frame: [[Start]], motion: Motion) -> List<Neighbor> {
  last = fragment.last()
  var closest = List<Neighbor>()
  for starts in by_frame[by_frame.partition_point(starts => starts[0].frame <= last.frame)..] {
    frames = starts[0].frame - last.frame
    missed = motion.skips.missed_between(last.frame, starts[0].frame)
    if missed > motion.max_gap { break }

    // This is wider than a cell's reach, since daughters and clumps are off to one side.
    range = 2.0 * motion.reach(frames) + 4.0 * last.blob.radius()
    center = motion.expected(fragment.sightings(), starts[0].frame)
    for at in within(starts, center, range) {
      start = starts[at]
      distance = (start.x - center.x).hypot(start.y - center.y)
      remoteness = distance / motion.max_step + F64(missed + 1)
      keep_closest(edit closest, Neighbor { fragment: start.fragment, remoteness })
    }
  }

  closest
}

fn keep_closest(edit closest: List<Neighbor>, neighbor: Neighbor) {
  closest.insert(closest.partition_point(kept => kept.remoteness <= neighbor.remoteness), neighbor)
  closest.truncate(most_neighbors)
}

pub fn each_two(ids: [Size]) -> List<(Size, Size)> {
  claim every two in result { ids.has(two.0) and ids.has(two.1) }

  var twos = List<(Size, Size)>()
  for i, later in ids {
    for earlier in ids[..i] { twos.push((earlier, later)) }
  }

  twos
}
