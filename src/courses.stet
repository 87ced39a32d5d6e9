// Where a clump was heading when it was lost, and a grid that follows such places as they move.
import ./film { Sighting }
import ./fragments { Fragment }
import ./links { Link }
import ./motion { Motion, coasting }
import ./picture { Blob, Picture }
import ./places { Square, keep_latest, range, square_of, squares_around }

// It goes on from its last sighting. Each step repeats this share of the one before.
pub data Course { from: Sighting, dx: F64, dy: F64, persistence: F64 }

fn Course.place_in(self, frame: Int) -> Blob {
  steps = coasting(@persistence, F64(frame - @from.frame))
  Blob { ..@from.blob, x: @from.blob.x + @dx * steps, y: @from.blob.y + @dy * steps }
}

// The move from one sighting to the next.
data Stride { dx: F64, dy: F64, frames: F64 }

fn Stride.between(from: Sighting, to: Sighting) -> Stride {
  Stride {
    dx: to.blob.x - from.blob.x,
    dy: to.blob.y - from.blob.y,
    frames: F64(to.frame - from.frame),
  }
}

fn Stride.length(self) -> F64 { @dx.hypot(@dy) }

fn Stride.course(self, from: Sighting, persistence: F64) -> Course {
  Course { from, dx: @dx / @frames, dy: @dy / @frames, persistence }
}

// How each fragment was reached. `arrivals` has positions in `links`.
pub data Trails { fragments: [Fragment], links: [Link], arrivals: [Size?] }

const strides_in_a_trail = 8

// A trail is straight if it gains this share of the distance that it covers.
const least_straightness = 0.7

// A clump is expected to follow its last step as far as the film's cells do. But it may drift when
// they don't, so if its own trail is straight, it's also expected to keep to that.
pub fn Trails.courses_after(self, id: Size, motion: Motion) -> List<Course> {
  var strides = @strides_to(id)

  // One that was only seen once goes the way of what it came from.
  if strides.is_empty() and @arrivals[id] is some(link) {
    strides = @links[link].shape.sources().flat_map(from => @strides_to(from))
  }

  latest = strides.first() else return []
  total = Stride {
    dx: strides.sum(stride => stride.dx),
    dy: strides.sum(stride => stride.dy),
    frames: strides.sum(stride => stride.frames),
  }

  from = @fragments[id].last()
  var courses: List<Course> = [latest.course(from, motion.persistence)]
  if total.length() > least_straightness * strides.sum(stride => stride.length()) {
    courses.push(total.course(from, 1.0))
  }

  courses
}

// The latest comes first. A blob's center jumps at a touch or a split, so this only follows joins.
fn Trails.strides_to(self, last: Size) -> List<Stride> {
  var seen = List<Sighting>(), id = last
  while seen.size <= strides_in_a_trail {
    seen.append(
      @fragments[id].sightings().last_items(strides_in_a_trail + 1 - seen.size).reversed()
    )
    link = @arrivals[id] else break
    :join(from, _) = @links[link].shape else break
    id = from
  }

  List.filled_by(seen.size - 1, at => Stride.between(seen[at + 1], seen[at]))
}

// A course is filed under a square that's at most one away from its place. `due` has the frame in
// which each has to be filed again, so that a search needn't go through them all.
pub type Headings {
  picture: Picture,
  motion: Motion,
  courses: List<(Size, Course)> = [],  // Each has the number that the caller knows it by.
  due: Heap<(Int, Size)> = Heap(),
  by_square: Map<Square, List<Size>> = Map(),
}

pub fn Headings.new(picture: Picture, motion: Motion) -> Headings { Headings { picture, motion } }

pub fn Headings.add(edit self, owner: Size, course: Course) {
  @due.push((course.from.frame + 1, @courses.size), (a, b) => a < b)
  @courses.push((owner, course))
}

// The owners that are heading for somewhere near the sighting, each with that place. Calls have to
// come in order of frame, and an owner that isn't wanted is forgotten.
pub fn Headings.near(edit self, seen: Sighting, is_wanted: fn(Size) -> Bool) -> List<(Size, Blob)> {
  while @due.peek() is some((frame, id)) and frame <= seen.frame {
    @due.pop((a, b) => a < b)
    if is_wanted(@courses[id].0) { @file(id, seen.frame) }
  }

  var found = List<(Size, Blob)>()
  for square in squares_around(seen.blob, @motion, 2) {
    ids = @by_square.get(square) else continue
    found.append(ids.map(id => (@courses[id].0, @courses[id].1.place_in(seen.frame))))
  }

  found
}

const longest_wait = 1_000_000_000_000_000

// A course is straight and never speeds up. So it stays within a square's width for as long as its
// present speed would take, and it doesn't come back once it's out of the picture.
fn Headings.file(edit self, id: Size, frame: Int) {
  course = @courses[id].1
  place = course.place_in(frame)
  if @picture.depth(place) < -range(@motion) - place.radius() { return }

  keep_latest(edit @by_square.get_or_insert(square_of(place, @motion), []), id)
  wait = range(@motion) / place.distance_to(course.place_in(frame + 1))
  @due.push((frame + 1 + wait.floor().to_int_clamped(0, longest_wait), id), (a, b) => a < b)
}
