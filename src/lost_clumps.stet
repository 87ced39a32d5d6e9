// Remembers the clumps that are out of sight, so that one isn't taken for a cell when it turns up.
import ./courses { Course, Headings }
import ./fragments { Fragment }
import ./motion { Motion }
import ./picture { Blob, Picture }
import ./places { Square, is_in_place_of, keep_latest, square_of, squares_around }

// A clump like `blob` is missing from the frames between `after` and `until`, if that ever comes.
data Absence {
  blob: Blob,
  after: Int,
  until: Int?,
  piece_seen_until: Int? = none,  // The last frame of the latest piece of it that turned up.
  is_replaced: Bool = false,  // A new cell took its place, so it's now only known by its number.
}

fn Absence.covers(self, frame: Int) -> Bool {
  @after < frame and not (@until is some(until) and until <= frame)
}

fn Absence.is_known_by_place(self, frame: Int) -> Bool { @covers(frame) and not @is_replaced }

// The maps and the headings hold positions in `absences`.
pub type LostClumps {
  picture: Picture,
  motion: Motion,
  headings: Headings,
  absences: List<Absence> = [],
  by_track: Map<Text, Size> = Map(),
  by_square: Map<Square, List<Size>> = Map(),
}

pub fn LostClumps.new(picture: Picture, motion: Motion) -> LostClumps {
  LostClumps { picture, motion, headings: Headings.new(picture, motion) }
}

pub fn LostClumps.add(
  edit self,
  track: Str,
  blob: Blob,
  after: Int,
  until: Int?,
  courses: [Course] = [],
) {
  if until is some(back) and @motion.skips.missed_between(after, back) == 0 { return }

  id = @absences.size
  @absences.push(Absence { blob, after, until })
  @by_track[track] = id
  keep_latest(edit @by_square.get_or_insert(square_of(blob, @motion), []), id)
  for course in courses { @headings.add(id, course) }
}

// A `stranger` is in the place of a clump that has left, and so is more likely a new cell.
pub type Remnant = whole | piece | stranger

// Says how much of a missing clump this fragment is, if any. One piece alone may be the whole
// clump, more tightly packed, so that stays missing until two pieces are in sight at once.
pub fn LostClumps.recover(edit self, fragment: Fragment) -> Remnant? {
  by_number = @with_same_number(fragment)
  id = try (by_number else @in_same_place(fragment))
  first = fragment.first()
  is_piece = @motion.is_clearly_larger(@absences[id].blob.area, first.blob.area)
  is_stranger = by_number is none and @has_left(id, first.frame)

  edit absence = @absences[id]
  is_second_piece = absence.piece_seen_until is some(frame) and first.frame <= frame
  if is_second_piece or not is_piece {
    if is_stranger { absence.is_replaced = true } else { absence.until = first.frame }
  }

  absence.piece_seen_until = fragment.last().frame
  if is_stranger { :stranger } else if is_piece { :piece } else { :whole }
}

// A clump that's lost at the edge may be missing from this many frames, and still be expected back.
const longest_excursion = 8

fn LostClumps.is_long_gone(self, id: Size, frame: Int) -> Bool {
  @motion.skips.missed_between(@absences[id].after, frame) > max(longest_excursion, @motion.max_gap)
}

fn LostClumps.has_left(self, id: Size, frame: Int) -> Bool {
  @is_long_gone(id, frame) and @picture.is_at_edge(@absences[id].blob, @motion.max_step)
}

fn LostClumps.with_same_number(self, fragment: Fragment) -> Size? {
  id = try @by_track.get(fragment.track.name)
  if @absences[id].covers(fragment.first().frame) { id } else { none }
}

// The closest clump that could have got there, from where it was or where it was heading. One that
// has left gives way to one that was just lost.
fn LostClumps.in_same_place(edit self, fragment: Fragment) -> Size? {
  first = fragment.first()
  var places = List<(Size, Blob)>()
  for square in squares_around(first.blob, @motion) {
    if @by_square.get(square) is some(ids) {
      places.append(ids.map(id => (id, @absences[id].blob)))
    }
  }

  places.append(@headings.near(first, id => @absences[id].is_known_by_place(first.frame)))
  places.retain(((id, place)) => {
    @absences[id].is_known_by_place(first.frame)
      and is_in_place_of(first, place, @absences[id].after, @motion)
  })

  places.sort_by(((_, place)) => place.distance_to(first.blob))
  nearby = places.map(((id, _)) => id)
  closest = try nearby.first()
  if not @has_left(closest, first.frame) { return closest }
  nearby.first_where(id => not @is_long_gone(id, first.frame)) else closest
}
