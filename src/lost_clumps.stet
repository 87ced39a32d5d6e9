// Remembers the clumps that went out of sight, so that one isn't taken for a cell when it's back.
import ./fragments { Fragment }
import ./links { gap, misfit_between }
import ./motion { Motion }
import ./picture { Blob, radius_of }

// Only the latest few are kept for each square, which keeps a crowded film quick.
const most_in_a_square = 8

// Fragments are named by their positions.
pub type LostClumps {
  fragments: [Fragment],
  motion: Motion,
  unfound: Map<Size, F64> = Map(),  // How much of each clump's area hasn't turned up again.
  by_track: Map<Text, Size> = Map(),
  by_square: Map<(Int, Int), List<Size>> = Map(),
}

pub fn LostClumps.new(fragments: [Fragment], motion: Motion) -> LostClumps {
  LostClumps { fragments, motion }
}

pub fn LostClumps.add(edit self, clump: Size) {
  last = @fragments[clump].last().blob
  @unfound[clump] = last.area
  @by_track[@fragments[clump].track.name] = clump

  square = @square_of(last)
  edit clumps = @by_square.get_or_insert(square, [])
  if clumps.size == most_in_a_square { _ = clumps.remove(0) }
  clumps.push(clump)
}

pub type Remnant = whole | part

// Says how much of a lost clump this fragment is, if any. Each part is only found once.
pub fn LostClumps.recover(edit self, fragment: Size) -> Remnant? {
  clump = try (@with_same_number(fragment) else @in_same_place(fragment))
  (was, now) = (@fragments[clump].last().blob.area, @fragments[fragment].first().blob.area)
  remnant: Remnant = if @motion.is_clearly_larger(was, now) { :part } else { :whole }

  // What's left after a second part is usually just noise.
  left = @unfound[clump] - now
  if left > was / 4.0 { @unfound[clump] = left } else { _ = @unfound.swap_remove(clump) }
  remnant
}

// A clump is added when it begins, so it may still be in sight.
fn LostClumps.is_missing_before(self, clump: Size, fragment: Size) -> Bool {
  @unfound.has(clump) and gap(@fragments[clump], @fragments[fragment]) >= 0
}

fn LostClumps.with_same_number(self, fragment: Size) -> Size? {
  clump = try @by_track.get(@fragments[fragment].track.name)
  if @is_missing_before(clump, fragment) { clump } else { none }
}

// The closest clump that could have got there, of those that were lost within the range.
fn LostClumps.in_same_place(self, fragment: Size) -> Size? {
  found = @fragments[fragment].first().blob
  (column, row) = @square_of(found)
  var nearby = List<Size>()
  for x in (column - 1)..=(column + 1) {
    for y in (row - 1)..=(row + 1) {
      if @by_square.get((x, y)) is some(clumps) { nearby.extend(clumps) }
    }
  }

  nearby.retain(clump => {
    @is_missing_before(clump, fragment)
      and @distance(clump, found) <= @range()
      and misfit_between(@fragments[clump], @fragments[fragment], @motion).place <= 1.0
  })

  nearby.min_by(clump => @distance(clump, found))
}

fn LostClumps.distance(self, clump: Size, found: Blob) -> F64 {
  @fragments[clump].last().blob.distance_to(found)
}

// A cell's reach grows without end, so it's cut off here, or an old loss would taint the picture.
fn LostClumps.range(self) -> F64 { 2.0 * @motion.max_step + 2.0 * radius_of(@motion.usual_area) }

const farthest_square = 1_000_000_000

fn LostClumps.square_of(self, blob: Blob) -> (Int, Int) {
  (
    (blob.x / @range()).floor().to_int_clamped(-farthest_square, farthest_square),
    (blob.y / @range()).floor().to_int_clamped(-farthest_square, farthest_square),
  )
}
