// Says whether a mother may be several cells, so that her division could be a clump coming apart.
import ./census { Census }
import ./events { Event }
import ./film { Film, Frame }
import ./lineage { Cell, CellId }
import ./links { Link }
import ./lost_neighbors
import ./misfits { has_swelled }
import ./motion { Motion }
import ./statistics { quantile }
import ./stitch { Stitched }

// What's learned from the whole film, before any mother is judged.
pub type Suspicion {
  film: read Film,
  stitched: read Stitched,
  in_place_of_lost_neighbors: Set<CellId>,
  swelled: Set<CellId>,
  with_undone_touch: Set<CellId>,
  last_parted: Map<CellId, Frame>,  // The frame in which each last came out of a pair.
  largest_mother: F64?,
}

// `undone` has the links that verdicts undid. Undoing a swelling or a touch doesn't show that its
// blob is one cell, so those still count.
pub fn Suspicion.new(film: Film, motion: Motion, stitched: Stitched, undone: [Link]) -> Suspicion {
  census = stitched.census
  undone_touches = undone.filter(link => link.shape is :touch(_, _))
  Suspicion {
    film,
    stitched,
    in_place_of_lost_neighbors: lost_neighbors.suspects(stitched, film.last_frame, motion),
    swelled: cells_that_swelled(stitched.events, undone, census),
    with_undone_touch: lone_cells_after(undone_touches, census),
    last_parted: last_partings(stitched.events, census),
    largest_mother: largest_ordinary_mother(census.lineage.cells),
  }
}

// These are all of the grounds.
pub fn Suspicion.may_be_several_cells(self, mother: CellId) -> Bool {
  // She began where a clump was, or may have been.
  @stitched.from_clump.has(mother)
    or @stitched.in_place_of_departed_clump.has(mother)
    or @in_place_of_lost_neighbors.has(mother)
    // She may have picked up another cell.
    or @swelled.has(mother)
    or @with_undone_touch.has(mother)
    // She may have been two from before she could be watched.
    or @is_outsized(mother)
    or @is_watched_briefly(mother)
    or @is_just_back_in_focus(mother)
}

fn Suspicion.cell(self, id: CellId) -> read Cell { @stitched.census.lineage.cells[id] }

fn Suspicion.is_outsized(self, id: CellId) -> Bool {
  @largest_mother is some(largest) and @cell(id).last().blob.area > largest
}

// Most cells that touch have parted again within this many frames.
const usual_touch = 8

// She's watched from when she last came out of a pair, or else from when she was first seen. One
// that was born and never in a pair may divide as soon as she likes.
fn Suspicion.is_watched_briefly(self, id: CellId) -> Bool {
  cell = @cell(id)
  since = @last_parted.get(id) else if cell.mother is none { cell.first().frame } else { none }
  since is some(frame) and cell.last().frame - frame < usual_touch
}

const sightings_in_focus = 3

// Whether she was seen only once or twice since a skipped frame, in which she may have divided
// into sisters that then touched.
fn Suspicion.is_just_back_in_focus(self, id: CellId) -> Bool {
  sightings = @cell(id).sightings()
  since = sightings.get(sightings.size - sightings_in_focus)?.frame else @film.first_frame
  @film.skips.count_in(since, @cell(id).last().frame) > 0
}

fn cells_that_swelled(events: [Event], undone: [Link], census: Census) -> Set<CellId> {
  var cells = lone_cells_after(undone.filter(link => has_swelled(link, census.fragments)), census)
  for event in events {
    if has_swelled(event.link, census.fragments) { cells.extend(event.cells) }
  }

  cells
}

// The cells that are seen alone in the fragments that these links lead to.
fn lone_cells_after(links: [Link], census: Census) -> Set<CellId> {
  var cells = Set<CellId>()
  for link in links {
    for to in link.shape.targets() {
      if census.contents[to] is some(:single(cell)) { cells.add(cell) }
    }
  }

  cells
}

fn last_partings(events: [Event], census: Census) -> Map<CellId, Frame> {
  var frames = Map<CellId, Frame>()
  for event in events {
    if event.kind is not :parting | :unclear_parting { continue }
    frame = census.fragments[event.link.shape.targets()[0]].first().frame
    for cell in event.cells { frames[cell] = frame }
  }

  frames
}

const fewest_mothers_to_compare = 5
const least_outsized_ratio = 1.3

// Cells that were touching from their first sighting can only be told from a mother by their size.
// This is Tukey's fence for outliers, which is kept from closing in on very uniform mothers.
fn largest_ordinary_mother(cells: [Cell]) -> F64? {
  areas = cells.filter_map(cell => cell.daughters.map(_ => cell.last().blob.area))
  if areas.size < fewest_mothers_to_compare { return none }
  (low, middle, high) =
    (try quantile(areas, 0.25), try quantile(areas, 0.5), try quantile(areas, 0.75))
  max(high + 1.5 * (high - low), least_outsized_ratio * middle)
}
