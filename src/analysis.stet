// Runs each stage in turn, and says how each cell began and ended.
import ./doubts { Doubt }
import ./film { Film, Sighting, Track }
import ./fragments { Fragment, cover, has_sighting, is_from }
import ./generations { Timing }
import ./lineage { Cell, CellId }
import ./links
import ./motion { Limits, Motion }
import ./stitch { Stitched }

pub type Analysis {
  pub readonly film: Film,
  pub readonly motion: Motion,
  pub readonly stitched: Stitched,
  pub readonly doubts: List<Doubt>,
  pub readonly timings: List<Timing>,
}
  // The census is of all the film's sightings and no others, and it's complete.
  claim every track in @film.tracks { cover(@stitched.census.fragments, track) }
  claim every fragment in @stitched.census.fragments { is_from(fragment, @film) }
  claim every content in @stitched.census.contents { content is not none }

pub fn analyze(take film: Film, limits: Limits) -> Analysis {
  measured = motion.measure(film, limits)
  pieces = fragments.cut(film, measured)
  stitched = stitch.stitch(pieces, links.find(pieces, measured), measured)
  doubtful = doubts.find(film, measured, pieces, stitched)
  timings = generations.find(stitched.census.lineage, doubtful, limits.max_division_gap)
  Analysis { film, motion: measured, stitched, doubts: doubtful, timings }
}

pub fn Analysis.cells(self) -> [Cell] { @stitched.census.lineage.cells }

// Rule 6: each sighting is in a cell or in a clump, and never in both. The census shows that it
// isn't in two cells or two clumps.
pub proof fn no_sighting_is_dropped(analysis: Analysis, track: Size, at: Size) {
  require track < analysis.film.tracks.size, at < analysis.film.tracks[track].sightings.size

  spec own = analysis.film.tracks[track]
  claim (any cell in analysis.cells() { is_in(cell.fragments, own, at) })
    != is_in(analysis.stitched.census.clumps(), own, at)
}

spec fn is_in(fragments: [Fragment], track: Frozen<Track>, at: Int) -> Bool {
  any fragment in fragments { has_sighting(fragment, track, at) }
}

pub table Origin | text: Str {
  born           | "born"
  at_start       | "there at the start"
  from_clump     | "came out of a clump"
  entered        | "entered the picture"
  appeared       | "appeared"
}

pub table Fate | text: Str {
  divided      | "divided"
  at_end       | "there at the end"
  in_clump     | "last seen joining a clump"
  left         | "left the picture"
  died         | "died"
  lost         | "lost"
}

pub fn Analysis.origin(self, id: CellId) -> Origin {
  if @cells()[id].mother is not none { return :born }
  if @stitched.from_clump.has(id) { return :from_clump }
  first = @cells()[id].first()
  if first.frame == @film.first_frame { return :at_start }
  if @is_at_edge(first) { :entered } else { :appeared }
}

// The edge is tried before death, because a cell that's partly out of view looks smaller too.
pub fn Analysis.fate(self, id: CellId) -> Fate {
  cell = @cells()[id]
  if cell.daughters is not none { return :divided }
  if @stitched.in_clump.has(id) { return :in_clump }
  if cell.last().frame == @film.last_frame { return :at_end }
  if @is_at_edge(cell.last()) { return :left }
  if has_withered(cell) { :died } else { :lost }
}

fn Analysis.is_at_edge(self, sighting: Sighting) -> Bool {
  @film.picture.is_at_edge(sighting.blob, @motion.max_step)
}

// A cell has withered if it ends below this share of its largest area in its last few sightings.
const withered_share = 0.7
const withering_sightings = 10

fn has_withered(cell: Cell) -> Bool {
  cell.sightings()
    .last_items(withering_sightings)
    .any(sighting => cell.last().blob.area < withered_share * sighting.blob.area)
}
