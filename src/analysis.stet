// Runs each stage in turn, and says how each cell began and ended.
import ./census { shows }
import ./corrections
import ./doubts { Doubt, is_shaky, review_all }
import ./events { brings, is_division, rests_on, tell_all }
import ./film { Film, Sighting, Track }
import ./fragments { Fragment, cover, cut, has_sighting, is_from }
import ./generations { Timing, are_given_if_observed, heed_doubts, run_between_divisions }
import ./lineage { Cell, CellId }
import ./linking
import ./links { Link }
import ./motion { Limits, Motion }
import ./stitch { Stitched }
import ./verdicts { Verdict }

pub type Analysis {
  pub readonly film: Film,
  pub readonly limits: Limits,
  pub readonly motion: Motion,
  pub readonly stitched: Stitched,
  pub readonly doubts: List<Doubt>,
  pub readonly timings: List<Timing>,
}
  // The census is of all the film's sightings and no others, and it's complete.
  claim every track in @film.tracks { cover(@stitched.census.fragments, track) }
  claim every fragment in @stitched.census.fragments { is_from(fragment, @film) }
  claim every content in @stitched.census.contents { content is not none }
  // Each later stage was run on what the one before it found.
  claim tell_all(@stitched.events, @stitched.census)
  claim review_all(@doubts, @stitched.events, @stitched.census.fragments)
  claim are_given_if_observed(@timings, @stitched.census.lineage.cells, @limits.max_division_gap)
  claim heed_doubts(@timings, @doubts)
  claim run_between_divisions(@timings, @stitched.census.lineage.cells)

// Fails if one of the verdicts can't be honored.
pub fn analyze(take film: Film, limits: Limits, verdicts: [Verdict] = []) -> Analysis {
  claim if succeeds {
    identical(result.film, old film) and identical(result.limits, limits)
  }

  // With no verdicts, no link is spared its doubts.
  claim if succeeds and verdicts.is_empty() {
    every event in result.stitched.events { event.link.basis == :guessed }
  }

  measured = motion.measure(film, limits)
  fragments = cut(film, measured)
  guessed = linking.find(fragments, measured)
  var stitched = stitch.stitch(fragments, guessed, film.picture, measured)

  // Verdicts begin from the links that rule 2 allows. So does the answer without them, or else a
  // yes could change a tree, since a link bears on what's taken to come out of a clump.
  made = guessed.filter(link => not corrections.is_ruled_out(link.shape, stitched.census))
  var undone = List<Link>()
  if not verdicts.is_empty() {
    corrected = corrections.apply(verdicts, film, measured, made, stitched.census)
    (stitched, undone) = (take corrected.stitched, take corrected.undone)
  } else if made.size < guessed.size {
    stitched = stitch.stitch(fragments, made, film.picture, measured)
  }

  doubtful = doubts.find(film, measured, stitched, undone)
  timings = generations.find(stitched.census.lineage, doubtful, limits.max_division_gap)
  Analysis { film, limits, motion: measured, stitched, doubts: doubtful, timings }
}

pub fn Analysis.cells(self) -> [Cell] { @stitched.census.lineage.cells }

// Rule 4: no listed doubt is about a fragment that shows a cell with a fit time.
pub proof fn no_fit_time_rests_on_a_doubt(analysis: Analysis, id: CellId) {
  require has_fit_time(analysis, id)
  claim every doubt in analysis.doubts { not rests_on(analysis.stitched.census, id, doubt.shape) }
}

// Nor does one rest on a link that should have been listed. Sure links take the cell from its
// mother to each fragment that shows it, and then to its daughters.
pub proof fn a_fit_time_has_only_sure_links(analysis: Analysis, id: CellId) {
  require has_fit_time(analysis, id)

  spec found = analysis.stitched
  spec cell = found.census.lineage.cells[id]
  claim cell.mother is some(mother) and every at in 0..found.census.fragments.size {
    if shows(found.census, at, id) {
      any event in found.events {
        brings(found.census, event.link.shape, at, id, mother)
          and not is_shaky(event, found.census.fragments)
      }
    }
  }

  claim cell.daughters is some((a, b)) and any event in found.events {
    is_division(event, id, a, b) and not is_shaky(event, found.census.fragments)
  }

  // A shaky event has a doubt, which would name the cell.
  prove every event in found.events {
    if rests_on(found.census, id, event.link.shape) { not is_shaky(event, found.census.fragments) }
  }
}

spec fn has_fit_time(analysis: Analysis, id: Int) -> Bool {
  0 <= id < analysis.timings.size
    and analysis.timings[id] is :timed(generation)
    and generation.is_fit()
}

// Rule 6: each sighting that isn't skipped is in a cell or in a clump, and never in both. The
// census shows that it isn't in two cells or two clumps.
pub proof fn no_sighting_is_dropped(analysis: Analysis, track: Size, at: Size) {
  require track < analysis.film.tracks.size, at < analysis.film.tracks[track].sightings.size

  spec own = analysis.film.tracks[track]
  claim (any cell in analysis.cells() { is_in(cell.fragments, own, at) })
    != is_in(analysis.stitched.census.clumps(), own, at)
}

// No cell begins, ends or is seen in a skipped frame.
pub proof fn no_cell_is_in_a_skipped_frame(analysis: Analysis, id: CellId) {
  require id < analysis.cells().size

  claim every fragment in analysis.cells()[id].fragments {
    every sighting in fragment.sightings() { not analysis.film.skips.has(sighting.frame) }
  }
}

spec fn is_in(fragments: [Fragment], track: Frozen<Track>, at: Int) -> Bool {
  any fragment in fragments { has_sighting(fragment, track, at) }
}

pub table Origin | text: Str {
  born           | "born"
  at_start       | "there at the start"
  from_clump     | "came out of a clump"
  entered        | "entered the picture"
  appeared       | "appeared"
}

pub table Fate | text: Str {
  divided      | "divided"
  at_end       | "there at the end"
  in_clump     | "last seen joining a clump"
  left         | "left the picture"
  died         | "died"
  lost         | "lost"
}

pub fn Analysis.origin(self, id: CellId) -> Origin {
  if @cells()[id].mother is not none { return :born }
  if @stitched.from_clump.has(id) { return :from_clump }
  first = @cells()[id].first()
  if first.frame == @film.first_frame { return :at_start }
  if @is_at_edge(first) { :entered } else { :appeared }
}

// The edge is tried before death, because a cell that's partly out of view looks smaller too.
pub fn Analysis.fate(self, id: CellId) -> Fate {
  cell = @cells()[id]
  if cell.daughters is not none { return :divided }
  if @stitched.in_clump.has(id) { return :in_clump }
  if cell.last().frame == @film.last_frame { return :at_end }
  if @is_at_edge(cell.last()) { return :left }
  if has_withered(cell) { :died } else { :lost }
}

fn Analysis.is_at_edge(self, sighting: Sighting) -> Bool {
  @film.picture.is_at_edge(sighting.blob, @motion.max_step)
}

// A cell has withered if it ends below this share of its largest area in its last few sightings.
const withered_share = 0.7
const withering_sightings = 10

fn has_withered(cell: Cell) -> Bool {
  cell.sightings()
    .last_items(withering_sightings)
    .any(sighting => cell.last().blob.area < withered_share * sighting.blob.area)
}
