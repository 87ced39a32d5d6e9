// Picks out the joins that someone should check by eye.
import ./events { Event, EventKind }
import ./film { Film, Sighting }
import ./fragments { Fragment, gap }
import ./lineage { Cell, CellId }
import ./links { Link, Shape, close_margin }
import ./misfits { has_swelled, keeps_number, tolerance_of }
import ./motion { Motion }
import ./stitch { Stitched }
import ./suspicion { Suspicion }

pub table Reason | text: Str {
  rival          | "another match is nearly as good"
  far            | "it moved a long way"
  shrank         | "it shrank, and may have divided"
  swelled        | "it swelled, and may be touching another cell"
  overlap        | "it's small for two cells, so they overlap or one was lost"
  edge           | "it's at the edge, where another cell could have come in"
  swapped        | "the two cells may be mixed up"
  uneven         | "the daughters are very uneven"
  brief          | "the mother or a daughter was hardly seen"
  maybe_clump    | "the mother may be several cells"
  pause          | "the film paused, so a division may be missed or poorly timed"
  replacement    | "it replaces a link that was undone"
}

pub data Doubt {
  kind: EventKind,
  shape: Shape,
  from: List<Text>,  // The tracks before and after.
  to: List<Text>,
  before: Sighting,  // The earliest of the sightings that were joined, and the latest.
  after: Sighting,
  cells: List<CellId>,  // Those whose lives would change if it were wrong.
  reasons: List<Reason>,
}

const uneven_ratio = 2.0
const few_sightings = 3

type Reviewer {
  film: read Film,
  motion: Motion,
  fragments: [Fragment],
  stitched: read Stitched,
  suspicion: Suspicion,
}

// The link is doubtful in itself, whatever else is known of its cells. The numbers are written out
// so that the claims don't follow a slip in the constants.
pub spec fn is_shaky(event: Event, fragments: [Fragment]) -> Bool {
  misfit = event.link.misfit
  has_one_number = event.link.shape is :join(from, to)
    and fragments.get(from)?.track.name == fragments.get(to)?.track.name
  limit = if has_one_number { 1.0 } else { 0.7 }
  has_rival = event.link.margin is some(margin) and margin < 0.4
  event.kind == :unclear_parting or match event.link.basis {
    :guessed => has_rival or misfit.place > limit or misfit.size > limit
    :confirmed => false
    :replacement => true
  }
}

pub spec fn is_about(doubt: Doubt, event: Event) -> Bool {
  doubt.shape == event.link.shape and doubt.kind == event.kind and doubt.cells == event.cells
}

// Each doubt names all the cells of its event, and no shaky event is left off the list.
pub spec fn review_all(doubts: [Doubt], events: [Event], fragments: [Fragment]) -> Bool {
  all_are_real = every doubt in doubts {
    any event in events { is_about(doubt, event) }
  }

  all_are_real and every event in events {
    if is_shaky(event, fragments) {
      any doubt in doubts { is_about(doubt, event) }
    }
  }
}

// Returns the doubts in order of frame. `undone` has the links that verdicts undid.
pub fn find(film: Film, motion: Motion, stitched: Stitched, undone: [Link]) -> List<Doubt> {
  claim review_all(result, stitched.events, stitched.census.fragments)

  fragments = stitched.census.fragments
  suspicion = Suspicion.new(film, motion, stitched, undone)
  reviewer = Reviewer { film, motion, fragments, stitched, suspicion }
  var doubts = List<Doubt>()
  for at, event in stitched.events {
    invariant review_all(doubts, stitched.events[..at], fragments)

    if reviewer.review(event) is some(doubt) { doubts.push(doubt) }
  }

  doubts.sort_by_int(doubt => doubt.after.frame)
  doubts
}

fn Reviewer.review(self, event: Event) -> Doubt? {
  claim if result is some(doubt) { is_about(doubt, event) } else { not is_shaky(event, @fragments) }

  // After a yes, all that's left is a pause, or who is who at a parting where that's unclear.
  claim if result is some(doubt) and event.link.basis == :confirmed {
    every reason in doubt.reasons {
      reason == :pause or (reason == :swapped and event.kind == :unclear_parting)
    }
  }

  sources = event.link.shape.sources().map(id => @fragments[id])
  targets = event.link.shape.targets().map(id => @fragments[id])
  var reasons = @doubts_of_fit(event, sources, targets)
  if event.kind == :unclear_parting { reasons.push(:swapped) }
  if event.kind == :division { reasons.append(@doubts_of_division(event.cells)) }

  before = sources.map(fragment => fragment.last()).min_by(one => one.frame) else panic("no source")
  after = targets.map(fragment => fragment.first()).max_by(one => one.frame) else panic("no target")
  if @film.is_stopped_between(before, after, @motion.max_gap) { reasons.push_unique(:pause) }
  if event.link.basis == :replacement { reasons.push(:replacement) }

  // An eye can't see into a pause, and a yes alone doesn't say who is who.
  if event.link.basis == :confirmed { reasons.retain(reason => reason is :pause | :swapped) }
  if reasons.is_empty() { return none }

  Doubt {
    kind: event.kind,
    shape: event.link.shape,
    from: sources.map(fragment => fragment.track.name),
    to: targets.map(fragment => fragment.track.name),
    before,
    after,
    cells: event.cells,
    reasons,
  }
}

fn Reviewer.doubts_of_fit(
  self,
  event: Event,
  sources: [Fragment],
  targets: [Fragment],
) -> List<Reason> {
  tolerance = tolerance_of(event.link.shape, @fragments)
  is_unbroken = keeps_number(event.link.shape, @fragments) and gap(sources[0], targets[0]) == 0

  var reasons = List<Reason>()
  if event.link.margin is some(margin) and margin < close_margin { reasons.push(:rival) }
  if event.link.misfit.place > tolerance { reasons.push(:far) }
  if has_swelled(event.link, @fragments) {
    reasons.push(:swelled)
  } else if event.link.misfit.size > tolerance {
    reasons.push(if sources.size > 1 { :overlap } else { :shrank })
  }

  ends = sources.map(from => from.last().blob) + targets.map(to => to.first().blob)
  if not is_unbroken and ends.any(blob => @film.picture.is_at_edge(blob, @motion.max_step)) {
    reasons.push(:edge)
  }

  reasons
}

fn Reviewer.doubts_of_division(self, ids: [CellId]) -> List<Reason> {
  cells = @stitched.census.lineage.cells
  (mother, first, second) = (cells[ids[0]], cells[ids[1]], cells[ids[2]])

  var reasons = List<Reason>()
  if first.first().blob.size_ratio(second.first().blob) > uneven_ratio { reasons.push(:uneven) }
  if @are_sparse(mother.sightings().last_items(few_sightings)) or @are_fleeting(first, second) {
    reasons.push(:brief)
  }

  if @suspicion.may_be_several_cells(ids[0]) { reasons.push(:maybe_clump) }
  if [first.first(), second.first()].any(born => @film.is_paused_between(mother.last(), born)) {
    reasons.push(:pause)
  }

  reasons
}

// A tracker may split one cell in two for a frame, and so may a cell that falls apart as it dies.
// If the film ends first, nothing shows that it didn't.
fn Reviewer.are_fleeting(self, one: Cell, other: Cell) -> Bool {
  daughters = [one.sightings(), other.sightings()]
  if daughters.any(sightings => @are_sparse(sightings.first_items(few_sightings))) { return true }

  // One may be missed, but if both are missing from a frame, they may be one blob again.
  born = min(one.first().frame, other.first().frame)
  for age in 0..few_sightings {
    frame = @motion.skips.advance(born, age)
    if not daughters.any(sightings => sightings.any(seen => seen.frame == frame)) { return true }
  }

  false
}

// Whether there are too few, or they're spread over more frames than one gap explains.
fn Reviewer.are_sparse(self, sightings: [Sighting]) -> Bool {
  sightings.size < few_sightings
    or sightings[few_sightings - 1].frame
      >= @motion.skips.advance(sightings[0].frame, few_sightings + @motion.max_gap)
}
