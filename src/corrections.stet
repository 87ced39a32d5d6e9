// Corrects the guessed links by the user's verdicts, and follows them through the film again.
import ./census { Census }
import ./film { Film }
import ./fragments { Fragment, Spot }
import ./links { Link, LinkSet, Shape, are_separate, misfit_of }
import ./motion { Motion }
import ./rulings { Ruling }
import ./stitch { Stitched }
import ./verdicts { Verdict }

// `guess` is what the links gave without any verdicts. Fails if one can't be honored.
pub fn apply(
  verdicts: [Verdict],
  film: Film,
  motion: Motion,
  guessed: [Link],
  guess: Census,
) -> Stitched {
  made = guessed.filter(link => not is_ruled_out(link.shape, guess))
  ruled = rulings.locate(verdicts, film, guess.fragments, made)
  pieces = fragments.cut(film, motion, ruled.flat_map(ruling => copy ruling.cuts))
  index = Index.new(pieces)
  guesses = made.map(link => Link { ..link, shape: index.moved(link.shape, guess.fragments) })

  var links = LinkSet.new(pieces.size)
  for link in confirmed_links(ruled, guesses, index, motion) { _ = links.add(link) }
  for link in guesses { _ = links.add(link) }
  stitched = stitch.stitch(pieces, links.all, film.picture, motion)
  check_honored(ruled, index, stitched.census)
  stitched
}

// A join isn't made if it would give a cell two tracks that are seen together.
fn is_ruled_out(shape: Shape, census: Census) -> Bool {
  shape is :join(from, to) and census.contents[from] != census.contents[to]
}

// The position of the fragment that begins at a sighting, and of the one that ends there.
type Index { fragments: [Fragment], starts: Map<Spot, Size>, ends: Map<Spot, Size> }

fn Index.new(fragments: [Fragment]) -> Index {
  var starts = Map<Spot, Size>(), ends = Map<Spot, Size>()
  for id, fragment in fragments {
    starts[fragment.first_spot()] = id
    ends[fragment.last_spot()] = id
  }

  Index { fragments, starts, ends }
}

// Returns none if one of the sightings is in the middle of a fragment.
fn Index.shape_between(self, sources: [Spot], targets: [Spot]) -> Shape? {
  match (sources, targets) {
    ([from], [to]) => :join(try @ends.get(from), try @starts.get(to))
    ([from], [a, b]) => :split(try @ends.get(from), try @starts.get(a), try @starts.get(b))
    ([a, b], [to]) => :merge(try @ends.get(a), try @ends.get(b), try @starts.get(to))
    else => panic("a link has two or three ends")
  }
}

fn Index.shape_of(self, ruling: Ruling) -> Shape? {
  @shape_between(ruling.ends.sources, ruling.ends.targets)?.in_order()
}

// The same link, now that the tracks are cut in more places.
fn Index.moved(self, shape: Shape, before: [Fragment]) -> Shape {
  sources = shape.sources().map(id => before[id].last_spot())
  @shape_between(sources, shape.targets().map(id => before[id].first_spot()))
    else panic("a track is still cut wherever it was")
}

// A link that was guessed stays as it is, since the order of its two fragments can settle a tie. A
// step inside a fragment needs no link.
fn confirmed_links(ruled: [Ruling], guesses: [Link], index: Index, motion: Motion) -> List<Link> {
  by_shape = Map.of(guesses, link => (link.shape.in_order(), link))
  ruled.filter_map(ruling => {
    if not ruling.verdict.is_yes { return none }
    shape = try index.shape_of(ruling)
    link = by_shape.get(shape)
      else Link { shape, misfit: misfit_of(shape, index.fragments, motion), margin: none }
    Link { ..link, basis: :confirmed }
  })
}

// One failure can cause others later in the film, so this reports the earliest.
fn check_honored(ruled: [Ruling], index: Index, census: Census) {
  for ruling in ruled.sorted_by(ruling => ruling.verdict.to_frame) {
    if ruling.verdict.is_yes
        and index.shape_of(ruling) is some(shape)
        and obstacle_to(ruling, shape, census) is some(obstacle) {
      fail ruling.verdict.refusal("this can't be honored, as it {obstacle.text}")
    }
  }
}

table Obstacle  | text: Str {
  seen_together | "joins tracks that are seen together"
  clump         | "divides a clump"
  single_cell   | "parts a single cell"
}

fn obstacle_to(ruling: Ruling, shape: Shape, census: Census) -> Obstacle? {
  match shape {
    :join(from, to) => {
      // Stitching only tries a cell's tracks, and these may be a clump's.
      (one, other) = (census.fragments[from].track, census.fragments[to].track)
      are_together = one.name != other.name and one.is_seen_with(other.value)
      if are_together or is_ruled_out(shape, census) { :seen_together } else { none }
    }
    :split(from, _, _) => match (ruling.verdict.kind, census.contents[from]) {
      (:parting, some(:single(_))) => :single_cell
      (:division, some(:pair(_, _) | :crowd)) => :clump
      else => none
    }
    :merge(_, _, _) => none
  }
}
