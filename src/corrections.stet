// Corrects the guessed links by the user's verdicts, and follows them through the film again.
import ./census { Census }
import ./events { tell_all }
import ./film { Film }
import ./fragments {
  Fragment, Spot, are_all_apart, cover, cut, ends_at, is_from, missed, starts_at,
}
import ./links { Basis, Link, LinkSet, Shape, are_guessed, arrivals_of }
import ./misfits { misfit_of }
import ./motion { Motion }
import ./picture { Picture }
import ./rulings { Ruling, is_about }
import ./stitch { Stitched }
import ./verdicts { Kind, Verdict }

// `undone` has the guesses that were rejected or displaced, and the replacements that were
// rejected.
pub data Corrected { stitched: Stitched, undone: List<Link> }

// `made` has the links between the fragments of `guess`, without any verdicts. Fails if one can't
// be honored.
pub fn apply(
  verdicts: [Verdict],
  film: Film,
  motion: Motion,
  made: [Link],
  guess: Census,
) -> Corrected {
  proved require are_guessed(made)

  // Whatever the verdicts are, this is as complete as the first guess was.
  claim if succeeds {
    is_complete(result.stitched)
      and (every track in film.tracks { cover(result.stitched.census.fragments, track) })
      and every fragment in result.stitched.census.fragments { is_from(fragment, film) }
  }

  ruled = rulings.locate(verdicts, film, guess.fragments, made)
  fragments = cut(film, motion, ruled.flat_map(ruling => copy ruling.cuts))
  index = Index.new(fragments)
  guesses = made.map(link => Link { ..link, shape: index.moved(link.shape, guess.fragments) })

  follow(ruled, guesses, index, film.picture, motion)
}

fn follow(
  ruled: [Ruling],
  guesses: [Link],
  index: Index,
  picture: Picture,
  motion: Motion,
) -> Corrected {
  proved require are_guessed(guesses)
  claim if succeeds {
    is_complete(result.stitched)
      and identical(result.stitched.census.fragments[..], index.fragments)
  }

  // A link is only spared its doubts if the user said yes to that very link.
  claim if succeeds {
    every event in result.stitched.events {
      if event.link.basis == :confirmed { has_a_yes(event.link.shape, ruled, index.fragments) }
    }
  }

  corrected = Plan.new(ruled, guesses, index, motion).carry_out(picture)
  check_honored(ruled, index, corrected.stitched.census)
  corrected
}

spec fn has_a_yes(shape: Shape, ruled: [Ruling], fragments: [Fragment]) -> Bool {
  any ruling in ruled { ruling.verdict.is_yes and is_about(ruling, shape, fragments) }
}

spec fn is_complete(stitched: Stitched) -> Bool {
  tell_all(stitched.events, stitched.census)
    and every content in stitched.census.contents { content is not none }
}

type Plan {
  index: read Index,
  motion: Motion,
  wanted: List<Link>,            // Of two that have an end in common, the earlier is made.
  rejected: Set<(Shape, Kind)>,  // Each link that got a no, in order, with the kind in its row.
  was: Set<(Size, Text)>,
}

// The links that were made without verdicts. `arrivals` has positions in `links`.
type Guesses { links: [Link], arrivals: List<Size?> }

// The guess that a row with this shape is about. A row names a touch by any two of its tracks.
fn Guesses.named_by(self, shape: Shape) -> read Link? {
  guess = @links[try @arrivals[shape.targets()[0]]]
  is_named = if shape is :touch(named, _) and guess.shape is :touch(sources, _) {
    named.all(from => sources.has(from))
  } else {
    guess.shape.in_order() == shape
  }

  if is_named { guess } else { none }
}

spec fn is_vouched_for(link: Link, wanted: [Link]) -> Bool {
  link.basis != :confirmed
    or any other in wanted { other.basis == :confirmed and other.shape == link.shape }
}

fn Plan.new(ruled: [Ruling], guessed: [Link], index: Index, motion: Motion) -> Plan {
  proved require are_guessed(guessed)

  guesses = Guesses { links: guessed, arrivals: arrivals_of(guessed, index.fragments.size) }
  var rejected = Set<(Shape, Kind)>(), was = Set<(Size, Text)>()
  for ruling in ruled {
    if not ruling.verdict.is_yes and index.shape_of(ruling) is some(shape) {
      rejected.add((guesses.named_by(shape)?.shape.in_order() else shape, ruling.verdict.kind))
    }

    for (piece, track) in ruling.was { was.add((index.start_at(piece), track)) }
  }

  Plan { index, motion, wanted: wanted_links(ruled, guesses, index, motion), rejected, was }
}

// The links that got a yes come before the guesses, and so displace them. But two of a crowd do
// touch, so a yes to them comes last, and only makes a pair if the crowd's touch is undone.
fn wanted_links(ruled: [Ruling], guesses: Guesses, index: Index, motion: Motion) -> List<Link> {
  proved require are_guessed(guesses.links)
  claim every link in result {
    if link.basis == :confirmed { has_a_yes(link.shape, ruled, index.fragments) }
  }

  var first = List<Link>(), last = List<Link>()
  for ruling in ruled {
    if not ruling.verdict.is_yes { continue }
    shape = index.shape_of(ruling) else continue  // A step inside a fragment needs no link.
    match guesses.named_by(shape) {
      // The order of a link's two fragments can settle a tie, so a guess keeps its own.
      some(guess) if guess.shape.in_order() == shape =>
        first.push(Link { ..guess, basis: :confirmed })
      some(_) => last.push(new_link(shape, :confirmed, index.fragments, motion))
      none => first.push(new_link(shape, :confirmed, index.fragments, motion))
    }
  }

  settled = Set.of(first.map(link => link.shape))
  first + guesses.links.filter(link => not settled.has(link.shape)) + last
}

// A no only holds if the link is of its kind, and a split's kind depends on the links before it. So
// this undoes them all, and tries again for as long as one turns out wrong. Each round settles the
// earliest of those, which is then never put back, so this ends.
fn Plan.carry_out(self, picture: Picture) -> Corrected {
  claim is_complete(result.stitched)
    and identical(result.stitched.census.fragments[..], @index.fragments)
  claim every event in result.stitched.events { is_vouched_for(event.link, @wanted) }

  var disputed = @rejected.map(((shape, _)) => shape)
  disputed.sort_by_int(shape => shape.sources()[0])
  var left_out = Set.of(disputed), settled = 0
  loop {
    (links, undone) = @links_without(left_out)
    stitched = stitch.stitch(@index.fragments, links.all, picture, @motion, @was)
    var first_wrong: Int? = none
    for at, shape in disputed {
      is_rejected = @rejected.has((shape, kind_of(shape, stitched.census)))
      if is_rejected == left_out.has(shape) or (at < settled and not is_rejected) { continue }
      if is_rejected { left_out.add(shape) } else { _ = left_out.swap_remove(shape) }
      first_wrong = first_wrong else at
    }

    settled = max(settled, 1 + (first_wrong else return Corrected { stitched, undone }))
  }
}

// Returns the links that stand, and those that are undone.
fn Plan.links_without(self, rejected: Set<Shape>) -> (LinkSet, List<Link>) {
  claim every link in result.0.all { is_vouched_for(link, @wanted) }

  fragments = @index.fragments
  var links = LinkSet.new(fragments.size), undone = List<Link>()
  for link in @wanted {
    if link.basis == :confirmed {
      _ = links.add(link)
    } else if rejected.has(link.shape.in_order()) or not links.add(link) {
      undone.push(link)
    }
  }

  // A track's step replaces what was undone, if both of its ends are loose.
  for (from, to) in undone.flat_map(link => @index.steps_at(link.shape)) {
    shape = Shape.join(from, to)
    is_short = missed(fragments[from], fragments[to], @motion) <= @motion.max_gap
    if not is_short or not links.has_room_for(shape) { continue }
    replacement = new_link(shape, :replacement, fragments, @motion)
    if rejected.has(shape) { undone.push(replacement) } else { _ = links.add(replacement) }
  }

  (links, undone)
}

fn new_link(shape: Shape, basis: Basis, fragments: [Fragment], motion: Motion) -> Link {
  Link { shape, misfit: misfit_of(shape, fragments, motion), margin: none, basis }
}

// The kind that the link has, or would have if it were made.
fn kind_of(shape: Shape, census: Census) -> Kind {
  match shape {
    :join(_, _) => :join
    :split(from, _, _) => if census.contents[from] is some(:single(_)) {
      :division
    } else {
      :parting
    }
    :touch(_, _) => :touch
  }
}

// A join isn't made if it would give a cell two tracks that are seen together.
pub fn is_ruled_out(shape: Shape, census: Census) -> Bool {
  shape is :join(from, to)
    and census.contents[from] is some(:single(_))
    and census.contents[from] != census.contents[to]
}

// The position of the fragment that begins at a sighting, and of the one that ends there.
type Index { fragments: [Fragment], starts: Map<Spot, Size>, ends: Map<Spot, Size> }
  claim are_all_apart(@fragments)
  claim every spot, id in @starts { starts_at(@fragments, id, spot) }
  claim every spot, id in @ends { ends_at(@fragments, id, spot) }

fn Index.new(fragments: [Fragment]) -> Index {
  proved require are_all_apart(fragments)

  var starts = Map<Spot, Size>(), ends = Map<Spot, Size>()
  for id, fragment in fragments {
    starts[fragment.first_spot()] = id
    ends[fragment.last_spot()] = id
  }

  Index { fragments, starts, ends }
}

fn Index.start_at(self, spot: Spot) -> Size {
  @starts.get(spot) else panic("the track is cut there")
}

fn Index.end_at(self, spot: Spot) -> Size { @ends.get(spot) else panic("the track is cut there") }

// Returns none if one of the sightings is in the middle of a fragment.
fn Index.shape_of(self, ruling: Ruling) -> Shape? {
  claim if result is some(shape) { is_about(ruling, shape, @fragments) }

  shape: Shape = match (ruling.ends.sources[..], ruling.ends.targets[..]) {
    ([from], [to]) => :join(try @ends.get(from), try @starts.get(to))
    ([from], [a, b]) => :split(try @ends.get(from), try @starts.get(a), try @starts.get(b))
    ([a, b], [to]) => :touch([try @ends.get(a), try @ends.get(b)], try @starts.get(to))
    else => panic("a row has two or three ends")
  }

  shape.in_order()
}

// The same link, now that the tracks are cut in more places.
fn Index.moved(self, shape: Shape, before: [Fragment]) -> Shape {
  sources = shape.sources().map(id => @end_at(before[id].last_spot()))
  targets = shape.targets().map(id => @start_at(before[id].first_spot()))
  match shape {
    :join(_, _) => :join(sources[0], targets[0])
    :split(_, _, _) => :split(sources[0], targets[0], targets[1])
    :touch(_, _) => :touch(sources, targets[0])
  }
}

// The steps that the link's tracks take from its sources, and those that they take to its targets.
fn Index.steps_at(self, shape: Shape) -> List<(Size, Size)> {
  onward = shape.sources().filter_map(from => {
    next = try @fragments[from].spot_at(@fragments[from].end)
    (from, @start_at(next))
  })

  onward + shape.targets().filter_map(to => {
    previous = try @fragments[to].spot_at(@fragments[to].start - 1)
    (@end_at(previous), to)
  })
}

// One failure can cause others later in the film, so this reports the earliest.
fn check_honored(ruled: [Ruling], index: Index, census: Census) {
  for ruling in ruled.sorted_by(ruling => ruling.verdict.to_frame) {
    if ruling.verdict.is_yes
        and index.shape_of(ruling) is some(shape)
        and obstacle_to(ruling, shape, census) is some(obstacle) {
      fail ruling.verdict.refusal("this can't be honored, as it {obstacle.text}")
    }
  }
}

table Obstacle  | text: Str {
  seen_together | "joins tracks that are seen together"
  clump         | "divides a clump"
  single_cell   | "parts a single cell"
  other_pair    | "has a was that isn't the pair that touched"
}

fn obstacle_to(ruling: Ruling, shape: Shape, census: Census) -> Obstacle? {
  match shape {
    :join(from, to) => {
      // Stitching only tries a cell's tracks, and these may be a clump's.
      (one, other) = (census.fragments[from].track, census.fragments[to].track)
      are_together = one.name != other.name and one.is_seen_with(other.value)
      if are_together or is_ruled_out(shape, census) { :seen_together } else { none }
    }
    :split(from, a, b) => match (ruling.verdict.kind, kind_of(shape, census)) {
      (:parting, :division) => :single_cell
      (:division, :parting) => :clump
      else => if ruling.was.is_empty() {
        none
      } else {
        obstacle_to_was(ruling, from, [a, b], census)
      }
    }
    :touch(_, _) => none
  }
}

fn obstacle_to_was(ruling: Ruling, clump: Size, pieces: [Size], census: Census) -> Obstacle? {
  is_honored = pieces.all(piece => {
    census.track_before(piece) is some(track)
      and ruling.was.has((census.fragments[piece].first_spot(), track))
  })

  if is_honored { return none }

  some(:pair(one, other)) = census.contents[clump] else return :other_pair
  is_that_pair = [one, other].all(id => {
    went_in_as = census.lineage.cells[id].track_before(census.fragments[clump].first().frame)
    ruling.was.any(((_, track)) => went_in_as == track)
  })

  if is_that_pair { :seen_together } else { :other_pair }
}
