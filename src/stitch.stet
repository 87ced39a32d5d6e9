// Follows the links through the film, and so works out which cell each fragment shows.
import ./census { Census, Content, has_only_grown, is_alone, is_clump, is_known, shows }
import ./courses { Trails }
import ./events { Event, EventKind, explains, one_more_step, tell_all }
import ./film { Sighting }
import ./fragments { Fragment, are_all_apart }
import ./lineage { CellId }
import ./links { Link, Shape, are_separate, arrivals_of, departures_of }
import ./lost_clumps { LostClumps }
import ./misfits { misfit_between }
import ./motion { Motion }
import ./picture { Picture }
import ./pieces { Pieces }

pub data Stitched {
  census: Census,
  events: List<Event>,      // Each cell's are in order of time.
  in_clump: Set<CellId>,    // The cells that were last seen joining a clump.
  from_clump: Set<CellId>,  // The cells that came out of one and weren't recognized.
  // The new cells that turned up where a clump had left the picture.
  in_place_of_departed_clump: Set<CellId>,
}

type Stitcher {
  fragments: [Fragment],
  motion: Motion,
  was: read Set<(Size, Text)>,
  census: Census,
  lost_clumps: LostClumps,
  pieces: Pieces,
  largest_in: Map<Size, Sighting> = Map(),  // The largest cell that went into each clump.
  in_clump: Set<CellId> = Set(),
  from_clump: Set<CellId> = Set(),
  in_place_of_departed_clump: Set<CellId> = Set(),
}

// The fragments are in order of their first frames, so a link's sources are settled before it is.
// `was` has pieces of partings, each with the track under which the user says that it went in.
pub fn stitch(
  fragments: [Fragment],
  links: [Link],
  picture: Picture,
  motion: Motion,
  was: Set<(Size, Text)> = Set(),
) -> Stitched {
  proved require are_all_apart(fragments) and are_separate(links)

  // Every fragment is found to show something.
  claim identical(result.census.fragments[..], fragments)
  claim every content in result.census.contents { content is not none }

  // Nothing happens to a cell without an event that names it, and that has the link unchanged.
  claim tell_all(result.events, result.census)
  claim every event in result.events { is_one_of(event.link, links) }

  claim every link in links { keeps_touch(link.shape, result.census) }

  arrivals = arrivals_of(links, fragments.size)
  var stitcher = Stitcher {
    fragments,
    motion,
    was,
    census: Census.new(copy fragments),
    lost_clumps: LostClumps.new(picture, motion),
    pieces: Pieces.new(fragments, arrivals, motion),
  }

  var events = List<Event>()
  departures = departures_of(links, fragments.size)
  trails = Trails { fragments, links, arrivals }
  for fragment, arrival in arrivals {
    invariant every done in 0..fragment { stitcher.census.contents[done] is not none }
    invariant every link in links { are_settled_together(link.shape, stitcher.census) }

    invariant every link in links {
      are_targets_open(link.shape, stitcher.census) or keeps_touch(link.shape, stitcher.census)
    }

    // The story so far is complete, and each step adds just what it changed.
    invariant tell_all(events, stitcher.census)

    // It may have been settled with its sister.
    if stitcher.census.contents[fragment] is none {
      spec before = stitcher.census
      var event: Event? = none
      if arrival is some(id) {
        event = stitcher.follow(links[id])
      } else {
        stitcher.turn_up(fragment)
      }

      proof one_more_step(events, event, before, stitcher.census)
      if event is some(new) { events.push(new) }
    }

    departure = departures[fragment].map(id => links[id].shape)
    stitcher.note_absence(fragment, departure, trails)
    if departure is some(shape) { stitcher.pass_on_largest(fragment, shape) }
  }

  Stitcher { census, in_clump, from_clump, in_place_of_departed_clump, .. } = take stitcher
  Stitched { census, events, in_clump, from_clump, in_place_of_departed_clump }
}

// Rule 5: a touch makes a clump, a join keeps it one, and nothing is born when it comes apart. A
// crowd that comes apart at once may be joined to one of its pieces.
spec fn keeps_touch(shape: Shape, census: Census) -> Bool {
  contents = census.contents
  match shape {
    :touch(_, to) => is_known(census, to) and is_clump(contents[to])
    :join(from, to) => is_known(census, from)
      and is_known(census, to)
      and if is_clump(contents[from]) {
        contents[to] == contents[from]
          or (contents[from] == :crowd and is_not_born(census, from, to))
      }
    :split(from, a, b) => is_known(census, from)
      and is_known(census, a)
      and is_known(census, b)
      and if is_clump(contents[from]) {
        is_not_born(census, from, a) and is_not_born(census, from, b)
      }
  }
}

// If the piece is a cell, that was in the clump already, or has no mother.
spec fn is_not_born(census: Census, clump: Int, piece: Int) -> Bool {
  if census.contents.get(piece) is some(some(:single(id))) {
    shows(census, clump, id) or (census.lineage.cells.get(id) is some(cell) and cell.mother is none)
  }
}

spec fn are_settled_together(shape: Shape, census: Census) -> Bool {
  if shape is :split(_, a, b) { is_known(census, a) == is_known(census, b) }
}

spec fn are_targets_open(shape: Shape, census: Census) -> Bool {
  match shape {
    :join(_, to) | :touch(_, to) => not is_known(census, to)
    :split(_, a, b) => a != b and not is_known(census, a) and not is_known(census, b)
  }
}

// These two fragments, which may be one, are settled and no others.
spec fn settles(before: Census, after: Census, a: Int, b: Int) -> Bool {
  is_known(after, a) and is_known(after, b) and every at in 0..after.contents.size {
    at == a or at == b or is_known(after, at) == is_known(before, at)
  }
}

spec fn settles_targets(before: Census, after: Census, shape: Shape) -> Bool {
  match shape {
    :join(_, to) | :touch(_, to) => settles(before, after, to, to)
    :split(_, a, b) => settles(before, after, a, b)
  }
}

spec fn is_one_of(link: Link, links: [Link]) -> Bool {
  any other in links { identical(other, link) }
}

fn Stitcher.content(self, fragment: Size) -> Content {
  @census.contents[fragment] else panic("a link's sources come before its targets")
}

// A clump is missing from when it's last seen, or from when its cells are, until it's next seen.
fn Stitcher.note_absence(edit self, fragment: Size, departure: Shape?, trails: Trails) {
  if departure is some(:touch(sources, to)) {
    if fragment != sources[0] { return }
    after = sources.map(from => @fragments[from].last().frame).max() else panic("no source")
    clump = @fragments[to]
    @lost_clumps.add(clump.track.name, clump.first().blob, after, clump.first().frame)
  } else if @content(fragment) is not :single(_) {
    targets = departure?.targets() else []
    until = targets.map(to => @fragments[to].first().frame).min()
    clump = @fragments[fragment]
    courses = trails.courses_after(fragment, @motion)
    @lost_clumps.add(clump.track.name, clump.last().blob, clump.last().frame, until, courses)
    if @content(fragment) == :crowd { @pieces.add_crowd(fragment, targets) }
  }
}

fn Stitcher.pass_on_largest(edit self, from: Size, shape: Shape) {
  is_cell = @content(from) is :single(_)
  if is_cell and shape is :join(_, _) | :split(_, _, _) { return }

  largest = if is_cell { @fragments[from].last() } else { @largest_in.get(from) else return }
  for to in shape.targets() {
    edit known = @largest_in.get_or_insert(to, largest)
    if known.blob.area < largest.blob.area { known = largest }
  }
}

// A clump that's back after a long gap is still a clump, though its cells are no longer known.
fn Stitcher.turn_up(edit self, fragment: Size) {
  proved require not is_known(@census, fragment)
  claim explains(none, old @census, @census) and settles(old @census, @census, fragment, fragment)

  crowd = @pieces.crowd_of(fragment)
  match @lost_clumps.recover(@fragments[fragment]) {
    some(:whole) => @census.add_clump(fragment, :crowd)
    _ if crowd is some(from) => @leave_crowd(from, fragment)
    some(:piece) => _ = @found_from_clump(fragment)
    some(:stranger) => @in_place_of_departed_clump.add(@census.add_founder(fragment))
    none => _ = @census.add_founder(fragment)
  }
}

// Returns none if no cell is followed past the link, as inside a crowd, or if it's refused.
fn Stitcher.follow(edit self, link: Link) -> Event? {
  proved require are_targets_open(link.shape, @census)
  claim explains(result, old @census, @census)
  claim settles_targets(old @census, @census, link.shape)
  claim keeps_touch(link.shape, @census)
  claim if result is some(event) { identical(event.link, link) }

  match link.shape {
    :join(from, to) => @join(link, from, to)
    :split(from, a, b) => match @content(from) {
      :single(mother) => @divide(link, mother, a, b)
      :pair(one, other) => @part(link, one, other, a, b)
      :crowd => {
        @leave_crowd(from, a)
        @leave_crowd(from, b)
        none
      }
    }
    :touch(sources, to) => @touch(link, sources, to)
  }
}

fn event_for(kind: EventKind, link: Link, take cells: List<CellId>) -> Event? {
  if cells.is_empty() { none } else { Event { kind, link, cells } }
}

fn Stitcher.join(edit self, link: Link, from: Size, to: Size) -> Event? {
  proved require link.shape == :join(from, to)
  proved require are_targets_open(link.shape, @census)
  claim explains(result, old @census, @census)
  claim settles_targets(old @census, @census, link.shape)
  claim keeps_touch(link.shape, @census)
  claim if result is some(event) { identical(event.link, link) }

  content = @content(from)
  if content is :single(cell) {
    if not @continue_cell(cell, to) {
      @turn_up(to)
      return none
    }
  } else if content == :crowd and link.basis == :guessed and @pieces.crowd_of(to) is not none {
    @leave_crowd(from, to)  // It's just one of the crowd's pieces.
  } else {
    @census.add_clump(to, content)
  }

  event_for(:join, link, content.cells())
}

// Returns false if the cell's earlier tracks rule it out.
fn Stitcher.continue_cell(edit self, cell: CellId, fragment: Size) -> Bool {
  proved require not is_known(@census, fragment)

  if not @census.join(cell, fragment) { return false }
  _ = @in_clump.swap_remove(cell)
  true
}

fn Stitcher.divide(edit self, link: Link, mother: CellId, a: Size, b: Size) -> Event {
  proved require link.shape is :split(from, x, y)
    and x == a
    and y == b
    and from < @census.contents.size
    and @census.contents[from] == :single(mother)
  proved require are_targets_open(link.shape, @census)
  claim explains(result, old @census, @census) and identical(result.link, link)
  claim settles_targets(old @census, @census, link.shape)
  claim keeps_touch(link.shape, @census)

  (first, second) = @census.divide(mother, a, b)
  Event { kind: :division, link, cells: [mother, first, second] }
}

// Two lone cells make a pair, and anything else makes a crowd.
fn Stitcher.touch(edit self, link: Link, sources: [Size], clump: Size) -> Event? {
  proved require link.shape is :touch(own, to) and own == sources and to == clump
  proved require are_targets_open(link.shape, @census)
  claim explains(result, old @census, @census)
  claim settles_targets(old @census, @census, link.shape)
  claim keeps_touch(link.shape, @census)
  claim if result is some(event) { identical(event.link, link) }

  contents = sources.map(from => @content(from))
  for content in contents {
    if content is :single(cell) { @in_clump.add(cell) }
  }

  @census.add_clump(clump, if contents is [:single(x), :single(y)] { :pair(x, y) } else { :crowd })

  // No time rests on a touch of three or more at once, so there's nothing to doubt.
  [one, other] = contents else return none
  event_for(:touch, link, one.cells() + other.cells())
}

// How much better one way of matching a pair has to be than the other, for it to be believed.
const clear_lead = 0.5

// Gives each cell of a pair the piece that the user named, or else the one that suits it better.
fn Stitcher.part(edit self, link: Link, one: CellId, other: CellId, a: Size, b: Size) -> Event {
  proved require link.shape is :split(from, x, y)
    and x == a
    and y == b
    and from < @census.contents.size
    and @census.contents[from] == :pair(one, other)
  proved require are_targets_open(link.shape, @census)
  claim explains(result, old @census, @census) and identical(result.link, link)
  claim settles_targets(old @census, @census, link.shape)
  claim keeps_touch(link.shape, @census)

  (own, others, is_clear) = @match_as_told(one, other, a, b) else @match_by_fit(one, other, a, b)
  first = @come_out(one, own)
  second = @come_out(other, others)
  var cells: List<CellId> = [one, other]
  if first != one { cells.push(first) }
  if second != other { cells.push(second) }

  // Stating these makes the proof much quicker.
  prove is_alone(@census.contents[own], first) and is_alone(@census.contents[others], second)
  prove every cell: CellId {
    cells.has(cell) == (cell == one or cell == other or cell == first or cell == second)
  }

  Event {
    kind: if is_clear and cells.size == 2 { :parting } else { :unclear_parting },
    link,
    cells,
  }
}

// These return the first cell's piece, the other's, and whether that's clear.
fn Stitcher.match_as_told(
  self,
  one: CellId,
  other: CellId,
  a: Size,
  b: Size,
) -> (Size, Size, Bool)? {
  is_straight = @is_said_to_be(one, a) and @is_said_to_be(other, b)
  is_crossed = @is_said_to_be(one, b) and @is_said_to_be(other, a)
  if is_straight == is_crossed { none } else if is_straight { (a, b, true) } else { (b, a, true) }
}

fn Stitcher.match_by_fit(self, one: CellId, other: CellId, a: Size, b: Size) -> (Size, Size, Bool) {
  straight = @cost_as(one, a) + @cost_as(other, b)
  crossed = @cost_as(one, b) + @cost_as(other, a)
  (own, others) = if crossed < straight { (b, a) } else { (a, b) }
  is_clear = (straight - crossed).abs() >= clear_lead
    and @cost_as(one, own) <= 1.0
    and @cost_as(other, others) <= 1.0
  (own, others, is_clear)
}

fn Stitcher.is_said_to_be(self, cell: CellId, piece: Size) -> Bool {
  @was.has((piece, @census.lineage.cells[cell].last_fragment().track.name))
}

// Returns the cell that the piece shows, which is a new one if this one's tracks rule it out.
fn Stitcher.come_out(edit self, cell: CellId, piece: Size) -> CellId {
  proved require not is_known(@census, piece)
  claim has_only_grown(old @census, @census) and settles(old @census, @census, piece, piece)
  claim is_alone(@census.contents[piece], result)
  claim result == cell or @census.lineage.cells[result].mother is none
  claim every id, now in @census.lineage.cells {
    now.daughters == (old @census).lineage.cells.get(id)?.daughters
  }

  if @continue_cell(cell, piece) { cell } else { @found_from_clump(piece) }
}

// This settles a tie, and little else, as a tracker is seldom sure who is who after a touch.
const cost_of_new_number = 0.05

fn Stitcher.cost_as(self, cell: CellId, piece: Size) -> F64 {
  (before, after) = (@census.lineage.cells[cell].last_fragment(), @fragments[piece])
  renumbering = if before.track.name == after.track.name { 0.0 } else { cost_of_new_number }
  misfit_between(before, after, @motion).cost() + renumbering
}

// A cell that's about to divide is about this many times the usual area.
const largest_single_cell = 1.5

fn Stitcher.leave_crowd(edit self, crowd: Size, piece: Size) {
  proved require not is_known(@census, piece)
  claim explains(none, old @census, @census) and settles(old @census, @census, piece, piece)

  // Clumps can set a small film's usual area, so this also goes by the cells that went in.
  first = @fragments[piece].first()
  var area = @motion.usual_area
  if @largest_in.get(crowd) is some(largest) {
    area = min(area, @motion.expected([largest], first.frame).area)
    @largest_in[piece] = largest
  }

  is_single = first.blob.area <= largest_single_cell * area
  if is_single { _ = @found_from_clump(piece) } else { @census.add_clump(piece, :crowd) }
}

fn Stitcher.found_from_clump(edit self, piece: Size) -> CellId {
  proved require not is_known(@census, piece)

  cell = @census.add_founder(piece)
  @from_clump.add(cell)
  cell
}
