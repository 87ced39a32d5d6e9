// Follows the links through the film, and so works out which cell each fragment shows.
import ./census { Census, Content, has_only_grown }
import ./fragments { Fragment, are_all_apart }
import ./lineage { CellId }
import ./links { Link, Shape, arrivals_of, departures_of, misfit_between }
import ./lost_clumps { LostClumps }
import ./motion { Motion }

pub table EventKind | text: Str {
  join              | "join"
  division          | "division"
  touch             | "touch"
  parting           | "parting"
  unclear_parting   | "parting"
}

// What a link turned out to be, and for which cells. A division has the mother first.
pub data Event { kind: EventKind, link: Link, cells: List<CellId> }

pub data Stitched {
  census: Census,
  events: List<Event> = [],         // Each cell's are in order of time.
  in_clump: Set<CellId> = Set(),    // The cells that were last seen joining a clump.
  from_clump: Set<CellId> = Set(),  // The cells that came out of one and weren't recognized.
}

type Stitcher { fragments: [Fragment], motion: Motion, stitched: Stitched, lost_clumps: LostClumps }

// The fragments are in order of their first frames, so a link's sources are settled before it is.
pub fn stitch(fragments: [Fragment], links: [Link], motion: Motion) -> Stitched {
  proved require are_all_apart(fragments)

  // Every fragment is found to show something.
  claim identical(result.census.fragments[..], fragments)
  claim every content in result.census.contents { content is not none }

  var stitcher = Stitcher {
    fragments,
    motion,
    stitched: Stitched { census: Census.new(copy fragments) },
    lost_clumps: LostClumps.new(motion),
  }

  departures = departures_of(links, fragments.size)
  for fragment, arrival in arrivals_of(links, fragments.size) {
    invariant identical(stitcher.stitched.census.fragments[..], fragments)
    invariant every done in 0..fragment { stitcher.stitched.census.contents[done] is not none }

    // It may have been settled with its sister.
    if stitcher.stitched.census.contents[fragment] is none {
      if arrival is some(id) { stitcher.follow(links[id]) } else { stitcher.turn_up(fragment) }
    }

    stitcher.note_absence(fragment, departures[fragment].map(id => links[id].shape))
  }

  stitcher.stitched
}

fn Stitcher.content(self, fragment: Size) -> Content {
  @stitched.census.contents[fragment] else panic("a link's sources come before its targets")
}

// A clump is missing from when it's last seen, or from when its two cells are, until it's next
// seen.
fn Stitcher.note_absence(edit self, fragment: Size, departure: Shape?) {
  if departure is some(:merge(a, b, to)) {
    if fragment != a { return }
    after = max(@fragments[a].last().frame, @fragments[b].last().frame)
    clump = @fragments[to]
    @lost_clumps.add(clump.track.name, clump.first().blob, after, clump.first().frame)
  } else if @content(fragment) is not :single(_) {
    targets = departure?.targets() else []
    until = targets.map(to => @fragments[to].first().frame).min()
    clump = @fragments[fragment]
    @lost_clumps.add(clump.track.name, clump.last().blob, clump.last().frame, until)
  }
}

// A clump that's back after a long gap is still a clump, though it's no longer known of which
// cells.
fn Stitcher.turn_up(edit self, fragment: Size) {
  claim has_only_grown(old @stitched.census, @stitched.census)
  claim @stitched.census.contents[fragment] is not none

  match @lost_clumps.recover(@fragments[fragment]) {
    some(:whole) => @stitched.census.add_clump(fragment, :crowd)
    some(:part) => @found_from_clump(fragment)
    none => _ = @stitched.census.add_founder(fragment)
  }
}

fn Stitcher.follow(edit self, link: Link) {
  claim has_only_grown(old @stitched.census, @stitched.census)
  claim every to in link.shape.targets() { @stitched.census.contents[to] is not none }

  match link.shape {
    :join(from, to) => @join(link, @content(from), to)
    :split(from, a, b) => match @content(from) {
      :single(mother) => @divide(link, mother, a, b)
      :pair(one, other) => @part(link, one, other, a, b)
      :crowd => {
        @leave_crowd(a)
        @leave_crowd(b)
      }
    }
    :merge(a, b, to) => @touch(link, @content(a), @content(b), to)
  }
}

// What happens inside a crowd has no bearing on any cell.
fn Stitcher.record(edit self, kind: EventKind, link: Link, take cells: List<CellId>) {
  if not cells.is_empty() { @stitched.events.push(Event { kind, link, cells }) }
}

fn Stitcher.join(edit self, link: Link, content: Content, to: Size) {
  if content is :single(cell) {
    if not @continue_cell(cell, to) {
      @turn_up(to)
      return
    }
  } else {
    @stitched.census.add_clump(to, content)
  }

  @record(:join, link, content.cells())
}

// Returns false if the cell's earlier tracks rule it out.
fn Stitcher.continue_cell(edit self, cell: CellId, fragment: Size) -> Bool {
  if not @stitched.census.join(cell, fragment) { return false }
  _ = @stitched.in_clump.swap_remove(cell)
  true
}

fn Stitcher.divide(edit self, link: Link, mother: CellId, a: Size, b: Size) {
  (first, second) = @stitched.census.divide(mother, a, b)
  @record(:division, link, [mother, first, second])
}

fn Stitcher.touch(edit self, link: Link, one: Content, other: Content, clump: Size) {
  for content in [one, other] {
    if content is :single(cell) { @stitched.in_clump.add(cell) }
  }

  @stitched.census.add_clump(
    clump,
    if (one, other) is (:single(a), :single(b)) { :pair(a, b) } else { :crowd },
  )
  @record(:touch, link, one.cells() + other.cells())
}

// How much better one way of matching a pair has to be than the other, for it to be believed.
const clear_lead = 0.5

// Gives each cell of a pair the piece that suits it better.
fn Stitcher.part(edit self, link: Link, one: CellId, other: CellId, a: Size, b: Size) {
  straight = @cost_as(one, a) + @cost_as(other, b)
  crossed = @cost_as(one, b) + @cost_as(other, a)
  matches = if crossed < straight { [(one, b), (other, a)] } else { [(one, a), (other, b)] }
  var is_clear = (straight - crossed).abs() >= clear_lead
    and matches.all(((cell, piece)) => @cost_as(cell, piece) <= 1.0)
  for (cell, piece) in matches {
    if not @continue_cell(cell, piece) {
      @found_from_clump(piece)
      is_clear = false
    }
  }

  @record(if is_clear { :parting } else { :unclear_parting }, link, [one, other])
}

// This settles a tie, and little else, as a tracker is seldom sure who is who after a touch.
const cost_of_new_number = 0.05

fn Stitcher.cost_as(self, cell: CellId, piece: Size) -> F64 {
  (before, after) = (@stitched.census.lineage.cells[cell].last_fragment(), @fragments[piece])
  renumbering = if before.track.name == after.track.name { 0.0 } else { cost_of_new_number }
  misfit_between(before, after, @motion).cost() + renumbering
}

// A cell that's about to divide is about this many times the usual area.
const largest_single_cell = 1.5

fn Stitcher.leave_crowd(edit self, piece: Size) {
  is_single = @fragments[piece].first().blob.area <= largest_single_cell * @motion.usual_area
  if is_single { @found_from_clump(piece) } else { @stitched.census.add_clump(piece, :crowd) }
}

fn Stitcher.found_from_clump(edit self, piece: Size) {
  cell = @stitched.census.add_founder(piece)
  @stitched.from_clump.add(cell)
}
