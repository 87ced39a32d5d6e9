// What each fragment shows. Only this module can give a fragment to a cell, so none can go to two.
import ./fragments { Fragment, are_all_apart }
import ./lineage { CellId, Lineage }

// Cells are followed through a pair, but not through a larger crowd.
pub type Content = single(CellId) | pair(CellId, CellId) | crowd

pub fn Content.cells(self) -> List<CellId> {
  match self {
    :single(cell) => [cell]
    :pair(one, other) => [one, other]
    :crowd => []
  }
}

// Fragments are named by their positions.
pub type Census {
  pub readonly fragments: List<Fragment>,
  pub readonly contents: List<Content?>,  // For each fragment, once it's known.
  pub readonly lineage: Lineage,
}
  claim @contents.size == @fragments.size and are_all_apart(@fragments)
  // A cell has every fragment that shows it alone, and no others.
  claim every at, content in @contents {
    if content is some(:single(id)) {
      id < @lineage.cells.size and is_among(@fragments[at], @lineage.cells[id].fragments)
    }
  }
  claim every id, cell in @lineage.cells {
    every own in cell.fragments {
      any at, content in @contents { is_alone(content, id) and identical(@fragments[at], own) }
    }
  }
  claim every content in @contents {
    if content is some(:pair(one, other)) {
      one < @lineage.cells.size and other < @lineage.cells.size
    }
  }

// The fragment shows the cell, alone or as one of a pair.
pub spec fn shows(census: Census, fragment: Int, cell: Int) -> Bool {
  0 <= fragment < census.contents.size and match census.contents[fragment] {
    some(:single(id)) => id == cell
    some(:pair(one, other)) => one == cell or other == cell
    else => false
  }
}

pub spec fn is_known(census: Census, fragment: Int) -> Bool {
  0 <= fragment < census.contents.size and census.contents[fragment] is not none
}

pub spec fn is_among(fragment: Fragment, fragments: [Fragment]) -> Bool {
  any other in fragments { identical(other, fragment) }
}

pub spec fn is_alone(content: Content?, cell: Int) -> Bool {
  content is some(:single(id)) and id == cell
}

pub fn Census.new(take fragments: List<Fragment>) -> Census {
  proved require are_all_apart(fragments)

  Census { contents: List.filled(fragments.size, none), fragments, lineage: Lineage.new() }
}

// Adds a cell whose mother isn't known.
pub fn Census.add_founder(edit self, fragment: Size) -> CellId {
  proved require not is_known(self, fragment)

  cell = @lineage.add_founder(@fragments[fragment])
  @contents[fragment] = :single(cell)
  cell
}

// Returns false, and changes nothing, if the cell's earlier tracks rule it out.
pub fn Census.join(edit self, cell: CellId, fragment: Size) -> Bool {
  require cell < @lineage.cells.size, fragment < @fragments.size
  proved require not is_known(self, fragment)

  if not @lineage.join(cell, @fragments[fragment]) { return false }
  @contents[fragment] = :single(cell)
  true
}

// Returns the two daughters.
pub fn Census.divide(edit self, mother: CellId, a: Size, b: Size) -> (CellId, CellId) {
  proved require a != b and not is_known(self, a) and not is_known(self, b)

  (first, second) = @lineage.divide(mother, @fragments[a], @fragments[b])
  @contents[a] = :single(first)
  @contents[b] = :single(second)
  (first, second)
}

pub fn Census.add_clump(edit self, fragment: Size, content: Content) {
  proved require not is_known(self, fragment) and content is not :single(_)
  proved require if content is :pair(a, b) { a < @lineage.cells.size and b < @lineage.cells.size }

  @contents[fragment] = content
}

// The track under which this fragment's cell was last seen alone before it, if it was.
pub fn Census.track_before(self, fragment: Size) -> Text? {
  some(:single(id)) = @contents[fragment] else return none
  @lineage.cells[id].track_before(@fragments[fragment].first().frame)
}

// The fragments that show several cells, and so belong to none.
pub fn Census.clumps(self) -> List<Fragment> {
  claim are_all_apart(result)
  claim every at, content in @contents { is_clump(content) == is_among(@fragments[at], result) }
  claim every clump in result { is_among(clump, @fragments) }

  var clumps = List<Fragment>()
  for at, content in @contents {
    invariant are_all_apart(clumps)
    invariant every done in 0..at {
      not is_clump(@contents[done]) or is_among(@fragments[done], clumps)
    }

    invariant every clump in clumps {
      any done in 0..at {
        is_clump(@contents[done]) and identical(@fragments[done], clump)
      }
    }

    if content is some(:pair(_, _) | :crowd) { clumps.push(@fragments[at]) }
  }

  clumps
}

pub spec fn is_clump(content: Content?) -> Bool { content is some(:pair(_, _) | :crowd) }

// Whatever was settled is as it was, and each cell has the mother that it had.
pub spec fn has_only_grown(before: Census, after: Census) -> Bool {
  identical(after.fragments, before.fragments)
    and (every at, content in before.contents { content is none or after.contents[at] == content })
    and before.lineage.cells.size <= after.lineage.cells.size
    and every id, cell in before.lineage.cells { after.lineage.cells[id].mother == cell.mother }
}

// The harms that the rules above are there to prevent. With `nobody_has_two_mothers`, this one
// shows that what was seen has at most one mother.
pub proof fn no_sighting_is_in_two_cells(census: Census, one: CellId, other: CellId) {
  require one < other < census.lineage.cells.size
  claim every a in census.lineage.cells[one].fragments {
    every b in census.lineage.cells[other].fragments { share_no_sighting(a, b) }
  }
}

pub proof fn daughters_are_different_sightings(census: Census, mother: CellId) {
  spec cells = census.lineage.cells
  claim if cells.get(mother)?.daughters is some((a, b)) {
    share_no_sighting(cells[a].fragments[0], cells[b].fragments[0])
  }
}

// A sighting is known by its track and its frame.
spec fn share_no_sighting(a: Fragment, b: Fragment) -> Bool {
  every i in a.start..a.end {
    every j in b.start..b.end {
      a.track.name != b.track.name or a.track.sightings[i].frame != b.track.sightings[j].frame
    }
  }
}
