// Cells and their families. Only this module can change them, and its types hold the rules, so no
// guess that the rest of the program makes can break one.
import ./film { Frame, Sighting, share_a_frame }
import ./fragments { Fragment }

// A position in a Lineage's cells.
pub type CellId = Size

pub type Cell {
  pub readonly fragments: List<Fragment>,
  pub readonly mother: CellId? = none,
  pub readonly daughters: (CellId, CellId)? = none,
  tracks_end: Frame,  // None of its tracks is seen after this, as this cell or as another.
} where fragments.size > 0
  claim every fragment in @fragments { fragment.track.last_frame() <= @tracks_end }
  claim every j in 0..@fragments.size {
    every i in 0..j { may_be_one_cell(@fragments[i], @fragments[j]) }
  }

// One is over before the other begins, and their tracks aren't seen together at any other time.
spec fn may_be_one_cell(earlier: Fragment, later: Fragment) -> Bool {
  earlier.last().frame < later.first().frame
    and (earlier.track.name == later.track.name
      or not share_a_frame(earlier.track.value, later.track.value))
}

fn Cell.new(take fragment: Fragment, mother: CellId?) -> Cell {
  Cell { tracks_end: fragment.track.last_frame(), fragments: [fragment], mother }
}

pub fn Cell.last_fragment(self) -> read Fragment { @fragments[@fragments.size - 1] }

pub fn Cell.first(self) -> Sighting { @fragments[0].first() }

pub fn Cell.last(self) -> Sighting { @last_fragment().last() }

pub fn Cell.sightings(self) -> List<Sighting> {
  var sightings = List<Sighting>()
  for fragment in @fragments { sightings.extend(fragment.sightings()) }
  sightings
}

// The numbers that the tracker gave this cell, in turn.
pub fn Cell.track_names(self) -> List<Text> {
  var names = @fragments.map(fragment => fragment.track.name)
  names.dedup()
  names
}

// The number that it last had before this frame, if it was seen by then.
pub fn Cell.track_before(self, frame: Frame) -> Text? {
  @fragments.get(@fragments.partition_point(own => own.first().frame < frame) - 1)?.track.name
}

// Any of the cell's tracks that has the fragment's name is the fragment's own.
spec fn agree_on_names(cell: Cell, next: Fragment) -> Bool {
  every own in cell.fragments {
    own.track.name != next.track.name or identical(own.track, next.track)
  }
}

fn Cell.can_continue_as(self, next: Fragment) -> Bool {
  proved require agree_on_names(self, next)
  claim result == every fragment in @fragments { may_be_one_cell(fragment, next) }

  if next.first().frame <= @last().frame { return false }

  // A cell may have thousands of fragments, so the usual cases don't go through them: a track that
  // begins after all the others, and one that was checked when it was first joined.
  if @tracks_end < next.track.first_frame() { return true }
  if @fragments.find_last_where(own => own.track.name == next.track.name) is not none {
    return true
  }

  @fragments.all(own => not own.track.is_seen_with(next.track.value))
}

pub type Lineage { pub readonly cells: List<Cell> = [] }
  // A mother comes first, so nobody is their own ancestor, and she counts the cell as a daughter.
  claim every id, cell in @cells {
    if cell.mother is some(mother) {
      mother < id and @cells[mother].daughters is some((a, b)) and (id == a or id == b)
    }
  }
  claim every id, cell in @cells {
    if cell.daughters is some((a, b)) {
      a != b and is_daughter(@cells, a, id) and is_daughter(@cells, b, id)
    }
  }

spec fn is_daughter(cells: [Cell], daughter: Int, mother: Int) -> Bool {
  0 <= daughter < cells.size
    and 0 <= mother < cells.size
    and cells[daughter].mother is some(named)
    and named == mother
    and cells[mother].last().frame < cells[daughter].first().frame
}

pub fn Lineage.new() -> Lineage { Lineage {} }

// Adds a cell whose mother isn't known.
pub fn Lineage.add_founder(edit self, take fragment: Fragment) -> CellId {
  @cells.push(Cell(fragment, none))
  @cells.size - 1
}

// Returns false, and changes nothing, if the fragment can't be the same cell.
pub fn Lineage.join(edit self, id: CellId, take next: Fragment) -> Bool {
  require id < @cells.size, @cells[id].daughters is none
  proved require agree_on_names(@cells[id], next)
  claim result
    == every fragment in (old @cells)[id].fragments { may_be_one_cell(fragment, old next) }

  if not @cells[id].can_continue_as(next) { return false }
  @cells[id].tracks_end = max(@cells[id].tracks_end, next.track.last_frame())
  @cells[id].fragments.push(next)
  true
}

// Returns the two daughters.
pub fn Lineage.divide(
  edit self,
  mother: CellId,
  take first: Fragment,
  take second: Fragment,
) -> (CellId, CellId) {
  require mother < @cells.size, @cells[mother].daughters is none
  require @cells[mother].last().frame < min(first.first().frame, second.first().frame)

  daughters = (@cells.size, @cells.size + 1)
  @cells.push(Cell(first, mother))
  @cells.push(Cell(second, mother))
  @cells[mother].daughters = daughters
  daughters
}

// The harms that the rules above are there to prevent.
pub proof fn nobody_has_two_mothers(lineage: Lineage, one: CellId, other: CellId) {
  require one < other < lineage.cells.size
  claim if lineage.cells[one].daughters is some((a, b))
      and lineage.cells[other].daughters is some((c, d)) {
    a != c and a != d and b != c and b != d
  }
}

pub proof fn nobody_is_in_two_places(cell: Cell, i: Size, j: Size) {
  require i < j < cell.fragments.size
  claim every one in cell.fragments[i].sightings() {
    every other in cell.fragments[j].sightings() { one.frame != other.frame }
  }
}
