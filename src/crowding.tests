// Rule 5 for three or more cells that touch at once.
import ./analysis { Analysis }
import ./scenes { Setup, still }

const setup = Setup { width: 1000.0, height: 1000.0 }

type Area = Int where 80 <= it <= 130
type Few = Int where 0 <= it <= 3
type Columns = Int where 1 <= it <= 6
type Frames = Int where 1 <= it <= 12

// `missed` counts the frames just before the touch that the cell is missing from.
data Member { area: Area, missed: Few }

// The cells stand in rows, and are one blob for `frames`. `heir` says which of them gives that its
// number, and `hidden` how many twentieths of their area it lacks.
data Crowd {
  members: List<Member>,
  columns: Columns,
  frames: Frames,
  heir: u8?,
  hidden: Few,
  is_numbered_as_before: Bool,
} where 3 <= members.size <= 14

// The cells from `first` up to `end`, as one blob. The rows run to and fro, so each is beside the
// last.
fn Crowd.blob(
  self,
  track: Str,
  first: Int,
  end: Int,
  from: Int,
  to: Int,
  share: F64 = 1.0,
) -> Text {
  var area = 0.0, x = 0.0, y = 0.0, rows = ""
  for at in first..end {
    own = F64(@members[at].area)
    area += own
    (row, column) = (at / @columns, at % @columns)
    x += own * F64(200 + 13 * if row % 2 == 0 { column } else { @columns - 1 - column })
    y += own * F64(200 + 13 * row)
  }

  for frame in from..=to {
    rows.add("{frame},{track},{x / area},{y / area},{share * area}\n")
  }

  rows
}

// They touch in frame 12. A distant cell keeps the usual area at 100.
fn Crowd.touch(self) -> Text {
  var rows = List.filled_by(4, at => still("z{at}", 0, 99, 900, 100 + 100 * at, 100)).join("")
  for at, member in @members { rows.add(@blob("c{at}", at, at + 1, 0, 11 - member.missed)) }
  track = @heir.map(heir => "c{Int(heir) % @members.size}") else "k"
  rows + @blob(track, 0, @members.size, 12, 11 + @frames, 1.0 - F64(@hidden) / 20.0)
}

fn Crowd.piece(self, first: Int, end: Int, from: Int, to: Int) -> Text {
  is_own = @is_numbered_as_before and end == first + 1
  @blob(if is_own { "c{first}" } else { "p{first}-{end}" }, first, end, from, to)
}

// The blob comes apart into pieces of `size` cells, and those come apart after ten frames.
fn Crowd.partings(self, size: Int) -> Text {
  var rows = ""
  parted = 12 + @frames
  for first in 0..@members.size by size {
    end = min(first + size, @members.size)
    rows.add(@piece(first, end, parted, parted + 9))
    for at in first..end { rows.add(@piece(at, at + 1, parted + 10, parted + 15)) }
  }

  rows
}

// The fates of the cells that were there at the start, apart from the distant ones.
fn fates(found: Analysis) -> List<Text> {
  var names = List<Text>()
  for id, cell in found.cells() {
    is_distant = cell.track_names()[0].starts_with("z")
    if found.origin(id) == :at_start and not is_distant { names.push(found.fate(id).name) }
  }

  names
}

test "each of the cells that one blob replaces is last seen joining a clump" (crowd: Crowd) {
  expect fates(setup.analyze([crowd.touch()])) == List.filled(crowd.members.size, "in_clump")
}

type PieceSize = Int where 1 <= it <= 3

fn expect_no_division(crowd: Crowd, size: PieceSize) {
  found = setup.analyze([crowd.touch(), crowd.partings(size)])
  expect found.cells().all(cell => cell.daughters is none)
  expect fates(found) == List.filled(crowd.members.size, "in_clump")
  expect found.stitched.from_clump.size == crowd.members.size
}

test "cells that touch at once and then part haven't divided, and new cells come out" (
  crowd: Crowd,
  size: PieceSize,
) {
  expect_no_division(crowd, size)
}

// Overlap hides one of them, or crowds that are side by side come apart in the same frame.
test "so it is where the sizes mislead" {
  (areas, columns, hidden, size) = each(
    ([105, 80, 105][..], 1, 3, 1),
    ([80, 114, 95][..], 1, 3, 1),
    ([80, 130, 130][..], 2, 3, 2),
    ([98, 80, 99, 80][..], 4, 1, 3),
    ([80, 81, 80, 80, 80, 80][..], 2, 0, 3),
    ([80, 80, 92, 127, 94, 80, 80][..], 1, 3, 3),
    ([80; 9][..], 3, 0, 3),
    ([80; 10][..], 1, 1, 1),
    ([80, 80, 80, 80, 80, 80, 80, 80, 81, 110, 108, 102][..], 1, 0, 3),
  )
  var members = areas.map(area => Member { area: Area(area), missed: 0 })
  members[members.size - 1].missed = each(0, 3)
  crowd = Crowd { ..even_crowd(3, Columns(columns)), members, frames: 1, hidden: Few(hidden) }
  expect_no_division(
    Crowd { ..crowd, heir: each(none, some(0)), is_numbered_as_before: each(false, true) },
    PieceSize(size),
  )
}

fn even_crowd(count: Int, columns: Columns) -> Crowd {
  members = List.filled(count, Member { area: 100, missed: 0 })
  Crowd { members, columns, frames: 5, heir: none, hidden: 0, is_numbered_as_before: false }
}

test "they may touch in skipped frames" {
  found = setup.analyze([even_crowd(each(3, 4, 9), 3).touch()], skip: each("5-13", "11-15"))
  expect fates(found).all(fate => fate == "in_clump")
}

test "there may be hundreds, in a block or in a chain" {
  (columns, rows) = each((20, 15), (60, 1))
  cells = List.filled_by(columns * rows, at => {
    still("c{at}", 0, 2, 100 + 12 * (at % columns), 100 + 12 * (at / columns), 100)
  })

  blob = still("k", 3, 5, 94 + 6 * columns, 94 + 6 * rows, 100 * cells.size)
  expect fates(setup.analyze(cells + [blob])) == List.filled(cells.size, "in_clump")
}

const pair = still("a", 0, 9, 94, 100, 100) + still("b", 0, 9, 106, 100, 100)

test "a neighbor that the blob has no room for isn't in it" {
  (area, back) = (each(10, 60, 100), each("", still("c", 12, 30, 100, 112, 100)))
  parted = still("d", 15, 30, 94, 100, 100) + still("e", 15, 30, 106, 100, 100)
  third = still("c", 0, 9, 100, 112, area)
  found = setup.analyze([pair, third, back, still("k", 10, 14, 100, 100, each(200, 204)), parted])
  expect fates(found) == ["at_end", "at_end", if back.is_empty() { "lost" } else { "at_end" }]

  beside = still("n", 0, 11, 187, 200, 100)
  expect fates(setup.analyze([even_crowd(4, 2).touch(), beside])).sorted()
    == ["in_clump", "in_clump", "in_clump", "in_clump", "lost"]
}

test "a blob that's late, far off or far from their sum isn't their clump" {
  three = pair + still("c", 0, 9, 100, 112, 100)
  blob = each(
    still("k", 14, 20, 100, 104, 300),
    still("k", 10, 20, 100, 140, 300),
    still("k", 10, 20, 100, 104, 460),
  )
  expect fates(setup.analyze([three, blob])) == ["lost", "lost", "lost"]
}

test "nor is it if they aren't neighbors" {
  apart = still("a", 0, 9, 75, 85, 100) + still("b", 0, 9, 125, 85, 100)
  rows = [apart, still("c", 0, 9, 100, 130, 100), still("k", 10, 20, 100, 100, 300)]
  expect fates(setup.analyze(rows)) == ["lost", "lost", "lost"]
}

// The two pairs are most of the film, so the usual area is that of two cells.
test "a piece that's twice any cell that went in is a clump, whatever the film's usual area" {
  (left, right) = (still("a", 0, 9, 94, 94, 100), still("b", 0, 9, 94, 106, 100))
  touch = each(
    still("c", 0, 9, 106, 94, 100) + still("d", 0, 9, 106, 106, 100),
    still("c", 0, 4, 106, 94, 100)
      + still("d", 0, 4, 106, 106, 100)
      + still("cd", 5, 9, 106, 100, 200),
  )
  found = setup.analyze([
    left + right + touch + still("k", 10, 14, 100, 100, 400),
    still("p", 15, 99, 92, 100, 200) + still("s", 15, 89, 108, 100, 200),
    still("q", 90, 99, 108, 94, 100) + still("r", 90, 99, 108, 106, 100),
  ])
  expect found.motion.usual_area == 200.0
  expect found.cells().all(cell => cell.daughters is none)
}

test "so is one of three that come out at once" {
  cells = List.filled_by(6, at => still("c{at}", 0, 9, 87 + 13 * (at / 2), 94 + 12 * (at % 2), 100))
  pairs = List.filled_by(3, at => still("p{at}", 15, 49 + 20 * at, 83 + 17 * at, 100, 200))
  halves = List.filled_by(6, at => {
    still(
      "h{at}",
      50 + 20 * (at / 2),
      54 + 20 * (at / 2),
      83 + 17 * (at / 2),
      94 + 12 * (at % 2),
      100,
    )
  })

  found = setup.analyze(cells + pairs + halves + [still("k", 10, 14, 100, 100, 600)])
  expect found.motion.usual_area == 200.0
  expect found.cells().all(cell => cell.daughters is none)
}
