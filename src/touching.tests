// Rule 5: two cells that are seen to touch and then part are not a division.
import ./analysis { Analysis }
import ./scenes { analysis_of, still }

fn division_count(found: Analysis) -> Int {
  found.cells().count(cell => cell.daughters is not none)
}

fn histories(found: Analysis) -> List<Text> {
  found.cells().map(cell => cell.track_names().join(">"))
}

const neighbors = still("a", 0, 9, 44, 50, 100) + still("b", 0, 9, 56, 50, 100)

fn parted_in(frame: Int) -> Text {
  still("d", frame, frame + 10, 44, 50, 100) + still("e", frame, frame + 10, 56, 50, 100)
}

// It's too small for two cells at first, and then they slide apart.
fn overlapping(track: Str, x: Int) -> Text {
  still(track, 10, 14, x, 50, 130)
    + still(track, 15, 17, x, 50, 145)
    + still(track, 18, 19, 50, 50, 160)
}

test "cells that overlap are followed through their touch, which is doubtful" {
  found = analysis_of([neighbors, overlapping(each("a", "b", "c"), each(45, 50)), parted_in(20)])
  expect histories(found) == ["a>d", "b>e"] and division_count(found) == 0
  expect found.doubts[0].kind == :touch and found.doubts[0].reasons.has(:overlap)
}

// The large cell's track goes on with no leap, and grows by less than a fifth.
test "a small cell that slips under a large one is a touch too" {
  found = analysis_of([
    still("a", 0, 9, 46, 50, 144) + still("b", 0, 9, 58, 50, 73),
    still("a", 10, 16, 50, 50, 171),
    still("d", 17, 26, 46, 50, 144) + still("e", 17, 26, 58, 50, 73),
  ])
  expect histories(found) == ["a>d", "b>e"] and division_count(found) == 0
}

test "a cell that's lost beside another doesn't keep that one from dividing" {
  found = analysis_of([
    still("a", 0, 9, 50, 50, 200) + still("b", 0, 9, 62, 50, 100),
    still(each("a", "c"), 11, 19, 50, 50, 205),
    parted_in(20),
  ])
  expect division_count(found) == 1 and found.doubts.is_empty()
}

test "something small or far off isn't the clump of two lost cells" {
  (y, area) = each((50, 75), (63, 130))
  expect histories(analysis_of([neighbors, still("c", 10, 19, 50, y, area)])) == ["a", "b", "c"]
}

const lost_clump = neighbors + still("c", 10, 14, 50, 50, 200)

test "a clump that's back after a long gap is still a clump" {
  back = each(19, 60)
  rows = [
    lost_clump,
    still(each("a", "c", "f"), back, back + 10, 50, 50, 200),
    parted_in(back + 11),
  ]
  found = analysis_of(rows)
  expect histories(found) == ["a", "b", "d", "e"] and division_count(found) == 0
  expect found.origin(2) == :from_clump and found.origin(3) == :from_clump
}

// Something of this area turns up in frame 19, and splits in two in frame 30.
fn splitting(track: Str, y: Int, area: Int) -> Text {
  halves = still("{track}1", 30, 40, 44, y, area / 2) + still("{track}2", 30, 40, 56, y, area / 2)
  still(track, 19, 29, 50, y, area) + halves
}

test "a lost clump is known far away only by its number" {
  expect division_count(analysis_of([lost_clump, splitting("c", 150, 200)])) == 0

  stranger = analysis_of([lost_clump, splitting("f", each(70, 150), 200)])
  expect division_count(stranger) == 1 and stranger.doubts.is_empty()
}

test "what's clearly smaller than a lost clump is a cell, but its division is doubtful" {
  found = analysis_of([lost_clump, splitting(each("c", "f"), 50, 150)])
  expect found.origin(2) == :from_clump
  expect found.doubts.map(doubt => doubt.reasons) == [[:maybe_clump]]
}

test "a lost clump is only found once" {
  back = each(
    still("c", 19, 20, 150, 150, 200),
    still("d", 19, 20, 44, 50, 100) + still("e", 19, 20, 56, 50, 100),
  )
  found = analysis_of([lost_clump, back, still("f", 30, 39, 50, 50, 200), parted_in(40)])
  expect division_count(found) == 1 and found.doubts.is_empty()
}

test "a clump stays missing while only one part of it is back" {
  found = analysis_of([
    lost_clump,
    still("c", 19, 22, 50, 50, 160),
    still(each("c", "f"), 30, 39, 50, 50, 190),
    parted_in(40),
  ])
  expect division_count(found) == 0
}

test "a blob that a link skips over is the clump too" {
  rows = each(
    still("c", 10, 10, 50, 50, 160) + still("a", 11, 11, 50, 50, 195),
    still("a", 10, 10, 50, 50, 200)
      + still("c", 11, 11, 50, 50, 170)
      + still("a", 12, 12, 50, 50, 200),
  )
  found = analysis_of([neighbors, rows, still("b", 13, 24, 50, 50, 160), parted_in(25)])
  expect division_count(found) == 0
}

test "a lost clump is recognized even after a join to it is refused" {
  found = analysis_of([
    neighbors,
    still("b", 10, 14, 50, 50, 200),
    still("a", 20, 28, 50, 50, 155) + still("f", 29, 31, 50, 50, 155),
    still("b", 32, 41, 50, 50, 180),
    parted_in(42),
  ])
  expect division_count(found) == 0
}
