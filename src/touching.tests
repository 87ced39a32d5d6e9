// Rule 5: two cells that are seen to touch and then part are not a division.
import ./scenes { Setup, still }
import ./summaries { division_count, histories }

const setup = Setup { interval: 10.0 }

const neighbors = still("a", 0, 9, 44, 50, 100) + still("b", 0, 9, 56, 50, 100)

fn parted_in(frame: Int) -> Text {
  still("d", frame, frame + 10, 44, 50, 100) + still("e", frame, frame + 10, 56, 50, 100)
}

// It's too small for two cells at first, and then they slide apart.
fn overlapping(track: Str, x: Int) -> Text {
  still(track, 10, 14, x, 50, 130)
    + still(track, 15, 17, x, 50, 145)
    + still(track, 18, 19, 50, 50, 160)
}

test "cells that overlap are followed through their touch, which is doubtful" {
  found = setup.analyze([neighbors, overlapping(each("a", "b", "c"), each(45, 50)), parted_in(20)])
  expect histories(found) == ["a>d", "b>e"] and division_count(found) == 0
  expect found.doubts[0].kind == :touch and found.doubts[0].reasons.has(:overlap)
}

// The large cell's track goes on with no leap, and grows by less than a fifth.
test "a small cell that slips under a large one is a touch too" {
  found = setup.analyze([
    still("a", 0, 9, 46, 50, 144) + still("b", 0, 9, 58, 50, 73),
    still("a", 10, 16, 50, 50, 171),
    still("d", 17, 26, 46, 50, 144) + still("e", 17, 26, 58, 50, 73),
  ])
  expect histories(found) == ["a>d", "b>e"] and division_count(found) == 0
}

test "a cell that's lost beside another doesn't keep that one from dividing" {
  found = setup.analyze([
    still("a", 0, 9, 50, 50, 200) + still("b", 0, 9, 62, 50, 100),
    still(each("a", "c"), 11, 19, 50, 50, 205),
    parted_in(20),
  ])
  expect division_count(found) == 1 and found.doubts.is_empty()
}

test "something small or far off isn't the clump of two lost cells" {
  (y, area) = each((50, 75), (63, 130))
  expect histories(setup.analyze([neighbors, still("c", 10, 19, 50, y, area)])) == ["a", "b", "c"]
}

const lost_clump = neighbors + still("c", 10, 14, 50, 50, 200)

test "a clump that's back after a long gap is still a clump" {
  back = each(19, 60)
  rows = [
    lost_clump,
    still(each("a", "c", "f"), back, back + 10, 50, 50, 200),
    parted_in(back + 11),
  ]
  found = setup.analyze(rows)
  expect histories(found) == ["a", "b", "d", "e"] and division_count(found) == 0
  expect found.origin(2) == :from_clump and found.origin(3) == :from_clump
}

// Something of this area turns up in frame 19, and splits in two in frame 30.
fn splitting(track: Str, y: Int, area: Int) -> Text {
  halves = still("{track}1", 30, 40, 44, y, area / 2) + still("{track}2", 30, 40, 56, y, area / 2)
  still(track, 19, 29, 50, y, area) + halves
}

test "a lost clump is known far away only by its number" {
  expect division_count(setup.analyze([lost_clump, splitting("c", 150, 200)])) == 0

  stranger = setup.analyze([lost_clump, splitting("f", each(70, 150), 200)])
  expect division_count(stranger) == 1 and stranger.doubts.is_empty()
}

test "what's clearly smaller than a lost clump is a cell, but its division is doubtful" {
  found = setup.analyze([lost_clump, splitting(each("c", "f"), 50, 150)])
  expect found.origin(2) == :from_clump
  expect found.doubts.map(doubt => doubt.reasons) == [[:maybe_clump]]
}

// If its two cells are then lost together, they're suspected as any lost neighbors are.
test "a lost clump is only found once" {
  (back, doubt_count) = each(
    (still("c", 19, 20, 150, 150, 200), 0),
    (still("d", 19, 20, 44, 50, 100) + still("e", 19, 24, 56, 50, 100), 0),
    (still("d", 19, 20, 44, 50, 100) + still("e", 19, 20, 56, 50, 100), 1),
  )
  found = setup.analyze([lost_clump, back, still("f", 30, 39, 50, 50, 200), parted_in(40)])
  expect division_count(found) == 1
  expect found.doubts.map(doubt => doubt.reasons) == List.filled(doubt_count, [:maybe_clump])
}

test "a clump stays missing while only one piece of it is back" {
  found = setup.analyze([
    lost_clump,
    still("c", 19, 22, 50, 50, 160),
    still(each("c", "f"), 30, 39, 50, 50, 190),
    parted_in(40),
  ])
  expect division_count(found) == 0
}

test "a blob that a link bypasses is the clump too" {
  rows = each(
    still("c", 10, 10, 50, 50, 160) + still("a", 11, 11, 50, 50, 195),
    still("a", 10, 10, 50, 50, 200)
      + still("c", 11, 11, 50, 50, 170)
      + still("a", 12, 12, 50, 50, 200),
  )
  found = setup.analyze([neighbors, rows, still("b", 13, 24, 50, 50, 160), parted_in(25)])
  expect division_count(found) == 0
}

test "a lost clump is recognized even after a join to it is refused" {
  found = setup.analyze([
    neighbors,
    still("b", 10, 14, 50, 50, 200),
    still("a", 20, 28, 50, 50, 155) + still("f", 29, 31, 50, 50, 155),
    still("b", 32, 41, 50, 50, 180),
    parted_in(42),
  ])
  expect division_count(found) == 0
}

test "a blob that takes the numbers of its two cells in turn is a clump" {
  found = setup.analyze([
    still("a", 0, 9, 42, 50, 166) + still("b", 0, 9, 58, 50, 169),
    still("b", 11, 11, 50, 50, 211) + still("a", 12, 14, 50, 50, 221),
    still("b", 15, 17, 50, 50, 223) + still("a", 18, 24, 50, 50, 261),
    still("d", 25, 34, 42, 50, 166) + still("a", 25, 34, 58, 50, 169),
  ])
  expect division_count(found) == 0
}

test "a clump hasn't parted just because it shrinks and takes each cell's number" {
  found = setup.analyze([
    still("a", 0, 9, 45, 50, 70) + still("b", 0, 9, 55, 50, 70),
    still("a", 10, 10, 50, 50, 140) + still("a", 11, 11, 50, 50, 73),
    still("b", 12, 12, 50, 50, 136) + still("b", 17, 25, 50, 50, 140),
    still("d", 26, 35, 45, 50, 70) + still("b", 26, 35, 55, 50, 70),
  ])
  expect division_count(found) == 0
}

test "a clump that looks like one cell for a frame is still the clump that it was" {
  found = setup.analyze([
    still("a", 0, 9, 43, 50, 200) + still("b", 0, 9, 60, 50, 166),
    still("b", 10, 11, 50, 50, 355) + still("a", 12, 12, 50, 50, 207),
    still("c", 13, 13, 50, 50, 366) + still("d", 14, 14, 50, 50, 366),
    still("b", 15, 18, 50, 50, 305),
    still("b", 19, 28, 43, 50, 200) + still("e", 19, 28, 60, 50, 166),
  ])
  expect division_count(found) == 0
}

type Area = Int where 70 <= it <= 200
type Frames = Int where 0 <= it < 12
type Percent = Int where 0 <= it <= 100
type Heir = left | right | neither  // Which of two cells shares its number with the clump.

// A stretch of a touch. `hidden` is how much of the smaller cell lies under the larger. The blob
// keeps its number if `giver` is none, and gets a new one if it's `neither`.
data Spell { missed: Frames, length: Frames, giver: Heir?, hidden: Percent }

data Touch {
  areas: (Area, Area),
  spells: List<Spell>,
  missed_at_end: Frames,
  taker: Heir,
  has_changed_sides: Bool,
} where 1 <= spells.size <= 5

// Two cells sit side by side, are one blob for a while, and then sit side by side again.
fn rows_of(touch: Touch) -> List<Text> {
  (one, other) = touch.areas
  var rows: List<Text> = [side_by_side(("left", "right"), (one, other), 0)]
  var frame = 10, track = "clump"
  for index, spell in touch.spells {
    // They aren't seen to touch unless the blob is found within the gap that's allowed.
    frame += if index == 0 { spell.missed % 4 } else { spell.missed }
    if spell.giver is some(giver) {
      track = if giver == :neither { "clump {index}" } else { giver.name }
    }

    area = one + other - min(one, other) * spell.hidden / 100
    rows.push(still(track, frame, frame + spell.length, 50, 50, area))
    frame += spell.length + 1
  }

  left: Text = if touch.taker == :left { track } else { "d" }
  right: Text = if touch.taker == :right { track } else { "e" }
  areas = if touch.has_changed_sides { (other, one) } else { (one, other) }
  rows + [side_by_side((left, right), areas, frame + touch.missed_at_end)]
}

// Their center of mass is at 50, 50, and their rims are a pixel or two apart.
fn side_by_side(tracks: (Str, Str), areas: (Int, Int), frame: Int) -> Text {
  (one, other) = areas
  distance = (one / 3).isqrt() + (other / 3).isqrt() + 2
  left = 50 - distance * other / (one + other)
  still(tracks.0, frame, frame + 9, left, 50, one)
    + still(tracks.1, frame, frame + 9, left + distance, 50, other)
}

test "a touch is never a division, however it's numbered or lost, if the blob keeps its size" (
  touch: Touch,
) {
  spells = touch.spells.map(spell => Spell { ..spell, hidden: touch.spells[0].hidden })
  expect division_count(setup.analyze(rows_of(Touch { ..touch, spells }))) == 0
}

// A blob that comes back much smaller may really be one cell, which divides.
test "a touch is never a division without a doubt, however its size swings" (touch: Touch) {
  found = setup.analyze(rows_of(touch))
  expect division_count(found) == found.doubts.count(doubt => doubt.kind == :division)
}

// Generated touches seldom change number this fast, so every such numbering is tried.
test "a touch is never a division, whichever number the blob has in each of its first frames" {
  (areas, hidden) = (each((100, 100), (156, 103), (82, 200)), each(0, 40, 75))
  spells =
    [0, each(0, 1), 9].map(length => Spell { missed: 0, length, giver: each(Heir.all), hidden })
  touch = Touch { areas, spells, missed_at_end: 0, taker: each(Heir.all), has_changed_sides: false }
  expect division_count(setup.analyze(rows_of(touch))) == 0
}

test "a touch is never a sure division, however it's numbered, if one cell is hidden for a frame" {
  areas = each((76, 70), (100, 70), (200, 166))
  spells = [(1, 0), (0, each(80, 96)), (0, 0), (11, each(0, 25))].map(((length, hidden)) => {
    Spell { missed: 0, length, giver: each(Heir.all), hidden }
  })

  touch = Touch { areas, spells, missed_at_end: 0, taker: :neither, has_changed_sides: false }
  found = setup.analyze(rows_of(touch))
  expect division_count(found) == found.doubts.count(doubt => doubt.kind == :division)
}
