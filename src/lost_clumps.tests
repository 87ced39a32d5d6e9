// What turns up where a clump left the picture.
import ./film
import ./report
import ./scenes { Setup, moving, offspring, still }
import ./tables

const setup = Setup { max_step: 6.0 }

// Two cells touch, and their clump is last seen at the edge in frame 8.
const leaving_pair = still("a", 0, 3, 20, 94, 100)
  + still("b", 0, 3, 20, 106, 100)
  + moving("p", 4, 8, 20, 100, 200, -4)

// Something as large comes in there, and splits ten frames later.
fn entering(track: Str, frame: Int) -> Text {
  moving(track, frame, frame + 9, 4, 100, 200, 4) + offspring("", 40, frame + 10, 10, frame + 24)
}

test "a cell that enters long after a clump left there is in the trees" {
  expect report.text(setup.analyze([leaving_pair, entering("c", 100)])) == """
    8 tracks in frames 0-124: 7 cells, 2 divisions.
    A cell may move 6.0 in one frame (--max-step).

    Family trees
    cell 1: frames 0-3, track a, there at the start, last seen joining a clump
    cell 2: frames 0-3, track b, there at the start, last seen joining a clump
    cell 3: frames 100-109, track c, entered the picture, divided
    ├─ cell 4: frames 110-119, track d, born, divided
    │  ├─ cell 6: frames 120-124, track f, born, there at the end
    │  └─ cell 7: frames 120-124, track g, born, there at the end
    └─ cell 5: frames 110-124, track e, born, there at the end

    Generation times
    cell  time  at least  at most  fit for a figure
       4    10         9       11  no, see doubt 1
    Fit for a figure: 0 of 1.
    No time for 3 cells: birth not seen.
    No time for 3 cells: no division seen.

    Doubtful joins, to check by eye
    doubt 1: frames 109-110 at (34.0, 100.0), track c > d + e, division of cell 3, 4, 5
      - the mother may be several cells

    """
}

test "a clump that's back at the edge after missing eight frames is still a clump" {
  expect tables.cells(setup.analyze([leaving_pair, entering("c", 17)])) == """
    cell,mother,daughters,tracks,first_frame,last_frame,origin,fate,why_no_time
    1,,,a,0,3,at_start,in_clump,no_birth
    2,,,b,0,3,at_start,in_clump,no_birth
    3,,5 6,d,27,36,from_clump,divided,no_birth
    4,,,e,27,41,from_clump,at_end,no_birth
    5,3,,f,37,41,born,at_end,no_division
    6,3,,g,37,41,born,at_end,no_division

    """
}

// Something of this area turns up at x, y, moves inward for ten frames, and splits in two.
fn comer(track: Str, frame: Int, x: Int, y: Int, area: Int) -> Text {
  moving(track, frame, frame + 9, x, y, area, 4)
    + still("{track}1", frame + 10, frame + 14, x + 34, y, area / 2)
    + still("{track}2", frame + 10, frame + 14, x + 46, y, area / 2)
}

// How each cell that divided began, and the reasons to doubt its division.
fn mothers(rows: [Text], max_gap: film.Frame = 3) -> List<Text> {
  found = Setup { ..setup, max_gap }.analyze(rows)
  var stories = List<Text>()
  for id, cell in found.cells() {
    if cell.daughters is none { continue }
    doubt = found.doubts.first_where(doubt => doubt.kind == :division and doubt.cells[0] == id)
    reasons = doubt?.reasons.map(reason => reason.name) else []
    stories.push(([cell.track_names()[0], found.origin(id).name] + reasons).join(" "))
  }

  stories
}

// Two cells touch, and their clump comes to rest at x, y. It's last seen eight frames after
// `start`.
fn pair_lost_at(tag: Str, start: Int, x: Int, y: Int) -> Text {
  still("a{tag}", start, start + 3, x + 12, y - 6, 100)
    + still("b{tag}", start, start + 3, x + 12, y + 6, 100)
    + moving("p{tag}", start + 4, start + 7, x + 12, y, 200, -4)
    + still("p{tag}", start + 8, start + 8, x, y, 200)
}

// The clump's radius is just under 8. What's back with an area of 150 is clearly smaller.
test "a blob in a clump's place is a new cell exactly if that has left, and its number is new" {
  (depth, missing, max_gap) = (each(4, 7, 8, 30), each(4, 8, 9, 12, 13, 500), each(0, 3, 12))
  (track, x, area) = (each("p", "c"), depth + each(0, 8), each(200, 150))
  has_left = depth < 8 and missing > 8 and missing > max_gap
  expected: List<Text> = if has_left and track == "c" {
    ["c {if x == 4 or (x == 7 and area == 200) { "entered" } else { "appeared" }} maybe_clump"]
  } else if area == 150 and missing > max_gap {
    ["{track} from_clump maybe_clump"]
  } else {
    []
  }

  rows = [pair_lost_at("", 0, depth, 100), comer(track, 9 + missing, x, 100, area)]
  expect mothers(rows, max_gap) == expected
}

test "only what would be taken for the clump is doubted" {
  expect mothers([leaving_pair, comer("c", 100, 4, 130, 200)]) == ["c entered"]
  expect mothers([leaving_pair, comer("c", 100, 4, 100, 200), comer("d", 200, 4, 100, 200)])
    == ["c entered maybe_clump", "d entered"]
  expect mothers([leaving_pair, comer("c", 100, 4, 100, 150), comer("d", 200, 4, 100, 150)])
    == ["c entered maybe_clump", "d entered maybe_clump"]
}

test "a clump is still known by its number after a cell has entered in its place" {
  expect mothers([
    leaving_pair,
    comer("c", 100, 4, 100, 200),
    comer("p", 200, 4, each(40, 100), 200),
  ]) == ["c entered maybe_clump"]
}

test "a clump that's soon back is still a clump, though another left there long ago" {
  rows = [leaving_pair, pair_lost_at("2", 90, 4, each(100, 106)), comer("c", 105, 4, 100, 200)]
  expect mothers(rows).is_empty()
}

test "of two clumps that are long gone, the closer decides" {
  rows = [leaving_pair, pair_lost_at("2", 30, 20, 100)]
  expect mothers(rows + [comer("c", 100, 4, 100, 200)]) == ["c entered maybe_clump"]
  expect mothers(rows + [comer("c", 100, 16, 100, 200)]).is_empty()
}

test "a clump isn't missing from skipped frames, so it doesn't leave in them" {
  missing = each(8, 9)
  found = setup.analyze([leaving_pair, comer("c", 59 + missing, 4, 100, 200)], skip: "11-60")
  expect found.stitched.in_place_of_departed_clump.is_empty() == (missing == 8)
}

// Clump q is followed past each of nine skipped frames, close to where p was lost.
test "a clump that's only out of sight in skipped frames doesn't push out one that's lost" {
  neighbor = still("u", 20, 23, 105, 109, 100)
    + still("v", 20, 23, 117, 109, 100)
    + still("q", 24, 70, 111, 109, 200)
  rows = [pair_lost_at("", 0, 93, 93), neighbor, comer("c", 100, 80, 88, 200)]
  found = setup.analyze(rows, skip: "30,32,34,36,38,40,42,44,46")
  expect found.cells().all(cell => cell.daughters is none)
}
