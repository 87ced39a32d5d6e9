import ./scenes { Setup, offspring, still, touching_sisters }
import ./summaries { doubted, histories }
import ./tables

const setup = Setup { max_step: 6.0 }

test "a yes clears its own doubt and no other" {
  expect doubted(setup.analyze([touching_sisters], ["join,2,3,z,y,,yes"]))
    == ["division 5: maybe_clump", "parting 13: swapped"]
  expect doubted(setup.analyze([touching_sisters], ["division,5,6,m,e + d,,yes"]))
    == ["join 2: far", "parting 13: swapped"]
}

test "a yes to a parting doesn't say who is who" {
  expect doubted(setup.analyze([touching_sisters], ["parting,13,14,p,q + r,,yes"]))
    .has("parting 13: swapped")
}

test "a yes makes a join whatever the distance, size or gap" {
  rows = [still("a", 0, 9, 50, 50, 100), still("b", 30, 39, 150, 150, 400)]
  found = setup.analyze(rows, ["join,9,30,a,b,,yes"])
  expect histories(found) == ["a>b"] and found.doubts.is_empty()
}

test "a yes undoes the links that it displaces, even a track's own steps" {
  rows = [
    still("a", 0, 9, 50, 50, 100) + still("b", 10, 19, 50, 50, 100),
    still("c", 10, 19, 150, 50, 100),
  ]
  expect histories(setup.analyze(rows, ["join,9,10,a,c,,yes"])) == ["a>c", "b"]
  expect setup.analyze(rows, ["join,4,15,a,c,,yes"])
      .cells()
      .map(cell => (cell.track_names().join(">"), cell.first().frame, cell.last().frame))
    == [("a>c", 0, 19), ("a>b", 5, 19), ("c", 10, 14)]
}

test "a yes to a step that was never in question changes nothing" {
  found = setup.analyze([touching_sisters], ["join,{each("9,10,d,d", "11,12,p,p")},,yes"])
  plain = setup.analyze([touching_sisters])
  expect found.stitched.census.fragments.size == plain.stitched.census.fragments.size
  expect tables.doubts(found) == tables.doubts(plain)
}

test "a division that's supplied across a gap gives no time" {
  rows = [still("m", 0, 9, 100, 100, 200), offspring("", 100, each(15, 20), 10, 39)]
  found = setup.analyze(rows, ["division,9,20,m,d + e,,yes"])
  expect found.cells()[0].daughters == (1, 2) and found.doubts.is_empty()
  expect found.timings[1] == :omitted(:birth_in_gap)
}

test "a yes can't see into a pause" {
  rows = [still("m", 0, 9, 100, 100, 200), offspring("", 100, 10, 10, 39)]
  pause = each(2, 500)
  clock = List.filled_by(40, frame => if frame < 10 { frame } else { frame + pause })
  found = Setup { ..setup, clock }.analyze(rows, ["division,9,10,m,d + e,,yes"])
  expect doubted(found) == ["division 9: pause"]
}

test "a cell that swelled may still be several, until its division has a yes too" {
  rows = [
    still("a", 0, 9, 100, 100, 140) + still("m", 10, 19, 100, 100, 200),
    still("d", 20, 29, 94, 100, 100) + still("e", 20, 29, 106, 100, 100),
  ]
  expect doubted(setup.analyze(rows, ["join,9,10,a,m,,yes"])) == ["division 19: maybe_clump"]
}

// Each film has a link that swelled into blob m, and perhaps a verdict that brings that link about.
test "no verdict on a swelling makes the blob's division sure, but its own yes does" {
  (before, link, earlier) = each(
    (still("m", 0, 9, 100, 100, 100), "join,9,10,m,m", ""),
    (still("a", 0, 7, 100, 100, 140), "join,7,10,a,m", ""),
    (
      still("a", 0, 9, 107, 100, 260) + still("s", 10, 39, 118, 100, 170),
      "division,9,10,a,m + s",
      "",
    ),
    (
      still("m", 0, 9, 30, 100, 100)
        + still("n", 10, 39, 30, 100, 100)
        + still("a", 0, 9, 100, 100, 200),
      "join,9,10,m,m",
      "join,9,10,a,m,,no",
    ),
  )
  others = still("x", 0, 9, 30, 30, 200) + still("y", 10, 39, 170, 170, 100)
  rows = [before, others, still("m", 10, 29, 100, 100, 200), offspring("", 100, 30, 10, 49)]
  expect setup.analyze(rows, [earlier]).doubts.any(doubt => doubt.reasons.has(:swelled))

  verdict = each("{link},,yes", "{link},,no")
  expect doubted(setup.analyze(rows, [earlier, verdict])).has("division 29: maybe_clump")
  found = setup.analyze(rows, [earlier, verdict, "division,29,30,m,d + e,,yes"])
  expect found.doubts.all(doubt => doubt.before.frame != 29)
}

test "nor does a yes that displaces the swelling, but a no to a sound join casts no doubt" {
  (area, expected) = each((140, "division 29: maybe_clump"), (200, ""))
  rows = [
    still("a", 0, 9, 100, 100, area) + still("x", 0, 9, 30, 30, 200),
    still("m", 10, 29, 100, 100, 200) + still("y", 10, 39, 170, 170, area),
    offspring("", 100, 30, 10, 49),
  ]
  verdict = each("join,9,10,x,m,,yes", "join,9,10,a,y,,yes", "join,9,10,a,m,,no")
  expect doubted(setup.analyze(rows, [verdict])).join(", ") == expected
}

test "a yes that can't be honored is refused" {
  (link, obstacle) = each(
    ("join,7,8,d,e", "joins tracks that are seen together"),
    ("join,12,13,p,y", "joins tracks that are seen together"),
    ("division,13,14,p,q + r", "divides a clump"),
    ("parting,5,6,m,d + e", "parts a single cell"),
  )
  expect setup.refusal([touching_sisters], ["division,23,24,q,f + g,,yes", "{link},,yes"])
    == "seen.csv: line 3: this can't be honored, as it {obstacle}"
}

// Track a is seen again beside c, so one cell can't have both.
const reused = still("a", 0, 9, 50, 50, 100) + still("a", 25, 25, 150, 150, 100)

test "of two joins that would put tracks that are seen together in a cell, the later gives way" {
  near = [reused, still("b", 10, 19, 50, 50, 100), still("c", 20, 29, 100, 50, 100)]
  expect setup.refusal(near, ["join,19,20,b,c,,yes"])
    .ends_with("joins tracks that are seen together")

  far = [reused, still("b", 10, 19, 100, 50, 100), still("c", 20, 29, 100, 50, 100)]
  expect histories(setup.analyze(far, ["join,9,10,a,b,,yes"])) == ["a>b", "c", "a"]
}

test "a no undoes a join, and nothing is guessed in its place" {
  rows = [
    still("a", 0, 9, 50, 50, 100),
    still("b", 10, 19, 51, 50, 100),
    still("c", 11, 19, 45, 50, 100),
  ]
  expect histories(setup.analyze(rows)) == ["a>b", "c"]
  expect histories(setup.analyze(rows, ["join,9,10,a,b,,no"])) == ["a", "b", "c"]
}

test "a no to a track's own step cuts it" {
  found = setup.analyze([still("a", 0, 9, 50, 50, 100)], ["join,4,5,a,a,,no"])
  expect found.cells().map(cell => (cell.first().frame, cell.last().frame)) == [(0, 4), (5, 9)]
}

test "a no changes nothing if the link isn't there, or is of another kind" {
  link = each(
    "join,1,3,z,y",
    "join,15,17,r,r",
    "join,5,6,m,d",
    "division,4,6,m,d + e",
    "division,13,14,p,q + r",
    "parting,5,6,m,d + e",
  )
  found = setup.analyze([touching_sisters], ["{link},,no"])
  plain = setup.analyze([touching_sisters])
  expect tables.cells(found) == tables.cells(plain) and tables.doubts(found) == tables.doubts(plain)
}

test "a no undoes a division or a parting" {
  undivided = setup.analyze([touching_sisters], ["division,23,24,q,f + g,,no"])
  expect undivided.fate(3) == :lost and undivided.origin(4) == :appeared

  found = setup.analyze([touching_sisters], ["parting,13,14,p,q + r,,no"])
  expect histories(found) == ["m", "z>y", "d", "e", "q", "r", "f", "g"]
  expect found.fate(2) == :in_clump
    and found.fate(3) == :in_clump
    and found.cells()[4].mother is none
}

test "a no goes by the kind that the link has once the links before it are corrected" {
  no_touch = "touch,10,11,d + e,p,,no"
  divided = setup.analyze([touching_sisters], [no_touch, "parting,13,14,p,q + r,,no"])
  expect histories(divided)[4] == "p" and divided.fate(4) == :divided

  lost = setup.analyze([touching_sisters], [no_touch, "division,13,14,p,q + r,,no"])
  expect histories(lost)[4] == "p" and lost.fate(4) == :lost
}

test "a join that rule 2 ruled out isn't made once the join in its way is undone" {
  rows = [reused, still("b", 10, 19, 50, 50, 100), still("c", 20, 29, 50, 50, 100)]
  expect histories(setup.analyze(rows)) == ["a>b", "c", "a"]
  expect histories(setup.analyze(rows, ["join,9,10,a,b,,no"])) == ["a", "b", "c", "a"]
  expect histories(setup.analyze(rows, ["join,9,10,a,b,,no", "join,19,20,b,c,,yes"]))
    == ["a", "b>c", "a"]
}

// Track m divides in frame 10, and a daughter has its number from frame `back` on.
fn handed_on(back: Int) -> List<Text> {
  [
    still("m", 0, 9, 100, 100, 200) + still("m", back, 29, 94, 100, 100),
    still("e", 10, 29, 106, 100, 100),
  ]
}

test "a track that an undone link leaves loose is joined up again, in doubt" {
  back = each(10, 13)
  found = setup.analyze(handed_on(back), ["division,9,{back},m,m + e,,no"])
  expect histories(found) == ["m", "e"] and found.doubts.size == 1
  expect found.doubts[0].reasons == [:shrank, :replacement]
}

test "that join can have a verdict of its own" {
  no_division = "division,9,10,m,m + e,,no"
  expect histories(setup.analyze(handed_on(10), [no_division, "join,9,10,m,m,,no"]))
    == ["m", "m", "e"]

  found = setup.analyze(handed_on(10), [no_division, "join,9,10,m,m,,yes"])
  expect histories(found) == ["m", "e"] and found.doubts.is_empty()
}

test "it's only made within --max-gap" {
  back = each(13, 14)
  rows = [
    still("a", 0, 9, 50, 50, 100) + still("a", back, 19, 150, 50, 100),
    still("b", 10, 10, 50, 50, 50) + still("c", 10, 10, 56, 50, 50),
  ]
  expect setup.analyze(rows).fate(0) == :divided
  found = setup.analyze(rows, ["division,9,10,a,b + c,,no"])
  expect found.cells()[0].last().frame == if back == 13 { 19 } else { 9 }
}

test "it's made where only the later end was freed" {
  rows = handed_on(12) + [still("e", 8, 8, 10, 10, 10)]
  found = setup.analyze(rows, ["division,9,12,m,m + e,,no"])
  expect histories(found) == ["m", "e"]
  expect doubted(found) == ["join 8: far swelled replacement", "join 9: shrank replacement"]
}

test "a blob whose touch is undone may be several cells, until its division has a yes" {
  rows = [
    still("a", 0, 9, 94, 100, 100) + still("b", 0, 9, 106, 100, 100),
    still("c", 10, 29, 100, 100, 200) + offspring("", 100, 30, 10, 49),
    still("x", 0, 8, 30, 30, 200),
  ]
  undoing = each("touch,9,10,a + b,c,,no", "join,8,10,x,c,,yes")
  found = setup.analyze(rows, [undoing])
  expect doubted(found) == ["division 29: maybe_clump"]
  expect found.timings.count(timing => timing is :timed(time) and not time.is_fit()) == 1
  expect setup.analyze(rows, [undoing, "division,29,30,c,d + e,,yes"]).doubts.is_empty()
}

test "was says who is who, in the order of the row's own tracks" {
  (pieces, was, expected) = each(
    ("q + r", "e + d", "d>r e>q"),
    ("q + r", "d + e", "d>q e>r"),
    ("r + q", "e + d", "d>q e>r"),
    ("r + q", "d + e", "d>r e>q"),
  )
  found = setup.analyze([touching_sisters], ["parting,13,14,p,{pieces},{was},yes"])
  expect histories(found)[2..4].join(" ") == expected
  expect doubted(found) == ["join 2: far", "division 5: maybe_clump"]
}

test "was is only read on a yes to a parting" {
  line = each("division,5,6,m,d + e,x,yes", "parting,13,14,p,q + r,x,no")
  expect setup.refusal([touching_sisters], [line]) == "accepted"
}

test "a was is refused if it isn't that pair, or joins tracks that are seen together" {
  rows = [touching_sisters, still("d", 30, 30, 170, 170, 100)]
  (was, message) = each(
    ("d", "was has to be two of the film's tracks"),
    ("d + d", "was has to be two of the film's tracks"),
    ("d + x", "was has to be two of the film's tracks"),
    ("d + m", "this can't be honored, as it has a was that isn't the pair that touched"),
    ("e + d", "this can't be honored, as it joins tracks that are seen together"),
  )
  expect setup.refusal(rows, ["parting,13,14,p,q + r,{was},yes"]) == "seen.csv: line 2: {message}"
  expect setup.refusal(rows, ["parting,13,14,p,q + r,d + e,yes"]) == "accepted"
  expect setup.refusal(rows, ["parting,13,14,p,q + r,,yes"]) == "accepted"
}

test "a cell can't be followed through a clump of three" {
  rows = [
    still("a", 0, 9, 94, 100, 100) + still("b", 0, 9, 106, 100, 100),
    still("ab", 10, 14, 100, 100, 200) + still("c", 0, 14, 100, 114, 100),
    still("abc", 15, 19, 100, 105, 300),
    still("x", 20, 29, 100, 100, 200) + still("y", 20, 29, 100, 114, 100),
  ]
  expect setup.refusal(rows, ["parting,19,20,abc,x + y,,yes"]) == "accepted"
  expect setup.refusal(rows, ["parting,19,20,abc,x + y,ab + c,yes"])
    .ends_with("the pair that touched")
  expect setup.refusal(rows, ["division,19,20,abc,x + y,,yes"]).ends_with("divides a clump")
}

// Three cells touch at once as k. Cell c could also be x, far away.
const three_at_once = still("a", 0, 9, 94, 96, 100)
  + still("b", 0, 9, 106, 96, 100)
  + still("c", 0, 9, 100, 108, 100)
  + still("k", 10, 29, 100, 100, 300)
  + still("d", 30, 39, 93, 100, 150)
  + still("e", 30, 39, 107, 100, 150)
  + still("x", 10, 39, 30, 30, 100)

test "a yes to two of three that touch at once leaves the third in their clump" {
  found = setup.analyze([three_at_once], ["touch,9,10,{each("a + b", "c + a")},k,,yes"])
  expect tables.cells(found) == tables.cells(setup.analyze([three_at_once]))
  expect found.fate(2) == :in_clump
}

test "a no to two of them, or a yes that takes one away, undoes the whole touch" {
  undoing = each("touch,9,10,b + c,k,,no", "join,9,10,c,x,,yes")
  found = setup.analyze([three_at_once], [undoing])
  expect found.fate(0) == :lost and doubted(found) == ["division 29: maybe_clump"]

  pair = setup.analyze([three_at_once], [undoing, "touch,9,10,a + b,k,,yes"])
  expect histories(pair)[..2] == ["a>d", "b>e"] and pair.fate(2) != :in_clump
}

// Track t is joined to u, but rule 2 keeps it from going on as w, which is beside the crowd.
test "a yes changes no tree where rule 2 ruled out a join to a crowd's piece" {
  rows = [
    three_at_once + still("t", 0, 9, 100, 124, 100) + still("u", 10, 29, 100, 124, 100),
    still("w", 30, 39, 100, 122, 100) + still("t", 35, 35, 170, 170, 100),
  ]
  plain = setup.analyze(rows)
  expect histories(plain).has("t>u") and histories(plain).has("w")
  expect tables.cells(setup.analyze(rows, ["join,9,10,t,u,,yes"])) == tables.cells(plain)
}

test "names that read the same in either order don't say who is who" {
  (one, other, pieces, was) =
    each((",d,", ",e,", "q + r", "1 + 1 + 1"), (",q,", ",r,", "1 + 1 + 1", "e + d"))
  (short, long) = each((one, other), (other, one))
  rows = [touching_sisters.replace(short, ",1,").replace(long, ",1 + 1,")]
  found = setup.analyze(rows, ["parting,13,14,p,{pieces},{was},yes"])
  expect histories(found) == histories(setup.analyze(rows))
  expect doubted(found).has("parting 13: swapped")
}
