import ./fragments { cut }
import ./scenes { Setup, still, touching_sisters, verdicts_of }
import ./linking
import ./motion

const setup = Setup { interval: 10.0 }

// The sightings that each row is about, or else why the rows are refused.
fn located(rows: [Text], lines: [Text]) -> Text {
  film = setup.film(rows)
  measured = motion.measure(film, motion.Limits { max_step: 6.0 })
  fragments = cut(film, measured)
  found = locate(verdicts_of(lines), film, fragments, linking.find(fragments, measured)) catch e {
    return e.message
  }

  found.map(one => "{spelled(one.ends.sources)} > {spelled(one.ends.targets)}").join("; ")
}

fn spelled(spots: [Spot]) -> Text { spots.map(spot => "{spot.track}@{spot.frame}").join(" ") }

test "a row names a link, with two tracks in either order" {
  expect located([touching_sisters], ["division,5,6,m,{each("d + e", "e + d", "e+d")},,yes"])
    == "m@5 > d@6 e@6"
  expect located([touching_sisters], ["join,20,21,r,r,,no"]) == "r@20 > r@21"
}

test "each of two tracks is taken at its sighting that's nearest the other side" {
  expect located([touching_sisters], ["division,20,30,r,f + r,,yes"]) == "r@20 > f@24 r@21"
  expect located([touching_sisters], ["touch,7,15,d + y,y,,yes"]) == "d@10 y@14 > y@15"
}

test "a link that was made is found even if one of its tracks has a nearer sighting" {
  rows = [
    still("m", 0, 9, 50, 50, 200),
    still("a", 10, 10, 150, 150, 100) + still("a", 12, 20, 44, 50, 100),
    still("b", 12, 20, 56, 50, 100),
  ]
  expect located(rows, ["division,9,12,m,a + b,,yes"]) == "m@9 > a@12 b@12"
}

test "a name may have a + in it" {
  rows = [
    still("1 + 2", 0, 9, 50, 50, 200),
    still("a + b", 10, 20, 44, 50, 100) + still("c", 10, 20, 56, 50, 100),
    still("a", 0, 20, 150, 50, 100) + still("b + c", 0, 20, 150, 150, 100),
  ]
  expect located(rows, ["division,9,10,1 + 2,a + b + c,,yes"]) == "1 + 2@9 > a + b@10 c@10"
  expect located(rows, ["division,8,10,1 + 2,c + a + b,,yes"]) == "1 + 2@8 > a + b@10 c@10"
  expect located(rows, ["division,8,10,1 + 2,a + b + c,,yes"])
    == "seen.csv: line 2: the two tracks can be read in more than one way"
}

test "a row is refused if it has the wrong number of tracks, or one that isn't seen there" {
  (link, message) = each(
    ("join,5,6,m,d + e", "a join goes from 1 track of the film to 1"),
    ("join,5,6,,d", "a join goes from 1 track of the film to 1"),
    ("division,5,6,m,d", "a division goes from 1 track of the film to 2"),
    ("division,5,6,m,d + d", "a division goes from 1 track of the film to 2"),
    ("parting,13,14,p,q + r + y", "a parting goes from 1 track of the film to 2"),
    ("touch,10,11,d,p", "a touch goes from 2 tracks of the film to 1"),
    ("join,5,6,m,x", "track x isn't seen in any frame"),
    ("division,5,6,m,d + x", "track x isn't seen in any frame"),
    ("join,6,8,m,d", "track m isn't seen in frame 6"),
    ("join,5,11,m,d", "track d isn't seen in frame 11"),
    ("division,5,13,m,d + q", "track q isn't seen in frames 6-13"),
    ("division,10,14,y,d + q", "track d isn't seen in frames 11-14"),
    ("touch,11,14,d + p,q", "track d isn't seen in frames 11-13"),
  )
  expect located([touching_sisters], ["{link},,{each("yes", "no")}"])
    == "seen.csv: line 2: {message}"
}

test "rows that contradict each other are refused in either order, with both lines" {
  (one, other) = each(
    ("join,2,3,z,y,,yes", "join,2,3,z,y,,no"),
    ("division,5,6,m,d + e,,yes", "division,5,9,m,e + d,,no"),
    ("division,5,6,m,d + e,,yes", "parting,5,6,m,d + e,,yes"),
    ("division,5,6,m,d + e,,yes", "join,5,6,m,d,,yes"),
    ("join,20,21,r,r,,yes", "join,20,24,r,f,,yes"),
    ("join,20,21,r,r,,yes", "join,2,21,z,r,,yes"),
    ("parting,13,14,p,q + r,d + e,yes", "parting,13,14,p,r + q,d + e,yes"),
    ("touch,10,11,d + e,p,,yes", "join,10,14,e,q,,yes"),
  )
  lines = each([one, other], [other, one])
  expect located([touching_sisters], [lines[0], lines[1]])
    == "seen.csv: line 3: this contradicts seen.csv: line 2"
}

test "repeats are fine, and so are rows that only meet" {
  (one, other) = each(
    ("division,5,6,m,d + e,,yes", "division,5,9,m,e + d,,yes"),
    ("join,2,3,z,y,,no", "join,2,3,z,y,,no"),
    ("parting,13,14,p,q + r,d + e,yes", "parting,13,14,p,r + q,e + d,yes"),
    ("parting,13,14,p,q + r,d + e,yes", "parting,13,14,p,q + r,,yes"),
    ("parting,13,14,p,q + r,,yes", "division,13,14,p,q + r,,no"),
    ("division,5,6,m,d + e,,no", "join,5,6,m,d,,yes"),
    ("join,2,3,z,y,,yes", "join,3,4,y,y,,yes"),
  )
  expect not located([touching_sisters], [one, other]).contains("line")
}
