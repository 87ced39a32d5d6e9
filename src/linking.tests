import ./fragments { cut }
import ./scenes { Setup, moving, still }

const setup = Setup { interval: 10.0 }

// Each link, as the track numbers before and after it.
fn linked(rows: [Text]) -> List<Text> {
  film = setup.film(rows)
  measured = motion.measure(film, motion.Limits {})
  fragments = cut(film, measured)
  find(fragments, measured)
    .map(link => {
      sources = link.shape.sources().map(id => fragments[id].track.name).join("+")
      targets = link.shape.targets().map(id => fragments[id].track.name).join("+")
      "{sources}>{targets}"
    })
    .sorted()
}

const lost_cell = still("a", 0, 9, 50, 50, 100)

test "a fragment is joined across a short gap, but not a long one" {
  name = each("a", "b")
  expect linked([lost_cell, still(name, each(11..=13), 20, 53, 50, 105)]) == ["a>{name}"]
  expect linked([lost_cell, still(name, 14, 20, 53, 50, 105)]).is_empty()
}

test "a fragment that's far off, the wrong size or in the same frame isn't joined" {
  expect linked([lost_cell, still("b", 11, 20, 60, 50, 100)]).is_empty()
  expect linked([lost_cell, still("b", 11, 20, 50, 50, each(60, 160))]).is_empty()
  expect linked([lost_cell, still("b", 9, 20, 50, 50, 100)]).is_empty()
}

test "the tracker's number holds across a leap, if nothing else explains it" {
  expect linked([lost_cell, still("a", 10, 20, 150, 50, 100)]) == ["a>a"]
}

test "cells that cross while they're out of sight keep going" {
  before = [moving("a", 0, 9, 50, 50, 100, 5), moving("b", 0, 9, 160, 52, 100, -5)]
  after = [moving("c", 13, 20, 115, 50, 100, 5), moving("d", 13, 20, 95, 52, 100, -5)]
  expect linked([before.join(""), after.join("")]) == ["a>c", "b>d"]
}

test "a cell gives up its nearest match if that's another's only one" {
  rows = [
    lost_cell,
    still("b", 0, 9, 59, 50, 100),
    still("c", 11, 20, 45, 50, 100),
    still("d", 11, 20, 54, 50, 100),
  ]
  expect linked(rows) == ["a>c", "b>d"]
}

const mother = still("m", 0, 9, 50, 50, 200)

test "two halves replace a mother, whether or not one keeps her number" {
  name = each("m", "n")
  expect linked([mother, still(name, 10, 20, 44, 50, 100), still("o", 10, 20, 56, 50, 100)])
    == ["m>{name}+o"]
}

test "daughters may be found late, and in different frames" {
  expect linked([mother, still("a", 11, 20, 44, 50, 100), still("b", 13, 20, 56, 50, 100)])
    == ["m>a+b"]
}

test "two that are too large, too uneven or too far apart aren't daughters" {
  expect linked([mother, still("a", 10, 20, 49, 50, 200), still("b", 10, 20, 64, 50, 200)])
    == ["m>a"]
  expect linked([mother, still("a", 10, 20, 49, 50, 170), still("b", 10, 20, 60, 50, 30)])
    == ["m>a"]
  expect linked([mother, still("a", 10, 20, 30, 50, 100), still("b", 10, 20, 70, 50, 100)])
    .is_empty()
}

test "one half under two numbers isn't two daughters" {
  expect linked([mother, still("a", 10, 10, 48, 50, 100), still("b", 11, 20, 50, 50, 100)])
    == ["a>b"]
}

test "nor is it if those numbers were seen together at some other time" {
  earlier = still("a", 0, 1, 150, 150, 100) + still("b", 0, 1, 150, 50, 100)
  half = still("a", 10, 10, 48, 50, 100) + still("b", 11, 20, 50, 50, 100)
  expect linked([earlier, mother, half]).is_empty()
}

test "a mother who is still in sight hasn't divided" {
  expect linked([mother, still("a", 9, 20, 44, 50, 100), still("b", 10, 20, 56, 50, 100)])
    .is_empty()
}
