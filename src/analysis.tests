import ./scenes { Setup, moving, still }
import ./summaries { stories }

const setup = Setup { interval: 10.0 }

// This keeps the film running from frame 0 to 40.
const bystander = still("z", 0, 40, 150, 150, 100)

test "a cell is followed through several new numbers" {
  expect stories(setup.analyze([
    still("a", 0, 9, 50, 50, 100),
    still("b", 12, 19, 52, 50, 100),
    still("c", 20, 29, 52, 53, 100),
  ])) == ["a>b>c 0-29 at_start at_end"]
}

test "a cell enters, crosses the picture and leaves" {
  expect stories(setup.analyze([bystander, moving("a", 5, 29, 4, 50, 100, 8)]))[1]
    == "a 5-29 entered left"
}

test "a cell that shrinks before it vanishes died, and one that doesn't is lost" {
  healthy = still("a", 5, 19, 50, 50, 100)
  expect stories(setup.analyze([bystander, healthy]))[1..] == ["a 5-19 appeared lost"]
  expect stories(setup.analyze([
    bystander,
    healthy,
    "20,a,50,50,80\n21,a,50,50,60\n22,a,50,50,40\n",
  ]))[1..] == ["a 5-22 appeared died"]
}

test "tracks that are seen together aren't joined through a third" {
  expect stories(setup.analyze([
    still("a", 0, 9, 50, 50, 100),
    still("b", 11, 19, 50, 50, 100),
    still("c", 21, 40, 50, 50, 100),
    still("a", 30, 40, 150, 150, 100),
  ])) == ["a>b 0-19 at_start lost", "c 21-40 appeared at_end", "a 30-40 appeared at_end"]
}

// A small cell and a larger one touch from frame 10 to 14.
const neighbors = still("a", 0, 9, 44, 50, 100) + still("b", 0, 9, 56, 50, 140)

fn clump(track: Str) -> Text { still(track, 10, 14, 51, 50, 235) }

test "cells that touch and part haven't divided, whatever number the clump had" {
  parted = still("d", 15, 20, 44, 50, 100) + still("e", 15, 20, 56, 50, 140)
  expect stories(setup.analyze([neighbors, clump(each("a", "b", "c", "d")), parted]))
    == ["a>d 0-20 at_start at_end", "b>e 0-20 at_start at_end"]
}

test "a cell may keep its number while another touches it" {
  parted = still("a", 15, 20, 44, 50, 100) + still("e", 15, 20, 56, 50, 140)
  expect stories(setup.analyze([neighbors, clump("a"), parted]))
    == ["a 0-20 at_start at_end", "b>e 0-20 at_start at_end"]
}

test "sizes tell cells apart after a long touch, even if they changed sides" {
  rows = [
    neighbors,
    still("c", 10, 19, 51, 50, 235),
    still("f", 22, 39, 51, 50, 235),
    still("d", 40, 45, 44, 50, 140),
    still("e", 40, 45, 56, 50, 100),
  ]
  expect stories(setup.analyze(rows)) == ["a>e 0-45 at_start at_end", "b>d 0-45 at_start at_end"]
}

// By their sizes, a became d and b became a. But each of those pairs of tracks shares a frame.
test "cells aren't followed through a touch if that would join tracks that are seen together" {
  parted = still("d", 15, 20, 44, 50, 100) + still("a", 15, 20, 56, 50, 140)
  expect stories(setup.analyze([neighbors, clump("c"), parted])) == [
    "a 0-9 at_start in_clump",
    "b 0-9 at_start in_clump",
    "a 15-20 from_clump at_end",
    "d 15-20 from_clump at_end",
  ]
}

test "cells that never part are last seen joining the clump" {
  expect stories(setup.analyze([neighbors, clump("c")]))
    == ["a 0-9 at_start in_clump", "b 0-9 at_start in_clump"]
}

// Two cells touch, a third joins them, and then they leave one at a time.
const crowd = still("a", 0, 9, 44, 50, 100)
  + still("b", 0, 9, 56, 50, 100)
  + still("c", 0, 12, 50, 62, 100)
  + still("ab", 10, 12, 50, 50, 200)
  + still("abc", 13, 15, 50, 54, 300)
  + still("two", 16, 18, 50, 50, 200)
  + still("d", 16, 40, 50, 62, 100)
  + still("e", 19, 40, 44, 50, 100)
  + still("f", 19, 40, 56, 50, 100)

test "three cells that touch lose their identities, but don't seem to divide" {
  expect stories(setup.analyze([crowd])) == [
    "a 0-9 at_start in_clump",
    "b 0-9 at_start in_clump",
    "c 0-12 at_start in_clump",
    "d 16-40 from_clump at_end",
    "e 19-40 from_clump at_end",
    "f 19-40 from_clump at_end",
  ]
}
