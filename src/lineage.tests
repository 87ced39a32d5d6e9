import ./scenes { Setup, still }

const setup = Setup { interval: 10.0 }

// One track, with a sighting in each of these frames.
fn track_in(name: Str, frames: [Int]) -> Frozen<film.Track> {
  setup.film(frames.map(frame => still(name, frame, frame, 50, 50, 100))).tracks[0]
}

fn whole(name: Str, frames: [Int]) -> Fragment {
  Fragment { track: track_in(name, frames), start: 0, end: frames.size }
}

test "a later fragment is joined, and one that shares a frame isn't" {
  var lineage = Lineage.new()
  id = lineage.add_founder(whole("a", [0, 1, 2]))
  expect not lineage.join(id, whole("b", [2, 3]))
  expect lineage.join(id, whole("c", [3, 4]))
  expect lineage.cells[id].fragments.map(fragment => fragment.track.name) == ["a", "c"]
}

test "tracks that are seen together later aren't joined, even through a third" {
  var lineage = Lineage.new()
  id = lineage.add_founder(Fragment { track: track_in("a", [0, 1, 9]), start: 0, end: 2 })
  expect lineage.join(id, whole("b", [3, 4]))
  expect not lineage.join(id, whole("c", [6, 7, 8, 9]))
  expect lineage.join(id, Fragment { track: track_in("a", [0, 1, 9]), start: 2, end: 3 })
}

test "a division links a mother and two daughters" {
  var lineage = Lineage.new()
  mother = lineage.add_founder(whole("a", [0, 1]))
  (first, second) = lineage.divide(mother, whole("b", [2]), whole("c", [2]))
  expect lineage.cells[mother].daughters == (first, second)
  expect lineage.cells.map(cell => cell.mother) == [none, mother, mother]
}
