import ./scenes { Setup, still }

const setup = Setup { interval: 10.0 }

fn spans(rows: [Text]) -> List<Text> {
  film = setup.film(rows)
  cut(film, motion.measure(film, motion.Limits {}))
    .map(fragment => "{fragment.track.name} {fragment.first().frame}-{fragment.last().frame}")
}

test "a smooth track stays whole" {
  expect spans([still("a", 0, 9, 50, 50, 100), still("a", 10, 19, 52, 50, 110)]) == ["a 0-19"]
}

test "a track is cut at a gap, a leap and a change in size" {
  start = still("a", 0, 9, 50, 50, 100)
  expect spans([start, still("a", 11, 19, 50, 50, 100)]) == ["a 0-9", "a 11-19"]
  expect spans([start, still("a", 10, 19, 90, 50, 100)]) == ["a 0-9", "a 10-19"]
  expect spans([start, still("a", 10, 19, 50, 50, each(50, 130))]) == ["a 0-9", "a 10-19"]
}

test "a track is cut where it moves toward a neighbor that vanished, unless it shrinks" {
  neighbors = still("a", 0, 9, 50, 50, 100) + still("b", 0, 9, 58, 50, 100)
  expect spans([neighbors, still("a", 10, 19, 53, 50, 110)]) == ["a 0-9", "b 0-9", "a 10-19"]
  expect spans([neighbors, still("a", 10, 19, each(47, 51), 50, 110)]) == ["a 0-19", "b 0-9"]
  expect spans([neighbors, still("a", 10, 19, 53, 50, 90)]) == ["a 0-19", "b 0-9"]
}

test "fragments are in order of their first frames" {
  expect spans([still("a", 0, 1, 9, 9, 9), still("a", 7, 8, 9, 9, 9), still("b", 3, 3, 9, 9, 9)])
    == ["a 0-1", "b 3-3", "a 7-8"]
}
