type Coordinate = Int where 0 <= it < 12

test "the scan finds just what a look at every item finds" (
  places: List<(Coordinate, Coordinate)>,
  x: Coordinate,
  y: Coordinate,
  range: Coordinate,
) {
  sorted = places.sorted()
  blobs = sorted.map(place => Blob { x: F64(place.0), y: F64(place.1), area: 1.0 })
  positions: List<Size> = List.filled_by(sorted.size, at => at)
  expect within(blobs, Blob { x: F64(x), y: F64(y), area: 1.0 }, F64(range)).list()
    == positions.filter(at => max((sorted[at].0 - x).abs(), (sorted[at].1 - y).abs()) <= range)
}
