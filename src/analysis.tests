import ./scenes { analysis_of, moving, still }

// Each cell's tracks, origin and fate.
fn stories(rows: [Text]) -> List<Text> {
  found = analysis_of(rows)
  List.filled_by(found.cells().size, id => {
    "{found.cells()[id].track_names().join(">")} {found.origin(id).name} {found.fate(id).name}"
  })
}

// This keeps the film running from frame 0 to 40.
const bystander = still("z", 0, 40, 150, 150, 100)

test "a cell is followed through several new numbers" {
  expect stories([
    still("a", 0, 9, 50, 50, 100),
    still("b", 12, 19, 52, 50, 100),
    still("c", 20, 29, 52, 53, 100),
  ]) == ["a>b>c at_start at_end"]
}

test "a cell enters, crosses the picture and leaves" {
  expect stories([bystander, moving("a", 5, 29, 4, 50, 100, 8)])[1] == "a entered left"
}

test "a cell that shrinks before it vanishes died, and one that doesn't is lost" {
  healthy = still("a", 5, 19, 50, 50, 100)
  expect stories([bystander, healthy])[1..] == ["a appeared lost"]
  expect stories([bystander, healthy, "20,a,50,50,80\n21,a,50,50,60\n22,a,50,50,40\n"])[1..]
    == ["a appeared died"]
}

test "tracks that are seen together aren't joined through a third" {
  expect stories([
    still("a", 0, 9, 50, 50, 100),
    still("b", 11, 19, 50, 50, 100),
    still("c", 21, 40, 50, 50, 100),
    still("a", 30, 40, 150, 150, 100),
  ]) == ["a>b at_start lost", "c appeared at_end", "a appeared at_end"]
}
