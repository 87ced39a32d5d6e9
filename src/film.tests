const header = "frame,track,x,y,area\n"

fn film_of(text: Str) -> Film { parse(text, Picture { width: 100.0, height: 100.0 }, 5.0) }

fn refusal(text: Str) -> Text {
  _ = film_of(text) catch e { return e.message }
  "accepted"
}

test "rows in any order are gathered into tracks" {
  film = film_of(header + "3,10,1,2,30\n4,9,4,5,60\n2.0,b,7,8,90\n3,9,4,5,60\n")
  expect film.tracks.map(track => track.name) == ["b", "9", "10"]
  expect film.tracks[1].sightings.map(sighting => sighting.time) == [15.0, 20.0]
  expect film.first_frame == 2 and film.last_frame == 4
}

test "columns are found by name, and a time column is used" {
  film = film_of("Area\t Y\tX\tnote\tTRACK\ttime\tframe\r\n30\t2\t 1 \thm\ta\t7.5\t0\r\n")
  expect film.tracks[0].sightings
    == [Sighting { frame: 0, time: 7.5, blob: Blob { x: 1.0, y: 2.0, area: 30.0 } }]
}

test "columns that aren't used may share a name" {
  expect refusal("frame,track,x,y,area,Mean,{each("Mean", "mean")}\n0,a,1,1,9,5,6") == "accepted"
}

type Other = note | mean | blank

test "other columns change nothing, whatever their names and places" (others: List<(Other, u8)>) {
  var columns: List<(Text, Text)> = [
    ("frame", "3"),
    ("track", "a"),
    ("x", "1"),
    ("y", "2"),
    ("area", "9"),
    ("time", "7"),
  ]
  for (other, place) in others {
    name: Text = if other == :blank { "" } else { other.name }
    columns.insert(Int(place) % (columns.size + 1), (name, "{place}"))
  }

  text = [columns.map(column => column.0).join(","), columns.map(column => column.1).join(",")]
  expect film_of(text.join("\n")).tracks.map(track => (track.name, track.sightings))
    == [("a", [Sighting { frame: 3, time: 7.0, blob: Blob { x: 1.0, y: 2.0, area: 9.0 } }])]
}

test "a column that's used can't be there twice" {
  name = each("frame", "Track", "x", " y", "AREA", "time")
  expect refusal("frame,track,x,y,area,time,{name}\n0,a,1,1,9,0,1")
    == "line 1: two columns have the same name"
}

test "a bad row is refused with its line" {
  expect refusal(header + "0,a,1,1,9\n0,a,5,5,9") == "line 3: track a is in frame 0 twice"
  expect refusal(header + "{each("-1", "0.5")},a,1,1,9")
    == "line 2: frame has to be a whole number, from 0 up"
  expect refusal(header + "0, ,1,1,9") == "line 2: track is empty"
  expect refusal(header + "0,a,{each("", "one", "NaN", "inf", "1e300")},1,9")
    == "line 2: x has to be a number, from -1e15 to 1e15"
  expect refusal(header + "0,a\u{1b}b,1,1,9") == "line 2: track has a control character in it"
  expect refusal(header + "0,a,1,1,0") == "line 2: area has to be above 0"
  expect refusal(header + each("0,a,1,1", "0,a,1,1,9,9")).starts_with("line 2: ")
}

test "a center may be just outside the picture, but not the whole cell" {
  expect refusal(header + "0,a,-1,101,9") == "accepted"
  expect refusal(header + "0,a,1,110,9")
    == "line 2: 1, 110 is outside the picture, so check --width and --height"
}

test "a frame has one time, which is later than the frame before" {
  start = "frame,time,track,x,y,area\n1,10,a,1,1,9\n"
  expect refusal(start + "1,11,b,1,1,9") == "line 3: frame 1 has a different time on line 2"
  expect refusal(start + "0,10,b,1,1,9") == "line 2: frame 1 has to have a later time than frame 0"
}

test "a file needs its columns and a sighting" {
  expect refusal(each("", header)) == "there are no sightings"
  expect refusal("frame,track,x,y\n0,a,1,1").starts_with("there's no column called area")
}

test "damaged input is read or refused, and doesn't panic" (position: u16, new_byte: u8?) {
  var input = copy "frame,time,track,x,y,area\n0,0,\"a\",1.5,2,9\n1,5,a,1,2,1e1\n".bytes
  index = Int(position) % input.size
  if new_byte is some(byte) { input[index] = byte } else { input.truncate(index) }
  _ = refusal(input.utf8_lossy())
}
