// Reads the tracker's sightings, and gathers them into tracks.
import csv
import ./picture { Blob, Picture, largest_number }
import ./statistics { quantile }

pub type Frame = Int where 0 <= it <= 1_000_000_000_000_000

pub data Sighting { frame: Frame, time: F64, blob: Blob }

// All the sightings to which the tracker gave one number.
pub data Track { name: Text, sightings: List<Sighting> }
  where sightings.size > 0
    and every i in 1..sightings.size { sightings[i - 1].frame < sightings[i].frame }

pub spec fn share_a_frame(a: Track, b: Track) -> Bool {
  any one in a.sightings {
    any other in b.sightings { one.frame == other.frame }
  }
}

pub fn Track.is_seen_with(self, other: Track) -> Bool {
  claim result == share_a_frame(self, other)

  if @ends_before(other) or other.ends_before(self) { return false }
  @sightings.any(sighting => other.is_seen_in(sighting.frame))
}

fn Track.ends_before(self, other: Track) -> Bool {
  @sightings[@sightings.size - 1].frame < other.sightings[0].frame
}

fn Track.is_seen_in(self, frame: Frame) -> Bool {
  claim result == any sighting in @sightings { sighting.frame == frame }

  at = @sightings.partition_point(sighting => sighting.frame < frame)
  at < @sightings.size and @sightings[at].frame == frame
}

pub data Film {
  picture: Picture,
  tracks: List<Frozen<Track>>,  // In order of appearance, and then of name.
  first_frame: Frame,
  last_frame: Frame,
  usual_interval: F64?,  // The median time from one frame to the next, unless no two are in a row.
}

pub data BadInput { message: Text }

fn bad_line(line: Int, message: Str) -> BadInput { BadInput { message: "line {line}: {message}" } }

data Row { line: Int, track: Text, sighting: Sighting }

// The rows may come in any order. If there's no time column, frames are `interval` apart.
pub fn parse(text: Str, picture: Picture, interval: F64) -> Film {
  var rows = parse_rows(text, picture, interval) catch csv.ParseError(e) {
    fail bad_line(e.line, "{e.kind.message()}")
  }

  if rows.is_empty() { fail BadInput { message: "there are no sightings" } }

  rows.sort_by_int(row => row.sighting.frame)
  for i in 1..rows.size { check_times(rows[i - 1], rows[i]) }

  Film {
    picture,
    tracks: gather_tracks(rows),
    first_frame: rows[0].sighting.frame,
    last_frame: rows[rows.size - 1].sighting.frame,
    usual_interval: usual_interval(rows),
  }
}

// The rows are in order of frame.
fn usual_interval(rows: [Row]) -> F64? {
  var intervals = List<F64>()
  for i in 1..rows.size {
    (a, b) = (rows[i - 1].sighting, rows[i].sighting)
    if b.frame == a.frame + 1 { intervals.push(b.time - a.time) }
  }

  quantile(intervals, 0.5)
}

// Whether the clock ran for more than twice as long as the frames between the two account for.
pub fn Film.is_paused_between(self, earlier: Sighting, later: Sighting) -> Bool {
  @usual_interval is some(interval)
    and later.time - earlier.time > 2.0 * interval * F64(later.frame - earlier.frame)
}

fn parse_rows(text: Str, picture: Picture, interval: F64) -> List<Row> {
  var reader = csv.named_reader(text, csv.guess_separator(text))
  reader.rename_columns(name => name.trim().lower_ascii())

  var rows = List<Row>()
  while reader.next() { rows.push(parse_row(reader, picture, interval)) }
  rows
}

fn parse_row(reader: csv.Reader, picture: Picture, interval: F64) -> Row {
  line = reader.line
  frame = as_frame(number(reader, "frame"))
    else fail bad_line(line, "frame has to be a whole number, from 0 up")
  track = field(reader, "track")
  if track.is_empty() { fail bad_line(line, "track is empty") }
  if track.char_list().any(char => char.is_unsafe_to_print()) {
    fail bad_line(line, "track has a control character in it")
  }

  blob = Blob { x: number(reader, "x"), y: number(reader, "y"), area: number(reader, "area") }
  if blob.area <= 0.0 { fail bad_line(line, "area has to be above 0") }
  if not picture.shows(blob) {
    fail bad_line(line, "{blob.x}, {blob.y} is outside the picture, so check --width and --height")
  }

  time = if reader.get("time") is none { F64(frame) * interval } else { number(reader, "time") }
  Row { line, track, sighting: Sighting { frame, time, blob } }
}

fn field(reader: csv.Reader, column: Str) -> Text {
  value = reader.get(column) else fail BadInput {
    message: "there's no column called {column}, and frame, track, x, y and area are all needed",
  }

  value.trim()
}

fn number(reader: csv.Reader, column: Str) -> F64 {
  if field(reader, column).to_float() is some(value) and value.abs() <= largest_number {
    return value
  }

  fail bad_line(reader.line, "{column} has to be a number, from -1e15 to 1e15")
}

// Some trackers write frame 12 as 12.0.
fn as_frame(value: F64) -> Frame? {
  if value != value.floor() { return none }
  Frame.of(try value.to_int())
}

fn check_times(earlier: Row, later: Row) {
  (a, b) = (earlier.sighting, later.sighting)
  if a.frame == b.frame and a.time != b.time {
    fail bad_line(later.line, "frame {b.frame} has a different time on line {earlier.line}")
  }

  if a.frame < b.frame and a.time >= b.time {
    fail bad_line(later.line, "frame {b.frame} has to have a later time than frame {a.frame}")
  }
}

// The rows are in order of frame.
fn gather_tracks(rows: [Row]) -> List<Frozen<Track>> {
  var by_name = Map<Text, List<Sighting>>()
  for row in rows {
    edit sightings = by_name.get_or_insert(row.track, [])
    if sightings.last()?.frame == row.sighting.frame {
      fail bad_line(row.line, "track {row.track} is in frame {row.sighting.frame} twice")
    }

    sightings.push(row.sighting)
  }

  // Comparing the lengths of the names first puts 9 before 10.
  var tracks = by_name.map((name, sightings) => Frozen.of(Track { name, sightings }))
  tracks.sort_by(track => (track.sightings[0].frame, track.name.size, track.name[..]))
  tracks
}
