// Reads the tracker's sightings, and gathers them into tracks.
import ./picture { Blob, Length, Picture, largest_number }
import ./sheet { BadInput, Sheet, bad_line }
import ./skips { Skips }
import ./statistics { quantile }
import ./stretches { Span, counted_time, slow_and_steady }

pub type Frame = Int where 0 <= it <= 1_000_000_000_000_000

// This has room for the last frame at the longest interval.
pub type Time = F64 where -1e30 <= it <= 1e30

pub data Sighting { frame: Frame, time: Time, blob: Blob }

// The sightings to which the tracker gave one number. Of those that are skipped, a track that's
// followed has only the frames, so that their places and sizes can't decide anything.
pub data Track { name: Text, sightings: List<Sighting>, skipped_frames: List<Frame> = [] }
  where sightings.size > 0
    and (every i in 1..sightings.size { sightings[i - 1].frame < sightings[i].frame })
    and every i in 1..skipped_frames.size { skipped_frames[i - 1] < skipped_frames[i] }

pub spec fn share_a_frame(a: Track, b: Track) -> Bool {
  share_a_skipped_one = any frame in a.skipped_frames { b.skipped_frames.has(frame) }
  share_a_skipped_one or any one in a.sightings {
    any other in b.sightings { one.frame == other.frame }
  }
}

pub fn Track.is_seen_with(self, other: Track) -> Bool {
  claim result == share_a_frame(self, other)

  if @ends_before(other) or other.ends_before(self) { return false }
  @sightings.any(sighting => other.is_seen_in(sighting.frame))
    or @skipped_frames.any(frame => other.is_skipped_in(frame))
}

// Whether the two share one of the frames from `first` to `last` that aren't skipped.
pub fn Track.is_seen_with_in(self, other: Track, first: Int, last: Int) -> Bool {
  @sightings_in(first, last).any(sighting => other.is_seen_in(sighting.frame))
}

pub fn Track.sightings_in(self, first: Int, last: Int) -> [Sighting] {
  start = @sightings.partition_point(sighting => sighting.frame < first)
  end = @sightings.partition_point(sighting => sighting.frame <= last)
  @sightings[start..end]
}

// These two may be skipped frames.
pub fn Track.first_frame(self) -> Frame {
  first = @sightings[0].frame
  min(first, @skipped_frames.first() else first)
}

pub fn Track.last_frame(self) -> Frame {
  last = @sightings[@sightings.size - 1].frame
  max(last, @skipped_frames.last() else last)
}

fn Track.ends_before(self, other: Track) -> Bool { @last_frame() < other.first_frame() }

fn Track.is_seen_in(self, frame: Frame) -> Bool {
  claim result == any sighting in @sightings { sighting.frame == frame }

  at = @sightings.partition_point(sighting => sighting.frame < frame)
  at < @sightings.size and @sightings[at].frame == frame
}

fn Track.is_skipped_in(self, frame: Frame) -> Bool {
  claim result == @skipped_frames.has(frame)

  at = @skipped_frames.partition_point(skipped => skipped < frame)
  at < @skipped_frames.size and @skipped_frames[at] == frame
}

pub type Film {
  pub readonly picture: Picture,
  pub readonly tracks: List<Frozen<Track>>,  // In order of appearance, and then of name.
  pub readonly skips: Skips,
  pub readonly skipped: List<Frozen<Track>>,  // The sightings in those frames, in the same order.
  // The first and last frames that have a sighting and aren't skipped.
  pub readonly first_frame: Frame,
  pub readonly last_frame: Frame,
  pub readonly file_frames: (Frame, Frame),  // The first and last of all.
  // The median time from one frame to the next, unless no two are in a row.
  pub readonly usual_interval: F64?,
  slow_spans: List<Span>,  // Those in a steady stretch that's slower than usual, in order.
}
  // So a name and a frame pick out one sighting.
  claim have_own_names(@tracks)
  claim every one in @tracks {
    every other in @tracks { share_a_clock(one.value, other.value) }
  }
  claim every track in @tracks {
    every sighting in track.sightings { not @skips.has(sighting.frame) }
  }
  claim every track in @skipped {
    every sighting in track.sightings { @skips.has(sighting.frame) }
  }
  claim know_their_frames(@tracks, @skipped)

pub spec fn have_own_names(tracks: [Frozen<Track>]) -> Bool {
  every j in 0..tracks.size {
    every i in 0..j { tracks[i].name != tracks[j].name }
  }
}

// A frame has one time, and a later frame has a later one.
pub spec fn are_in_step(a: Sighting, b: Sighting) -> Bool {
  (a.frame != b.frame or a.time == b.time) and (a.frame >= b.frame or a.time < b.time)
}

pub spec fn share_a_clock(a: Track, b: Track) -> Bool {
  every one in a.sightings {
    every other in b.sightings { are_in_step(one, other) }
  }
}

data Row { line: Int, track: Text, sighting: Sighting }

// The rows may come in any order. If there's no time column, frames are `interval` apart.
pub fn parse(text: Str, picture: Picture, interval: Length, skips: Skips = Skips.new()) -> Film {
  var sheet = Sheet.new(text, used_columns), rows = List<Row>()
  while sheet.next() { rows.push(parse_row(sheet, picture, interval)) }
  film_from(rows, picture, skips)
}

// Every row is in its track, and the tracks hold nothing else, and nothing twice.
spec fn hold_just(tracks: [Frozen<Track>], rows: [Row]) -> Bool {
  none_is_dropped = every row in rows {
    any track in tracks {
      track.name == row.track and is_among(row.sighting, track.sightings)
    }
  }

  none_is_made_up = every track in tracks {
    every sighting in track.sightings { is_read(track.name, sighting, rows) }
  }

  none_is_dropped and none_is_made_up and tracks.sum(track => track.sightings.size) == rows.size
}

spec fn is_read(name: Str, sighting: Sighting, rows: [Row]) -> Bool {
  any row in rows { row.track == name and identical(row.sighting, sighting) }
}

// Each track has the frames of its skipped sightings, and no others.
spec fn know_their_frames(tracks: [Frozen<Track>], skipped: [Frozen<Track>]) -> Bool {
  every track in tracks {
    every frame: Frame {
      track.skipped_frames.has(frame) == any rest in skipped {
        rest.name == track.name and any sighting in rest.sightings { sighting.frame == frame }
      }
    }
  }
}

fn film_from(take rows: List<Row>, picture: Picture, skips: Skips) -> Film {
  claim if succeeds {
    hold_just(result.tracks + result.skipped, old rows) and identical(result.skips, skips)
  }

  if rows.is_empty() { fail BadInput { message: "there are no sightings" } }

  rows.sort_by_int(row => row.sighting.frame)
  check_clock(rows)

  // The clock goes by all of the rows.
  file_frames = (rows[0].sighting.frame, rows[rows.size - 1].sighting.frame)
  spans = spans_of(rows)
  in_a_row = spans.filter(span => span.frames() == 1)
  usual_interval = quantile(in_a_row.map(span => span.interval()), 0.5)

  spec all = rows
  skipped_rows = take_skipped(edit rows, skips)
  skipped = gather_tracks(skipped_rows, [])
  if rows.is_empty() {
    fail BadInput { message: "every sighting is in a skipped frame" }
  }

  tracks = gather_tracks(rows, skipped)
  proof both_hold_all(tracks, skipped, rows, skipped_rows, all)
  Film {
    picture,
    tracks,
    skips,
    skipped,
    first_frame: rows[0].sighting.frame,
    last_frame: rows[rows.size - 1].sighting.frame,
    file_frames,
    usual_interval,
    slow_spans: usual_interval.map(usual => slow_and_steady(spans, usual)) else [],
  }
}

// Removes and returns the rows that are in skipped frames.
fn take_skipped(edit rows: List<Row>, skips: Skips) -> List<Row> {
  claim are_parts_of(rows, result, old rows)
  claim every row in rows { not skips.has(row.sighting.frame) }
  claim every row in result { skips.has(row.sighting.frame) }

  proof each_is_skipped_or_not(rows, skips)
  skipped = rows.filter(row => skips.has(row.sighting.frame))
  prove skipped.size == rows.count(row => skips.has(row.sighting.frame))
  rows.retain(row => not skips.has(row.sighting.frame))
  skipped
}

proof fn each_is_skipped_or_not(rows: [Row], skips: Skips) {
  claim rows.count(row => skips.has(row.sighting.frame))
      + rows.count(row => not skips.has(row.sighting.frame))
    == rows.size

  if rows.size > 0 { each_is_skipped_or_not(rows[..rows.size - 1], skips) }
}

spec fn are_parts_of(one: [Row], other: [Row], all: [Row]) -> Bool {
  one.size + other.size == all.size
    and (every row in all {
      is_read(row.track, row.sighting, one) or is_read(row.track, row.sighting, other)
    })
    and (every row in one { is_read(row.track, row.sighting, all) })
    and every row in other { is_read(row.track, row.sighting, all) }
}

proof fn both_hold_all(
  a: [Frozen<Track>],
  b: [Frozen<Track>],
  one: [Row],
  other: [Row],
  all: [Row],
) {
  require hold_just(a, one), hold_just(b, other), are_parts_of(one, other, all)
  claim hold_just(a + b, all)
}

// How many tracks the file has, even if they're only in skipped frames.
pub fn Film.track_count(self) -> Int {
  @tracks.count(track => track.skipped_frames.is_empty()) + @skipped.size
}

// The rows are in order of frame.
fn spans_of(rows: [Row]) -> List<Span> {
  var spans = List<Span>()
  for i in 1..rows.size {
    (start, end) = (rows[i - 1].sighting, rows[i].sighting)
    if start.frame < end.frame { spans.push(Span { start, end }) }
  }

  spans
}

// Whether the clock ran for more than twice as long as the frames between the two account for.
pub fn Film.is_paused_between(self, earlier: Sighting, later: Sighting) -> Bool {
  @takes_longer_than(earlier, later, 2 * (later.frame - earlier.frame))
}

// Whether the clock shows a stop in which more than `max_gap` frames could have been taken. An
// uneven clock is always allowed one.
pub fn Film.is_stopped_between(self, earlier: Sighting, later: Sighting, max_gap: Frame) -> Bool {
  @takes_longer_than(earlier, later, later.frame - earlier.frame + max(max_gap, 1))
}

// An interval in a steady stretch counts as no longer than a usual one. The plain time is tried
// first, as that's quicker and nearly always settles it.
fn Film.takes_longer_than(self, earlier: Sighting, later: Sighting, usual_intervals: Int) -> Bool {
  usual = @usual_interval else return false
  allowed = usual * F64(usual_intervals)
  later.time - earlier.time > allowed and counted_time(earlier, later, @slow_spans, usual) > allowed
}

const used_columns: List<Text> = ["frame", "track", "x", "y", "area", "time"]

fn parse_row(sheet: Sheet, picture: Picture, interval: Length) -> Row {
  line = sheet.line()
  frame = as_frame(number(sheet, "frame"))
    else fail bad_line(line, "frame has to be a whole number, from 0 up")
  track = field(sheet, "track")
  if track.is_empty() { fail bad_line(line, "track is empty") }
  if track.char_list().any(char => char.is_unsafe_to_print()) {
    fail bad_line(line, "track has a control character in it")
  }

  blob = Blob { x: number(sheet, "x"), y: number(sheet, "y"), area: number(sheet, "area") }
  if blob.area <= 0.0 { fail bad_line(line, "area has to be above 0") }
  if not picture.shows(blob) {
    fail bad_line(line, "{blob.x}, {blob.y} is outside the picture, so check --width and --height")
  }

  time = if sheet.get("time") is none { F64(frame) * interval } else { number(sheet, "time") }
  Row { line, track, sighting: Sighting { frame, time, blob } }
}

fn field(sheet: Sheet, column: Str) -> Text {
  sheet.get(column) else fail BadInput {
    message: "there's no column called {column}, and frame, track, x, y and area are all needed",
  }
}

fn number(sheet: Sheet, column: Str) -> F64 {
  if field(sheet, column).to_float() is some(value) and value.abs() <= largest_number {
    return value
  }

  fail bad_line(sheet.line(), "{column} has to be a number, from -1e15 to 1e15")
}

// Some trackers write frame 12 as 12.0.
pub fn as_frame(value: F64) -> Frame? {
  if value != value.floor() { return none }
  Frame.of(try value.to_int())
}

fn check_clock(rows: [Row]) {
  proved require every j in 0..rows.size {
    every i in 0..j { rows[i].sighting.frame <= rows[j].sighting.frame }
  }

  claim if succeeds {
    every one in rows {
      every other in rows { are_in_step(one.sighting, other.sighting) }
    }
  }

  for i in 1..rows.size { check_times(rows[i - 1], rows[i]) }
}

fn check_times(earlier: Row, later: Row) {
  (a, b) = (earlier.sighting, later.sighting)
  if a.frame == b.frame and a.time != b.time {
    fail bad_line(later.line, "frame {b.frame} has a different time on line {earlier.line}")
  }

  if a.frame < b.frame and a.time >= b.time {
    fail bad_line(later.line, "frame {b.frame} has to have a later time than frame {a.frame}")
  }
}

// The rows are in order of frame. `skipped` has the same tracks' other sightings.
fn gather_tracks(rows: [Row], skipped: [Frozen<Track>]) -> List<Frozen<Track>> {
  proved require have_own_names(skipped)
  claim if succeeds { hold_just(result, rows) and have_own_names(result) }
  claim if succeeds { know_their_frames(result, skipped) }

  var tracks = as_tracks(group_by_track(rows), frames_by_name(skipped))

  // Comparing the lengths of the names first puts 9 before 10.
  tracks.sort_by(track => (track.sightings[0].frame, track.name.size, track.name[..]))
  tracks
}

spec fn is_among(sighting: Sighting, sightings: [Sighting]) -> Bool {
  any other in sightings { identical(other, sighting) }
}

fn group_by_track(rows: [Row]) -> Map<Text, List<Sighting>> {
  claim if succeeds {
    every row in rows {
      result.get(row.track) is some(own) and is_among(row.sighting, own)
    }
  }

  claim if succeeds {
    every name, own in result {
      every sighting in own { is_read(name, sighting, rows) }
    }
  }

  claim if succeeds {
    result.entry_list().sum(entry => entry.value.size) == rows.size
  }

  var by_name = Map<Text, List<Sighting>>()
  for at, row in rows {
    invariant every done in rows[..at] {
      by_name.get(done.track) is some(own) and is_among(done.sighting, own)
    }

    invariant every name, own in by_name {
      every sighting in own { is_read(name, sighting, rows) }
    }

    invariant by_name.entry_list().sum(entry => entry.value.size) == at

    edit sightings = by_name.get_or_insert(row.track, [])
    if sightings.last()?.frame == row.sighting.frame {
      fail bad_line(row.line, "track {row.track} is in frame {row.sighting.frame} twice")
    }

    sightings.push(row.sighting)
  }

  by_name
}

fn frames_by_name(tracks: [Frozen<Track>]) -> Map<Text, List<Frame>> {
  Map.of(tracks, track => (track.name, track.sightings.map(sighting => sighting.frame)))
}

fn as_tracks(
  by_name: Map<Text, List<Sighting>>,
  skipped: Map<Text, List<Frame>>,
) -> List<Frozen<Track>> {
  claim result.size == by_name.size
  claim every i, entry in by_name.entry_list() {
    result[i].name == entry.key and identical(result[i].sightings, entry.value)
  }

  claim every track in result { track.skipped_frames == (skipped.get(track.name) else []) }

  claim result.sum(track => track.sightings.size)
    == by_name.entry_list().sum(entry => entry.value.size)

  var tracks = List<Frozen<Track>>()
  for name, sightings in by_name {
    tracks.push(Frozen.of(Track { name, sightings, skipped_frames: skipped.get(name) else [] }))
  }

  tracks
}
