// Helpers that build and analyze small films, and the families that several tests use.
import ./analysis { Analysis }
import ./film { Film, Frame }
import ./motion { Limits, Ratio }
import ./picture { Length, Picture }
import ./skips { Skips }
import ./verdicts { Verdict }

// The rows for something that stays at x, y from the first frame to the last.
pub fn still(track: Str, first: Int, last: Int, x: Int, y: Int, area: Int) -> Text {
  moving(track, first, last, x, y, area, 0)
}

// The same, but it adds `speed` to x in each frame.
pub fn moving(track: Str, first: Int, last: Int, x: Int, y: Int, area: Int, speed: Int) -> Text {
  var rows = ""
  for frame in first..=last {
    rows.add("{frame},{track},{x + speed * (frame - first)},{y},{area}\n")
  }

  rows
}

// The rows for something that stays at x, y, and adds `growth` to its area in each frame.
pub fn growing(track: Str, first: Int, last: Int, x: Int, y: Int, area: Int, growth: Int) -> Text {
  var rows = ""
  for frame in first..=last {
    rows.add("{frame},{track},{x},{y},{area + growth * (frame - first)}\n")
  }

  rows
}

// The rows one at a time, each with its line break.
pub fn lines_of(rows: [Text]) -> List<Text> { rows.join("").lines().map(line => "{line}\n") }

pub fn frame_of(row: Str) -> Int {
  row.cut(',').0.to_int() else panic("a row begins with its frame")
}

// With a clock, which has the time of each frame, there's a time column too.
pub fn csv_of(rows: [Text], clock: List<Int>? = none) -> Text {
  times = clock else return "frame,track,x,y,area\n" + rows.join("")
  "time,frame,track,x,y,area\n" + lines_of(rows).map(row => "{times[frame_of(row)]},{row}").join("")
}

pub fn skips_of(list: Str) -> Skips { Skips.read(list) else panic("it's a list of frames") }

const verdict_header = "kind,from_frame,to_frame,from_tracks,to_tracks,was,verdict\n"

// The first of these is on line 2 of seen.csv.
pub fn verdicts_of(lines: [Text]) -> List<Verdict> {
  verdicts.parse("seen.csv", verdict_header + lines.join("\n"))
}

// How a film was taken, and the options that it's analyzed with. The defaults are the command's
// own, in a picture of 200 by 200.
pub data Setup {
  width: Length = 200.0,
  height: Length = 200.0,
  interval: Length = 1.0,
  clock: List<Int>? = none,
  max_gap: Frame = 3,
  max_step: Length? = none,
  max_size_ratio: Ratio = 1.5,
  max_division_gap: Frame = 0,
}

// `skip` is a list as for --skip-frames, or is empty if no frame is skipped.
pub fn Setup.film(self, rows: [Text], skip: Str = "") -> Film {
  skips = if skip.is_empty() { Skips.new() } else { skips_of(skip) }
  film.parse(csv_of(rows, @clock), Picture { width: @width, height: @height }, @interval, skips)
}

// `verdicts` has rows as for `verdicts_of`.
pub fn Setup.analyze(self, rows: [Text], verdicts: [Text] = [], skip: Str = "") -> Analysis {
  limits = Limits {
    max_gap: @max_gap,
    max_step: @max_step,
    max_size_ratio: @max_size_ratio,
    max_division_gap: @max_division_gap,
  }

  analysis.analyze(@film(rows, skip), limits, verdicts_of(verdicts))
}

// Why the rows or the verdicts are refused, or else "accepted".
pub fn Setup.refusal(self, rows: [Text], verdicts: [Text] = [], skip: Str = "") -> Text {
  _ = @analyze(rows, verdicts, skip) catch e { return e.message }
  "accepted"
}

// Track a divides in frame 10, and its daughter b in frame 30. The other daughter, c, lives on.
pub const grandmother = still("a", 0, 9, 50, 50, 200)
pub const aunt = still("c", 10, 40, 57, 50, 100)
pub const granddaughters = still("d", 30, 40, 43, 46, 55) + still("e", 30, 40, 43, 54, 55)

// The rows for part of b's life.
pub fn middle(track: Str, first: Int, last: Int) -> Text { still(track, first, last, 43, 50, 100) }

// The line of a mother of area 200 at x, 100. Tracks d and e are born in frame `born`, and d grows
// for `life` frames and divides into f and g. Each name ends with the tag.
pub fn offspring(tag: Str, x: Int, born: Int, life: Int, last: Int) -> Text {
  var rows = still("e{tag}", born, last, x + 6, 100, 100)
  for age in 0..life {
    rows.add(still("d{tag}", born + age, born + age, x - 6, 100, 100 + 100 * age / life))
  }

  rows
    + still("f{tag}", born + life, last, x - 6, 94, 100)
    + still("g{tag}", born + life, last, x - 6, 106, 100)
}

// Three mothers divide in frame 10, and a daughter of each lives for 10, 20 and 25 frames.
pub const three_families = still("c1", 0, 9, 40, 100, 200)
  + offspring("1", 40, 10, 10, 39)
  + still("c2", 0, 9, 100, 100, 200)
  + offspring("2", 100, 10, 20, 39)
  + still("c3", 0, 9, 160, 100, 200)
  + offspring("3", 160, 10, 25, 39)

// Sisters d and e touch as p, and come out as q and r, where it's unclear who is who. Then q
// divides. Far from them, z jumps and goes on as y.
pub const touching_sisters = still("z", 0, 2, 30, 30, 100)
  + still("y", 3, 32, 35, 30, 100)
  + still("m", 0, 5, 100, 100, 200)
  + still("d", 6, 10, 94, 100, 100)
  + still("e", 6, 10, 106, 100, 100)
  + still("p", 11, 13, 100, 100, 200)
  + growing("q", 14, 23, 101, 94, 100, 10)
  + still("r", 14, 32, 99, 106, 100)
  + still("f", 24, 32, 95, 92, 100)
  + still("g", 24, 32, 107, 92, 100)

// Cells a and b swim past each other while they're missed for three frames, and go on as c and d.
// Cell a was born 20 frames before it divides, and b divides ten frames later.
pub const passing_swimmers = moving("m", 0, 9, 20, 91, 200, 3)
  + moving("a", 10, 19, 50, 97, 100, 3)
  + moving("s", 10, 34, 50, 85, 100, 3)
  + moving("b", 0, 19, 146, 103, 100, -3)
  + moving("c", 23, 29, 89, 97, 100, 3)
  + moving("d", 23, 39, 77, 103, 100, -3)
  + moving("e", 30, 34, 106, 97, 50, 3)
  + moving("f", 30, 34, 114, 97, 50, 3)
  + moving("g", 40, 44, 22, 103, 50, -3)
  + moving("h", 40, 44, 30, 103, 50, -3)
