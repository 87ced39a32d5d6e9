// Helpers that build small films for the tests. Each is 200 by 200, with frames 10 minutes apart.
import ./analysis { Analysis }
import ./film { Film }
import ./motion { Limits }
import ./picture { Picture }
import ./skips { Skips }
import ./verdicts { Verdict }

// The rows for something that stays at x, y from the first frame to the last.
pub fn still(track: Str, first: Int, last: Int, x: Int, y: Int, area: Int) -> Text {
  moving(track, first, last, x, y, area, 0)
}

// The same, but it adds `speed` to x in each frame.
pub fn moving(track: Str, first: Int, last: Int, x: Int, y: Int, area: Int, speed: Int) -> Text {
  var rows = ""
  for frame in first..=last {
    rows.add("{frame},{track},{x + speed * (frame - first)},{y},{area}\n")
  }

  rows
}

pub fn csv_of(rows: [Text]) -> Text { "frame,track,x,y,area\n" + rows.join("") }

pub fn film_of(rows: [Text]) -> Film {
  film.parse(csv_of(rows), Picture { width: 200.0, height: 200.0 }, 10.0)
}

pub fn analysis_of(rows: [Text]) -> Analysis { analysis.analyze(film_of(rows), Limits {}) }

// Track a divides in frame 10, and its daughter b in frame 30. The other daughter, c, lives on.
pub const grandmother = still("a", 0, 9, 50, 50, 200)
pub const aunt = still("c", 10, 40, 57, 50, 100)
pub const granddaughters = still("d", 30, 40, 43, 46, 55) + still("e", 30, 40, 43, 54, 55)

// The rows for part of b's life.
pub fn middle(track: Str, first: Int, last: Int) -> Text { still(track, first, last, 43, 50, 100) }

// The same film, with a time for each frame.
pub fn film_on_clock(rows: [Text], clock: [Int]) -> Film {
  var text = "time,frame,track,x,y,area\n"
  for row in rows.join("").lines() { text.add("{clock[frame_of(row)]},{row}\n") }
  film.parse(text, Picture { width: 200.0, height: 200.0 }, 1.0)
}

pub fn frame_of(row: Str) -> Int {
  row.cut(',').0.to_int() else panic("a row begins with its frame")
}

// A film whose frames are 1 apart, in which a cell may move 6.
pub fn counted_analysis(rows: [Text], max_gap: film.Frame = 3) -> Analysis {
  counted = film.parse(csv_of(rows), Picture { width: 200.0, height: 200.0 }, 1.0)
  analysis.analyze(counted, Limits { max_gap, max_step: 6.0 })
}

// The line of a mother of area 200 at x, 100. Tracks d and e are born in frame `born`, and d grows
// for `life` frames and divides into f and g. Each name ends with the tag.
pub fn offspring(tag: Str, x: Int, born: Int, life: Int, last: Int) -> Text {
  var rows = still("e{tag}", born, last, x + 6, 100, 100)
  for age in 0..life {
    rows.add(still("d{tag}", born + age, born + age, x - 6, 100, 100 + 100 * age / life))
  }

  rows
    + still("f{tag}", born + life, last, x - 6, 94, 100)
    + still("g{tag}", born + life, last, x - 6, 106, 100)
}

// Three mothers divide in frame 10, and a daughter of each lives for 10, 20 and 25 frames.
pub const three_families = still("c1", 0, 9, 40, 100, 200)
  + offspring("1", 40, 10, 10, 39)
  + still("c2", 0, 9, 100, 100, 200)
  + offspring("2", 100, 10, 20, 39)
  + still("c3", 0, 9, 160, 100, 200)
  + offspring("3", 160, 10, 25, 39)

// The rows for something that stays at x, y, and adds `growth` to its area in each frame.
pub fn growing(track: Str, first: Int, last: Int, x: Int, y: Int, area: Int, growth: Int) -> Text {
  var rows = ""
  for frame in first..=last {
    rows.add("{frame},{track},{x},{y},{area + growth * (frame - first)}\n")
  }

  rows
}

// Sisters d and e touch as p, and come out as q and r, where it's unclear who is who. Then q
// divides. Far from them, z jumps and goes on as y.
pub const touching_sisters = still("z", 0, 2, 30, 30, 100)
  + still("y", 3, 32, 35, 30, 100)
  + still("m", 0, 5, 100, 100, 200)
  + still("d", 6, 10, 94, 100, 100)
  + still("e", 6, 10, 106, 100, 100)
  + still("p", 11, 13, 100, 100, 200)
  + growing("q", 14, 23, 101, 94, 100, 10)
  + still("r", 14, 32, 99, 106, 100)
  + still("f", 24, 32, 95, 92, 100)
  + still("g", 24, 32, 107, 92, 100)

pub const verdict_header = "kind,from_frame,to_frame,from_tracks,to_tracks,was,verdict\n"

// The first of these is on line 2 of seen.csv.
pub fn verdicts_of(lines: [Text]) -> List<Verdict> {
  verdicts.parse("seen.csv", verdict_header + lines.join("\n"))
}

// As `counted_analysis`, with these rows of verdicts.
pub fn checked_analysis(rows: [Text], lines: [Text], max_gap: film.Frame = 3) -> Analysis {
  counted = film.parse(csv_of(rows), Picture { width: 200.0, height: 200.0 }, 1.0)
  analysis.analyze(counted, Limits { max_gap, max_step: 6.0 }, verdicts_of(lines))
}

pub fn skips_of(list: Str) -> Skips { Skips.read(list) else panic("it's a list of frames") }

// As `checked_analysis`, with the frames in this list skipped.
pub fn skipping(list: Str, rows: [Text], lines: [Text] = [], max_gap: film.Frame = 3) -> Analysis {
  counted = film.parse(csv_of(rows), Picture { width: 200.0, height: 200.0 }, 1.0, skips_of(list))
  analysis.analyze(counted, Limits { max_gap, max_step: 6.0 }, verdicts_of(lines))
}

// Cells a and b swim past each other while they're missed for three frames, and go on as c and d.
// Cell a was born 20 frames before it divides, and b divides ten frames later.
pub const passing_swimmers = moving("m", 0, 9, 20, 91, 200, 3)
  + moving("a", 10, 19, 50, 97, 100, 3)
  + moving("s", 10, 34, 50, 85, 100, 3)
  + moving("b", 0, 19, 146, 103, 100, -3)
  + moving("c", 23, 29, 89, 97, 100, 3)
  + moving("d", 23, 39, 77, 103, 100, -3)
  + moving("e", 30, 34, 106, 97, 50, 3)
  + moving("f", 30, 34, 114, 97, 50, 3)
  + moving("g", 40, 44, 22, 103, 50, -3)
  + moving("h", 40, 44, 30, 103, 50, -3)
