// Rule 5 for a pair that keeps moving while it's lost.
import random
import ./analysis { Analysis }
import ./scenes { Setup }
import ./summaries { division_count }

type Speed = Int where -4 <= it <= 4
type Seen = Int where 1 <= it <= 12
type Missed = Int where 4 <= it <= 60
type Skipped = Int where 0 <= it <= 30

// What the tracker does just before it loses the clump.
type Stumble = nothing | misses_a_frame | renumbers

// Among `wanderers`, the film's cells as a whole don't keep their course.
data Drift {
  dx: Speed,
  dy: Speed,
  seen: Seen,
  stumble: Stumble,
  missed: Missed,
  skipped: Skipped,
  has_wanderers: Bool,
}

// The rows for something that drifts with the pair, this far to the right of it.
fn Drift.rows(self, track: Str, first: Int, last: Int, right: Int, area: Int) -> Text {
  var rows = ""
  for frame in first..=last {
    rows.add("{frame},{track},{1000 + right + @dx * frame},{1000 + @dy * frame},{area}\n")
  }

  rows
}

fn Drift.last_seen(self) -> Int { 9 + @seen }

fn Drift.back(self) -> Int { @last_seen() + @missed + @skipped + 1 }

// Cells a and b touch as k, which is then lost.
fn Drift.lost_pair(self) -> Text {
  last = @last_seen()
  before = if @stumble == :misses_a_frame { last - 2 } else { last - 1 }
  @rows("a", 0, 9, -6, 100)
    + @rows("b", 0, 9, 6, 100)
    + @rows("k", 10, before, 0, 200)
    + @rows(if @stumble == :renumbers { "j" } else { "k" }, last, last, 0, 200)
}

// Something as large turns up, and is two after 12 frames.
fn Drift.comer(self, right: Int) -> Text {
  parted = @back() + 12
  @rows("z", @back(), parted - 1, right, 200)
    + @rows("c", parted, parted + 9, right - 6, 100)
    + @rows("d", parted, parted + 9, right + 6, 100)
}

fn wanderers() -> Text {
  var rng = random.new(1), rows = ""
  for cell in 0..20 {
    for frame in 0..30 {
      rows.add("{frame},w{cell},{50 + 60 * cell + rng.below(5)},{50 + rng.below(5)},100\n")
    }
  }

  rows
}

fn Drift.analysis_with(self, comer: Text) -> Analysis {
  rows = [@lost_pair(), comer, if @has_wanderers { wanderers() } else { "" }]
  skip: Text = if @skipped == 0 { "" } else { "{@back() - @skipped}-{@back() - 1}" }
  Setup { width: 3000.0, height: 2000.0 }.analyze(rows, skip: skip)
}

test "a pair that's back on its course hasn't divided" (drift: Drift) {
  found = drift.analysis_with(drift.comer(0))
  expect division_count(found) == 0
  expect found.stitched.from_clump.size == 2
}

test "nor has one that's back where it was" (drift: Drift) {
  waited = Drift { ..drift, dx: 0, dy: 0 }.comer(drift.dx * drift.last_seen())
  expect division_count(Drift { ..drift, dy: 0 }.analysis_with(waited)) == 0
}

test "a newcomer that's far from both places is a new cell" (drift: Drift) {
  found = drift.analysis_with(drift.comer(if drift.dx < 0 { -60 } else { 60 }))
  expect division_count(found) == 1 and found.doubts.all(doubt => doubt.kind != :division)
}

const steady = Drift {
  dx: 4,
  dy: 0,
  seen: 12,
  stumble: :nothing,
  missed: 40,
  skipped: 0,
  has_wanderers: false,
}

test "so is one that's on the clump's path, but not where it should be by then" {
  expect division_count(steady.analysis_with(steady.comer(each(-80, 80)))) == 1
}

test "a pair that turned just before it was lost is known where it was then heading" {
  turn = "22,k,1084,1004,200\n23,k,1084,1008,200\n"
  back = scenes.still("z", 63, 74, 1084, 1160, 200)
  parted = scenes.still("c", 75, 84, 1078, 1160, 100) + scenes.still("d", 75, 84, 1090, 1160, 100)
  swimmers = List.filled_by(40, at => steady.rows("s{at}", 0, 60, 300 + 30 * at, 100))
  expect division_count(steady.analysis_with(turn + back + parted + swimmers.join(""))) == 0
}

test "a pair is known on its course however often others turn up meanwhile" {
  specks = List.filled_by(60, frame => "{frame},s{frame},{40 * frame},1900,100\n")
  drift = Drift { ..steady, dx: each(-4, 1, 4), dy: each(0, 3), missed: each(4..=40) }
  expect division_count(drift.analysis_with(drift.comer(0) + specks.join(""))) == 0
}
