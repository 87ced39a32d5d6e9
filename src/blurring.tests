// Skips generated frames of generated films, and checks that the junk in them decides nothing.
import csv
import random
import ./analysis { Analysis }
import ./report
import ./rules { Few, Stint, expect_rules_in, rows_of }
import ./scenes { Setup, frame_of, lines_of, still }
import ./tables

const setup = Setup { interval: 10.0 }

type Start = Int where 0 <= it < 40
pub data Blur { start: Start, extra: Few }

fn is_blurred(frame: Int, blurs: [Blur]) -> Bool {
  blurs.any(blur => blur.start <= frame <= blur.start + blur.extra)
}

// Frame 99 is never skipped, so there's always a sighting left.
const last_row = still("z", 99, 99, 150, 150, 100)

// The blurs as a list of frames to skip.
pub fn list_of(blurs: [Blur]) -> Text {
  blurs.map(blur => "{blur.start}-{blur.start + blur.extra}").join(",")
}

// All that's printed, apart from the sightings and the counts in the report's opening lines.
fn findings(found: Analysis) -> List<Text> {
  lines = report.text(found).lines().filter(line => not line.starts_with("Skipped"))
  [
    lines[1..].join("\n"),
    tables.cells(found),
    tables.times(found),
    tables.doubts(found),
    tables.checklist(found),
  ]
}

data SightingRow { cell: Int?, frame: Int }
SightingRow is csv.Csv

test "the rules hold, and no cell is seen in a skipped frame" (
  strays: List<Stint>,
  drawn: List<Blur>,
) {
  (rows, blurs) =
    (lines_of([scenes.touching_sisters, last_row] + rows_of(strays)), drawn.first_items(4))
  found = setup.analyze(rows, skip: list_of(blurs))
  expect_rules_in(found, rows)
  for row in csv.decode<SightingRow>(tables.sightings(found), ',') {
    expect row.cell is none or not is_blurred(row.frame, blurs)
  }
}

test "other places and sizes in skipped frames change nothing" (
  strays: List<Stint>,
  drawn: List<Blur>,
  seed: u32,
) {
  (rows, blurs) =
    (lines_of([scenes.three_families, last_row] + rows_of(strays)), drawn.first_items(4))
  var rng = random.new(Int(seed))
  changed = rows.map(row => {
    frame = frame_of(row)
    if not is_blurred(frame, blurs) { return copy row }
    track = row.split(',').get(1) else panic("a row has a track")
    still(track, frame, frame, rng.below(200), rng.below(200), 1 + rng.below(900))
  })

  expect findings(setup.analyze(changed, skip: list_of(blurs)))
    == findings(setup.analyze(rows, skip: list_of(blurs)))
}

test "junk under numbers of its own is as good as no rows" (
  strays: List<Stint>,
  drawn: List<Blur>,
) {
  (rows, blurs) =
    (lines_of([scenes.three_families, last_row] + rows_of(strays)), drawn.first_items(4))
  kept = rows.filter(row => not is_blurred(frame_of(row), blurs))
  junk = rows.filter(row => is_blurred(frame_of(row), blurs)).map(row => {
    "{frame_of(row)},junk{row.cut(',').1 else panic("a row has a track")}"
  })

  expect findings(setup.analyze(kept + junk, skip: list_of(blurs)))
    == findings(setup.analyze(kept, skip: list_of(blurs)))
}

// A hundred strays are over before frame 1000.
test "skipping a frame that's outside the film changes nothing" (strays: List<Stint>) {
  rows = [scenes.touching_sisters] + rows_of(strays.first_items(100))
  expect findings(setup.analyze(rows, skip: "1000")) == findings(setup.analyze(rows))
}

pub type Glimpse = seen | renumbered | missed | skipped

// The slow model walks through the frames, and counts those that the cell has been missing from.
test "a lone cell is lost exactly when it's missed for too long" (
  frames: List<Glimpse>,
  max_gap: Few,
) {
  var rows: List<Text> = [still("0", 0, 0, 50, 50, 100)], skipped = List<Text>(), track = 0
  var lives: List<(Int, Int)> = [(0, 0)], missing = 0
  for at, glimpse in frames {
    frame = at + 1
    match glimpse {
      :missed => missing += 1
      :skipped => {
        skipped.push("{frame}")
        rows.push(still("{track}", frame, frame, 150, 20, 700))
      }
      :seen | :renumbered => {
        if glimpse == :renumbered { track += 1 }
        rows.push(still("{track}", frame, frame, 50, 50, 100))
        if missing > max_gap { lives.push((frame, frame)) } else { lives[lives.size - 1].1 = frame }
        missing = 0
      }
    }
  }

  found = Setup { max_step: 6.0, max_gap }.analyze(rows, skip: skipped.join(","))
  expect found.cells().map(cell => (Int(cell.first().frame), Int(cell.last().frame))) == lives
}
