// Checks the rules in NOTES.md on the printed tables, for films that make no sense at all.
import csv
import ./analysis
import ./scenes { Setup, lines_of, still }
import ./tables
import ./picture
import ./report

const setup = Setup { interval: 10.0 }

// With few values, things often share a number, a frame or a place, and sizes often add up.
pub type Few = Int where 0 <= it < 4
pub type Name = Int where 0 <= it < 16
pub data Stint { track: Name, wait: Few, length: Few, place: Few, size: Few, overlaps: Bool }

pub fn rows_of(stints: [Stint]) -> List<Text> {
  var rows = List<Text>(), seen = Set<(Int, Int)>(), start = 0, end = -1
  for stint in stints {
    if not stint.overlaps { start = end + 1 + stint.wait / 3 }
    end = start + stint.length
    for frame in start..=end {
      if seen.has((stint.track, frame)) { continue }  // The reader refuses these.
      seen.add((stint.track, frame))
      area = [100, 200, 100, 300][stint.size]
      rows.push(still("{stint.track}", frame, frame, 50 + 3 * stint.place, 50, area))
    }
  }

  rows
}

data CellRow { cell: Int, mother: Int?, daughters: Text, first_frame: Int, last_frame: Int }
data TimeRow { cell: Int, time: Int, at_least: Int, at_most: Int, fit: Text, doubts: Text }
data DoubtRow { doubt: Int, to_frame: Int, x: Int, y: Int, to_tracks: Text, cells: Text }
data SightingRow { cell: Int?, frame: Int, track: Text, x: Int, y: Int, area: Int }

CellRow is csv.Csv
TimeRow is csv.Csv
DoubtRow is csv.Csv
SightingRow is csv.Csv

fn expect_rules(rows: [Text]) { expect_rules_in(setup.analyze(rows), rows) }

pub fn expect_rules_in(found: analysis.Analysis, rows: [Text]) {
  cells = csv.decode<CellRow>(tables.cells(found), ',')
  expect_families(cells)
  sightings = csv.decode<SightingRow>(tables.sightings(found), ',')
  doubts = csv.decode<DoubtRow>(tables.doubts(found), ',')
  expect_sightings(rows, sightings)
  expect_doubts(doubts, sightings)
  expect_times(cells, csv.decode<TimeRow>(tables.times(found), ','), doubts)
  expect_referrals(found)
}

// In the table and in the report, a time gives the numbers of the doubts that name its cell there.
fn expect_referrals(found: analysis.Analysis) {
  doubts = csv.decode<DoubtRow>(tables.doubts(found), ',')
  printed = report.text(found)
  for row in csv.decode<TimeRow>(tables.times(found), ',') {
    cell = "{row.cell}"
    in_table = doubts.filter(doubt => doubt.cells.words().has(cell)).map(doubt => "{doubt.doubt}")
    expect row.doubts == in_table.join(" ")

    in_report = printed.lines().filter_map(line => doubt_naming(line, cell))
    expect in_report == in_table
    verdict: Text = if in_report.is_empty() {
      "yes"
    } else {
      "no, see doubt {in_report.join(", ")}"
    }

    expect printed.lines()
      .any(line => line.words().first() == cell and line.ends_with("  {verdict}"))
  }
}

// The number of the doubt on this line of the report, if it names the cell.
fn doubt_naming(line: Str, cell: Str) -> Text? {
  (number, rest) = (try line.strip_prefix("doubt ")).cut(':')
  cells = try (try rest).cut_text(" of cell ").1
  if cells.split_text(", ").has(cell) { number } else { none }
}

fn expect_families(cells: [CellRow]) {
  for row in cells {
    daughters = cells.filter(other => other.mother == row.cell)
    expect daughters.size is 0 | 2
    expect row.daughters == daughters.map(daughter => "{daughter.cell}").join(" ")
    expect daughters.all(daughter => daughter.first_frame > row.last_frame)
  }
}

fn expect_sightings(rows: [Text], printed: [SightingRow]) {
  expect printed.map(row => "{row.frame},{row.track},{row.x},{row.y},{row.area}\n").sorted()
    == rows.sorted()

  by_cell = printed.filter(row => row.cell is not none).group_by(row => row.cell)
  for _, own in by_cell {
    names = Set.of(own.map(row => row.track))
    frames = printed.filter(row => names.has(row.track)).map(row => row.frame)
    expect Set.of(frames).size == frames.size
  }
}

// Someone who looks where a doubt points finds a clump, or a cell that the doubt names.
fn expect_doubts(doubts: [DoubtRow], sightings: [SightingRow]) {
  for doubt in doubts {
    expect sightings.any(row => {
      (row.frame, row.x, row.y) == (doubt.to_frame, doubt.x, doubt.y)
        and doubt.to_tracks.words().has(row.track)
        and (row.cell.map(cell => doubt.cells.words().has("{cell}")) else true)
    })
  }
}

fn expect_times(cells: [CellRow], times: [TimeRow], doubts: [DoubtRow]) {
  seen_dividing = cells
    .filter(row => {
      cells.count(other => other.mother == row.cell and other.first_frame == row.last_frame + 1)
        == 2
    })
    .map(row => row.cell)
  timed = cells.filter(row => {
    seen_dividing.has(row.cell) and row.mother is some(mother) and seen_dividing.has(mother)
  })

  expect times.map(row => (row.cell, row.time))
    == timed.map(row => (row.cell, 10 * (row.last_frame + 1 - row.first_frame)))
  for row in times {
    expect (row.at_least, row.at_most) == (row.time - 10, row.time + 10)
    expect (row.fit == "no") == doubts.any(doubt => doubt.cells.words().has("{row.cell}"))
  }
}

test "the rules hold for any jumble of tracks" (first: Stint, rest: List<Stint>) {
  expect_rules(rows_of([first] + rest))
}

test "the order of the rows makes no difference" (first: Stint, rest: List<Stint>) {
  rows = rows_of([first] + rest)
  expect tables.sightings(setup.analyze(rows)) == tables.sightings(setup.analyze(rows.reversed()))
}

// Random stints seldom make two divisions in a row, so this damages a family that has them.
test "the rules hold for a family with sightings missing and strays added" (
  missing: List<u8>,
  strays: List<Stint>,
) {
  family = [scenes.grandmother, scenes.middle("b", 10, 29), scenes.aunt, scenes.granddaughters]
  var rows = lines_of(family)
  for at in missing.first_items(20) { _ = rows.remove(Int(at) % rows.size) }
  expect_rules(rows + rows_of(strays))
}

// Each stop gives a doubt to every cell that lives through it, and to any division that it's in.
test "times refer to their own doubts, among many that are about other cells" (stops: List<u8>) {
  clock = List.filled_by(40, frame => {
    frame + 500 * stops.first_items(6).count(stop => Int(stop) % 40 < frame)
  })

  found = Setup { clock, max_step: 6.0 }.analyze([scenes.three_families])
  expect found.timings.count(timing => timing is :timed(_)) == 3
  expect_referrals(found)
}

// The family's divisions are at frames 10 and 30, and the sightings next to them may be missing.
test "times follow an uneven clock, in the table and in the report" (
  steps: List<u8>,
  late: Few,
  early: Few,
) {
  var clock: List<Int> = [-1000]
  for frame in 0..40 { clock.push(clock[frame] + 1 + Int(steps.get(frame) else 0)) }

  life = scenes.middle("b", 10 + late, 29 - early)
  rows = [scenes.grandmother, life, scenes.aunt, scenes.granddaughters]
  found = Setup { clock, max_division_gap: 3 }.analyze(rows)
  times = [clock[30] - clock[10], clock[29 - early] - clock[10], clock[30] - clock[9]]
  expect csv.decode<TimeRow>(tables.times(found), ',')
      .map(row => [row.time, row.at_least, row.at_most])
    == [times]
  expect report.text(found).lines().any(line => {
    line.words().filter_map(word => word.to_int()) is [_, time, at_least, at_most, ..]
      and [time, at_least, at_most] == times
  })
}

table Extreme | text: Str {
  tiny        | "5e-324"
  small       | "1e-9"
  one         | "1"
  near_one    | "1.4"
  huge        | "1e15"
}

test "extreme numbers don't cause a panic" (
  drawn: List<(Few, Few, Extreme, Extreme)>,
  step: Extreme?,
) {
  var rows = Map<(Int, Int), Text>()
  rows[(0, 0)] = "0,0,0,0,1\n"
  for (when, track, place, area) in drawn {
    frame = [0, 1, 2, 1_000_000_000_000_000][when]
    rows[(frame, track)] = "{frame},{track},{place.text},0,{area.text}\n"
  }

  vast = Setup { width: 1e15, height: 1e15, interval: 1e15, max_gap: 1_000_000_000_000_000 }
  found = Setup { ..vast, max_step: as_length(step) }.analyze(rows.values())
  expect tables.sightings(found).lines().size == rows.size + 1
  expect report.text(found).contains("Family trees")
}

// Cells that grow or shrink are expected to be infinite or nothing after so long.
test "nor does the longest run of skipped frames" (first: Stint, rest: List<Stint>, growth: Few) {
  before = rows_of([first] + rest.first_items(20))
    + [scenes.growing("g", 0, 90, 150, 150, 900, 3 * growth - 6)]
  after = lines_of(before).map(row => {
    "{scenes.frame_of(row) + 999_999_999_999_000},{row.cut(',').1 else panic("it has a track")}"
  })

  found = Setup { max_step: 6.0 }.analyze(before + after, skip: "100-999999999998999")
  expect tables.sightings(found).lines().size == 2 * after.size + 1
  expect report.text(found).contains("Skipped 999,999,999,998,900 frames.")
}

fn as_length(step: Extreme?) -> picture.Length? {
  picture.Length.of(try (try step).text.to_float())
}

test "two parts are seen together just after they split, or just before they touch" (
  first: Stint,
  rest: List<Stint>,
) {
  found = setup.analyze(rows_of([first] + rest))
  fragments = found.stitched.census.fragments
  for event in found.stitched.events {
    (a, b, frame, direction) = match event.link.shape {
      :join(_, _) => continue
      :split(_, a, b) => (a, b, max(fragments[a].first().frame, fragments[b].first().frame), 1)
      :touch([a, b], _) => (a, b, min(fragments[a].last().frame, fragments[b].last().frame), -1)
      :touch(_, _) => panic("only a touch of two is an event")
    }

    expect fragments[a].track.sightings.any(one => {
      0 <= (one.frame - frame) * direction <= found.limits.max_gap
        and fragments[b].track.sightings.any(other => other.frame == one.frame)
    })
  }
}
