// Gives generated verdicts on generated films, and compares the result with a slow model.
import csv
import ./analysis { Analysis }
import ./blurring { Blur, list_of }
import ./census { Content }
import ./culture { Conditions }
import ./film { Film }
import ./fragments { Spot }
import ./linking
import ./motion { Limits }
import ./picture { Picture }
import ./report
import ./rules { Stint, expect_rules_in, rows_of }
import ./rulings { Ends, Ruling, ends_of }
import ./scenes { Setup, lines_of, still, verdicts_of }
import ./tables
import ./verdicts { Kind, Verdict }
import ./doubts

const setup = Setup { interval: 10.0 }

fn analyzed(film: Film, verdicts: [Verdict]) -> Analysis {
  analysis.analyze(film, Limits {}, verdicts)
}

fn step(track: Str, from: film.Frame, to: film.Frame) -> Ends {
  Ends { sources: [Spot { track, frame: from }], targets: [Spot { track, frame: to }] }
}

fn steps_of(track: Str, seen: [film.Sighting]) -> List<Ends> {
  List.filled_by(seen.size - 1, at => step(track, seen[at].frame, seen[at + 1].frame))
}

fn inner_steps(found: Analysis) -> List<Ends> {
  found.stitched.census.fragments.flat_map(own => steps_of(own.track.name, own.sightings()))
}

fn told_links(found: Analysis) -> List<Ends> {
  found.stitched.events.map(event => ends_of(event.link.shape, found.stitched.census.fragments))
}

fn row_for(ends: Ends, kind: Kind, was: Str, is_yes: Bool) -> Text {
  (from, to) = (ends.sources.map(spot => spot.frame), ends.targets.map(spot => spot.frame))
  frames = "{from.min() else panic("no source")},{to.max() else panic("no target")}"
  names = [ends.sources, ends.targets].map(side => side.map(spot => spot.track).join(" + "))
  "{kind.name},{frames},{names.join(",")},{was},{if is_yes { "yes" } else { "no" }}"
}

// A verdict on a link that's there, on a track's step, or on a link between loose ends nearby.
type Subject = link | step | new(Kind)
data Draw { subject: Subject, first: u16, second: u8, third: u8, is_yes: Bool }

fn row_from(draw: Draw, found: Analysis) -> Text? {
  census = found.stitched.census
  match draw.subject {
    :link => {
      event = try pick(found.stitched.events, draw.first)
      ends = ends_of(event.link.shape, census.fragments)
      if event.link.shape is not :split(_, _, _) {
        return row_for(ends, try Kind.from_name(event.kind.text), "", draw.is_yes)
      }

      // The same split is named as either kind, and a pair's tracks are given in either order.
      went_in = event.link.shape.targets().filter_map(piece => census.track_before(piece))
      was = try pick(["", went_in.join(" + "), went_in.reversed().join(" + ")], draw.third)
      row_for(ends, try pick([Kind.division, Kind.parting], draw.second), was, draw.is_yes)
    }
    :step => {
      steps = found.film.tracks.flat_map(track => steps_of(track.name, track.sightings))
      row_for(try pick(steps, draw.first), :join, "", draw.is_yes)
    }
    :new(kind) => {
      spots = found.film.tracks.flat_map(track => {
        track.sightings.map(seen => Spot { track: track.name, frame: seen.frame })
      })

      lone = try pick(spots, draw.first)
      direction = if kind == :touch { -1 } else { 1 }
      near = spots.filter(spot => 0 < (spot.frame - lone.frame) * direction <= 5)
      two: List<Spot> = [try pick(near, draw.second), try pick(near, draw.third)]
      ends = match kind {
        :join => Ends { sources: [lone], targets: [two[0]] }
        :touch => Ends { sources: two, targets: [lone] }
        :division | :parting => Ends { sources: [lone], targets: two }
      }

      row_for(ends, kind, "", draw.is_yes)
    }
  }
}

fn pick<T: Copy>(items: [T], number: Int) -> T? {
  if items.is_empty() { none } else { items[number % items.size] }
}

// Adds a row at a time, each about the film as it's been corrected so far, and drops those refused.
fn accepted_rows(film: Film, draws: [Draw]) -> List<Text> {
  var rows = List<Text>(), found = analyzed(film, [])
  for draw in draws.first_items(8) {
    row = row_from(draw, found) else continue
    found = analyzed(film, verdicts_of(rows + [row])) catch e {
      expect e.message.starts_with("seen.csv: line ")
      continue
    }

    rows.push(row)
  }

  rows
}

fn content_at(found: Analysis, spot: Spot) -> Content? {
  census = found.stitched.census
  census.contents[
    try census.fragments.find_where(own => {
      own.track.name == spot.track and own.first().frame <= spot.frame <= own.last().frame
    })
  ]
}

fn kind_in(found: Analysis, ends: Ends) -> Kind {
  if ends.sources.size > 1 { return :touch }
  if ends.targets.size == 1 { return :join }
  if content_at(found, ends.sources[0]) is some(:single(_)) { :division } else { :parting }
}

fn share_an_end(one: Ends, other: Ends) -> Bool {
  one.sources.any(spot => other.sources.has(spot))
    or one.targets.any(spot => other.targets.has(spot))
}

// The touch is that of two among three or more.
fn is_part_of(touch: Ends, crowd: Ends) -> Bool {
  2 == touch.sources.size < crowd.sources.size
    and touch.targets == crowd.targets
    and touch.sources.all(spot => crowd.sources.has(spot))
}

// The join would give its cell a track that's seen with one that it has had.
fn breaks_rule_2(found: Analysis, ends: Ends) -> Bool {
  ([from], [to]) = (ends.sources[..], ends.targets[..]) else return false
  some(:single(id)) = content_at(found, from) else return false
  next = found.film.tracks.first_where(track => track.name == to.track) else panic("no track")
  found.cells()[id].fragments.any(own => {
    own.track.name != to.track and own.track.is_seen_with(next.value)
  })
}

fn frames_missed(film: Film, ends: Ends) -> Int {
  (from, to) = (ends.sources[0].frame, ends.targets[0].frame)
  List.filled_by(to - from - 1, at => from + 1 + at).count(frame => not film.skips.has(frame))
}

// The slow model. It works the links out a sighting at a time, by README.md's rules for verdicts.
fn expect_model(film: Film, verdicts: [Verdict]) {
  (plain, found) = (analyzed(film, []), analyzed(film, verdicts))
  fragments = plain.stitched.census.fragments
  guessed = linking.find(fragments, plain.motion)
  ruled = rulings.locate(verdicts, film, fragments, guessed)
  yes = ruled.filter(one => one.verdict.is_yes).map(one => one.ends)
  no = ruled
    .filter(one => not one.verdict.is_yes and one.verdict.kind == kind_in(found, one.ends))
    .map(one => one.ends)

  made = inner_steps(plain) + guessed
    .map(link => ends_of(link.shape, fragments))
    .filter(ends => not breaks_rule_2(plain, ends))
  undone = made.filter(ends => {
    is_rejected = no.any(other => other == ends or is_part_of(other, ends))
    is_displaced = yes.any(other => share_an_end(ends, other) and not is_part_of(other, ends))
    not yes.has(ends) and (is_rejected or is_displaced)
  })

  kept = made.filter(ends => not undone.has(ends))
  standing = yes.filter(ends => not kept.any(crowd => is_part_of(ends, crowd))) + kept
  replacements = film.tracks
    .flat_map(track => steps_of(track.name, track.sightings))
    .filter(ends => {
      undone.any(other => share_an_end(ends, other))
        and not standing.any(other => share_an_end(ends, other))
        and frames_missed(film, ends) <= 3
        and not no.has(ends)
    })

  // No event tells of three that touch at once, of a link inside a crowd, or of a guess that rule 2
  // stops.
  (expected, actual) =
    (Set.of(standing + replacements), Set.of(told_links(found) + inner_steps(found)))
  expect expected.has_all(actual)
  for ends in expected.difference(actual) {
    inside = if ends.sources.size > 2 { ends.targets } else { ends.sources }
    is_in_crowd = inside.all(spot => content_at(found, spot) == :crowd)
    expect is_in_crowd or (breaks_rule_2(found, ends) and not yes.has(ends))
  }

  for ruling in ruled {
    if ruling.verdict.is_yes { expect_honored(found, ruling) }
  }

  for ends in replacements {
    expect content_at(found, ends.sources[0]) == :crowd
      or reasons_for(found, ends).last() == :replacement
  }

  // A blob may be several cells if its touch is undone, or if it swelled, whatever is said of that.
  swellings = made.filter(ends => reasons_for(plain, ends).has(:swelled))
  suspect = undone.filter(ends => ends.sources.size > 1) + swellings
  for blob in suspect.flat_map(ends => copy ends.targets) {
    some(:single(id)) = content_at(found, blob) else continue
    last = found.cells()[id].last_fragment().last_spot()
    for ends in actual {
      if ends.sources == [last] and ends.targets.size == 2 and not yes.has(ends) {
        expect reasons_for(found, ends).has(:maybe_clump)
      }
    }
  }
}

fn reasons_for(found: Analysis, ends: Ends) -> List<doubts.Reason> {
  found.doubts
    .filter(doubt => ends_of(doubt.shape, found.stitched.census.fragments) == ends)
    .flat_map(doubt => copy doubt.reasons)
}

// These films have no pauses.
fn expect_honored(found: Analysis, ruling: Ruling) {
  expect kind_in(found, ruling.ends) == ruling.verdict.kind
  expect reasons_for(found, ruling.ends).all(reason => reason == :swapped and ruling.was.is_empty())
  for (piece, track) in ruling.was {
    some(:single(id)) = content_at(found, piece) else panic("a piece of a pair is a cell")
    before = found.cells()[id].fragments.last_where(own => own.last().frame < piece.frame)
    expect before?.track.name == track
  }
}

// Says yes to every row of a checklist.
fn all_yes(checklist: Str) -> List<Verdict> {
  var writer = csv.Writer.for_programs(',')
  for at, row in csv.rows(checklist, ',') {
    writer.write_row(if at == 0 { row } else { row[..row.size - 1] + ["yes"] })
  }

  verdicts.parse("all.csv", writer.take_text())
}

// What's left on the checklist is the partings in which it's unknown who was who.
fn expect_yes_changes_no_tree(film: Film, earlier: [Verdict]) {
  before = analyzed(film, earlier)
  answers = all_yes(tables.checklist(before))
  after = analyzed(film, earlier + answers)
  expect tables.cells(after) == tables.cells(before)
  expect tables.sightings(after) == tables.sightings(before)
  expect all_yes(tables.checklist(after)).size == answers.count(answer => {
    reads_both_ways = answer.was == "1 + 1 + 1" or answer.to_tracks == "1 + 1 + 1"
    answer.kind == :parting and (answer.was.is_empty() or reads_both_ways)
  })
}

fn expect_checking(film: Film, draws: [Draw]) -> Analysis {
  given = verdicts_of(accepted_rows(film, draws))
  found = analyzed(film, given)
  expect_model(film, given)
  expect report.text(analyzed(film, given.reversed() + given)) == report.text(found)
  expect_yes_changes_no_tree(film, given)
  found
}

test "verdicts on any jumble of tracks" (first: Stint, rest: List<Stint>, draws: List<Draw>) {
  rows = rows_of([first] + rest)
  expect_rules_in(expect_checking(setup.film(rows), draws), rows)
}

test "verdicts on a family among strays" (strays: List<Stint>, draws: List<Draw>) {
  rows = lines_of([scenes.touching_sisters]) + rows_of(strays)
  expect_rules_in(expect_checking(setup.film(rows), draws), rows)
}

test "verdicts on a family with frames skipped" (
  strays: List<Stint>,
  blurs: List<Blur>,
  draws: List<Draw>,
) {
  rows = lines_of([scenes.touching_sisters]) + rows_of(strays)
  expect_rules_in(
    expect_checking(setup.film(rows, skip: list_of(blurs.first_items(4))), draws),
    rows,
  )
}

test "verdicts on a blob that swells and later splits" (strays: List<Stint>, draws: List<Draw>) {
  swelling = still("a", 0, 4, 100, 100, 100) + still("a", 5, 14, 100, 100, 200)
  family = swelling + scenes.offspring("", 100, 15, 4, 22)
  rows = lines_of([family]) + rows_of(strays.first_items(4))
  expect_rules_in(expect_checking(setup.film(rows), draws), rows)
}

test "verdicts on three cells that touch at once" (strays: List<Stint>, draws: List<Draw>) {
  crowd = still("a", 0, 1, 94, 96, 100)
    + still("b", 0, 1, 106, 96, 100)
    + still("c", 0, 1, 100, 108, 100)
    + still("a", 2, 3, 100, 100, 300)
    + still("a", 4, 5, 94, 96, 100)
    + still("d", 4, 5, 106, 96, 100)
    + still("c", 4, 5, 100, 108, 100)
  rows = lines_of([crowd]) + rows_of(strays.first_items(2))
  expect_rules_in(expect_checking(setup.film(rows), draws), rows)
}

fn crowded_culture(seed: Int, founders: Int) -> Film {
  conditions = Conditions { founders, frames: 65, side: 120.0, wander: 2.5, miss_rate: 0.08 }
  film.parse(culture.record(seed, conditions).csv, Picture { width: 120.0, height: 120.0 }, 1.0)
}

test "verdicts on a small, crowded culture" (seed: u16, draws: List<Draw>) {
  set_time_limit(120s)
  _ = expect_checking(crowded_culture(seed, 4), draws)
}

test "yes to the whole checklist of a culture changes no tree" {
  recording = culture.record(each(0..10), Conditions { side: 300.0, wander: 2.5 })
  film = film.parse(recording.csv, Picture { width: 300.0, height: 300.0 }, 1.0)
  expect all_yes(tables.checklist(analyzed(film, []))).size > 10
  expect_yes_changes_no_tree(film, [])
}

// Names that a table escapes or quotes, or that look like two.
const odd_names: List<Text> = [
  "=a", "'=a", "'b", "+", "-x", "@", "a + b", "b + a", "a", "b", "a+", "c;=d", "c,=d", "1", "1 + 1",
]

test "a checklist can be answered whatever the tracks are called" (numbers: [u8; 10]) {
  var unused = copy odd_names, names = Map<Text, Text>()
  for at, name in ["z", "y", "m", "d", "e", "p", "q", "r", "f", "g"] {
    names[name] = unused.remove(Int(numbers[at]) % unused.size)
  }

  rows = lines_of([scenes.touching_sisters]).map(line => {
    name = line.split(',').get(1) else panic("a row has a track")
    line.replace(",{name},", ",\"{names.get(name) else panic("it has a name")}\",")
  })

  expect tables.checklist(analyzed(setup.film(rows), [])).lines().size > 2
  expect_yes_changes_no_tree(setup.film(rows), [])
}
