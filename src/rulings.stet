// Finds the sightings that each verdict is about.
import ./film { Film, Frame, Sighting, Track }
import ./fragments { Fragment, Spot, ends_at, starts_at }
import ./links { Link, Shape }
import ./verdicts { Kind, Verdict }

// The sightings on either side of a link. Two are in order of name, so that one link has one Ends.
pub data Ends { sources: List<Spot>, targets: List<Spot> }

fn Ends.new(sources: [Spot], targets: [Spot]) -> Ends {
  Ends {
    sources: sources.sorted_by(spot => spot.track[..]),
    targets: targets.sorted_by(spot => spot.track[..]),
  }
}

pub fn ends_of(shape: Shape, fragments: [Fragment]) -> Ends {
  Ends.new(
    shape.sources().map(id => fragments[id].last_spot()),
    shape.targets().map(id => fragments[id].first_spot()),
  )
}

// A table gives only the earliest frame and the latest.
fn Ends.as_printed(self) -> Ends {
  from = @sources.map(spot => spot.frame).min() else panic("no source")
  to = @targets.map(spot => spot.frame).max() else panic("no target")
  Ends {
    sources: @sources.map(spot => Spot { ..spot, frame: from }),
    targets: @targets.map(spot => Spot { ..spot, frame: to }),
  }
}

pub data Ruling {
  verdict: Verdict,
  ends: Ends,
  cuts: List<Spot>,        // Where a fragment has to begin, for the verdict to be carried out.
  was: Set<(Spot, Text)>,  // Each piece of a parting, with the track that it's said to have been.
}

// The link is between just the sightings that the ruling is about.
pub spec fn is_about(ruling: Ruling, shape: Shape, fragments: [Fragment]) -> Bool {
  (sources, targets) = (ruling.ends.sources, ruling.ends.targets)
  match shape {
    :join(from, to) => sources is [x]
      and ends_at(fragments, from, x)
      and targets is [y]
      and starts_at(fragments, to, y)
    :split(from, a, b) => sources is [x]
      and ends_at(fragments, from, x)
      and targets is [y, z]
      and ((starts_at(fragments, a, y) and starts_at(fragments, b, z))
        or (starts_at(fragments, a, z) and starts_at(fragments, b, y)))
    :touch(touching, to) => touching is [a, b]  // A row has two tracks at most.
      and targets is [x]
      and starts_at(fragments, to, x)
      and sources is [y, z]
      and ((ends_at(fragments, a, y) and ends_at(fragments, b, z))
        or (ends_at(fragments, a, z) and ends_at(fragments, b, y)))
  }
}

// `made` has the splits and touches, by how they're printed.
type Atlas { tracks: Map<Text, Frozen<Track>>, skipped: [Frozen<Track>], made: Map<Ends, Ends> }

// Fails if a verdict names what wasn't seen, or contradicts another. `links` has those that were
// made without verdicts.
pub fn locate(
  verdicts: [Verdict],
  film: Film,
  fragments: [Fragment],
  links: [Link],
) -> List<Ruling> {
  var made = Map<Ends, Ends>()
  for link in links {
    if link.shape is :join(_, _) { continue }
    ends = ends_of(link.shape, fragments)
    made[ends.as_printed()] = ends
  }

  tracks = Map.of(film.tracks, track => (track.name, track))
  atlas = Atlas { tracks, skipped: film.skipped, made }
  rulings = verdicts.map(verdict => atlas.ruling_for(verdict))
  check_agreement(rulings)
  rulings
}

// What a row has a say in. One link leaves a sighting, and one arrives at it.
type Question = is_link(Kind, Ends) | departure(Spot) | arrival(Spot) | who_is_who(Ends)

fn Ruling.questions(self) -> List<Question> {
  var questions: List<Question> = [:is_link(@verdict.kind, @ends)]
  if @verdict.is_yes {
    for spot in @ends.sources { questions.push(:departure(spot)) }
    for spot in @ends.targets { questions.push(:arrival(spot)) }
  }

  if not @was.is_empty() { questions.push(:who_is_who(@ends)) }
  questions
}

fn Ruling.repeats(self, other: Ruling) -> Bool {
  @ends == other.ends
    and @verdict.kind == other.verdict.kind
    and @verdict.is_yes == other.verdict.is_yes
    and (@was == other.was or @was.is_empty() or other.was.is_empty())
}

fn check_agreement(rulings: [Ruling]) {
  var first_to_answer = Map<Question, Size>()
  for at, ruling in rulings {
    for question in ruling.questions() {
      earlier = rulings[first_to_answer.get_or_insert(question, at)]
      if not ruling.repeats(earlier) {
        fail ruling.verdict.refusal("this contradicts {earlier.verdict.place()}")
      }
    }
  }
}

// A track's own steps are there already, and any other link that's there is between fragments.
fn Atlas.ruling_for(self, verdict: Verdict) -> Ruling {
  ends = @find(verdict)
  next = ends.sources.filter_map(spot => @spot_after(spot))
  is_step = verdict.kind == :join and next == ends.targets
  needs_cuts = if is_step { not verdict.is_yes } else { verdict.is_yes }
  cuts = if needs_cuts { next + ends.targets } else { [] }
  Ruling { verdict, ends, cuts, was: @who_was_who(verdict, ends.targets) }
}

// `was` is in the order in which the row has its two pieces. Either may read both ways, as
// "1 + 1 + 1" can, and then both are allowed.
fn Atlas.who_was_who(self, verdict: Verdict, pieces: [Spot]) -> Set<(Spot, Text)> {
  var was = Set<(Spot, Text)>()
  if verdict.kind != :parting or not verdict.is_yes or verdict.was.is_empty() { return was }

  for (first, second) in [(pieces[0], pieces[1]), (pieces[1], pieces[0])] {
    if not @as_two_names(verdict.to_tracks).has([first.track, second.track]) { continue }
    for names in @as_two_names(verdict.was) { was.extend([(first, names[0]), (second, names[1])]) }
  }

  if was.is_empty() {
    fail verdict.refusal("was has to be two of the film's tracks")
  }

  was
}

fn Atlas.track(self, name: Str) -> read Track {
  (@tracks.get(name) else panic("the name was looked up")).value
}

fn Atlas.spot_after(self, spot: Spot) -> Spot? {
  track = @track(spot.track)
  Spot { ..spot, frame: try track.sightings_in(spot.frame, track.last_frame()).get(1)?.frame }
}

fn Atlas.find(self, verdict: Verdict) -> Ends {
  var written = List<Ends>()
  for from in @names_in(verdict, verdict.from_tracks, verdict.kind.source_count) {
    for to in @names_in(verdict, verdict.to_tracks, verdict.kind.target_count) {
      written.push(
        Ends.new(
          from.map(track => Spot { track, frame: verdict.from_frame }),
          to.map(track => Spot { track, frame: verdict.to_frame }),
        )
      )
    }
  }

  // Numbers are reused, so a link that was made may pass over a nearer sighting of its track.
  for ends in written {
    if @made.get(ends) is some(link) { return link }
  }

  [only] = written else fail verdict.refusal("the two tracks can be read in more than one way")
  (from, to) = (verdict.from_frame, verdict.to_frame)
  latest = if only.sources.size == 1 { from } else { to - 1 }
  earliest = if only.targets.size == 1 { to } else { from + 1 }
  Ends {
    sources: only.sources.map(spot => {
      seen = @sightings_in(verdict, spot.track, from, latest)
      Spot { ..spot, frame: seen[seen.size - 1].frame }
    }),
    targets: only.targets.map(spot => {
      Spot { ..spot, frame: @sightings_in(verdict, spot.track, earliest, to)[0].frame }
    }),
  }
}

// Fails if there are none.
fn Atlas.sightings_in(self, verdict: Verdict, name: Str, first: Int, last: Int) -> [Sighting] {
  seen = @track(name).sightings_in(first, last)
  if seen.is_empty() {
    @refuse_if_skipped(verdict, name, first, last)
    frames: Text = if first == last { "frame {first}" } else { "frames {first}-{last}" }
    fail verdict.refusal("track {name} isn't seen in {frames}")
  }

  seen
}

// The user can see such a track in their file, so it would be no help to say that it isn't seen.
fn Atlas.refuse_if_skipped(self, verdict: Verdict, name: Str, first: Int, last: Int) {
  if @skipped.any(track => track.name == name and not track.sightings_in(first, last).is_empty()) {
    fail verdict.refusal("this needs a sighting of track {name} in a frame that's skipped")
  }
}

// Each way to read the text as that many of the film's tracks. Fails if there's none.
fn Atlas.names_in(self, verdict: Verdict, text: Str, count: Int) -> List<List<Text>> {
  if count == 1 and @tracks.has(text) { return [[text]] }
  readings = @as_two_names(text)
  if count == 2 and not readings.is_empty() { return readings }

  names = text.split('+').map(name => name.trim())
  if names.size == count
      and names.first_where(name => not name.is_empty() and not @tracks.has(name))
        is some(unknown) {
    @refuse_if_skipped(verdict, unknown, 0, Int.max_value())
    fail verdict.refusal("track {unknown} isn't seen in any frame")
  }

  kind = verdict.kind
  sources = kind.source_count.with_noun("track", "tracks")
  fail verdict.refusal("a {kind.name} goes from {sources} of the film to {kind.target_count}")
}

// A name may have a + in it, so this tries each as the one between two different tracks.
fn Atlas.as_two_names(self, text: Str) -> List<List<Text>> {
  var readings = List<List<Text>>()
  for at, byte in text.bytes {
    if byte != '+' { continue }
    (one, other) = (text[..at].trim(), text[at + 1..].trim())
    if one != other and @tracks.has(one) and @tracks.has(other) { readings.push([one, other]) }
  }

  readings
}
