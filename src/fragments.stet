// Cuts tracks into the runs that can be trusted to follow one thing.
//
// A tracker often hands a number on, from a mother to one daughter or from a cell to a clump. So a
// track is cut wherever that may have happened, and is joined up again if nothing else explains it.
import ./film { Film, Frame, Sighting, Track }
import ./motion { Motion }
import ./vanishings { Vanishings }

// A run of a track's sightings, from `start` up to but not including `end`.
pub data Fragment { track: Frozen<Track>, start: Size, end: Size }
  where start < end <= track.sightings.size

pub fn Fragment.sightings(self) -> [Sighting] { @track.sightings[@start..@end] }

pub fn Fragment.first(self) -> Sighting { @track.sightings[@start] }

pub fn Fragment.last(self) -> Sighting { @track.sightings[@end - 1] }

// The number of frames between two fragments.
pub fn gap(earlier: Fragment, later: Fragment) -> Int {
  later.first().frame - earlier.last().frame - 1
}

// Those of them that aren't skipped, in which the tracker should have seen it.
pub fn missed(earlier: Fragment, later: Fragment, motion: Motion) -> Int {
  motion.skips.missed_between(earlier.last().frame, later.first().frame)
}

pub fn are_in_sight_at_once(one: Fragment, other: Fragment) -> Bool {
  gap(one, other) < 0 and gap(other, one) < 0
}

// A sighting is known by its track and its frame.
pub data Spot { track: Text, frame: Frame }

pub fn Fragment.first_spot(self) -> Spot { Spot { track: @track.name, frame: @first().frame } }

pub fn Fragment.last_spot(self) -> Spot { Spot { track: @track.name, frame: @last().frame } }

// The track's sighting at this position, which needn't be in the fragment.
pub fn Fragment.spot_at(self, at: Int) -> Spot? {
  Spot { track: @track.name, frame: try @track.sightings.get(at)?.frame }
}

pub spec fn starts_at(fragments: [Fragment], id: Int, spot: Spot) -> Bool {
  0 <= id < fragments.size
    and fragments[id].track.name == spot.track
    and fragments[id].first().frame == spot.frame
}

pub spec fn ends_at(fragments: [Fragment], id: Int, spot: Spot) -> Bool {
  0 <= id < fragments.size
    and fragments[id].track.name == spot.track
    and fragments[id].last().frame == spot.frame
}

// No sighting is in both. If they have one name, they're different runs of one track.
pub spec fn are_apart(one: Fragment, other: Fragment) -> Bool {
  are_in_turn = one.last().frame < other.first().frame or other.last().frame < one.first().frame
  one.track.name != other.track.name or (identical(one.track, other.track) and are_in_turn)
}

pub spec fn are_all_apart(fragments: [Fragment]) -> Bool {
  every j in 0..fragments.size {
    every i in 0..j { are_apart(fragments[i], fragments[j]) }
  }
}

// The fragment has the track's sighting at this position.
pub spec fn has_sighting(fragment: Fragment, track: Frozen<Track>, at: Int) -> Bool {
  identical(fragment.track, track) and fragment.start <= at < fragment.end
}

pub spec fn cover(fragments: [Fragment], track: Frozen<Track>) -> Bool {
  every at in 0..track.sightings.size {
    any fragment in fragments { has_sighting(fragment, track, at) }
  }
}

pub spec fn is_from(fragment: Fragment, film: Film) -> Bool {
  any track in film.tracks { identical(fragment.track, track) }
}

// Half the change in size that's trusted is enough for a cut, as a small cell adds little to a
// large one.
fn is_smooth(motion: Motion, from: Sighting, to: Sighting) -> Bool {
  misfit = motion.misfit(motion.expected([from], to.frame), to.blob, 1)
  to.frame == from.frame + 1 and misfit.place <= 1.0 and misfit.size <= 0.5
}

// Returns the fragments in order of their first frames. One begins at each of `forced`.
pub fn cut(film: Film, motion: Motion, forced: [Spot] = []) -> List<Fragment> {
  // Each of the film's sightings is in exactly one fragment, and they hold no others.
  claim every track in film.tracks { cover(result, track) }
  claim are_all_apart(result)
  claim every fragment in result { is_from(fragment, film) }

  vanished = vanishings.find(film)
  var forced_frames = Map<Text, Set<Frame>>()
  for spot in forced {
    forced_frames.get_or_insert(spot.track, Set()).add(spot.frame)
  }

  var fragments = List<Fragment>()
  for at, track in film.tracks {
    invariant every fragment in fragments {
      any done in film.tracks[..at] { identical(fragment.track, done) }
    }

    fragments.append(cut_track(track, forced_frames.get(track.name), film, vanished, motion))
  }

  fragments.sort_by_int(fragment => fragment.first().frame)
  fragments
}

fn cut_track(
  track: Frozen<Track>,
  forced_frames: read Set<Frame>?,
  film: Film,
  vanished: Vanishings,
  motion: Motion,
) -> List<Fragment> {
  claim cover(result, track) and are_all_apart(result)
  claim every fragment in result { identical(fragment.track, track) }

  var fragments = List<Fragment>(), start = 0
  for end in 1..track.sightings.size {
    invariant 0 <= start < end and are_all_apart(fragments)
    invariant every fragment in fragments {
      identical(fragment.track, track) and fragment.end <= start
    }

    invariant every at in 0..start {
      any fragment in fragments { has_sighting(fragment, track, at) }
    }

    (from, to) = (track.sightings[end - 1], track.sightings[end])
    if not is_smooth(motion, from, to)
        or vanished.may_be_under(from, to, motion)
        or film.is_stopped_between(from, to, motion.max_gap)
        or (forced_frames is some(frames) and frames.has(to.frame)) {
      fragments.push(Fragment { track, start, end })
      start = end
    }
  }

  fragments.push(Fragment { track, start, end: track.sightings.size })
  fragments
}
