// Cuts tracks into the pieces that can be trusted to follow one thing.
//
// A tracker often hands a number on, from a mother to one daughter or from a cell to a clump. So a
// track is cut wherever that may have happened, and is joined up again if nothing else explains it.
import ./film { Film, Sighting, Track }
import ./motion { Motion }
import ./vanishings { Vanishings }

// A run of a track's sightings, from `start` up to but not including `end`.
pub data Fragment { track: Frozen<Track>, start: Size, end: Size }
  where start < end <= track.sightings.size

pub fn Fragment.sightings(self) -> [Sighting] { @track.sightings[@start..@end] }

pub fn Fragment.first(self) -> Sighting { @track.sightings[@start] }

pub fn Fragment.last(self) -> Sighting { @track.sightings[@end - 1] }

// Half the limit on size is enough for a cut, as a small cell adds little to a large one.
fn is_smooth(motion: Motion, from: Sighting, to: Sighting) -> Bool {
  misfit = motion.misfit(motion.expected([from], to.frame), to.blob, 1)
  to.frame == from.frame + 1 and misfit.place <= 1.0 and misfit.size <= 0.5
}

// Returns the fragments in order of their first frames.
pub fn cut(film: Film, motion: Motion) -> List<Fragment> {
  vanished = vanishings.find(film)
  var fragments = List<Fragment>()
  for track in film.tracks { fragments.append(cut_track(track, vanished, motion)) }
  fragments.sort_by_int(fragment => fragment.first().frame)
  fragments
}

fn cut_track(track: Frozen<Track>, vanished: Vanishings, motion: Motion) -> List<Fragment> {
  var pieces = List<Fragment>(), start = 0
  for end in 1..track.sightings.size {
    (from, to) = (track.sightings[end - 1], track.sightings[end])
    if not is_smooth(motion, from, to) or vanished.may_be_under(from, to, motion) {
      pieces.push(Fragment { track, start, end })
      start = end
    }
  }

  pieces.push(Fragment { track, start, end: track.sightings.size })
  pieces
}
