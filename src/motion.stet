// How the cells of one film move and grow, measured on the tracks that the tracker did follow.
import ./film { Film, Frame, Sighting }
import ./picture { Blob, Length, largest_number, radius_of }
import ./skips { Skips }
import ./statistics { quantile }

pub type Ratio = F64 where 1.0 < it <= largest_number, "has to be above 1, and at most 1e15"

// The user's limits on what may be joined.
pub data Limits {
  max_gap: Frame = 3,        // The most frames in a row that a cell may be missing from.
  max_step: Length? = none,  // If it's none, it's measured.
  max_size_ratio: Ratio = 1.5,
  max_division_gap: Frame = 0,  // The most frames that an observed division may have missed.
}

// A cell that changes in size by more than this may have divided or touched another. So a wider
// `max_size_ratio` lets more be joined, but makes nothing surer.
const widest_trusted_ratio = 1.5

fn trusted_ratio(max_size_ratio: Ratio) -> F64 { min(max_size_ratio, widest_trusted_ratio) }

pub data Motion {
  max_gap: Frame,
  skips: Skips,  // These frames don't count toward `max_gap`, though cells move and grow in them.
  max_step: F64,
  max_size_ratio: Ratio,
  usual_area: F64,
  growth: F64,       // The usual change in the logarithm of a cell's area, in one frame.
  persistence: F64,  // The share of one step that the next repeats, from 0 (a random walk) to 1.
}

// What a cell did between one frame and the next.
data Step { dx: F64, dy: F64, growth: F64 }

fn log_ratio(from: Blob, to: Blob) -> F64 { to.area.ln() - from.area.ln() }

// A change in size that isn't trusted may be a division or a collision, and so isn't a step.
fn step_between(from: Sighting, to: Sighting, limits: Limits) -> Step? {
  growth = log_ratio(from.blob, to.blob)
  if to.frame != from.frame + 1 or growth.abs() > trusted_ratio(limits.max_size_ratio).ln() {
    return none
  }

  Step { dx: to.blob.x - from.blob.x, dy: to.blob.y - from.blob.y, growth }
}

fn Step.length(self) -> F64 { @dx.hypot(@dy) }

pub fn measure(film: Film, limits: Limits) -> Motion {
  var distances = List<F64>(), growths = List<F64>()
  for track in film.tracks {
    for i in 1..track.sightings.size {
      step = step_between(track.sightings[i - 1], track.sightings[i], limits) else continue
      distances.push(step.length())
      growths.push(step.growth)
    }
  }

  areas = film.tracks.flat_map(track => track.sightings.map(sighting => sighting.blob.area))
  usual_area = quantile(areas, 0.5) else panic("a film has a sighting")
  measured_step = generous_step(usual_area, distances)
  Motion {
    max_gap: limits.max_gap,
    skips: film.skips,
    max_step: limits.max_step else measured_step,
    max_size_ratio: limits.max_size_ratio,
    usual_area,
    growth: quantile(growths, 0.5) else 0.0,
    persistence: measure_persistence(film, limits, measured_step),
  }
}

// A step weighs as its square here, so one slip of the tracker could outweigh all the cells. So
// this leaves out the steps that no cell takes, and also sharp jerks, which a wide limit lets by.
fn measure_persistence(film: Film, limits: Limits, measured_step: F64) -> F64 {
  max_step = limits.max_step else measured_step
  var repeated = 0.0, traveled = 0.0
  for track in film.tracks {
    var previous: Step? = none
    for i in 1..track.sightings.size {
      var current = step_between(track.sightings[i - 1], track.sightings[i], limits)
      if current is some(step) and step.length() > max_step { current = none }
      if (previous, current) is (some(before), some(step))
          and (step.dx - before.dx).hypot(step.dy - before.dy) <= measured_step {
        repeated += before.dx * step.dx + before.dy * step.dy
        traveled += before.dx * before.dx + before.dy * before.dy
      }

      previous = current
    }
  }

  if traveled > 0.0 { (repeated / traveled).clamp(0.0, 1.0) } else { 0.0 }
}

// Well beyond the longer steps that were seen. Even a cell that sits still can be placed a radius
// away when it's found again.
fn generous_step(usual_area: F64, distances: [F64]) -> F64 {
  max(radius_of(usual_area), 2.5 * (quantile(distances, 0.9) else 0.0))
}

// How far a cell may stray from its expected place in so many frames.
pub fn Motion.reach(self, frames: Int) -> F64 { @max_step * F64(frames).sqrt() }

// How many times its last step something goes in so many frames. This is the sum of `persistence`
// to the powers 1 to `frames`.
pub fn coasting(persistence: F64, frames: F64) -> F64 {
  if persistence == 1.0 { return frames }
  persistence * (1.0 - persistence.pow(frames)) / (1.0 - persistence)
}

// Where the cell with these consecutive sightings should be in a later frame, and how large.
pub fn Motion.expected(self, sightings: [Sighting], frame: Frame) -> Blob {
  require sightings.size > 0

  last = sightings[sightings.size - 1]
  before = sightings[max(sightings.size - 2, 0)]
  frames = F64(frame - last.frame)
  steps = coasting(@persistence, frames)
  Blob {
    x: last.blob.x + (last.blob.x - before.blob.x) * steps,
    y: last.blob.y + (last.blob.y - before.blob.y) * steps,
    area: last.blob.area * (@growth * frames).exp(),
  }
}

// How far a sighting is from what was expected. Each number is 0 for a match, and 1 at the most
// that's trusted.
pub data Misfit { place: F64, size: F64 }

pub fn Misfit.cost(self) -> F64 { @place * @place + @size * @size }

// In place, in size or in both.
pub fn Misfit.is_nearer_than(self, other: Misfit) -> Bool {
  @place < other.place or @size < other.size
}

// Whether it's within the user's limits.
pub fn Motion.allows(self, misfit: Misfit) -> Bool { misfit.place <= 1.0 and @allows_size(misfit) }

pub fn Motion.allows_size(self, misfit: Misfit) -> Bool {
  misfit.size <= @max_size_ratio.ln() / trusted_ratio(@max_size_ratio).ln()
}

pub fn Motion.misfit(self, expected: Blob, found: Blob, frames: Int) -> Misfit {
  Misfit {
    place: expected.distance_to(found) / @reach(frames),
    size: log_ratio(expected, found).abs() / trusted_ratio(@max_size_ratio).ln(),
  }
}

// By more than half of the change that's trusted, as a track would be cut for.
pub fn Motion.is_clearly_larger(self, area: F64, other: F64) -> Bool {
  area > other * trusted_ratio(@max_size_ratio).sqrt()
}
