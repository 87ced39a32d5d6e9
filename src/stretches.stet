// Tells a stretch that was filmed more slowly from a pause or a stop.
import ./film { Sighting }

// From one frame that has rows to the next. The intervals between them share its time evenly.
pub data Span { start: Sighting, end: Sighting }

pub fn Span.frames(self) -> Int { @end.frame - @start.frame }

pub fn Span.interval(self) -> F64 { (@end.time - @start.time) / F64(@frames()) }

const fewest_steady_intervals = 5
const widest_steady_ratio = 2.0

// Returns the spans that lie in a steady stretch, and whose intervals are longer than usual.
pub fn slow_and_steady(spans: [Span], usual_interval: F64) -> List<Span> {
  // A span has at least one interval, so any longer stretch is made of ones that are tried here.
  var is_in_stretch = List.filled(spans.size, false)
  for first in 0..spans.size {
    var intervals = 0, shortest = F64.infinity(), longest = 0.0
    for last in first..min(first + fewest_steady_intervals, spans.size) {
      intervals += spans[last].frames()
      shortest = min(shortest, spans[last].interval())
      longest = max(longest, spans[last].interval())
      if intervals >= fewest_steady_intervals and longest <= widest_steady_ratio * shortest {
        for at in first..=last { is_in_stretch[at] = true }
      }
    }
  }

  var slow = List<Span>()
  for at, span in spans {
    if is_in_stretch[at] and span.interval() > usual_interval { slow.push(span) }
  }

  slow
}

// The time between two sightings, if each interval in the slow spans counts as a usual one.
pub fn counted_time(earlier: Sighting, later: Sighting, slow: [Span], usual_interval: F64) -> F64 {
  var counted = 0.0, since = earlier.time
  for span in slow[slow.partition_point(span => span.start.frame < earlier.frame)..] {
    if span.end.frame > later.frame { break }
    counted += (span.start.time - since) + usual_interval * F64(span.frames())
    since = span.end.time
  }

  counted + (later.time - since)
}
