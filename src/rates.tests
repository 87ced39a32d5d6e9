// A change in the rate of filming isn't a pause or a stop.
import ./analysis { Analysis }
import ./report
import ./scenes { Setup, lines_of, offspring, still }
import ./tables

// Frames are 2 minutes apart up to frame 24, and then 10. The film stops just before frame 35.
fn two_rate_family(stop: Int) -> Analysis {
  clock = List.filled_by(45, frame => {
    2 * frame + 8 * max(frame - 24, 0) + if frame >= 35 { stop } else { 0 }
  })

  rows = [still("c", 0, 29, 100, 100, 200), offspring("", 100, 30, 10, 44)]
  Setup { clock, max_step: 6.0 }.analyze(rows)
}

test "clean tracks in a film with two rates raise no doubt" {
  expect report.text(two_rate_family(0)) == """
    5 tracks in frames 0-44: 5 cells, 2 divisions.
    A cell may move 6.0 in one frame (--max-step).

    Family trees
    cell 1: frames 0-29, track c, there at the start, divided
    ├─ cell 2: frames 30-39, track d, born, divided
    │  ├─ cell 4: frames 40-44, track f, born, there at the end
    │  └─ cell 5: frames 40-44, track g, born, there at the end
    └─ cell 3: frames 30-44, track e, born, there at the end

    Generation times
    cell  time  at least  at most  fit for a figure
       2   100        90      110  yes
    Fit for a figure: 1 of 1, with a median of 100.
    No time for 1 cell: birth not seen.
    No time for 3 cells: no division seen.

    Doubtful joins: none

    """
}

test "a real stop in a film with two rates is still doubted" {
  expect tables.doubts(two_rate_family(500)) == """
    doubt,kind,from_frame,to_frame,x,y,from_tracks,to_tracks,cells,reasons
    1,join,34,35,94,100,d,d,2,"the film paused, so a division may be missed or poorly timed"
    2,join,34,35,106,100,e,e,3,"the film paused, so a division may be missed or poorly timed"

    """
}

// So many times in a row, the next frame with rows is `frames` later, and 2^slowness hours later.
data Run { times: Count, frames: Count, slowness: Slowness, is_stretched: Bool }
type Count = Int where 1 <= it <= 6
type Slowness = Int where 0 <= it <= 6
type Runs = List<Run> where it.size <= 5

// Each interval in minutes, and the frames that have rows. Most intervals are the usual two hours.
fn schedule(runs: [Run], usual_first: Bool) -> (List<Int>, List<Int>) {
  usual = List.filled(6, Run { times: 6, frames: 1, slowness: 1, is_stretched: false })
  var intervals = List<Int>(), frames: List<Int> = [0]
  for run in (if usual_first { usual + runs } else { runs + usual }) {
    minutes = 60 * 2.pow(run.slowness) + if run.is_stretched { 60 } else { 0 }
    for _ in 0..run.times {
      intervals.grow_by(run.frames, minutes / run.frames)
      frames.push(intervals.size)
    }
  }

  (intervals, frames)
}

// What each interval counts as, found the slow way.
fn as_counted(intervals: [Int], usual: Int) -> List<Int> {
  var counted = copy intervals
  for start in 0..intervals.size {
    var shortest = intervals[start], longest = intervals[start]
    for end in start..intervals.size {
      (shortest, longest) = (min(shortest, intervals[end]), max(longest, intervals[end]))
      if end - start + 1 < 5 or longest > 2 * shortest { continue }
      for at in start..=end { counted[at] = min(counted[at], usual) }
    }
  }

  counted
}

fn clock_of(intervals: [Int]) -> List<Int> {
  List.filled_by(intervals.size + 1, frame => intervals[..frame].sum())
}

test "on any clock, the pauses and stops are those left when steady stretches count as usual" (
  runs: Runs,
  usual_first: Bool,
  max_gap: Slowness,
) {
  (intervals, frames) = schedule(runs, usual_first)
  rows = frames.map(frame => still("a", frame, frame, 50, 50, 100))
  filmed = Setup { clock: clock_of(intervals) }.film(rows)
  counted = clock_of(as_counted(intervals, 120))
  seen = filmed.tracks[0].sightings
  for at, later in seen {
    for earlier in seen[..at].last_items(8) {
      (time, apart) = (counted[later.frame] - counted[earlier.frame], later.frame - earlier.frame)
      expect filmed.is_paused_between(earlier, later) == (time > 2 * 120 * apart)
      expect filmed.is_stopped_between(earlier, later, max_gap)
        == (time > 120 * (apart + max(max_gap, 1)))
    }
  }
}

// Cell d is missed in frames 14 and 15, and each rate lasts for five intervals or more.
test "a clean family has no doubt, wherever the rate changes and by however much" {
  (change, (early, late)) = (each(5..=19), each((1, 3), (2, 10), (10, 2), (1, 1000), (1000, 1)))
  clock = List.filled_by(25, frame => early * min(frame, change) + late * max(frame - change, 0))
  life = lines_of([offspring("", 100, 10, 10, 24)])
    .filter(row => not (row.starts_with("14,d,") or row.starts_with("15,d,")))
  rows = [still("c", 0, 9, 100, 100, 200)] + life
  found = Setup { clock, max_step: 6.0 }.analyze(rows)
  expect found.doubts.is_empty()
  expect found.timings[1] is :timed(time) and time.duration() == F64(clock[20] - clock[10])
}
