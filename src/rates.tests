// A change in the rate of filming isn't a pause or a stop.
import ./analysis { Analysis }
import ./motion { Limits }
import ./report
import ./scenes { film_on_clock, offspring, still }
import ./tables

// Frames are 2 minutes apart up to frame 24, and then 10. The film stops just before frame 35.
fn two_rate_family(stop: Int) -> Analysis {
  clock = List.filled_by(45, frame => {
    2 * frame + 8 * max(frame - 24, 0) + if frame >= 35 { stop } else { 0 }
  })

  rows = [still("c", 0, 29, 100, 100, 200), offspring("", 100, 30, 10, 44)]
  analysis.analyze(film_on_clock(rows, clock), Limits { max_step: 6.0 })
}

test "clean tracks in a film with two rates raise no doubt" {
  expect report.text(two_rate_family(0)) == """
    5 tracks in frames 0-44: 5 cells, 2 divisions.
    A cell may move 6.0 in one frame (--max-step).

    Family trees
    cell 1: frames 0-29, track c, there at the start, divided
    ├─ cell 2: frames 30-39, track d, born, divided
    │  ├─ cell 4: frames 40-44, track f, born, there at the end
    │  └─ cell 5: frames 40-44, track g, born, there at the end
    └─ cell 3: frames 30-44, track e, born, there at the end

    Generation times
    cell  time  at least  at most  fit for a figure
       2   100        90      110  yes
    Fit for a figure: 1 of 1, with a median of 100.
    No time for 1 cell: birth not seen.
    No time for 3 cells: no division seen.

    Doubtful joins: none

    """
}

test "a real stop in a film with two rates is still doubted" {
  expect tables.doubts(two_rate_family(500)) == """
    doubt,kind,from_frame,to_frame,x,y,from_tracks,to_tracks,cells,reasons
    1,join,34,35,94,100,d,d,2,"the film paused, so a division may be missed or poorly timed"
    2,join,34,35,106,100,e,e,3,"the film paused, so a division may be missed or poorly timed"

    """
}
