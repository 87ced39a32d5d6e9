// A tracker's slip in one place only costs the cells that are near it.
import ./analysis { Analysis }
import ./culture { Conditions }
import ./film
import ./motion { Limits }
import ./picture { Length, Picture }
import ./scenes { Setup, passing_swimmers, skips_of, still }
import ./skips { Skips }

// Each cell's tracks and frames, and whether it has a fit time.
fn findings(found: Analysis) -> List<Text> {
  List.filled_by(found.cells().size, id => {
    cell = found.cells()[id]
    is_fit = found.timings[id] is :timed(time) and time.is_fit()
    "{cell.track_names().join(">")} {cell.first().frame}-{cell.last().frame} {is_fit}"
  })
}

fn apart_from_z(rows: [Text], max_step: Length?) -> List<Text> {
  findings(Setup { width: 2000.0, max_step }.analyze(rows))
    .filter(line => not line.starts_with("z"))
}

type When = Int where 0 <= it < 45
type Place = Int where 300 <= it <= 2000
data Slip { frame: When, x: Place, is_for_good: Bool }

// Track z is put somewhere else for a frame, or from then on. The user's step may allow that.
test "wherever a distant track is put, the other cells are found as before" (
  slips: List<Slip>,
  is_step_generous: Bool,
) {
  var places = List.filled(45, 320)
  for slip in slips.first_items(4) {
    for frame in slip.frame..(if slip.is_for_good { 45 } else { slip.frame + 1 }) {
      places[frame] = slip.x
    }
  }

  stray = List.filled_by(45, frame => still("z", frame, frame, places[frame], 180, 100))
  max_step: Length? = if is_step_generous { 20.0 } else { none }
  expect apart_from_z([passing_swimmers, stray.join("")], max_step)
    == apart_from_z([passing_swimmers, still("z", 0, 44, 320, 180, 100)], max_step)
}

fn fit_count(csv: Str, skipped: Skips) -> Int {
  dish = film.parse(csv, Picture { width: 3000.0, height: 700.0 }, 1.0, skipped)
  analysis.analyze(dish, Limits {}).timings
    .count(timing => timing is :timed(time) and time.is_fit())
}

// The culture is in the left quarter of the picture. A row or a speck may shift the measured step
// a little, and so tip a doubt that was on the line.
test "a distant leap or a quick speck costs a culture hardly any fit times" {
  conditions = each(Conditions { wander: 0.7, persistence: 0.95 }, Conditions {})
  stray = each(
    "3,z,1000,50,100\n4,z,2900,600,100\n5,z,1000,50,100\n",
    scenes.moving("z", 3, 20, 1000, 50, 100, 100),
  )
  var plain = 0, with_stray = 0
  for seed in 0..3 {
    csv = culture.record(seed, conditions).csv
    plain += fit_count(csv, skips_of("60-69"))
    with_stray += fit_count(csv + stray, skips_of("60-69"))
  }

  expect plain >= 50 and 100 * with_stray >= 97 * plain
}
