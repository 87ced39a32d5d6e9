import ./scenes { skips_of }

test "a list has frames and ranges, in any order, and they may overlap" {
  expect "{skips_of(each("12,40-45", "43-45,12-12,40-43,41", "012,40-045"))}" == "12-12,40-45"
  expect "{skips_of("9-10")}" == "9-10"
}

test "a malformed list or a backward range isn't read" {
  expect Skips.read(each("", ",", "3,", ",3", "3,,4", "a", "1.5", "1e3", "+3", "3 4", "3, 4"))
    is none
  expect Skips.read(each("-", "-3", "3-", "1-2-3", "1--3", "3,9-5", "10-9", "10-009")) is none
}

test "a frame may be any way beyond the film" {
  (huge, larger) = ("9".repeat(30), "1" + "0".repeat(30))
  expect skips_of("18-{huge}").count_in(0, 1_000_000_000_000_000) == 1_000_000_000_000_000 - 17
  expect skips_of("{huge}-{larger}").count_in(0, 1_000_000_000_000_000) == 0
  expect Skips.read("{larger}-{huge}") is none
}

type Start = Int where 0 <= it < 30
type Extra = Int where 0 <= it < 6

test "counting agrees with going a frame at a time" (
  first: (Start, Extra),
  rest: List<(Start, Extra)>,
) {
  drawn = [first] + rest.first_items(6)
  skips = skips_of(drawn.map(((start, extra)) => "{start}-{start + extra}").join(","))
  frames = List.filled_by(45, at => at - 5)
  kept = frames.filter(frame => not drawn.any(((start, extra)) => start <= frame <= start + extra))
  for frame in frames {
    expect skips.has(frame) != kept.has(frame)
    for last in frame..40 {
      expect skips.count_in(frame, last)
        == frames.count(other => frame <= other <= last and not kept.has(other))
    }
  }

  for i, one in kept {
    for j, other in kept {
      expect skips.advance(one, j - i) == other
      if i < j { expect skips.missed_between(one, other) == j - i - 1 }
    }
  }
}
