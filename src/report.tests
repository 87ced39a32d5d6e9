import ./scenes { Setup, aunt, granddaughters, grandmother, middle, still }
import ./tables

const setup = Setup { interval: 10.0 }

test "a family is drawn as a tree" {
  rows = [grandmother, middle("b", 10, 19), middle("f", 22, 29), aunt, granddaughters]
  expect trees(setup.analyze(rows)) == """
    Family trees
    cell 1: frames 0-9, track a, there at the start, divided
    ├─ cell 2: frames 10-29, track b > f, born, divided
    │  ├─ cell 4: frames 30-40, track d, born, there at the end
    │  └─ cell 5: frames 30-40, track e, born, there at the end
    └─ cell 3: frames 10-40, track c, born, there at the end

    """
}

test "a doubt says where to look, and why" {
  rows = [middle("a", 0, 9), still("b", 11, 20, 50, 50, 100)]
  expect doubt_list(setup.analyze(rows)) == """
    Doubtful joins, to check by eye
    doubt 1: frames 9-11 at (50.0, 50.0), track a > b, join of cell 1
      - it moved a long way

    """
}

test "a time is shown with its bounds and its verdict" {
  area = each(100, 140)
  rows = [grandmother, middle("b", 10, 19), still("f", 20, 29, 43, 50, area), aunt, granddaughters]
  (verdict_text, total) = if area == 100 {
    ("yes", "1 of 1, with a median of 200")
  } else {
    ("no, see doubt 1, 2", "0 of 1")
  }

  expect generation_times(setup.analyze(rows)) == """
    Generation times
    cell  time  at least  at most  fit for a figure
       2   200       190      210  {verdict_text}
    Fit for a figure: {total}.
    No time for 1 cell: birth not seen.
    No time for 3 cells: no division seen.

    """
}

test "three fit times are reported with their median" {
  expect text(Setup { max_step: 6.0 }.analyze([scenes.three_families])) == """
    15 tracks in frames 0-39: 15 cells, 6 divisions.
    A cell may move 6.0 in one frame (--max-step).

    Family trees
    cell 1: frames 0-9, track c1, there at the start, divided
    ├─ cell 4: frames 10-19, track d1, born, divided
    │  ├─ cell 10: frames 20-39, track f1, born, there at the end
    │  └─ cell 11: frames 20-39, track g1, born, there at the end
    └─ cell 5: frames 10-39, track e1, born, there at the end
    cell 2: frames 0-9, track c2, there at the start, divided
    ├─ cell 6: frames 10-29, track d2, born, divided
    │  ├─ cell 12: frames 30-39, track f2, born, there at the end
    │  └─ cell 13: frames 30-39, track g2, born, there at the end
    └─ cell 7: frames 10-39, track e2, born, there at the end
    cell 3: frames 0-9, track c3, there at the start, divided
    ├─ cell 8: frames 10-34, track d3, born, divided
    │  ├─ cell 14: frames 35-39, track f3, born, there at the end
    │  └─ cell 15: frames 35-39, track g3, born, there at the end
    └─ cell 9: frames 10-39, track e3, born, there at the end

    Generation times
    cell  time  at least  at most  fit for a figure
       4    10         9       11  yes
       6    20        19       21  yes
       8    25        24       26  yes
    Fit for a figure: 3 of 3, with a median of 20.
    No time for 3 cells: birth not seen.
    No time for 9 cells: no division seen.

    Doubtful joins: none

    """
}

type Life = Int where 10 <= it <= 40
data Family { life: Life, is_fit: Bool }
type Families = List<Family> where 1 <= it.size <= 5

// A time is made unfit by a mother that divides too soon after the film starts.
test "the median is the middle of the fit times, or halfway between two" (families: Families) {
  var rows = List<Text>()
  for at, family in families {
    (x, born) = (20 + 40 * at, if family.is_fit { 10 } else { 5 })
    rows.push(still("c{at}", 0, born - 1, x, 100, 200))
    rows.push(scenes.offspring("{at}", x, born, family.life, 55))
  }

  fit = families.filter(family => family.is_fit).map(family => family.life).sorted()
  median: Text = if fit.is_empty() {
    ""
  } else {
    ", with a median of {F64(fit[(fit.size - 1) / 2] + fit[fit.size / 2]) / 2.0}"
  }

  expect generation_times(Setup { max_step: 6.0 }.analyze(rows))
    .lines()
    .has("Fit for a figure: {fit.size} of {families.size}{median}.")
}

expect decimal(0.3 - 0.1) == "0.2"

test "a time is printed to within a millionth" (whole: i32, billionths: u32) {
  value = F64(whole) + F64(billionths % 1_000_000_000) / 1e9
  expect decimal(value).to_float() is some(printed) and (printed - value).abs() <= 1e-6
  expect (decimal(value).cut('.').1 else "").size <= 6
}

expect decimal(0.1234564) == "0.123456" and decimal(0.1234566) == "0.123457"

// A cell of radius 5.6 is found again far off, at 50.24, 61.74. Lengths are times 10^exponent.
fn far_join(exponent: Int) -> Analysis {
  (length, area) = ("e{exponent}", "e{2 * exponent}")
  rows: List<Text> = [
    "0,a,50.24{length},55.5{length},100{area}\n",
    "2,b,50.24{length},61.74{length},100{area}\n",
  ]
  setup.analyze(rows)
}

test "a doubt says where to look when lengths are in millimeters" {
  expect text(far_join(-3)).contains("frames 0-2 at (0.0502, 0.0617)")
  expect text(far_join(-3)).contains("A cell may move 0.0056 in one frame")
}

fn number_after(printed: Str, lead: Str, end: Str) -> F64 {
  rest = printed.cut_text(lead).1 else panic("it's printed")
  rest.cut_text(end).0.to_float() else panic("it's a number")
}

test "in any unit, a printed length is off by less than a fiftieth of a cell's width" {
  exponent = each(-9..=0)
  (found, unit) = (far_join(exponent), F64(10).powi(exponent))
  printed = [
    number_after(text(found), "may move ", " "),
    number_after(text(found), " at (", ","),
    number_after(tables.doubts(found), "join,0,2,", ","),
  ]
  for i, length in [5.64, 50.24, 50.24] { expect (printed[i] / unit - length).abs() < 0.22 }
}
