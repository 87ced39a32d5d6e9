// The frames that the user wants skipped, and how to count frames without them.

// The frames from `first` to `last`, including both.
pub data Range { first: Size, last: Size } where first <= last

// Skipped frames in a row. `earlier` counts the skipped frames before them.
data Run { first: Size, last: Size, earlier: Int }

// How many frames are skipped up to the end of this run.
fn Run.total(self) -> Int { @earlier + @last - @first + 1 }

pub type Skips { runs: List<Run> }
  claim are_in_order(@runs)

// No frame is in two.
spec fn are_in_order(runs: [Run]) -> Bool {
  (every run in runs { run.first <= run.last }) and every j in 0..runs.size {
    every i in 0..j { runs[i].last < runs[j].first }
  }
}

spec fn cover(runs: [Run], frame: Int) -> Bool {
  any run in runs { run.first <= frame <= run.last }
}

spec fn is_listed(frame: Int, listed: [Range]) -> Bool {
  any range in listed { range.first <= frame <= range.last }
}

// The ranges may be in any order, and may overlap.
pub fn Skips.new(listed: [Range] = []) -> Skips {
  claim every frame: Int { cover(result.runs, frame) == is_listed(frame, listed) }

  in_order = listed.sorted_by(range => range.first)
  var runs = List<Run>()
  for at, range in in_order {
    invariant every run in runs {
      every later in in_order[at..] { run.first <= later.first }
    }

    invariant every frame: Int { cover(runs, frame) == is_listed(frame, in_order[..at]) }

    if runs.last() is some(latest) and range.first <= latest.last {
      runs[runs.size - 1].last = max(latest.last, range.last)
    } else {
      runs.push(Run { first: range.first, last: range.last, earlier: runs.last()?.total() else 0 })
    }
  }

  Skips { runs }
}

pub fn Skips.union_of(lists: [Skips]) -> Skips {
  claim every frame: Int {
    cover(result.runs, frame) == any list in lists { cover(list.runs, frame) }
  }

  var listed = List<Range>()
  for at, list in lists {
    invariant every frame: Int {
      is_listed(frame, listed) == any done in lists[..at] { cover(done.runs, frame) }
    }

    listed.append(list.ranges())
  }

  Skips.new(listed)
}

fn Skips.ranges(self) -> List<Range> {
  claim every frame: Int { is_listed(frame, result) == cover(@runs, frame) }

  @runs.map(run => Range { first: run.first, last: run.last })
}

pub fn Skips.is_empty(self) -> Bool { @runs.is_empty() }

pub fn Skips.has(self, frame: Int) -> Bool {
  claim result == cover(@runs, frame)

  at = @runs.partition_point(run => run.last < frame)
  at < @runs.size and @runs[at].first <= frame
}

// How many of the frames from `first` to `last` are skipped.
pub fn Skips.count_in(self, first: Int, last: Int) -> Int {
  @count_up_to(last) - @count_up_to(first - 1)
}

fn Skips.count_up_to(self, frame: Int) -> Int {
  run = @runs.get(@runs.partition_point(run => run.first <= frame) - 1) else return 0
  run.total() - max(run.last - frame, 0)
}

// How many frames lie between an earlier and a later one, and aren't skipped.
pub fn Skips.missed_between(self, earlier: Int, later: Int) -> Int {
  later - earlier - 1 - @count_in(earlier + 1, later - 1)
}

// Goes `count` frames on from one that isn't skipped, or back if that's negative, and passes over
// those that are.
pub fn Skips.advance(self, frame: Int, count: Int) -> Int {
  position = frame - @count_up_to(frame) + count
  passed = @runs.partition_point(run => run.first - run.earlier <= position)
  position + (@runs.get(passed - 1)?.total() else 0)
}

pub Skips is Shown {
  fn text(self) -> Text { @runs.map(run => "{run.first}-{run.last}").join(",") }
}

pub Skips is FromText {
  misfit = "has to be frames and forward ranges, as in 12,40-45"

  fn read(text: Str) -> Skips? {
    var listed = List<Range>()
    for item in text.split(',') { listed.push(try parse_range(item)) }
    Skips.new(listed)
  }
}

// A number that's too large for a Size is far beyond any film, so it can be clamped. But then only
// the digits show whether the range runs backward.
fn parse_range(text: Str) -> Range? {
  (start, rest) = text.cut('-')
  end = rest else start
  (first, last) = (try start.parse_size_clamped(), try end.parse_size_clamped())
  (from, to) = (start.trim_start_chars("0"), end.trim_start_chars("0"))
  if (from.size, from) > (to.size, to) { none } else { Range { first, last } }
}
