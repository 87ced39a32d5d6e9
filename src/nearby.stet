// Finds what's near a place, in a list that's sorted by x.
import ./picture { Blob }

pub trait Placed {
  place(self) -> (F64, F64)  // Its x and y.
}

pub Blob is Placed {
  fn place(self) -> (F64, F64) { (@x, @y) }
}

pub type Scan<T: Placed> { items: [T], center: Blob, range: F64, at: Size }

// Goes through the positions of the items that are within `range` of the center in both x and y.
// The items have to be in order from left to right, and so are the results.
pub fn within<T: Placed>(items: [T], center: Blob, range: F64) -> Scan<T> {
  Scan {
    items,
    center,
    range,
    at: items.partition_point(item => item.place().0 < center.x - range),
  }
}

pub Scan<T: Placed> is Iterator {
  fn next(edit self) -> Size? {
    while @items.get(@at) is some(item) {
      (x, y) = item.place()
      if x > @center.x + @range { break }
      @at += 1
      if (y - @center.y).abs() > @range { continue }
      return @at - 1
    }

    none
  }
}
