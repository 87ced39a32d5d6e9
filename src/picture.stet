// The geometry of what the microscope sees.
import math { pi }

// Far beyond any measurement, and small enough that sums and squares stay finite.
pub const largest_number = 1e15

pub type Length = F64 where 0.0 < it <= largest_number, "has to be above 0, and at most 1e15"

// A cell, or several that touch, in one frame. Only its area is known, so it's taken to be round.
pub data Blob { x: F64, y: F64, area: F64 }

pub fn radius_of(area: F64) -> F64 { (area / pi).sqrt() }

pub fn Blob.radius(self) -> F64 { radius_of(@area) }

pub fn Blob.distance_to(self, other: Blob) -> F64 { (@x - other.x).hypot(@y - other.y) }

// Whether the other's center lies under it.
pub fn Blob.covers(self, other: Blob) -> Bool { @distance_to(other) < @radius() }

// The two as one blob, at their center of mass.
pub fn Blob.combined_with(self, other: Blob) -> Blob {
  area = @area + other.area
  share = other.area / area
  Blob { x: @x + (other.x - @x) * share, y: @y + (other.y - @y) * share, area }
}

// What's left of a combined blob.
pub fn Blob.without(self, part: Blob) -> Blob { @combined_with(Blob { ..part, area: -part.area }) }

// Whether it's nearer to the middle of the two than to the place of the first.
pub fn Blob.is_drawn_from(self, own: Blob, other: Blob) -> Bool {
  @distance_to(own.combined_with(other)) < @distance_to(own)
}

// How many times larger the larger one is.
pub fn Blob.size_ratio(self, other: Blob) -> F64 { max(@area / other.area, other.area / @area) }

// This is 0 for two that touch, and 1 for the farthest apart that two parts of one thing may be.
// The allowance is wide, since rods part end to end.
pub fn spread_of(one: Blob, other: Blob, reach: F64) -> F64 {
  touching = one.radius() + other.radius()
  max(one.distance_to(other) - touching, 0.0) / (touching + 2.0 * reach)
}

// The distance between the centers of two blobs with these radii at which their spread is 1.
pub fn widest_spread(one: F64, other: F64, reach: F64) -> F64 { 2.0 * (one + other + reach) }

// The field of view, which has a corner at 0, 0.
pub data Picture { width: Length, height: Length }

// How far the blob's center is from the nearest edge. It's negative outside the picture.
pub fn Picture.depth(self, blob: Blob) -> F64 {
  min(min(blob.x, @width - blob.x), min(blob.y, @height - blob.y))
}

// Whether any of the blob is in view. A fitted center may lie a little outside.
pub fn Picture.shows(self, blob: Blob) -> Bool { @depth(blob) >= -blob.radius() }

// Whether the blob touches the edge, or an ordinary step, of half the longest, would take it out.
pub fn Picture.is_at_edge(self, blob: Blob, max_step: F64) -> Bool {
  @depth(blob) <= max(blob.radius(), max_step / 2.0)
}
