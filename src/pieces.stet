// Finds the pieces that come out of a crowd, beyond the one or two that a link leads to.
import ./film { Frame }
import ./fragments { Fragment }
import ./motion { Motion }
import ./parts { Part, beside, neighbors_of }
import ./picture { Blob }

// A crowd's last fragment and frame, and the fragments that its link leads to.
data Ending { frame: Frame, crowd: Size, targets: List<Size> }

pub type Pieces {
  fragments: [Fragment],
  motion: Motion,
  loose: List<Size>,  // The fragments that no link leads to.
  endings: Heap<Ending> = Heap(),
  crowds: Map<Size, Size> = Map(),  // For each piece that's been found.
}

pub fn Pieces.new(fragments: [Fragment], arrivals: [Size?], motion: Motion) -> Pieces {
  var loose = List<Size>()
  for id, arrival in arrivals {
    if arrival is none { loose.push(id) }
  }

  Pieces { fragments, motion, loose }
}

pub fn Pieces.add_crowd(edit self, crowd: Size, take targets: List<Size>) {
  ending = Ending { frame: @fragments[crowd].last().frame, crowd, targets }
  @endings.push(ending, (a, b) => a.frame < b.frame)
}

// The crowd that the fragment came out of, if it's one of those that have been added.
pub fn Pieces.crowd_of(edit self, id: Size) -> Size? {
  while @endings.peek()?.frame is some(frame) and frame < @fragments[id].first().frame {
    others = @starts_after(frame)
    while @endings.peek()?.frame == frame {
      ending = @endings.pop((a, b) => a.frame < b.frame) else panic("it was there")
      whole =
        @motion.expected(@fragments[ending.crowd].sightings(), @motion.skips.advance(frame, 1))
      linked = ending.targets.map(to => @part(to, frame))
      for piece in pieces_of(whole, linked, others, @motion) {
        @crowds[piece.fragment] = ending.crowd
      }
    }
  }

  @crowds.get(id)
}

// The loose fragments that begin within `max_gap` of the frame, from left to right.
fn Pieces.starts_after(self, frame: Frame) -> List<Part> {
  latest = @motion.skips.advance(frame, @motion.max_gap + 1)
  start = @loose.partition_point(id => @fragments[id].first().frame <= frame)
  end = @loose.partition_point(id => @fragments[id].first().frame <= latest)
  @loose[start..end].map(id => @part(id, frame)).sorted_by(part => part.blob.x)
}

fn Pieces.part(self, id: Size, after: Frame) -> Part {
  first = @fragments[id].first()
  Part { fragment: id, blob: first.blob, frames: first.frame - after }
}

// Whatever turns up beside a crowd, or beside its other pieces. Those needn't add up, since some
// may have overlapped, or be linked to the crowd next door.
fn pieces_of(whole: Blob, linked: [Part], others: [Part], motion: Motion) -> List<Part> {
  if linked is [joined] and joined.blob.area >= whole.area { return [] }

  loose = beside(whole, 1, whole, others, Set(), motion).map(at => others[at])
    + neighbors_of(whole, linked, others, Set(), motion)
  if loose.is_empty() { return [] }

  // What it's joined to is still the crowd, unless that's clearly smaller.
  loose + linked.filter(piece => motion.is_clearly_larger(whole.area, piece.blob.area))
}
