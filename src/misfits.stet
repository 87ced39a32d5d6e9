// Measures how well the two sides of a link agree in place and size.
import ./fragments { Fragment, gap }
import ./links { Link, Shape }
import ./motion { Misfit, Motion }
import ./parts { Part, frames_of, sum_of }
import ./picture { Blob }

// How well `later` fits as the same thing as `earlier`.
pub fn misfit_between(earlier: Fragment, later: Fragment, motion: Motion) -> Misfit {
  expected = motion.expected(earlier.sightings(), later.first().frame)
  motion.misfit(expected, later.first().blob, gap(earlier, later) + 1)
}

// How well what comes after a link fits what went before it.
pub fn misfit_of(shape: Shape, fragments: [Fragment], motion: Motion) -> Misfit {
  match shape {
    :join(from, to) => misfit_between(fragments[from], fragments[to], motion)
    :split(from, a, b) => {
      (whole, one, other) = (fragments[from], fragments[a].first(), fragments[b].first())
      expected = motion.expected(whole.sightings(), min(one.frame, other.frame))
      frames = max(one.frame, other.frame) - whole.last().frame
      motion.misfit(expected, one.blob.combined_with(other.blob), frames)
    }
    :touch(sources, to) => {
      whole = fragments[to].first()
      parts = sources.map(from => Part.expected(from, whole.frame, fragments, motion))
      misfit_as_whole(parts, whole.blob, motion)
    }
  }
}

// How well a blob fits as all of these together.
pub fn misfit_as_whole(parts: [Part], whole: Blob, motion: Motion) -> Misfit {
  motion.misfit(sum_of(parts), whole, frames_of(parts))
}

pub fn keeps_number(shape: Shape, fragments: [Fragment]) -> Bool {
  shape is :join(from, to) and fragments[from].track.name == fragments[to].track.name
}

const doubtful_misfit = 0.7

// A misfit above this is doubtful. Where the tracker kept its number, it's trusted up to the
// limits.
pub fn tolerance_of(shape: Shape, fragments: [Fragment]) -> F64 {
  if keeps_number(shape, fragments) { 1.0 } else { doubtful_misfit }
}

pub fn has_swelled(link: Link, fragments: [Fragment]) -> Bool {
  link.misfit.size > tolerance_of(link.shape, fragments)
    and link.shape.targets().sum(to => fragments[to].first().blob.area)
      > link.shape.sources().sum(from => fragments[from].last().blob.area)
}
