// The links between fragments, and sets of them in which no two have an end in common.
//
// These words have one meaning throughout the program:
// - A fragment is a run of one track's sightings. It shows a single cell or a clump.
// - A link leads from the ends of its sources to the starts of its targets. A join is from one to
//   one, a split from one to two, and a touch from two or more to one.
// - A clump is a blob of several cells, and is what every touch makes. It's a pair if it's two
//   known cells, which are followed through it. Any other clump is a crowd, whose cells aren't
//   followed: one of three or more, whether they touched at once or in turn, or one that was lost
//   and is back.
// - A split is a division if its source is a single cell, and a parting if that's a clump.
// - A piece is what comes out of a clump. It may be a cell, or still a crowd.
// - The parts of a whole are the blobs that add up to it, before a touch or after a split.
import ./motion { Misfit }

// Fragments are named by their positions, and the earlier ones come first.
pub type Shape = join(Size, Size) | split(Size, Size, Size) | touch(List<Size>, Size)

pub fn Shape.sources(self) -> List<Size> {
  match self {
    :join(from, _) | :split(from, _, _) => [from]
    :touch(sources, _) => copy sources
  }
}

pub fn Shape.targets(self) -> List<Size> {
  match self {
    :join(_, to) | :touch(_, to) => [to]
    :split(_, a, b) => [a, b]
  }
}

// The same link, with the fragments on each side in order.
pub fn Shape.in_order(self) -> Shape {
  match self {
    :join(_, _) => self
    :split(from, a, b) => :split(from, min(a, b), max(a, b))
    :touch(sources, to) => :touch(sources.sorted(), to)
  }
}

pub spec fn leads_from(shape: Shape, fragment: Int) -> Bool {
  match shape {
    :join(from, _) | :split(from, _, _) => from == fragment
    :touch(sources, _) => any from in sources { from == fragment }
  }
}

pub spec fn leads_to(shape: Shape, fragment: Int) -> Bool {
  match shape {
    :join(_, to) | :touch(_, to) => to == fragment
    :split(_, a, b) => a == fragment or b == fragment
  }
}

// The two have a source or a target in common.
pub spec fn clash(one: Shape, other: Shape) -> Bool {
  match one {
    :join(from, to) => leads_from(other, from) or leads_to(other, to)
    :split(from, a, b) => leads_from(other, from) or leads_to(other, a) or leads_to(other, b)
    :touch(sources, to) => leads_to(other, to) or any from in sources { leads_from(other, from) }
  }
}

pub spec fn splits_in_two(shape: Shape) -> Bool {
  if shape is :split(_, a, b) { a != b }
}

// A link is `confirmed` if the user said yes to it. A `replacement` joins a track up again where a
// verdict undid a link.
pub type Basis = guessed | confirmed | replacement

// `margin` is how much lower the next best explanation scores, if there is one.
pub data Link { shape: Shape, misfit: Misfit, margin: F64?, basis: Basis = :guessed }

// A link whose margin is under this has a rival that's nearly as good.
pub const close_margin = 0.4

// No fragment is the source of two links, or a target twice.
pub spec fn are_separate(links: [Link]) -> Bool {
  every j, link in links {
    splits_in_two(link.shape)
      and every i, other in links { i == j or not clash(other.shape, link.shape) }
  }
}

pub spec fn are_guessed(links: [Link]) -> Bool {
  every link in links { link.basis == :guessed }
}

// Links that are taken as they come, so long as their ends are free.
pub type LinkSet { pub readonly all: List<Link>, is_source: List<Bool>, is_target: List<Bool> }
  claim are_separate(@all)
  claim every id, is_used in @is_source {
    is_used or every link in @all { not leads_from(link.shape, id) }
  }
  claim every id, is_used in @is_target {
    is_used or every link in @all { not leads_to(link.shape, id) }
  }

pub fn LinkSet.new(fragment_count: Size) -> LinkSet {
  unused = List.filled(fragment_count, false)
  LinkSet { all: [], is_source: unused, is_target: unused }
}

pub fn LinkSet.has_room_for(self, shape: Shape) -> Bool {
  not shape.sources().any(id => @is_source[id]) and not shape.targets().any(id => @is_target[id])
}

// Returns false, and changes nothing, if an earlier link has one of its ends.
pub fn LinkSet.add(edit self, link: Link) -> Bool {
  require if link.shape is :split(_, a, b) { a != b }

  if not @has_room_for(link.shape) { return false }
  for id in link.shape.sources() { @is_source[id] = true }
  for id in link.shape.targets() { @is_target[id] = true }
  @all.push(link)
  true
}

pub fn LinkSet.into_list(take self) -> List<Link> { take @all }

// For each fragment, the position of the link that leads to it.
pub fn arrivals_of(links: [Link], fragment_count: Size) -> List<Size?> {
  claim result.size == fragment_count
  claim every link in links {
    every to in link.shape.targets() { to < fragment_count }
  }

  claim every to, arrival in result {
    if arrival is some(id) {
      id < links.size and leads_to(links[id].shape, to)
    } else {
      every link in links { not leads_to(link.shape, to) }
    }
  }

  var arrivals: List<Size?> = List.filled(fragment_count, none)
  for id, link in links {
    for target in link.shape.targets() { arrivals[target] = id }
  }

  arrivals
}

// For each fragment, the position of the link that leads on from it.
pub fn departures_of(links: [Link], fragment_count: Size) -> List<Size?> {
  claim every from, departure in result {
    if departure is none {
      every link in links { not leads_from(link.shape, from) }
    }
  }

  var departures: List<Size?> = List.filled(fragment_count, none)
  for id, link in links {
    for source in link.shape.sources() { departures[source] = id }
  }

  departures
}
