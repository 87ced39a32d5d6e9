// What each link turned out to be, and what it takes for a list of those to tell the whole story.
import ./census { Census, has_only_grown, is_clump, is_known, shows }
import ./lineage { CellId }
import ./links { Link, Shape, leads_to }

pub table EventKind | text: Str {
  join              | "join"
  division          | "division"
  touch             | "touch"
  parting           | "parting"
  unclear_parting   | "parting"
}

// `cells` has those on either side of the link. A division has the mother first.
pub data Event { kind: EventKind, link: Link, cells: List<CellId> }

// The link joins a fragment that shows this cell, alone or in a pair.
pub spec fn rests_on(census: Census, cell: Int, shape: Shape) -> Bool {
  match shape {
    :join(a, b) => shows(census, a, cell) or shows(census, b, cell)
    :split(a, b, c) => shows(census, a, cell) or shows(census, b, cell) or shows(census, c, cell)
    :touch(sources, to) => shows(census, to, cell)
      or any from in sources { shows(census, from, cell) }
  }
}

pub spec fn comes_from(census: Census, cell: Int, shape: Shape) -> Bool {
  match shape {
    :join(from, _) | :split(from, _, _) => shows(census, from, cell)
    :touch(sources, _) => any from in sources { shows(census, from, cell) }
  }
}

// The event's kind suits what its fragments show. Only a cell that's alone divides.
pub spec fn has_right_kind(census: Census, event: Event) -> Bool {
  contents = census.contents
  match event.link.shape {
    :join(from, to) => event.kind == :join
      and is_known(census, from)
      and is_known(census, to)
      and contents[to] == contents[from]
    :touch(sources, to) => event.kind == :touch
      and sources is [a, b]  // No time rests on a touch of more, so that's never an event.
      and is_known(census, a)
      and is_known(census, b)
      and is_known(census, to)
      and is_clump(contents[to])
    :split(from, a, b) => is_known(census, from)
      and is_known(census, a)
      and is_known(census, b)
      and (event.kind == :division) != is_clump(contents[from])
  }
}

// The event agrees with the census, and names exactly the cells that rest on it.
pub spec fn is_true(event: Event, census: Census) -> Bool {
  has_right_kind(census, event) and every cell: CellId {
    event.cells.has(cell) == rests_on(census, cell, event.link.shape)
  }
}

// Once a cell is born, it only gets to a fragment by an event, from itself or from its mother.
pub spec fn tell_every_life(events: [Event], census: Census) -> Bool {
  every id, cell in census.lineage.cells {
    every at in 0..census.contents.size {
      if cell.mother is some(mother) and shows(census, at, id) {
        any event in events { brings(census, event.link.shape, at, id, mother) }
      }
    }
  }
}

pub spec fn brings(census: Census, shape: Shape, fragment: Int, cell: Int, mother: Int) -> Bool {
  leads_to(shape, fragment)
    and (comes_from(census, cell, shape) or comes_from(census, mother, shape))
}

pub spec fn tell_every_division(events: [Event], census: Census) -> Bool {
  every id, cell in census.lineage.cells {
    if cell.daughters is some((a, b)) {
      any event in events { is_division(event, id, a, b) }
    }
  }
}

pub spec fn is_division(event: Event, mother: Int, a: Int, b: Int) -> Bool {
  event.kind == :division and event.cells is [m, x, y] and m == mother and x == a and y == b
}

pub spec fn tell_all(events: [Event], census: Census) -> Bool {
  (every event in events { is_true(event, census) })
    and tell_every_life(events, census)
    and tell_every_division(events, census)
}

// All that has changed is what the event tells of. With none, no cell was born or continued.
pub spec fn explains(event: Event?, before: Census, after: Census) -> Bool {
  tells_lives = every id, cell in after.lineage.cells {
    every at in 0..after.contents.size {
      if cell.mother is some(mother) and shows(after, at, id) and not is_known(before, at) {
        event is some(new) and brings(after, new.link.shape, at, id, mother)
      }
    }
  }

  tells_divisions = every id, cell in after.lineage.cells {
    if cell.daughters is some((a, b)) {
      (id < before.lineage.cells.size and before.lineage.cells[id].daughters == cell.daughters)
        or (event is some(new) and is_division(new, id, a, b))
    }
  }

  has_only_grown(before, after)
    and tells_lives
    and tells_divisions
    and if event is some(new) { is_true(new, after) }
}

pub spec fn with_event(events: [Event], event: Event?) -> [Event] {
  if event is some(new) { events + [new] } else { events }
}

pub proof fn one_more_step(events: [Event], event: Event?, before: Census, after: Census) {
  require tell_all(events, before), explains(event, before, after)
  claim tell_all(with_event(events, event), after)

  spec all = with_event(events, event)
  prove every known in events { is_true(known, after) }
  prove tell_every_life(all, after)
}
