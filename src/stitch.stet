// Follows the links through the film, and so works out which cell each fragment shows.
import ./fragments { Fragment }
import ./lineage { CellId, Lineage }
import ./links { Link }

pub data Stitched { lineage: Lineage }

type Stitcher {
  fragments: [Fragment],
  contents: List<CellId?>,  // What each fragment shows, once that's known.
  stitched: Stitched,
}

// The fragments are in order of their first frames, so a link's sources are settled before it is.
pub fn stitch(fragments: [Fragment], links: [Link]) -> Stitched {
  var arrivals: List<Size?> = List.filled(fragments.size, none)
  for id, link in links {
    for target in link.shape.targets() { arrivals[target] = id }
  }

  var stitcher = Stitcher {
    fragments,
    contents: List.filled(fragments.size, none),
    stitched: Stitched { lineage: Lineage.new() },
  }

  for fragment, arrival in arrivals {
    if stitcher.contents[fragment] is not none { continue }  // It was settled with its sister.
    if arrival is some(id) { stitcher.follow(links[id]) } else { stitcher.found_cell(fragment) }
  }

  stitcher.stitched
}

fn Stitcher.content(self, fragment: Size) -> CellId {
  @contents[fragment] else panic("a link's sources come before its targets")
}

fn Stitcher.follow(edit self, link: Link) {
  match link.shape {
    :join(from, to) => if not @continue_cell(@content(from), to) { @found_cell(to) }
    :split(from, a, b) => @divide(@content(from), a, b)
  }
}

fn Stitcher.found_cell(edit self, fragment: Size) {
  @contents[fragment] = @stitched.lineage.add_founder(@fragments[fragment])
}

// Returns false if the cell's earlier tracks rule it out.
fn Stitcher.continue_cell(edit self, cell: CellId, fragment: Size) -> Bool {
  is_joined = @stitched.lineage.join(cell, @fragments[fragment])
  if is_joined { @contents[fragment] = cell }
  is_joined
}

fn Stitcher.divide(edit self, mother: CellId, a: Size, b: Size) {
  (first, second) = @stitched.lineage.divide(mother, @fragments[a], @fragments[b])
  @contents[a] = first
  @contents[b] = second
}
