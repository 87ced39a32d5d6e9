// A simulated culture and a poor tracker that watches it, so that the true families are known.
// This shares no code with the program.
import math { pi, tau }
import random

pub data Conditions {
  founders: Int = 12,
  frames: Int = 110,
  side: F64 = 700.0,  // The picture is square.
  wander: F64 = 1.5,  // The deviation of a step along each axis.
  persistence: F64 = 0.0,
  miss_rate: F64 = 0.03,  // The chance that the tracker misses a blob in a frame.
  size_noise: F64 = 0.05,
  overlap: F64 = 0.0,  // How much of each cell but the largest is hidden in a clump.
}

pub data Life { mother: Size?, born: Int, ends: Int, is_doomed: Bool }

// `truth` has the cells behind each frame and track, by their positions in `lives`.
pub data Recording { csv: Text, lives: List<Life>, truth: Map<(Int, Text), List<Size>> }

data Body { id: Size, x: F64, y: F64, area: F64, dx: F64 = 0.0, dy: F64 = 0.0 }

fn Body.radius(self) -> F64 { (@area / pi).sqrt() }

type Culture {
  conditions: Conditions,
  rng: random.Rng,
  recording: Recording = Recording { csv: "frame,track,x,y,area\n", lives: [], truth: Map() },
  bodies: List<Body> = [],
  numbered: List<(List<Size>, Int)> = [],  // The blobs that the tracker saw in the last frame.
  numbers_used: Int = 0,
}

pub fn record(seed: Int, conditions: Conditions) -> Recording {
  var culture = Culture { conditions, rng: random.new(seed) }
  for _ in 0..conditions.founders {
    age = culture.rng.below(22)
    (x, y) = (conditions.side * culture.rng.float(), conditions.side * culture.rng.float())
    culture.add_cell(none, -age, x, y, 100.0 * (F64(age) / 30.0).exp2())
  }

  for frame in 0..conditions.frames {
    culture.watch(frame)
    culture.live(frame + 1)
    culture.push_apart()
  }

  culture.recording
}

fn Culture.add_cell(edit self, mother: Size?, born: Int, x: F64, y: F64, area: F64) {
  @bodies.push(Body { id: @recording.lives.size, x, y, area })
  life = Life { mother, born, ends: born + @rng.between(24, 36), is_doomed: @rng.chance(0.05) }
  @recording.lives.push(life)
}

// A cell grows to about 200 by the end of its life, unless it's doomed, and then it withers.
fn Culture.live(edit self, frame: Int) {
  for body in replace(edit @bodies, []) {
    life = @recording.lives[body.id]
    if frame == life.ends {
      if not life.is_doomed { @divide(body, frame) }
      continue
    }

    is_withering = life.is_doomed and life.ends - frame <= 5
    growth = if is_withering { 0.85 } else { (200.0 / body.area).pow(1.0 / F64(life.ends - frame)) }
    dx = @conditions.persistence * body.dx + @conditions.wander * @rng.normal()
    dy = @conditions.persistence * body.dy + @conditions.wander * @rng.normal()
    @bodies.push(Body {
      id: body.id,
      x: body.x + dx,
      y: body.y + dy,
      area: body.area * growth,
      dx,
      dy,
    })
  }
}

fn Culture.divide(edit self, mother: Body, frame: Int) {
  (angle, share) = (tau * @rng.float(), 0.44 + 0.12 * @rng.float())
  (dx, dy) = (mother.radius() * angle.cos(), mother.radius() * angle.sin())
  @add_cell(mother.id, frame, mother.x + dx, mother.y + dy, mother.area * share)
  @add_cell(mother.id, frame, mother.x - dx, mother.y - dy, mother.area * (1.0 - share))
}

fn Culture.push_apart(edit self) {
  for i in 0..@bodies.size {
    for j in 0..i {
      (dx, dy) = (@bodies[i].x - @bodies[j].x, @bodies[i].y - @bodies[j].y)
      overlap = 1.4 * (@bodies[i].radius() + @bodies[j].radius()) - dx.hypot(dy)
      if overlap <= 0.0 { continue }
      push = 0.15 * overlap / dx.hypot(dy)
      @bodies[i].x += push * dx
      @bodies[i].y += push * dy
      @bodies[j].x -= push * dx
      @bodies[j].y -= push * dy
    }
  }
}

fn are_touching(a: Body, b: Body) -> Bool { (a.x - b.x).hypot(a.y - b.y) < a.radius() + b.radius() }

// The cells in view, with those that touch grouped together.
fn Culture.blobs(self) -> List<List<Body>> {
  var groups = List<List<Body>>()
  for body in @bodies {
    if not (0.0 <= body.x <= @conditions.side and 0.0 <= body.y <= @conditions.side) { continue }
    touched = groups.filter(group => group.any(other => are_touching(body, other)))
    groups.retain(group => not group.any(other => are_touching(body, other)))
    groups.push(touched.flat_map(group => copy group) + [body])
  }

  groups
}

fn Culture.watch(edit self, frame: Int) {
  var unclaimed = replace(edit @numbered, [])
  for group in @blobs() {
    if @rng.chance(@conditions.miss_rate) { continue }
    ids = group.map(body => body.id).sorted()
    number = @number_for(ids, edit unclaimed)
    @numbered.push((ids, number))

    area = group.sum(body => body.area)
    x = group.sum(body => body.x * body.area) / area + 0.5 * @rng.normal()
    y = group.sum(body => body.y * body.area) / area + 0.5 * @rng.normal()
    hidden = @conditions.overlap * (area - (group.map(body => body.area).max() else area))
    seen_area = (area - hidden) * (@conditions.size_noise * @rng.normal()).exp()
    @recording.csv.add("{frame},{number},{x.to_fixed(1)},{y.to_fixed(1)},{seen_area.to_fixed(1)}\n")
    @recording.truth[(frame, "{number}")] = ids
  }
}

// A blob keeps its number while it has the same cells. Half of the time, a number is also handed on
// at a touch, a parting or a division.
fn Culture.number_for(edit self, ids: [Size], edit unclaimed: List<(List<Size>, Int)>) -> Int {
  lives = @recording.lives
  related = unclaimed.find_where(((before, _)) => {
    before.any(id => ids.has(id) or ids.any(other => lives[other].mother == id))
  })

  if related is some(at) and (unclaimed[at].0 == ids or @rng.chance(0.5)) {
    return unclaimed.swap_remove(at).1
  }

  @numbers_used += 1
  @numbers_used
}
