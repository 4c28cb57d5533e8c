// Paths of straight steps on the floor, before they're rounded. A closed one ends where it began.
import ./axes { Axes, Vector }
import ./geometry

// How far a straight step may stray from a cut's curve, in millimeters. It's the same for an edge.
pub const max_stray = 0.25

// Far too little to cut, in millimeters, and far more than a float's error.
pub const hair = 0.001

// A place that's on two paths, and the index of each one's step there.
pub data Meeting { place: Vector, step: Size, other_step: Size }

// Where `path` first crosses or touches `other`.
pub fn first_meeting(path: [Vector], other: [Vector]) -> Meeting? {
  for step in 0..path.size - 1 {
    for other_step in 0..other.size - 1 {
      place =
        crossing(path[step], path[step + 1], other[other_step], other[other_step + 1]) else continue
      return Meeting { place, step, other_step }
    }
  }

  none
}

fn crossing(from: Vector, to: Vector, other_from: Vector, other_to: Vector) -> Vector? {
  (step, other_step, apart) = (to - from, other_to - other_from, other_from - from)
  turn = step.cross(other_step)
  if turn == 0 { return none }

  // A float's error mustn't part two steps that just touch, as they do in a square notch.
  shares = [apart.cross(other_step) / turn, apart.cross(step) / turn]
  if shares.all(share => -1e-9 <= share <= 1 + 1e-9) { from.mix(to, shares[0]) } else { none }
}

// The rest of a path, from a place on one of its steps.
pub fn onward(path: [Vector], step: Size, place: Vector) -> List<Vector> {
  [place] + path[step + 1..].filter(later => (later - place).length() > hair)
}

// In whole millimeters, rounding alone could tangle the short steps beside a corner.
pub fn is_tangled(around: [Vector]) -> Bool {
  floor = Axes.floor()
  var points = around.map(place => floor.measure(place / hair))
  points.dedup()
  geometry.is_tangled(geometry.path(points))
}

// Whether all of a path is inside a closed one, or as near to it as two cuts can stray.
pub fn encloses(around: [Vector], path: [Vector]) -> Bool {
  for step in 1..path.size {
    (from, to) = (path[step - 1], path[step])
    var stops: List<Vector> = [from, to]
    for i in 1..around.size {
      if crossing(from, to, around[i - 1], around[i]) is some(place) { stops.push(place) }
    }

    // From one stop to the next, the step is all inside or all outside.
    stops.sort_by(stop => (stop - from).length())
    middles = List.filled_by(stops.size - 1, i => stops[i].mix(stops[i + 1], 0.5))
    if (middles + [from, to]).any(place => distance_outside(around, place) > 2 * max_stray) {
      return false
    }
  }

  true
}

fn distance_outside(around: [Vector], place: Vector) -> F64 {
  var is_inside = false, least = F64.infinity()
  for i in 1..around.size {
    (from, to) = (around[i - 1] - place, around[i] - place)
    if (from.y > 0) != (to.y > 0) and (from.cross(to) > 0) == (to.y > 0) {
      is_inside = not is_inside
    }

    least = min(least, distance_to(around[i - 1], around[i], place))
  }

  if is_inside { 0 } else { least }
}

pub fn distance_to(from: Vector, to: Vector, place: Vector) -> F64 {
  along = (to - from).normalize_or_zero()
  nearest = from + along * along.dot(place - from).clamp(0, (to - from).length())
  (nearest - place).length()
}
