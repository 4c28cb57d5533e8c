// A slow model of a sail, in floats. It shares no geometry with the program.
import ./axes { Vector }
import ./battens { Batten, Pocket }
import ./cloth { Cloth }
import ./design { Design }
import ./plan { Plan }

// Places along an edge as it was drawn. The sail is turned about its tack so that the cloth lies
// level.
pub fn model_edge(drawn: Design, edge: Size) -> List<Vector> { model_beside(drawn, edge, 0, 200) }

// Places that are this far outside an edge, square to its curve.
pub fn model_beside(drawn: Design, edge: Size, distance: Int, steps: Size = 400) -> List<Vector> {
  corners = drawn.sail.corners
  (from, to) = (corners[edge], corners[(edge + 1) % corners.size])
  start = Vector { x: F64(from.x - corners[0].x), y: F64(from.y - corners[0].y) }
  chord = Vector { x: F64(to.x - from.x), y: F64(to.y - from.y) }
  outward = Vector { x: chord.y, y: -chord.x } / chord.length()
  belly = outward * F64(from.bow.depth) + chord * (F64(from.bow.deepest_at - 50) / 100)
  List.filled_by(steps + 1, step => {
    t = F64(step) / F64(steps)
    slope = chord + belly * (4 - 8 * t)
    aside = Vector { x: slope.y, y: -slope.x } * (F64(distance) / slope.length())
    turned(start + chord * t + belly * (4 * t * (1 - t)) + aside, -drawn.first_seam.angle)
  })
}

// The outside of an edge's hem, including any that a neighbor's overlaps.
pub fn model_hem(drawn: Design, edge: Size) -> List<Vector> {
  model_beside(drawn, edge, drawn.sail.corners[edge].hem)
}

// What may be cut at a corner. At one that points inward, that's the two hems' square ends.
pub fn model_corner(drawn: Design, corner: Size) -> List<Vector> {
  count = drawn.sail.corners.size
  previous = (corner + count - 1) % count
  place = model_edge(drawn, corner)[0]
  (from, to) = (model_hem(drawn, previous).reversed()[0], model_hem(drawn, corner)[0])
  if (from - place).cross(to - place) < 0 { [from, place, to] } else { [from, to] }
}

fn turned(step: Vector, tenths: Int) -> Vector {
  turn = (F64(tenths) / 10).to_radians()
  step.rotate(Vector { x: turn.cos(), y: turn.sin() })
}

// Joins each place to the next.
pub fn strokes(places: [Vector]) -> List<(Vector, Vector)> {
  List.filled_by(places.size - 1, i => (places[i], places[i + 1]))
}

pub fn length_of(places: [Vector]) -> F64 {
  strokes(places).sum(((from, to)) => (to - from).length())
}

pub fn model_outline(drawn: Design) -> List<(Vector, Vector)> {
  List.filled_by(drawn.sail.corners.size, edge => strokes(model_edge(drawn, edge))).join([])
}

// Whether there's sail just above the middle of an edge that lies along the cloth.
pub fn model_is_lower_edge(drawn: Design, edge: Size) -> Bool {
  places = model_edge(drawn, edge)
  is_inside(model_outline(drawn), places[places.size / 2] + Vector { x: 0, y: 0.01 })
}

// Where a batten meets the leech, and a step of 1 mm along it.
pub fn model_batten(drawn: Design, batten: Batten) -> (Vector, Vector) {
  leech = model_edge(drawn, 1)
  chord = leech[leech.size - 1] - leech[0]
  var remaining = length_of(leech) * F64(batten.height) / 1000
  for (from, to) in strokes(leech) {
    step = (to - from).length()
    if remaining <= step {
      return (from.mix(to, remaining / step), turned(chord / chord.length(), 900 + batten.tilt))
    }

    remaining -= step
  }

  panic("a batten is below the head")
}

// A line runs beside a batten, `aside` to its left. This is how far along the batten it comes in
// over the leech, and where it next leaves the sail.
fn model_run(drawn: Design, batten: Batten, aside: F64) -> (F64, F64)? {
  (start, along) = model_batten(drawn, batten)
  var entry: F64? = none, exits = List<F64>()
  for edge in 0..drawn.sail.corners.size {
    for (from, to) in strokes(model_edge(drawn, edge)) {
      (before, after) = (along.cross(from - start) - aside, along.cross(to - start) - aside)
      if (before > 0) == (after > 0) { continue }

      distance = along.dot(from.mix(to, before / (before - after)) - start)
      if after > 0 { exits.push(distance) } else if edge == 1 { entry = distance }
    }
  }

  near = try entry
  (near, try exits.filter(far => far >= near).min_by(far => far))
}

// The part of that run that no rounding could take away, as it could where the line grazes an edge.
pub fn model_sure_run(drawn: Design, batten: Batten, aside: F64) -> (F64, F64)? {
  var near = -F64.infinity(), far = F64(batten.length)
  for shift in [-tolerance, 0, tolerance] {
    (entry, exit) = try model_run(drawn, batten, aside + shift)
    (near, far) = (max(near, entry), min(far, exit))
  }

  if near + 2 * tolerance < far { (near, far) } else { none }
}

pub fn sides_of(pocket: Pocket) -> List<(Vector, Vector)> {
  places = pocket.corners.map(corner => Vector { x: F64(corner.x), y: F64(corner.y) })
  strokes(places + places[..1])
}

// The lower left and upper right of the part of a pocket that's between two levels.
pub fn model_crossing(pocket: Pocket, low: F64, high: F64) -> (Vector, Vector)? {
  var places = List<Vector>()
  for (from, to) in sides_of(pocket) {
    if low <= from.y <= high { places.push(from) }
    for y in [low, high] {
      if (from.y < y) != (to.y < y) { places.push(from.mix(to, (y - from.y) / (to.y - from.y))) }
    }
  }

  var least = try places.first(), most = least
  for place in places { (least, most) = (least.min(place), most.max(place)) }
  (least, most)
}

// The numbers of the panels whose upper seam has this pocket on it.
pub fn model_seams_crossed(made: Plan, pocket: Pocket) -> List<Int> {
  var numbers = List<Int>()
  for number in 1..made.panels.size {
    (below, above) = (made.panels[number - 1].strip, made.panels[number].strip)
    if model_crossing(pocket, F64(above.low), F64(below.high)) is not none { numbers.push(number) }
  }

  numbers
}

pub fn model_pocket_warnings(made: Plan) -> List<Text> {
  var lines = List<Text>()
  for index, pocket in made.pockets {
    names = model_seams_crossed(made, pocket).map(number => "{number}/{number + 1}")
    last = names.last() else continue
    seams = if names.size == 1 { "seam {last}" } else { "seams {names[0]} to {last}" }
    lines.push("Batten {index + 1} crosses {seams}")
  }

  lines
}

pub data ModelPanel { width: Int, is_for_hem: Bool = false }

// What the least width makes of the panels that there'd be without it.
pub fn model_widened(laid: [ModelPanel], roll: Cloth) -> List<ModelPanel> {
  widened_first(widened_first(laid, roll).reversed(), roll).reversed()
}

fn widened_first(all: [ModelPanel], roll: Cloth) -> List<ModelPanel> {
  if all.size == 1 or all[0].width >= roll.least_width { return all }

  both = all[0].width + all[1].width
  if both >= 2 * roll.least_width {
    return [
      ModelPanel { ..all[0], width: roll.least_width },
      ModelPanel { ..all[1], width: both - roll.least_width },
    ] + all[2..]
  }

  joined = ModelPanel {
    width: both - roll.overlap,
    is_for_hem: all[0].is_for_hem and all[1].is_for_hem,
  }

  if joined.width > roll.width { all } else { [joined] + all[2..] }
}

// Rounding a corner costs 0.7 mm, cutting a side 0.5, and following a curve in steps 0.3.
pub const tolerance = 1.5

pub fn is_on(sides: [(Vector, Vector)], place: Vector, slack: F64 = tolerance) -> Bool {
  sides.any(((from, to)) => {
    if from == to { return (from - place).length() <= slack }
    share = ((place - from).dot(to - from) / (to - from).length_squared()).clamp(0, 1)
    (from.mix(to, share) - place).length() <= slack
  })
}

// This looks along the cloth, so it needs no sides for a panel's two straight lines.
pub fn is_inside(sides: [(Vector, Vector)], place: Vector) -> Bool {
  to_the_right = sides.count(((from, to)) => {
    (from.y > place.y) != (to.y > place.y)
      and from.mix(to, (place.y - from.y) / (to.y - from.y)).x > place.x
  })

  to_the_right % 2 == 1
}
