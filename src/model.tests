// A slow model of a sail, in floats. It shares no geometry with the program.
import ./axes { Vector }
import ./design { Design }

// The sail as it was drawn, turned about its tack so that the cloth lies level.
pub fn model_outline(drawn: Design) -> List<(Vector, Vector)> {
  corners = drawn.sail.corners
  turn = (F64(-drawn.first_seam.angle) / 10).to_radians()
  var places = List<Vector>()
  for i, from in corners {
    to = corners[(i + 1) % corners.size]
    start = Vector { x: F64(from.x - corners[0].x), y: F64(from.y - corners[0].y) }
    chord = Vector { x: F64(to.x - from.x), y: F64(to.y - from.y) }
    outward = Vector { x: chord.y, y: -chord.x } / chord.length()
    belly = outward * F64(from.bow.depth) + chord * (F64(from.bow.deepest_at - 50) / 100)
    for step in 0..200 {
      t = F64(step) / 200
      place = start + chord * t + belly * (4 * t * (1 - t))
      places.push(place.rotate(Vector { x: turn.cos(), y: turn.sin() }))
    }
  }

  List.filled_by(places.size, i => (places[i], places[(i + 1) % places.size]))
}

// Rounding a corner costs 0.7 mm, cutting a side 0.5, and following a curve in steps 0.3.
const tolerance = 1.5

pub fn is_on(sides: [(Vector, Vector)], place: Vector) -> Bool {
  sides.any(((from, to)) => {
    share = ((place - from).dot(to - from) / (to - from).length_squared()).clamp(0, 1)
    (from.mix(to, share) - place).length() <= tolerance
  })
}

// This looks along the cloth, so it needs no sides for a piece's two straight lines.
pub fn is_inside(sides: [(Vector, Vector)], place: Vector) -> Bool {
  to_the_right = sides.count(((from, to)) => {
    (from.y > place.y) != (to.y > place.y)
      and from.mix(to, (place.y - from.y) / (to.y - from.y)).x > place.x
  })

  to_the_right % 2 == 1
}
