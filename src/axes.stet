// Directions on the loft floor. Curves and angles are worked out here in floats, and each place is
// rounded just once, when it's measured.
import vectors { Vec2 }
import ./geometry { Point }

// A place on the floor or a step across it, in millimeters. x runs aft and y runs up the sail.
pub type Vector = Vec2<F64>

// Angles are kept in tenths of a degree, counterclockwise.
pub const half_turn = 1800
pub const quarter_turn = 900

pub fn direction(angle: Int) -> Vector {
  radians = (F64(angle) / 10).to_radians()
  Vector { x: radians.cos(), y: radians.sin() }
}

pub fn angle_of(step: Vector) -> Int { nearest(step.y.atan2(step.x).to_degrees() * 10) }

pub fn nearest(value: F64) -> Int { value.round().to_int() else panic("the floor is finite") }

// A baseline to measure from. `along` is a unit vector, and y is measured to its left.
pub data Axes { origin: Vector, along: Vector }

pub fn Axes.floor() -> Axes { Axes { origin: Vector { x: 0, y: 0 }, along: direction(0) } }

pub fn Axes.measure(self, place: Vector) -> Point {
  step = place - @origin
  Point { x: nearest(@along.dot(step)), y: nearest(@along.cross(step)) }
}

pub fn Axes.place(self, point: Point) -> Vector {
  @origin + @along * F64(point.x) + @along.perpendicular() * F64(point.y)
}

test "y is measured to the left of the baseline" {
  upright = Axes { origin: Vector { x: 10, y: 0 }, along: direction(900) }
  expect upright.measure(Vector { x: 7, y: 50 }) == Point { x: 50, y: 3 }
}

test "a point that's placed measures the same" (angle: i16, x: i16, y: i16) {
  turned = Axes { origin: Vector { x: 12.5, y: -3 }, along: direction(angle) }
  expect turned.measure(turned.place(Point { x, y })) == Point { x, y }
}
