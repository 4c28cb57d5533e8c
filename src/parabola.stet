// The curve of one edge. A place on it is named by a share, from 0 at its start to 1 at its end.
import ./axes { Vector }

// It leaves `start` heading for `control`, and arrives at `end` from there.
pub data Parabola { start: Vector, control: Vector, end: Vector }

pub fn Parabola.place(self, share: F64) -> Vector {
  @start.mix(@control, share).mix(@control.mix(@end, share), share)
}

fn Parabola.heading(self, share: F64) -> Vector { (@control - @start).mix(@end - @control, share) }

// A step of 1 mm square to the curve, and to its right, which is away from the sail.
pub fn Parabola.outward(self, share: F64) -> Vector {
  -(@heading(share).perpendicular().normalize() else panic("an edge never doubles back"))
}

// The place that's this far outside the curve.
pub fn Parabola.beside(self, share: F64, distance: F64) -> Vector {
  @place(share) + @outward(share) * distance
}

// The share at which it bends most, and its radius there. It mustn't be straight.
pub fn Parabola.tightest(self) -> (F64, F64) {
  (first, last) = (@heading(0), @heading(1))
  share = (first.dot(first - last) / (first - last).length_squared()).clamp(0, 1)
  (share, 2 * @heading(share).length().powi(3) / first.cross(last).abs())
}
