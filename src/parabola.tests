// The part of y = x² / 500 from `low` to `high`.
fn arc(low: F64, high: F64) -> Parabola {
  Parabola {
    start: Vector { x: low, y: low * low / 500 },
    control: Vector { x: (low + high) / 2, y: low * high / 500 },
    end: Vector { x: high, y: high * high / 500 },
  }
}

test "outward is square to the curve, and not to its chord" {
  expect arc(-500, 500).place(0.75) == Vector { x: 250, y: 125 }
  expect (arc(-500, 500).outward(0.75) - axes.direction(-450)).length() < 1e-9
}

test "a parabola is tightest at its vertex, or else at the end that's nearest to that" {
  expect arc(-250, 750).tightest() == (0.25, 250.0)

  // The slope is 3 in 4 at this end, so the radius is 1.25³ times the vertex's.
  expect arc(187.5, 500).tightest() == (0.0, 488.28125)
  expect arc(-500, -187.5).tightest() == (1.0, 488.28125)
}
