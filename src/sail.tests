import ./samples { sail_of, triangle }

fn bowed(edge: Size, bow: Bow) -> Sail {
  var shape = triangle()
  shape.corners[edge].bow = bow
  shape
}

fn distance_to(curve: [Vector], place: Vector) -> F64 {
  var least = F64.infinity()
  for i in 1..curve.size {
    (from, step) = (curve[i - 1], curve[i] - curve[i - 1])
    share = ((place - from).dot(step) / step.length_squared()).clamp(0, 1)
    least = min(least, (from + step * share - place).length())
  }

  least
}

test "a straight-edged sail is a triangle" {
  expect triangle().outline(Axes.floor()).size == 3
  expect triangle().area() == 6_000_000 and triangle().edge_length(leech) == 5000
  expect triangle().edges(Axes.floor()).map(edge => edge.name) == ["foot", "leech", "luff"]
}

test "a round adds a parabola's area, and a hollow takes it away" {
  depth: Distance = each(300, -300)
  added = bowed(leech, Bow { depth }).area() - 6_000_000

  // That's within half a millimeter, all along the leech.
  expect (added - 2 * 5000 * depth / 3).abs() < 2500
}

test "a bow is as deep as asked, where it was asked" {
  deepest_at: Deepest = each(30, 50, 70)
  foot = bowed(0, Bow { depth: 91, deepest_at }).curve(0)
  expect foot.all(place => place.y >= -91.001)
  expect distance_to(foot, Vector { x: F64(30 * deepest_at), y: -91 }) <= 0.25
}

test "a lopsided bow is followed closely at its tight end" {
  foot = bowed(0, Bow { depth: 100, deepest_at: 30 }).curve(0)
  for step in 0..=1000 {
    t = F64(step) / 1000
    belly = 4 * t * (1 - t)
    expect distance_to(foot, Vector { x: 3000 * t - 600 * belly, y: -100 * belly }) <= 0.25
  }
}

test "an outline that can't be cut has a flaw" {
  expect triangle().flaw() is none
  expect sail_of([(0, 0), (0, 0), (0, 4000)]).flaw() == :corners_meet
  expect sail_of([(0, 0), (-3000, 0), (0, 4000)]).flaw() == :flat
  expect sail_of([(0, 0), (1, 2000), (0, 4000)]).flaw() == :flat
  expect sail_of([(0, 0), (3000, 0), (0, 4000), (1000, 4000)]).flaw() == :tangled
  expect bowed(leech, Bow { depth: -1500 }).flaw() == :tangled
}

test "the luff keeps its hem when a throat comes or goes, and a new head has none" {
  var shape = triangle()
  for i, edit corner in shape.corners { corner.hem = [40, 25, 60][i] }
  shape.toggle_throat()
  expect shape.corners.map(corner => corner.hem) == [40, 25, 0, 60]

  shape.corners[2].hem = 10
  shape.toggle_throat()
  expect shape.corners.map(corner => corner.hem) == [40, 25, 60]
}
