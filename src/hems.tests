import ./sail { Bow, Corner, Distance, Hem }
import ./samples { random_plan }

// Each corner is its x and y, and the hem of the edge that starts there.
fn sail_of(corners: [(Distance, Distance, Hem)]) -> Sail {
  Sail { corners: corners.map(((x, y, hem)) => Corner { x, y, hem }) }
}

fn flaw_of(shape: Sail) -> Flaw? {
  expect shape.flaw() is none
  CutLine.around(shape).flaw()
}

// Where each cut starts and ends on the floor.
fn cuts_of(shape: Sail) -> List<Text> {
  expect flaw_of(shape) is none
  CutLine.around(shape).lines(Axes.floor()).map(line => {
    (from, to) = (line.segments[0].from, line.segments[line.segments.size - 1].to)
    "{line.name} ({from.x}, {from.y}) to ({to.x}, {to.y})"
  })
}

test "each hem ends square to its edge, and a corner is cut straight between them" {
  expect cuts_of(sail_of([(0, 0, 40), (3000, 0, 25), (0, 4000, 60)])) == [
    "foot (0, -40) to (3000, -40)",
    "clew (3000, -40) to (3020, 15)",
    "leech (3020, 15) to (20, 4015)",
    "head (20, 4015) to (-60, 4000)",
    "luff (-60, 4000) to (-60, 0)",
    "tack (-60, 0) to (0, -40)",
  ]
}

test "a hem of 0 ends at the corner itself" {
  expect cuts_of(sail_of([(0, 0, 0), (3000, 0, 0), (0, 4000, 250)])) == [
    "foot (0, 0) to (3000, 0)",
    "leech (3000, 0) to (0, 4000)",
    "head (0, 4000) to (-250, 4000)",
    "luff (-250, 4000) to (-250, 0)",
    "tack (-250, 0) to (0, 0)",
  ]
}

test "with no hems, the cut line is the sail's own outline" (seed: u32) {
  drawn = random_plan(seed).design
  expect CutLine.around(drawn.sail).lines(drawn.cloth_axes())
    == drawn.sail.edges(drawn.cloth_axes())
}

test "a hollow takes any hem up to its radius, and a round takes any at all" {
  hem: Hem = each(1, 200, 249, 250, 251, 300, 1000)
  var shape = sail_of([(0, 0, hem), (1000, 0, 0), (1000, 1000, 0), (0, 1000, 0)])
  shape.corners[0].bow.depth = -500
  expect flaw_of(shape) == if hem <= 250 { none } else { some(Flaw.too_tight) }

  shape.corners[0].bow.depth = 500
  expect flaw_of(shape) is none
}

test "a lopsided hollow can be too tight at its very end" {
  // Its radius is 51.97 there.
  var shape = sail_of([(0, 0, 51), (1000, 0, 0), (1000, 1000, 0), (0, 1000, 0)])
  shape.corners[0].bow = Bow { depth: -35, deepest_at: each(30, 70) }
  expect flaw_of(shape) is none

  shape.corners[0].hem = 52
  expect flaw_of(shape) == :too_tight
}
