import ./sail { Bow, Deepest, Distance, Hem }
import ./samples { random_plan, sail_of }

fn flaw_of(shape: Sail) -> Flaw? {
  expect shape.flaw() is none
  CutLine.around(shape).flaw()
}

// Where each cut starts and ends on the floor.
fn cuts_of(shape: Sail) -> List<Text> {
  expect flaw_of(shape) is none
  CutLine.around(shape).lines(Axes.floor()).map(line => {
    (from, to) = (line.segments[0].from, line.segments[line.segments.size - 1].to)
    "{line.name} ({from.x}, {from.y}) to ({to.x}, {to.y})"
  })
}

// Its throat is at (0, 2000), and points inward if the peak is forward of that.
fn notched(peak: (Distance, Distance), head: Hem, luff: Hem) -> Sail {
  sail_of([(0, 0), (3000, 0), (peak.0, peak.1), (0, 2000)], hems: [0, 0, head, luff])
}

fn bow(depth: Distance, deepest_at: Deepest) -> Bow { Bow { depth, deepest_at } }

test "each hem ends square to its edge, and a corner is cut straight between them" {
  expect cuts_of(sail_of([(0, 0), (3000, 0), (0, 4000)], hems: [40, 25, 60])) == [
    "foot (0, -40) to (3000, -40)",
    "clew (3000, -40) to (3020, 15)",
    "leech (3020, 15) to (20, 4015)",
    "head (20, 4015) to (-60, 4000)",
    "luff (-60, 4000) to (-60, 0)",
    "tack (-60, 0) to (0, -40)",
  ]
}

test "a hem of 0 ends at the corner itself" {
  expect cuts_of(sail_of([(0, 0), (3000, 0), (0, 4000)], hems: [0, 0, 250])) == [
    "foot (0, 0) to (3000, 0)",
    "leech (3000, 0) to (0, 4000)",
    "head (0, 4000) to (-250, 4000)",
    "luff (-250, 4000) to (-250, 0)",
    "tack (-250, 0) to (0, 0)",
  ]
}

test "with no hems, the cut line is the sail's own outline" (seed: u32) {
  drawn = random_plan(seed).design
  expect CutLine.around(drawn.sail).traced(drawn.cloth_axes())
    == drawn.sail.edges(drawn.cloth_axes())
}

test "a hollow takes any hem up to its radius, and a round takes any at all" {
  hem: Hem = each(1, 200, 249, 250, 251, 300, 1000)
  var shape = sail_of([(0, 0), (1000, 0), (1000, 1000), (0, 1000)], hems: [hem, 0, 0, 0])
  shape.corners[0].bow.depth = -500
  expect flaw_of(shape) == if hem <= 250 { none } else { some(Flaw.too_tight) }

  shape.corners[0].bow.depth = 500
  expect flaw_of(shape) is none
}

test "a lopsided hollow can be too tight at its very end" {
  // Its radius is 51.97 there.
  var shape = sail_of([(0, 0), (1000, 0), (1000, 1000), (0, 1000)], hems: [51, 0, 0, 0])
  shape.corners[0].bow = Bow { depth: -35, deepest_at: each(30, 70) }
  expect flaw_of(shape) is none

  shape.corners[0].hem = 52
  expect flaw_of(shape) == :too_tight
}

test "at an inward corner, like hems stop where they meet" {
  expect cuts_of(notched((-1200, 3600), 60, 60))[3..5]
    == ["head (-1248, 3564) to (-60, 1980)", "luff (-60, 1980) to (-60, 0)"]
}

test "and a much narrower one stops at the square end of the other" {
  expect cuts_of(notched((-1200, 3600), 20, 100))[3..6] == [
    "head (-1216, 3588) to (-25, 2000)",
    "throat (-25, 2000) to (-100, 2000)",
    "luff (-100, 2000) to (-100, 0)",
  ]

  expect cuts_of(notched((-1200, 3600), 100, 20))[3..6] == [
    "head (-1280, 3540) to (-80, 1940)",
    "throat (-80, 1940) to (-20, 1985)",
    "luff (-20, 1985) to (-20, 0)",
  ]

  expect cuts_of(notched((-1200, 3600), 0, 100))[2..4]
    == ["head (-1200, 3600) to (0, 2000)", "throat (0, 2000) to (-100, 2000)"]
}

test "a corner may point inward or outward by next to nothing" {
  // The throat turns by about 1 / length² radians, or not at all.
  length: Distance = each(3000, 10_000, 99_000)
  (head, luff) = (Hem(each(0, 1, 60, 999, 1000)), Hem(each(0, 1, 60, 1000)))
  for (x, y) in [(1, length - 1), (1, length), (1, length + 1), (0, length), (1, length + 20)] {
    cuts = cuts_of(sail_of([(-1, -length), (5000, 0), (x, y), (0, 0)], hems: [0, 0, head, luff]))
    expect cuts.has("throat ({-head}, 0) to ({-luff}, 0)") == (head != luff)
    expect cuts.any(cut => cut.starts_with("luff ({-luff}, 0) to"))
  }
}

test "in a square notch or a sharper one, an edge with no hem is cut as far as the other's hem" {
  square = sail_of([(0, 0), (3000, 5000), (-2000, 2000), (0, 2000)], hems: [0, 0, 0, 100])
  expect cuts_of(square)[2..4]
    == ["head (-2000, 2000) to (-100, 2000)", "luff (-100, 2000) to (-100, 0)"]

  sharp = sail_of([(0, 0), (1000, 5000), (-2000, 0), (0, 2000)], hems: [0, 0, 0, 100])
  expect cuts_of(sharp)[2..4]
    == ["head (-2000, 0) to (-100, 1900)", "luff (-100, 1900) to (-100, 0)"]
}

test "a hem can't bury its neighbor's whole cut" {
  var shape = sail_of([(0, 0), (100, 9000), (-100, 1900), (0, 2000)], hems: [0, 0, each(0, 10), 80])
  expect flaw_of(shape) is none

  shape.corners[3].hem = 300
  expect flaw_of(shape) == :tangled
}

test "even if the cut across their corner would only slit it" {
  var shape = sail_of([(20, 20), (-39, 38), (60, -31), (50, -18)], hems: [21, 0, 3, 21])
  shape.corners[1].bow = Bow { depth: 16, deepest_at: 48 }
  shape.corners[3].bow = Bow { depth: 18, deepest_at: 30 }
  expect flaw_of(shape) == :tangled
}

test "nor reach across a notch, and out on the far side of the sail" {
  var thin = sail_of([(0, 0), (100, 2400), (-2000, 0), (0, 2000)], hems: [0, 0, 0, 240])
  expect cuts_of(thin)[2] == "head (-2000, 0) to (-240, 1760)"

  thin.corners[3].hem = 260
  expect flaw_of(thin) == :tangled
}

test "nor be trimmed in a way that cuts off some of the sail, or of a hem" {
  shape = match each(0..3) {
    0 => sail_of(
      [(-368, 1156), (-2186, 904), (610, -786), (644, -1005)],
      hems: [0, 692, 54, 54],
      bows: [bow(0, 56), bow(365, 61), bow(1598, 64), bow(172, 41)],
    )
    1 => sail_of([(212, -241), (232, -175), (325, -207)], hems: [1, 67, 2], bows: [
      bow(210, 37),
      bow(0, 35),
      bow(242, 32),
    ])
    else => sail_of(
      [(-249, 156), (-258, -299), (-4, 280), (-65, 249)],
      hems: [0, 0, 984, 495],
      bows: [bow(0, 47), bow(192, 57), bow(0, 50), bow(110, 36)],
    )
  }

  expect flaw_of(shape) == :tangled
}

test "nor close the mouth of a notch" {
  // The head and the luff are two claws, whose tips are 200 apart.
  hem: Hem = each(90, 130)
  var shape = sail_of([(100, 0), (0, 6000), (-100, 0), (0, 3000)], hems: [0, 0, hem, hem])
  for i, edit corner in shape.corners {
    corner.bow.depth = if i < 2 { 2000 } else { -400 }
  }

  expect flaw_of(shape) == if hem == 90 { none } else { some(Flaw.tangled) }
}

test "a hollow isn't too tight where its hem is buried" {
  var shape = sail_of([(0, 0), (3000, 5000), (-2000, 2000), (0, 1000)], hems: [0, 0, 100, 60])
  shape.corners[3].bow = Bow { depth: -35, deepest_at: 30 }
  expect flaw_of(shape) is none

  shape.corners[2].hem = 0
  expect flaw_of(shape) == :too_tight
}

test "a horn whose edges close up at its tip can still be hemmed" {
  // At a depth of 937.5, the leech arrives at the head along the luff.
  var shape = sail_of([(0, 0), (3000, 0), (0, 4000)], hems: [25, 25, 25])
  shape.corners[1].bow.depth = each(-930, -937, -938, -940)
  expect cuts_of(shape).has("head (25, 4000) to (-25, 4000)")
}
