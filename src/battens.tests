import ./cloth { Cloth }
import ./samples { oblong }

// Its leech is upright, so a batten with no tilt is level.
const upright: Sail = oblong(2000, 4000)

fn corners_on(shape: Sail, batten: Batten) -> List<Point> {
  corners = batten.pocket_corners(shape) else panic("the pocket is off the sail")
  corners.map(place => Axes.floor().measure(place))
}

fn corners_of(batten: Batten) -> List<(Int, Int)> {
  corners_on(upright, batten).map(point => (point.x, point.y))
}

// The overlaps are from 1000 to 1020, from 2000 to 2020 and from 3000 to 3020.
fn crossings_of(batten: Batten) -> List<(Int, Int, Int)> {
  all = panels.cut(upright.edges(Axes.floor()), Cloth { width: 1020, overlap: 20 }, 0)
  pocket = Pocket.on(all, corners_on(upright, batten))
  pocket.crossings.map((below, crossing) => (Int(below), crossing.along.low, crossing.along.high))
}

test "a pocket runs in from the leech" {
  expect corners_of(Batten { height: 400, length: 600 })
    == [(2000, 1625), (1400, 1625), (1400, 1575), (2000, 1575)]
}

test "a batten that's too long for the sail stops at the luff" {
  expect corners_of(Batten { height: 400, length: 9000 })
    == [(2000, 1625), (0, 1625), (0, 1575), (2000, 1575)]
}

test "both sides of a tilted pocket reach the leech" {
  expect corners_of(Batten { height: 500, length: 1000, tilt: 450 })
    == [(2000, 2035), (1275, 1311), (1311, 1275), (2000, 1965)]
}

test "a pocket starts on the curve of a round leech" {
  var shape = copy upright
  shape.corners[leech].bow.depth = 300
  expect corners_on(shape, Batten { height: 500, length: 600 })[0] == Point { x: 2300, y: 2025 }
}

test "a pocket can't hang off the end of the leech" {
  expect Batten { height: each(1, 999), length: 600 }.pocket_corners(upright) is none
}

test "a batten can't point out of a deeply rounded leech" {
  var shape = copy upright
  shape.corners[leech].bow.depth = 1000
  expect Batten { height: 100, length: 600, tilt: 800 }.pocket_corners(shape) is none
}

test "a pocket is marked as soon as its side touches an overlap" {
  expect crossings_of(Batten { height: 240, length: 600, pocket_width: 78 }).is_empty()
  expect crossings_of(Batten { height: 240, length: 600, pocket_width: 80 }) == [(0, 1400, 2000)]
  expect crossings_of(Batten { height: 265, length: 600, pocket_width: 80 }) == [(0, 1400, 2000)]
  expect crossings_of(Batten { height: 265, length: 600, pocket_width: 78 }).is_empty()
}

test "a pocket that's all inside an overlap is marked" {
  expect crossings_of(Batten { height: 252, length: 600, pocket_width: 4 }) == [(0, 1400, 2000)]
}

test "a long, tilted pocket is marked at each seam" {
  expect crossings_of(Batten { height: 625, length: 2500, tilt: 450 })
    == [(0, 465, 555), (1, 1465, 1555)]
}

test "a pocket follows its batten into the throat, and is marked at a seam there" {
  batten = Batten { height: 500, length: 3000, tilt: -450 }
  places = batten.pocket_corners(upright) else panic("the pocket is off the sail")

  // The cloth lies square to the batten. The throat is 2828 across, and the last seam is at 2806.
  baseline = Axes { origin: Vector { x: 0, y: 0 }, along: axes.direction(450) }
  all = panels.cut(upright.edges(baseline), Cloth { width: 1020, overlap: 20 }, 2806)
  pocket = Pocket.on(all, places.map(place => baseline.measure(place)))
  expect pocket.crossings.has(all.size - 2)
  expect corners_of(batten).has((0, 4000))
}

test "a pocket's end doesn't span a hollow" {
  var shape = copy upright
  shape.corners[3].bow.depth = -400
  corners = corners_on(shape, Batten { height: 500, length: 3000, pocket_width: 1000 })
  expect geometry.spans_through(geometry.polygon(corners), 2000) == [Span { low: 400, high: 2000 }]
}

test "a batten has to reach past a hollow leech all across its pocket" {
  var shape = copy upright
  shape.corners[leech].bow.depth = -400

  // Both long sides start behind the batten's own start, but between them the leech is 6 mm ahead.
  batten = Batten { height: 500, length: 3, tilt: 30, pocket_width: 2000 }
  expect batten.pocket_corners(shape) is none
  expect Batten { ..batten, length: 10 }.pocket_corners(shape) is not none
}
