fn segment(from: (Int, Int), to: (Int, Int)) -> Segment {
  Segment { from: Point { x: from.0, y: from.1 }, to: Point { x: to.0, y: to.1 } }
}

fn span(low: Int, high: Int) -> Span { Span { low, high } }

fn shape(points: [(Int, Int)]) -> List<Segment> { polygon(points.map(((x, y)) => Point { x, y })) }

// A letter U, whose notch has a level floor at y = 10.
fn notched() -> List<Segment> {
  shape([(0, 0), (30, 0), (30, 20), (20, 20), (20, 10), (10, 10), (10, 20), (0, 20)])
}

test "a clipped segment keeps its direction" {
  expect segment((0, 0), (50, 100)).clip(span(20, 60)) == segment((10, 20), (30, 60))
  expect segment((50, 100), (0, 0)).clip(span(20, 200)) == segment((50, 100), (10, 20))
}

test "a segment that only touches a band is kept, and one that misses it isn't" {
  expect segment((0, 0), (5, 20)).clip(span(20, 60)) == segment((5, 20), (5, 20))
  expect segment((0, 20), (5, 20)).clip(span(20, 20)) == segment((0, 20), (5, 20))
  expect segment((0, 0), (5, 19)).clip(span(20, 60)) is none
}

test "a cut is within half a millimeter of the segment" (run: i16, below: u16, above: u16) {
  (low, high) = (-1 - Int(below), Int(above))
  cut = segment((0, low), (run, high)).clip(span(0, high)) else panic("it reaches the band")
  expect 2 * (cut.from.x * (high - low) + run * low).abs() <= high - low
}

test "pressing a segment into a span doesn't move the part that's already there" {
  expect segment((-10, 0), (30, 40)).press_into(span(0, 20))
    == [segment((0, 0), (0, 10)), segment((0, 10), (20, 30)), segment((20, 30), (20, 40))]
  expect segment((25, 0), (30, 40)).press_into(span(0, 20)) == [segment((20, 0), (20, 40))]
}

test "a line through a notch meets the shape twice" {
  expect spans_through(notched(), 5) == [span(0, 30)]
  expect spans_through(notched(), 15) == [span(0, 10), span(20, 30)]
  expect spans_through(notched(), 25).is_empty()
}

test "a line along a side isn't through the shape there" {
  expect spans_beside(notched(), 10, :below) == [span(0, 30)]
  expect spans_beside(notched(), 10, :above) == [span(0, 10), span(20, 30)]
  expect spans_through(notched(), 10) == [span(0, 10), span(20, 30)]
  expect spans_through(notched(), 0).is_empty()
}

test "a line may pass through corners" {
  diamond = shape([(0, -10), (10, 0), (0, 10), (-10, 0)])
  expect spans_through(diamond, 0) == [span(-10, 10)]
  expect spans_beside(diamond, 10, :below) == [span(0, 0)]
  expect spans_through(diamond, 10).is_empty()
}

test "an outline is tangled if it crosses or touches itself" {
  expect not is_tangled(notched())
  expect is_tangled(shape([(0, 0), (10, 10), (10, 0), (0, 10)]))
  expect is_tangled(shape([(0, 0), (10, 0), (10, 10), (5, 0), (0, 10)]))
}

expect area(notched()) == 500
