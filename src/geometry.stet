// Flat geometry in whole millimeters, so that comparisons are exact. Where there's cloth, x runs
// along it and y across it, which makes every seam level.

pub data Point { x: Int, y: Int }

// The numbers from `low` to `high`, including both. A span of y is called a band.
pub data Span { low: Int, high: Int }

pub fn Span.length(self) -> Int { @high - @low }

pub fn Span.middle(self) -> Int { @low + @length() / 2 }

pub fn Span.has(self, value: Int) -> Bool { @low <= value <= @high }

pub fn Span.meets(self, other: Span) -> Bool { @low <= other.high and other.low <= @high }

pub fn Span.nearest(self, value: Int) -> Int { value.clamp(@low, @high) }

// The smallest span that has all of the values.
pub fn Span.around(values: [Int]) -> Span {
  require not values.is_empty()

  claim every value in values { result.low <= value <= result.high }
  claim values.has(result.low) and values.has(result.high)

  Span {
    low: values.min() else panic("there are values"),
    high: values.max() else panic("there are values"),
  }
}

pub data Segment { from: Point, to: Point }

pub fn Segment.band(self) -> Span { Span { low: min(@from.y, @to.y), high: max(@from.y, @to.y) } }

pub spec fn Segment.rise(self) -> Int { (@to.y - @from.y).abs() }

// How far the point is past the segment's line in x. It's multiplied by the rise, to keep it exact.
pub spec fn Segment.offset_of(self, point: Point) -> Int {
  opaque

  cross = (point.x - @from.x) * (@to.y - @from.y) - (@to.x - @from.x) * (point.y - @from.y)
  if @from.y <= @to.y { cross } else { -cross }
}

// The point is between the segment's ends, and within half a millimeter of it in x.
pub spec fn Segment.passes_through(self, point: Point) -> Bool {
  min(@from.x, @to.x) <= point.x <= max(@from.x, @to.x)
    and min(@from.y, @to.y) <= point.y <= max(@from.y, @to.y)
    and 2 * @offset_of(point).abs() <= @rise()
}

// This runs along `whole` from where that enters the band to where it leaves.
pub spec fn Segment.is_part_of(self, whole: Segment, band: Span) -> Bool {
  whole.passes_through(@from)
    and whole.passes_through(@to)
    and @from.y == min(max(whole.from.y, band.low), band.high)
    and @to.y == min(max(whole.to.y, band.low), band.high)
    and (@from.y != whole.from.y or @from == whole.from)
    and (@to.y != whole.to.y or @to == whole.to)
}

pub fn Segment.point_at(self, y: Int) -> Point {
  require @from.y != @to.y and @band().has(y)

  claim result.y == y and @passes_through(result)

  run = (@to.x - @from.x).mul_div((y - @from.y).abs(), @band().length(), :half_even)
  Point { x: @from.x + (run else panic("a part of the run fits as the whole does")), y }
}

// The part of the segment that's in the band, even if that's only one point.
pub fn Segment.clip(self, band: Span) -> Segment? {
  require band.low <= band.high

  claim (result is none) == (max(@from.y, @to.y) < band.low or min(@from.y, @to.y) > band.high)
  claim if result is some(kept) { band.has(kept.from.y) and band.has(kept.to.y) }
  claim if result is some(kept) and band.has(@from.y) { kept.from == @from }
  claim if result is some(kept) and band.has(@to.y) { kept.to == @to }
  claim if result is some(kept) { kept.is_part_of(self, band) }

  if @band().high < band.low or @band().low > band.high { return none }
  Segment { from: @slide_into(band, @from), to: @slide_into(band, @to) }
}

fn Segment.slide_into(self, band: Span, end: Point) -> Point {
  if end.y < band.low { return @point_at(band.low) }
  if end.y > band.high { return @point_at(band.high) }
  end
}

// The same segment with x and y swapped.
fn Segment.transposed(self) -> Segment {
  Segment { from: Point { x: @from.y, y: @from.x }, to: Point { x: @to.y, y: @to.x } }
}

// The part of the segment that's in a span of x.
pub fn Segment.clip_along(self, xs: Span) -> Segment? {
  claim if result is some(kept) { @band().has(kept.from.y) and @band().has(kept.to.y) }

  @transposed().clip(xs)?.transposed()
}

// Keeps the part of the segment that's in a span of x, and presses the rest flat against the span's
// ends. Just moving its ends would tilt the part that's kept.
pub fn Segment.press_into(self, xs: Span) -> List<Segment> {
  claim every part in result { xs.has(part.from.x) and xs.has(part.to.x) }
  claim every part in result { @band().has(part.from.y) and @band().has(part.to.y) }

  // The parts make one unbroken line, and an end that's already in the span doesn't move.
  claim result.size > 0 and every i in 1..result.size { result[i - 1].to == result[i].from }
  claim if xs.has(@from.x) { result[0].from == @from }
  claim if xs.has(@to.x) { result[result.size - 1].to == @to }

  from = Point { x: xs.nearest(@from.x), y: @from.y }
  to = Point { x: xs.nearest(@to.x), y: @to.y }
  kept = @clip_along(xs) else return [Segment { from, to }]
  [Segment { from, to: kept.from }, kept, Segment { from: kept.to, to }]
}

// Which side of a level line to look at. It matters where the line runs through a corner of a
// shape, or along one of its sides.
pub type Side = above | below

// The segment reaches the line at `y`, and carries on to this side of it.
pub fn Segment.leaves(self, y: Int, side: Side) -> Bool {
  beside = match side {
    :above => y + 1
    :below => y - 1
  }

  @band().has(y) and @band().has(beside)
}

// The spans of x, from left to right, that a closed outline covers on one side of the line at `y`.
pub fn spans_beside(outline: [Segment], y: Int, side: Side) -> List<Span> {
  crossings = outline
    .filter(segment => segment.leaves(y, side))
    .map(segment => segment.point_at(y).x)
    .sorted()

  crossings.chunks(2).map(pair => Span { low: pair[0], high: pair[1] })
}

// The spans of x, from left to right, where a closed outline covers both sides of the line at `y`.
// Next to a sharp corner, a span can round to a single point.
pub fn spans_through(outline: [Segment], y: Int) -> List<Span> {
  lower_spans = spans_beside(outline, y, :below)
  spans_beside(outline, y, :above)
    .flat_map(upper => lower_spans.map(lower => {
      Span { low: max(upper.low, lower.low), high: min(upper.high, lower.high) }
    }))
    .filter(span => span.low <= span.high)
}

// The segment runs all the way from the line at `row` to the line a millimeter above it.
pub spec fn Segment.crosses_row(self, row: Int) -> Bool {
  min(@from.y, @to.y) <= row < max(@from.y, @to.y)
}

// The outline has a side at or to the left of the point and one at or to its right, and both carry
// on above it, or both below. That's so of every point inside or on a closed outline, and also of
// those in a hollow that has some of the shape on each side.
pub spec fn is_within(outline: [Segment], point: Point) -> Bool {
  is_flanked(outline, point, point.y) or is_flanked(outline, point, point.y - 1)
}

pub spec fn is_flanked(outline: [Segment], point: Point, row: Int) -> Bool {
  (any left in outline { left.crosses_row(row) and left.offset_of(point) >= 0 })
    and any right in outline { right.crosses_row(row) and right.offset_of(point) <= 0 }
}

// Joins each point to the next.
pub fn path(points: [Point]) -> List<Segment> {
  List.filled_by(points.size - 1, i => Segment { from: points[i], to: points[i + 1] })
}

// Joins each point to the next, and the last to the first.
pub fn polygon(points: [Point]) -> List<Segment> {
  List.filled_by(points.size, i => Segment { from: points[i], to: points[(i + 1) % points.size] })
}

// A line with a name, such as an edge of the sail.
pub data Line { name: Text, segments: List<Segment> }

pub fn joined(lines: [Line]) -> List<Segment> { lines.flat_map(line => line.segments) }

// The span of x that the segments cover.
pub fn reach(segments: [Segment]) -> Span {
  claim is_reach_of(result, segments)

  Span.around(segments.map(segment => segment.from.x) + segments.map(segment => segment.to.x))
}

// The span has both ends of every segment, and nothing to spare.
pub spec fn is_reach_of(xs: Span, segments: [Segment]) -> Bool {
  (every segment in segments { xs.has(segment.from.x) and xs.has(segment.to.x) })
    and (any segment in segments { min(segment.from.x, segment.to.x) == xs.low })
    and any segment in segments { max(segment.from.x, segment.to.x) == xs.high }
}

// The span of y that the segments cover.
pub fn height(segments: [Segment]) -> Span {
  claim every segment in segments { result.has(segment.from.y) and result.has(segment.to.y) }

  Span.around(segments.map(segment => segment.from.y) + segments.map(segment => segment.to.y))
}

// The parts of the segments that are in the band.
pub fn clip(segments: [Segment], band: Span) -> List<Segment> {
  claim every kept in result { band.has(kept.from.y) and band.has(kept.to.y) }
  claim every kept in result {
    any whole in segments { kept.is_part_of(whole, band) }
  }

  claim every whole in segments {
    if whole.band().meets(band) {
      any kept in result { kept.is_part_of(whole, band) }
    }
  }

  segments.filter_map(segment => segment.clip(band))
}

// This is negative for an outline that runs clockwise.
pub fn area(outline: [Segment]) -> Int {
  outline.sum(segment => segment.from.x * segment.to.y - segment.to.x * segment.from.y) / 2
}

// 1 if the point is to the left of the segment's line, -1 if it's to the right, and 0 if it's on
// it.
fn Segment.side_of(self, point: Point) -> Int {
  ((@to.x - @from.x) * (point.y - @from.y) - (@to.y - @from.y) * (point.x - @from.x)).sign()
}

fn Segment.touches(self, other: Segment) -> Bool {
  @band().meets(other.band())
    and @side_of(other.from) * @side_of(other.to) <= 0
    and other.side_of(@from) * other.side_of(@to) <= 0
    and reach([self]).meets(reach([other]))
}

// Whether two sides of a closed outline touch, other than those that follow one another.
pub fn is_tangled(outline: [Segment]) -> Bool {
  for i, segment in outline {
    end = if i == 0 { outline.size - 1 } else { outline.size }
    for j in i + 2..end {
      if segment.touches(outline[j]) { return true }
    }
  }

  false
}
