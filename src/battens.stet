// Battens, their pockets, and the seams that those pockets cross.
import ./axes { Axes, Vector, quarter_turn }
import ./geometry { Line, Point, Segment, Side, Span }
import ./panels { Panel }
import ./sail { Sail, leech }

// Thousandths of the way up the leech, so that a batten keeps its place when a corner moves.
pub type Height = Int where 1 <= it <= 999
pub type Length = Int where 1 <= it <= 100_000

// The angle from square to the leech. At a quarter turn, the batten would lie along it.
pub type Tilt = Int where -quarter_turn < it < quarter_turn

pub data Batten { height: Height, length: Length, tilt: Tilt = 0, pocket_width: Length = 50 }

// Runs from the leech along the middle of the batten.
fn Batten.baseline(self, shape: Sail) -> Axes {
  inward = shape.chord(leech).perpendicular().normalize() else panic("the leech has a length")
  Axes {
    origin: shape.place_along(leech, F64(@height) / 1000),
    along: inward.rotate(axes.direction(@tilt)),
  }
}

// Which way the leech runs where the batten meets it. The sail is to the left of that.
fn Batten.leech_heading(self, shape: Sail) -> Vector {
  share = F64(@height) / 1000
  shape.place_along(leech, share + 0.0005) - shape.place_along(leech, share - 0.0005)
}

// The corners of the pocket's outline, or none if it doesn't run from the leech into the sail. It
// follows the leech, and any edge that stops it early, as the luff does a full-length batten's.
pub fn Batten.pocket_corners(self, shape: Sail) -> List<Vector>? {
  baseline = @baseline(shape)
  if @leech_heading(shape).cross(baseline.along) <= 0 { return none }

  edges = shape.edges(baseline)
  right = -(@pocket_width / 2)
  band = Span { low: right, high: right + @pocket_width }
  for y in [band.low, band.high] {
    if (try run_from_leech(edges, y, :above)).length() == 0 { return none }
  }

  mouth = geometry.clip(edges[leech].segments, band).filter(is_entry)
  mouth_xs = geometry.reach(mouth)
  if mouth_xs.high >= @length { return none }

  xs = Span { low: mouth_xs.low, high: @length }
  tip = far_edge(edges, band).flat_map(side => side.press_into(xs))

  // The outline begins with the right side, which is where the mouth ends.
  near = corners_along(mouth)
  last = near.size - 1
  (near[last..] + corners_along(tip) + near[..last]).map(corner => baseline.place(corner))
}

// The sail is to a side's left, so a level line enters it where the side runs down.
fn is_entry(side: Segment) -> Bool { side.to.y < side.from.y }

// The span of x from where the line at `y` enters over the leech to where it next leaves the sail.
fn run_from_leech(edges: [Line], y: Int, side: Side) -> Span? {
  entry = try edges[leech].segments.first_where(part => is_entry(part) and part.leaves(y, side))
  low = entry.point_at(y).x
  on_sail = geometry.spans_beside(geometry.joined(edges), y, side).last_where(span => span.has(low))
    else panic("each crossing is at the end of a span")

  Span { low, high: on_sail.high }
}

// Where the runs from the leech end, from the bottom of the band to its top. That's a straight line
// between the levels of the outline's corners, and it can jump at one that grazes a hollow.
fn far_edge(edges: [Line], band: Span) -> List<Segment> {
  exits = geometry.clip(geometry.joined(edges).filter(side => not is_entry(side)), band)
  var levels = exits.flat_map(side => [side.from.y, side.to.y]).sorted()
  levels.dedup()

  var ends = List<Point>()
  for i in 1..levels.size {
    for (y, side) in [(levels[i - 1], Side.above), (levels[i], Side.below)] {
      run = run_from_leech(edges, y, side) else panic("the leech spans the band")
      ends.push(Point { x: run.high, y })
    }
  }

  geometry.path(ends)
}

// An end that's square to the batten needs no marks between its two corners.
fn corners_along(sides: [Segment]) -> List<Point> {
  points = sides.flat_map(side => [side.from, side.to])
  var corners = points.chunks_by(point => point.x).flat_map(same => [same[0], same[same.size - 1]])
  corners.dedup()
  corners
}

// The spans of x and y within which a pocket lies on a seam.
pub data Crossing { along: Span, across: Span }

// A pocket that's measured along and across the cloth, as the panels are. Each crossing is under
// the index of the panel below its seam, and they're in order.
pub data Pocket { corners: List<Point>, crossings: Map<Size, Crossing> }

// All of the pocket is to one side of the seam, and none of it even touches the overlap.
pub spec fn is_clear_of(corners: [Point], overlap: Span) -> Bool {
  (every corner in corners { corner.y < overlap.low })
    or every corner in corners { corner.y > overlap.high }
}

// A seam is marked just when the pocket isn't clear of it.
pub spec fn is_rightly_marked(pocket: Pocket, all: [Panel]) -> Bool {
  every i in 0..all.size {
    (all[i].upper is some(seam) and not is_clear_of(pocket.corners, seam.overlap))
      == pocket.crossings.has(i)
  }
}

pub fn Pocket.on(all: [Panel], corners: [Point]) -> Pocket {
  require not corners.is_empty()

  claim result.corners == corners and is_rightly_marked(result, all)

  band = Span.around(corners.map(corner => corner.y))
  sides = geometry.polygon(corners)
  var crossings = Map<Size, Crossing>()
  for index, panel in all {
    invariant every below, _ in crossings { below < index }

    if panel.upper is some(seam) and band.meets(seam.overlap) {
      on_seam = geometry.clip(sides, seam.overlap)
      crossings[index] = Crossing {
        along: geometry.reach(on_seam),
        across: geometry.height(on_seam),
      }
    }
  }

  Pocket { corners, crossings }
}
