// Battens, their pockets, and the seams that those pockets cross.
import ./axes { Axes, Vector, quarter_turn }
import ./geometry { Point, Span }
import ./panels { Panel }
import ./sail { Sail, leech }

// Thousandths of the way up the leech, so that a batten keeps its place when a corner moves.
pub type Height = Int where 1 <= it <= 999
pub type Length = Int where 1 <= it <= 100_000

// The angle from square to the leech. At a quarter turn, the batten would lie along it.
pub type Tilt = Int where -quarter_turn < it < quarter_turn

pub data Batten { height: Height, length: Length, tilt: Tilt = 0, pocket_width: Length = 50 }

// Runs from the leech along the middle of the batten.
fn Batten.baseline(self, shape: Sail) -> Axes {
  inward = shape.chord(leech).perpendicular().normalize() else panic("the leech has a length")
  Axes {
    origin: shape.place_along(leech, F64(@height) / 1000),
    along: inward.rotate(axes.direction(@tilt)),
  }
}

// Which way the leech runs where the batten meets it. The sail is to the left of that.
fn Batten.leech_heading(self, shape: Sail) -> Vector {
  share = F64(@height) / 1000
  shape.place_along(leech, share + 0.0005) - shape.place_along(leech, share - 0.0005)
}

// The four corners of the pocket, or none if it doesn't run from the leech into the sail. Each of
// its long sides stops early if it reaches another edge, as a full-length batten's does.
pub fn Batten.pocket_corners(self, shape: Sail) -> List<Vector>? {
  baseline = @baseline(shape)
  if @leech_heading(shape).cross(baseline.along) <= 0 { return none }

  edges = shape.edges(baseline)
  right = -(@pocket_width / 2)
  left = right + @pocket_width
  (right_side, left_side) = (try @pocket_side(edges, right), try @pocket_side(edges, left))
  corners = [
    Point { x: right_side.low, y: right },
    Point { x: right_side.high, y: right },
    Point { x: left_side.high, y: left },
    Point { x: left_side.low, y: left },
  ]

  corners.map(corner => baseline.place(corner))
}

fn Batten.pocket_side(self, edges: [geometry.Line], y: Int) -> Span? {
  // The sail is to the leech's left, so the line enters it where the leech runs down.
  entry = try edges[leech].segments.first_where(side => side.to.y <= y < side.from.y)
  start = entry.point_at(y).x
  on_sail = try geometry.spans_beside(geometry.joined(edges), y, :above)
    .first_where(span => span.low == start)

  end = min(on_sail.high, @length)
  if start < end { Span { low: start, high: end } } else { none }
}

// The spans of x and y within which a pocket lies on a seam.
pub data Crossing { along: Span, across: Span }

// A pocket that's measured along and across the cloth, as the panels are. Each crossing is under
// the index of the panel below its seam, and they're in order.
pub data Pocket { corners: List<Point>, crossings: Map<Size, Crossing> }

// All of the pocket is to one side of the seam, and none of it even touches the overlap.
pub spec fn is_clear_of(corners: [Point], overlap: Span) -> Bool {
  (every corner in corners { corner.y < overlap.low })
    or every corner in corners { corner.y > overlap.high }
}

// A seam is marked just when the pocket isn't clear of it.
pub spec fn is_rightly_marked(pocket: Pocket, cut: [Panel]) -> Bool {
  every i in 0..cut.size {
    (cut[i].upper is some(seam) and not is_clear_of(pocket.corners, seam.overlap))
      == pocket.crossings.has(i)
  }
}

pub fn Pocket.on(cut: [Panel], corners: [Point]) -> Pocket {
  require not corners.is_empty()

  claim result.corners == corners and is_rightly_marked(result, cut)

  band = Span.around(corners.map(corner => corner.y))
  sides = geometry.polygon(corners)
  var crossings = Map<Size, Crossing>()
  for index, panel in cut {
    invariant every below, _ in crossings { below < index }

    if panel.upper is some(seam) and band.meets(seam.overlap) {
      on_seam = geometry.clip(sides, seam.overlap)
      crossings[index] = Crossing {
        along: geometry.reach(on_seam),
        across: geometry.height(on_seam),
      }
    }
  }

  Pocket { corners, crossings }
}
