// The sail's outline: where its corners are, and how its edges bow.
import ./axes { Axes, Vector }
import ./geometry { Line, Segment }
import ./parabola { Parabola }

// The floor runs 100 m each way from its middle.
pub type Distance = Int where -100_000 <= it <= 100_000

// A percentage of the way along an edge. Much nearer to an end, the curve would overhang it.
pub type Deepest = Int where 30 <= it <= 70

// A positive depth is a round, which adds cloth, and a negative one is a hollow.
pub data Bow { depth: Distance = 0, deepest_at: Deepest = 50 }

// The width of cloth that's cut beyond an edge, and folded under there.
pub type Hem = Int where 0 <= it <= 1000

// `bow` and `hem` are for the edge that runs from this corner to the next.
pub data Corner { x: Distance, y: Distance, bow: Bow = Bow {}, hem: Hem = 0 }

pub fn Corner.place(self) -> Vector { Vector { x: F64(@x), y: F64(@y) } }

// The corners run counterclockwise from the tack, and each edge has the number of its first corner.
pub data Sail { corners: List<Corner> }
  where 3 <= corners.size <= 4, "a sail has three or four corners"

pub const tack = 0
pub const leech = 1
pub const throat = 3

pub fn Sail.corner_name(self, corner: Size) -> Text {
  if @corners.size == 3 { return ["tack", "clew", "head"][corner] }
  ["tack", "clew", "peak", "throat"][corner]
}

pub fn Sail.edge_name(self, edge: Size) -> Text {
  if @corners.size == 3 { return ["foot", "leech", "luff"][edge] }
  ["foot", "leech", "head", "luff"][edge]
}

pub fn Sail.has_hems(self) -> Bool { @corners.any(corner => corner.hem > 0) }

// The corner at which an edge ends.
pub fn Sail.end_of(self, edge: Size) -> Size { (edge + 1) % @corners.size }

// The straight step from one end of an edge to the other.
pub fn Sail.chord(self, edge: Size) -> Vector {
  @corners[@end_of(edge)].place() - @corners[edge].place()
}

// An edge is a parabola, which is close to the curve that a fairing batten takes.
pub fn Sail.parabola(self, edge: Size) -> Parabola {
  (start, end) = (@corners[edge].place(), @corners[@end_of(edge)].place())
  bow = @corners[edge].bow
  outward = -@chord(edge).perpendicular().normalize_or_zero()

  // The deepest place is halfway from the middle of the chord to the control point.
  deepest = start.mix(end, F64(bow.deepest_at) / 100) + outward * F64(bow.depth)
  Parabola { start, control: deepest * 2 - start.mix(end, 0.5), end }
}

// Places along an edge, from end to end.
pub fn Sail.curve(self, edge: Size) -> List<Vector> {
  (arc, bow) = (@parabola(edge), @corners[edge].bow)

  // n straight steps stray from an even bow by depth / n², and from a lopsided one by up to that
  // over `evenness` percent. This many keep within a quarter of a millimeter.
  evenness = 100 - 4 * (bow.deepest_at - 50).abs()
  steps = (4 * bow.depth.abs() * 100 / evenness).isqrt() + 1
  var places = List.filled_by(steps, step => arc.place(F64(step) / F64(steps)))
  places.push(arc.end)
  places
}

// The edges in order, as measured from these axes.
pub fn Sail.edges(self, baseline: Axes) -> List<Line> {
  List.filled_by(@corners.size, edge => {
    points = @curve(edge).map(place => baseline.measure(place))
    Line { name: @edge_name(edge), segments: geometry.path(points) }
  })
}

pub fn Sail.outline(self, baseline: Axes) -> List<Segment> { geometry.joined(@edges(baseline)) }

// This follows the curve.
pub fn Sail.edge_length(self, edge: Size) -> F64 {
  places = @curve(edge)
  var length = 0.0
  for i in 1..places.size { length += (places[i] - places[i - 1]).length() }
  length
}

// The place that's this share of the way along an edge's curve.
pub fn Sail.place_along(self, edge: Size, share: F64) -> Vector {
  places = @curve(edge)
  var remaining = share * @edge_length(edge)
  for i in 1..places.size {
    step = (places[i] - places[i - 1]).length()
    if remaining < step { return places[i - 1].mix(places[i], remaining / step) }
    remaining -= step
  }

  @corners[@end_of(edge)].place()
}

// Adds a throat near the top of the luff, or takes it away. The luff keeps its bow and its hem.
pub fn Sail.toggle_throat(edit self) {
  top = @corners[2]
  if @corners.size == 4 {
    @corners = [@corners[0], @corners[1], Corner { ..@corners[throat], x: top.x, y: top.y }]
    return
  }

  place = Axes.floor().measure(top.place() + @chord(2) / 4)
  added = Corner { ..top, x: place.x, y: place.y }
  @corners = [@corners[0], @corners[1], Corner { ..top, bow: Bow {}, hem: 0 }, added]
}

// In square millimeters.
pub fn Sail.area(self) -> Int { geometry.area(@outline(Axes.floor())) }

pub table Flaw | message: LogLine {
  corners_meet | "two corners are in the same place"
  tangled      | "the edges cross"
  flat         | "the sail is flat or inside out"
}

// Why no cloth could be cut to this outline.
pub fn Sail.flaw(self) -> Flaw? {
  var perimeter = 0.0
  for edge in 0..@corners.size {
    if @chord(edge).length() == 0 { return :corners_meet }
    perimeter += @edge_length(edge)
  }

  if geometry.is_tangled(@outline(Axes.floor())) { return :tangled }

  // This leaves 4 mm in every direction, so rounding can't flatten the sail at any seam angle.
  if F64(@area()) < 2 * perimeter { :flat } else { none }
}
