// The cut line, which runs outside each edge of the sail by the width of its hem.
import ./axes { Axes, Vector }
import ./geometry { Line, Segment }
import ./parabola { Parabola }
import ./sail { Sail }

// How far a straight step may stray from a cut's curve, in millimeters. It's the same for an edge.
const max_stray = 0.25

// `cuts` has the places along each edge's cut. A corner is cut from the end of one to the next.
pub type CutLine { shape: Sail, cuts: List<List<Vector>> }

pub fn CutLine.around(shape: Sail) -> CutLine {
  var line = CutLine {
    shape,
    cuts: List.filled_by(shape.corners.size, edge => whole_cut(shape, edge)),
  }

  for edge in 0..shape.corners.size { line.close_gap(edge) }
  line
}

// Places along the outside of an edge's hem, from one square end to the other.
fn whole_cut(shape: Sail, edge: Size) -> List<Vector> {
  (corner, arc) = (shape.corners[edge], shape.parabola(edge))
  if corner.hem == 0 { return shape.curve(edge) }

  hem = F64(corner.hem)
  var shares: List<F64> = [0, 1]
  if corner.bow.depth != 0 {
    tightest = arc.tightest().0
    shares = steps_between(arc, hem, 0, tightest) + steps_between(arc, hem, tightest, 1) + [1]
  }

  shares.map(share => arc.beside(share, hem))
}

// The shares at which straight steps begin. A wide hem needs more of them than its edge does.
fn steps_between(arc: Parabola, hem: F64, from: F64, to: F64) -> List<F64> {
  if from == to { return [] }

  // An arc strays from its chord by an eighth of its length for each radian that it turns.
  turn = (arc.outward(to) - arc.outward(from)).length()
  length = (arc.place(to) - arc.place(from)).length() + hem * turn
  if length * turn / 8 <= max_stray { return [from] }

  middle = (from + to) / 2
  steps_between(arc, hem, from, middle) + steps_between(arc, hem, middle, to)
}

// If an edge's cut ends as good as where the next one starts, there's no corner to cut across.
fn CutLine.close_gap(edit self, edge: Size) {
  (start, last) = (@cuts[@shape.end_of(edge)][0], @cuts[edge].size - 1)
  if (start - @cuts[edge][last]).length() < max_stray { @cuts[edge][last] = start }
}

// Places all the way around, counterclockwise.
pub fn CutLine.places(self) -> List<Vector> { @cuts.join([]) }

// The cuts in order, as measured from these axes. Each has its edge's name, or its corner's.
pub fn CutLine.lines(self, baseline: Axes) -> List<Line> {
  var lines = List<Line>()
  for edge, cut in @cuts {
    points = cut.map(place => baseline.measure(place))
    lines.push(Line { name: @shape.edge_name(edge), segments: geometry.path(points) })

    corner = @shape.end_of(edge)
    across = Segment { from: points[points.size - 1], to: baseline.measure(@cuts[corner][0]) }
    if across.from != across.to {
      lines.push(Line { name: @shape.corner_name(corner), segments: [across] })
    }
  }

  lines
}

pub table Flaw | message: LogLine {
  too_tight    | "a hollow is too tight for its hem"
  tangled      | "a hem's cut line would cross itself or the sail"
}

// Why the hems of a sound sail can't be cut.
pub fn CutLine.flaw(self) -> Flaw? {
  if not @shape.has_hems() { return none }

  for edge in 0..@cuts.size {
    if @doubles_back(edge) { return :too_tight }
  }

  if is_tangled(@places()) { :tangled } else { none }
}

// A cut runs backward wherever its hem is wider than a hollow's radius.
fn CutLine.doubles_back(self, edge: Size) -> Bool {
  (corner, arc) = (@shape.corners[edge], @shape.parabola(edge))
  if corner.bow.depth >= 0 { return false }

  arc.tightest().1 + hair < F64(corner.hem)
}

// Far too little to cut, in millimeters, and far more than a float's error.
const hair = 0.001

// In whole millimeters, rounding alone could tangle the short steps beside a corner.
fn is_tangled(places: [Vector]) -> Bool {
  floor = Axes.floor()
  var points = (places + places[..1]).map(place => floor.measure(place / hair))
  points.dedup()
  geometry.is_tangled(geometry.path(points))
}
