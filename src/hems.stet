// The cut line, which runs outside each edge of the sail by the width of its hem.
import ./axes { Axes, Vector }
import ./geometry { Line, Segment }
import ./parabola { Parabola }
import ./polyline { distance_to, encloses, first_meeting, hair, is_tangled, max_stray, onward }
import ./sail { Sail }

// In radians. A smaller turn moves the end of the widest hem by less than a hair.
const least_turn = 1e-6

pub type CutLine {
  shape: Sail,
  // The places along each edge's cut. A corner is cut from the end of one to the start of the next.
  cuts: List<List<Vector>>,
  // The paths around the parts of hems that aren't cut, because they overlap at an inward corner.
  buried: List<List<Vector>> = [],
  is_joined: Bool = true,  // The hems meet at every inward corner.
}

pub fn CutLine.around(shape: Sail) -> CutLine {
  claim result.shape == shape

  cuts = List.filled_by(shape.corners.size, edge => whole_cut(shape, edge))
  var line = CutLine { shape, cuts }
  for edge in 0..shape.corners.size {
    if ends_inward(shape, edge) { line.trim(edge) }
    line.close_gap(edge)
  }

  line
}

// Places along the outside of an edge's hem, from one square end to the other.
fn whole_cut(shape: Sail, edge: Size) -> List<Vector> {
  (corner, arc) = (shape.corners[edge], shape.parabola(edge))
  if corner.hem == 0 { return shape.curve(edge) }

  hem = F64(corner.hem)
  var shares: List<F64> = [0, 1]
  if corner.bow.depth != 0 {
    tightest = arc.tightest().0
    shares = steps_between(arc, hem, 0, tightest) + steps_between(arc, hem, tightest, 1) + [1]
  }

  shares.map(share => arc.beside(share, hem))
}

// The shares at which straight steps begin. A wide hem needs more of them than its edge does.
fn steps_between(arc: Parabola, hem: F64, from: F64, to: F64) -> List<F64> {
  if from == to { return [] }

  // An arc strays from its chord by an eighth of its length for each radian that it turns.
  turn = (arc.outward(to) - arc.outward(from)).length()
  length = (arc.place(to) - arc.place(from)).length() + hem * turn
  if length * turn / 8 <= max_stray { return [from] }

  middle = (from + to) / 2
  steps_between(arc, hem, from, middle) + steps_between(arc, hem, middle, to)
}

fn ends_inward(shape: Sail, edge: Size) -> Bool {
  shape.parabola(edge).outward(1).cross(shape.parabola(shape.end_of(edge)).outward(0)) < -least_turn
}

// Shortens an edge's cut and the next, so that they follow the outside of both hems. They stop
// where they meet, or else the narrower hem's stops at the square end of the wider.
fn CutLine.trim(edit self, edge: Size) {
  next = @shape.end_of(edge)
  corner = @shape.corners[next].place()

  // Both of these run away from the corner.
  var before = @cuts[edge].reversed(), after = copy @cuts[next]
  if first_meeting(before, after) is some(met) {
    before = onward(before, met.step, met.place)
    after = onward(after, met.other_step, met.place)
  } else if first_meeting(before, [corner, after[0]]) is some(met) {
    before = onward(before, met.step, met.place)
  } else if first_meeting(after, [corner, before[0]]) is some(met) {
    after = onward(after, met.step, met.place)
  } else if distance_to(before[0], after[0], corner) > 2 * max_stray {
    // Only the tip of a horn, whose edges close up, can be cut straight across.
    @is_joined = false
  }

  for (whole, kept) in [(@cuts[edge].reversed(), before), (@cuts[next], after)] {
    @buried.push([corner] + whole[..whole.size - kept.size + 1] + kept[..1])
  }

  @cuts[edge] = before.reversed()
  @cuts[next] = after
}

// If an edge's cut ends as good as where the next one starts, there's no corner to cut across.
fn CutLine.close_gap(edit self, edge: Size) {
  (start, last) = (@cuts[@shape.end_of(edge)][0], @cuts[edge].size - 1)
  if (start - @cuts[edge][last]).length() < max_stray { @cuts[edge][last] = start }
}

// Places all the way around, counterclockwise, and back to the first.
pub fn CutLine.places(self) -> List<Vector> { @cuts.join([]) + @cuts[0][..1] }

// The cuts in order, as measured from these axes. Each has its edge's name, or its corner's.
pub fn CutLine.lines(self, baseline: Axes) -> List<Line> {
  claim @shape.has_hems() or result == @shape.edges(baseline)

  // Tracing would give the same, and a test says so. But a proof can't follow its floats, and it's
  // proved that a sail with no hems is cut on its own outline.
  if @shape.has_hems() { @traced(baseline) } else { @shape.edges(baseline) }
}

fn CutLine.traced(self, baseline: Axes) -> List<Line> {
  var lines = List<Line>()
  for edge, cut in @cuts {
    points = cut.map(place => baseline.measure(place))
    lines.push(Line { name: @shape.edge_name(edge), segments: geometry.path(points) })

    corner = @shape.end_of(edge)
    across = Segment { from: points[points.size - 1], to: baseline.measure(@cuts[corner][0]) }
    if across.from != across.to {
      lines.push(Line { name: @shape.corner_name(corner), segments: [across] })
    }
  }

  lines
}

pub table Flaw | message: LogLine {
  too_tight    | "a hollow is too tight for its hem"
  tangled      | "a hem's cut line would cross itself or the sail"
}

// Why the hems of a sound sail can't be cut.
pub fn CutLine.flaw(self) -> Flaw? {
  if not @shape.has_hems() { return none }

  for edge in 0..@cuts.size {
    if @doubles_back(edge) { return :too_tight }
  }

  if not @is_joined { return :tangled }

  // An untangled line that goes around all that's buried goes around the whole sail and its hems.
  around = @places()
  if is_tangled(around) or not @buried.all(path => encloses(around, path)) {
    :tangled
  } else {
    none
  }
}

// A cut runs backward wherever its hem is wider than a hollow's radius, unless that part is buried.
fn CutLine.doubles_back(self, edge: Size) -> Bool {
  (corner, arc) = (@shape.corners[edge], @shape.parabola(edge))
  if corner.bow.depth >= 0 { return false }

  (share, radius) = arc.tightest()
  tightest = arc.beside(share, F64(corner.hem))
  radius + hair < F64(corner.hem)
    and @cuts[edge].any(place => (place - tightest).length() < max_stray)
}
