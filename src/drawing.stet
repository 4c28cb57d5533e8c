// The picture of the sail.
import extra/tui { Frame, Style }
import ./axes { Axes, Vector }
import ./dots { Dots, dots_per_column, dots_per_row }
import ./geometry { Point, Span }
import ./hems { CutLine }
import ./parts { Part }
import ./plan { Plan }
import ./sail { Sail }

pub const warning_style = Style { color: :red, bold: true }
pub const selected_style = Style { color: :yellow, bold: true }

const seam_style = Style { color: :cyan }
const pocket_style = Style { color: :green }
const cut_style = Style { color: :magenta }

// In dots. The gaps are longer than a cell, so a cut line shows through the fold of a narrow hem.
const dash_length = 3.0
const dash_spacing = 10.0

// Maps the floor to the dots of a frame.
data Camera { target: Vector, center: Vector, scale: F64 }

fn Camera.fit(cut_line: CutLine, frame: Frame) -> Camera {
  outline = geometry.joined(cut_line.lines(Axes.floor()))
  (xs, ys) = (geometry.reach(outline), geometry.height(outline))

  // Rounding the bounds outward keeps the picture still while a corner moves a little.
  var grid = 1
  while grid * 32 < max(xs.length(), ys.length()) { grid *= 2 }
  low = Vector { x: F64(xs.low.floor_div(grid)), y: F64(ys.low.floor_div(grid)) } * F64(grid)
  high = Vector { x: F64(xs.high.ceil_div(grid)), y: F64(ys.high.ceil_div(grid)) } * F64(grid)

  room = Vector { x: F64(frame.columns * dots_per_column), y: F64(frame.rows * dots_per_row) } - 1
  scales = room / (high - low)
  Camera { target: low.mix(high, 0.5), center: room / 2, scale: min(scales.x, scales.y) }
}

fn Camera.dot(self, place: Vector) -> Vector {
  step = (place - @target) * @scale
  @center + Vector { x: step.x, y: -step.y }
}

data Label { dot: Vector, text: Text, style: Style }

// Lines and the labels that go on top of them.
type Picture { camera: Camera, grid: Dots, labels: List<Label> = [] }

fn Picture.line(edit self, places: [Vector], style: Style) {
  for i in 1..places.size {
    @grid.line(@camera.dot(places[i - 1]), @camera.dot(places[i]), style)
  }
}

fn Picture.dashed_line(edit self, places: [Vector], style: Style) {
  var dash = 0.0  // Where the next dash starts, measured from `from`.
  for i in 1..places.size {
    (from, to) = (@camera.dot(places[i - 1]), @camera.dot(places[i]))
    length = (to - from).length()
    loop {
      (start, end) = (max(dash, 0), min(dash + dash_length, length))
      if start < end {
        @grid.line(from.mix(to, start / length), from.mix(to, end / length), style)
      }

      if end == length { break }
      dash += dash_spacing
    }

    dash -= length
  }
}

fn Picture.label(edit self, place: Vector, text: Str, style: Style) {
  @labels.push(Label { dot: @camera.dot(place), text, style })
}

fn Picture.paint(self, edit frame: Frame) {
  @grid.paint(edit frame)
  for label in @labels {
    (column, row) = dots.cell_of(label.dot)

    // A label at the very edge of the sail is nudged into the frame, so that it's never lost.
    start = max(min(column - label.text.size / 2, frame.columns - label.text.size), 0)
    frame.put(start, max(min(row, frame.rows - 1), 0), label.text, label.style)
  }
}

pub fn draw(edit frame: Frame, made: Plan, selected: Part) {
  var picture = Picture {
    camera: Camera.fit(made.cut_line, frame),
    grid: Dots.new(frame.columns, frame.rows),
  }

  draw_seams(edit picture, made)
  if selected is :seams { draw_first_seam(edit picture, made) }
  number_panels(edit picture, made)
  draw_outline(edit picture, made, selected)

  // These come last, so that nothing can hide a crossing's mark.
  draw_pockets(edit picture, made, selected)
  picture.paint(edit frame)
}

fn draw_seams(edit picture: Picture, made: Plan) {
  baseline = made.design.cloth_axes()
  for panel in made.panels {
    seam = panel.lower else continue
    for stretch in seam.stretches {
      picture.line(level_line(baseline, stretch, seam.overlap.low), seam_style)
    }
  }
}

// It runs on past the sail like a chalk line, so it shows even where it only grazes a corner.
fn draw_first_seam(edit picture: Picture, made: Plan) {
  y = made.first_seam_level() else return
  xs = geometry.reach(geometry.joined(made.cuts))
  picture.line(level_line(made.design.cloth_axes(), xs, y), selected_style)
}

fn level_line(baseline: Axes, xs: Span, y: Int) -> List<Vector> {
  [xs.low, xs.high].map(x => baseline.place(Point { x, y }))
}

fn number_panels(edit picture: Picture, made: Plan) {
  baseline = made.design.cloth_axes()
  outline = geometry.joined(made.cuts)
  for index, panel in made.panels {
    number = "{index + 1}"

    // On a narrower panel, the number would seem to belong to a neighbor.
    size = Vector { x: F64(number.size * dots_per_column + 1), y: F64(dots_per_row) }
    needed = size.dot(baseline.along.perpendicular().abs())
    if F64(panel.width()) * picture.camera.scale < needed { continue }

    y = panel.strip.middle()
    spans = geometry.spans_through(outline, y)
    widest = spans.max_by(span => span.length()) else continue
    picture.label(baseline.place(Point { x: widest.middle(), y }), number, seam_style)
  }
}

fn draw_outline(edit picture: Picture, made: Plan, selected: Part) {
  shape = made.design.sail
  if shape.has_hems() { picture.line(made.cut_line.places(), cut_style) }
  for edge in 0..shape.corners.size { draw_edge(edit picture, shape, edge, Style {}) }
  if selected is :edge(edge) { draw_edge(edit picture, shape, edge, selected_style) }
  if selected is :corner(corner) {
    picture.label(shape.corners[corner].place(), "O", selected_style)
  }
}

// As on a paper pattern, a solid line is cut, and a dashed one is folded.
fn draw_edge(edit picture: Picture, shape: Sail, edge: Size, style: Style) {
  if shape.corners[edge].hem == 0 {
    picture.line(shape.curve(edge), style)
  } else {
    picture.dashed_line(shape.curve(edge), style)
  }
}

fn draw_pockets(edit picture: Picture, made: Plan, selected: Part) {
  baseline = made.design.cloth_axes()
  for index, pocket in made.pockets {
    style = if selected == :batten(index) {
      selected_style
    } else if pocket.crossings.is_empty() {
      pocket_style
    } else {
      warning_style
    }

    for side in geometry.polygon(pocket.corners) {
      picture.line([baseline.place(side.from), baseline.place(side.to)], style)
    }

    for _, crossing in pocket.crossings {
      middle = Point { x: crossing.along.middle(), y: crossing.across.middle() }
      picture.label(baseline.place(middle), "X", Style { ..warning_style, reverse: true })
    }
  }
}
