// The numbered list of panels that the sailmaker takes to the floor.
import ./axes
import ./geometry { Line, Point, Segment, Span }
import ./panels { Panel, Seam }
import ./plan { Plan, seam_name }
import ./units

const how_to_measure = """
  HOW TO MARK A PANEL
  Unroll the cloth from left to right, with the same face up each time.
  Measure "along" from its left end, and "across" from the near selvedge.
  Strike a line at the panel's width, and another at its upper seam.
  """

// A saved list has to match word for word, or its sail opens with a warning.
const how_to_cut_without_hems = """
  Join the marks under each name in order. Cut on the sail's edges and
  the width line, but only draw the pockets. Nothing is added for a hem.
  """

const how_to_cut_with_hems = """
  Join the marks under each name in order. Cut on the width line, and on
  the lines named for an edge or a corner, which include the hems.
  Only draw the folds and the pockets. A fold is the finished sail's edge.
  """

const how_to_lap = """
  Lay each lower seam on the previous panel's upper seam, ends matched.
  A hollow edge can break a seam into stretches, and a panel into pieces.
  """

pub fn text(made: Plan) -> Text {
  var sections: List<Text> = [summary(made), warnings(made), instructions(made)]
  folds = made.design.folds()
  for index in 0..made.panels.size { sections.push(panel_section(made, index, folds)) }
  sections.join("\n\n") + "\n"
}

fn instructions(made: Plan) -> Text {
  how_to_cut = if made.design.sail.has_hems() {
    how_to_cut_with_hems
  } else {
    how_to_cut_without_hems
  }

  "{how_to_measure}\n{how_to_cut}\n{how_to_lap}"
}

fn summary(made: Plan) -> Text {
  (shape, roll) = (made.design.sail, made.design.cloth)
  edges = List.filled_by(shape.corners.size, edge => {
    "{shape.edge_name(edge)} {axes.nearest(shape.edge_length(edge))}"
  })

  hems =
    List.filled_by(shape.corners.size, edge => "{shape.edge_name(edge)} {shape.corners[edge].hem}")
  hem_line = if shape.has_hems() { "\nHems: {hems.join(", ")}" } else { "" }

  """
    PANEL LIST (millimeters)
    Sail: {edges.join(", ")}, area {units.square_meters(shape.area())}{hem_line}
    Cloth: {roll.width} wide, {roll.overlap} overlap, laid at {units.degrees(made.design.first_seam.angle)}
    Cut: {made.panels.size.with_noun("panel", "panels")} from {units.meters(made.cloth_length())} of cloth
    """
}

fn warnings(made: Plan) -> Text {
  var lines = made.pocket_warnings().map(warning => "! {warning}")
  if lines.is_empty() { lines.push("No pocket crosses a seam.") }
  for warning in made.hem_warnings() + made.width_warnings() { lines.push("! {warning}") }
  lines.join("\n")
}

fn panel_section(made: Plan, index: Size, folds: [Line]) -> Text {
  panel = made.panels[index]
  var lines: List<Text> = ["PANEL {index + 1}: {panel.length()} long, {panel.width()} wide"]
  if panel.lower is some(seam) { lines += seam_lines(made, panel, "Lower", seam, index - 1) }
  if panel.upper is some(seam) { lines += seam_lines(made, panel, "Upper", seam, index) }

  lines.push(table_row("", "along", "across"))
  for cut in panel.cuts { lines += mark_rows(panel, cut.name, cut.segments) }
  for fold in folds {
    lines += mark_rows(panel, "{fold.name} fold", fold_on(panel, fold))
  }

  for batten, pocket in made.pockets {
    lines += mark_rows(panel, "pocket {batten + 1}", sides_on(panel, pocket.corners))
  }

  lines.join("\n")
}

// Rounding can take a narrow hem's fold a millimeter past a panel's end, and that part is marked at
// the end. Any that's further off has only rounded into the strip, and is on a neighbor.
fn fold_on(panel: Panel, fold: Line) -> List<Segment> {
  claim every side in result { panel.has(side.from) and panel.has(side.to) }

  near = Span { low: panel.reach.low - 1, high: panel.reach.high + 1 }
  sides = geometry.clip(fold.segments, panel.strip).filter_map(side => side.clip_along(near))
  prove every side in sides { panel.strip.has(side.from.y) and panel.strip.has(side.to.y) }

  // A fold that only touches the panel doesn't run through it.
  sides.filter(side => side.from != side.to).flat_map(side => side.press_into(panel.reach))
}

// Rounding can take a pocket past a panel's end. There's no cloth there, so that part is marked at
// the end.
fn sides_on(panel: Panel, corners: [Point]) -> List<Segment> {
  claim every side in result { panel.has(side.from) and panel.has(side.to) }

  // Starting at a corner that's off the panel keeps a line from being listed in two halves.
  start = corners.find_where(corner => not panel.strip.has(corner.y)) else 0
  geometry.clip(geometry.polygon(corners[start..] + corners[..start]), panel.strip)
    .flat_map(side => side.press_into(panel.reach))
}

// `below` is the index of the lower of the seam's two panels.
fn seam_lines(made: Plan, panel: Panel, side: Str, seam: Seam, below: Size) -> List<Text> {
  // Rule 4: The seam has one line, and then there's one for each pocket that crosses it.
  claim result.size == 1 + made.pockets.count(pocket => pocket.crossings.has(below))

  name = seam_name(below)
  across = panel.across(seam.overlap.low)
  stretches = seam.stretches.map(stretch => along(panel, stretch)).join(" and ")
  var lines: List<Text> = [
    "  {side} seam {name}: {seam.length()} long, {across} across, {stretches}",
  ]
  for batten, pocket in made.pockets {
    if pocket.crossings.get(below) is some(crossing) {
      // This stops at the panel's ends, as the pocket's marks do.
      Span { low, high } = crossing.along
      on_panel = Span { low: panel.reach.nearest(low), high: panel.reach.nearest(high) }
      lines.push("  ! Batten {batten + 1} crosses seam {name}, {along(panel, on_panel)}")
    }
  }

  lines
}

fn along(panel: Panel, span: Span) -> Text {
  "{panel.along(span.low)} to {panel.along(span.high)} along"
}

// The name is repeated wherever the line leaves the panel and comes back.
fn mark_rows(panel: Panel, name: Str, segments: [Segment]) -> List<Text> {
  proved require every side in segments { panel.has(side.from) and panel.has(side.to) }

  var rows = List<Text>()
  for i, segment in segments {
    if i == 0 or segments[i - 1].to != segment.from {
      rows.push(mark_row(panel, name, segment.from))
    }

    if segment.to != segment.from { rows.push(mark_row(panel, "", segment.to)) }
  }

  rows
}

fn mark_row(panel: Panel, name: Str, point: Point) -> Text {
  // Rule: No mark in the list is off its panel.
  proved require panel.has(point)

  table_row(name, "{panel.along(point.x)}", "{panel.across(point.y)}")
}

fn table_row(name: Str, first: Str, second: Str) -> Text {
  "  {name.pad_end(10)} {first.pad_start(7)} {second.pad_start(7)}"
}
