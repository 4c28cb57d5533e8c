// A design with its panels and pockets worked out. The screen and the saved list both show a Plan.
//
// In every module, a claim that's under a comment beginning "Rule" is one that the sailmaker relies
// on, and README.md lists it. A number names the rule in NOTES.md that it proves some or all of.
// Any other claim is a step in those proofs.
import ./battens { Pocket }
import ./cloth
import ./coverage
import ./design { Design }
import ./geometry { Line, Point }
import ./hems { CutLine }
import ./panels { Panel }
import ./pieces

pub type Plan {
  pub readonly design: Design,
  pub readonly cut_line: CutLine,
  // These three are measured from the design's cloth axes.
  pub readonly cuts: List<Line>,  // along each edge's hem, and across the corners between them
  pub readonly panels: List<Panel>,
  pub readonly pockets: List<Pocket>,
}
  // Rule 1: No panel, with its overlaps and hems, is wider than the cloth, or has a cut off it.
  claim every panel in @panels {
    0 < panel.strip.high - panel.strip.low <= @design.cloth.width
  }
  claim every panel in @panels {
    every line in panel.cuts { panels.stays_in(line, panel.strip) }
  }

  // Rule 2: Every point inside the cut line belongs to a panel, both across the cloth and along it.
  claim panels.leave_no_gap(@panels, geometry.joined(@cuts))
  claim every point: Point {
    if geometry.is_within(geometry.joined(@cuts), point) {
      any panel in @panels { panel.has(point) }
    }
  }

  // Rule 3: Neighbors have the same seam, and so list the same length for it.
  claim panels.share_seams(@panels)

  // Rule 4: Each batten has its own pocket, which is marked at every seam that it crosses.
  claim @pockets.size == @design.battens.size
  claim every i, batten in @design.battens {
    @design.pocket_on_cloth(batten) == some(@pockets[i].corners)
  }

  claim every pocket in @pockets { battens.is_rightly_marked(pocket, @panels) }

  // Rule 5: Each panel has its whole share of the cut line, which with no hems is the outline.
  claim every panel in @panels { panels.is_cut_from(panel, @cuts) }
  claim if every corner in @design.sail.corners { corner.hem == 0 } {
    @cuts == @design.sail.edges(@design.cloth_axes())
  }

  // Rule 10: The least width changes nothing unless a panel would be under it.
  claim if @design.cloth.strips(@design.band(), @design.first_seam.offset) returns laid {
    (any strip in laid { strip.high - strip.low < @design.cloth.least_width })
      or @panels.map(panel => panel.strip) == laid
  }

  // Rule: The seams follow the first at the cloth's width, less the overlap, except where an end
  // panel has just the least width.
  claim panels.follow_first_seam(@panels, @design.cloth, @design.first_seam.offset)

  // Steps: The cut line and the strips are the design's own, so the rules above are about her sail,
  // and those of `Cloth.panel_strips` and `Design.lay_cloth_along` are about these panels.
  claim identical(@cut_line, CutLine.around(@design.sail))
  claim @cuts == @design.cuts()
  claim @panels.map(panel => panel.strip)
    == @design.cloth.panel_strips(@design.band(), @design.first_seam.offset)

// Why a design can't be built.
pub data Refusal { reason: LogLine }

pub fn Plan.of(take drawn: Design) -> Plan {
  // Rule: It's her design, which is refused just when the sail or its hems have a flaw, or a pocket
  // is off it.
  claim if succeeds { result.design == old drawn }
  claim fails
    == ((old drawn).sail.flaw() is not none
      or CutLine.around((old drawn).sail).flaw() is not none
      or any batten in (old drawn).battens { (old drawn).pocket_on_cloth(batten) is none })

  if drawn.sail.flaw() is some(flaw) { fail Refusal { reason: flaw.message } }

  cut_line = CutLine.around(drawn.sail)
  if cut_line.flaw() is some(flaw) { fail Refusal { reason: flaw.message } }

  cuts = cut_line.lines(drawn.cloth_axes())
  all = panels.cut(cuts, drawn.cloth, drawn.first_seam.offset)
  prove every point: Point {
    if geometry.is_within(geometry.joined(cuts), point) {
      any panel in all { panel.has(point) }
    }
  } by {
    coverage.point_is_on_a_panel(all, cuts, point)
  }

  var pockets = List<Pocket>()
  for index, batten in drawn.battens {
    corners = drawn.pocket_on_cloth(batten)
      else fail Refusal { reason: "the pocket of batten {index + 1} is off the sail" }
    pockets.push(Pocket.on(all, corners))
  }

  Plan { design: drawn, cut_line, cuts, panels: all, pockets }
}

// The length of cloth that the panels take if they're cut end to end.
pub fn Plan.cloth_length(self) -> Int { @panels.sum(panel => panel.length()) }

// Panels, seams and battens are numbered from 1. This names the upper seam of the panel at an
// index.
pub fn seam_name(panel: Size) -> Text { "{panel + 1}/{panel + 2}" }

// A line for each pocket that crosses any seam.
pub fn Plan.pocket_warnings(self) -> List<Text> {
  // Rule 4: Just those pockets get a warning, which has the batten's number.
  claim result.size == @pockets.count(pocket => not pocket.crossings.is_empty())
  claim every i, pocket in @pockets {
    pocket.crossings.is_empty() or any line in result { line.starts_with("Batten {i + 1} crosses") }
  }

  var lines = List<Text>()
  for index, pocket in @pockets {
    names = pocket.crossings.map((below, _) => seam_name(below))

    // A pocket is unbroken, so its seams are consecutive.
    match names {
      [] => {}
      [only] => lines.push("Batten {index + 1} crosses seam {only}")
      [first, .., last] => lines.push("Batten {index + 1} crosses seams {first} to {last}")
    }
  }

  lines
}

// Where the first seam ends up, across the cloth, or none if the least width dropped it.
pub fn Plan.first_seam_level(self) -> Int? {
  (offset, overlap) = (@design.first_seam.offset, @design.cloth.overlap)

  // It began a panel, unless it's off the sail or that panel was joined to the one below.
  panel = @panels.first_where(panel => panel.as_laid.low <= offset < panel.as_laid.high - overlap)
    else return offset
  if panel.as_laid.low == offset { panel.strip.low } else { none }
}

// A line for each panel that the sail wouldn't need without its hems. That's judged as they're
// first laid, since a moved seam can give such a panel some of the sail.
pub fn Plan.hem_warnings(self) -> List<Text> {
  finished = geometry.height(@design.sail.outline(@design.cloth_axes()))
  laid = @panels.map(panel => panel.as_laid)
  var lines = List<Text>()
  for index in 0..laid.size {
    if cloth.is_spare(laid, index, finished) { lines.push("Panel {index + 1} is only for a hem") }
  }

  lines
}

// A line for each panel that's still under the least width, or else has a piece that is.
pub fn Plan.width_warnings(self) -> List<Text> {
  // Rule 9: Just those panels get a warning, which has the number and the width.
  spec least = @design.cloth.least_width
  claim result.size == @panels.count(panel => pieces.narrowest(panel) < least)
  claim every i, panel in @panels {
    panel.width() >= least or result.has("Panel {i + 1} is only {panel.width()} wide")
  }

  claim every i, panel in @panels {
    if pieces.narrowest(panel) < least <= panel.width() {
      result.has("Panel {i + 1} has a piece only {pieces.narrowest(panel)} wide")
    }
  }

  var lines = List<Text>()
  for index, panel in @panels {
    narrowest = pieces.narrowest(panel)
    if panel.width() < @design.cloth.least_width {
      lines.push("Panel {index + 1} is only {panel.width()} wide")
    } else if narrowest < @design.cloth.least_width {
      lines.push("Panel {index + 1} has a piece only {narrowest} wide")
    }
  }

  lines
}
