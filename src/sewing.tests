// Reads a panel list as a sailmaker would, and laps its panels at their seams.
import ./axes { Vector }
import ./geometry { Span }
import ./model
import ./plan { Plan }

pub data ListedCrossing { batten: Int, seam: Text, along: Span }

pub data ListedSeam {
  name: Text,
  length: Int,
  across: Int,
  stretches: List<Span>,
  crossings: List<ListedCrossing> = [],
}

// The marks under one name, which are joined in order.
pub data ListedLine { name: Text, marks: List<Vector> = [] }

pub data ListedPanel {
  length: Int,
  width: Int,
  seams: List<ListedSeam> = [],
  lines: List<ListedLine> = [],
}

pub fn read_panels(list: Str) -> List<ListedPanel> {
  list.split_text("\nPANEL ").list()[1..].map(section => {
    rows = section.lines()
    [length, width] = numbers_in(rows[0]) else panic("expected a panel's size")
    var panel = ListedPanel { length, width }
    for row in rows[1..] { panel.read_row(row) }
    panel
  })
}

fn numbers_in(row: Str) -> List<Int> { row.words().filter_map(word => word.to_int()) }

fn spans_of(ends: [Int]) -> List<Span> {
  ends.chunks(2).map(pair => Span { low: pair[0], high: pair[1] })
}

fn ListedPanel.read_row(edit self, row: Str) {
  numbers = numbers_in(row)
  match row.words().list() {
    ["along", "across"] => {}
    ["Lower" | "Upper", "seam", name, ..] => @seams.push(ListedSeam {
      name: name.trim_suffix(":"),
      length: numbers[0],
      across: numbers[1],
      stretches: spans_of(numbers[2..]),
    })
    ["!", "Batten", _, "crosses", "seam", name, ..] => @seams[@seams.size - 1].crossings.push(
      ListedCrossing {
        batten: numbers[0],
        seam: name.trim_suffix(","),
        along: spans_of(numbers[1..])[0],
      }
    )
    else => {
      [.., x, y] = numbers else panic("expected a mark")
      name = row[..12].trim()
      if name != "" { @lines.push(ListedLine { name }) }
      @lines[@lines.size - 1].marks.push(Vector { x: F64(x), y: F64(y) })
    }
  }
}

// The strokes from mark to mark, for a panel whose cloth begins at `corner`.
pub fn ListedLine.strokes(self, corner: Vector) -> List<(Vector, Vector)> {
  model.strokes(@marks.map(mark => corner + mark))
}

pub fn ListedLine.is_cut(self) -> Bool {
  not @name.starts_with("pocket") and not @name.ends_with(" fold")
}

pub fn ListedPanel.cuts(self, corner: Vector) -> List<(Vector, Vector)> {
  @lines.filter(line => line.is_cut()).flat_map(line => line.strokes(corner))
}

pub fn ListedPanel.marks_of(self, name: Str) -> List<(Int, Int)> {
  @lines
    .filter(line => line.name == name)
    .flat_map(line => line.marks.map(mark => (axes.nearest(mark.x), axes.nearest(mark.y))))
}

// The cloth between two cuts and two levels, with the span of it along each of those levels.
data Patch { band: Span, bottom: (F64, F64), top: (F64, F64) }

fn patches_between(cuts: [(Vector, Vector)], band: Span) -> List<Patch> {
  (low, high) = (F64(band.low), F64(band.high))
  cuts
    .filter(((from, to)) => min(from.y, to.y) <= low and high <= max(from.y, to.y))
    .map(((from, to)) => [low, high].map(y => from.mix(to, (y - from.y) / (to.y - from.y)).x))
    .sorted_by(xs => xs[0] + xs[1])
    .chunks(2)
    .map(pair => Patch {
      band,
      bottom: (min(pair[0][0], pair[1][0]), max(pair[0][0], pair[1][0])),
      top: (min(pair[0][1], pair[1][1]), max(pair[0][1], pair[1][1])),
    })
}

fn Patch.is_on_top_of(self, other: Patch) -> Bool {
  @band.low == other.band.high
    and @bottom.0 <= other.top.1 + 1e-6
    and other.top.0 <= @bottom.1 + 1e-6
}

// How wide each piece is that she can pick up by itself, once she has cut on the listed lines.
pub fn ListedPanel.piece_widths(self) -> List<Int> {
  cuts = @cuts(Vector { x: 0, y: 0 })
  var levels = cuts.flat_map(((from, to)) => [from, to].map(end => axes.nearest(end.y))).sorted()
  levels.dedup()

  var pieces = List<List<Patch>>()
  for i in 1..levels.size {
    for patch in patches_between(cuts, Span { low: levels[i - 1], high: levels[i] }) {
      joined = pieces.filter(piece => piece.any(other => patch.is_on_top_of(other))).join([])
      pieces.retain(piece => not piece.any(other => patch.is_on_top_of(other)))
      pieces.push(joined + [patch])
    }
  }

  pieces.map(piece => {
    Span.around(piece.map(patch => patch.band.low) + piece.map(patch => patch.band.high)).length()
  })
}

// The numbers of the pockets that have marks on this panel.
pub fn ListedPanel.pockets(self) -> List<Int> {
  Set.of(@lines.flat_map(line => numbers_in(line.name))).keys()
}

// Where each panel's cloth begins once they're lapped. Only the first is placed by the plan.
pub fn sew(made: Plan, listed: [ListedPanel]) -> List<Vector> {
  var corner = Vector { x: F64(made.panels[0].reach.low), y: F64(made.panels[0].strip.low) }
  var corners: List<Vector> = [corner]
  for i in 1..listed.size {
    (upper, lower) = (listed[i - 1].seams[listed[i - 1].seams.size - 1], listed[i].seams[0])
    corner += Vector {
      x: F64(upper.stretches[0].low - lower.stretches[0].low),
      y: F64(upper.across - lower.across),
    }

    corners.push(corner)
  }

  corners
}
