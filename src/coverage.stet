// The proof of rule 2, that every point of the sail is on a panel. Some panel's strip has the
// point's row. That panel has a cut along the side to the point's left, and one along the side to
// its right, and it's long enough for both.
import ./cloth
import ./geometry { Line, Point, Segment, Span }
import ./panels { Panel, has_sail_in, is_cut_from, leave_no_gap }

// The panels cover whatever their strips do.
pub proof fn strips_leave_no_gap(all: [Panel], strips: [Span], outline: [Segment], band: Span) {
  require all.size == strips.size, every i, strip in strips { all[i].strip == strip }
  require every side in outline { band.has(side.from.y) and band.has(side.to.y) }
  require band.low < band.high, cloth.cover(strips, band)

  claim leave_no_gap(all, outline)
}

pub proof fn point_is_on_a_panel(all: [Panel], cuts: [Line], point: Point) {
  require leave_no_gap(all, cuts.flat_map(line => line.segments))
  require every panel in all { is_cut_from(panel, cuts) }
  require geometry.is_within(cuts.flat_map(line => line.segments), point)

  claim any panel in all { panel.has(point) }

  outline = cuts.flat_map(line => line.segments)
  row = if geometry.is_flanked(outline, point, point.y) { point.y } else { point.y - 1 }
  prove any panel in all { panel.strip.low <= row < panel.strip.high }
  if all.first_where(panel => panel.strip.low <= row < panel.strip.high) is some(panel) {
    row_is_on_panel(panel, cuts, point, row)
  }
}

proof fn row_is_on_panel(panel: Panel, cuts: [Line], point: Point, row: Int) {
  require is_cut_from(panel, cuts), row <= point.y <= row + 1
  require panel.strip.low <= row < panel.strip.high
  require geometry.is_flanked(cuts.flat_map(line => line.segments), point, row)

  claim panel.has(point)

  prove every i, line in cuts {
    every side in line.segments {
      if side.crosses_row(row) {
        (side.offset_of(point) < 0 or panel.reach.low <= point.x)
          and (side.offset_of(point) > 0 or point.x <= panel.reach.high)
      }
    }
  } by {
    prove has_sail_in(side, panel.strip)
    if panel.cuts[i].segments.first_where(kept => kept.is_part_of(side, panel.strip))
        is some(kept) {
      cut_flanks(kept, side, panel.strip, point)
    }
  }
}

// Rounding a cut's ends never takes both of them past a point that's level with the cut.
proof fn cut_flanks(kept: Segment, side: Segment, strip: Span, point: Point) {
  require kept.is_part_of(side, strip), side.from.y != side.to.y
  require strip.has(point.y), side.band().has(point.y)

  claim if side.offset_of(point) >= 0 { min(kept.from.x, kept.to.x) <= point.x }
  claim if side.offset_of(point) <= 0 { point.x <= max(kept.from.x, kept.to.x) }

  offset_grows(side, point, kept.from)
  offset_grows(side, point, kept.to)
  offset_grows(side, kept.from, point)
  offset_grows(side, kept.to, point)
}

// A step to the right gains at least a millimeter on a side that doesn't lean the same way.
proof fn offset_grows(side: Segment, left: Point, right: Point) {
  spec leans_right = (side.from.x <= side.to.x) == (side.from.y <= side.to.y)
  claim if left.x < right.x and (if leans_right { right.y <= left.y } else { left.y <= right.y }) {
    side.offset_of(left) + side.rise() <= side.offset_of(right)
  }
}

// A check on `is_within` itself, which would make all of this empty if it left points out.
pub proof fn triangle_is_within(a: Point, b: Point, c: Point, point: Point) {
  require turn(a, b, c) > 0, min(a.y, min(b.y, c.y)) <= point.y <= max(a.y, max(b.y, c.y))
  require turn(a, b, point) >= 0, turn(b, c, point) >= 0, turn(c, a, point) >= 0

  claim geometry.is_within(
    [Segment { from: a, to: b }, Segment { from: b, to: c }, Segment { from: c, to: a }],
    point,
  )
}

// This is positive if the three points run counterclockwise.
pub spec fn turn(a: Point, b: Point, c: Point) -> Int {
  (b.x - a.x) * (c.y - a.y) - (c.x - a.x) * (b.y - a.y)
}
