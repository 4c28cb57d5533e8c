// Cuts a sail's outline into panels. The outline is measured along and across the cloth. It's the
// cut line, so here the sail includes its hems, and has a cut along each edge or across a corner.
import ./cloth { Cloth }
import ./coverage
import ./geometry { Line, Point, Segment, Span }

// Where two panels lap. `overlap` is the band that both cover. The seam's line is the bottom of
// that band, and `stretches` are the parts of it on the sail. A hollow edge can leave more than
// one.
pub data Seam { overlap: Span, stretches: List<Span> }

pub fn Seam.length(self) -> Int { @stretches.sum(stretch => stretch.length()) }

// All of the sail that lies in one strip of cloth.
pub data Panel {
  strip: Span,
  as_laid: Span,     // the strip before the least width moved or dropped a seam
  reach: Span,       // along the cloth
  cuts: List<Line>,  // its share of each of the sail's cuts, which may be nothing
  lower: Seam?,
  upper: Seam?,
}

pub fn Panel.length(self) -> Int { @reach.length() }

// This includes both overlaps.
pub fn Panel.width(self) -> Int {
  claim result == @strip.high - @strip.low

  @strip.length()
}

// The point is on the oblong of cloth that the panel is cut from.
pub spec fn Panel.has(self, point: Point) -> Bool {
  @reach.low <= point.x <= @reach.high and @strip.low <= point.y <= @strip.high
}

// A panel is marked from the left end of its cloth, and from the lower selvedge.
pub fn Panel.along(self, x: Int) -> Int {
  claim (0 <= result <= @length()) == (@reach.low <= x <= @reach.high)

  x - @reach.low
}

pub fn Panel.across(self, y: Int) -> Int {
  claim (0 <= result <= @width()) == (@strip.low <= y <= @strip.high)

  y - @strip.low
}

// The panels from the bottom up. The cuts have to make a closed, counterclockwise outline.
pub fn cut(cuts: [Line], roll: Cloth, first_seam: Int) -> List<Panel> {
  // Steps toward the rules of a Plan, which holds these panels.
  claim every panel in result { 0 < panel.strip.high - panel.strip.low <= roll.width }
  claim every panel in result {
    every line in panel.cuts { stays_in(line, panel.strip) }
  }

  claim leave_no_gap(result, geometry.joined(cuts))
  claim every panel in result { is_cut_from(panel, cuts) }
  claim share_seams(result)
  claim follow_first_seam(result, roll, first_seam)
  claim result.map(panel => panel.strip)
    == roll.panel_strips(geometry.height(geometry.joined(cuts)), first_seam)

  outline = geometry.joined(cuts)
  laid = roll.strips(geometry.height(outline), first_seam)
  strips = roll.widened(laid)
  prove strips == roll.panel_strips(geometry.height(outline), first_seam)

  all = List.filled_by(strips.size, i => {
    shares = cuts.map(line => share_of(line, strips[i]))

    // Only the last seam can be dropped, so only the last panel can be two strips.
    last_laid = if i + 1 < strips.size { i } else { laid.size - 1 }
    Panel {
      strip: strips[i],
      as_laid: Span { low: laid[i].low, high: laid[last_laid].high },
      reach: geometry.reach(geometry.joined(shares)),
      cuts: shares,
      lower: if i > 0 { seam_between(strips[i - 1], strips[i], outline) } else { none },
      upper: if i + 1 < strips.size {
        seam_between(strips[i], strips[i + 1], outline)
      } else {
        none
      },
    }
  })

  proof coverage.strips_leave_no_gap(all, strips, outline, geometry.height(outline))
  all
}

// Every level that the outline reaches is in a panel's strip, even that of a level side. So is all
// of each millimeter that it rises or falls.
pub spec fn leave_no_gap(all: [Panel], outline: [Segment]) -> Bool {
  every side in outline {
    (every y in min(side.from.y, side.to.y)..=max(side.from.y, side.to.y) {
      any panel in all { panel.strip.low <= y <= panel.strip.high }
    })
      and every row in min(side.from.y, side.to.y)..max(side.from.y, side.to.y) {
        any panel in all { panel.strip.low <= row < panel.strip.high }
      }
  }
}

// The panel has its whole share of every cut, and is just long enough for them.
pub spec fn is_cut_from(panel: Panel, cuts: [Line]) -> Bool {
  panel.cuts.size == cuts.size
    and (every i, line in cuts { is_share_of(panel.cuts[i], line, panel.strip) })
    and geometry.is_reach_of(panel.reach, panel.cuts.flat_map(line => line.segments))
}

// There's a cut along each side that has sail beside it in the strip, and there are no others.
pub spec fn is_share_of(share: Line, line: Line, strip: Span) -> Bool {
  share.name == line.name
    and (every side in line.segments {
      if has_sail_in(side, strip) {
        any kept in share.segments { kept.is_part_of(side, strip) }
      }
    })
    and every kept in share.segments {
      any side in line.segments { has_sail_in(side, strip) and kept.is_part_of(side, strip) }
    }
}

// The sail is to a side's left, so it's just above a level side that runs right, and just below
// one that runs left.
pub spec fn has_sail_in(side: Segment, strip: Span) -> Bool {
  (from, to) = (side.from, side.to)
  far = if from.y != to.y { to.y } else if from.x < to.x { from.y + 1 } else { from.y - 1 }
  min(from.y, far) < strip.high and strip.low < max(from.y, far)
}

// Neighbors have the same seam, and its overlap is all of the cloth that they share. There are no
// other seams.
pub spec fn share_seams(all: [Panel]) -> Bool {
  all.size > 0
    and all[0].lower is none
    and all[all.size - 1].upper is none
    and every i in 1..all.size {
      all[i].lower is some(seam)
        and all[i - 1].upper == some(seam)
        and seam.overlap.low == all[i].strip.low
        and seam.overlap.high == all[i - 1].strip.high
    }
}

// Each seam laps by just the overlap. It's in step with the first, and one step after the last,
// unless it or that one is set in to give an end panel the least width.
pub spec fn follow_first_seam(all: [Panel], roll: Cloth, first_seam: Int) -> Bool {
  strips = all.map(panel => panel.strip)
  every i in 1..all.size {
    (roll.is_in_step(first_seam, all[i].strip.low) or roll.is_set_in(strips, i))
      and all[i - 1].strip.high - all[i].strip.low == roll.overlap
      and (i == 1
        or roll.is_set_in(strips, i - 1)
        or roll.is_set_in(strips, i)
        or all[i].strip.low - all[i - 1].strip.low == roll.width - roll.overlap)
  }
}

pub spec fn stays_in(line: Line, band: Span) -> Bool {
  every side in line.segments {
    band.low <= side.from.y <= band.high and band.low <= side.to.y <= band.high
  }
}

fn seam_between(lower: Span, upper: Span, outline: [Segment]) -> Seam {
  Seam {
    overlap: Span { low: upper.low, high: lower.high },
    stretches: geometry.spans_through(outline, upper.low),
  }
}

fn share_of(line: Line, strip: Span) -> Line {
  claim stays_in(result, strip)
  claim is_share_of(result, line, strip)

  sides = line.segments.filter(side => bounds_cloth(side, strip))
  Line { name: line.name, segments: geometry.clip(sides, strip) }
}

// Whether the strip has some of the sail that's beside this side, which is to its left. A corner
// that only touches the strip from outside mustn't lengthen the panel.
fn bounds_cloth(side: Segment, strip: Span) -> Bool {
  claim result == has_sail_in(side, strip)

  Span { low, high } = side.band()
  if low < high { return low < strip.high and strip.low < high }

  sail_is_above = side.from.x < side.to.x
  if sail_is_above { strip.low <= low < strip.high } else { strip.low < low <= strip.high }
}
