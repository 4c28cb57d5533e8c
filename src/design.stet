// All that the sailmaker decides. Everything else is worked out from this.
import json { Json }
import ./axes { Axes, half_turn, quarter_turn }
import ./battens { Batten }
import ./cloth { Cloth }
import ./geometry { Line, Point, Side, Span }
import ./hems { CutLine }
import ./sail { Bow, Corner, Distance, Sail }

pub type Angle = Int where -half_turn < it <= half_turn

// The first seam swings about the tack, and passes it at `offset` to its left.
pub data FirstSeam { angle: Angle, offset: Distance = 0 }

pub data Design { sail: Sail, battens: List<Batten>, cloth: Cloth, first_seam: FirstSeam }

pub Design is Json { is_saved = true }

// A crosscut mainsail for a dinghy, so that there's something to reshape.
pub fn Design.starter() -> Design {
  corners = [
    Corner { x: 0, y: 0, bow: Bow { depth: 100 } },
    Corner { x: 2700, y: 400, bow: Bow { depth: 400, deepest_at: 55 } },
    Corner { x: 0, y: 5800, bow: Bow { depth: 60, deepest_at: 60 } },
  ]

  Design {
    sail: Sail { corners },
    battens: [
      Batten { height: 220, length: 900 },
      Batten { height: 510, length: 1000 },
      Batten { height: 800, length: 800 },
    ],
    cloth: Cloth { width: 910, overlap: 15, least_width: 100 },
    first_seam: FirstSeam { angle: 266 },
  }
}

// Runs from the tack, along the length of the cloth.
pub fn Design.cloth_axes(self) -> Axes {
  Axes { origin: @sail.corners[sail.tack].place(), along: axes.direction(@first_seam.angle) }
}

// The cuts around the sail and its hems, along and across the cloth.
pub fn Design.cuts(self) -> List<Line> { CutLine.around(@sail).lines(@cloth_axes()) }

// The edges that have a hem, as they were drawn. They're measured as the cuts are.
pub fn Design.folds(self) -> List<Line> {
  var folds = List<Line>()
  for index, edge in @sail.edges(@cloth_axes()) {
    if @sail.corners[index].hem > 0 { folds.push(edge) }
  }

  folds
}

// What the sail and its hems cover, measured across the cloth.
pub fn Design.band(self) -> Span { geometry.height(geometry.joined(@cuts())) }

// The corners of a batten's pocket, along and across the cloth, or none if it's off the sail.
pub fn Design.pocket_on_cloth(self, batten: Batten) -> List<Point>? {
  baseline = @cloth_axes()
  (try batten.pocket_corners(@sail)).map(place => baseline.measure(place))
}

// Adds a batten in the middle of the longest bare stretch of the leech, and returns its index. It's
// like the top batten, if there is one.
pub fn Design.add_batten(edit self) -> Size {
  stops = (@battens.map(batten => Int(batten.height)) + [1, 999]).sorted()
  gaps = List.filled_by(stops.size - 1, i => Span { low: stops[i], high: stops[i + 1] })
  height: battens.Height = (gaps.max_by(gap => gap.length()) else panic("there's a gap")).middle()

  pattern = @battens.max_by(batten => batten.height) else Batten { height, length: 800 }
  index = @battens.find_where(batten => batten.height > height) else @battens.size
  @battens.insert(index, Batten { ..pattern, height })
  index
}

// The angle between an edge and the length of the cloth, up to a quarter turn. The edge stretches
// least when this is 0.
pub fn Design.angle_to_cloth(self, edge: Size) -> Int {
  apart = (axes.angle_of(@sail.chord(edge)) - @first_seam.angle).floor_mod(half_turn)
  min(apart, half_turn - apart)
}

// Swings the seams to this angle from an edge. They point aft, so that panel 1 is the lowest.
pub fn Design.align_seams(edit self, edge: Size, angle: Int) {
  // Rule: The slide stays, since she may have set it to clear her pockets.
  claim @first_seam.offset == old @first_seam.offset

  line = axes.angle_of(@sail.chord(edge)) + angle
  @first_seam.angle = (line + quarter_turn).floor_mod(half_turn) - quarter_turn
}

// Swings the seams parallel to an edge, and slides them so that the cloth starts with a full width
// on that edge's side of the cut line.
pub fn Design.lay_cloth_along(edit self, edge: Size) {
  // Rule 7: No other slide at that swing takes fewer strips, even if the least width would join
  // some.
  claim every other: Distance {
    if @cloth.strips(@band(), other) returns strips {
      @cloth.strips(@band(), @first_seam.offset).size <= strips.size
    }
  }

  claim every other: Distance {
    if @cloth.panel_strips(@band(), other) returns strips {
      @cloth.panel_strips(@band(), @first_seam.offset).size <= strips.size
    }
  }

  @align_seams(edge, 0)

  // The sail is to an edge's left, so an edge that runs the way the cloth does is below it.
  side: Side = if @cloth_axes().along.dot(@sail.chord(edge)) > 0 { :below } else { :above }
  @first_seam.offset = @cloth.first_seam_from(@band(), side)
}
