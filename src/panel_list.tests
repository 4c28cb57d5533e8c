// Most of these read the list as a sailmaker would, and sew its panels back into a sail.
import random
import ./axes { Vector }
import ./battens { Batten }
import ./design { Design }
import ./samples { plain_design, random_plan }

test "the list for a plain sail" {
  // This tilt takes the batten from square to the leech to level.
  batten = Batten { height: 420, length: 400, tilt: -369 }
  list = text(Plan.of(Design { ..plain_design(), battens: [batten] }))
  expect list.starts_with("""
    PANEL LIST (millimeters)
    Sail: foot 1800, leech 3000, luff 2400, area 2.16 m²
    Cloth: 1020 wide, 20 overlap, laid at 0.0°
    Cut: 3 panels from 3.15 m of cloth

    ! Batten 1 crosses seam 1/2
    """)

  expect list.contains("""
    PANEL 2: 1050 long, 1020 wide
      Lower seam 1/2: 1050 long, 0 across, 0 to 1050 along
      ! Batten 1 crosses seam 1/2, 644 to 1050 along
      Upper seam 2/3: 300 long, 1000 across, 0 to 300 along
                   along  across
      leech         1050       0
                     285    1020
      luff             0    1020
                       0       0
      pocket 1      1050       0
                    1025      33
                     644      33
                     644       0

    PANEL 3: 300 long, 400 wide
    """)
}

data ListedCrossing { batten: Int, seam: Text, along: Span }

data ListedSeam {
  name: Text,
  length: Int,
  across: Int,
  stretches: List<Span>,
  crossings: List<ListedCrossing> = [],
}

// The marks under one name, which are joined in order.
data ListedLine { name: Text, marks: List<Vector> = [] }

data Piece { length: Int, width: Int, seams: List<ListedSeam> = [], lines: List<ListedLine> = [] }

fn read_pieces(list: Str) -> List<Piece> {
  list.split_text("\nPANEL ").list()[1..].map(section => {
    rows = section.lines()
    [length, width] = numbers_in(rows[0]) else panic("expected a panel's size")
    var piece = Piece { length, width }
    for row in rows[1..] { piece.read_row(row) }
    piece
  })
}

fn numbers_in(row: Str) -> List<Int> { row.words().filter_map(word => word.to_int()) }

fn spans_of(ends: [Int]) -> List<Span> {
  ends.chunks(2).map(pair => Span { low: pair[0], high: pair[1] })
}

fn Piece.read_row(edit self, row: Str) {
  numbers = numbers_in(row)
  match row.words().list() {
    ["along", "across"] => {}
    ["Lower" | "Upper", "seam", name, ..] => @seams.push(ListedSeam {
      name: name.trim_suffix(":"),
      length: numbers[0],
      across: numbers[1],
      stretches: spans_of(numbers[2..]),
    })
    ["!", "Batten", _, "crosses", "seam", name, ..] => @seams[@seams.size - 1].crossings.push(
      ListedCrossing {
        batten: numbers[0],
        seam: name.trim_suffix(","),
        along: spans_of(numbers[1..])[0],
      }
    )
    else => {
      [.., x, y] = numbers else panic("expected a mark")
      name = row[..12].trim()
      if name != "" { @lines.push(ListedLine { name }) }
      @lines[@lines.size - 1].marks.push(Vector { x: F64(x), y: F64(y) })
    }
  }
}

// The strokes from mark to mark, for a piece whose cloth begins at `corner`.
fn ListedLine.strokes(self, corner: Vector) -> List<(Vector, Vector)> {
  List.filled_by(@marks.size - 1, i => (corner + @marks[i], corner + @marks[i + 1]))
}

fn Piece.cuts(self, corner: Vector) -> List<(Vector, Vector)> {
  @lines.filter(line => not line.name.starts_with("pocket")).flat_map(line => line.strokes(corner))
}

// The numbers of the pockets that have marks on this piece.
fn Piece.pockets(self) -> List<Int> {
  Set.of(@lines.flat_map(line => numbers_in(line.name))).keys()
}

// Where each piece's cloth begins once they're lapped. Only the first is placed by the plan.
fn sew(made: Plan, pieces: [Piece]) -> List<Vector> {
  var corner = Vector { x: F64(made.panels[0].reach.low), y: F64(made.panels[0].strip.low) }
  var corners: List<Vector> = [corner]
  for i in 1..pieces.size {
    (upper, lower) = (pieces[i - 1].seams[pieces[i - 1].seams.size - 1], pieces[i].seams[0])
    corner += Vector {
      x: F64(upper.stretches[0].low - lower.stretches[0].low),
      y: F64(upper.across - lower.across),
    }

    corners.push(corner)
  }

  corners
}

// The sail as it was drawn, turned about its tack so that the cloth lies level. This shares no
// geometry with the program.
fn model_outline(drawn: Design) -> List<(Vector, Vector)> {
  corners = drawn.sail.corners
  turn = (F64(-drawn.first_seam.angle) / 10).to_radians()
  var places = List<Vector>()
  for i, from in corners {
    to = corners[(i + 1) % corners.size]
    start = Vector { x: F64(from.x - corners[0].x), y: F64(from.y - corners[0].y) }
    chord = Vector { x: F64(to.x - from.x), y: F64(to.y - from.y) }
    outward = Vector { x: chord.y, y: -chord.x } / chord.length()
    belly = outward * F64(from.bow.depth) + chord * (F64(from.bow.deepest_at - 50) / 100)
    for step in 0..200 {
      t = F64(step) / 200
      place = start + chord * t + belly * (4 * t * (1 - t))
      places.push(place.rotate(Vector { x: turn.cos(), y: turn.sin() }))
    }
  }

  List.filled_by(places.size, i => (places[i], places[(i + 1) % places.size]))
}

// Rounding a corner costs 0.7 mm, cutting a side 0.5, and following a curve in steps 0.3.
const tolerance = 1.5

fn is_on(sides: [(Vector, Vector)], place: Vector) -> Bool {
  sides.any(((from, to)) => {
    share = ((place - from).dot(to - from) / (to - from).length_squared()).clamp(0, 1)
    (from.mix(to, share) - place).length() <= tolerance
  })
}

// This looks along the cloth, so it needs no sides for a piece's two straight lines.
fn is_inside(sides: [(Vector, Vector)], place: Vector) -> Bool {
  to_the_right = sides.count(((from, to)) => {
    (from.y > place.y) != (to.y > place.y)
      and from.mix(to, (place.y - from.y) / (to.y - from.y)).x > place.x
  })

  to_the_right % 2 == 1
}

fn expect_to_fit(made: Plan) {
  pieces = read_pieces(text(made))
  expect pieces.size == made.panels.size
  for piece in pieces {
    expect piece.width <= made.design.cloth.width and piece.cuts(Vector { x: 0, y: 0 }).size >= 2
    for mark in piece.lines.flat_map(line => line.marks) {
      expect 0 <= mark.x <= F64(piece.length) and 0 <= mark.y <= F64(piece.width)
    }

    for seam in piece.seams {
      for span in seam.stretches + seam.crossings.map(crossing => crossing.along) {
        expect 0 <= span.low <= span.high <= piece.length
      }
    }
  }
}

test "every piece fits on the cloth, and every measurement is on its piece" (seed: u32) {
  expect_to_fit(random_plan(seed))
}

// At -43.4°, panel 5 was 2899 long, and had a mark for pocket 2 at 2902 along.
test "full-length pockets stay on their panels as the seams swing" {
  var drawn = Design.starter()
  for edit batten in drawn.battens { batten.length = 3000 }
  for angle in -1784..=1800 by 50 {
    drawn.first_seam.angle = angle
    expect_to_fit(Plan.of(drawn))
  }
}

test "a wide pocket's end is marked at the panel's, where a hollow luff leaves no cloth for it" {
  var drawn = plain_design()
  drawn.sail.corners[2].bow.depth = -200
  drawn.cloth.width = 220
  drawn.battens = [Batten { height: 500, length: 3000, tilt: -369, pocket_width: 800 }]
  made = Plan.of(drawn)
  expect_to_fit(made)

  // The pocket's end spans the hollow, 16 mm past the left end of panel 6.
  piece = read_pieces(text(made))[5]
  marks = piece.lines.filter(line => line.name == "pocket 1").flat_map(line => line.marks)
  expect marks.map(mark => (mark.x, mark.y)) == [(0, 220), (0, 0), (856, 0), (691, 220)]
  expect piece.seams[0].crossings.map(crossing => crossing.along) == [Span { low: 0, high: 856 }]
}

test "neighbors list the same seam, and both warn of a pocket that's on both" (seed: u32) {
  made = random_plan(seed)
  pieces = read_pieces(text(made))
  for i in 1..pieces.size {
    (below, above) = (pieces[i - 1], pieces[i])
    (upper, lower) = (below.seams[below.seams.size - 1], above.seams[0])
    expect upper.length == lower.length
    expect below.width - upper.across == made.design.cloth.overlap and lower.across == 0

    on_both = below.pockets().filter(number => above.pockets().has(number))
    for seam in [upper, lower] {
      expect seam.crossings.map(crossing => crossing.batten) == on_both
    }
  }
}

test "the pieces sew together into the sail that was drawn" (seed: u32) {
  made = random_plan(seed)
  pieces = read_pieces(text(made))
  corners = sew(made, pieces)
  sewn = List.filled_by(pieces.size, i => pieces[i].cuts(corners[i]))
  model = model_outline(made.design)
  for cuts in sewn {
    for (from, to) in cuts { expect is_on(model, from) and is_on(model, to) }
  }

  for (place, _) in model { expect sewn.any(cuts => is_on(cuts, place)) }

  var rng = random.new(seed)
  for _ in 0..50 {
    place = model[rng.below(model.size)].0.mix(model[rng.below(model.size)].0, rng.float())
    if not is_on(model, place) {
      expect is_inside(model, place) == sewn.any(cuts => is_inside(cuts, place))
    }
  }
}

test "a seam that a hollow interrupts is listed in stretches" {
  var drawn = plain_design()
  drawn.sail.corners[0].bow.depth = -200
  drawn.first_seam.offset = 150

  // The parabola is 150 deep at 450 and 1350. Its slope there is only 2 in 9, so rounding its marks
  // to whole millimeters moves those ends by 2.
  list = text(Plan.of(drawn))
  expect list.contains(
    "Upper seam 1/2: 792 long, 150 across, 0 to 452 along and 1348 to 1688 along"
  )
}
