// Most of these read the list as a sailmaker would, and sew its panels back into a sail.
import random
import ./axes { Vector }
import ./battens { Batten }
import ./design { Design }
import ./samples { plain_design, random_plan }

test "the list for a plain sail" {
  // This tilt takes the batten from square to the leech to level.
  batten = Batten { height: 420, length: 400, tilt: -369 }
  list = text(Plan.of(Design { ..plain_design(), battens: [batten] }))
  expect list.starts_with("""
    PANEL LIST (millimeters)
    Sail: foot 1800, leech 3000, luff 2400, area 2.16 m²
    Cloth: 1020 wide, 20 overlap, laid at 0.0°
    Cut: 3 panels from 3.15 m of cloth

    ! Batten 1 crosses seam 1/2
    """)

  expect list.contains("""
    PANEL 2: 1050 long, 1020 wide
      Lower seam 1/2: 1050 long, 0 across, 0 to 1050 along
      ! Batten 1 crosses seam 1/2, 644 to 1050 along
      Upper seam 2/3: 300 long, 1000 across, 0 to 300 along
                   along  across
      leech         1050       0
                     285    1020
      luff             0    1020
                       0       0
      pocket 1      1050       0
                    1025      33
                     644      33
                     644       0

    PANEL 3: 300 long, 400 wide
    """)
}

data ListedSeam { length: Int, across: Int, start: Int, battens: List<Int> = [] }

data Piece {
  length: Int,
  width: Int,
  seams: List<ListedSeam> = [],
  cuts: List<(Vector, Vector)> = [],
  pockets: List<Int> = [],
}

fn read_pieces(list: Str) -> List<Piece> {
  var pieces = List<Piece>(), previous: Vector? = none
  for line in list.lines() {
    numbers = line.words().filter_map(word => word.to_int())
    if line.starts_with("PANEL") and numbers is [length, width] {
      pieces.push(Piece { length, width })
      continue
    }

    if pieces.is_empty() or numbers.is_empty() { continue }
    edit piece = pieces[pieces.size - 1]
    mark = Vector { x: F64(numbers[0]), y: F64(numbers[1]) }
    match line.words().first() else "" {
      "Lower" | "Upper" => {
        piece.seams.push(ListedSeam { length: numbers[0], across: numbers[1], start: numbers[2] })
      }
      "!" => piece.seams[piece.seams.size - 1].battens.push(numbers[0])
      "pocket" => {
        _ = piece.pockets.push_unique(numbers[0])
        previous = none
      }
      "foot" | "leech" | "head" | "luff" => previous = mark
      else => if previous is some(from) {
        piece.cuts.push((from, mark))
        previous = mark
      }
    }
  }

  pieces
}

// Where each piece's cloth begins once they're lapped. Only the first is placed by the plan.
fn sew(made: Plan, pieces: [Piece]) -> List<Vector> {
  var corner = Vector { x: F64(made.panels[0].reach.low), y: F64(made.panels[0].strip.low) }
  var corners: List<Vector> = [corner]
  for i in 1..pieces.size {
    (upper, lower) = (pieces[i - 1].seams[pieces[i - 1].seams.size - 1], pieces[i].seams[0])
    corner += Vector { x: F64(upper.start - lower.start), y: F64(upper.across - lower.across) }
    corners.push(corner)
  }

  corners
}

// The sail as it was drawn, turned about its tack so that the cloth lies level. This shares no
// geometry with the program.
fn model_outline(drawn: Design) -> List<(Vector, Vector)> {
  corners = drawn.sail.corners
  turn = (F64(-drawn.first_seam.angle) / 10).to_radians()
  var places = List<Vector>()
  for i, from in corners {
    to = corners[(i + 1) % corners.size]
    start = Vector { x: F64(from.x - corners[0].x), y: F64(from.y - corners[0].y) }
    chord = Vector { x: F64(to.x - from.x), y: F64(to.y - from.y) }
    outward = Vector { x: chord.y, y: -chord.x } / chord.length()
    belly = outward * F64(from.bow.depth) + chord * (F64(from.bow.deepest_at - 50) / 100)
    for step in 0..200 {
      t = F64(step) / 200
      place = start + chord * t + belly * (4 * t * (1 - t))
      places.push(place.rotate(Vector { x: turn.cos(), y: turn.sin() }))
    }
  }

  List.filled_by(places.size, i => (places[i], places[(i + 1) % places.size]))
}

// Rounding a corner costs 0.7 mm, cutting a side 0.5, and following a curve in steps 0.3.
const tolerance = 1.5

fn is_on(sides: [(Vector, Vector)], place: Vector) -> Bool {
  sides.any(((from, to)) => {
    share = ((place - from).dot(to - from) / (to - from).length_squared()).clamp(0, 1)
    (from.mix(to, share) - place).length() <= tolerance
  })
}

// This looks along the cloth, so it needs no sides for a piece's two straight lines.
fn is_inside(sides: [(Vector, Vector)], place: Vector) -> Bool {
  to_the_right = sides.count(((from, to)) => {
    (from.y > place.y) != (to.y > place.y)
      and from.mix(to, (place.y - from.y) / (to.y - from.y)).x > place.x
  })

  to_the_right % 2 == 1
}

test "every piece fits on the cloth, and every mark is on its piece" (seed: u32) {
  made = random_plan(seed)
  pieces = read_pieces(text(made))
  expect pieces.size == made.panels.size
  for piece in pieces {
    expect piece.width <= made.design.cloth.width and piece.cuts.size >= 2
    for (from, to) in piece.cuts {
      for mark in [from, to] {
        expect 0 <= mark.x <= F64(piece.length) and 0 <= mark.y <= F64(piece.width)
      }
    }
  }
}

test "neighbors list the same seam, and both warn of a pocket that's on both" (seed: u32) {
  made = random_plan(seed)
  pieces = read_pieces(text(made))
  for i in 1..pieces.size {
    (below, above) = (pieces[i - 1], pieces[i])
    (upper, lower) = (below.seams[below.seams.size - 1], above.seams[0])
    expect upper.length == lower.length
    expect below.width - upper.across == made.design.cloth.overlap and lower.across == 0

    on_both = below.pockets.filter(number => above.pockets.has(number))
    expect upper.battens == on_both and lower.battens == on_both
  }
}

test "the pieces sew together into the sail that was drawn" (seed: u32) {
  made = random_plan(seed)
  pieces = read_pieces(text(made))
  corners = sew(made, pieces)
  sewn = List.filled_by(pieces.size, i => {
    pieces[i].cuts.map(((from, to)) => (from + corners[i], to + corners[i]))
  })

  model = model_outline(made.design)
  for cuts in sewn {
    for (from, to) in cuts { expect is_on(model, from) and is_on(model, to) }
  }

  for (place, _) in model { expect sewn.any(cuts => is_on(cuts, place)) }

  var rng = random.new(seed)
  for _ in 0..50 {
    place = model[rng.below(model.size)].0.mix(model[rng.below(model.size)].0, rng.float())
    if not is_on(model, place) {
      expect is_inside(model, place) == sewn.any(cuts => is_inside(cuts, place))
    }
  }
}

test "a seam that a hollow interrupts is listed in stretches" {
  var drawn = plain_design()
  drawn.sail.corners[0].bow.depth = -200
  drawn.first_seam.offset = 150

  // The parabola is 150 deep at 450 and 1350. Its slope there is only 2 in 9, so rounding its marks
  // to whole millimeters moves those ends by 2.
  list = text(Plan.of(drawn))
  expect list.contains(
    "Upper seam 1/2: 792 long, 150 across, 0 to 452 along and 1348 to 1688 along"
  )
}
