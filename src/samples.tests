// Sails and designs that the tests of several modules share.
import random
import ./axes { quarter_turn }
import ./battens { Batten }
import ./cloth { Cloth, LeastWidth }
import ./design { Design, FirstSeam }
import ./geometry { Line, Point }
import ./panels { Panel }
import ./plan { Plan }
import ./sail { Bow, Corner, Distance, Hem, Sail }

// The hems and the bows are in the order of the edges. Any that are left out are 0.
pub fn sail_of(corners: [(Int, Int)], hems: [Hem] = [], bows: [Bow] = []) -> Sail {
  var shape = Sail { corners: corners.map(((x, y)) => Corner { x, y }) }
  for edge, hem in hems { shape.corners[edge].hem = hem }
  for edge, bow in bows { shape.corners[edge].bow = bow }
  shape
}

pub fn triangle(clew: (Int, Int) = (3000, 0), head: (Int, Int) = (0, 4000)) -> Sail {
  sail_of([(0, 0), clew, head])
}

pub fn oblong(width: Int, height: Int) -> Sail {
  sail_of([(0, 0), (width, 0), (width, height), (0, height)])
}

// The panels of any outline, with seams at every 1000 that lap by 20.
pub fn panels_of(corners: [(Int, Int)], first_seam: Int = 0) -> List<Panel> {
  segments = geometry.polygon(corners.map(((x, y)) => Point { x, y }))
  panels.cut([Line { name: "edge", segments }], Cloth { width: 1020, overlap: 20 }, first_seam)
}

// A straight-edged sail with level seams at 1000 and 2000, whose measurements are easy to check.
pub fn plain_design() -> Design {
  Design {
    sail: triangle((1800, 0), (0, 2400)),
    battens: [],
    cloth: Cloth { width: 1020, overlap: 20 },
    first_seam: FirstSeam { angle: 0 },
  }
}

pub fn with_least_width(take drawn: Design, least_width: LeastWidth) -> Design {
  drawn.cloth.least_width = least_width
  drawn
}

// The starter with no least width, so that its panels are just as they're laid.
pub fn starter_as_laid() -> Design { with_least_width(Design.starter(), 0) }

// It has the starter's cloth and swing, but no battens and no least width.
pub fn bare_design(take shape: Sail) -> Design {
  Design { ..starter_as_laid(), sail: shape, battens: [] }
}

// The same with level seams.
pub fn level_design(take shape: Sail, slide: Distance = 0) -> Design {
  Design { ..bare_design(shape), first_seam: FirstSeam { angle: 0, offset: slide } }
}

pub fn widths(made: Plan) -> List<Int> { made.panels.map(panel => panel.width()) }

pub fn lengths(made: Plan) -> List<Int> { made.panels.map(panel => panel.length()) }

fn between(edit rng: random.Rng, low: Int, high: Int) -> Int { low + rng.below(high - low + 1) }

fn random_design(edit rng: random.Rng) -> Design {
  places: List<(Int, Int)> = if rng.below(2) == 0 {
    [(0, 0), (3000, 0), (0, 6000)]
  } else {
    [(0, 0), (4000, 0), (3000, 6000), (0, 4000)]
  }

  corners = places.map(((x, y)) => Corner {
    x: x + between(edit rng, -1500, 1500),
    y: y + between(edit rng, -1500, 1500),
    bow: Bow {
      depth: rng.below(3) * between(edit rng, -400, 400),
      deepest_at: between(edit rng, 30, 70),
    },
  })

  var drawn = Design {
    sail: Sail { corners },
    battens: [],
    cloth: Cloth { width: between(edit rng, 200, 1500), overlap: between(edit rng, 0, 60) },
    first_seam: FirstSeam {
      angle: between(edit rng, -1799, 1800),
      offset: rng.below(2) * between(edit rng, -9000, 9000),
    },
  }

  // Sailmakers lay seams along an edge or square to it, which is where rounding matters most.
  if rng.below(3) == 0 {
    drawn.align_seams(rng.below(corners.size), rng.below(2) * quarter_turn)
  }

  drawn
}

// About half of these run the full width of the sail, and a few are wider than a panel.
pub fn random_batten(edit rng: random.Rng) -> Batten {
  widest = if rng.below(8) == 0 { 2000 } else { 120 }
  Batten {
    height: between(edit rng, 1, 999),
    length: between(edit rng, 1, 6000),
    tilt: rng.below(2) * between(edit rng, -800, 800),
    pocket_width: between(edit rng, 1, widest),
  }
}

// A Design that's generated field by field is nearly always tangled, so this starts from a sail.
fn bare_plan(edit rng: random.Rng) -> Plan {
  loop {
    return Plan.of(random_design(edit rng)) catch _ { continue }
  }
}

// Battens are tried one at a time, or few sails would have many.
pub fn random_plan(seed: u32) -> Plan {
  var rng = random.new(seed)
  var drawn = bare_plan(edit rng).design
  drawn.battens = List
    .filled_by(rng.below(13), _ => random_batten(edit rng))
    .filter(batten => batten.pocket_corners(drawn.sail) is not none)

  Plan.of(drawn) catch _ { panic("each pocket is on the sail") }
}

// Some edges have no hem, some share one width, and a few have a sleeve.
pub fn add_random_hems(edit rng: random.Rng, edit shape: Sail) {
  usual = between(edit rng, 1, 80)
  for edit corner in shape.corners {
    corner.hem =
      [0, usual, usual, between(edit rng, 1, 3), between(edit rng, 1, 1000)][rng.below(5)]
  }
}

pub fn hemmed_plan(seed: u32) -> Plan {
  var rng = random.new(seed)
  bare = random_plan(seed).design
  loop {
    var drawn = copy bare

    // A new throat on a straight luff points inward or outward by next to nothing.
    if rng.below(4) == 0 { drawn.sail.toggle_throat() }
    add_random_hems(edit rng, edit drawn.sail)
    return Plan.of(drawn) catch _ { continue }
  }
}

// No sailmaker would draw these. They have deep notches, and hems that are wider than their edges
// are long.
pub fn odd_plan(seed: u32) -> Plan {
  var rng = random.new(seed)
  size = [60, 400, 2500][rng.below(3)]
  loop {
    var drawn = random_design(edit rng)
    for edit corner in drawn.sail.corners {
      (corner.x, corner.y) = (between(edit rng, -size, size), between(edit rng, -size, size))
      corner.bow.depth = rng.below(3) * between(edit rng, -size / 4, size / 3)
    }

    add_random_hems(edit rng, edit drawn.sail)
    return Plan.of(drawn) catch _ { continue }
  }
}

// Half of these are small sails, since only a sail of two or three strips can have a seam dropped.
pub fn widened_plan(seed: u32) -> Plan {
  var rng = random.new(seed)
  var drawn = if seed % 2 == 0 { hemmed_plan(seed).design } else { odd_plan(seed).design }
  drawn.cloth.least_width = between(edit rng, 1, min(drawn.cloth.width + 50, 1000))
  Plan.of(drawn) catch _ { panic("no least width is refused") }
}

// The seams run nearly along a hollow edge, so most of these have a panel that's in pieces.
pub fn parted_plan(seed: u32) -> Plan {
  var rng = random.new(seed)
  loop {
    var drawn = random_design(edit rng)
    edge = rng.below(drawn.sail.corners.size)
    drawn.sail.corners[edge].bow.depth = -between(edit rng, 1, 500)
    drawn.align_seams(edge, between(edit rng, -60, 60))
    drawn.cloth.least_width = between(edit rng, 1, min(drawn.cloth.width, 400))
    if rng.below(2) == 0 { add_random_hems(edit rng, edit drawn.sail) }
    return Plan.of(drawn) catch _ { continue }
  }
}

// A test that calls this runs three times: without hems, with them, and with a least width too.
pub fn each_plan(seed: u32) -> Plan {
  match each(0..3) {
    0 => random_plan(seed)
    1 => hemmed_plan(seed)
    else => widened_plan(seed)
  }
}
